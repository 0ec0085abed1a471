// What the player can type, and the help that lists it.
import ./guests { Floor }
import ./steering { Move }

pub type Command = play(Move) | trip(Floor) | promise(name: Text) | help | quit

pub const help = """
  Beat Otis and Vera on tips less fees. All three cars act at once, each turn.
    u, d     go up or down a floor
    1 to 8   go to that floor, a floor a turn, with the doors shut
    o        open: riders get off, then all who are going your way get on
    ou, od   open for the guests going up, or down
    w        wait
    p NAME   promise a guest (*), who then boards only your car. It costs
             $1 a turn, and their tip too if you never come.
    Enter    carry on toward your next stop, or open when you're there
    h, q     show this help, or quit and let the rivals finish the shift
  [^ 68..] is a car going up, with riders for 6 and 8, and two free places.
  Ada v3 $7 wants to go down to 3, and tips $7 on delivery if she boards now.
  A waiting guest's tip drops $1 every 3 turns. The emptier car has first pick.
  You can't reverse on a rider or skip their stop. Nobody boards after turn 60.
  """

// Returns none if the line isn't a command.
pub fn parse(line: [u8]) -> Command? {
  text = (try line.utf8()).lower_ascii()
  words = text.words().list()
  if words is ["p" | "promise", _, ..] { return :promise(words[1..].join(" ")) }
  if words is [word] and word.size == 1 and word.to_int() is some(number) {
    return :trip(try Floor.of(number))
  }

  match words.join("") {
    "u" | "up" => :play(:go(:up))
    "d" | "down" => :play(:go(:down))
    "o" | "open" => :play(:open)
    "ou" | "openup" => :play(:open_for(:up))
    "od" | "opendown" => :play(:open_for(:down))
    "w" | "wait" => :play(:wait)
    "" => :play(:carry_on)
    "h" | "help" | "?" => :help
    "q" | "quit" => :quit
    else => none
  }
}
