// What the player can type, and what they're told about it.
import ./atrium { Action, Atrium }
import ./guests { Direction, Floor }
import ./prompt

pub type Command = play(Action) | trip(Floor) | promise(name: Text) | help | quit

pub const help = """
  Beat Otis and Vera on tips less fees. All three cars act at once, each turn.
    u, d     go up or down a floor
    1 to 8   go to that floor, a floor a turn, with the doors shut
    o        open: riders get off, then all who are going your way get on
    ou, od   open for the guests going up, or down
    w        wait
    p NAME   promise a guest (*), who then boards only your car. It costs
             $1 a turn, and their tip too if you never come.
    Enter    carry on toward your next stop, or open when you're there
    h, q     show this help, or quit and let the rivals finish the shift
  [^ 68..] is a car going up, with riders for 6 and 8, and two free places.
  Ada v3 $7 wants to go down to 3, and tips $7 on delivery if she boards now.
  A waiting guest's tip drops $1 every 3 turns. The emptier car has first pick.
  You can't reverse on a rider or skip their stop. Nobody boards after turn 60.
  """

// The atrium settles what a bare "open" or an empty line means. An empty line also goes by whether
// the last turn brought a trip to its floor.
pub fn parse(line: [u8], atrium: Atrium, has_arrived: Bool = false) -> Command? {
  // Until the player quits, their doors take on guests as anyone's do.
  claim result != some(:play(:unload))

  text = (try line.utf8()).lower_ascii()
  words = text.words().list()
  if words is ["p" | "promise", _, ..] { return :promise(words[1..].join(" ")) }
  if words is [word] and word.size == 1 and word.to_int() is some(number) {
    return :trip(try Floor.of(number))
  }

  match words.join("") {
    "u" | "up" => :play(:move(:up))
    "d" | "down" => :play(:move(:down))
    "o" | "open" => :play(:open(way_to_keep_promise(atrium) else atrium.door_direction(:you)))
    "ou" | "openup" => :play(:open(:up))
    "od" | "opendown" => :play(:open(:down))
    "w" | "wait" => :play(:wait)
    "" => :play(next_step(atrium, has_arrived))
    "h" | "help" | "?" => :help
    "q" | "quit" => :quit
    else => none
  }
}

// Returns your promised guest's direction, if you're on their floor and can take them.
fn way_to_keep_promise(atrium: Atrium) -> Direction? {
  guest = try atrium.promised_guest()
  is_here = guest.from == atrium.floor(:you)
  if is_here and atrium.can_take_on(:you, guest.direction()) { guest.direction() } else { none }
}

// Returns what Enter does. Riders come before fetching a promised guest from another floor, but
// the car turns toward that floor as the last of them get off.
fn next_step(atrium: Atrium, has_arrived: Bool) -> Action {
  claim atrium.allows(:you, result) and result != :unload

  // With no promise, it's your duty, unless a trip has just brought you to a guest who could board.
  claim if atrium.promise is none {
    result
      == if has_arrived and could_board(atrium) {
        :open(atrium.door_direction(:you))
      } else {
        atrium.duty(:you)
      }
  }

  if way_to_keep_promise(atrium) is some(direction) { return :open(direction) }
  if atrium.promised_guest() is some(guest) and atrium.heading(:you) is none {
    toward = atrium.way_to(:you, guest.from)
    return if atrium.owes_stop(:you) { :open(toward) } else { :move(toward) }
  }

  if has_arrived and atrium.promise is none and not prompt.ways_to_board(atrium).is_empty() {
    return :open(atrium.door_direction(:you))
  }

  atrium.duty(:you)
}

// Says whether somebody on your floor is going a way that you may open for, and there'd be room.
spec fn could_board(atrium: Atrium) -> Bool {
  here = atrium.floor(:you)
  atrium.fares.count(fare => fare.rides(:you) and fare.guest.to != here) < 4
    and any fare in atrium.fares {
      fare.status is :waiting
        and fare.guest.from == here
        and atrium.allows(:you, :open(fare.guest.direction()))
    }
}

// When Enter lets your last riders off and your promised guest is on another floor, it takes on
// nobody who's going away from that floor, whatever the rivals do on that turn. Those who are going
// toward it are left only if the car is full.
pub proof fn enter_heads_for_promise(
  before: Atrium,
  after: Atrium,
  actions: [Action; 3],
  has_arrived: Bool,
) {
  spec here = before.floor(:you)
  spec there = before.promised_guest()?.from else here

  require there != here and before.load(:you) > 0
  require every fare in before.fares {
    if fare.rides(:you) { fare.guest.to == here }
  }

  require actions[0] == next_step(before, has_arrived) and after.carries_out(before, actions)

  claim every fare in after.fares {
    if fare.rides(:you) {
      (fare.guest.to > here and there > here) or (fare.guest.to < here and there < here)
    }
  }

  claim after.load(:you) == 4 or every fare in after.fares {
    not fare.waits_at(here, if there > here { :up } else { :down })
  }
}
