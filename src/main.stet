// Glass Elevator Rivals. This is the only module that reads or prints.
import cli
import io
import ./atrium { Atrium }
import ./commands
import ./guests
import ./news
import ./report
import ./shafts
import ./shift { Shift }

// Race two computer elevator operators for a hotel's tips.
data Options {
  seed: Int?,  // play the shift with this number, and not a random one
}

Options is cli.Cli { seed as "--seed N" }

fn main() -> u8 {
  options = cli.read<Options>("elevators") catch e { return cli.report(e) }
  play(options.seed else Random.below(1_000_000)) catch e { return io.report(1, "elevators: {e}") }
  0
}

fn play(seed: Int) {
  Console.print("Glass Elevator Rivals, seed {seed}\n{commands.help}")
  var shift = Shift.new(guests.stream(seed)), input = io.stdin()
  show(shift.atrium)
  while not shift.is_over() {
    if not shift.atrium.is_boarding() {
      shift.carry_on()
    } else if take_turn(edit shift, edit input) is :quit {
      Console.print("You clock off. Your car finishes its stops, and the rivals work on.")
      while not shift.is_over() { shift.carry_on() }
      break
    }

    show(shift.atrium)
  }

  Console.print("\n{report.write(shift.atrium)}")
}

type Outcome = played | quit

// Asks until the player makes a legal move or quits. The end of the input counts as quitting.
fn take_turn(edit shift: Shift, edit input: io.Reader) -> Outcome {
  loop {
    Console.print(commands.prompt(shift.atrium))
    line = input.read_line() else return :quit
    match commands.parse(line, shift.atrium) {
      none => Console.print("That isn't a command. Type h for help.")
      some(:help) => Console.print(commands.help)
      some(:quit) => return :quit
      some(:play(action)) => {
        shift.play(action) catch refusal {
          Console.print(commands.explain(refusal))
          continue
        }

        return :played
      }
    }
  }
}

fn show(atrium: Atrium) {
  Console.print("")
  for line in news.last_turn(atrium) { Console.print(line) }
  Console.print(shafts.draw(atrium))
}
