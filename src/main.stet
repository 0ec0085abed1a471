// Glass Elevator Rivals. Only this module and player.stet read or print.
import cli
import io
import ./atrium { Atrium, riders_pay_up }
import ./commands
import ./guests { Floor }
import ./news
import ./player
import ./report
import ./shafts
import ./shift { Shift }

// Race two computer elevator operators for a hotel's tips.
data Options {
  seed: Int?,  // play the shift with this number, and not a random one
}

Options is cli.Cli { seed as "--seed N" }

fn main() -> u8 {
  options = cli.read<Options>("elevators") catch e { return cli.report(e) }
  play(options.seed else Random.below(1_000_000)) catch e { return io.report(1, "elevators: {e}") }
  0
}

fn play(seed: Int) {
  // Whatever is typed, turns are shown one after another, for at most 11 turns past the bell (see
  // `Atrium.turns_owed`). The report comes once everyone who could be delivered has been.
  claim before show(_, atrium) {
    atrium.turn == show.calls.size + 1 and atrium.turn <= 61 + 11
  }

  claim if succeeds { report.write called }
  claim before report.write(atrium) {
    atrium.turn <= 61 + 11 and every fare in atrium.fares {
      fare.status is :delivered(_, _) or (fare.status is :waiting and atrium.turn > 60)
    }
  }

  // The report comes before the bell only if all 36 guests have arrived.
  claim before report.write(atrium) { atrium.turn > 60 or atrium.fares.size == 36 }

  // Every promise has ended by then. One that stood as you quit was broken on that very turn.
  claim before report.write(atrium) { atrium.promise is none }
  claim before report.write(atrium) {
    every player.take_turn(left) returned outcome {
      if outcome is :quit { atrium.has_given_up(left.atrium) }
    }
  }

  // Your car winds down only after the bell or after you quit, and nobody boards it once you have.
  claim before Shift.wind_down(position) {
    position.atrium.turn > 60 or player.take_turn returned :quit
  }

  claim before report.write(atrium) {
    every player.take_turn(left) returned outcome {
      if outcome is :quit { atrium.has_same_guests(left.atrium, :you) }
    }
  }

  // Each turn is told of the trip that played the one before it, and none is taken once you've
  // quit.
  claim before player.take_turn(_, _, trip) { is_last_trip(trip) }

  Console.print("Glass Elevator Rivals, seed {seed}\n{commands.help}")
  var shift = Shift.new(guests.stream(seed)), input = io.stdin()
  show(shift.atrium, shift.atrium)  // No turn has been played, so the only news is who is waiting.

  var last_trip: Floor? = none  // The rivals never see this.
  while not shift.is_over() {
    invariant shift.atrium.turn + shift.turns_left() <= 61 + 11
    invariant show.calls.size == shift.atrium.turn
    invariant shift.guest_count() == 36  // This is why an early end means that all 36 arrived.
    invariant is_last_trip(last_trip)

    before = copy shift.atrium
    match player.take_turn(edit shift, edit input, last_trip) {
      :played(trip) => last_trip = trip
      :quit => {
        clock_off(edit shift)
        break
      }
    }

    show(before, shift.atrium)
  }

  Console.print("\n{report.write(shift.atrium)}")
}

spec fn is_last_trip(trip: Floor?) -> Bool {
  if player.take_turn called {
    last player.take_turn returned :played(latest) and latest == trip
  } else {
    trip is none
  }
}

// The turns after quitting aren't shown, but a promise that the first of them broke is still news.
// Keep this a function of its own, with these claims. When its printing is written inside `play`,
// the prover doesn't reliably carry what `finish` claims through to the report.
fn clock_off(edit shift: Shift) {
  claim shift.is_over() and shift.guest_count() == (old shift).guest_count()
  claim shift.atrium.turn <= (old shift).atrium.turn + (old shift).turns_left()
  claim shift.atrium.has_same_guests((old shift).atrium, :you)
  claim shift.atrium.has_given_up((old shift).atrium)

  Console.print("You clock off. Your car finishes its stops, and the rivals work on.")
  turn = shift.atrium.turn
  finish(edit shift)
  if news.promise_end(shift.atrium, turn) is some(line) { Console.print(line) }
}

// Plays out the shift, with the player's car only delivering its riders.
fn finish(edit shift: Shift) {
  claim terminates
  claim shift.is_over() and shift.guest_count() == (old shift).guest_count()
  claim shift.atrium.turn <= (old shift).atrium.turn + (old shift).turns_left()

  // Nobody else boards your car. Its riders all get home, and pay what they offered as they
  // boarded.
  claim shift.atrium.has_same_guests((old shift).atrium, :you)
  claim shift.atrium.load(:you) == 0
  claim if shift.atrium.tips(:you) returns tips { tips == (old shift).atrium.tips_expected(:you) }

  // A promise is broken on the turn that you quit, and costs nothing after it.
  claim shift.atrium.has_given_up((old shift).atrium)

  // Once it's empty, it stays where it is.
  claim before Shift.play(position, action) { position.atrium.load(:you) > 0 or action == :wait }

  while not shift.is_over() {
    invariant shift.atrium.turn + shift.turns_left()
      <= (old shift).atrium.turn + (old shift).turns_left()
    invariant shift.atrium.has_same_guests((old shift).atrium, :you)
    invariant identical(shift, old shift) or shift.atrium.has_given_up((old shift).atrium)
    decreases shift.turns_left()

    shift.wind_down()
  }

  proof riders_pay_up((old shift).atrium, shift.atrium, :you)
}

fn show(before: Atrium, atrium: Atrium) {
  Console.print("")
  for line in news.last_turn(before, atrium) { Console.print(line) }
  Console.print(shafts.draw(atrium))
}
