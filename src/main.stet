// Glass Elevator Rivals. This is the only module that reads or prints.
import cli
import io
import ./atrium { Atrium, riders_pay_up }
import ./commands
import ./guests { Floor }
import ./news
import ./report
import ./shafts
import ./shift { Shift }

// Race two computer elevator operators for a hotel's tips.
data Options {
  seed: Int?,  // play the shift with this number, and not a random one
}

Options is cli.Cli { seed as "--seed N" }

fn main() -> u8 {
  options = cli.read<Options>("elevators") catch e { return cli.report(e) }
  play(options.seed else Random.below(1_000_000)) catch e { return io.report(1, "elevators: {e}") }
  0
}

fn play(seed: Int) {
  // Whatever is typed, turns are shown one after another, for at most 11 turns past the bell. The
  // report comes once everyone who could be delivered has been.
  claim before show(_, atrium) {
    atrium.turn == show.calls.size + 1 and atrium.turn <= 61 + 11
  }

  claim if succeeds { report.write called }
  claim before report.write(atrium) {
    atrium.turn <= 61 + 11 and every fare in atrium.fares {
      fare.status is :delivered(_, _) or (fare.status is :waiting and atrium.turn > 60)
    }
  }

  // The report comes before the bell only if all 36 guests have arrived.
  claim before report.write(atrium) { atrium.turn > 60 or atrium.fares.size == 36 }

  // Every promise has ended by then. One that stood as you quit was broken on that very turn.
  claim before report.write(atrium) { atrium.promise is none }
  claim before report.write(atrium) {
    every take_turn(left) returned outcome {
      if outcome is :quit { atrium.has_given_up(left.atrium) }
    }
  }

  // Your car winds down only after the bell or after you quit, and nobody boards it once you have.
  claim before Shift.wind_down(position) { position.atrium.turn > 60 or take_turn returned :quit }
  claim before report.write(atrium) {
    every take_turn(left) returned outcome {
      if outcome is :quit { atrium.has_same_guests(left.atrium, :you) }
    }
  }

  // A trip goes only to the floor that was last typed, and only until the bell. You aren't asked
  // for a move while it can go on, and it doesn't start again once you have been.
  claim before travel(position, destination) {
    position.atrium.turn <= 60 and last take_turn returned :set_out(typed) and typed == destination
  }

  claim before take_turn(position) {
    if last take_turn returned :set_out(destination) {
      not can_travel(position.atrium, destination)
    }
  }

  // You've arrived just when the last turn was a trip's, and brought you to its floor.
  claim before take_turn(position, _, arrived) {
    arrived == any travel(moved, floor) returned went {
      went and moved.atrium.floor(:you) == floor and moved.atrium.turn == position.atrium.turn
    }
  }

  Console.print("Glass Elevator Rivals, seed {seed}\n{commands.help}")
  var shift = Shift.new(guests.stream(seed)), input = io.stdin()
  show(shift.atrium, shift.atrium)  // No turn has been played, so the only news is who is waiting.

  var trip: Floor? = none  // This is where your car is going. The rivals never see it.
  var has_arrived = false  // This says whether the last turn brought a trip to its floor.
  while not shift.is_over() {
    invariant shift.atrium.turn + shift.turns_left() <= 61 + 11
    invariant show.calls.size == shift.atrium.turn
    invariant shift.guest_count() == 36  // This is why an early end means that all 36 arrived.
    invariant if trip is some(destination) {
      last take_turn returned :set_out(typed) and typed == destination
    }

    // A trip is dropped only when it can't go on, which is why no prompt interrupts one.
    invariant if last take_turn returned :set_out(destination) {
      trip == destination or shift.atrium.turn > 60 or not can_travel(shift.atrium, destination)
    }

    // After the bell, the car may wind down to a trip's floor, but there's no prompt then.
    invariant every travel(moved) returned _ { moved.atrium.turn <= shift.atrium.turn }
    invariant shift.atrium.turn > 60
      or has_arrived == any travel(moved, floor) returned went {
        went and moved.atrium.floor(:you) == floor and moved.atrium.turn == shift.atrium.turn
      }

    before = copy shift.atrium
    if not shift.atrium.is_boarding() {
      shift.wind_down()
    } else if trip is some(destination) {
      if not travel(edit shift, destination) {
        trip = none
        continue
      }
    } else {
      match take_turn(edit shift, edit input, has_arrived) {
        :played => {}
        :promised => continue
        :set_out(destination) => {
          trip = destination
          continue
        }
        :quit => {
          clock_off(edit shift)
          break
        }
      }
    }

    has_arrived = trip == shift.atrium.floor(:you)
    show(before, shift.atrium)
  }

  Console.print("\n{report.write(shift.atrium)}")
}

// The turns after quitting aren't shown, but a promise that the first of them broke is still news.
// Keep this a function of its own, with these claims. When its printing is written inside `play`,
// the prover doesn't reliably carry what `finish` claims through to the report.
fn clock_off(edit shift: Shift) {
  claim shift.is_over() and shift.guest_count() == (old shift).guest_count()
  claim shift.atrium.turn <= (old shift).atrium.turn + (old shift).turns_left()
  claim shift.atrium.has_same_guests((old shift).atrium, :you)
  claim shift.atrium.has_given_up((old shift).atrium)

  Console.print("You clock off. Your car finishes its stops, and the rivals work on.")
  turn = shift.atrium.turn
  finish(edit shift)
  if news.promise_end(shift.atrium, turn) is some(line) { Console.print(line) }
}

// Plays out the shift, with the player's car only delivering its riders.
fn finish(edit shift: Shift) {
  claim terminates
  claim shift.is_over() and shift.guest_count() == (old shift).guest_count()
  claim shift.atrium.turn <= (old shift).atrium.turn + (old shift).turns_left()

  // Nobody else boards your car. Its riders all get home, and pay what they offered as they
  // boarded.
  claim shift.atrium.has_same_guests((old shift).atrium, :you)
  claim shift.atrium.load(:you) == 0
  claim if shift.atrium.tips(:you) returns tips { tips == (old shift).atrium.tips_expected(:you) }

  // A promise is broken on the turn that you quit, and costs nothing after it.
  claim shift.atrium.has_given_up((old shift).atrium)

  // Once it's empty, it stays where it is.
  claim before Shift.play(position, action) { position.atrium.load(:you) > 0 or action == :wait }

  while not shift.is_over() {
    invariant shift.atrium.turn + shift.turns_left()
      <= (old shift).atrium.turn + (old shift).turns_left()
    invariant shift.atrium.has_same_guests((old shift).atrium, :you)
    invariant identical(shift, old shift) or shift.atrium.has_given_up((old shift).atrium)
    decreases shift.turns_left()

    shift.wind_down()
  }

  proof riders_pay_up((old shift).atrium, shift.atrium, :you)
}

// Plays the next turn of a trip. Returns false, with no turn played, if the car has arrived or a
// rider won't let it go on.
fn travel(edit shift: Shift, destination: Floor) -> Bool {
  spec start = (old shift).atrium
  claim shift.guest_count() == (old shift).guest_count()
  claim result == can_travel(start, destination)
  claim if not result { identical(shift, old shift) }

  // It's one whole turn, played as if you had typed u or d, and it brings you a floor closer.
  claim Shift.play.calls.size <= 1 and if result { Shift.play returned _ }
  claim before Shift.play(position, action) {
    identical(position, old shift) and action is :move(_)
  }

  claim if result {
    shift.atrium.turn == start.turn + 1
      and shift.atrium.charges_for_turn(start)
      and (destination - shift.atrium.floor(:you)).abs()
        == (destination - start.floor(:you)).abs() - 1
  }

  // Nobody gets on or off, and no rider is carried away from their floor.
  claim shift.atrium.has_same_guests(start, :you)
  claim every i, was in start.fares {
    if was.rides(:you) {
      shift.atrium.fares[i] == was
        and (was.guest.to - shift.atrium.floor(:you)).abs()
          <= (was.guest.to - start.floor(:you)).abs()
    }
  }

  if shift.atrium.floor(:you) == destination { return false }
  shift.play(:move(shift.atrium.way_to(:you, destination))) catch refusal {
    Console.print(commands.explain(refusal))
    return false
  }

  true
}

// Says whether your car has yet to reach this floor, and every rider needs to go farther that way.
spec fn can_travel(atrium: Atrium, destination: Floor) -> Bool {
  here = atrium.floor(:you)
  destination != here and every fare in atrium.fares {
    if fare.rides(:you) {
      if destination > here { fare.guest.to > here } else { fare.guest.to < here }
    }
  }
}

type Outcome = played | promised | set_out(Floor) | quit

// Asks until the player makes a legal move or a promise, picks another floor, or quits. The end of
// the input counts as quitting. A promise or a floor leaves the turn still to be played.
fn take_turn(edit shift: Shift, edit input: io.Reader, has_arrived: Bool) -> Outcome {
  proved require shift.atrium.turn <= 60
  claim shift.guest_count() == (old shift).guest_count()

  // Help, mistakes and refusals cost nothing.
  claim if succeeds and result is :played {
    shift.atrium.turn == (old shift).atrium.turn + 1
  } else if succeeds and result is :promised {
    shift.atrium.adds_promise((old shift).atrium)
  } else {
    identical(shift, old shift)
  }

  // Nor do they change what the next line means.
  claim before commands.parse(_, atrium, arrived) {
    identical(atrium, (old shift).atrium) and arrived == has_arrived
  }

  // The only move that's ever tried is the latest command, in the position that it was typed for.
  claim before Shift.play(position, action) {
    identical(position, old shift)
      and last commands.parse returned some(:play(typed))
      and typed == action
  }

  // Likewise, the only name that's ever promised is the one that was just typed.
  claim before Shift.make_promise(_, name) {
    last commands.parse returned some(:promise(typed)) and typed == name
  }

  // And the only floor that you ever set out for is the one that was just typed.
  claim if succeeds and result is :set_out(floor) {
    last commands.parse returned some(:trip(typed)) and typed == floor
  }

  loop {
    Console.print(commands.prompt(shift.atrium))
    line = input.read_line() else return :quit
    match commands.parse(line, shift.atrium, has_arrived) {
      none => Console.print("That isn't a command. Type h for help.")
      some(:help) => Console.print(commands.help)
      some(:quit) => return :quit
      some(:trip(floor)) => {
        if floor != shift.atrium.floor(:you) { return :set_out(floor) }
        Console.print("You're already on floor {floor}.")
      }
      some(:promise(name)) => {
        guest = shift.make_promise(name) catch refusal {
          Console.print(commands.explain_promise(refusal))
          continue
        }

        Console.print("You promise to fetch {guest.name}.")
        return :promised
      }
      some(:play(action)) => {
        shift.play(action) catch refusal {
          Console.print(commands.explain(refusal))
          continue
        }

        return :played
      }
    }
  }
}

fn show(before: Atrium, atrium: Atrium) {
  Console.print("")
  for line in news.last_turn(before, atrium) { Console.print(line) }
  Console.print(shafts.draw(atrium))
}
