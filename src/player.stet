// Your side of each turn: prompting for a line, acting on it, and carrying a trip on.
import io
import ./atrium { Action, Atrium }
import ./commands
import ./guests { Floor }
import ./prompt
import ./shift { Shift }
import ./steering

// A turn that was part of a trip has the floor that you typed. That's all there is to know about a
// trip: it has arrived if your car is on that floor, and otherwise it has yet to go on.
pub type Outcome = played(trip: Floor?) | quit

// Plays one turn, unless you quit. `trip` is from the last turn's outcome.
pub fn take_turn(edit shift: Shift, edit input: io.Reader, trip: Floor?) -> Outcome {
  claim shift.guest_count() == (old shift).guest_count()
  claim if succeeds and result is :played(_) {
    shift.atrium.turn == (old shift).atrium.turn + 1
  } else {
    only_promises(old shift, shift)
  }

  claim if succeeds { tells_of_trip(result) }

  // A trip goes only to the floor that was last typed, and only until the bell. You aren't asked
  // for a move while it can go on, and it doesn't start again once you have been.
  claim before travel(position, destination) {
    position.atrium.turn <= 60
      and if prompt.write called {
        last commands.parse returned some(:trip(typed)) and typed == destination
      } else {
        trip == destination
      }
  }

  claim before ask(position, _, given) { identical(position, old shift) and given == trip }
  claim before ask(position) {
    if trip is some(destination) { not can_travel(position.atrium, destination) }
  }

  if not shift.atrium.is_boarding() {
    shift.wind_down()
    return :played(none)
  }

  if trip is some(destination) and travel(edit shift, destination) { return :played(trip) }
  ask(edit shift, edit input, trip)
}

// Says whether an outcome has a floor just when a trip has played the turn, and it's that trip's.
spec fn tells_of_trip(outcome: Outcome?) -> Bool {
  if outcome is some(:played(some(floor))) {
    last travel(_, destination) returned true and destination == floor
  } else {
    not travel returned true
  }
}

// Prompts until a line plays the turn or quits. The end of the input counts as quitting.
fn ask(edit shift: Shift, edit input: io.Reader, trip: Floor?) -> Outcome {
  proved require shift.atrium.turn <= 60
  claim shift.guest_count() == (old shift).guest_count()
  claim if succeeds and result is :played(_) {
    shift.atrium.turn == (old shift).atrium.turn + 1
  } else {
    only_promises(old shift, shift)
  }

  claim if succeeds { tells_of_trip(result) }

  // No move or promise is made but by a line.
  claim never uses Shift.play except [obey]
  claim never uses Shift.make_promise except [obey]

  // Each line finds the position as the one before left it, and the trip as it was.
  claim before obey(position, _, given) {
    given == trip
      and if obey called {
        last obey(left) returned none and identical(position, left)
      } else {
        identical(position, old shift)
      }
  }

  loop {
    // The lines so far have played no turn, by a move or by a trip.
    invariant only_promises(old shift, shift)
    invariant not travel returned true

    invariant if obey called {
      last obey(left) returned none and identical(shift, left)
    } else {
      identical(shift, old shift)
    }

    Console.print(prompt.write(shift.atrium))
    line = input.read_line() else return :quit
    if obey(edit shift, line, trip) is some(outcome) { return outcome }
  }
}

// Says whether nothing has changed, unless a promise has been made.
spec fn only_promises(before: Shift, after: Shift) -> Bool {
  identical(after, before) or after.atrium.adds_promise(before.atrium)
}

// Acts on one line, and returns none if the turn is still to be played.
fn obey(edit shift: Shift, line: [u8], trip: Floor?) -> Outcome? {
  proved require shift.atrium.turn <= 60
  claim shift.guest_count() == (old shift).guest_count()

  // Help, mistakes and refusals cost nothing, and a promise uses no turn.
  claim if result is some(:played(_)) {
    shift.atrium.turn == (old shift).atrium.turn + 1
  } else {
    only_promises(old shift, shift)
  }

  claim result is some(:played(_)) or identical(shift, old shift) or Shift.make_promise returned _

  // A trip that can start does, before any other prompt.
  claim if last commands.parse returned some(:trip(floor)) {
    (result is some(:played(_))) == can_travel((old shift).atrium, floor)
  }

  claim tells_of_trip(result)

  // The only move, promise or trip that's ever tried is the one that was typed, in the position
  // that it was typed for.
  claim before Shift.play(position, action) {
    identical(position, old shift)
      and last commands.parse returned some(command)
      and match command {
        :play(typed) => action == steering.action_for(typed, position.atrium, trip)
        :trip(floor) =>
          action == :move(if floor > position.atrium.floor(:you) { :up } else { :down })
        else => false
      }
  }

  claim before Shift.make_promise(_, name) {
    last commands.parse returned some(:promise(typed)) and typed == name
  }

  claim before travel(position, floor) {
    identical(position, old shift)
      and last commands.parse returned some(:trip(typed))
      and typed == floor
  }

  match commands.parse(line) {
    none => Console.print("That isn't a command. Type h for help.")
    some(:help) => Console.print(commands.help)
    some(:quit) => return :quit
    some(:promise(name)) => promise(edit shift, name)
    some(:trip(floor)) if floor == shift.atrium.floor(:you) =>
      Console.print("You're already on floor {floor}.")
    some(:trip(floor)) => if travel(edit shift, floor) { return :played(floor) }
    some(:play(move)) => {
      action = steering.action_for(move, shift.atrium, trip)
      if try_action(edit shift, action) { return :played(none) }
    }
  }

  none
}

fn promise(edit shift: Shift, name: Str) {
  proved require shift.atrium.turn <= 60

  guest = shift.make_promise(name) catch refusal {
    Console.print(prompt.explain_promise(refusal))
    return
  }

  Console.print("You promise to fetch {guest.name}.")
}

// Plays the turn, or else says why the action is refused and returns false.
fn try_action(edit shift: Shift, action: Action) -> Bool {
  shift.play(action) catch refusal {
    Console.print(prompt.explain(refusal))
    return false
  }

  true
}

// Plays the next turn of a trip. Returns false, with no turn played, if the car has arrived or a
// rider won't let it go on.
fn travel(edit shift: Shift, destination: Floor) -> Bool {
  spec start = (old shift).atrium
  claim shift.guest_count() == (old shift).guest_count()
  claim result == can_travel(start, destination)
  claim if not result { identical(shift, old shift) }

  // It's one whole turn, played as if you had typed u or d, and it brings you a floor closer.
  claim Shift.play.calls.size <= 1 and if result { Shift.play returned _ }
  claim before Shift.play(position, action) {
    identical(position, old shift) and action is :move(_)
  }

  claim if result {
    shift.atrium.turn == start.turn + 1
      and shift.atrium.charges_for_turn(start)
      and (destination - shift.atrium.floor(:you)).abs()
        == (destination - start.floor(:you)).abs() - 1
  }

  // Nobody gets on or off, and no rider is carried away from their floor.
  claim shift.atrium.has_same_guests(start, :you)
  claim every i, was in start.fares {
    if was.rides(:you) {
      shift.atrium.fares[i] == was
        and (was.guest.to - shift.atrium.floor(:you)).abs()
          <= (was.guest.to - start.floor(:you)).abs()
    }
  }

  if shift.atrium.floor(:you) == destination { return false }
  try_action(edit shift, :move(shift.atrium.way_to(:you, destination)))
}

// Says whether your car has yet to reach this floor, and every rider needs to go farther that way.
spec fn can_travel(atrium: Atrium, destination: Floor) -> Bool {
  here = atrium.floor(:you)
  destination != here and every fare in atrium.fares {
    if fare.rides(:you) {
      if destination > here { fare.guest.to > here } else { fare.guest.to < here }
    }
  }
}
