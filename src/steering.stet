// Turns a move that the player has typed into an action for their car.
import ./atrium { Action, Atrium }
import ./guests { Direction, Floor, Guest }
import ./prompt

// What a bare `open` and Enter, which is `carry_on`, do depends on the position.
pub type Move = go(Direction) | open | open_for(Direction) | wait | carry_on

// `trip` is the floor that you typed, if a trip played the last turn.
pub fn action_for(move: Move, atrium: Atrium, trip: Floor?) -> Action {
  // Until the player quits, their doors take on guests as anyone's do.
  claim result != :unload
  claim if move is :carry_on { result == next_step(atrium, trip) }

  match move {
    :go(direction) => :move(direction)
    :open => :open(way_to_open(atrium))
    :open_for(direction) => :open(direction)
    :wait => :wait
    :carry_on => next_step(atrium, trip)
  }
}

fn way_to_open(atrium: Atrium) -> Direction {
  if atrium.promised_guest() is some(guest) and can_fetch(atrium, guest) {
    guest.direction()
  } else {
    atrium.door_direction(:you)
  }
}

// Says whether you're on the guest's floor and can take them.
fn can_fetch(atrium: Atrium, guest: Guest) -> Bool {
  guest.from == atrium.floor(:you) and atrium.can_take_on(:you, guest.direction())
}

// Returns what Enter does. While a promise stands, it goes after that guest and takes no notice of
// trips. Otherwise it opens for guests where a trip has just arrived, or else serves your riders.
fn next_step(atrium: Atrium, trip: Floor?) -> Action {
  spec here = atrium.floor(:you)
  claim atrium.allows(:you, result) and result != :unload

  // With no promise, it's your duty, unless a trip has just brought you to a guest who could board.
  claim if atrium.promise is none {
    result
      == if trip == here and could_board(atrium) {
        :open(atrium.door_direction(:you))
      } else {
        atrium.duty(:you)
      }
  }

  // Away from a promised guest's floor, it opens only if a rider wants to get off.
  claim if atrium.promised_guest() is some(guest) and guest.from != here {
    (result is :open(_)) == any fare in atrium.fares { fare.rides(:you) and fare.guest.to == here }
  }

  if atrium.promised_guest() is some(guest) { return step_to_fetch(atrium, guest) }
  has_arrived = trip == atrium.floor(:you)
  if has_arrived and not prompt.ways_to_board(atrium).is_empty() {
    :open(atrium.door_direction(:you))
  } else {
    atrium.duty(:you)
  }
}

// Riders come before fetching the guest from another floor, but the car turns toward that floor as
// the last of them get off.
fn step_to_fetch(atrium: Atrium, guest: Guest) -> Action {
  if can_fetch(atrium, guest) { return :open(guest.direction()) }
  if atrium.heading(:you) is not none { return atrium.duty(:you) }
  toward = atrium.way_to(:you, guest.from)
  if atrium.owes_stop(:you) { :open(toward) } else { :move(toward) }
}

// Says whether somebody on your floor is going a way that you may open for, and there'd be room.
spec fn could_board(atrium: Atrium) -> Bool {
  here = atrium.floor(:you)
  atrium.fares.count(fare => fare.rides(:you) and fare.guest.to != here) < 4
    and any fare in atrium.fares {
      fare.status is :waiting
        and fare.guest.from == here
        and atrium.allows(:you, :open(fare.guest.direction()))
    }
}

// When Enter lets your last riders off and your promised guest is on another floor, it takes on
// nobody who's going away from that floor, whatever the rivals do on that turn. Those who are going
// toward it are left only if the car is full.
pub proof fn enter_heads_for_promise(
  before: Atrium,
  after: Atrium,
  actions: [Action; 3],
  trip: Floor?,
) {
  spec here = before.floor(:you)
  spec there = before.promised_guest()?.from else here

  require there != here and before.load(:you) > 0
  require every fare in before.fares {
    if fare.rides(:you) { fare.guest.to == here }
  }

  require actions[0] == next_step(before, trip) and after.carries_out(before, actions)

  claim every fare in after.fares {
    if fare.rides(:you) {
      (fare.guest.to > here and there > here) or (fare.guest.to < here and there < here)
    }
  }

  claim after.load(:you) == 4 or every fare in after.fares {
    not fare.waits_at(here, if there > here { :up } else { :down })
  }
}
