// Works out how a car would reach a waiting guest, by playing turns on a copy of the atrium. So a
// plan goes by the same rules as the game, and by the stops that the car has taken on.
import ./atrium { Action, Atrium, Car }
import ./guests { Direction, Floor, Turn }

// A lit call button: somebody on this floor wants to go in this direction.
pub data Call { floor: Floor, direction: Direction }

pub fn calls(atrium: Atrium) -> List<Call> {
  claim if atrium.turn > 60 { result.is_empty() }

  var lit = List<Call>()
  if not atrium.is_boarding() { return lit }

  for fare in atrium.fares {
    if fare.status is :waiting {
      _ = lit.push_unique(Call { floor: fare.guest.from, direction: fare.guest.direction() })
    }
  }

  lit
}

// Says whether opening the doors now would give the call's guests a place.
fn can_answer(atrium: Atrium, car: Car, call: Call) -> Bool {
  atrium.floor(car) == call.floor and atrium.can_take_on(car, call.direction)
}

// Returns the car's next action on its way to a call. Its riders always come first.
pub fn step_toward(atrium: Atrium, car: Car, call: Call) -> Action {
  claim atrium.allows(car, result)

  if can_answer(atrium, car, call) { return :open(call.direction) }
  if atrium.load(car) > 0 { return atrium.duty(car) }
  :move(atrium.way_to(car, call.floor))
}

// Drives the car until it has opened for the call, and returns the turn on which it did.
pub fn answer(edit imagined: Atrium, car: Car, call: Call) -> Turn {
  claim terminates
  claim imagined.fares.size == (old imagined).fares.size

  loop {
    // Each turn lets a rider off, or else uses up one of the floors to go.
    decreases (imagined.undelivered(), floors_to_go(imagined, car, call))

    spec before = imagined
    turn = imagined.turn
    is_there = can_answer(imagined, car, call)
    imagined.act(car, step_toward(imagined, car, call))
    imagined.end_turn()
    if is_there { return turn }
    prove if before.owes_stop(car) { imagined.undelivered() < before.undelivered() }
    prove if not before.owes_stop(car) { imagined.fares == before.fares }
    prove if before.load(car) == 0 { before.floor(car) != call.floor }
    prove if not before.owes_stop(car) {
      floors_to_go(imagined, car, call) < floors_to_go(before, car, call)
    }
  }
}

spec fn floors_to_go(atrium: Atrium, car: Car, call: Call) -> Int {
  if atrium.load(car) > 0 {
    atrium.floors_ahead(car)
  } else {
    (call.floor - atrium.floor(car)).abs()
  }
}

// Drives the car until it's empty.
pub fn finish(edit imagined: Atrium, car: Car) {
  claim terminates
  claim imagined.load(car) == 0 and imagined.fares.size == (old imagined).fares.size

  while imagined.load(car) > 0 {
    decreases (imagined.undelivered(), imagined.floors_ahead(car))

    imagined.act(car, imagined.duty(car))
    imagined.end_turn()
  }
}

// Returns the turn on which the car would open for the call, if it went after nothing else.
pub fn pickup_turn(atrium: Atrium, car: Car, call: Call) -> Turn {
  var imagined = copy atrium
  answer(edit imagined, car, call)
}
