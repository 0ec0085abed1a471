// Works out how a car would reach a waiting guest, by playing turns on a copy of the atrium. So a
// plan goes by the same rules as the game, and by the stops that the car has taken on.
import ./atrium { Action, Atrium, Car }
import ./guests { Direction, Floor, Turn }

// A lit call button: somebody on this floor wants to go in this direction.
pub data Call { floor: Floor, direction: Direction }

pub fn calls(atrium: Atrium) -> List<Call> {
  var lit = List<Call>()
  if not atrium.is_boarding() { return lit }

  for fare in atrium.fares {
    if fare.status is :waiting {
      _ = lit.push_unique(Call { floor: fare.guest.from, direction: fare.guest.direction() })
    }
  }

  lit
}

// Says whether opening the doors now would give the call's guests a place.
fn can_answer(atrium: Atrium, car: Car, call: Call) -> Bool {
  atrium.floor(car) == call.floor and atrium.can_take_on(car, call.direction)
}

// Returns the car's next action on its way to a call. Its riders always come first.
pub fn step_toward(atrium: Atrium, car: Car, call: Call) -> Action {
  claim atrium.allows(car, result)

  if can_answer(atrium, car, call) { return :open(call.direction) }
  if atrium.load(car) > 0 { return atrium.duty(car) }
  :move(if call.floor > atrium.floor(car) { :up } else { :down })
}

// Drives the car until it has opened for the call, and returns the turn on which it did.
pub fn answer(edit imagined: Atrium, car: Car, call: Call) -> Turn {
  loop {
    turn = imagined.turn
    is_there = can_answer(imagined, car, call)
    imagined.act(car, step_toward(imagined, car, call))
    imagined.end_turn()
    if is_there { return turn }
  }
}

// Drives the car until it's empty.
pub fn finish(edit imagined: Atrium, car: Car) {
  while imagined.load(car) > 0 {
    imagined.act(car, imagined.duty(car))
    imagined.end_turn()
  }
}

// Returns the turn on which the car would open for the call, if it went after nothing else.
pub fn pickup_turn(atrium: Atrium, car: Car, call: Call) -> Turn {
  var imagined = copy atrium
  answer(edit imagined, car, call)
}
