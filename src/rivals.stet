// The computer operators. They're given an Atrium and nothing else, so they can see every car's
// riders, but no guest who is yet to arrive. Nor do they see a promise: see `known_to_rivals`.
import ./atrium { Action, Atrium, Car, Fare, bell }
import ./guests { Turn }
import ./routes { Call }

// A route is up to this many pickups, and then the deliveries that are left.
const route_length = 3

// An idle rival waits here, where no call is far away.
const resting_floor = 4

// A pickup counts for this much less with each turn that it's put off, since plans go stale.
const trust_per_turn = 0.93

// These are the odds that a guest is still there, if another car could have got to them first.
const odds_behind_passing_car = 0.2
const odds_behind_other_car = 0.6

// A guest is under the player's nose if a rival has at most this many turns to get there first. It
// counts from now and not from the pickup, so that putting a pickup off never makes it worth more.
const snatch_reach = 3

// `turn_cost` is the dollars that a turn has to earn to be worth spending, and `spite` multiplies
// the tip of a guest who can be snatched from the player.
pub table Style | turn_cost: F64 | spite: F64 {
  steady        | 0.15           | 1.0
  snatcher      | 0.4            | 1.5
}

// Another car's best shot at a call. To be ahead of it, open on `beaten_by` or earlier.
data Threat { car: Car, call: Call, beaten_by: Int, is_passing: Bool }

data Planner { start: read Atrium, car: Car, style: Style, threats: List<Threat> }

// Takes the first step of the best route. It plans afresh on each turn.
pub fn choose(atrium: Atrium, car: Car, style: Style) -> Action {
  claim terminates
  claim atrium.allows(car, result) and result != :unload
  claim if atrium.turn > 60 { result == atrium.duty(car) }

  if first_call(atrium, car, style) is some(call) { return routes.step_toward(atrium, car, call) }
  if atrium.load(car) > 0 or atrium.floor(car) == resting_floor or not atrium.is_boarding() {
    return atrium.duty(car)
  }

  :move(atrium.way_to(car, resting_floor))
}

// Returns none if no pickup is worth the time that it would take.
fn first_call(atrium: Atrium, car: Car, style: Style) -> Call? {
  planner = Planner { start: atrium, car, style, threats: threats_to(atrium, car) }
  planner.best_route(atrium, route_length).first
}

// Reads the other cars' commitments, to tell how soon each could answer each call.
fn threats_to(atrium: Atrium, car: Car) -> List<Threat> {
  var threats = List<Threat>(), wins_ties = false
  for other in atrium.pick_order() {
    if other == car {
      wins_ties = true
      continue
    }

    for call in routes.calls(atrium) {
      turn = routes.pickup_turn(atrium, other, call)
      beaten_by = if wins_ties { turn } else { turn - 1 }
      threats.push(Threat { car: other, call, beaten_by, is_passing: passes(atrium, other, call) })
    }
  }

  threats
}

// Says whether a rider will take the car to the call's floor, in a way that lets it open there.
fn passes(atrium: Atrium, car: Car, call: Call) -> Bool {
  atrium.fares.any(fare => {
    is_ahead = (call.floor - atrium.floor(car)) * call.direction.step >= 0
    goes_past = (fare.guest.to - call.floor) * call.direction.step >= 0
    fare.rides(car) and fare.guest.direction() == call.direction and is_ahead and goes_past
  })
}

data Route { first: Call?, worth: F64 }

// Tries every order of pickups from an imagined position, including making no more of them.
fn Planner.best_route(self, position: Atrium, pickups_left: Size) -> Route {
  proved require position.fares.size == @start.fares.size
  claim if position.turn > 60 { result.first is none }

  var best = Route { first: none, worth: @worth(position) }
  if pickups_left == 0 { return best }

  for call in routes.calls(position) {
    var imagined = copy position
    if routes.answer(edit imagined, @car, call) > bell { continue }
    worth = @best_route(imagined, pickups_left - 1).worth
    if worth > best.worth { best = Route { first: call, worth } }
  }

  best
}

// Returns the tips to be expected from a route that ends here, less the cost of its time. Time
// after the bell is free, as there's nothing else to do with it.
fn Planner.worth(self, position: Atrium) -> F64 {
  proved require position.fares.size == @start.fares.size

  var imagined = copy position
  routes.finish(edit imagined, @car)

  var worth = -@style.turn_cost * F64(min(imagined.turn, bell) - @start.turn)
  for at, fare in imagined.fares {
    if @start.fares[at].status is :waiting and fare.status is :delivered(ride, _) {
      worth += @expected_tip(fare, ride.boarded)
    }
  }

  worth
}

fn Planner.expected_tip(self, fare: Fare, boarded: Turn) -> F64 {
  proved require fare.guest.arrives <= boarded

  call = Call { floor: fare.guest.from, direction: fare.guest.direction() }
  var tip = F64(fare.guest.tip(boarded)) * trust_per_turn.powi(boarded - @start.turn)
  for threat in @threats {
    if threat.call != call { continue }

    if boarded > threat.beaten_by {
      tip *= if threat.is_passing { odds_behind_passing_car } else { odds_behind_other_car }
    } else if threat.car == :you and threat.beaten_by - @start.turn <= snatch_reach {
      tip *= @style.spite
    }
  }

  tip
}
