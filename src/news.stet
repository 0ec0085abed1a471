// Puts into words what happened on the turn that has just been played.
import ./atrium { Atrium, Car, Settlement, bell, capacity }
import ./guests { Guest }

// `before` is the position at the start of that turn, and `atrium` is the one that it led to.
pub fn last_turn(before: Atrium, atrium: Atrium) -> List<Text> {
  var lines = List<Text>()
  for car in Car.all {
    if deliveries(atrium, car) is some(line) { lines.push(line) }
    if pickups(before, atrium, car) is some(line) { lines.push(line) }
    if car == :you and promise_end(atrium, atrium.turn - 1) is some(line) { lines.push(line) }
  }

  newcomers = atrium.fares.filter(fare => fare.guest.arrives == atrium.turn)
  if not newcomers.is_empty() {
    arrivals = newcomers.map(fare => "{fare.guest.name} on {fare.guest.from}")
    lines.push("New: {arrivals.join(", ")}.")
  }

  if atrium.turn == bell + 1 {
    lines.push("The bell rings! Nobody else boards, and the cars finish their stops.")
  }

  lines
}

// Returns the line about a promise that ended with this turn, if none has ended since.
pub fn promise_end(atrium: Atrium, turn: Int) -> Text? {
  ended = try settled_on(atrium, turn)
  outcome = if ended.is_kept { "kept" } else { "broken" }
  "Promise to {ended.guest.name} {outcome}, for ${ended.cost}."
}

fn deliveries(atrium: Atrium, car: Car) -> Text? {
  paid = atrium.fares.filter_map(fare => {
    :delivered(ride, at) = fare.status else return none
    if ride.car != car or at != atrium.turn - 1 { return none }
    "{fare.guest.name} (+${fare.guest.tip(ride.boarded)})"
  })

  if paid.is_empty() { none } else { "{car.operator} delivered {paid.join(", ")}." }
}

fn pickups(before: Atrium, atrium: Atrium, car: Car) -> Text? {
  boarded = atrium.fares.filter(fare => {
    fare.status is :riding(ride) and ride.car == car and ride.boarded == atrium.turn - 1
  })

  first = try boarded.first()
  names = boarded.map(fare => "{fare.guest.name}").join(", ")
  keeps_promise =
    car == :you and settled_on(atrium, atrium.turn - 1) is some(ended) and ended.is_kept
  beaten = if keeps_promise { none } else { runner_up(before, atrium, car, first.guest) }
  match beaten {
    none => "{car.operator} picked up {names}."
    some(:you) => "{car.operator} snatched {names} from under your nose!"
    some(rival) => "{car.operator} snatched {names} from {rival.operator}!"
  }
}

fn settled_on(atrium: Atrium, turn: Int) -> Settlement? {
  ended = try atrium.settlements.last()
  if ended.turn == turn { ended } else { none }
}

// Returns another car that's within a floor of where the guest boarded, and could have had them.
fn runner_up(before: Atrium, atrium: Atrium, winner: Car, guest: Guest) -> Car? {
  Car.all.first_where(car => {
    gap = guest.from - atrium.floor(car)
    is_their_way = atrium.heading(car) is none
      or (atrium.heading(car) == guest.direction() and gap * guest.direction().step >= 0)
    is_near_and_free = gap.abs() <= 1 and is_their_way and atrium.load(car) < capacity

    starting_gap = guest.from - before.floor(car)
    has_left = starting_gap == 0 and gap != 0
    is_too_late = before.turn + starting_gap.abs() > bell
    car != winner and is_near_and_free and not has_left and not is_too_late
  })
}
