// Tips, fees and scores.
part of atrium

pub fn Atrium.score(self, car: Car) -> Int {
  claim result == @tips(car) - if car == :you { @fees_charged() } else { 0 }

  @tips(car) - @fees(car)
}

// A tip is fixed when the guest boards, and paid when they're delivered.
pub fn Atrium.tips(self, car: Car) -> Int {
  claim result == @fares.sum(fare => paid_to(car, fare))

  @fares.sum(fare => {
    if fare.status is :delivered(ride, _) and ride.car == car {
      fare.guest.tip(ride.boarded)
    } else {
      0
    }
  })
}

// Returns what the guest is offering on this turn. That's their first offer, less $1 for every
// three turns that they've waited, but at least $1. The claims hold `Guest.tip` to this, so neither
// may call the other.
spec fn offer_on(turn: Int, guest: Guest) -> Int {
  max(guest.offer - (turn - guest.arrives) / 3, 1)
}

// Returns what this guest has paid this operator.
pub spec fn paid_to(car: Car, fare: Fare) -> Int {
  :delivered(ride, _) = fare.status else return 0
  if ride.car != car { return 0 }
  offer_on(ride.boarded, fare.guest)
}

// How a promise ended, and on which turn. The cost is all of its fees, which at worst are $1 for
// every turn and the biggest tip.
pub data Settlement { guest: Guest, turn: Turn, is_kept: Bool, cost: Cost }
pub type Cost = Int where 1 <= it <= bell + 15

// Returns how the promise to this guest ends with this turn, or none if it still stands.
fn settle(promise: Promise, fare: Fare, turn: Turn) -> Settlement? {
  proved require promise.made <= turn <= 60 and fare.guest.arrives <= turn

  is_kept = fare.status is not :waiting
  if not is_kept and turn < promise.due { return none }
  forfeit = if is_kept { 0 } else { fare.guest.tip(turn) }
  Settlement { guest: fare.guest, turn, is_kept, cost: turn - promise.made + 1 + forfeit }
}

// Returns what the operator has been charged so far. A turn is charged for as it ends.
pub fn Atrium.fees(self, car: Car) -> Int {
  claim result == if car == :you { @fees_charged() } else { 0 }

  if car != :you { return 0 }
  running = if @promise is some(promise) { @turn - promise.made } else { 0 }
  @settlements.sum(settlement => Int(settlement.cost)) + running
}

pub spec fn Atrium.fees_charged(self) -> Int {
  settled = @settlements.sum(settlement => Int(settlement.cost))
  if @promise is some(promise) { settled + @turn - promise.made } else { settled }
}

// Says whether the turn that was played from `before` cost just what it should. That's nothing
// with no promise, and otherwise $1, and the guest's offer too if it's broken. A promise that ends
// is recorded once, and one that doesn't stands as it was.
pub spec fn Atrium.charges_for_turn(self, before: Atrium) -> Bool {
  charge = @fees_charged() - before.fees_charged()
  promise = before.promise else return @has_same_promises(before) and charge == 0
  fare = @fares.get(promise.place) else return false
  is_kept = fare.rides(:you)
  if not is_kept and before.turn < promise.due {
    return fare.status is :waiting and @has_same_promises(before) and charge == 1
  }

  offer = offer_on(before.turn, fare.guest)
  ended = @settlements.last() else return false
  @promise is none
    and @settlements == before.settlements + [ended]
    and (ended.guest, ended.turn, ended.is_kept) == (fare.guest, before.turn, is_kept)
    and ended.cost == before.turn - promise.made + charge
    and if is_kept { charge == 1 } else { fare.status is :waiting and charge == 1 + offer }
}

// Says whether any promise that stood in `before` was broken as that turn ended, for $1 and the
// guest's offer, and nothing else has been charged since.
pub spec fn Atrium.has_given_up(self, before: Atrium) -> Bool {
  charge = @fees_charged() - before.fees_charged()
  promise = before.promise else return @has_same_promises(before)
  guest = before.fares[promise.place].guest
  ended = @settlements.last() else return false
  @promise is none
    and @settlements == before.settlements + [ended]
    and (ended.guest, ended.turn, ended.is_kept) == (guest, before.turn, false)
    and charge == 1 + offer_on(before.turn, guest)
}

// Returns what the operator's tips will come to once their riders are off, if nobody else boards.
pub spec fn Atrium.tips_expected(self, car: Car) -> Int {
  @fares.sum(fare => expected_by(car, fare))
}

spec fn expected_by(car: Car, fare: Fare) -> Int {
  ride = ride_in(car, fare) else return 0
  offer_on(ride.boarded, fare.guest)
}

// Says whether the guests who have boarded this car are just those who had in `before`.
pub spec fn Atrium.has_same_guests(self, before: Atrium, car: Car) -> Bool {
  @fares.size >= before.fares.size and every i, fare in @fares {
    if i < before.fares.size {
      fare.guest == before.fares[i].guest and ride_in(car, fare) == ride_in(car, before.fares[i])
    } else {
      ride_in(car, fare) is none
    }
  }
}

// Returns the guest's ride if it's in this car, whether or not it's over.
spec fn ride_in(car: Car, fare: Fare) -> Ride? {
  match fare.status {
    :riding(ride) | :delivered(ride, _) if ride.car == car => ride
    else => none
  }
}

// A car that empties without taking anybody on is paid all that it expected.
pub proof fn riders_pay_up(before: Atrium, after: Atrium, car: Car) {
  require after.has_same_guests(before, car) and after.load(car) == 0
  claim after.tips(car) == before.tips_expected(car)

  expected_between(before.fares, after.fares, car, after.fares.size)
}

proof fn expected_between(was: [Fare], now: [Fare], car: Car, size: Int) {
  require 0 <= size <= now.size
  require every i, fare in now {
    paid_to(car, fare) == if i < was.size { expected_by(car, was[i]) } else { 0 }
  }

  claim now[..size].sum(fare => paid_to(car, fare))
    == was[..min(size, was.size)].sum(fare => expected_by(car, fare))

  if size > 0 { expected_between(was, now, car, size - 1) }
}

// The three operators together get at least $1 for each delivery, and never more than the delivered
// guests first offered.
pub proof fn no_tip_is_paid_twice(atrium: Atrium) {
  spec total = atrium.tips(:you) + atrium.tips(:otis) + atrium.tips(:vera)
  claim total >= atrium.fares.count(fare => fare.status is :delivered(_, _))
  claim total
    <= atrium.fares.sum(fare => if fare.status is :delivered(_, _) { fare.guest.offer } else { 0 })
}

// No change takes a tip away, and all that an operator gains by it comes from their own riders.
pub proof fn tips_come_only_from_riders(before: Atrium, after: Atrium, car: Car) {
  require after.follows(before)
  claim after.tips(car) >= before.tips(car)
  claim after.tips(car)
    == before.tips(car) + range_list(0, before.fares.size).sum(i => {
      if before.fares[i].rides(car) { paid_to(car, after.fares[i]) } else { 0 }
    })

  // Without these steps the proof only just passes, and a harmless edit can lose it.
  spec size = before.fares.size
  prove after.tips(car) == after.fares[..size].sum(fare => paid_to(car, fare))
  paid_between(before.fares, after.fares, car, size)
}

proof fn paid_between(was: [Fare], now: [Fare], car: Car, size: Int) {
  require 0 <= size <= was.size <= now.size
  require every i in 0..was.size {
    was[i].rides(car) or paid_to(car, now[i]) == paid_to(car, was[i])
  }

  claim now[..size].sum(fare => paid_to(car, fare))
    == was[..size].sum(fare => paid_to(car, fare)) + range_list(0, size).sum(i => {
      if was[i].rides(car) { paid_to(car, now[i]) } else { 0 }
    })

  if size > 0 { paid_between(was, now, car, size - 1) }
}
