// The rules of the game, over all that an operator can see through the glass: the three cars, and
// the guests who have appeared so far. This file has the position, and what a car may do in it.
part actions, turns, promises, money

import ./guests { Direction, Floor, Guest, Turn, lobby, top_floor }

// Only code uses these two names. Claims and spec functions say 4 and 60 on purpose, so that a slip
// here fails a proof, and doesn't change the rule along with the code.
pub const capacity = 4
pub const bell = 60  // This is the last turn on which a guest may board.

// A car goes by its operator's name.
pub table Car | operator: Str {
  you         | "You"
  otis        | "Otis"
  vera        | "Vera"
}

// Opening the doors lets riders off, and then takes on the guests who are going in that direction.
// Unloading lets riders off and takes nobody on. Only your car does it, after quitting or the bell.
pub type Action = move(Direction) | open(Direction) | unload | wait

pub type Refusal = stop_owed | reversing | end_of_shaft

pub data Ride { car: Car, boarded: Turn }
pub type Status = waiting | riding(Ride) | delivered(Ride, at: Turn)

// A guest who has appeared, and what has become of them.
pub data Fare { guest: Guest, status: Status }

pub fn Fare.rides(self, car: Car) -> Bool { @status is :riding(ride) and ride.car == car }

pub fn Fare.waits_at(self, floor: Floor, direction: Direction) -> Bool {
  @status is :waiting and @guest.from == floor and @guest.direction() == direction
}

// The fares are in order of arrival, which is also the order of each floor's queue.
pub type Atrium {
  pub readonly turn: Turn,
  pub readonly floors: [Floor; 3],
  pub readonly fares: List<Fare>,
  pub readonly promise: Promise? = none,            // the one that stands
  pub readonly settlements: List<Settlement> = [],  // the ones that have ended
}
  claim every car: Car { @fares.count(fare => fare.rides(car)) <= 4 }
  claim every fare in @fares { is_in_sequence(fare, @turn) and is_en_route(fare, @floors) }
  claim every a in @fares {
    every b in @fares { agree_on_direction(a, b) }
  }
  claim if @promise is some(promise) { can_stand(promise, @fares, @turn) }
  claim every method { @follows(old self) }

// Says whether this can come straight after `before`, with nobody lost and no car having jumped.
pub spec fn Atrium.follows(self, before: Atrium) -> Bool {
  @fares.size >= before.fares.size
    and (every i, was in before.fares { is_next(was, @fares[i], before, @floors) })
    and (every i in before.fares.size..@fares.size { @fares[i].status is :waiting })
    and every car: Car { (@floor(car) - before.floor(car)).abs() <= 1 }
}

// A guest arrives, boards by the bell and is delivered in that order, and none of it is in the
// future.
spec fn is_in_sequence(fare: Fare, now: Turn) -> Bool {
  match fare.status {
    :waiting => fare.guest.arrives <= now
    :riding(ride) => fare.guest.arrives <= ride.boarded <= min(now, 60)
    :delivered(ride, at) => fare.guest.arrives <= ride.boarded <= min(at, 60) and at <= now
  }
}

// A rider is always between the floor where they got on and the one that they want.
spec fn is_en_route(fare: Fare, floors: [Floor; 3]) -> Bool {
  :riding(ride) = fare.status else return true
  here = floors[Int(ride.car)]
  fare.guest.from <= here <= fare.guest.to or fare.guest.to <= here <= fare.guest.from
}

spec fn agree_on_direction(a: Fare, b: Fare) -> Bool {
  :riding(ride) = a.status else return true
  not b.rides(ride.car) or a.guest.direction() == b.guest.direction()
}

// Says what one change may do to a guest. They board only a car that's at their floor, stay in
// that car, never get farther from where they're going, and get off only there, for good. The turns
// on record are the ones on which they really got on and off.
spec fn is_next(was: Fare, now: Fare, before: Atrium, floors: [Floor; 3]) -> Bool {
  guest = was.guest
  now.guest == guest and match (was.status, now.status) {
    (:waiting, :waiting) => true
    (:waiting, :riding(ride)) => floors[Int(ride.car)] == guest.from and ride.boarded == before.turn
    (:riding(ride), :riding(same)) => same == ride
      and (floors[Int(ride.car)] - guest.to).abs() <= (before.floor(ride.car) - guest.to).abs()
    (:riding(ride), :delivered(same, at)) =>
      same == ride and floors[Int(ride.car)] == guest.to and at == before.turn
    (:delivered(_, _), _) => now.status == was.status
    else => false
  }
}

pub fn Atrium.new(floors: [Floor; 3]) -> Atrium { Atrium { turn: 1, floors, fares: [] } }

pub fn Atrium.floor(self, car: Car) -> Floor { @floors[Int(car)] }

pub fn Atrium.load(self, car: Car) -> Size { @fares.count(fare => fare.rides(car)) }

pub fn Atrium.is_boarding(self) -> Bool { @turn <= bell }

// Says whether a rider wants to get off at the floor where the car is.
pub fn Atrium.owes_stop(self, car: Car) -> Bool {
  @fares.any(fare => fare.rides(car) and fare.guest.to == @floor(car))
}

// Returns the direction that the car is committed to, if a rider still needs to go farther.
pub fn Atrium.heading(self, car: Car) -> Direction? {
  rider = try @fares.first_where(fare => fare.rides(car) and fare.guest.to != @floor(car))
  rider.guest.direction()
}

// Returns the direction that leads from the car to another floor.
pub fn Atrium.way_to(self, car: Car, floor: Floor) -> Direction {
  proved require floor != @floor(car)
  claim (floor - @floor(car)) * result.step > 0

  if floor > @floor(car) { :up } else { :down }
}

// Returns the most floors that the car's riders could still need it to go.
pub spec fn Atrium.floors_ahead(self, car: Car) -> Int {
  if any fare in @fares { fare.rides(car) and fare.guest.to > @floor(car) } {
    return 8 - @floor(car)
  }

  if any fare in @fares { fare.rides(car) and fare.guest.to < @floor(car) } {
    return @floor(car) - 1
  }

  0
}

// Returns the most turns that the car could need to deliver its riders, if nobody else boards. At
// worst that's 7 floors and a stop for each of 4 riders, which is the 11 in the claims about how
// long a shift can go on after the bell.
pub spec fn Atrium.turns_owed(self, car: Car) -> Int {
  claim 0 <= result <= 11
  claim (result == 0) == (@load(car) == 0)

  @floors_ahead(car) + @load(car)
}

pub spec fn Atrium.undelivered(self) -> Int {
  @fares.count(fare => fare.status is not :delivered(_, _))
}

// A car may move if that brings every rider closer, and open if it turns no rider around.
pub spec fn Atrium.allows(self, car: Car, action: Action) -> Bool {
  here = @floor(car)
  match action {
    :move(direction) => 1 <= here + direction.step <= 8 and every fare in @fares {
      if fare.rides(car) { (fare.guest.to - here) * direction.step > 0 }
    }
    :open(direction) => every fare in @fares {
      if fare.rides(car) { (fare.guest.to - here) * direction.step >= 0 }
    }
    :unload | :wait => true
  }
}

pub fn Atrium.refusal(self, car: Car, action: Action) -> Refusal? {
  claim (result is none) == @allows(car, action)

  match action {
    :move(_) if @owes_stop(car) => :stop_owed
    :move(direction) | :open(direction)
      if @heading(car) is some(heading) and heading != direction => :reversing
    :move(direction) if not lobby <= @floor(car) + direction.step <= top_floor => :end_of_shaft
    :move(_) | :open(_) | :unload | :wait => none
  }
}

// Says whether the car may open for this direction, and would have room once its riders for this
// floor are off.
pub fn Atrium.can_take_on(self, car: Car, direction: Direction) -> Bool {
  @refusal(car, :open(direction)) is none
    and @fares.count(fare => fare.rides(car) and fare.guest.to != @floor(car)) < capacity
}

pub fn Atrium.admit(edit self, guest: Guest) {
  require guest.arrives <= @turn
  claim @fares == old @fares + [Fare { guest, status: :waiting }]
  claim @turn == old @turn and @floors == old @floors and @has_same_promises(old self)

  @fares.push(Fare { guest, status: :waiting })
}

// Returns the action that does right by the car's riders and goes after nobody else.
pub fn Atrium.duty(self, car: Car) -> Action {
  claim @allows(car, result)
  claim (result == :wait) == (@load(car) == 0)
  claim (result is :open(_)) == @owes_stop(car)

  if @owes_stop(car) { return :open(@door_direction(car)) }
  if @heading(car) is some(direction) { :move(direction) } else { :wait }
}

// Returns the action that does the car's duty without taking anybody on.
pub fn Atrium.wind_down(self, car: Car) -> Action {
  claim @allows(car, result)

  if @owes_stop(car) { :unload } else { @duty(car) }
}

// Returns the direction to open the doors for when the operator has no preference. That's the
// riders' way, or else the way of whoever has waited longest here.
pub fn Atrium.door_direction(self, car: Car) -> Direction {
  claim @allows(car, :open(result))

  first = @fares.first_where(fare => fare.status is :waiting and fare.guest.from == @floor(car))
  @heading(car) else first.map(fare => fare.guest.direction()) else :up
}
