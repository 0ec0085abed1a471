// The rules of the game, over all that an operator can see through the glass: the three cars, and
// the guests who have appeared so far.
part money, promises

import ./guests { Direction, Floor, Guest, Turn, lobby, top_floor }

pub const capacity = 4

// This is the last turn on which a guest may board.
pub const bell = 60

// A car goes by its operator's name.
pub table Car | operator: Str {
  you         | "You"
  otis        | "Otis"
  vera        | "Vera"
}

// Opening the doors lets riders off, and then takes on the guests who are going in that direction.
// Unloading lets riders off and takes nobody on. Only your car does it, after quitting or the bell.
pub type Action = move(Direction) | open(Direction) | unload | wait

pub type Refusal = stop_owed | reversing | end_of_shaft

pub data Ride { car: Car, boarded: Turn }
pub type Status = waiting | riding(Ride) | delivered(Ride, at: Turn)

// A guest who has appeared, and what has become of them.
pub data Fare { guest: Guest, status: Status }

pub fn Fare.rides(self, car: Car) -> Bool { @status is :riding(ride) and ride.car == car }

pub fn Fare.waits_at(self, floor: Floor, direction: Direction) -> Bool {
  @status is :waiting and @guest.from == floor and @guest.direction() == direction
}

// The fares are in order of arrival, which is also the order of each floor's queue.
pub type Atrium {
  pub readonly turn: Turn,
  pub readonly floors: [Floor; 3],
  pub readonly fares: List<Fare>,
  pub readonly promise: Promise? = none,            // the one that stands
  pub readonly settlements: List<Settlement> = [],  // the ones that have ended
}
  claim every car: Car { @fares.count(fare => fare.rides(car)) <= 4 }
  claim every fare in @fares { is_in_sequence(fare, @turn) and is_en_route(fare, @floors) }
  claim every a in @fares {
    every b in @fares { agree_on_direction(a, b) }
  }
  claim if @promise is some(promise) { can_stand(promise, @fares, @turn) }
  claim every method { @follows(old self) }

// Says whether this can come straight after `before`, with nobody lost and no car having jumped.
pub spec fn Atrium.follows(self, before: Atrium) -> Bool {
  @fares.size >= before.fares.size
    and (every i, was in before.fares { is_next(was, @fares[i], before, @floors) })
    and (every i in before.fares.size..@fares.size { @fares[i].status is :waiting })
    and every car: Car { (@floor(car) - before.floor(car)).abs() <= 1 }
}

// A guest arrives, boards by the bell and is delivered in that order, and none of it is in the
// future.
spec fn is_in_sequence(fare: Fare, now: Turn) -> Bool {
  match fare.status {
    :waiting => fare.guest.arrives <= now
    :riding(ride) => fare.guest.arrives <= ride.boarded <= min(now, bell)
    :delivered(ride, at) => fare.guest.arrives <= ride.boarded <= min(at, bell) and at <= now
  }
}

// A rider is always between the floor where they got on and the one that they want.
spec fn is_en_route(fare: Fare, floors: [Floor; 3]) -> Bool {
  :riding(ride) = fare.status else return true
  here = floors[Int(ride.car)]
  fare.guest.from <= here <= fare.guest.to or fare.guest.to <= here <= fare.guest.from
}

spec fn agree_on_direction(a: Fare, b: Fare) -> Bool {
  :riding(ride) = a.status else return true
  not b.rides(ride.car) or a.guest.direction() == b.guest.direction()
}

// Says what one change may do to a guest. They board only a car that's at their floor, stay in
// that car, never get farther from where they're going, and get off only there, for good. The turns
// on record are the ones on which they really got on and off.
spec fn is_next(was: Fare, now: Fare, before: Atrium, floors: [Floor; 3]) -> Bool {
  guest = was.guest
  now.guest == guest and match (was.status, now.status) {
    (:waiting, :waiting) => true
    (:waiting, :riding(ride)) => floors[Int(ride.car)] == guest.from and ride.boarded == before.turn
    (:riding(ride), :riding(same)) => same == ride
      and (floors[Int(ride.car)] - guest.to).abs() <= (before.floor(ride.car) - guest.to).abs()
    (:riding(ride), :delivered(same, at)) =>
      same == ride and floors[Int(ride.car)] == guest.to and at == before.turn
    (:delivered(_, _), _) => now.status == was.status
    else => false
  }
}

pub fn Atrium.new(floors: [Floor; 3]) -> Atrium { Atrium { turn: 1, floors, fares: [] } }

pub fn Atrium.floor(self, car: Car) -> Floor { @floors[Int(car)] }

pub fn Atrium.load(self, car: Car) -> Size { @fares.count(fare => fare.rides(car)) }

pub fn Atrium.is_boarding(self) -> Bool { @turn <= bell }

// Says whether a rider wants to get off at the floor where the car is.
pub fn Atrium.owes_stop(self, car: Car) -> Bool {
  @fares.any(fare => fare.rides(car) and fare.guest.to == @floor(car))
}

// Returns the direction that the car is committed to, if a rider still needs to go farther.
pub fn Atrium.heading(self, car: Car) -> Direction? {
  rider = try @fares.first_where(fare => fare.rides(car) and fare.guest.to != @floor(car))
  rider.guest.direction()
}

// Returns the most floors that the car's riders could still need it to go.
pub spec fn Atrium.floors_ahead(self, car: Car) -> Int {
  if any fare in @fares { fare.rides(car) and fare.guest.to > @floor(car) } {
    return 8 - @floor(car)
  }

  if any fare in @fares { fare.rides(car) and fare.guest.to < @floor(car) } {
    return @floor(car) - 1
  }

  0
}

// Returns the most turns that the car could need to deliver its riders, if nobody else boards.
pub spec fn Atrium.turns_owed(self, car: Car) -> Int {
  claim 0 <= result <= 11
  claim (result == 0) == (@load(car) == 0)

  @floors_ahead(car) + @load(car)
}

pub spec fn Atrium.undelivered(self) -> Int {
  @fares.count(fare => fare.status is not :delivered(_, _))
}

// A car may move if that brings every rider closer, and open if it turns no rider around.
pub spec fn Atrium.allows(self, car: Car, action: Action) -> Bool {
  here = @floor(car)
  match action {
    :move(direction) => 1 <= here + direction.step <= 8 and every fare in @fares {
      if fare.rides(car) { (fare.guest.to - here) * direction.step > 0 }
    }
    :open(direction) => every fare in @fares {
      if fare.rides(car) { (fare.guest.to - here) * direction.step >= 0 }
    }
    :unload | :wait => true
  }
}

pub fn Atrium.refusal(self, car: Car, action: Action) -> Refusal? {
  claim (result is none) == @allows(car, action)

  match action {
    :move(_) if @owes_stop(car) => :stop_owed
    :move(direction) | :open(direction)
      if @heading(car) is some(heading) and heading != direction => :reversing
    :move(direction) if not lobby <= @floor(car) + direction.step <= top_floor => :end_of_shaft
    :move(_) | :open(_) | :unload | :wait => none
  }
}

// Says whether the car may open for this direction, and would have room once its riders for this
// floor are off.
pub fn Atrium.can_take_on(self, car: Car, direction: Direction) -> Bool {
  @refusal(car, :open(direction)) is none
    and @fares.count(fare => fare.rides(car) and fare.guest.to != @floor(car)) < capacity
}

pub fn Atrium.admit(edit self, guest: Guest) {
  require guest.arrives <= @turn
  claim @fares == old @fares + [Fare { guest, status: :waiting }]
  claim @turn == old @turn and @floors == old @floors and @has_same_promises(old self)

  @fares.push(Fare { guest, status: :waiting })
}

// This is the only way for a car to move, or for a guest to get on or off.
pub fn Atrium.act(edit self, car: Car, action: Action) {
  proved require @allows(car, action)
  claim @turn == old @turn and @fares.size == (old @fares).size and @has_same_promises(old self)

  claim @floor(car) == (old self).floor(car) + floors_moved(action)
  claim @has_acted(old self, car, action)

  // Open doors let off everyone who wants this floor, and leave nobody behind while there's room,
  // except a guest who's promised to another car.
  claim if action is :open(_) | :unload { not @owes_stop(car) }
  claim if action is :open(direction) {
    @turn > 60 or @load(car) == 4 or every i, fare in @fares {
      not fare.waits_at(@floor(car), direction) or (car != :you and @is_promised(i))
    }
  }

  claim if action is :open(_) and (old self).owes_stop(car) {
    @undelivered() < (old self).undelivered()
  }

  // One car's action does nothing to another car, or to its riders.
  claim every other: Car { other == car or @floor(other) == (old self).floor(other) }
  claim every i in 0..@fares.size {
    was = (old @fares)[i]
    @fares[i] == was or was.rides(car) or (was.status is :waiting and @fares[i].rides(car))
  }

  match action {
    :move(direction) => @floors[Int(car)] += direction.step
    :open(direction) => {
      here = Stop { car, floor: @floor(car), turn: @turn }
      let_off(edit @fares, here)
      if @is_boarding() { take_on(edit @fares, here, direction, @promised_place()) }
    }
    :unload => let_off(edit @fares, Stop { car, floor: @floor(car), turn: @turn })
    :wait => {}
  }
}

// Says whether this is just what comes of one car's action. Guests get on and off only through open
// doors, and board in the order of their queue, apart from one who's promised.
spec fn Atrium.has_acted(self, before: Atrium, car: Car, action: Action) -> Bool {
  opaque
  stop = Stop { car, floor: before.floor(car), turn: before.turn }
  promised = before.promised_place()
  @fares.size == before.fares.size
    and @floor(car) == before.floor(car) + floors_moved(action)
    and (every other: Car {
      other == car or (@floor(other) == before.floor(other) and @load(other) == before.load(other))
    })
    and if action is :open(direction) {
      (every i, was in before.fares {
        may_board(after_stop(was, stop), @fares[i], stop, direction)
      })
        and keeps_queue(before.fares, @fares, stop, direction, promised)
        and (before.turn > 60 or @load(car) == 4 or every i, fare in @fares {
          not fare.waits_at(stop.floor, direction) or (car != :you and promised == i)
        })
    } else if action is :unload {
      every i, was in before.fares { @fares[i] == after_stop(was, stop) }
    } else {
      @fares == before.fares
    }
}

spec fn floors_moved(action: Action) -> Int {
  match action {
    :move(:up) => 1
    :move(:down) => -1
    :open(_) | :unload | :wait => 0
  }
}

data Stop { car: Car, floor: Floor, turn: Turn }

fn let_off(edit fares: List<Fare>, stop: Stop) {
  claim fares == (old fares).map(fare => after_stop(fare, stop))

  for edit fare in fares { fare = after_stop(fare, stop) }
}

fn after_stop(fare: Fare, stop: Stop) -> Fare {
  if fare.status is :riding(ride) and ride.car == stop.car and fare.guest.to == stop.floor {
    Fare { ..fare, status: :delivered(ride, stop.turn) }
  } else {
    fare
  }
}

// The guest at `promised` goes to the front of the queue for your car, and stands aside for a
// rival's.
fn take_on(edit fares: List<Fare>, stop: Stop, direction: Direction, promised: Size?) {
  proved require if promised is some(place) { place < fares.size }
  claim fares.size == (old fares).size
  claim every i in 0..fares.size { may_board((old fares)[i], fares[i], stop, direction) }
  claim every car: Car {
    load_of(fares, car) <= max(load_of(old fares, car), if car == stop.car { capacity } else { 0 })
  }

  claim load_of(fares, stop.car) >= capacity or every i, fare in fares {
    not fare.waits_at(stop.floor, direction) or (stop.car != :you and promised == i)
  }

  claim keeps_queue(old fares, fares, stop, direction, promised)

  spec before = fares
  aboard = Status.riding(Ride { car: stop.car, boarded: stop.turn })
  var room = capacity - fares.count(fare => fare.rides(stop.car))
  if promised is some(place) and stop.car == :you {
    if room > 0 and fares[place].waits_at(stop.floor, direction) {
      fares[place].status = aboard
      room -= 1
    }
  }

  for at in 0..fares.size {
    invariant every i in 0..fares.size { may_board(before[i], fares[i], stop, direction) }
    invariant room == capacity - load_of(fares, stop.car)
    invariant every car: Car {
      load_of(fares, car) <= max(load_of(before, car), if car == stop.car { capacity } else { 0 })
    }

    invariant keeps_queue(before, fares, stop, direction, promised)
    invariant every i in at..fares.size { promised == i or fares[i] == before[i] }
    invariant room <= 0 or every i in 0..at {
      promised == i or not fares[i].waits_at(stop.floor, direction)
    }

    invariant if promised is some(place) and stop.car == :you {
      room <= 0 or not fares[place].waits_at(stop.floor, direction)
    }

    if room > 0 and fares[at].waits_at(stop.floor, direction) and promised != at {
      fares[at].status = aboard
      room -= 1
    }
  }
}

// Says whether everyone who has left this queue was ahead of everyone who's still in it. A promised
// guest is at its front for your car, and isn't in it for a rival's.
spec fn keeps_queue(
  was: [Fare],
  now: [Fare],
  stop: Stop,
  direction: Direction,
  promised: Size?,
) -> Bool {
  was.size == now.size and every j in 0..now.size {
    if was[j].waits_at(stop.floor, direction) and now[j] != was[j] {
      (promised != j or stop.car == :you) and every i in 0..now.size {
        if is_ahead(i, j, stop.car, promised) { not now[i].waits_at(stop.floor, direction) }
      }
    }
  }
}

// Says whether the guest at `i` would board this car before the one at `j`.
spec fn is_ahead(i: Int, j: Int, car: Car, promised: Size?) -> Bool {
  promised != j and if promised == i { car == :you } else { i < j }
}

spec fn load_of(fares: [Fare], car: Car) -> Int { fares.count(fare => fare.rides(car)) }

spec fn may_board(was: Fare, now: Fare, stop: Stop, direction: Direction) -> Bool {
  boarded = Fare { ..was, status: :riding(Ride { car: stop.car, boarded: stop.turn }) }
  now == was or (was.waits_at(stop.floor, direction) and now == boarded)
}

// Returns the action that does right by the car's riders and goes after nobody else.
pub fn Atrium.duty(self, car: Car) -> Action {
  claim @allows(car, result)
  claim (result == :wait) == (@load(car) == 0)
  claim (result is :open(_)) == @owes_stop(car)

  if @owes_stop(car) { return :open(@door_direction(car)) }
  if @heading(car) is some(direction) { :move(direction) } else { :wait }
}

// Returns the action that does the car's duty without taking anybody on.
pub fn Atrium.wind_down(self, car: Car) -> Action {
  claim @allows(car, result)

  if @owes_stop(car) { :unload } else { @duty(car) }
}

// Returns the direction to open the doors for when the operator has no preference. That's the
// riders' way, or else the way of whoever has waited longest here.
pub fn Atrium.door_direction(self, car: Car) -> Direction {
  claim @allows(car, :open(result))

  first = @fares.first_where(fare => fare.status is :waiting and fare.guest.from == @floor(car))
  @heading(car) else first.map(fare => fare.guest.direction()) else :up
}

// A promise ends with the turn on which its guest boards, or else with the one on which it's due.
pub fn Atrium.end_turn(edit self) {
  if @promise is some(promise) {
    if settle(promise, @fares[promise.place], @turn) is some(settlement) {
      @settlements.push(settlement)
      @promise = none
    }
  }

  @turn += 1
}

// Returns the order in which guests choose among cars that open together: the emptiest first, and
// then the one with the lowest score.
pub fn Atrium.pick_order(self) -> List<Car> {
  claim result.size == 3 and every car: Car { result.has(car) }
  claim @picks_before(result[0], result[1]) and @picks_before(result[1], result[2])

  Car.all.sorted_by(car => (@load(car), @score(car)))
}

spec fn Atrium.picks_before(self, a: Car, b: Car) -> Bool {
  if @load(a) != @load(b) { return @load(a) < @load(b) }
  if @score(a) != @score(b) { return @score(a) < @score(b) }
  (a, b) is (:you, :otis) | (:you, :vera) | (:otis, :vera)
}

// Plays a turn in which all three operators act at once.
pub fn Atrium.play_turn(edit self, actions: [Action; 3]) {
  proved require every car: Car { @allows(car, actions[Int(car)]) }
  claim @turn == old @turn + 1 and @fares.size == (old @fares).size
  claim @carries_out(old self, actions)
  claim @boards_in_order(old self, actions)
  claim if (old self).promised_guest_waits() { @charges_for_turn(old self) }

  [first, second, third] = @pick_order() else panic("there are three cars")
  prove first != second and first != third and second != third

  // Part of the way through, it's as if the cars that have yet to act had chosen to wait.
  spec start = self
  spec two_actions = with_wait(actions, third)
  spec one_action = with_wait(two_actions, second)
  @act(first, actions[Int(first)])
  proof one_more_car(start, start, self, one_action, first)
  prove @allows(second, actions[Int(second)]) and @allows(third, actions[Int(third)])
  spec after_one = self
  @act(second, actions[Int(second)])
  proof one_more_car(start, after_one, self, two_actions, second)
  spec after_two = self
  @act(third, actions[Int(third)])
  proof one_more_car(start, after_two, self, actions, third)
  @end_turn()
}

spec fn with_wait(actions: [Action; 3], car: Car) -> [Action; 3] {
  match car {
    :you => [:wait, actions[1], actions[2]]
    :otis => [actions[0], :wait, actions[2]]
    :vera => [actions[0], actions[1], :wait]
  }
}

// A turn's rules are kept when one more car acts, as long as those before it had the earlier pick.
proof fn one_more_car(start: Atrium, was: Atrium, now: Atrium, actions: [Action; 3], car: Car) {
  spec earlier = with_wait(actions, car)

  require was.turn == start.turn and was.promise == start.promise
  require now.has_acted(was, car, actions[Int(car)])
  require was.carries_out(start, earlier) and was.boards_in_order(start, earlier)
  require every other: Car {
    earlier[Int(other)] == :wait or start.picks_before(other, car)
  }

  claim now.carries_out(start, actions)
  claim now.boards_in_order(start, actions)
}

// Says whether every car has done just what its operator chose in the position `before`.
pub spec fn Atrium.carries_out(self, before: Atrium, actions: [Action; 3]) -> Bool {
  @fares.size == before.fares.size
    and (every car: Car {
      @floor(car) == before.floor(car) + floors_moved(actions[Int(car)])
    })
    and every i, was in before.fares {
      @fares[i].guest == was.guest and is_served(i, was, @fares[i].status, before, actions, self)
    }
}

// A rider gets off if their car opens at their floor. A waiting guest boards a car that opens for
// them, and is left behind only if every such car is full.
spec fn is_served(
  place: Int,
  was: Fare,
  now: Status,
  before: Atrium,
  actions: [Action; 3],
  after: Atrium,
) -> Bool {
  match was.status {
    :waiting => match now {
      :waiting => every car: Car {
        if opens_for(place, was.guest, car, before, actions) { after.load(car) == 4 }
      }
      :riding(ride) =>
        opens_for(place, was.guest, ride.car, before, actions) and ride.boarded == before.turn
      :delivered(_, _) => false
    }
    :riding(ride) => {
      gets_off =
        actions[Int(ride.car)] is :open(_) | :unload and before.floor(ride.car) == was.guest.to
      now == if gets_off { :delivered(ride, before.turn) } else { was.status }
    }
    :delivered(_, _) => now == was.status
  }
}

// Says whether the guests who boarded did so in order of arrival, and filled the cars that opened
// for them in order of first pick, going by the loads and scores in `before`. A promised guest
// comes first for your car, and holds up nobody for a rival's.
pub spec fn Atrium.boards_in_order(self, before: Atrium, actions: [Action; 3]) -> Bool {
  @fares.size == before.fares.size and every j, was in before.fares {
    if was.status is :waiting and @fares[j].status is :riding(ride) {
      (every car: Car {
        if opens_for(j, was.guest, car, before, actions) and before.picks_before(car, ride.car) {
          @load(car) == 4
        }
      })
        and every i in 0..@fares.size {
          if before.fares[i].waits_at(was.guest.from, was.guest.direction())
              and is_ahead(i, j, ride.car, before.promised_place()) {
            @fares[i].status is :riding(ahead) and not before.picks_before(ride.car, ahead.car)
          }
        }
    }
  }
}

// Only your car opens for a guest whom you've promised.
spec fn opens_for(
  place: Int,
  guest: Guest,
  car: Car,
  before: Atrium,
  actions: [Action; 3],
) -> Bool {
  before.turn <= 60
    and (car == :you or not before.is_promised(place))
    and before.floor(car) == guest.from
    and actions[Int(car)] == :open(if guest.to > guest.from { :up } else { :down })
}

// After the bell, each turn of duty brings a car closer to being empty.
pub proof fn duty_pays_off(before: Atrium, after: Atrium, actions: [Action; 3], car: Car) {
  require before.turn > 60,
    after.carries_out(before, actions),
    actions[Int(car)] == before.duty(car) or actions[Int(car)] == before.wind_down(car)
  claim after.turns_owed(car) <= max(before.turns_owed(car) - 1, 0)

  prove every i in 0..after.fares.size {
    if after.fares[i].rides(car) { before.fares[i] == after.fares[i] }
  }

  prove after.load(car) <= before.load(car)

  // Either the car lets a rider off,
  prove if before.owes_stop(car) { after.load(car) < before.load(car) }

  // or it uses up a floor.
  prove if before.load(car) > 0 and not before.owes_stop(car) {
    after.floors_ahead(car) < before.floors_ahead(car)
  }
}
