// A whole turn, in which all three cars act at once, and the proof that it keeps the rules.
part of atrium

// Plays a turn in which all three operators act at once.
pub fn Atrium.play_turn(edit self, actions: [Action; 3]) {
  proved require every car: Car { @allows(car, actions[Int(car)]) }
  claim @turn == old @turn + 1 and @fares.size == (old @fares).size
  claim @carries_out(old self, actions)
  claim @boards_in_order(old self, actions)
  claim if (old self).promised_guest_waits() { @charges_for_turn(old self) }

  [first, second, third] = @pick_order() else panic("there are three cars")
  prove first != second and first != third and second != third

  // Part of the way through, it's as if the cars that have yet to act had chosen to wait.
  spec start = self
  spec two_actions = with_wait(actions, third)
  spec one_action = with_wait(two_actions, second)
  @act(first, actions[Int(first)])
  proof one_more_car(start, start, self, one_action, first)
  prove @allows(second, actions[Int(second)]) and @allows(third, actions[Int(third)])
  spec after_one = self
  @act(second, actions[Int(second)])
  proof one_more_car(start, after_one, self, two_actions, second)
  spec after_two = self
  @act(third, actions[Int(third)])
  proof one_more_car(start, after_two, self, actions, third)
  @end_turn()
}

// A promise ends with the turn on which its guest boards, or else with the one on which it's due.
pub fn Atrium.end_turn(edit self) {
  if @promise is some(promise) {
    if settle(promise, @fares[promise.place], @turn) is some(settlement) {
      @settlements.push(settlement)
      @promise = none
    }
  }

  @turn += 1
}

// Returns the order in which guests choose among cars that open together: the emptiest first, and
// then the one with the lowest score.
pub fn Atrium.pick_order(self) -> List<Car> {
  claim result.size == 3 and every car: Car { result.has(car) }
  claim @picks_before(result[0], result[1]) and @picks_before(result[1], result[2])

  Car.all.sorted_by(car => (@load(car), @score(car)))
}

spec fn Atrium.picks_before(self, a: Car, b: Car) -> Bool {
  if @load(a) != @load(b) { return @load(a) < @load(b) }
  if @score(a) != @score(b) { return @score(a) < @score(b) }
  (a, b) is (:you, :otis) | (:you, :vera) | (:otis, :vera)
}

// Says whether every car has done just what its operator chose in the position `before`.
pub spec fn Atrium.carries_out(self, before: Atrium, actions: [Action; 3]) -> Bool {
  @fares.size == before.fares.size
    and (every car: Car {
      @floor(car) == before.floor(car) + floors_moved(actions[Int(car)])
    })
    and every i, was in before.fares {
      @fares[i].guest == was.guest and is_served(i, was, @fares[i].status, before, actions, self)
    }
}

// A rider gets off if their car opens at their floor. A waiting guest boards a car that opens for
// them, and is left behind only if every such car is full.
spec fn is_served(
  place: Int,
  was: Fare,
  now: Status,
  before: Atrium,
  actions: [Action; 3],
  after: Atrium,
) -> Bool {
  match was.status {
    :waiting => match now {
      :waiting => every car: Car {
        if opens_for(place, was.guest, car, before, actions) { after.load(car) == 4 }
      }
      :riding(ride) =>
        opens_for(place, was.guest, ride.car, before, actions) and ride.boarded == before.turn
      :delivered(_, _) => false
    }
    :riding(ride) => {
      gets_off =
        actions[Int(ride.car)] is :open(_) | :unload and before.floor(ride.car) == was.guest.to
      now == if gets_off { :delivered(ride, before.turn) } else { was.status }
    }
    :delivered(_, _) => now == was.status
  }
}

// Says whether the guests who boarded did so in order of arrival, and filled the cars that opened
// for them in order of first pick, going by the loads and scores in `before`. A promised guest
// comes first for your car, and holds up nobody for a rival's.
pub spec fn Atrium.boards_in_order(self, before: Atrium, actions: [Action; 3]) -> Bool {
  @fares.size == before.fares.size and every j, was in before.fares {
    if was.status is :waiting and @fares[j].status is :riding(ride) {
      (every car: Car {
        if opens_for(j, was.guest, car, before, actions) and before.picks_before(car, ride.car) {
          @load(car) == 4
        }
      })
        and every i in 0..@fares.size {
          if before.fares[i].waits_at(was.guest.from, was.guest.direction())
              and is_ahead(i, j, ride.car, before.promised_place()) {
            @fares[i].status is :riding(ahead) and not before.picks_before(ride.car, ahead.car)
          }
        }
    }
  }
}

// Only your car opens for a guest whom you've promised.
spec fn opens_for(
  place: Int,
  guest: Guest,
  car: Car,
  before: Atrium,
  actions: [Action; 3],
) -> Bool {
  before.turn <= 60
    and (car == :you or not before.is_promised(place))
    and before.floor(car) == guest.from
    and actions[Int(car)] == :open(if guest.to > guest.from { :up } else { :down })
}

spec fn with_wait(actions: [Action; 3], car: Car) -> [Action; 3] {
  match car {
    :you => [:wait, actions[1], actions[2]]
    :otis => [actions[0], :wait, actions[2]]
    :vera => [actions[0], actions[1], :wait]
  }
}

// A turn's rules are kept when one more car acts, as long as those before it had the earlier pick.
proof fn one_more_car(start: Atrium, was: Atrium, now: Atrium, actions: [Action; 3], car: Car) {
  spec earlier = with_wait(actions, car)

  require was.turn == start.turn and was.promise == start.promise
  require now.has_acted(was, car, actions[Int(car)])
  require was.carries_out(start, earlier) and was.boards_in_order(start, earlier)
  require every other: Car {
    earlier[Int(other)] == :wait or start.picks_before(other, car)
  }

  claim now.carries_out(start, actions)
  claim now.boards_in_order(start, actions)
}

// After the bell, each turn of duty brings a car closer to being empty.
pub proof fn duty_pays_off(before: Atrium, after: Atrium, actions: [Action; 3], car: Car) {
  require before.turn > 60,
    after.carries_out(before, actions),
    actions[Int(car)] == before.duty(car) or actions[Int(car)] == before.wind_down(car)
  claim after.turns_owed(car) <= max(before.turns_owed(car) - 1, 0)

  prove every i in 0..after.fares.size {
    if after.fares[i].rides(car) { before.fares[i] == after.fares[i] }
  }

  prove after.load(car) <= before.load(car)

  // Either the car lets a rider off,
  prove if before.owes_stop(car) { after.load(car) < before.load(car) }

  // or it uses up a floor.
  prove if before.load(car) > 0 and not before.owes_stop(car) {
    after.floors_ahead(car) < before.floors_ahead(car)
  }
}
