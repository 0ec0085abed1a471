// What one car's action does: moving, letting riders off and taking guests on.
part of atrium

// This is the only way for a car to move, or for a guest to get on or off.
pub fn Atrium.act(edit self, car: Car, action: Action) {
  proved require @allows(car, action)
  claim @turn == old @turn and @fares.size == (old @fares).size and @has_same_promises(old self)

  claim @floor(car) == (old self).floor(car) + floors_moved(action)
  claim @has_acted(old self, car, action)

  // Open doors let off everyone who wants this floor, and leave nobody behind while there's room,
  // except a guest who's promised to another car.
  claim if action is :open(_) | :unload { not @owes_stop(car) }
  claim if action is :open(direction) {
    @turn > 60 or @load(car) == 4 or every i, fare in @fares {
      not fare.waits_at(@floor(car), direction) or (car != :you and @is_promised(i))
    }
  }

  claim if action is :open(_) and (old self).owes_stop(car) {
    @undelivered() < (old self).undelivered()
  }

  // One car's action does nothing to another car, or to its riders.
  claim every other: Car { other == car or @floor(other) == (old self).floor(other) }
  claim every i in 0..@fares.size {
    was = (old @fares)[i]
    @fares[i] == was or was.rides(car) or (was.status is :waiting and @fares[i].rides(car))
  }

  match action {
    :move(direction) => @floors[Int(car)] += direction.step
    :open(direction) => {
      here = Stop { car, floor: @floor(car), turn: @turn }
      let_off(edit @fares, here)
      if @is_boarding() { take_on(edit @fares, here, direction, @promised_place()) }
    }
    :unload => let_off(edit @fares, Stop { car, floor: @floor(car), turn: @turn })
    :wait => {}
  }
}

// Says whether this is just what comes of one car's action. Guests get on and off only through open
// doors, and board in the order of their queue, apart from one who's promised.
spec fn Atrium.has_acted(self, before: Atrium, car: Car, action: Action) -> Bool {
  opaque
  stop = Stop { car, floor: before.floor(car), turn: before.turn }
  promised = before.promised_place()
  @fares.size == before.fares.size
    and @floor(car) == before.floor(car) + floors_moved(action)
    and (every other: Car {
      other == car or (@floor(other) == before.floor(other) and @load(other) == before.load(other))
    })
    and if action is :open(direction) {
      (every i, was in before.fares {
        may_board(after_stop(was, stop), @fares[i], stop, direction)
      })
        and keeps_queue(before.fares, @fares, stop, direction, promised)
        and (before.turn > 60 or @load(car) == 4 or every i, fare in @fares {
          not fare.waits_at(stop.floor, direction) or (car != :you and promised == i)
        })
    } else if action is :unload {
      every i, was in before.fares { @fares[i] == after_stop(was, stop) }
    } else {
      @fares == before.fares
    }
}

spec fn floors_moved(action: Action) -> Int {
  match action {
    :move(:up) => 1
    :move(:down) => -1
    :open(_) | :unload | :wait => 0
  }
}

data Stop { car: Car, floor: Floor, turn: Turn }

fn let_off(edit fares: List<Fare>, stop: Stop) {
  claim fares == (old fares).map(fare => after_stop(fare, stop))

  for edit fare in fares { fare = after_stop(fare, stop) }
}

fn after_stop(fare: Fare, stop: Stop) -> Fare {
  if fare.status is :riding(ride) and ride.car == stop.car and fare.guest.to == stop.floor {
    Fare { ..fare, status: :delivered(ride, stop.turn) }
  } else {
    fare
  }
}

// The guest at `promised` goes to the front of the queue for your car, and stands aside for a
// rival's.
fn take_on(edit fares: List<Fare>, stop: Stop, direction: Direction, promised: Size?) {
  proved require if promised is some(place) { place < fares.size }
  claim fares.size == (old fares).size
  claim every i in 0..fares.size { may_board((old fares)[i], fares[i], stop, direction) }
  claim every car: Car {
    load_of(fares, car) <= max(load_of(old fares, car), if car == stop.car { 4 } else { 0 })
  }

  claim load_of(fares, stop.car) >= 4 or every i, fare in fares {
    not fare.waits_at(stop.floor, direction) or (stop.car != :you and promised == i)
  }

  claim keeps_queue(old fares, fares, stop, direction, promised)

  spec before = fares
  aboard = Status.riding(Ride { car: stop.car, boarded: stop.turn })
  var room = capacity - fares.count(fare => fare.rides(stop.car))
  if promised is some(place) and stop.car == :you {
    if room > 0 and fares[place].waits_at(stop.floor, direction) {
      fares[place].status = aboard
      room -= 1
    }
  }

  for at in 0..fares.size {
    invariant every i in 0..fares.size { may_board(before[i], fares[i], stop, direction) }
    invariant room == 4 - load_of(fares, stop.car)
    invariant every car: Car {
      load_of(fares, car) <= max(load_of(before, car), if car == stop.car { 4 } else { 0 })
    }

    invariant keeps_queue(before, fares, stop, direction, promised)
    invariant every i in at..fares.size { promised == i or fares[i] == before[i] }
    invariant room <= 0 or every i in 0..at {
      promised == i or not fares[i].waits_at(stop.floor, direction)
    }

    invariant if promised is some(place) and stop.car == :you {
      room <= 0 or not fares[place].waits_at(stop.floor, direction)
    }

    if room > 0 and fares[at].waits_at(stop.floor, direction) and promised != at {
      fares[at].status = aboard
      room -= 1
    }
  }
}

// Says whether everyone who has left this queue was ahead of everyone who's still in it. A promised
// guest is at its front for your car, and isn't in it for a rival's.
spec fn keeps_queue(
  was: [Fare],
  now: [Fare],
  stop: Stop,
  direction: Direction,
  promised: Size?,
) -> Bool {
  was.size == now.size and every j in 0..now.size {
    if was[j].waits_at(stop.floor, direction) and now[j] != was[j] {
      (promised != j or stop.car == :you) and every i in 0..now.size {
        if is_ahead(i, j, stop.car, promised) { not now[i].waits_at(stop.floor, direction) }
      }
    }
  }
}

// Says whether the guest at `i` would board this car before the one at `j`.
spec fn is_ahead(i: Int, j: Int, car: Car, promised: Size?) -> Bool {
  promised != j and if promised == i { car == :you } else { i < j }
}

spec fn load_of(fares: [Fare], car: Car) -> Int { fares.count(fare => fare.rides(car)) }

spec fn may_board(was: Fare, now: Fare, stop: Stop, direction: Direction) -> Bool {
  boarded = Fare { ..was, status: :riding(Ride { car: stop.car, boarded: stop.turn }) }
  now == was or (was.waits_at(stop.floor, direction) and now == boarded)
}
