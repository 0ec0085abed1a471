// Your promises to fetch a guest. The rivals never make one.
part of atrium

// `place` is the guest's among the fares. The promise is broken if they're still waiting as the
// turn `due` ends.
pub data Promise { place: Size, made: Turn, due: Turn }

pub type PromiseRefusal = already_promised(Literal) | nobody_waiting

// No promise outlasts the bell, and its guest has boarded no car but yours.
spec fn can_stand(promise: Promise, fares: [Fare], now: Turn) -> Bool {
  promise.made <= now <= promise.due <= 60
    and promise.place < fares.size
    and match fares[promise.place].status {
      :waiting => true
      :riding(ride) | :delivered(ride, _) => ride.car == :you
    }
}

pub fn Atrium.promised_place(self) -> Size? { @promise?.place }

pub spec fn Atrium.is_promised(self, place: Int) -> Bool {
  @promise is some(promise) and promise.place == place
}

pub spec fn Atrium.has_same_promises(self, before: Atrium) -> Bool { @promise == before.promise }

pub fn Atrium.promised_guest(self) -> Guest? { @fares[try @promised_place()].guest }

// Promises the waiting guest of that name, in any case, or fails with a PromiseRefusal.
pub fn Atrium.make_promise(edit self, name: Str) {
  proved require @turn <= bell
  claim succeeds == (old @promise is none and any fare in old @fares { is_waiting_as(fare, name) })
  claim if fails { identical(self, old self) } else { @adds_promise(old self, name) }

  if @promised_guest() is some(guest) { fail PromiseRefusal.already_promised(guest.name) }
  place =
    @fares.find_where(fare => is_waiting_as(fare, name)) else fail PromiseRefusal.nobody_waiting
  @promise = Promise { place, made: @turn, due: bell }
}

fn is_waiting_as(fare: Fare, name: Str) -> Bool {
  fare.status is :waiting and fare.guest.name.equals_no_case_ascii(name)
}

// Says whether this differs from `before` only by a new promise, to a waiting guest of that name.
pub spec fn Atrium.adds_promise(self, before: Atrium, name: Str) -> Bool {
  promise = @promise else return false
  before.promise is none
    and (promise.made, promise.due) == (@turn, 60)
    and is_waiting_as(@fares[promise.place], name)
    and (@turn, @floors) == (before.turn, before.floors)
    and @fares == before.fares
}
