// Your promises to fetch a guest. The rivals never make one. What one costs is in money.stet.
part of atrium

// `place` is the guest's among the fares. The promise is broken if they're still waiting as the
// turn `due` ends.
pub data Promise { place: Size, made: Turn, due: Turn }

pub type PromiseRefusal = already_promised(Literal) | nobody_waiting

// No promise outlasts the bell, and its guest has boarded no car but yours.
spec fn can_stand(promise: Promise, fares: [Fare], now: Turn) -> Bool {
  promise.made <= now <= promise.due <= 60
    and promise.place < fares.size
    and match fares[promise.place].status {
      :waiting => true
      :riding(ride) | :delivered(ride, _) => ride.car == :you
    }
}

pub fn Atrium.promised_place(self) -> Size? { @promise?.place }

pub spec fn Atrium.is_promised(self, place: Int) -> Bool {
  @promise is some(promise) and promise.place == place
}

pub spec fn Atrium.has_same_promises(self, before: Atrium) -> Bool {
  @promise == before.promise and @settlements == before.settlements
}

// This holds between turns. Within one, the guest may have just boarded your car.
pub spec fn Atrium.promised_guest_waits(self) -> Bool {
  if @promise is some(promise) { @fares[promise.place].status is :waiting } else { true }
}

pub fn Atrium.promised_guest(self) -> Guest? { @fares[try @promised_place()].guest }

// Promises the waiting guest of that name, in any case, and returns them. Otherwise it fails with a
// PromiseRefusal.
pub fn Atrium.make_promise(edit self, name: Str) -> Guest {
  proved require @turn <= 60
  claim succeeds == (old @promise is none and any fare in old @fares { is_waiting_as(fare, name) })
  claim if fails { identical(self, old self) } else { @adds_promise(old self) }
  claim if succeeds {
    @promised_guest() == result and result.name.equals_no_case_ascii(name)
  }

  if @promised_guest() is some(guest) { fail PromiseRefusal.already_promised(guest.name) }
  place =
    @fares.find_where(fare => is_waiting_as(fare, name)) else fail PromiseRefusal.nobody_waiting
  @promise = Promise { place, made: @turn, due: bell }
  @fares[place].guest
}

fn is_waiting_as(fare: Fare, name: Str) -> Bool {
  fare.status is :waiting and fare.guest.name.equals_no_case_ascii(name)
}

// Says whether this differs from `before` only by a new promise, to a guest who's waiting.
pub spec fn Atrium.adds_promise(self, before: Atrium) -> Bool {
  promise = @promise else return false
  before.promise is none
    and (promise.made, promise.due) == (@turn, 60)
    and @fares[promise.place].status is :waiting
    and (@turn, @floors) == (before.turn, before.floors)
    and @fares == before.fares
    and @settlements == before.settlements
}

// Makes this turn the last for any promise that stands, as it is when you quit.
pub fn Atrium.bring_promise_due(edit self) {
  claim @turn == old @turn and @floors == old @floors and @fares == old @fares
  claim @settlements == old @settlements
  claim @promise == (old @promise).map(promise => Promise { ..promise, due: @turn })

  if edit @promise is some(promise) { promise.due = @turn }
}

// No rival takes a guest whom you're paying for. If you open for them with a place free once your
// riders are off, they board, whoever else is waiting or opens with you.
pub proof fn promised_guest_is_yours(before: Atrium, after: Atrium, actions: [Action; 3]) {
  require before.promise is not none and before.promised_guest_waits()
  require after.carries_out(before, actions) and after.boards_in_order(before, actions)

  spec place = before.promised_place() else 0
  spec guest = before.fares[place].guest
  spec here = before.floor(:you)
  spec staying = before.fares.count(fare => fare.rides(:you) and fare.guest.to != here)
  claim after.fares[place].status is :waiting or after.fares[place].rides(:you)
  claim if here == guest.from and actions[0] == :open(guest.direction()) and staying < 4 {
    after.fares[place].rides(:you)
  }
}

// Returns the position that the rivals plan from. They haven't heard of a promise that was made on
// this turn. Once they have, they leave out the guest and the promise, with the fees that it has
// run up so far.
pub fn Atrium.known_to_rivals(self) -> Atrium {
  claim result.promise is none and result.settlements == @settlements
  claim result.turn == @turn and result.floors == @floors
  claim result.fares
    == if @promise is some(promise) and promise.made < @turn {
      @fares[..promise.place] + @fares[promise.place + 1..]
    } else {
      @fares[..]
    }

  claim every car: Car, action: Action {
    car == :you or result.allows(car, action) == @allows(car, action)
  }

  var fares = copy @fares
  if @promise is some(promise) and promise.made < @turn { _ = fares.remove(promise.place) }
  Atrium { ..self, fares, promise: none }
}
