// A whole shift. Only this module holds the guests who are yet to arrive.
import ./atrium { Action, Atrium, Car, duty_pays_off }
import ./guests { Floor, Guest }
import ./rivals

const starting_floors: [Floor; 3] = [4, 1, 8]

// The first guests of `roster` have appeared, and are the atrium's fares. The others are yet to
// arrive.
pub type Shift { pub readonly atrium: Atrium, roster: List<Guest> }
  claim is_in_order(@roster) and has_admitted(@atrium, @roster) and is_up_to_date(@atrium, @roster)
  claim @atrium.promised_guest_waits()
  claim every method { @roster == old @roster and @atrium.follows(old @atrium) }

spec fn is_in_order(roster: [Guest]) -> Bool {
  every j in 0..roster.size {
    every i in 0..j { roster[i].arrives <= roster[j].arrives }
  }
}

spec fn has_admitted(atrium: Atrium, roster: [Guest]) -> Bool {
  atrium.fares.size <= roster.size and every i, fare in atrium.fares { fare.guest == roster[i] }
}

spec fn is_up_to_date(atrium: Atrium, roster: [Guest]) -> Bool {
  every i in atrium.fares.size..roster.size { roster[i].arrives > atrium.turn }
}

// Counts all of the shift's guests, including those who are yet to arrive.
pub spec fn Shift.guest_count(self) -> Int { @roster.size }

pub fn Shift.new(guests: [Guest]) -> Shift {
  claim is_permutation(result.roster, guests)
  claim result.atrium.turn == 1
  claim result.atrium.promise is none and result.atrium.fees_charged() == 0

  roster = guests.sorted_by(guest => guest.arrives)
  var atrium = Atrium.new(starting_floors)
  admit_arrivals(edit atrium, roster)
  Shift { atrium, roster }
}

// Promises a guest without using the turn, and returns them, or fails with a PromiseRefusal.
pub fn Shift.make_promise(edit self, name: Str) -> Guest {
  proved require @atrium.turn <= 60
  claim never panics
  claim if succeeds { @atrium.promised_guest() == result }
  claim if fails { identical(self, old self) } else { @atrium.adds_promise(old @atrium) }

  @atrium.make_promise(name)
}

// Plays one turn, or fails with a Refusal if the player's action is against the rules.
pub fn Shift.play(edit self, action: Action) {
  claim terminates

  // The rivals' search is only three pickups deep, and no shift comes near overflowing its turn.
  claim never panics except ["deep recursion", Atrium.end_turn]

  claim succeeds == (old @atrium).allows(:you, action)
  claim if fails { identical(self, old self) }
  claim if succeeds { @atrium.turn == (old @atrium).turn + 1 }
  claim if succeeds { @atrium.charges_for_turn(old @atrium) }

  // The turn comes out as it would if no other guest were ever to arrive.
  claim if succeeds { extends(@atrium, after_turn(old @atrium, action)) }

  if @atrium.refusal(:you, action) is some(refusal) { fail refusal }
  @atrium = after_turn(@atrium, action)
  admit_arrivals(edit @atrium, @roster)
}

// Plays one turn in which the player's car only delivers its riders, and takes on nobody. So a
// promise that stands is broken as that turn ends.
pub fn Shift.wind_down(edit self) {
  claim never panics except ["deep recursion", Atrium.end_turn]
  claim @atrium.turn == (old @atrium).turn + 1
  claim @turns_left() <= max((old self).turns_left() - 1, 0)
  claim @atrium.has_same_guests(old @atrium, :you)
  claim if (old @atrium).load(:you) == 0 { @atrium.floor(:you) == (old @atrium).floor(:you) }
  claim @atrium.has_given_up(old @atrium)

  @atrium.bring_promise_due()
  spec before = @atrium
  @play(@atrium.wind_down(:you)) catch _ { panic("winding down is always allowed") }
  spec after = after_turn(before, before.wind_down(:you))
  prove every car: Car { @atrium.turns_owed(car) == after.turns_owed(car) } by {
    newcomers_owe_nothing(@atrium, after, car)
  }

  prove every car: Car {
    if before.turn > 60 { after.turns_owed(car) <= max(before.turns_owed(car) - 1, 0) }
  } by {
    duty_pays_off(before, after, moves(before, before.wind_down(:you)), car)
  }
}

// Returns the most turns that the shift could still last, if your car winds down after the bell.
// `Atrium.turns_owed` explains the 11.
pub spec fn Shift.turns_left(self) -> Int {
  if @atrium.turn <= 60 { return 61 - @atrium.turn + 11 }
  max(@atrium.turns_owed(:you), max(@atrium.turns_owed(:otis), @atrium.turns_owed(:vera)))
}

// The rivals choose without seeing the player's action, as the player does without seeing theirs.
fn after_turn(atrium: Atrium, action: Action) -> Atrium {
  proved require atrium.allows(:you, action)
  claim result.turn == atrium.turn + 1 and result.fares.size == atrium.fares.size
  claim result.follows(atrium)
  claim result.carries_out(atrium, moves(atrium, action))
  claim result.boards_in_order(atrium, moves(atrium, action))
  claim if atrium.promised_guest_waits() { result.charges_for_turn(atrium) }

  known = atrium.known_to_rivals()
  otis = rivals.choose(known, :otis, :steady)
  vera = rivals.choose(known, :vera, :snatcher)
  var next = copy atrium
  next.play_turn([action, otis, vera])
  next
}

// Each rival's move is settled by what they know at the start of the turn, and by their own style.
spec fn moves(start: Atrium, yours: Action) -> [Action; 3] {
  known = start.known_to_rivals()
  [yours, rivals.choose(known, :otis, :steady), rivals.choose(known, :vera, :snatcher)]
}

// The rivals move just as they would have, on the turn on which you make a promise.
pub proof fn rivals_hear_too_late(before: Atrium, after: Atrium, yours: Action) {
  require after.adds_promise(before)
  claim moves(after, yours) == moves(before, yours)
}

fn admit_arrivals(edit atrium: Atrium, roster: [Guest]) {
  proved require is_in_order(roster) and has_admitted(atrium, roster)
  claim has_admitted(atrium, roster) and is_up_to_date(atrium, roster)
  claim extends(atrium, old atrium)

  while roster.get(atrium.fares.size) is some(guest) and guest.arrives <= atrium.turn {
    atrium.admit(guest)
  }
}

// Says whether two atriums differ only by newcomers, who are all waiting.
spec fn extends(atrium: Atrium, base: Atrium) -> Bool {
  atrium.turn == base.turn
    and atrium.floors == base.floors
    and atrium.has_same_promises(base)
    and atrium.fares.size >= base.fares.size
    and every i, fare in atrium.fares {
      if i < base.fares.size { fare == base.fares[i] } else { fare.status is :waiting }
    }
}

proof fn newcomers_owe_nothing(atrium: Atrium, base: Atrium, car: Car) {
  require extends(atrium, base)
  claim atrium.turns_owed(car) == base.turns_owed(car)

  prove atrium.fares[..base.fares.size] == base.fares
  prove atrium.load(car) == base.load(car)
}

// A shift ends when every car is empty and there's nobody left who could board.
pub fn Shift.is_over(self) -> Bool {
  claim if result {
    every fare in @atrium.fares { fare.status is not :riding(_) }
  }

  // Until the bell, it ends just when the last guest is delivered. After it, the last rider.
  claim result
    == if @atrium.turn <= 60 {
      @atrium.fares.size == @roster.size
        and every fare in @atrium.fares { fare.status is :delivered(_, _) }
    } else {
      every fare in @atrium.fares { fare.status is not :riding(_) }
    }

  is_anyone_left =
    @atrium.fares.size < @roster.size or @atrium.fares.any(fare => fare.status is :waiting)
  Car.all.all(car => @atrium.load(car) == 0) and not (is_anyone_left and @atrium.is_boarding())
}
