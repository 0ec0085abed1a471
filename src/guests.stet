// The hotel's floors, its guests, and the seeded stream in which they arrive.
import random

pub const lobby = 1
pub const top_floor = 8
pub const last_arrival = 57
pub const turns_per_dollar = 3

const early_guests = 4

const names: List<Literal> = [
  "Ada", "Abe", "Bea", "Bo", "Cal", "Cy", "Dev", "Dot", "Eli", "Eve", "Fay", "Fox",
  "Gus", "Gia", "Hal", "Ida", "Ivo", "Jo", "Jun", "Kai", "Kit", "Lev", "Liv", "Max",
  "Mei", "Ned", "Nia", "Oda", "Pia", "Raj", "Sam", "Tia", "Uma", "Wes", "Xin", "Zoe",
]

pub type Floor = Int where lobby <= it <= top_floor
pub type Turn = Int where it >= 1
pub type Tip = Int where 1 <= it <= 15

pub table Direction | step: Int {
  up                | 1
  down              | -1
}

pub data Guest { name: Literal, arrives: Turn, from: Floor, to: Floor, offer: Tip } where from != to

pub fn Guest.direction(self) -> Direction {
  claim (@to - @from) * result.step > 0

  if @to > @from { :up } else { :down }
}

// Returns what the guest will tip if they board on this turn.
pub fn Guest.tip(self, boarded: Turn) -> Tip {
  require boarded >= @arrives
  claim 1 <= result <= @offer
  claim result == max(@offer - (boarded - @arrives) / 3, 1)

  max(@offer - (boarded - @arrives) / turns_per_dollar, 1)
}

// Returns all of a shift's guests, in order of arrival.
pub fn stream(seed: Int) -> List<Guest> uses nothing {
  claim never panics
  claim result.size == 36 and result.count(guest => guest.arrives == 1) == 4
  claim every guest in result { guest.arrives <= 57 and is_usual_offer(guest.offer) }

  var rng = random.new(seed), guests = List<Guest>()
  for position, name in rng.sample(names, names.size) {
    invariant guests.count(guest => guest.arrives == 1) == min(position, 4)

    arrives = if position < early_guests { 1 } else { rng.between(2, last_arrival) }
    (from, to) = draw_journey(edit rng)
    guests.push(Guest { name, arrives, from, to, offer: draw_offer(edit rng) })
  }

  guests.sort_by(guest => guest.arrives)
  guests
}

// Half of all journeys start or end in the lobby, and the others are between upper floors.
fn draw_journey(edit rng: random.Rng) -> (Floor, Floor) {
  claim result.0 != result.1

  upper = rng.between(lobby + 1, top_floor)
  match rng.below(4) {
    0 => (lobby, upper)
    1 => (upper, lobby)
    else => {
      other = rng.between(lobby + 1, top_floor - 1)
      (upper, if other >= upper { other + 1 } else { other })
    }
  }
}

// An offer has nothing to do with the length of the journey, which is what makes some fares
// awkward. One guest in six is a big tipper, who's worth a race.
fn draw_offer(edit rng: random.Rng) -> Tip {
  claim is_usual_offer(result)

  if rng.below(6) == 0 { rng.between(11, 15) } else { rng.between(2, 7) }
}

spec fn is_usual_offer(offer: Int) -> Bool { 2 <= offer <= 7 or 11 <= offer <= 15 }
