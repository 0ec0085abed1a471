// The rules of the game, over all that an operator can see through the glass: the three cars, and
// the guests who have appeared so far.
import ./guests { Direction, Floor, Guest, Turn, lobby, top_floor }

pub const capacity = 4

// This is the last turn on which a guest may board.
pub const bell = 60

// A car goes by its operator's name.
pub table Car | operator: Str {
  you         | "You"
  otis        | "Otis"
  vera        | "Vera"
}

// Opening the doors lets riders off, and then takes on the guests who are going in that direction.
pub type Action = move(Direction) | open(Direction) | wait

pub type Refusal = stop_owed | reversing | end_of_shaft

pub data Ride { car: Car, boarded: Turn }
pub type Status = waiting | riding(Ride) | delivered(Ride, at: Turn)

// A guest who has appeared, and what has become of them.
pub data Fare { guest: Guest, status: Status }

pub fn Fare.rides(self, car: Car) -> Bool { @status is :riding(ride) and ride.car == car }

pub fn Fare.waits_at(self, floor: Floor, direction: Direction) -> Bool {
  @status is :waiting and @guest.from == floor and @guest.direction() == direction
}

// The fares are in order of arrival, which is also the order of each floor's queue.
pub type Atrium {
  pub readonly turn: Turn,
  pub readonly floors: [Floor; 3],
  pub readonly fares: List<Fare>,
}

pub fn Atrium.new(floors: [Floor; 3]) -> Atrium { Atrium { turn: 1, floors, fares: [] } }

pub fn Atrium.floor(self, car: Car) -> Floor { @floors[Int(car)] }

pub fn Atrium.load(self, car: Car) -> Size { @fares.count(fare => fare.rides(car)) }

pub fn Atrium.is_boarding(self) -> Bool { @turn <= bell }

// Says whether a rider wants to get off at the floor where the car is.
pub fn Atrium.owes_stop(self, car: Car) -> Bool {
  @fares.any(fare => fare.rides(car) and fare.guest.to == @floor(car))
}

// Returns the direction that the car is committed to, if a rider still needs to go farther.
pub fn Atrium.heading(self, car: Car) -> Direction? {
  rider = try @fares.first_where(fare => fare.rides(car) and fare.guest.to != @floor(car))
  rider.guest.direction()
}

pub fn Atrium.refusal(self, car: Car, action: Action) -> Refusal? {
  match action {
    :move(_) if @owes_stop(car) => :stop_owed
    :move(direction) | :open(direction)
      if @heading(car) is some(heading) and heading != direction => :reversing
    :move(direction) if not lobby <= @floor(car) + direction.step <= top_floor => :end_of_shaft
    :move(_) | :open(_) | :wait => none
  }
}

pub fn Atrium.admit(edit self, guest: Guest) {
  require guest.arrives <= @turn

  @fares.push(Fare { guest, status: :waiting })
}

// This is the only way for a car to move, or for a guest to get on or off.
pub fn Atrium.act(edit self, car: Car, action: Action) {
  require @refusal(car, action) is none

  match action {
    :move(direction) => @floors[Int(car)] += direction.step
    :open(direction) => {
      @let_off(car)
      if @is_boarding() { @take_on(car, direction) }
    }
    :wait => {}
  }
}

fn Atrium.let_off(edit self, car: Car) {
  floor = @floor(car)
  for edit fare in @fares {
    if fare.status is :riding(ride) and ride.car == car and fare.guest.to == floor {
      fare.status = :delivered(ride, @turn)
    }
  }
}

fn Atrium.take_on(edit self, car: Car, direction: Direction) {
  floor = @floor(car)
  var room = capacity - @load(car)
  for edit fare in @fares {
    if room > 0 and fare.waits_at(floor, direction) {
      fare.status = :riding(Ride { car, boarded: @turn })
      room -= 1
    }
  }
}

pub fn Atrium.end_turn(edit self) { @turn += 1 }

// A tip is fixed when the guest boards, and paid when they're delivered.
pub fn Atrium.tips(self, car: Car) -> Int {
  @fares.sum(fare => {
    if fare.status is :delivered(ride, _) and ride.car == car {
      fare.guest.tip(ride.boarded)
    } else {
      0
    }
  })
}
