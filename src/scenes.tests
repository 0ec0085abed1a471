// Helpers that set up positions for the tests.
import ./atrium { Action, Atrium, Car }
import ./guests { Floor, Guest, Tip }

pub fn guest(name: Literal, from: Floor, to: Floor, offer: Tip = 5) -> Guest {
  Guest { name, arrives: 1, from, to, offer }
}

// The floors are those of You, Otis and Vera.
pub fn scene(floors: [Floor; 3], waiting: [Guest]) -> Atrium {
  var atrium = Atrium.new(floors)
  for each_guest in waiting { atrium.admit(each_guest) }
  atrium
}

// Takes a turn for each action, while the other cars stand still.
pub fn drive(edit atrium: Atrium, car: Car, actions: [Action]) {
  for action in actions {
    expect atrium.refusal(car, action) is none
    atrium.act(car, action)
    atrium.end_turn()
  }
}

// Returns the position in which you've carried these riders a floor, to where the others wait.
pub fn arriving(riders: [Guest], waiting: [Guest]) -> Atrium {
  direction = riders[0].direction()
  var atrium = scene([riders[0].from, 1, 8], riders + waiting)
  drive(edit atrium, :you, [:open(direction), :move(direction)])
  atrium
}

pub fn riders(atrium: Atrium, car: Car) -> Text {
  atrium.fares.filter(fare => fare.rides(car)).map(fare => "{fare.guest.name}").join(" ")
}
