import ./atrium { Action }
import ./guests { Floor }
import ./scenes { drive, guest, scene }

// Plays a turn in which only this car acts, and returns its news.
fn news_of(edit atrium: Atrium, car: Car, action: Action) -> List<Text> {
  before = atrium
  drive(edit atrium, car, [action])
  last_turn(before, atrium)
}

test "pickups, deliveries and newcomers are told once, on the next turn" {
  var atrium = scene([1, 8, 8], [guest("Ada", 1, 2), guest("Bo", 1, 2, offer: 9)])
  expect last_turn(atrium, atrium) == ["New: Ada on 1, Bo on 1."]
  expect news_of(edit atrium, :you, :open(:up)) == ["You picked up Ada, Bo."]

  drive(edit atrium, :you, [:move(:up)])
  expect news_of(edit atrium, :you, :open(:up)) == ["You delivered Ada (+$5), Bo (+$9)."]
  expect news_of(edit atrium, :you, :wait).is_empty()
}

test "a pickup is a snatch if another car was about to get there" {
  var atrium = scene([3, 8, 4], [guest("Ada", 4, 1), guest("Bo", 3, 1)])
  expect news_of(edit atrium, :vera, :open(:down)) == ["Vera snatched Ada from under your nose!"]
  expect news_of(edit atrium, :you, :open(:down)) == ["You snatched Bo from Vera!"]
}

test "it's no snatch if the nearby car is committed the other way" {
  var atrium = scene([3, 8, 4], [guest("Ada", 4, 1), guest("Bo", 3, 8)])
  drive(edit atrium, :you, [:open(:up)])
  expect news_of(edit atrium, :vera, :open(:down)) == ["Vera picked up Ada."]
}

test "a car that's going the guest's way is snatched from until it has passed their floor" {
  (floors_up, line) = each(
    (1, "Vera picked up Ada."),
    (2, "Vera snatched Ada from under your nose!"),
    (3, "Vera snatched Ada from under your nose!"),
    (4, "Vera picked up Ada."),
  )
  var atrium = scene([1, 8, 4], [guest("Ada", 4, 6), guest("Bo", 1, 8)])
  drive(edit atrium, :you, [Action.open(:up)] + List.filled(floors_up, Action.move(:up)))
  expect news_of(edit atrium, :vera, :open(:up)) == [line]
}

test "it's no snatch if the nearby car is full" {
  var atrium = scene([3, 8, 4], List.filled(4, guest("Bo", 3, 8)) + [guest("Ada", 4, 6)])
  drive(edit atrium, :you, [:open(:up)])
  expect news_of(edit atrium, :vera, :open(:up)) == ["Vera picked up Ada."]
}

// Says whether an empty car that starts the turn on this floor is in the race for floor 4.
fn is_racing(turn: Int, floor: Int, step: Int) -> Bool {
  is_near = floor + step is 3..=5
  drives_away = floor == 4 and step != 0
  has_time = (floor - 4).abs() <= 60 - turn
  is_near and not drives_away and has_time
}

table action_for(step: Int) -> Action {
  1    => :move(:up)
  -1   => :move(:down)
  else => :wait
}

// The other two cars try every move from every floor that's near, early on and up to the bell.
test "a snatch names the first car that was really in the race" {
  (turn, winner) = (each(1, 58, 59, 60), each(Car.all))
  var floors: [Floor; 3] = [4, 4, 4], actions = [Action.open(:up); 3], racing = List<Car>()
  for car in Car.all.filter(car => car != winner) {
    (floor, step) = (each(2..=6), each(-1, 0, 1))
    floors[Int(car)] = floor
    actions[Int(car)] = action_for(step)
    if is_racing(turn, floor, step) { racing.push(car) }
  }

  var atrium = scene(floors, [guest("Ada", 4, 8)])
  drive(edit atrium, :you, List.filled(turn - 1, Action.wait))
  before = atrium
  atrium.play_turn(actions)
  expect last_turn(before, atrium)[0] == match racing.first() {
    none => "{winner.operator} picked up Ada."
    some(:you) => "{winner.operator} snatched Ada from under your nose!"
    some(rival) => "{winner.operator} snatched Ada from {rival.operator}!"
  }
}

// You'd have to let Bo off before you could come for Ada.
test "only floors count toward the bell, and not a stop that the other car owes" {
  (turn, line) = each((59, "Vera snatched Ada from under your nose!"), (60, "Vera picked up Ada."))
  var atrium = scene([2, 8, 4], [guest("Ada", 4, 6), guest("Bo", 2, 3)])
  drive(edit atrium, :you, [Action.open(:up), :move(:up)] + List.filled(turn - 3, Action.wait))
  expect news_of(edit atrium, :vera, :open(:up))[0] == line
}

test "the bell rings after turn 60" {
  var atrium = scene([1, 1, 1], [])
  drive(edit atrium, :you, List.filled(58, Action.wait))
  expect news_of(edit atrium, :you, :wait).is_empty()
  expect news_of(edit atrium, :you, :wait)[0].starts_with("The bell rings!")
}

test "a kept promise is told once, after your other news, and its pickup is no snatch" {
  waiting = [guest("Bo", 4, 6), guest("Jo", 4, 5), guest("Cy", 8, 1), guest("Dev", 4, 1)]
  var atrium = scene([3, 8, 4], [guest("Ada", 3, 4)] + waiting)
  _ = atrium.make_promise("Jo")
  drive(edit atrium, :you, [:open(:up), :move(:up)])
  before = atrium
  atrium.play_turn([:open(:up), :open(:down), :wait])
  expect last_turn(before, atrium) == [
    "You delivered Ada (+$5).",
    "You picked up Bo, Jo.",
    "Promise to Jo kept, for $3.",
    "Otis picked up Cy.",
  ]
  expect news_of(edit atrium, :you, :wait).is_empty()
}

test "a pickup without the promised guest can still be a snatch, even as the promise is broken" {
  var atrium = scene([4, 1, 4], [guest("Ada", 4, 6), guest("Jo", 4, 1)])
  drive(edit atrium, :you, List.filled(58, Action.wait))
  _ = atrium.make_promise("Jo")
  expect news_of(edit atrium, :you, :wait).is_empty()
  expect news_of(edit atrium, :you, :open(:up))[..2]
    == ["You snatched Ada from Vera!", "Promise to Jo broken, for $3."]
}

test "a rival's pickup can be a snatch on the turn that you keep a promise" {
  var atrium = scene([4, 4, 5], [guest("Jo", 4, 6), guest("Ada", 4, 1)])
  _ = atrium.make_promise("Jo")
  before = atrium
  atrium.play_turn([:open(:up), :open(:down), :wait])
  expect last_turn(before, atrium)
    == ["You picked up Jo.", "Promise to Jo kept, for $1.", "Otis snatched Ada from Vera!"]
}
