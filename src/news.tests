import ./atrium { Action }
import ./guests { Floor }
import ./scenes { drive, guest, scene }

test "pickups, deliveries and newcomers are told once, on the next turn" {
  var atrium = scene([1, 8, 8], [guest("Ada", 1, 2), guest("Bo", 1, 2, offer: 9)])
  expect last_turn(atrium) == ["New: Ada on 1, Bo on 1."]

  drive(edit atrium, :you, [:open(:up)])
  expect last_turn(atrium) == ["You picked up Ada, Bo."]

  drive(edit atrium, :you, [:move(:up), :open(:up)])
  expect last_turn(atrium) == ["You delivered Ada (+$5), Bo (+$9)."]

  drive(edit atrium, :you, [:wait])
  expect last_turn(atrium).is_empty()
}

test "a pickup is a snatch if another car was about to get there" {
  var atrium = scene([3, 8, 4], [guest("Ada", 4, 1), guest("Bo", 3, 1)])
  drive(edit atrium, :vera, [:open(:down)])
  expect last_turn(atrium) == ["Vera snatched Ada from under your nose!"]

  drive(edit atrium, :you, [:open(:down)])
  expect last_turn(atrium) == ["You snatched Bo from Vera!"]
}

test "it's no snatch if the nearby car is committed the other way" {
  var atrium = scene([3, 8, 4], [guest("Ada", 4, 1), guest("Bo", 3, 8)])
  drive(edit atrium, :you, [:open(:up)])
  drive(edit atrium, :vera, [:open(:down)])
  expect last_turn(atrium) == ["Vera picked up Ada."]
}

test "a car that's going the guest's way is snatched from until it has passed their floor" {
  (floors_up, line) = each(
    (1, "Vera picked up Ada."),
    (2, "Vera snatched Ada from under your nose!"),
    (3, "Vera snatched Ada from under your nose!"),
    (4, "Vera picked up Ada."),
  )
  var atrium = scene([1, 8, 4], [guest("Ada", 4, 6), guest("Bo", 1, 8)])
  drive(edit atrium, :you, [Action.open(:up)] + List.filled(floors_up, Action.move(:up)))
  drive(edit atrium, :vera, [:open(:up)])
  expect last_turn(atrium) == [line]
}

test "it's no snatch if the nearby car is full" {
  var atrium = scene([3, 8, 4], List.filled(4, guest("Bo", 3, 8)) + [guest("Ada", 4, 6)])
  drive(edit atrium, :you, [:open(:up)])
  drive(edit atrium, :vera, [:open(:up)])
  expect last_turn(atrium) == ["Vera picked up Ada."]
}

// Says whether an empty car that starts the turn on this floor is in the race for floor 4.
fn is_racing(turn: Int, floor: Int, step: Int) -> Bool {
  is_near = floor + step is 3..=5
  drives_away = floor == 4 and step != 0
  has_time = (floor - 4).abs() <= 60 - turn
  is_near and not drives_away and has_time
}

table action_for(step: Int) -> Action {
  1    => :move(:up)
  -1   => :move(:down)
  else => :wait
}

// The other two cars try every move from every floor that's near, early on and up to the bell.
test "a snatch names the first car that was really in the race" {
  (turn, winner) = (each(1, 58, 59, 60), each(Car.all))
  var floors: [Floor; 3] = [4, 4, 4], actions = [Action.open(:up); 3], racing = List<Car>()
  for car in Car.all.filter(car => car != winner) {
    (floor, step) = (each(2..=6), each(-1, 0, 1))
    floors[Int(car)] = floor
    actions[Int(car)] = action_for(step)
    if is_racing(turn, floor, step) { racing.push(car) }
  }

  var atrium = scene(floors, [guest("Ada", 4, 8)])
  drive(edit atrium, :you, List.filled(turn - 1, Action.wait))
  atrium.play_turn(actions)
  expect last_turn(atrium)[0] == match racing.first() {
    none => "{winner.operator} picked up Ada."
    some(:you) => "{winner.operator} snatched Ada from under your nose!"
    some(rival) => "{winner.operator} snatched Ada from {rival.operator}!"
  }
}

test "the bell rings after turn 60" {
  var atrium = scene([1, 1, 1], [])
  drive(edit atrium, :you, List.filled(59, Action.wait))
  expect last_turn(atrium).is_empty()

  drive(edit atrium, :you, [:wait])
  expect last_turn(atrium)[0].starts_with("The bell rings!")
}
