import ./atrium { Action }
import ./scenes { drive, guest, scene }

test "pickups, deliveries and newcomers are told once, on the next turn" {
  var atrium = scene([1, 8, 8], [guest("Ada", 1, 2), guest("Bo", 1, 2, offer: 9)])
  expect last_turn(atrium) == ["New: Ada on 1, Bo on 1."]

  drive(edit atrium, :you, [:open(:up)])
  expect last_turn(atrium) == ["You picked up Ada, Bo."]

  drive(edit atrium, :you, [:move(:up), :open(:up)])
  expect last_turn(atrium) == ["You delivered Ada (+$5), Bo (+$9)."]

  drive(edit atrium, :you, [:wait])
  expect last_turn(atrium).is_empty()
}

test "a pickup is a snatch if another car was about to get there" {
  var atrium = scene([3, 8, 4], [guest("Ada", 4, 1), guest("Bo", 3, 1)])
  drive(edit atrium, :vera, [:open(:down)])
  expect last_turn(atrium) == ["Vera snatched Ada from under your nose!"]

  drive(edit atrium, :you, [:open(:down)])
  expect last_turn(atrium) == ["You snatched Bo from Vera!"]
}

test "it's no snatch if the nearby car is committed the other way" {
  var atrium = scene([3, 8, 4], [guest("Ada", 4, 1), guest("Bo", 3, 8)])
  drive(edit atrium, :you, [:open(:up)])
  drive(edit atrium, :vera, [:open(:down)])
  expect last_turn(atrium) == ["Vera picked up Ada."]
}

test "a car that's going the guest's way is snatched from until it has passed their floor" {
  (floors_up, line) = each(
    (1, "Vera picked up Ada."),
    (2, "Vera snatched Ada from under your nose!"),
    (3, "Vera snatched Ada from under your nose!"),
    (4, "Vera picked up Ada."),
  )
  var atrium = scene([1, 8, 4], [guest("Ada", 4, 6), guest("Bo", 1, 8)])
  drive(edit atrium, :you, [Action.open(:up)] + List.filled(floors_up, Action.move(:up)))
  drive(edit atrium, :vera, [:open(:up)])
  expect last_turn(atrium) == [line]
}

test "it's no snatch if the nearby car is full" {
  var atrium = scene([3, 8, 4], List.filled(4, guest("Bo", 3, 8)) + [guest("Ada", 4, 6)])
  drive(edit atrium, :you, [:open(:up)])
  drive(edit atrium, :vera, [:open(:up)])
  expect last_turn(atrium) == ["Vera picked up Ada."]
}

test "the bell rings after turn 60" {
  var atrium = scene([1, 1, 1], [])
  drive(edit atrium, :you, List.filled(59, Action.wait))
  expect last_turn(atrium).is_empty()

  drive(edit atrium, :you, [:wait])
  expect last_turn(atrium)[0].starts_with("The bell rings!")
}
