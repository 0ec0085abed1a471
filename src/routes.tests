import ./scenes { drive, guest, scene }

test "guests who share a floor and a direction make one call" {
  atrium = scene([1, 1, 1], [guest("Ada", 3, 5), guest("Bo", 3, 1), guest("Cy", 3, 8)])
  expect calls(atrium) == [Call { floor: 3, direction: :up }, Call { floor: 3, direction: :down }]
}

test "an empty car goes straight to a call" {
  atrium = scene([1, 4, 8], [guest("Ada", 4, 5)])
  call = Call { floor: 4, direction: :up }
  expect Car.all.map(car => pickup_turn(atrium, car, call)) == [4, 1, 5]
}

test "a committed car picks up on its way, but has to come back for the other direction" {
  var atrium = scene([1, 1, 1], [guest("Ada", 1, 8), guest("Bo", 2, 5), guest("Cy", 2, 1)])
  drive(edit atrium, :you, [:open(:up)])
  expect pickup_turn(atrium, :you, Call { floor: 2, direction: :up }) == 3
  expect pickup_turn(atrium, :you, Call { floor: 2, direction: :down }) == 2 + 7 + 1 + 6
}

test "a full car passes a call, and comes back when it has room" {
  var atrium = scene([1, 1, 1], List.filled(4, guest("Ada", 1, 3)) + [guest("Bo", 2, 5)])
  drive(edit atrium, :you, [:open(:up)])
  expect pickup_turn(atrium, :you, Call { floor: 2, direction: :up }) == 2 + 2 + 1 + 1
}

test "finishing delivers every rider" {
  var atrium = scene([1, 1, 1], [guest("Ada", 1, 3), guest("Bo", 1, 6)])
  drive(edit atrium, :otis, [:open(:up)])
  finish(edit atrium, :otis)
  expect atrium.tips(:otis) == 10 and atrium.turn == 2 + 5 + 2
}
