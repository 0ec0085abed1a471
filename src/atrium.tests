import ./scenes { drive, guest, riders, scene }

test "a car can't reverse on a rider, or leave their floor without opening" {
  var atrium = scene([2, 1, 1], [guest("Ada", 2, 3), guest("Bo", 2, 4)])
  drive(edit atrium, :you, [:open(:up)])
  expect atrium.refusal(:you, :move(:down)) == :reversing
  expect atrium.refusal(:you, :open(:down)) == :reversing

  drive(edit atrium, :you, [:move(:up)])
  expect atrium.refusal(:you, :move(each(Direction.all))) == :stop_owed
  expect atrium.refusal(:you, :open(:down)) == :reversing
}

test "a car can turn around as it lets its last rider off" {
  var atrium = scene([2, 1, 1], [guest("Ada", 2, 3), guest("Bo", 3, 1)])
  drive(edit atrium, :you, [:open(:up), :move(:up), :open(:down)])
  expect riders(atrium, :you) == "Bo" and atrium.heading(:you) == :down
}

test "a car stays in its shaft" {
  atrium = scene([1, 8, 4], [])
  expect atrium.refusal(:you, :move(:down)) == :end_of_shaft
  expect atrium.refusal(:otis, :move(:up)) == :end_of_shaft
}

test "guests going the car's way board in order until it's full, and riders get off first" {
  going_up = [guest("Bo", 2, 3), guest("Cy", 2, 8), guest("Dev", 2, 8), guest("Eli", 2, 8)]
  later = [guest("Fay", 2, 8), guest("Gus", 3, 8), guest("Hal", 3, 8)]
  var atrium = scene([2, 2, 1], [guest("Ada", 2, 1)] + going_up + later)
  drive(edit atrium, :you, [:open(:up)])
  expect riders(atrium, :you) == "Bo Cy Dev Eli"

  drive(edit atrium, :otis, [:open(:up)])
  expect riders(atrium, :otis) == "Fay"

  drive(edit atrium, :you, [:move(:up), :open(:up)])
  expect riders(atrium, :you) == "Cy Dev Eli Gus"
}

test "a guest can board on turn 60, and nobody can after it" {
  var atrium = scene([1, 2, 1], [guest("Ada", 1, 2), guest("Bo", 2, 1)])
  drive(edit atrium, :you, List.filled(59, Action.wait))
  drive(edit atrium, :you, [:open(:up)])
  drive(edit atrium, :otis, [:open(:down)])
  expect riders(atrium, :you) == "Ada" and riders(atrium, :otis) == ""

  drive(edit atrium, :you, [:move(:up), :open(:down)])
  expect atrium.tips(:you) == 1 and atrium.load(:you) == 0
}

test "a car's duty is to carry its riders on, let them off and then rest" {
  var atrium = scene([2, 1, 1], [guest("Ada", 2, 1), guest("Bo", 2, 5)])
  expect atrium.duty(:you) == :wait
  expect atrium.door_direction(:you) == :down

  drive(edit atrium, :you, [:open(:down)])
  expect atrium.duty(:you) == :move(:down)

  drive(edit atrium, :you, [:move(:down)])
  expect atrium.duty(:you) == :open(:up)
}

test "a car that unloads lets its rider off, and leaves the queue as it was" {
  var atrium = scene([1, 2, 8], [guest("Ada", 1, 2), guest("Bo", 2, 5)])
  drive(edit atrium, :you, [:open(:up), :move(:up)])
  expect atrium.wind_down(:you) == :unload

  atrium.play_turn([:unload, :wait, :wait])
  expect atrium.tips(:you) == 5 and atrium.fares[1].status == :waiting
  expect atrium.wind_down(:you) == :wait
}

test "when all three cars open together, guests overflow from one to the next" {
  crowd = List.filled(9, guest("Ada", 1, 5))
  var atrium = scene([1, 1, 1], crowd)
  atrium.play_turn([:open(:up), :open(:up), :open(:up)])
  expect Car.all.map(car => atrium.load(car)) == [4, 4, 1]
}

test "the emptier car has first pick" {
  var atrium = scene([1, 2, 8], [guest("Ada", 1, 5), guest("Bo", 2, 5)])
  drive(edit atrium, :you, [:open(:up), :move(:up)])
  atrium.play_turn([:open(:up), :open(:up), :wait])
  expect riders(atrium, :you) == "Ada" and riders(atrium, :otis) == "Bo"
}

test "of two equally full cars, the one with the lower score has first pick" {
  var atrium = scene([1, 8, 2], [guest("Ada", 1, 2), guest("Bo", 2, 5)])
  drive(edit atrium, :you, [:open(:up), :move(:up), :open(:down)])
  atrium.play_turn([:open(:up), :wait, :open(:up)])
  expect riders(atrium, :you) == "" and riders(atrium, :vera) == "Bo"
}

test "all three cars make their moves, on every turn" {
  var atrium = scene([1, 4, 8], [])
  for _ in 0..36 {
    atrium.play_turn([:move(:up), :move(:up), :move(:down)])
    expect atrium.floors == [2, 5, 7]

    atrium.play_turn([:move(:down), :move(:down), :move(:up)])
    expect atrium.floors == [1, 4, 8]
  }
}

test "the emptier car has first pick even if it has the higher score" {
  var atrium = scene([1, 1, 8], [guest("Ada", 1, 2), guest("Bo", 2, 5)])
  drive(edit atrium, :otis, [:open(:up), :move(:up), :open(:down)])
  atrium.admit(guest("Cy", 1, 5))
  drive(edit atrium, :you, [:open(:up), :move(:up)])
  atrium.play_turn([:open(:up), :open(:up), :wait])
  expect riders(atrium, :you) == "Cy" and riders(atrium, :otis) == "Bo"
}

test "a rider who's about to get off still counts against first pick" {
  var atrium = scene([1, 2, 8], [guest("Ada", 1, 2), guest("Bo", 2, 5)])
  drive(edit atrium, :you, [:open(:up), :move(:up)])
  atrium.play_turn([:open(:up), :open(:up), :wait])
  expect riders(atrium, :you) == "" and riders(atrium, :otis) == "Bo"
}

test "in a full tie the queue fills your car, then Otis's and then Vera's" {
  first = List.filled(4, guest("Ada", 1, 5))
  second = List.filled(4, guest("Bo", 1, 5))
  var atrium = scene([1, 1, 1], first + second + [guest("Cy", 1, 5)])
  atrium.play_turn([:open(:up), :open(:up), :open(:up)])
  expect Car.all.map(car => riders(atrium, car)) == ["Ada Ada Ada Ada", "Bo Bo Bo Bo", "Cy"]
}
