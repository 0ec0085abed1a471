import ./scenes { drive, guest, riders, scene }

test "all three cars make their moves, on every turn" {
  var atrium = scene([1, 4, 8], [])
  for _ in 0..36 {
    atrium.play_turn([:move(:up), :move(:up), :move(:down)])
    expect atrium.floors == [2, 5, 7]

    atrium.play_turn([:move(:down), :move(:down), :move(:up)])
    expect atrium.floors == [1, 4, 8]
  }
}

test "when all three cars open together, guests overflow from one to the next" {
  crowd = List.filled(9, guest("Ada", 1, 5))
  var atrium = scene([1, 1, 1], crowd)
  atrium.play_turn([:open(:up), :open(:up), :open(:up)])
  expect Car.all.map(car => atrium.load(car)) == [4, 4, 1]
}

test "the emptier car has first pick" {
  var atrium = scene([1, 2, 8], [guest("Ada", 1, 5), guest("Bo", 2, 5)])
  drive(edit atrium, :you, [:open(:up), :move(:up)])
  atrium.play_turn([:open(:up), :open(:up), :wait])
  expect riders(atrium, :you) == "Ada" and riders(atrium, :otis) == "Bo"
}

test "the emptier car has first pick even if it has the higher score" {
  var atrium = scene([1, 1, 8], [guest("Ada", 1, 2), guest("Bo", 2, 5)])
  drive(edit atrium, :otis, [:open(:up), :move(:up), :open(:down)])
  atrium.admit(guest("Cy", 1, 5))
  drive(edit atrium, :you, [:open(:up), :move(:up)])
  atrium.play_turn([:open(:up), :open(:up), :wait])
  expect riders(atrium, :you) == "Cy" and riders(atrium, :otis) == "Bo"
}

test "a rider who's about to get off still counts against first pick" {
  var atrium = scene([1, 2, 8], [guest("Ada", 1, 2), guest("Bo", 2, 5)])
  drive(edit atrium, :you, [:open(:up), :move(:up)])
  atrium.play_turn([:open(:up), :open(:up), :wait])
  expect riders(atrium, :you) == "" and riders(atrium, :otis) == "Bo"
}

test "of two equally full cars, the one with the lower score has first pick" {
  var atrium = scene([1, 8, 2], [guest("Ada", 1, 2), guest("Bo", 2, 5)])
  drive(edit atrium, :you, [:open(:up), :move(:up), :open(:down)])
  atrium.play_turn([:open(:up), :wait, :open(:up)])
  expect riders(atrium, :you) == "" and riders(atrium, :vera) == "Bo"
}

test "in a full tie the queue fills your car, then Otis's and then Vera's" {
  first = List.filled(4, guest("Ada", 1, 5))
  second = List.filled(4, guest("Bo", 1, 5))
  var atrium = scene([1, 1, 1], first + second + [guest("Cy", 1, 5)])
  atrium.play_turn([:open(:up), :open(:up), :open(:up)])
  expect Car.all.map(car => riders(atrium, car)) == ["Ada Ada Ada Ada", "Bo Bo Bo Bo", "Cy"]
}
