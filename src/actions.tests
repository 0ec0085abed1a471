import ./scenes { drive, guest, riders, scene }

test "a car can turn around as it lets its last rider off" {
  var atrium = scene([2, 1, 1], [guest("Ada", 2, 3), guest("Bo", 3, 1)])
  drive(edit atrium, :you, [:open(:up), :move(:up), :open(:down)])
  expect riders(atrium, :you) == "Bo" and atrium.heading(:you) == :down
}

test "guests going the car's way board in order until it's full, and riders get off first" {
  going_up = [guest("Bo", 2, 3), guest("Cy", 2, 8), guest("Dev", 2, 8), guest("Eli", 2, 8)]
  later = [guest("Fay", 2, 8), guest("Gus", 3, 8), guest("Hal", 3, 8)]
  var atrium = scene([2, 2, 1], [guest("Ada", 2, 1)] + going_up + later)
  drive(edit atrium, :you, [:open(:up)])
  expect riders(atrium, :you) == "Bo Cy Dev Eli"

  drive(edit atrium, :otis, [:open(:up)])
  expect riders(atrium, :otis) == "Fay"

  drive(edit atrium, :you, [:move(:up), :open(:up)])
  expect riders(atrium, :you) == "Cy Dev Eli Gus"
}

test "a guest can board on turn 60, and nobody can after it" {
  var atrium = scene([1, 2, 1], [guest("Ada", 1, 2), guest("Bo", 2, 1)])
  drive(edit atrium, :you, List.filled(59, Action.wait))
  drive(edit atrium, :you, [:open(:up)])
  drive(edit atrium, :otis, [:open(:down)])
  expect riders(atrium, :you) == "Ada" and riders(atrium, :otis) == ""

  drive(edit atrium, :you, [:move(:up), :open(:down)])
  expect atrium.tips(:you) == 1 and atrium.load(:you) == 0
}

test "a car that unloads lets its rider off, and leaves the queue as it was" {
  var atrium = scene([1, 2, 8], [guest("Ada", 1, 2), guest("Bo", 2, 5)])
  drive(edit atrium, :you, [:open(:up), :move(:up)])
  expect atrium.wind_down(:you) == :unload

  atrium.play_turn([:unload, :wait, :wait])
  expect atrium.tips(:you) == 5 and atrium.fares[1].status == :waiting
  expect atrium.wind_down(:you) == :wait
}
