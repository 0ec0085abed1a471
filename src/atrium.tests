import ./scenes { drive, guest, riders, scene }

test "a car can't reverse on a rider, or leave their floor without opening" {
  var atrium = scene([2, 1, 1], [guest("Ada", 2, 3), guest("Bo", 2, 4)])
  drive(edit atrium, :you, [:open(:up)])
  expect atrium.refusal(:you, :move(:down)) == :reversing
  expect atrium.refusal(:you, :open(:down)) == :reversing

  drive(edit atrium, :you, [:move(:up)])
  expect atrium.refusal(:you, :move(each(Direction.all))) == :stop_owed
  expect atrium.refusal(:you, :open(:down)) == :reversing
}

test "a car stays in its shaft" {
  atrium = scene([1, 8, 4], [])
  expect atrium.refusal(:you, :move(:down)) == :end_of_shaft
  expect atrium.refusal(:otis, :move(:up)) == :end_of_shaft
}

test "a car's duty is to carry its riders on, let them off and then rest" {
  var atrium = scene([2, 1, 1], [guest("Ada", 2, 1), guest("Bo", 2, 5)])
  expect atrium.duty(:you) == :wait
  expect atrium.door_direction(:you) == :down

  drive(edit atrium, :you, [:open(:down)])
  expect atrium.duty(:you) == :move(:down)

  drive(edit atrium, :you, [:move(:down)])
  expect atrium.duty(:you) == :open(:up)
}
