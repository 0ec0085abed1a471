import ./scenes { drive, guest, scene }

test "a tip is fixed at boarding, and paid once on delivery" {
  var atrium = scene([1, 1, 1], [guest("Ada", 1, 3, offer: 9)])
  drive(edit atrium, :you, [:wait, :wait, :wait, :open(:up), :move(:up), :move(:up)])
  expect atrium.tips(:you) == 0

  drive(edit atrium, :you, [:open(:up), :open(:up)])
  expect atrium.fares[0].status == :delivered(Ride { car: :you, boarded: 4 }, 7)
  expect Car.all.map(car => atrium.tips(car)) == [8, 0, 0]
}

test "each turn of a promise costs $1 as it ends, up to the one on which the guest boards" {
  var atrium = scene([4, 8, 8], [guest("Ada", 2, 3, offer: 9)]), scores = List<Int>()
  drive(edit atrium, :you, [:wait])
  _ = atrium.make_promise("Ada")
  expect atrium.score(:you) == 0

  for action in [Action.move(:down), :move(:down), :open(:up), :move(:up), :open(:up)] {
    drive(edit atrium, :you, [action])
    scores.push(atrium.score(:you))
  }

  expect scores == [-1, -2, -3, -3, 5]
  expect Car.all.map(car => atrium.fees(car)) == [3, 0, 0]
  expect Car.all.map(car => atrium.score(car)) == [5, 0, 0]
}

// Ada offers $7 on turn 60, and would offer $6 on turn 61.
test "a promise is kept on turn 60, or else broken for that turn's offer" {
  (action, is_kept, cost) = each((Action.open(:up), true, 3), (Action.wait, false, 3 + 7))
  var atrium = scene([2, 8, 8], [])
  drive(edit atrium, :you, List.filled(57, Action.wait))
  ada = Guest { ..guest("Ada", 2, 3, offer: 7), arrives: 58 }
  atrium.admit(ada)
  _ = atrium.make_promise("Ada")
  drive(edit atrium, :you, [:wait, :wait, action, :wait])
  expect atrium.settlements == [Settlement { guest: ada, turn: 60, is_kept, cost }]
  expect atrium.promise is none and atrium.fees(:you) == cost
}
