import ./scenes { drive, guest, riders, scene }

test "only a waiting guest can be promised, by their name in any case" {
  var atrium = scene([1, 8, 8], [guest("Ada", 1, 2), guest("Bo", 1, 3), guest("Cy", 5, 6)])
  drive(edit atrium, :you, [:open(:up), :move(:up), :open(:up)])
  before = atrium
  for name in ["Ada", "Bo", "Zoe", "C", ""] {
    expect atrium.make_promise(name) fails :nobody_waiting
    expect atrium == before
  }

  _ = atrium.make_promise(each("Cy", "cy", "CY"))
  expect atrium.promised_guest()?.name == "Cy" and atrium.turn == before.turn
}

test "a second promise is refused while the first stands, whatever the name" {
  var atrium = scene([1, 8, 8], [guest("Ada", 1, 2), guest("Bo", 5, 6)])
  _ = atrium.make_promise("ada")
  before = atrium
  expect atrium.make_promise(each("Ada", "Bo", "Zoe")) fails :already_promised("Ada")
  expect atrium == before

  drive(edit atrium, :you, [:open(:up)])
  expect atrium.make_promise("Bo") succeeds
}

const queue: List<Guest> = [
  guest("Ada", 2, 8),
  guest("Bo", 2, 8),
  guest("Cy", 2, 8),
  guest("Dev", 2, 8),
  guest("Eli", 2, 8),
  guest("Fay", 2, 8),
]

test "the guests behind a promised one board a rival's car past them" {
  var atrium = scene([8, 2, 2], queue)
  _ = atrium.make_promise("Bo")
  atrium.play_turn([:wait, :open(:up), :open(:up)])
  expect Car.all.map(car => riders(atrium, car)) == ["", "Ada Cy Dev Eli", "Fay"]
  expect atrium.promised_guest()?.name == "Bo"
}

test "a promised guest boards your car first, and then the queue does as usual" {
  var atrium = scene([2, 8, 8], queue)
  _ = atrium.make_promise("Fay")
  drive(edit atrium, :you, [:open(:up)])
  expect riders(atrium, :you) == "Ada Bo Cy Fay" and atrium.promise is none
}

test "a rival with first pick takes the queue, and leaves you the promised guest" {
  var atrium = scene([1, 2, 8], [guest("Gus", 1, 8)] + queue)
  drive(edit atrium, :you, [:open(:up), :move(:up)])
  _ = atrium.make_promise("Ada")
  atrium.play_turn([:open(:up), :open(:up), :wait])
  expect riders(atrium, :you) == "Gus Ada Fay" and riders(atrium, :otis) == "Bo Cy Dev Eli"
}

test "a promise still stands after you open the other way, or with no room" {
  var atrium = scene([2, 8, 8], queue)
  drive(edit atrium, :you, [:open(each(Direction.all))])
  _ = atrium.make_promise("Fay")
  drive(edit atrium, :you, [:open(atrium.heading(:you) else :down)])
  expect atrium.fares[5].status == :waiting and atrium.promised_guest()?.name == "Fay"
}

test "no promise outlasts turn 60" {
  var atrium = scene([8, 8, 8], queue)
  _ = atrium.make_promise("Ada")
  drive(edit atrium, :you, List.filled(59, Action.wait))
  expect atrium.promise is not none

  drive(edit atrium, :you, [:wait])
  expect atrium.promise is none and atrium.fees(:you) == 60 + 1
}

test "fees count in first pick, from the turn after they're charged" {
  (turns, winner) = each((0, Car.otis), (1, Car.you))
  var atrium =
    scene([1, 2, 8], [guest("Ada", 1, 2, offer: 1), guest("Bo", 2, 5), guest("Cy", 7, 8)])
  drive(edit atrium, :you, [:open(:up), :move(:up), :open(:down)])
  _ = atrium.make_promise("Cy")
  drive(edit atrium, :you, List.filled(turns, Action.wait))
  atrium.play_turn([:open(:up), :open(:up), :wait])
  expect riders(atrium, winner) == "Bo"
}

test "the rivals count the fees of a promise that has ended, and not of the one that stands" {
  var atrium = scene([1, 8, 8], [guest("Ada", 1, 2), guest("Bo", 5, 6), guest("Cy", 5, 6)])
  _ = atrium.make_promise("Ada")
  drive(edit atrium, :you, [:wait, :open(:up)])
  unpromised = atrium
  _ = atrium.make_promise("Bo")
  expect atrium.known_to_rivals() == unpromised

  drive(edit atrium, :you, [:wait])
  known = atrium.known_to_rivals()
  expect known.fares == [atrium.fares[0], atrium.fares[2]]
  expect atrium.fees(:you) == 3 and known.fees(:you) == 2
}
