import ./scenes { drive, guest, scene }

test "a command can be short or long, in any case" {
  atrium = scene([4, 1, 8], [])
  expect parse(each("u", "up", " UP "), atrium) == :play(:move(:up))
  expect parse(each("d", "Down"), atrium) == :play(:move(:down))
  expect parse(each("ou", "o u", "open up"), atrium) == :play(:open(:up))
  expect parse(each("od", "open\tdown"), atrium) == :play(:open(:down))
  expect parse(each("w", "wait"), atrium) == :play(:wait)
  expect parse(each("h", "help", "?"), atrium) == :help
  expect parse(each("q", "quit"), atrium) == :quit
  expect parse(each("uu", "5", "open sesame"), atrium) is none
  expect parse([0xff], atrium) is none
}

test "a bare open follows the riders, or else the first guest in the queue" {
  var atrium = scene([4, 1, 8], [guest("Ada", 4, 1), guest("Bo", 4, 8)])
  expect parse("o", atrium) == :play(:open(:down))
  expect parse("", atrium) == :play(:wait)

  drive(edit atrium, :you, [:open(:up)])
  expect parse("o", atrium) == :play(:open(:up))
  expect parse("", atrium) == :play(:move(:up))
}

test "the prompt offers only what's legal and useful" {
  var atrium = scene([4, 1, 8], [guest("Ada", 4, 1), guest("Bo", 4, 5)])
  expect prompt(atrium) == "Your move (u up, d down, ou open going up, od open going down, w wait):"

  drive(edit atrium, :you, [:open(:up)])
  expect prompt(atrium) == "Your move (u up, w wait):"

  drive(edit atrium, :you, [:move(:up)])
  expect prompt(atrium) == "Your move (o open, w wait):"
}

test "the prompt doesn't offer to open a full car" {
  var atrium = scene([4, 1, 8], List.filled(5, guest("Ada", 4, 6)))
  drive(edit atrium, :you, [:open(:up)])
  expect prompt(atrium) == "Your move (u up, w wait):"
}
