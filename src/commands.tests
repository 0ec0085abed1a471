import ./guests { Floor, Guest }
import ./scenes { arriving, drive, guest, scene }

test "a command can be short or long, in any case" {
  atrium = scene([4, 1, 8], [])
  expect parse(each("u", "up", " UP "), atrium) == :play(:move(:up))
  expect parse(each("d", "Down"), atrium) == :play(:move(:down))
  expect parse(each("ou", "o u", "open up"), atrium) == :play(:open(:up))
  expect parse(each("od", "open\tdown"), atrium) == :play(:open(:down))
  expect parse(each("w", "wait"), atrium) == :play(:wait)
  expect parse(each("h", "help", "?"), atrium) == :help
  expect parse(each("q", "quit"), atrium) == :quit
  expect parse(each("uu", "9", "open sesame"), atrium) is none
  expect parse([0xff], atrium) is none
}

test "a floor is one digit from 1 to 8, with any spaces around it" {
  atrium = scene([4, 1, 8], [])
  floor: Floor = each(1..=8)
  expect parse(each("{floor}", " {floor} ", "\t{floor}"), atrium) == :trip(floor)
}

test "no other number is a command" {
  line = each("0", "9", "07", "12", "+5", "-1", "5.", "1 2", "0 7", "u5", "5 u", "５")
  expect parse(line, scene([4, 1, 8], [])) is none
}

test "a promise needs a name, which is all the rest of the line" {
  atrium = scene([4, 1, 8], [])
  expect parse(each("p Jo", "promise jo", " PROMISE\tJO "), atrium) == :promise("jo")
  expect parse("p J o", atrium) == :promise("j o")
  expect parse(each("p", "p ", "promise", "pjo", "promiseJo", "pro Jo"), atrium) is none
  expect parse("u p", atrium) == :play(:move(:up))
}

test "the help opens with what decides the winner" {
  expect help.lines()[0]
    == "Beat Otis and Vera on tips less fees. All three cars act at once, each turn."
}

test "the help explains promises, after waiting" {
  expect help.contains(
    [
      "  w        wait",
      "  p NAME   promise a guest (*), who then boards only your car. It costs",
      "           $1 a turn, and their tip too if you never come.",
      "  Enter ",
    ].join("\n")
  )
}

test "the help explains trips, after up and down" {
  expect help.lines()[1..3] == [
    "  u, d     go up or down a floor",
    "  1 to 8   go to that floor, a floor a turn, with the doors shut",
  ]
}

test "a bare open follows the riders, or else the first guest in the queue" {
  var atrium = scene([4, 1, 8], [guest("Ada", 4, 1), guest("Bo", 4, 8)])
  expect parse("o", atrium) == :play(:open(:down))
  expect parse("", atrium) == :play(:wait)

  drive(edit atrium, :you, [:open(:up)])
  expect parse("o", atrium) == :play(:open(:up))
  expect parse("", atrium) == :play(:move(:up))
}

test "Enter takes your empty car toward a promised guest, and a bare open ignores them" {
  (floor, direction) = each((1, Direction.down), (8, Direction.up))
  var atrium = scene([4, 1, 8], [guest("Ada", 4, 2), guest("Bo", floor, 5)])
  _ = atrium.make_promise("Bo")
  expect parse("", atrium) == :play(:move(direction))
  expect parse("o", atrium) == :play(:open(:down))
}

test "on a promised guest's floor, Enter and a bare open go their way if you can take them" {
  waiting = [guest("Cy", 5, 1), guest("Dev", 5, 8)]
  var atrium = each(
    scene([5, 1, 8], waiting),
    arriving(List.filled(4, guest("Ada", 4, 5)), waiting),
    arriving([guest("Ada", 6, 5)], waiting),
    arriving(List.filled(3, guest("Ada", 4, 8)), waiting),
  )
  unpromised = atrium
  _ = atrium.make_promise("Dev")
  expect parse(each("", "o"), atrium) == :play(:open(:up))
  expect prompt.write(atrium) == prompt.write(unpromised)
}

test "a promise doesn't steer a car that's full, committed the other way, or busy elsewhere" {
  waiting = [guest("Cy", 5, 1), guest("Dev", 5, 8), guest("Eli", 2, 8)]
  (riders, name) = each(
    (List.filled(4, guest("Ada", 4, 8)), "Dev"),
    (List.filled(1, guest("Ada", 4, 8)), "Cy"),
    (List.filled(1, guest("Ada", 4, 8)), "Eli"),
    (List.filled(1, guest("Ada", 4, 5)) + [guest("Bo", 4, 8)], "Eli"),
  )
  unpromised = arriving(riders, waiting)
  var atrium = copy unpromised
  _ = atrium.make_promise(name)
  line = each("", "o")
  expect parse(line, atrium) == parse(line, unpromised)
  expect prompt.write(atrium) == prompt.write(unpromised)
}

test "as your last riders get off, Enter opens toward a promised guest, and a bare open doesn't" {
  (floor, direction) = each((2, Direction.down), (7, Direction.up))
  (going_up, going_down) = (guest("Cy", 5, 8), guest("Dev", 5, 1))
  queue: List<Guest> =
    each([], [going_up], [going_down], [going_up, going_down], [going_down, going_up])
  riders = List.filled(each(1, 4), guest("Ada", each(4, 6), 5))
  unpromised = arriving(riders, queue + [guest("Eli", floor, 8)])
  var atrium = copy unpromised
  _ = atrium.make_promise("Eli")
  expect parse("", atrium, has_arrived: each(false, true)) == :play(:open(direction))
  expect parse("o", atrium) == parse("o", unpromised)
  expect prompt.write(atrium) == prompt.write(unpromised)
}

test "at the end of a trip, Enter does what a bare open does if the prompt offers to open" {
  (going_up, going_down) = (guest("Cy", 5, 8), guest("Dev", 5, 1))
  (atrium, action) = each(
    (scene([5, 1, 8], [going_up]), Action.open(:up)),
    (scene([5, 1, 8], [going_down, going_up]), Action.open(:down)),
    (arriving([guest("Ada", 4, 8)], [going_down, going_up]), Action.open(:up)),
    (arriving([guest("Ada", 4, 5)], [going_down]), Action.open(:down)),
    (scene([4, 1, 8], [going_up]), Action.wait),
    (arriving([guest("Ada", 4, 8)], [going_down]), Action.move(:up)),
    (arriving(List.filled(4, guest("Ada", 4, 8)), [going_up]), Action.move(:up)),
  )
  expect parse("", atrium, has_arrived: true) == :play(action)
  expect prompt.write(atrium).contains(" open") == (parse("o", atrium) == :play(action))
}

test "while a promise stands, Enter at the end of a trip doesn't open for another guest" {
  waiting = [guest("Cy", 5, 8), guest("Eli", 2, 8)]
  (start, action) = each(
    (arriving([guest("Ada", 4, 8)], waiting), Action.move(:up)),
    (scene([5, 1, 8], waiting), Action.move(:down)),
  )
  var atrium = copy start
  _ = atrium.make_promise("Eli")
  expect prompt.write(atrium).contains("o open")
  expect parse("", atrium, has_arrived: true) == :play(action)
}
