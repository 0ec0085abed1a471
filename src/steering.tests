import ./commands
import ./scenes { arriving, drive, guest, scene }

// Returns the action that a typed move stands for in this position.
pub fn action_of(line: Str, atrium: Atrium, trip: Floor? = none) -> Action {
  some(:play(move)) = commands.parse(line) else panic("not a move")
  action_for(move, atrium, trip)
}

test "a move with a direction, or a wait, is just what was typed" {
  atrium = scene([4, 1, 8], [])
  expect ["u", "d", "ou", "od", "w"].map(line => action_of(line, atrium))
    == [:move(:up), :move(:down), :open(:up), :open(:down), :wait]
}

test "a bare open follows the riders, or else the first guest in the queue" {
  var atrium = scene([4, 1, 8], [guest("Ada", 4, 1), guest("Bo", 4, 8)])
  expect action_of("o", atrium) == :open(:down)
  expect action_of("", atrium) == :wait

  drive(edit atrium, :you, [:open(:up)])
  expect action_of("o", atrium) == :open(:up)
  expect action_of("", atrium) == :move(:up)
}

test "Enter takes your empty car toward a promised guest, and a bare open ignores them" {
  (floor, direction) = each((1, Direction.down), (8, Direction.up))
  var atrium = scene([4, 1, 8], [guest("Ada", 4, 2), guest("Bo", floor, 5)])
  _ = atrium.make_promise("Bo")
  expect action_of("", atrium) == :move(direction)
  expect action_of("o", atrium) == :open(:down)
}

test "on a promised guest's floor, Enter and a bare open go their way if you can take them" {
  waiting = [guest("Cy", 5, 1), guest("Dev", 5, 8)]
  var atrium = each(
    scene([5, 1, 8], waiting),
    arriving(List.filled(4, guest("Ada", 4, 5)), waiting),
    arriving([guest("Ada", 6, 5)], waiting),
    arriving(List.filled(3, guest("Ada", 4, 8)), waiting),
  )
  unpromised = atrium
  _ = atrium.make_promise("Dev")
  expect action_of(each("", "o"), atrium) == :open(:up)
  expect prompt.write(atrium) == prompt.write(unpromised)
}

test "a promise doesn't steer a car that's full, committed the other way, or busy elsewhere" {
  waiting = [guest("Cy", 5, 1), guest("Dev", 5, 8), guest("Eli", 2, 8)]
  (riders, name) = each(
    (List.filled(4, guest("Ada", 4, 8)), "Dev"),
    (List.filled(1, guest("Ada", 4, 8)), "Cy"),
    (List.filled(1, guest("Ada", 4, 8)), "Eli"),
    (List.filled(1, guest("Ada", 4, 5)) + [guest("Bo", 4, 8)], "Eli"),
  )
  unpromised = arriving(riders, waiting)
  var atrium = copy unpromised
  _ = atrium.make_promise(name)
  line = each("", "o")
  expect action_of(line, atrium) == action_of(line, unpromised)
  expect prompt.write(atrium) == prompt.write(unpromised)
}

test "as your last riders get off, Enter opens toward a promised guest, and a bare open doesn't" {
  (floor, direction) = each((2, Direction.down), (7, Direction.up))
  (going_up, going_down) = (guest("Cy", 5, 8), guest("Dev", 5, 1))
  queue: List<Guest> =
    each([], [going_up], [going_down], [going_up, going_down], [going_down, going_up])
  riders = List.filled(each(1, 4), guest("Ada", each(4, 6), 5))
  unpromised = arriving(riders, queue + [guest("Eli", floor, 8)])
  var atrium = copy unpromised
  _ = atrium.make_promise("Eli")
  expect action_of("", atrium, trip: each(none, some(5))) == :open(direction)
  expect action_of("o", atrium) == action_of("o", unpromised)
  expect prompt.write(atrium) == prompt.write(unpromised)
}

test "at the end of a trip, Enter does what a bare open does if the prompt offers to open" {
  (going_up, going_down) = (guest("Cy", 5, 8), guest("Dev", 5, 1))
  (atrium, action) = each(
    (scene([5, 1, 8], [going_up]), Action.open(:up)),
    (scene([5, 1, 8], [going_down, going_up]), Action.open(:down)),
    (arriving([guest("Ada", 4, 8)], [going_down, going_up]), Action.open(:up)),
    (arriving([guest("Ada", 4, 5)], [going_down]), Action.open(:down)),
    (scene([4, 1, 8], [going_up]), Action.wait),
    (arriving([guest("Ada", 4, 8)], [going_down]), Action.move(:up)),
    (arriving(List.filled(4, guest("Ada", 4, 8)), [going_up]), Action.move(:up)),
  )
  expect action_of("", atrium, trip: atrium.floor(:you)) == action
  expect prompt.write(atrium).contains(" open") == (action_of("o", atrium) == action)
}

test "while a promise stands, Enter at the end of a trip doesn't open for another guest" {
  waiting = [guest("Cy", 5, 8), guest("Eli", 2, 8)]
  (start, action) = each(
    (arriving([guest("Ada", 4, 8)], waiting), Action.move(:up)),
    (scene([5, 1, 8], waiting), Action.move(:down)),
  )
  var atrium = copy start
  _ = atrium.make_promise("Eli")
  expect prompt.write(atrium).contains("o open")
  expect action_of("", atrium, trip: atrium.floor(:you)) == action
}
