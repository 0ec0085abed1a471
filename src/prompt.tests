import random
import ./scenes { arriving, drive, guest, scene }
import ./shift { Shift }
import ./steering { action_of }

test "the prompt offers only what's legal and useful" {
  var atrium = scene([4, 1, 8], [guest("Ada", 4, 1), guest("Bo", 4, 5)])
  expect write(atrium) == "Your move (u up, d down, ou open going up, od open going down, w wait):"

  drive(edit atrium, :you, [:open(:up)])
  expect write(atrium) == "Your move (u up, w wait):"

  drive(edit atrium, :you, [:move(:up)])
  expect write(atrium) == "Your move (o open, w wait):"
}

test "the prompt doesn't offer to open a full car" {
  var atrium = scene([4, 1, 8], List.filled(5, guest("Ada", 4, 6)))
  drive(edit atrium, :you, [:open(:up)])
  expect write(atrium) == "Your move (u up, w wait):"
}

test "the prompt offers to let off only, as the last riders get off beside a one-way queue" {
  (from, here, to, keys) = each(
    (4, 5, 2, "ou"),
    (4, 5, 7, "od"),
    (6, 5, 2, "ou"),
    (6, 5, 7, "od"),
    (2, 1, 7, "od"),
    (7, 8, 2, "ou"),
  )
  riders = List.filled(each(1, 4), guest("Ada", from, here))
  atrium = arriving(riders, List.filled(each(1, 2), guest("Bo", here, to)))
  expect write(atrium) == "Your move (o open, {keys} let off only, w wait):"
}

test "the prompt doesn't offer it with a rider going on, a two-way queue or an empty car" {
  (last, onward) = (guest("Ada", 4, 5), guest("Bo", 4, 8))
  (going_up, going_down) = (guest("Cy", 5, 8), guest("Dev", 5, 1))
  expect write(arriving([last, onward], [each(going_up, going_down)]))
    == "Your move (o open, w wait):"
  expect write(arriving([last], [going_up, going_down]))
    == "Your move (ou open going up, od open going down, w wait):"
  expect write(scene([5, 1, 8], [going_up])) == "Your move (u up, d down, o open, w wait):"
}

// The player types only what's offered, and tries each of the other offers on a copy.
test "every move that the prompt offers is legal, and letting off only takes nobody on" {
  var times_offered = 0
  for seed in 0..12 {
    var shift = Shift.new(guests.stream(seed)), rng = random.new(seed)
    while shift.atrium.is_boarding() and not shift.is_over() {
      line = write(shift.atrium)
      var outcomes = List<Shift>()
      for choice in line.trim_prefix("Your move (").trim_suffix("):").split_text(", ") {
        action = action_of(choice.cut(' ').0, shift.atrium)
        var tried = copy shift
        expect tried.play(action) succeeds
        if choice.ends_with("let off only") {
          expect shift.atrium.load(:you) > 0 and tried.atrium.load(:you) == 0
          times_offered += 1
        }

        outcomes.push(tried)
      }

      shift = outcomes[rng.below(outcomes.size)]
    }
  }

  expect times_offered >= 5
}
