import random
import ./guests { Direction, Guest }
import ./scenes { drive, guest, riders, scene }

test "a rival takes the good fare and leaves the awkward one" {
  atrium = scene([8, 4, 8], [guest("Ada", 5, 8, offer: 2), guest("Bo", 3, 2, offer: 7)])
  expect choose(atrium, :otis, each(Style.all)) == :move(:down)
}

test "the steady rival takes a poor fare when there's no other, and the snatcher won't" {
  atrium = scene([8, 4, 8], [guest("Ada", 3, 8, offer: 2)])
  expect choose(atrium, :otis, :steady) == :move(:down)
  expect choose(atrium, :otis, :snatcher) == :wait
}

test "a rival races for a guest only when the player is committed the other way" {
  prize = guest("Ada", 6, 7, offer: 12)
  fallback = guest("Bo", 2, 1, offer: 6)

  var passing = scene([5, 4, 1], [guest("Cy", 5, 8), guest("Dev", 1, 2), prize, fallback])
  drive(edit passing, :you, [:open(:up)])
  expect choose(passing, :otis, :steady) == :move(:down)

  var leaving = scene([5, 4, 1], [guest("Cy", 5, 1), guest("Dev", 1, 2), prize, fallback])
  drive(edit leaving, :you, [:open(:down)])
  expect choose(leaving, :otis, :steady) == :move(:up)
}

test "the snatcher passes up a better tip to beat the player to a guest" {
  var atrium = scene([8, 8, 4], [guest("Ada", 5, 7, offer: 6), guest("Bo", 3, 1, offer: 7)])
  expect choose(atrium, :vera, :steady) == :move(:down)
  expect choose(atrium, :vera, :snatcher) == :move(:up)
}

test "a rival plans a sweep that collects several guests" {
  var atrium =
    scene([8, 2, 8], [guest("Ada", 3, 5), guest("Bo", 1, 5, offer: 9), guest("Cy", 2, 5)])
  for _ in 0..7 { drive(edit atrium, :otis, [choose(atrium, :otis, :steady)]) }
  expect riders(atrium, :otis) == "Ada Bo Cy"
}

test "an idle rival heads for the middle, and rests there" {
  atrium = scene([1, 8, 4], [])
  expect choose(atrium, :otis, :steady) == :move(:down)
  expect choose(atrium, :vera, :snatcher) == :wait
}

// Your rider keeps you out of the race.
test "a rival sets out for three poor fares on one sweep, when no two would pay" {
  fares = [5, 6, 7].map(from => guest("Bo", from, 8, offer: 2))
  var start = scene([2, 1, 4], [guest("Ada", 2, 1)])
  start.act(:you, :open(:down))
  for left_out in 0..=3 {
    var atrium = copy start
    for at, fare in fares {
      if at != left_out { atrium.admit(fare) }
    }

    expect choose(atrium, :vera, :snatcher) == if left_out == 3 { :move(:up) } else { :wait }
  }
}

test "the snatcher opens for a big tipper at her door, and doesn't save them for later" {
  var atrium = scene([4, 1, 8], [guest("Sam", 7, 8, offer: 1), guest("Cy", 8, 1, offer: 14)])
  for _ in 0..6 {
    drive(edit atrium, :vera, [choose(atrium, :vera, :snatcher)])
  }

  expect riders(atrium, :vera) == "Cy"
}

// Draws a position late or early in a shift, with a few of a seed's guests waiting.
fn drawn_scene(seed: Int) -> Atrium {
  var rng = random.new(seed)
  var atrium = scene([rng.between(1, 8), rng.between(1, 8), rng.between(1, 8)], [])
  drive(edit atrium, :you, List.filled(rng.below(55), Action.wait))
  for drawn in guests.stream(seed).first_items(rng.between(1, 5)) {
    atrium.admit(Guest { ..drawn, arrives: max(atrium.turn - rng.below(9), 1) })
  }

  // Each car takes on whoever is at its floor, so some start out committed.
  atrium.play_turn([:open(:up), :open(:down), :open(:up)])
  atrium
}

// The other cars stand still and nobody arrives, so a rival has no reason to change their mind.
test "a rival who sets out for a guest doesn't turn back or stop before opening the doors" {
  (car, style) = each((Car.otis, Style.steady), (Car.vera, Style.snatcher))
  var atrium = drawn_scene(each(0..1000)), set_out: Direction? = none
  while not routes.calls(atrium).is_empty() {
    action = choose(atrium, car, style)
    if set_out is some(direction) { expect action == :move(direction) or action is :open(_) }

    is_fetching = first_call(atrium, car, style) is not none
    set_out = if is_fetching and action is :move(direction) { direction } else { none }
    drive(edit atrium, car, [action])
  }
}
