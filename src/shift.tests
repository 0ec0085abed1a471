import random
import ./guests
import ./scenes { guest, riders }
import ./steering { action_of }

const actions: List<Action> = [:move(:up), :move(:down), :open(:up), :open(:down), :wait]

test "a guest appears on their turn, and no sooner" {
  var shift = Shift.new([Guest { ..guest("Bo", 2, 3), arrives: 3 }, guest("Ada", 1, 2)])
  for expected in [1, 1, 2] {
    expect shift.atrium.fares.size == expected
    shift.play(:wait)
  }
}

test "a refused move doesn't use up the turn" {
  var shift = Shift.new([guest("Ada", 4, 5)])
  shift.play(:open(:up))
  before = shift.atrium
  expect shift.play(:move(:down)) fails :reversing
  expect shift.atrium == before
}

test "a shift ends as soon as its last guest is delivered" {
  expect Shift.new([]).is_over()

  var shift = Shift.new([guest("Ada", 4, 5)])
  for action in [Action.open(:up), :move(:up), :open(:up)] {
    expect not shift.is_over()
    shift.play(action)
  }

  expect shift.is_over() and shift.atrium.tips(:you) == 5
}

test "a shift ends at the bell if nobody reaches the last guest" {
  var shift = Shift.new([Guest { ..guest("Ada", 1, 8, offer: 1), arrives: 59 }])
  while not shift.is_over() { shift.play(:wait) }
  expect shift.atrium.turn == 61 and shift.atrium.fares[0].status == :waiting
}

// No rival thinks that Bo's $1 is worth fetching.
test "a shift goes on until the bell while any of its guests is waiting or yet to arrive" {
  crowd = List.filled(35, guest("Ada", 4, 5, offer: 15))
  var shift = Shift.new(crowd + [Guest { ..guest("Bo", 1, 8, offer: 1), arrives: each(1, 57) }])
  while not shift.is_over() { shift.play(:wait) }
  expect shift.atrium.turn >= 61 and shift.atrium.fares[35].status == :waiting
}

test "the rivals play alike whoever is still to come" {
  seed = each(0..3)
  early = guests.stream(seed).filter(guest => guest.arrives <= 20)
  rush = List.filled(4, Guest { ..guest("Ada", 8, 7, offer: 15), arrives: 21 })
  var quiet = Shift.new(early), busy = Shift.new(early + rush)
  for _ in 0..20 {
    quiet.play(:wait)
    busy.play(:wait)
    expect busy.atrium.floors == quiet.atrium.floors
    expect busy.atrium.fares[..quiet.atrium.fares.size] == quiet.atrium.fares
  }
}

// The longest run after the bell is seven floors, with four stops.
test "after random play, every rider is home within 11 turns of the bell" {
  seed = each(0..5)
  var shift = Shift.new(guests.stream(seed)), rng = random.new(seed)
  while not shift.is_over() {
    tried = actions[rng.below(actions.size)]
    shift.play(if shift.atrium.is_boarding() { tried } else { shift.atrium.duty(:you) }) catch _ {}
    expect shift.atrium.turn <= 61 + 11
  }

  expect shift.atrium.fares.map(fare => fare.guest) == guests.stream(seed)
  expect shift.atrium.tips(:otis) > shift.atrium.tips(:you)
  expect shift.atrium.tips(:vera) > shift.atrium.tips(:you)
}

test "the longest shift takes all 11 turns past the bell" {
  riding = [5, 6, 7, 8].map(to => Guest { ..guest("Ada", 1, to), arrives: 60 })
  var shift = Shift.new(riding)
  for _ in 0..3 { shift.play(:move(:down)) }
  while shift.atrium.turn < 60 { shift.play(:wait) }
  shift.play(:open(:up))
  while not shift.is_over() { shift.wind_down() }
  expect shift.atrium.turn == 61 + 11 and shift.atrium.tips(:you) == 4 * 5
}

// Ada gets off at 5, where Cy is going the car's way, and Bo at 6, where Dev is going the other.
test "a car that's winding down leaves guests for the rivals, and stays where it empties" {
  riding = [guest("Ada", 4, 5), guest("Bo", 4, 6)]
  left = [
    Guest { ..guest("Cy", 5, 8, offer: 15), arrives: 3 },
    Guest { ..guest("Dev", 6, 1, offer: 15), arrives: 5 },
  ]
  var shift = Shift.new(riding[..] + left)
  shift.play(:open(:up))
  while not shift.is_over() { shift.wind_down() }
  expect shift.atrium.tips(:you) == 10 and shift.atrium.floor(:you) == 6
  expect shift.atrium.fares[2..].all(fare => {
    fare.status is :delivered(ride, _) and ride.car != :you
  })
}

// The ledger is kept from outside, by watching who boards and who gets off on each turn.
test "each operator is paid what their delivered guests were offering as they boarded" {
  var shift = Shift.new(guests.stream(each(0..5))), offers = Map<Int, (Car, Int)>()
  while not shift.is_over() {
    turn = shift.atrium.turn
    shift.play(rivals.choose(shift.atrium, :you, :steady))

    var owed = [0, 0, 0]
    for at, fare in shift.atrium.fares {
      if fare.status is :riding(ride) and not offers.has(at) {
        offers[at] = (ride.car, max(1, fare.guest.offer - (turn - fare.guest.arrives) / 3))
      }

      if fare.status is :delivered(_, _) {
        (car, tip) = offers.get(at) else panic("a guest was delivered without riding")
        owed[Int(car)] += tip
      }
    }

    for car in Car.all { expect shift.atrium.tips(car) == owed[Int(car)] }
  }

  expect Car.all.all(car => shift.atrium.tips(car) > 0)
}

test "the rivals go the same way whichever move you make on that turn" {
  var shift = Shift.new(guests.stream(each(0..2)))
  while shift.atrium.turn <= 40 {
    var waited = copy shift
    waited.play(:wait)
    for action in actions {
      var tried = copy shift
      tried.play(action) catch _ { continue }
      expect tried.atrium.floors[1..] == waited.atrium.floors[1..]
    }

    shift.play(rivals.choose(shift.atrium, :you, :steady))
  }
}

test "Otis goes for a poor fare, and Vera passes it up" {
  var near_otis = Shift.new([guest("Ada", 1, 7, offer: 2)])
  near_otis.play(each(actions))
  expect riders(near_otis.atrium, :otis) == "Ada"

  var near_vera = Shift.new([guest("Ada", 8, 2, offer: 2)])
  near_vera.play(:wait)
  expect near_vera.atrium.floor(:vera) == 7
}

// Ada is at Otis's door, and offers $9 until turn 3.
test "quitting breaks a promise as that turn ends, and its guest is then anybody's" {
  (turns, fees) = each((0, 1 + 9), (2, 3 + 9), (3, 4 + 8))
  var shift = Shift.new([guest("Ada", 1, 2, offer: 9)])
  _ = shift.make_promise("Ada")
  for _ in 0..turns { shift.play(:wait) }
  shift.wind_down()
  expect shift.atrium.fares[0].status == :waiting and shift.atrium.promise is none
  expect shift.atrium.fees(:you) == fees

  while not shift.is_over() { shift.wind_down() }
  expect shift.atrium.fares[0].status is :delivered(ride, _) and ride.car != :you
  expect shift.atrium.score(:you) == -fees and shift.atrium.settlements.size == 1
}

test "a promise is broken only once if you quit on turn 60" {
  var shift = Shift.new([guest("Ada", 1, 2)])
  _ = shift.make_promise("Ada")
  while shift.atrium.turn < 60 { shift.play(:wait) }
  while not shift.is_over() { shift.wind_down() }
  expect shift.atrium.fees(:you) == 60 + 1 and shift.atrium.settlements.size == 1
}

test "a rival opens in vain for a guest who was promised on that turn, and then ignores them" {
  var shift = Shift.new([guest("Ada", 1, 2, offer: 15)]), floors = List<Floor>()
  _ = shift.make_promise("Ada")
  for _ in 0..5 {
    shift.play(:wait)
    floors.push(shift.atrium.floor(:otis))
  }

  expect floors == [1, 2, 3, 4, 4] and shift.atrium.fares[0].status == :waiting
}

test "the rivals go the same way whoever you promise on that turn" {
  var shift = Shift.new(guests.stream(each(0..2)))
  while shift.atrium.turn <= 40 {
    before = shift
    action = rivals.choose(shift.atrium, :you, :steady)
    shift.play(action)
    for fare in before.atrium.fares.filter(fare => fare.status is :waiting) {
      var tried = copy before
      _ = tried.make_promise(fare.guest.name)
      tried.play(action)
      expect tried.atrium.floors == shift.atrium.floors
    }
  }
}

// Wim's fare is too poor to sway a rival on turn 1, when they've yet to hear of the promise.
test "from the next turn, the shift goes on as if the promised guest had never come" {
  others = guests.stream(each(0..4)).filter(guest => guest.arrives > 1)
  var promised = Shift.new([guest("Wim", 8, 1, offer: 1)] + others), plain = Shift.new(others)
  _ = promised.make_promise("Wim")
  while plain.atrium.turn < 60 {
    promised.play(:wait)
    plain.play(:wait)
    expect promised.atrium.known_to_rivals() == plain.atrium
  }
}

// The ledger is kept from outside. The player promises at random, mostly presses Enter, and quits
// on `last_turn`, unless the bell comes first.
test "in random play, a promised guest boards no other car, and you pay exactly the fees" {
  (seed, last_turn) = (each(0..8), each(25, 60, 61))
  var shift = Shift.new(guests.stream(seed)), rng = random.new(seed)
  var promised: Int? = none, made = 0, owed = 0
  while not shift.is_over() {
    turn = shift.atrium.turn
    place = rng.below(shift.atrium.fares.size)
    if turn <= min(last_turn, 60) and shift.atrium.fares[place].status is :waiting {
      if promised is none {
        _ = shift.make_promise(shift.atrium.fares[place].guest.name)
        promised = place
        made += 1
      } else {
        expect shift.make_promise(shift.atrium.fares[place].guest.name) fails :already_promised(_)
      }
    }

    if turn >= last_turn {
      shift.wind_down()
    } else {
      shift.play(action_of(["", "", "o", "w"][rng.below(4)], shift.atrium))
    }

    if promised is some(at) {
      fare = shift.atrium.fares[at]
      expect fare.status is :waiting or fare.rides(:you)
      owed += 1
      if fare.rides(:you) {
        promised = none
      } else if turn == min(last_turn, 60) {
        owed += max(1, fare.guest.offer - (turn - fare.guest.arrives) / 3)
        promised = none
      }
    }

    expect shift.atrium.score(:you) == shift.atrium.tips(:you) - owed
    expect shift.atrium.promised_place() == promised
  }

  expect made > 0 and shift.atrium.settlements.size == made
}
