test "a tip loses a dollar for each three turns of waiting, down to one dollar" {
  guest = Guest { name: "Ada", arrives: 10, from: 1, to: 5, offer: 4 }
  expect [10, 12, 13, 16, 19, 22, 1_000_000].map(turn => guest.tip(turn)) == [4, 4, 3, 2, 1, 1, 1]
}

test "a stream has 36 different guests in order of arrival, with four there at the start" (
  seed: Int,
) {
  guests = stream(seed)
  expect guests.size == 36
  expect Set.of(guests.map(guest => "{guest.name}")).size == 36
  expect guests.map(guest => guest.arrives).is_sorted()
  expect guests.count(guest => guest.arrives == 1) == 4
  expect guests.all(guest => guest.arrives <= 57)
}

test "the seed decides the stream" {
  expect stream(7) == stream(7)
  expect stream(7) != stream(8)
}

test "every journey between two floors turns up" {
  var journeys = Set<(Int, Int)>()
  for seed in 0..50 {
    for guest in stream(seed) { _ = journeys.add((guest.from, guest.to)) }
  }

  expect journeys.size == 8 * 7
}

// These are 18,000 guests. The seeds are fixed, so the shares below are the same on every run.
fn many_guests() -> List<Guest> { List.filled_by(500, seed => stream(seed)).flatten() }

// Says whether a count is within four standard deviations of its share of the total.
fn is_about(count: Int, share: F64, total: Int) -> Bool {
  expected = share * F64(total)
  (F64(count) - expected).abs() <= 4.0 * (expected * (1.0 - share)).sqrt()
}

test "one guest in six offers $11 to $15, and the others $2 to $7, however long the journey" {
  guests = many_guests()
  for is_long in [false, true] {
    group = guests.filter(guest => ((guest.to - guest.from).abs() >= 4) == is_long)
    for offer in 1..=15 {
      share = match offer {
        2..=7 => 5.0 / 6.0 / 6.0
        11..=15 => 1.0 / 6.0 / 5.0
        else => 0.0
      }

      expect is_about(group.count(guest => guest.offer == offer), share, group.size)
    }

    expect is_about(group.count(guest => guest.offer >= 11), 1.0 / 6.0, group.size)
  }
}

test "half of all journeys start or end on floor 1" {
  guests = many_guests()
  expect is_about(guests.count(guest => guest.from == 1), 0.25, guests.size)
  expect is_about(guests.count(guest => guest.to == 1), 0.25, guests.size)
}

test "the later guests are spread over turns 2 to 57" {
  later = many_guests().filter(guest => guest.arrives > 1)
  for turn in 2..=57 {
    expect is_about(later.count(guest => guest.arrives == turn), 1.0 / 56.0, later.size)
  }
}
