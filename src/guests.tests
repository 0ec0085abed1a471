test "a tip loses a dollar for each three turns of waiting, down to one dollar" {
  guest = Guest { name: "Ada", arrives: 10, from: 1, to: 5, offer: 4 }
  expect [10, 12, 13, 16, 19, 22, 1_000_000].map(turn => guest.tip(turn)) == [4, 4, 3, 2, 1, 1, 1]
}

test "a stream has 36 different guests in order of arrival, with four there at the start" (
  seed: Int,
) {
  guests = stream(seed)
  expect guests.size == 36
  expect Set.of(guests.map(guest => "{guest.name}")).size == 36
  expect guests.map(guest => guest.arrives).is_sorted()
  expect guests.count(guest => guest.arrives == 1) == 4
  expect guests.all(guest => guest.arrives <= 57)
}

test "the seed decides the stream" {
  expect stream(7) == stream(7)
  expect stream(7) != stream(8)
}

test "every trip between two floors turns up" {
  var trips = Set<(Int, Int)>()
  for seed in 0..50 {
    for guest in stream(seed) { _ = trips.add((guest.from, guest.to)) }
  }

  expect trips.size == 8 * 7
}
