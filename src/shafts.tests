import ./atrium { Action }
import ./scenes { drive, guest, scene }

test "the picture shows each car's stops, each queue and the scores so far" {
  riding = [guest("Ada", 4, 8), guest("Bo", 4, 6), guest("Cy", 8, 7), guest("Dev", 8, 2)]
  crowd = List.filled(4, guest("Fay", 1, 3, offer: 15)) + [guest("Jo", 1, 8, offer: 2)]
  var atrium = scene([4, 1, 8], riding + crowd + [guest("Eli", 5, 1)])
  drive(edit atrium, :you, [:open(:up)])
  drive(edit atrium, :vera, [:open(:down), :move(:down), :open(:down)])
  expect draw(atrium) == """
    Turn 5 of 60
        You $0     Otis $0    Vera $5    Waiting
    8 |    :     |    :     |    :     |
    7 |    :     |    :     | [v 2...] |
    6 |    :     |    :     |          |
    5 |    :     |    :     |          | Eli v1 $4
    4 | [^ 68..] |    :     |          |
    3 |          |    :     |          |
    2 |          |    :     |          |
    1 |          | [  ....] |          | Fay ^3 $14  Fay ^3 $14  Fay ^3 $14
      |          |          |          | Fay ^3 $14  Jo ^8 $1
    """
}

test "a car that's going down shows its nearest stop first" {
  var atrium = scene([8, 1, 1], [guest("Ada", 8, 2), guest("Bo", 8, 6)])
  drive(edit atrium, :you, [:open(:down)])
  expect draw_car(atrium, :you) == "[v 62..]"
}

// The clock stands still here, so that each guest tips their whole offer.
fn earn(edit atrium: Atrium, car: Car, dollars: Int) {
  while atrium.tips(car) < dollars {
    atrium.admit(guest("Ada", 1, 2, offer: min(dollars - atrium.tips(car), 15)))
    for action in [Action.open(:up), :move(:up), :open(:up), :move(:down)] {
      expect atrium.refusal(car, action) is none
      atrium.act(car, action)
    }
  }
}

// A shift's 36 guests can tip $540 at most.
test "each name is over its shaft, and Waiting over the queues, whatever the scores" {
  var atrium = scene([1, 1, 1], [])
  for car in Car.all { earn(edit atrium, car, each(0, 9, 10, 99, 100, 540)) }
  atrium.admit(guest("Bo", 1, 2))

  lines = draw(atrium).lines()
  (scores, lobby_line) = (lines[1], lines[9])
  expect lobby_line == "1 | [  ....] | [  ....] | [  ....] | Bo ^2 $5"
  for at, car in Car.all {
    expect scores[3 + 11 * at..].starts_with(" {car.operator} ${atrium.tips(car)} ")
  }

  expect scores.find_bytes("Waiting") == lobby_line.find_bytes("Bo")
}

test "the score line takes off fees, and keeps its columns for a negative score" {
  (turns, line) = each(
    (3, "    You -$3    Otis $0    Vera $0    Waiting"),
    (60, "    You -$61   Otis $0    Vera $0    Waiting"),
  )
  var atrium = scene([1, 1, 1], [guest("Ada", 2, 3)])
  _ = atrium.make_promise("Ada")
  drive(edit atrium, :you, List.filled(turns, Action.wait))
  expect draw(atrium).lines()[1] == line
}

test "the promised guest is marked while the promise stands, and the queue keeps its columns" {
  crowd = [guest("Ada", 1, 3, offer: 15), guest("Fay", 1, 3, offer: 15), guest("Jo", 1, 8)]
  var atrium = scene([8, 8, 8], crowd)
  _ = atrium.make_promise("Fay")
  expect draw(atrium).ends_with("| Ada ^3 $15  Fay ^3 $15* Jo ^8 $5")

  drive(edit atrium, :you, List.filled(60, Action.wait))
  expect draw(atrium).ends_with("| Ada ^3 $1   Fay ^3 $1   Jo ^8 $1")
}
