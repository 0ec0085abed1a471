import ./atrium { Action }
import ./scenes { drive, guest, scene }

test "the report ranks the operators, with their guests' waits and whoever was left" {
  served = [guest("Ada", 1, 2), guest("Bo", 2, 3, offer: 9), guest("Cy", 8, 7, offer: 3)]
  var atrium = scene([8, 4, 1], served + [guest("Dev", 5, 6)])
  drive(edit atrium, :vera, [:wait, :open(:up), :move(:up), :open(:up), :move(:up), :open(:up)])
  drive(edit atrium, :you, [:open(:down), :move(:down), :open(:down)])
  expect write(atrium) == """
    The shift is over. Waits are in turns.
    Operator  Tips  Fees  Score  Guests  Average wait  Longest wait
    Vera       $13    $0    $13       2           2.0             3
    You         $1    $0     $1       1           6.0             6
    Otis        $0    $0     $0       0             -             -
    Left waiting: Dev (waited 60).
    Vera wins.
    """
}

// These are all the averages that up to 36 guests can have, if none waits over 59 turns.
test "an average is written to the nearest tenth, with halves rounded up" {
  for count in 1..=36 {
    for total in 0..=59 * count {
      hundredths = 100 * total / count
      tenths = hundredths / 10 + if hundredths % 10 >= 5 { 1 } else { 0 }
      expect average(total, count).text() == "{tenths / 10}.{tenths % 10}"
    }
  }
}

test "the highest score wins, and equal scores tie" {
  var atrium = scene([1, 8, 4], [guest("Ada", 1, 2, offer: 5), guest("Bo", 8, 7, offer: 6)])
  drive(edit atrium, :you, [:open(:up), :move(:up), :open(:up)])
  expect write(atrium).ends_with("\nYou win!")

  drive(edit atrium, :otis, [:open(:down), :move(:down), :open(:down)])
  expect write(atrium).ends_with("Every guest was delivered.\nIt's a tie: You and Otis.")
}

test "three operators can tie" {
  expect write(scene([1, 8, 4], [])).ends_with("\nIt's a tie: You and Otis and Vera.")
}

// You earn $7 to Otis's $5, and then a promise to Cy runs for some turns.
test "the order and the winner go by score, which may be negative" {
  (turns, rows, ending) = each(
    (1, ["You         $7    $1     $6", "Otis", "Vera"], "You win!"),
    (2, ["You         $7    $2     $5", "Otis", "Vera"], "It's a tie: You and Otis."),
    (3, ["Otis", "You         $7    $3     $4", "Vera"], "Otis wins."),
    (19, ["Otis", "Vera", "You         $7   $19   -$12"], "Otis wins."),
  )
  served = [guest("Ada", 1, 2, offer: 7), guest("Bo", 8, 7, offer: 6)]
  var atrium = scene([1, 8, 4], served + [guest("Cy", 5, 6)])
  drive(edit atrium, :you, [:open(:up), :move(:up), :open(:up)])
  drive(edit atrium, :otis, [:open(:down), :move(:down), :open(:down)])
  _ = atrium.make_promise("Cy")
  drive(edit atrium, :you, List.filled(turns, Action.wait))

  lines = write(atrium).lines()
  for at, start in rows { expect lines[2 + at].starts_with(start) }
  expect lines.last() == ending
}
