import ./scenes { drive, guest, scene }

test "the report ranks the operators, with their guests' waits and whoever was left" {
  served = [guest("Ada", 1, 2), guest("Bo", 2, 3, offer: 9), guest("Cy", 8, 7, offer: 3)]
  var atrium = scene([8, 4, 1], served + [guest("Dev", 5, 6)])
  drive(edit atrium, :vera, [:wait, :open(:up), :move(:up), :open(:up), :move(:up), :open(:up)])
  drive(edit atrium, :you, [:open(:down), :move(:down), :open(:down)])
  expect write(atrium) == """
    The shift is over. Waits are in turns.
    Operator  Tips  Guests  Average wait  Longest wait
    Vera       $13       2           2.0             3
    You         $1       1           6.0             6
    Otis        $0       0             -             -
    Left waiting: Dev (waited 60).
    Vera wins.
    """
}

test "the most tips win, and equal tips tie" {
  var atrium = scene([1, 8, 4], [guest("Ada", 1, 2, offer: 5), guest("Bo", 8, 7, offer: 6)])
  drive(edit atrium, :you, [:open(:up), :move(:up), :open(:up)])
  expect write(atrium).ends_with("\nYou win!")

  drive(edit atrium, :otis, [:open(:down), :move(:down), :open(:down)])
  expect write(atrium).ends_with("Every guest was delivered.\nIt's a tie: You and Otis.")
}

test "three operators can tie" {
  expect write(scene([1, 8, 4], [])).ends_with("\nIt's a tie: You and Otis and Vera.")
}
