test "a command can be short or long, in any case" {
  expect parse(each("u", "up", " UP ")) == :play(:go(:up))
  expect parse(each("d", "Down")) == :play(:go(:down))
  expect parse(each("o", "Open")) == :play(:open)
  expect parse(each("", " ")) == :play(:carry_on)
  expect parse(each("ou", "o u", "open up")) == :play(:open_for(:up))
  expect parse(each("od", "open\tdown")) == :play(:open_for(:down))
  expect parse(each("w", "wait")) == :play(:wait)
  expect parse(each("h", "help", "?")) == :help
  expect parse(each("q", "quit")) == :quit
  expect parse(each("uu", "9", "open sesame")) is none
  expect parse([0xff]) is none
}

test "a floor is one digit from 1 to 8, with any spaces around it" {
  floor: Floor = each(1..=8)
  expect parse(each("{floor}", " {floor} ", "\t{floor}")) == :trip(floor)
}

test "no other number is a command" {
  line = each("0", "9", "07", "12", "+5", "-1", "5.", "1 2", "0 7", "u5", "5 u", "５")
  expect parse(line) is none
}

test "a promise needs a name, which is all the rest of the line" {
  expect parse(each("p Jo", "promise jo", " PROMISE\tJO ")) == :promise("jo")
  expect parse("p J o") == :promise("j o")
  expect parse(each("p", "p ", "promise", "pjo", "promiseJo", "pro Jo")) is none
  expect parse("u p") == :play(:go(:up))
}

test "the help opens with what decides the winner" {
  expect help.lines()[0]
    == "Beat Otis and Vera on tips less fees. All three cars act at once, each turn."
}

test "the help explains promises, after waiting" {
  expect help.contains(
    [
      "  w        wait",
      "  p NAME   promise a guest (*), who then boards only your car. It costs",
      "           $1 a turn, and their tip too if you never come.",
      "  Enter ",
    ].join("\n")
  )
}

test "the help explains trips, after up and down" {
  expect help.lines()[1..3] == [
    "  u, d     go up or down a floor",
    "  1 to 8   go to that floor, a floor a turn, with the doors shut",
  ]
}
