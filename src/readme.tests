// The examples in README.md, as they're typed at the real program.
import server/scenarios
import ./main { route, transcript, with_game }

test "seed 1 leads to the position in README.md" with scenarios {
  with_game(() => {
    position = """
      Otis picked up Ned, Ida.
      New: Jo on 4.
      Turn 4 of 60
          You $0     Otis $0    Vera $0    Waiting
      8 |    :     |    :     |    :     | Max v1 $3
      7 |    :     |    :     | [  ....] |
      6 | [  6...] |    :     |          |
      5 |          |    :     |          | Liv v3 $6
      4 |          |    :     |          | Jo ^5 $15
      3 |          | [^ 58..] |          |
      2 |          |          |          | Kai v1 $2
      1 |          |          |          |
      Your move (o open, w wait):
      """
    expect transcript(1, "u\no\n\n").contains(position)
  })
}

test "seed 1 leads to the promise in README.md" with scenarios {
  with_game(() => {
    output = transcript(1, "u\no\n\np Jo\n\n\n\n\n\n\n")
    expect output.contains("\nYou promise to fetch Jo.\n")
    expect output.contains("\n4 |          | [^ 58..] |          | Jo ^5 $15*\n")
    expect output.contains("\nYou picked up Jo.\nPromise to Jo kept, for $4.\n")
    expect output.contains("\nYou delivered Jo (+$14).\n")
  })
}

test "seed 2 leads to the trips in README.md" with scenarios {
  (floor, refusal) = each((4, ""), (1, "A rider wants this floor, so you have to open first.\n"))
  with_game(() => {
    output = transcript(2, "6\nod\n{floor}\n")
    expect output.contains("\nYou snatched Nia, Eli from Vera!\n")
    expect route(output) == "4?56?6?54?"
    expect output.contains("|\n{refusal}Your move (o open, w wait):\nYou clock off.")
  })
}
