// Trips, as they're typed at the real program.
import server/scenarios { becomes_true, start_command }
import ./main { transcript, with_game, without_prompts }

test "a trip prints what its moves would, and asks again only when it arrives" with scenarios {
  floor = each(1, 2, 3, 5, 6, 7, 8)
  moves = if floor > 4 { "u\n".repeat(floor - 4) } else { "d\n".repeat(4 - floor) }
  with_game(() => {
    output = transcript(1, "{floor}\n")
    expect without_prompts(output) == without_prompts(transcript(1, moves))
    expect output.count("\nYour move") == 2 and output.contains("w wait):\nYou clock off.")
  })
}

test "a trip is shown to its end before another line is read" with scenarios {
  with_game(() => {
    game = start_command("--seed 1")
    game.type_text("8\n")
    expect becomes_true(1s, () => game.stdout().ends_with("\nYour move (d down, w wait):\n"))
    expect game.stdout().count("\nTurn ") == 5
    game.type_text("q\n")
    expect game.wait_for_exit(1s) == 0
  })
}

test "your own floor uses no turn, even if a rider wants to get off there" with scenarios {
  (moves, floor, prompt) = each(
    ("", 4, "Your move (u up, d down, w wait):"),
    ("u\no\nu\n", 6, "Your move (o open, w wait):"),
  )
  with_game(() => {
    answer = "You're already on floor {floor}.\n{prompt}\n"
    expect transcript(1, "{moves}{floor}\n")
      == transcript(1, moves).replace("You clock off.", "{answer}You clock off.")
  })
}

// With seed 1, Lev boards on 5 and wants 6.
test "a trip that would reverse on a rider or leave their floor is refused, and uses no turn"
    with scenarios {
  (moves, floor, move) = each(("u\no\n", 1, "d"), ("u\no\nu\n", 8, "u"), ("u\no\nu\n", 1, "d"))
  with_game(() => {
    expect transcript(1, "{moves}{floor}\no\nw\n") == transcript(1, "{moves}{move}\no\nw\n")
  })
}

// With seed 2, Eli and Nia board on 6, and want 4 and 1.
test "a trip ends at a rider's floor, and doesn't start again once they're off" with scenarios {
  with_game(() => {
    output = transcript(2, "6\nod\n1\no\nw\n")
    stopped = "|\nA rider wants this floor, so you have to open first.\nYour move (o open, w wait):"
    expect output.contains("{stopped}\n\nYou delivered Eli (+$7).\n")
    expect output.replace(stopped, "|\nYour move (o open, w wait):")
      == transcript(2, "6\nod\n4\no\nw\n")
  })
}

test "the bell ends a trip, even one that a rider was about to stop" with scenarios {
  (moves, waits, floor, move) = each(("", 58, 8, "u\nu\n"), ("u\no\n", 57, 8, "u\n"))
  start = moves + "w\n".repeat(waits)
  with_game(() => {
    output = transcript(1, "{start}{floor}\n")
    expect without_prompts(output) == without_prompts(transcript(1, start + move))
    expect output.contains("\nThe bell rings!") and not output.contains("clock off")
  })
}
