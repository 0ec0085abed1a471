// These tests run the real main on a simulated machine.
import server/scenarios { becomes_true, run_command, start_command }

fn with_game(scene: fn()) { scenarios.run(main, autostart: false, scene) }

fn transcript(input: Str) -> Text {
  result = run_command("--seed 1", input: input)
  expect result.exit_code == 0 and result.stderr == ""
  result.stdout
}

// With seed 1, Lev is on the floor above the player, and wants the one above that.
test "the player can pick a guest up, deliver them and be paid" with scenarios {
  with_game(() => {
    output = transcript("u\no\n\n\nq\n")
    expect output.contains("\nYou picked up Lev.\n")
    expect output.contains("\nYou delivered Lev (+$4).\n")
    expect output.contains("\nYou         $4       1           1.0             1\n")
  })
}

test "mistakes and help are answered, and cost no turn" with scenarios {
  with_game(() => {
    output = transcript("u\no\nd\nxyzzy\nh\nu\nu\n")
    expect output.contains("\nYou can't reverse while a rider still needs to go farther.\n")
    expect output.contains("\nThat isn't a command. Type h for help.\n")
    expect output.contains("\nA rider wants this floor, so you have to open first.\n")
    expect output.count(commands.help) == 2
    expect output.count("\nTurn ") == 4
  })
}

test "quitting and running out of input both still deliver the riders" with scenarios {
  with_game(() => {
    output = transcript("u\no\nq\nd\n")
    expect output == transcript("u\no\n")
    expect output.contains("\nYou         $4       1")
  })
}

test "a rider who's held until the bell is delivered without asking" with scenarios {
  with_game(() => {
    output = transcript("u\no\n" + "w\n".repeat(58))
    expect output.count("\nTurn ") == 60 and output.count("\nYour move") == 60
    (_, some(ending)) = output.cut_text("The bell rings!") else panic("the bell didn't ring")
    expect ending.contains("\nYou delivered Lev (+$4).\n") and not ending.contains("clock off")
  })
}

test "a random shift prints the seed that replays it" with scenarios {
  with_game(() => {
    first = run_command("", input: "u\no\n").stdout
    seed = first.lines()[0].trim_prefix("Glass Elevator Rivals, seed ")
    expect run_command("--seed {seed}", input: "u\no\n").stdout == first
  })
}

test "each turn is shown before the next line is read" with scenarios {
  with_game(() => {
    game = start_command("--seed 1")
    expect becomes_true(1s, () => game.stdout().ends_with("w wait):\n"))
    game.type_text("u\n")
    expect becomes_true(1s, () => game.stdout().contains("Turn 2 of 60"))
    game.type_text("q\n")
    expect game.wait_for_exit(1s) == 0
  })
}

test "a seed has to be a number" with scenarios {
  with_game(() => {
    result = run_command("--seed many")
    expect result.exit_code == 2 and result.stdout == ""
  })
}

test "a move off the end of the shaft is refused" with scenarios {
  with_game(() => {
    output = transcript("d\nd\nd\nd\n")
    expect output.count("\nThe shaft ends here.\n") == 1 and output.count("\nTurn ") == 4
  })
}
