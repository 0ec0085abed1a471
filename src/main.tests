// These tests run the real main on a simulated machine.
import server/scenarios { becomes_true, run_command, start_command }
import ./atrium { Action }
import ./rivals

pub fn with_game(scene: fn()) { scenarios.run(main, autostart: false, scene) }

// Plays a shift, checks that the program ends cleanly, and returns all that it printed.
pub fn transcript(seed: Int, input: Str) -> Text { output_of("--seed {seed}", input) }

fn output_of(arguments: Str, input: Str) -> Text {
  result = run_command(arguments, input: input)
  expect result.exit_code == 0 and result.stderr == ""
  result.stdout
}

// Returns the floor that your car is on in each picture, with a question mark for each prompt.
pub fn route(output: Str) -> Text {
  var seen = ""
  for line in output.lines() {
    if line.starts_with("Your move") { seen.add("?") }
    (floor, some(cars)) = line.cut_text(" | ") else continue
    if cars.starts_with("[") { seen.add(floor) }
  }

  seen
}

// With seed 1, Lev is on the floor above the player, and wants the one above that.
test "the player can pick a guest up, deliver them and be paid" with scenarios {
  with_game(() => {
    output = transcript(1, "u\no\n\n\nq\n")
    expect output.contains("\nYou picked up Lev.\n")
    expect output.contains("\nYou delivered Lev (+$4).\n")
    expect output.contains("\nYou         $4    $0     $4       1           1.0             1\n")
  })
}

test "mistakes and help are answered, and cost no turn" with scenarios {
  with_game(() => {
    output = transcript(1, "u\no\nd\nxyzzy\nh\nu\nu\n")
    expect output.contains("\nYou can't reverse while a rider still needs to go farther.\n")
    expect output.contains("\nThat isn't a command. Type h for help.\n")
    expect output.contains("\nA rider wants this floor, so you have to open first.\n")
    expect output.count(commands.help) == 2
    expect output.count("\nTurn ") == 4
  })
}

test "quitting and running out of input both still deliver the riders" with scenarios {
  with_game(() => {
    output = transcript(1, "u\no\nq\nd\n")
    expect output == transcript(1, "u\no\n")
    expect output.contains("\nYou         $4    $0     $4       1")
  })
}

// With seed 70, Liv is your only rider as you quit.
test "after you quit, you're paid for the riders who were aboard and nobody else" with scenarios {
  with_game(() => {
    output = transcript(70, each("o\nq\n", "o\n"))
    expect output.contains("\nYou         $4    $0     $4       1           0.0             0\n")
  })
}

test "a rider who's held until the bell is delivered without asking" with scenarios {
  with_game(() => {
    output = transcript(1, "u\no\n" + "w\n".repeat(58))
    expect output.count("\nTurn ") == 60 and output.count("\nYour move") == 60
    (_, some(ending)) = output.cut_text("The bell rings!") else panic("the bell didn't ring")
    expect ending.contains("\nYou delivered Lev (+$4).\n") and not ending.contains("clock off")
  })
}

test "a random shift prints the seed that replays it" with scenarios {
  with_game(() => {
    first = output_of("", "u\no\n")
    seed = first.lines()[0].trim_prefix("Glass Elevator Rivals, seed ")
    expect output_of("--seed {seed}", "u\no\n") == first
  })
}

test "each turn is shown before the next line is read" with scenarios {
  with_game(() => {
    game = start_command("--seed 1")
    expect becomes_true(1s, () => game.stdout().ends_with("w wait):\n"))
    game.type_text("u\n")
    expect becomes_true(1s, () => game.stdout().contains("Turn 2 of 60"))
    game.type_text("q\n")
    expect game.wait_for_exit(1s) == 0
  })
}

test "a seed has to be a number" with scenarios {
  with_game(() => {
    result = run_command("--seed many")
    expect result.exit_code == 2 and result.stdout == "" and result.stderr.contains("integer")
  })
}

test "a move off the end of the shaft is refused" with scenarios {
  with_game(() => {
    output = transcript(1, "d\nd\nd\nd\n")
    expect output.count("\nThe shaft ends here.\n") == 1 and output.count("\nTurn ") == 4
  })
}

test "seed 1 leads to the position in README.md" with scenarios {
  with_game(() => {
    position = """
      Otis picked up Ned, Ida.
      New: Jo on 4.
      Turn 4 of 60
          You $0     Otis $0    Vera $0    Waiting
      8 |    :     |    :     |    :     | Max v1 $3
      7 |    :     |    :     | [  ....] |
      6 | [  6...] |    :     |          |
      5 |          |    :     |          | Liv v3 $6
      4 |          |    :     |          | Jo ^5 $15
      3 |          | [^ 58..] |          |
      2 |          |          |          | Kai v1 $2
      1 |          |          |          |
      Your move (o open, w wait):
      """
    expect transcript(1, "u\no\n\n").contains(position)
  })
}

test "seed 1 leads to the promise in README.md" with scenarios {
  with_game(() => {
    output = transcript(1, "u\no\n\np Jo\n\n\n\n\n\n\n")
    expect output.contains("\nYou promise to fetch Jo.\n")
    expect output.contains("\n4 |          | [^ 58..] |          | Jo ^5 $15*\n")
    expect output.contains("\nYou picked up Jo.\nPromise to Jo kept, for $4.\n")
    expect output.contains("\nYou delivered Jo (+$14).\n")
  })
}

test "seed 2 leads to the trips in README.md" with scenarios {
  (floor, refusal) = each((4, ""), (1, "A rider wants this floor, so you have to open first.\n"))
  with_game(() => {
    output = transcript(2, "6\nod\n{floor}\n")
    expect output.contains("\nYou snatched Nia, Eli from Vera!\n")
    expect route(output) == "4?56?6?54?"
    expect output.contains("|\n{refusal}Your move (o open, w wait):\nYou clock off.")
  })
}

test "the news names a car that was coming, and none that drove away or had no time"
    with scenarios {
  (seed, moves, line) = each(
    (79, "w\nd\nu\n", "Otis picked up Bea, Gus, Wes."),
    (162, "d\nd\nu\nu\nu\n", "Otis snatched Bo from Vera!"),
    (162, "d\nd\n", "Otis snatched Jun, Gia from under your nose!"),
    (51, "o\nd\nod\n", "Otis snatched Bo from under your nose!"),
    (127, "u\nod\n", "You snatched Gus from Vera!"),
    (40, "w\n".repeat(60), "Otis picked up Cal."),
    (20268, "5\n" + "w\n".repeat(59), "Otis snatched Raj, Gus, Bo from Vera!"),
  )
  with_game(() => { expect transcript(seed, moves).contains("\n{line}\n") })
}

test "you can let your last rider off and leave a guest, or open for them as before"
    with scenarios {
  (seed, moves, answer) = each(
    (5, "od\n\nou\n", "ou let off only, w wait):\n\nYou delivered Fay (+$3).\nVera picked up Liv."),
    (38, "od\n\no\n", "od let off only, w wait):\n\nYou delivered Bo (+$15).\nYou snatched Pia"),
  )
  with_game(() => { expect transcript(seed, moves).contains("(o open, {answer}") })
}

test "a score of $100 leaves the score line in its columns" with scenarios {
  with_game(() => {
    output = transcript(12, "w\n".repeat(60))
    expect output.lines().last_where(line => line.ends_with("Waiting"))
      == "    You $0     Otis $101  Vera $84   Waiting"
  })
}

// With seed 1, Ida and Ned are waiting on turn 1, and Jo is yet to arrive.
test "a promise and its refusals are each answered with the prompt again, on the same turn"
    with scenarios {
  answers: List<Text> = [
    "That isn't a command. Type h for help.",
    "Nobody of that name is waiting.",
    "Nobody of that name is waiting.",
    "You promise to fetch Ida.",
    "You've already promised Ida.",
    "You've already promised Ida.",
  ]
  prompt = "\nYour move (u up, d down, w wait):\n"
  with_game(() => {
    output = transcript(1, "p\np Jo\np Bob\nPROMISE ida\np Ned\np Bob\n")
    expect output.contains("|{prompt}{answers.join(prompt)}{prompt}You clock off.")
    expect output.count("\nTurn ") == 1
    expect output.contains("\nYou         $0    $8    -$8       0")
  })
}

// With seed 1542, Otis sets out from floor 1 with Ivo in his plans.
test "a rival turns back on hearing of a promise" with scenarios {
  with_game(() => {
    output = transcript(1542, "p Ivo\nw\nw\n")
    otis = output.lines().filter(line => line.slice(13, 16) == "| [")
    expect otis.map(line => "{line[..1]}") == ["1", "2", "1"]
  })
}

test "the help opens with what decides the winner" {
  expect commands.help.lines()[0]
    == "Beat Otis and Vera on tips less fees. All three cars act at once, each turn."
}

test "the help explains promises, after waiting" {
  expect commands.help.contains(
    [
      "  w        wait",
      "  p NAME   promise a guest (*), who then boards only your car. It costs",
      "           $1 a turn, and their tip too if you never come.",
      "  Enter ",
    ].join("\n")
  )
}

test "the help explains trips, after up and down" {
  expect commands.help.lines()[1..3] == [
    "  u, d     go up or down a floor",
    "  1 to 8   go to that floor, a floor a turn, with the doors shut",
  ]
}

pub fn without_prompts(output: Str) -> Text {
  output.lines().filter(line => not line.starts_with("Your move")).join("\n")
}

test "a trip prints what its moves would, and asks again only when it arrives" with scenarios {
  floor = each(1, 2, 3, 5, 6, 7, 8)
  moves = if floor > 4 { "u\n".repeat(floor - 4) } else { "d\n".repeat(4 - floor) }
  with_game(() => {
    output = transcript(1, "{floor}\n")
    expect without_prompts(output) == without_prompts(transcript(1, moves))
    expect output.count("\nYour move") == 2 and output.contains("w wait):\nYou clock off.")
  })
}

test "a trip is shown to its end before another line is read" with scenarios {
  with_game(() => {
    game = start_command("--seed 1")
    game.type_text("8\n")
    expect becomes_true(1s, () => game.stdout().ends_with("\nYour move (d down, w wait):\n"))
    expect game.stdout().count("\nTurn ") == 5
    game.type_text("q\n")
    expect game.wait_for_exit(1s) == 0
  })
}

test "your own floor uses no turn, even if a rider wants to get off there" with scenarios {
  (moves, floor, prompt) = each(
    ("", 4, "Your move (u up, d down, w wait):"),
    ("u\no\nu\n", 6, "Your move (o open, w wait):"),
  )
  with_game(() => {
    answer = "You're already on floor {floor}.\n{prompt}\n"
    expect transcript(1, "{moves}{floor}\n")
      == transcript(1, moves).replace("You clock off.", "{answer}You clock off.")
  })
}

// With seed 1, Lev boards on 5 and wants 6.
test "a trip that would reverse on a rider or leave their floor is refused, and uses no turn"
    with scenarios {
  (moves, floor, move) = each(("u\no\n", 1, "d"), ("u\no\nu\n", 8, "u"), ("u\no\nu\n", 1, "d"))
  with_game(() => {
    expect transcript(1, "{moves}{floor}\no\nw\n") == transcript(1, "{moves}{move}\no\nw\n")
  })
}

// With seed 2, Eli and Nia board on 6, and want 4 and 1.
test "a trip ends at a rider's floor, and doesn't start again once they're off" with scenarios {
  with_game(() => {
    output = transcript(2, "6\nod\n1\no\nw\n")
    stopped = "|\nA rider wants this floor, so you have to open first.\nYour move (o open, w wait):"
    expect output.contains("{stopped}\n\nYou delivered Eli (+$7).\n")
    expect output.replace(stopped, "|\nYour move (o open, w wait):")
      == transcript(2, "6\nod\n4\no\nw\n")
  })
}

test "the bell ends a trip, even one that a rider was about to stop" with scenarios {
  (moves, waits, floor, move) = each(("", 58, 8, "u\nu\n"), ("u\no\n", 57, 8, "u\n"))
  start = moves + "w\n".repeat(waits)
  with_game(() => {
    output = transcript(1, "{start}{floor}\n")
    expect without_prompts(output) == without_prompts(transcript(1, start + move))
    expect output.contains("\nThe bell rings!") and not output.contains("clock off")
  })
}

pub table typed(action: Action) -> Str {
  :move(:up)   => "u"
  :move(:down) => "d"
  :open(:up)   => "ou"
  :open(:down) => "od"
  :wait        => "w"
  :unload      => panic("no command unloads")
}

// The claims are about a Shift, so this ties them to the game that's really played.
test "the program plays the seed's guests and the typed moves, and shows every turn"
    with scenarios {
  seed = each(-1, 2)
  var shift = Shift.new(guests.stream(seed)), input = "", expected = ""
  var before = shift.atrium
  loop {
    for line in news.last_turn(before, shift.atrium) { expected.add("\n{line}") }
    expected.add("\n{shafts.draw(shift.atrium)}\n")
    if shift.is_over() { break }

    action = rivals.choose(shift.atrium, :you, :steady)
    if shift.atrium.turn <= 60 {
      expected.add("{commands.prompt(shift.atrium)}\n")
      input.add("{typed(action)}\n")
    }

    before = shift.atrium
    shift.play(action)
  }

  with_game(() => {
    expect output_of("--seed={seed}", input)
      == "Glass Elevator Rivals, seed {seed}\n{commands.help}\n{expected}\n{report.write(shift.atrium)}\n"
  })
}

test "on any turn, quitting or the end of the input winds your car down from there" with scenarios {
  (seed, turns) = each((1, 0), (1, 2), (2, 15), (3, 30), (4, 45), (5, 59))
  var shift = Shift.new(guests.stream(seed)), input = ""
  for _ in 0..turns {
    action = rivals.choose(shift.atrium, :you, :steady)
    input.add("{typed(action)}\n")
    shift.play(action)
  }

  while not shift.is_over() { shift.carry_on() }
  with_game(() => {
    output = transcript(seed, input + each("q\n", ""))
    expect output.ends_with("the rivals work on.\n\n{report.write(shift.atrium)}\n")
  })
}
