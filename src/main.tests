// These tests run the real main on a simulated machine, and so do four files that use their
// helpers:
// - recorded.tests has whole shifts, which is where a new seed and its moves belong.
// - trips.tests has the rules of trips.
// - random_play.tests checks random input against a model.
// - readme.tests has the examples in README.md.
import server/scenarios { becomes_true, run_command, start_command }
import ./atrium { Action }
import ./prompt
import ./rivals

pub fn with_game(scene: fn()) { scenarios.run(main, autostart: false, scene) }

// Plays a shift, checks that the program ends cleanly, and returns all that it printed.
pub fn transcript(seed: Int, input: Str) -> Text { output_of("--seed {seed}", input) }

fn output_of(arguments: Str, input: Str) -> Text {
  result = run_command(arguments, input: input)
  expect result.exit_code == 0 and result.stderr == ""
  result.stdout
}

// Returns the floor that your car is on in each picture, with a question mark for each prompt.
pub fn route(output: Str) -> Text {
  var seen = ""
  for line in output.lines() {
    if line.starts_with("Your move") { seen.add("?") }
    (floor, some(cars)) = line.cut_text(" | ") else continue
    if cars.starts_with("[") { seen.add(floor) }
  }

  seen
}

pub fn without_prompts(output: Str) -> Text {
  output.lines().filter(line => not line.starts_with("Your move")).join("\n")
}

pub table typed(action: Action) -> Str {
  :move(:up)   => "u"
  :move(:down) => "d"
  :open(:up)   => "ou"
  :open(:down) => "od"
  :wait        => "w"
  :unload      => panic("no command unloads")
}

// Starting a shift

test "a random shift prints the seed that replays it" with scenarios {
  with_game(() => {
    first = output_of("", "u\no\n")
    seed = first.lines()[0].trim_prefix("Glass Elevator Rivals, seed ")
    expect output_of("--seed {seed}", "u\no\n") == first
  })
}

test "a seed has to be a number" with scenarios {
  with_game(() => {
    result = run_command("--seed many")
    expect result.exit_code == 2 and result.stdout == "" and result.stderr.contains("integer")
  })
}

// Playing it

// The claims are about a Shift, so this ties them to the game that's really played.
test "the program plays the seed's guests and the typed moves, and shows every turn"
    with scenarios {
  seed = each(-1, 2)
  var shift = Shift.new(guests.stream(seed)), input = "", expected = ""
  var before = shift.atrium
  loop {
    for line in news.last_turn(before, shift.atrium) { expected.add("\n{line}") }
    expected.add("\n{shafts.draw(shift.atrium)}\n")
    if shift.is_over() { break }

    action = rivals.choose(shift.atrium, :you, :steady)
    if shift.atrium.turn <= 60 {
      expected.add("{prompt.write(shift.atrium)}\n")
      input.add("{typed(action)}\n")
    }

    before = shift.atrium
    shift.play(action)
  }

  with_game(() => {
    expect output_of("--seed={seed}", input)
      == "Glass Elevator Rivals, seed {seed}\n{commands.help}\n{expected}\n{report.write(shift.atrium)}\n"
  })
}

test "each turn is shown before the next line is read" with scenarios {
  with_game(() => {
    game = start_command("--seed 1")
    expect becomes_true(1s, () => game.stdout().ends_with("w wait):\n"))
    game.type_text("u\n")
    expect becomes_true(1s, () => game.stdout().contains("Turn 2 of 60"))
    game.type_text("q\n")
    expect game.wait_for_exit(1s) == 0
  })
}

// With seed 1, Lev is on the floor above the player, and wants the one above that.
test "the player can pick a guest up, deliver them and be paid" with scenarios {
  with_game(() => {
    output = transcript(1, "u\no\n\n\nq\n")
    expect output.contains("\nYou picked up Lev.\n")
    expect output.contains("\nYou delivered Lev (+$4).\n")
    expect output.contains("\nYou         $4    $0     $4       1           1.0             1\n")
  })
}

test "you can let your last rider off and leave a guest, or open and take them on" with scenarios {
  (seed, moves, answer) = each(
    (5, "od\n\nou\n", "ou let off only, w wait):\n\nYou delivered Fay (+$3).\nVera picked up Liv."),
    (38, "od\n\no\n", "od let off only, w wait):\n\nYou delivered Bo (+$15).\nYou snatched Pia"),
  )
  with_game(() => { expect transcript(seed, moves).contains("(o open, {answer}") })
}

test "mistakes and help are answered, and cost no turn" with scenarios {
  with_game(() => {
    output = transcript(1, "u\no\nd\nxyzzy\nh\nu\nu\n")
    expect output.contains("\nYou can't reverse while a rider still needs to go farther.\n")
    expect output.contains("\nThat isn't a command. Type h for help.\n")
    expect output.contains("\nA rider wants this floor, so you have to open first.\n")
    expect output.count(commands.help) == 2
    expect output.count("\nTurn ") == 4
  })
}

test "a move off the end of the shaft is refused" with scenarios {
  with_game(() => {
    output = transcript(1, "d\nd\nd\nd\n")
    expect output.count("\nThe shaft ends here.\n") == 1 and output.count("\nTurn ") == 4
  })
}

// With seed 1, Ida and Ned are waiting on turn 1, and Jo is yet to arrive.
test "a promise and its refusals are each answered with the prompt again, on the same turn"
    with scenarios {
  answers: List<Text> = [
    "That isn't a command. Type h for help.",
    "Nobody of that name is waiting.",
    "Nobody of that name is waiting.",
    "You promise to fetch Ida.",
    "You've already promised Ida.",
    "You've already promised Ida.",
  ]
  again = "\nYour move (u up, d down, w wait):\n"
  with_game(() => {
    output = transcript(1, "p\np Jo\np Bob\nPROMISE ida\np Ned\np Bob\n")
    expect output.contains("|{again}{answers.join(again)}{again}You clock off.")
    expect output.count("\nTurn ") == 1
    expect output.contains("\nYou         $0    $8    -$8       0")
  })
}

// With seed 1542, Otis sets out from floor 1 with Ivo in his plans.
test "a rival turns back on hearing of a promise" with scenarios {
  with_game(() => {
    output = transcript(1542, "p Ivo\nw\nw\n")
    otis = output.lines().filter(line => line.slice(13, 16) == "| [")
    expect otis.map(line => "{line[..1]}") == ["1", "2", "1"]
  })
}

test "the news names a car that was coming, and none that drove away or had no time"
    with scenarios {
  (seed, moves, line) = each(
    (79, "w\nd\nu\n", "Otis picked up Bea, Gus, Wes."),
    (162, "d\nd\nu\nu\nu\n", "Otis snatched Bo from Vera!"),
    (162, "d\nd\n", "Otis snatched Jun, Gia from under your nose!"),
    (51, "o\nd\nod\n", "Otis snatched Bo from under your nose!"),
    (127, "u\nod\n", "You snatched Gus from Vera!"),
    (40, "w\n".repeat(60), "Otis picked up Cal."),
    (20268, "5\n" + "w\n".repeat(59), "Otis snatched Raj, Gus, Bo from Vera!"),
  )
  with_game(() => { expect transcript(seed, moves).contains("\n{line}\n") })
}

test "a score of $100 leaves the score line in its columns" with scenarios {
  with_game(() => {
    output = transcript(12, "w\n".repeat(60))
    expect output.lines().last_where(line => line.ends_with("Waiting"))
      == "    You $0     Otis $101  Vera $84   Waiting"
  })
}

// Ending it

test "a rider who's held until the bell is delivered without asking" with scenarios {
  with_game(() => {
    output = transcript(1, "u\no\n" + "w\n".repeat(58))
    expect output.count("\nTurn ") == 60 and output.count("\nYour move") == 60
    (_, some(ending)) = output.cut_text("The bell rings!") else panic("the bell didn't ring")
    expect ending.contains("\nYou delivered Lev (+$4).\n") and not ending.contains("clock off")
  })
}

test "quitting and running out of input both still deliver the riders" with scenarios {
  with_game(() => {
    output = transcript(1, "u\no\nq\nd\n")
    expect output == transcript(1, "u\no\n")
    expect output.contains("\nYou         $4    $0     $4       1")
  })
}

// With seed 70, Liv is your only rider as you quit.
test "after you quit, you're paid for the riders who were aboard and nobody else" with scenarios {
  with_game(() => {
    output = transcript(70, each("o\nq\n", "o\n"))
    expect output.contains("\nYou         $4    $0     $4       1           0.0             0\n")
  })
}

test "on any turn, quitting or the end of the input winds your car down from there" with scenarios {
  (seed, turns) = each((1, 0), (1, 2), (2, 15), (3, 30), (4, 45), (5, 59))
  var shift = Shift.new(guests.stream(seed)), input = ""
  for _ in 0..turns {
    action = rivals.choose(shift.atrium, :you, :steady)
    input.add("{typed(action)}\n")
    shift.play(action)
  }

  while not shift.is_over() { shift.wind_down() }
  with_game(() => {
    output = transcript(seed, input + each("q\n", ""))
    expect output.ends_with("the rivals work on.\n\n{report.write(shift.atrium)}\n")
  })
}
