// These tests run the real main on a simulated machine.
import random
import server/scenarios { becomes_true, run_command, start_command }
import ./atrium { Action }
import ./rivals

pub fn with_game(scene: fn()) { scenarios.run(main, autostart: false, scene) }

// Plays a shift, checks that the program ends cleanly, and returns all that it printed.
pub fn transcript(seed: Int, input: Str) -> Text { output_of("--seed {seed}", input) }

fn output_of(arguments: Str, input: Str) -> Text {
  result = run_command(arguments, input: input)
  expect result.exit_code == 0 and result.stderr == ""
  result.stdout
}

// With seed 1, Lev is on the floor above the player, and wants the one above that.
test "the player can pick a guest up, deliver them and be paid" with scenarios {
  with_game(() => {
    output = transcript(1, "u\no\n\n\nq\n")
    expect output.contains("\nYou picked up Lev.\n")
    expect output.contains("\nYou delivered Lev (+$4).\n")
    expect output.contains("\nYou         $4    $0     $4       1           1.0             1\n")
  })
}

test "mistakes and help are answered, and cost no turn" with scenarios {
  with_game(() => {
    output = transcript(1, "u\no\nd\nxyzzy\nh\nu\nu\n")
    expect output.contains("\nYou can't reverse while a rider still needs to go farther.\n")
    expect output.contains("\nThat isn't a command. Type h for help.\n")
    expect output.contains("\nA rider wants this floor, so you have to open first.\n")
    expect output.count(commands.help) == 2
    expect output.count("\nTurn ") == 4
  })
}

test "quitting and running out of input both still deliver the riders" with scenarios {
  with_game(() => {
    output = transcript(1, "u\no\nq\nd\n")
    expect output == transcript(1, "u\no\n")
    expect output.contains("\nYou         $4    $0     $4       1")
  })
}

// With seed 70, Liv is your only rider as you quit.
test "after you quit, you're paid for the riders who were aboard and nobody else" with scenarios {
  with_game(() => {
    output = transcript(70, each("o\nq\n", "o\n"))
    expect output.contains("\nYou         $4    $0     $4       1           0.0             0\n")
  })
}

test "a rider who's held until the bell is delivered without asking" with scenarios {
  with_game(() => {
    output = transcript(1, "u\no\n" + "w\n".repeat(58))
    expect output.count("\nTurn ") == 60 and output.count("\nYour move") == 60
    (_, some(ending)) = output.cut_text("The bell rings!") else panic("the bell didn't ring")
    expect ending.contains("\nYou delivered Lev (+$4).\n") and not ending.contains("clock off")
  })
}

test "a random shift prints the seed that replays it" with scenarios {
  with_game(() => {
    first = output_of("", "u\no\n")
    seed = first.lines()[0].trim_prefix("Glass Elevator Rivals, seed ")
    expect output_of("--seed {seed}", "u\no\n") == first
  })
}

test "each turn is shown before the next line is read" with scenarios {
  with_game(() => {
    game = start_command("--seed 1")
    expect becomes_true(1s, () => game.stdout().ends_with("w wait):\n"))
    game.type_text("u\n")
    expect becomes_true(1s, () => game.stdout().contains("Turn 2 of 60"))
    game.type_text("q\n")
    expect game.wait_for_exit(1s) == 0
  })
}

test "a seed has to be a number" with scenarios {
  with_game(() => {
    result = run_command("--seed many")
    expect result.exit_code == 2 and result.stdout == ""
  })
}

test "a move off the end of the shaft is refused" with scenarios {
  with_game(() => {
    output = transcript(1, "d\nd\nd\nd\n")
    expect output.count("\nThe shaft ends here.\n") == 1 and output.count("\nTurn ") == 4
  })
}

test "seed 1 leads to the position in README.md" with scenarios {
  with_game(() => {
    position = """
      Otis picked up Ned, Ida.
      New: Jo on 4.
      Turn 4 of 60
          You $0     Otis $0    Vera $0    Waiting
      8 |    :     |    :     |    :     | Max v1 $3
      7 |    :     |    :     | [  ....] |
      6 | [  6...] |    :     |          |
      5 |          |    :     |          | Liv v3 $6
      4 |          |    :     |          | Jo ^5 $15
      3 |          | [^ 58..] |          |
      2 |          |          |          | Kai v1 $2
      1 |          |          |          |
      Your move (o open, w wait):
      """
    expect transcript(1, "u\no\n\n").contains(position)
  })
}

test "seed 1 leads to the promise in README.md" with scenarios {
  with_game(() => {
    output = transcript(1, "u\no\n\np Jo\n\n\n\n\n\n\n")
    expect output.contains("\nYou promise to fetch Jo.\n")
    expect output.contains("\n4 |          | [^ 58..] |          | Jo ^5 $15*\n")
    expect output.contains("\nYou picked up Jo.\nPromise to Jo kept, for $4.\n")
    expect output.contains("\nYou delivered Jo (+$14).\n")
  })
}

test "seed 2 leads to the trips in README.md" with scenarios {
  (floor, refusal) = each((4, ""), (1, "A rider wants this floor, so you have to open first.\n"))
  with_game(() => {
    output = transcript(2, "6\nod\n{floor}\n")
    expect output.contains("\nYou snatched Nia, Eli from Vera!\n")
    expect floors_and_prompts(output) == "4?56?6?54?"
    expect output.contains("|\n{refusal}Your move (o open, w wait):\nYou clock off.")
  })
}

test "the news names a car that was coming, and none that drove away or had no time"
    with scenarios {
  (seed, moves, line) = each(
    (79, "w\nd\nu\n", "Otis picked up Bea, Gus, Wes."),
    (162, "d\nd\nu\nu\nu\n", "Otis snatched Bo from Vera!"),
    (162, "d\nd\n", "Otis snatched Jun, Gia from under your nose!"),
    (51, "o\nd\nod\n", "Otis snatched Bo from under your nose!"),
    (127, "u\nod\n", "You snatched Gus from Vera!"),
    (40, "w\n".repeat(60), "Otis picked up Cal."),
  )
  with_game(() => { expect transcript(seed, moves).contains("\n{line}\n") })
}

test "you can let your last rider off and leave a guest, or open for them as before"
    with scenarios {
  (seed, moves, answer) = each(
    (5, "od\n\nou\n", "ou let off only, w wait):\n\nYou delivered Fay (+$3).\nVera picked up Liv."),
    (38, "od\n\no\n", "od let off only, w wait):\n\nYou delivered Bo (+$15).\nYou snatched Pia"),
  )
  with_game(() => { expect transcript(seed, moves).contains("(o open, {answer}") })
}

test "a score of $100 leaves the score line in its columns" with scenarios {
  with_game(() => {
    output = transcript(12, "w\n".repeat(60))
    expect output.lines().last_where(line => line.ends_with("Waiting"))
      == "    You $0     Otis $101  Vera $84   Waiting"
  })
}

// With seed 18, Vera's 20 guests wait 107 turns in all, which is 5.35 each.
test "an average wait of an exact half rounds up" with scenarios {
  results = """
    Vera       $94    $0    $94      20           5.4            12
    Otis       $75    $0    $75      15           5.2            20
    You         $0    $0     $0       0             -             -
    Left waiting: Max (waited 12).
    Vera wins.
    """
  with_game(() => { expect transcript(18, "q\n").ends_with("\n{results}\n") })
}

// With seed 1, Ida and Ned are waiting on turn 1, and Jo is yet to arrive.
test "a promise and its refusals are each answered with the prompt again, on the same turn"
    with scenarios {
  answers: List<Text> = [
    "That isn't a command. Type h for help.",
    "Nobody of that name is waiting.",
    "Nobody of that name is waiting.",
    "You promise to fetch Ida.",
    "You've already promised Ida.",
    "You've already promised Ida.",
  ]
  prompt = "\nYour move (u up, d down, w wait):\n"
  with_game(() => {
    output = transcript(1, "p\np Jo\np Bob\nPROMISE ida\np Ned\np Bob\n")
    expect output.contains("|{prompt}{answers.join(prompt)}{prompt}You clock off.")
    expect output.count("\nTurn ") == 1
    expect output.contains("\nYou         $0    $8    -$8       0")
  })
}

test "the help opens with what decides the winner" {
  expect commands.help.lines()[0]
    == "Beat Otis and Vera on tips less fees. All three cars act at once, each turn."
}

test "the help explains promises, after waiting" {
  expect commands.help.contains(
    [
      "  w        wait",
      "  p NAME   promise a guest (*), who then boards only your car. It costs",
      "           $1 a turn, and their tip too if you never come.",
      "  Enter ",
    ].join("\n")
  )
}

test "the help explains trips, after up and down" {
  expect commands.help.lines()[1..3] == [
    "  u, d     go up or down a floor",
    "  1 to 8   go to that floor, a floor a turn, with the doors shut",
  ]
}

fn without_prompts(output: Str) -> Text {
  output.lines().filter(line => not line.starts_with("Your move")).join("\n")
}

test "a trip prints what its moves would, and asks again only when it arrives" with scenarios {
  floor = each(1, 2, 3, 5, 6, 7, 8)
  moves = if floor > 4 { "u\n".repeat(floor - 4) } else { "d\n".repeat(4 - floor) }
  with_game(() => {
    output = transcript(1, "{floor}\n")
    expect without_prompts(output) == without_prompts(transcript(1, moves))
    expect output.count("\nYour move") == 2 and output.contains("w wait):\nYou clock off.")
  })
}

test "a trip is shown to its end before another line is read" with scenarios {
  with_game(() => {
    game = start_command("--seed 1")
    game.type_text("8\n")
    expect becomes_true(1s, () => game.stdout().ends_with("\nYour move (d down, w wait):\n"))
    expect game.stdout().count("\nTurn ") == 5
    game.type_text("q\n")
    expect game.wait_for_exit(1s) == 0
  })
}

test "your own floor uses no turn, even if a rider wants to get off there" with scenarios {
  (moves, floor, prompt) = each(
    ("", 4, "Your move (u up, d down, w wait):"),
    ("u\no\nu\n", 6, "Your move (o open, w wait):"),
  )
  with_game(() => {
    answer = "You're already on floor {floor}.\n{prompt}\n"
    expect transcript(1, "{moves}{floor}\n")
      == transcript(1, moves).replace("You clock off.", "{answer}You clock off.")
  })
}

// With seed 1, Lev boards on 5 and wants 6.
test "a trip that would reverse on a rider or leave their floor is refused, and uses no turn"
    with scenarios {
  (moves, floor, move) = each(("u\no\n", 1, "d"), ("u\no\nu\n", 8, "u"), ("u\no\nu\n", 1, "d"))
  with_game(() => {
    expect transcript(1, "{moves}{floor}\no\nw\n") == transcript(1, "{moves}{move}\no\nw\n")
  })
}

// With seed 2, Eli and Nia board on 6, and want 4 and 1.
test "a trip ends at a rider's floor, and doesn't start again once they're off" with scenarios {
  with_game(() => {
    output = transcript(2, "6\nod\n1\no\nw\n")
    stopped = "|\nA rider wants this floor, so you have to open first.\nYour move (o open, w wait):"
    expect output.contains("{stopped}\n\nYou delivered Eli (+$7).\n")
    expect output.replace(stopped, "|\nYour move (o open, w wait):")
      == transcript(2, "6\nod\n4\no\nw\n")
  })
}

test "the bell ends a trip, even one that a rider was about to stop" with scenarios {
  (moves, waits, floor, move) = each(("", 58, 8, "u\nu\n"), ("u\no\n", 57, 8, "u\n"))
  start = moves + "w\n".repeat(waits)
  with_game(() => {
    output = transcript(1, "{start}{floor}\n")
    expect without_prompts(output) == without_prompts(transcript(1, start + move))
    expect output.contains("\nThe bell rings!") and not output.contains("clock off")
  })
}

table typed(action: Action) -> Str {
  :move(:up)   => "u"
  :move(:down) => "d"
  :open(:up)   => "ou"
  :open(:down) => "od"
  :wait        => "w"
  :unload      => panic("no command unloads")
}

// The claims are about a Shift, so this ties them to the game that's really played.
test "the program plays the seed's guests and the typed moves, and shows every turn"
    with scenarios {
  seed = each(-1, 2)
  var shift = Shift.new(guests.stream(seed)), input = "", expected = ""
  var before = shift.atrium
  loop {
    for line in news.last_turn(before, shift.atrium) { expected.add("\n{line}") }
    expected.add("\n{shafts.draw(shift.atrium)}\n")
    if shift.is_over() { break }

    action = rivals.choose(shift.atrium, :you, :steady)
    if shift.atrium.turn <= 60 {
      expected.add("{commands.prompt(shift.atrium)}\n")
      input.add("{typed(action)}\n")
    }

    before = shift.atrium
    shift.play(action)
  }

  with_game(() => {
    expect output_of("--seed={seed}", input)
      == "Glass Elevator Rivals, seed {seed}\n{commands.help}\n{expected}\n{report.write(shift.atrium)}\n"
  })
}

test "on any turn, quitting or the end of the input winds your car down from there" with scenarios {
  (seed, turns) = each((1, 0), (1, 2), (2, 15), (3, 30), (4, 45), (5, 59))
  var shift = Shift.new(guests.stream(seed)), input = ""
  for _ in 0..turns {
    action = rivals.choose(shift.atrium, :you, :steady)
    input.add("{typed(action)}\n")
    shift.play(action)
  }

  while not shift.is_over() { shift.carry_on() }
  with_game(() => {
    output = transcript(seed, input + each("q\n", ""))
    expect output.ends_with("the rivals work on.\n\n{report.write(shift.atrium)}\n")
  })
}

// These were recorded from the program. They change with the guests that a seed draws and with how
// the rivals plan, so record them again only when one of those is meant to change.
const recorded_shifts: List<(Int, Text)> = [
  (
    1,
    """
      Vera       $78    $0    $78      16           4.9            10
      Otis       $73    $0    $73      14           4.2            13
      You        $25    $0    $25       5           5.2            19
      Left waiting: Pia (waited 4).
      """,
  ),
  (
    2,
    """
      Otis       $85    $0    $85      15           3.7            12
      Vera       $71    $0    $71      17           4.1            14
      You         $4    $0     $4       1           5.0             5
      Left waiting: Tia (waited 9), Liv (waited 6), Pia (waited 5).
      """,
  ),
  (
    3,
    """
      Vera       $74    $0    $74      12           3.3            12
      Otis       $63    $0    $63      17           4.9            16
      You        $35    $0    $35       6           1.7             5
      Left waiting: Dev (waited 19).
      """,
  ),
]

test "a seed and its moves give the shift that was recorded" with scenarios {
  (seed, results) = each(recorded_shifts)
  with_game(() => {
    moves = "u\no\n\n\nd\nd\nod\n\n".repeat(40)
    expect transcript(seed, moves).contains(results)
  })
}

// Each of these ends early, by quitting or by running out of input, and most with riders aboard.
const shifts_cut_short: List<(Int, Text, Text)> = [
  (
    70,
    "o\nq\n",
    """
      Vera       $86    $0    $86      17           7.5            39
      Otis       $80    $0    $80      14           4.3            21
      You         $4    $0     $4       1           0.0             0
      Left waiting: Ivo (waited 55), Dot (waited 28), Uma (waited 7), Gus (waited 7).
      Vera wins.
      """,
  ),
  (
    619,
    "ou\n\n",
    """
      Vera      $113    $0   $113      17           5.2            19
      Otis       $74    $0    $74      15           3.8            13
      You        $20    $0    $20       2           0.0             0
      Left waiting: Ada (waited 6), Xin (waited 4).
      Vera wins.
      """,
  ),
  (
    51,
    "o\nd\nod\nq\n",
    """
      Vera       $83    $0    $83      14           6.0            14
      Otis       $68    $0    $68      16           6.3            19
      You         $4    $0     $4       1           0.0             0
      Left waiting: Ned (waited 20), Tia (waited 15), Zoe (waited 14), Hal (waited 9), Raj (waited 8).
      Vera wins.
      """,
  ),
  (
    127,
    "u\nod\n\nq\n",
    """
      Otis       $75    $0    $75      19           5.9            14
      Vera       $73    $0    $73      15           5.1            12
      You         $7    $0     $7       1           1.0             1
      Left waiting: Ida (waited 6).
      Otis wins.
      """,
  ),
  (
    79,
    "w\nd\nu\nq\n",
    """
      Otis       $91    $0    $91      18           4.8            36
      Vera       $52    $0    $52      17           7.3            19
      You         $0    $0     $0       0             -             -
      Left waiting: Cy (waited 14).
      Otis wins.
      """,
  ),
  (
    162,
    "d\nd\nu\nu\nu\nq\n",
    """
      Vera       $99    $0    $99      13           2.2             6
      Otis       $73    $0    $73      20           5.2            15
      You         $0    $0     $0       0             -             -
      Left waiting: Cy (waited 47), Eli (waited 38), Raj (waited 34).
      Vera wins.
      """,
  ),
  (
    5,
    "od\n\nou\nq\n",
    """
      Vera       $90    $0    $90      18           7.2            28
      Otis       $73    $0    $73      16           4.3            12
      You         $3    $0     $3       1           0.0             0
      Left waiting: Ivo (waited 7).
      Vera wins.
      """,
  ),
  (
    38,
    "od\n\no\nq\n",
    """
      Otis       $76    $0    $76      15           3.9            13
      Vera       $74    $0    $74      15           7.5            13
      You        $26    $0    $26       2           1.0             2
      Left waiting: Max (waited 18), Ivo (waited 11), Tia (waited 6), Wes (waited 6).
      Otis wins.
      """,
  ),
]

test "the rivals finish a shift that's cut short, with the guests whom your car leaves"
    with scenarios {
  (seed, moves, results) = each(shifts_cut_short)
  with_game(() => { expect transcript(seed, moves).ends_with("\n{results}\n") })
}

// Each shift has the lines that tell of a promise or mark its guest, and then its results.
const shifts_with_promises: List<(Int, Text, Text, Text)> = [
  (
    1,
    "u\no\n\np Jo\n\n\n\n\n\n\nq\n",
    """
      You promise to fetch Jo.
      4 |          | [^ 58..] |          | Jo ^5 $15*
      4 |          |          |          | Jo ^5 $15*
      4 | [  ....] |          |          | Jo ^5 $14*
      Promise to Jo kept, for $4.
      """,
    """
      Otis       $89    $0    $89      19           5.0            17
      Vera       $69    $0    $69      14           5.4            13
      You        $18    $4    $14       2           2.0             3
      Left waiting: Pia (waited 4).
      Otis wins.
      """,
  ),
  (
    1,
    "p\np Jo\np Bob\nPROMISE ida\np Ned\np Bob\nh\n\n\np Ned\nq\n",
    """
      You promise to fetch Ida.
      You've already promised Ida.
      You've already promised Ida.
      3 | [  ....] |    :     |          | Ned ^5 $2   Ida ^8 $7*
      Promise to Ida kept, for $2.
      """,
    """
      Vera       $88    $0    $88      17           6.6            27
      Otis       $72    $0    $72      16           5.7            23
      You         $9    $2     $7       2           1.0             1
      Left waiting: Pia (waited 4).
      Vera wins.
      """,
  ),
  (
    0,
    "p Lev\n\n",
    """
      You promise to fetch Lev.
      1 |          | [^ 7...] |          | Lev ^8 $4*  Liv ^5 $4
      Promise to Lev broken, for $6.
      """,
    """
      Vera       $91    $0    $91      20           5.3            32
      Otis       $83    $0    $83      14           4.8            16
      You         $0    $6    -$6       0             -             -
      Left waiting: Raj (waited 17), Jo (waited 12).
      Vera wins.
      """,
  ),
  (
    576,
    "p Gus\no\nq\n",
    """
      You promise to fetch Gus.
      Promise to Gus kept, for $1.
      """,
    """
      Otis       $91    $0    $91      18           3.7            13
      Vera       $75    $0    $75      12           4.2            10
      You         $6    $1     $5       1           0.0             0
      Left waiting: Xin (waited 53), Eli (waited 6), Nia (waited 6), Oda (waited 4), Abe (waited 4).
      Otis wins.
      """,
  ),
  (
    345,
    "u\nod\n\np Hal\n\nq\n",
    """
      You promise to fetch Hal.
      Promise to Hal kept, for $1.
      """,
    """
      Otis       $49    $0    $49      15           5.9            28
      Vera       $45    $0    $45      17           5.0            15
      You        $19    $1    $18       4           0.8             1
      Every guest was delivered.
      Otis wins.
      """,
  ),
  (
    602,
    "p Bea\n\n\np Gia\n\n\n\n\nq\n",
    """
      You promise to fetch Bea.
      5 | [  ....] |    :     |          | Gia v1 $4   Bea ^6 $5*
      Promise to Bea kept, for $2.
      You promise to fetch Gia.
      5 |          |    :     | [  ....] | Gia v1 $3*
      5 |          |    :     |    :     | Gia v1 $3*  Ida v1 $7
      5 | [  ....] |    :     | [  ....] | Gia v1 $3*  Ida v1 $7
      Promise to Gia kept, for $4.
      """,
    """
      Vera       $88    $0    $88      17           5.4            17
      Otis       $67    $0    $67      15           7.9            31
      You        $15    $6     $9       3           2.3             5
      Left waiting: Max (waited 7).
      Vera wins.
      """,
  ),
  (
    619,
    "ou\n\np Ned\nq\n",
    """
      You promise to fetch Ned.
      Promise to Ned broken, for $5.
      """,
    """
      Vera      $113    $0   $113      17           5.2            19
      Otis       $74    $0    $74      15           3.8            13
      You        $20    $5    $15       2           0.0             0
      Left waiting: Ada (waited 6), Xin (waited 4).
      Vera wins.
      """,
  ),
  (
    138,
    "u\nu\nod\nd\nd\nd\nod\nd\nod\nd\nou\nu\nu\nu\nod\nd\nd\nd\nou\nu\nu\nu\nu\nu\n"
      + "ou\nu\nou\nd\nd\nd\nod\nd\nou\nu\nu\nod\nd\nod\nd\nd\nd\nou\nu\nu\nu\nu\nu\nou\n"
      + "u\nu\nod\nd\nod\n\nod\n\n\n\np Tia\n\n\n",
    """
      You promise to fetch Tia.
      2 |          | [  ....] |          | Tia ^6 $5*
      Promise to Tia broken, for $7.
      """,
    """
      You        $77    $7    $70      15           3.4            14
      Otis       $70    $0    $70      10           2.7             8
      Vera       $54    $0    $54       8           1.1             2
      Left waiting: Bea (waited 8), Tia (waited 5), Ada (waited 4).
      It's a tie: You and Otis.
      """,
  ),
]

test "promises are kept, broken by quitting and broken by the bell, as the owner recorded"
    with scenarios {
  (seed, moves, told, results) = each(shifts_with_promises)
  with_game(() => {
    output = transcript(seed, moves).replace(commands.help, "")
    expect output.lines().filter(line => line.contains("romise") or line.has('*')) == told.lines()
    expect output.ends_with("\n{results}\n")
  })
}

// Returns the floor that your car is on in each picture, with a question mark for each prompt.
fn floors_and_prompts(output: Str) -> Text {
  var seen = ""
  for line in output.lines() {
    if line.starts_with("Your move") { seen.add("?") }
    (floor, some(cars)) = line.cut_text(" | ") else continue
    if cars.starts_with("[") { seen.add(floor) }
  }

  seen
}

// Each shift has its floors and prompts, and then its results. The last three end on a trip: two at
// the bell, and one as the last guest is delivered.
const shifts_with_trips: List<(Int, Text, Text, Text)> = [
  (
    1,
    "8\n1\n2\nq\n",
    "4?5678?7654321?2?",
    """
      Vera       $82    $0    $82      17           5.1            13
      Otis       $78    $0    $78      18           8.1            25
      You         $0    $0     $0       0             -             -
      Left waiting: Pia (waited 4).
      Vera wins.
      """,
  ),
  (
    1,
    "4\n0\n9\n07\n12\nh\n 5 \n5\nq\n",
    "4???????5??",
    """
      Vera       $91    $0    $91      19           6.0            16
      Otis       $72    $0    $72      16           6.1            19
      You         $0    $0     $0       0             -             -
      Left waiting: Pia (waited 4).
      Vera wins.
      """,
  ),
  (
    2,
    "6\nod\n4\n\n1\n\nq\n",
    "4?56?6?54?4?321?1?",
    """
      Otis       $78    $0    $78      18           2.9             9
      Vera       $74    $0    $74      14           5.3            18
      You        $13    $0    $13       2           2.0             2
      Left waiting: Tia (waited 9), Pia (waited 5).
      Otis wins.
      """,
  ),
  (
    5,
    "p Liv\n6\n\n3\no\n2\n\nq\n",
    "4??56?6?543?3?2?2?",
    """
      Vera       $79    $0    $79      15           5.7            28
      Otis       $67    $0    $67      15           3.8            11
      You        $18    $3    $15       3           3.7             6
      Left waiting: Dev (waited 9), Eli (waited 8), Ida (waited 4).
      Vera wins.
      """,
  ),
  (
    5,
    "p Liv\n8\n",
    "4??5678?",
    """
      Otis       $85    $0    $85      19           5.0            14
      Vera       $80    $0    $80      16           5.3            22
      You         $0   $19   -$19       0             -             -
      Left waiting: Ivo (waited 7).
      Otis wins.
      """,
  ),
  (
    38,
    "od\nd\nou\nu\nou\n\n\nd\nod\n\n\n\nu\nu\nu\nu\nu\nu\nu\nod\nod\nd\nod\nd\nd\n"
      + "d\nod\n\nod\nd\nd\nou\nou\nu\nou\nd\nou\nu\nu\nu\nu\nou\nu\nou\nou\nu\nod\nod\n"
      + "d\n\n\n\nd\nd\nd\nou\nu\np Max\n8\n",
    "4?4?3?3?4?4?4?4?3?3?2?1?1?2?3?4?5?6?7?8?8?8?7?7?6?5?4?4?3?3?2?1?1?1?2?2?1?1?2"
      + "?3?4?5?5?6?6?6?7?7?7?6?5?4?4?3?2?1?1?2??345555555",
    """
      You        $83    $4    $79      14           1.1             7
      Otis       $70    $0    $70      12           2.7             6
      Vera       $53    $0    $53       8           4.4            12
      Left waiting: Max (waited 18), Ivo (waited 11).
      You win!
      """,
  ),
  (
    6,
    "u\nu\nod\nd\nd\nd\nd\nod\nd\nou\nou\nu\nu\nou\nd\nd\nou\nu\nou\nu\nu\nu\nou\n"
      + "u\nu\nou\nu\nou\nd\nd\nd\nd\nod\n\n\n\nou\nou\n\n\n\nu\nu\nu\nou\nu\nou\nd\nd\n"
      + "d\nou\nu\nou\nu\nu\nod\nd\n2\n",
    "4?5?6?6?5?4?3?2?2?1?1?1?2?3?3?2?1?1?2?2?3?4?5?5?6?7?7?8?8?7?6?5?4?4?3?2?1?1?1"
      + "?2?3?4?5?6?7?7?8?8?7?6?5?5?6?6?7?8?8?7?654322222",
    """
      You        $75    $0    $75      13           2.7            12
      Vera       $51    $0    $51      10           2.9             7
      Otis       $39    $0    $39      12           3.9             9
      Left waiting: Mei (waited 4).
      You win!
      """,
  ),
  (
    68,
    "u\nu\nod\nd\nou\nu\nu\nu\nod\nd\nd\nd\nd\n\nod\nd\nd\nou\nu\nu\nd\nd\nou\nu\n"
      + "u\nu\nu\nu\nou\nd\nod\nd\nd\nd\nd\nou\nu\nu\nu\nod\nd\nd\nou\nd\nou\nu\nou\nou\n"
      + "u\nou\nu\nu\nou\n\n\nd\n1\n",
    "4?5?6?6?5?5?6?7?8?8?7?6?5?4?3?3?2?1?1?2?3?2?1?1?2?3?4?5?6?6?5?5?4?3?2?1?1?2?3"
      + "?4?4?3?2?2?1?1?2?2?2?3?3?4?5?5?6?6?5?43",
    """
      Otis       $87    $0    $87      16           2.6             9
      Vera       $58    $0    $58      10           2.4             5
      You        $44    $0    $44      10           2.2             6
      Every guest was delivered.
      Otis wins.
      """,
  ),
]

test "trips go where they're sent, until they arrive or the shift ends, as the owner recorded"
    with scenarios {
  (seed, moves, seen, results) = each(shifts_with_trips)
  with_game(() => {
    output = transcript(seed, moves)
    expect floors_and_prompts(output) == seen
    expect output.ends_with("\n{results}\n")
  })
}

// Returns the lines that tell what your car did, or what became of a move or a promise.
fn your_news(output: Str) -> Text {
  (turns, _) = output.replace(commands.help, "").cut_text("You clock off.")
  turns.lines().filter(line => line.starts_with("You ") or line.starts_with("Promise ")).join("\n")
}

// Each shift has your news, and then its results.
const shifts_with_enter: List<(Int, Text, Text, Text)> = [
  (
    5,
    "6\n\nq\n",
    """
      You snatched Liv from Vera!
      """,
    """
      Otis       $85    $0    $85      20           4.7            15
      Vera       $69    $0    $69      15           6.5            27
      You        $15    $0    $15       1           2.0             2
      Every guest was delivered.
      Otis wins.
      """,
  ),
  (
    1,
    "5\nh\nx\n5\n\nq\n",
    """
      You picked up Lev.
      """,
    """
      Otis      $102    $0   $102      20           5.3            18
      Vera       $69    $0    $69      14           5.4            13
      You         $4    $0     $4       1           1.0             1
      Left waiting: Pia (waited 4).
      Otis wins.
      """,
  ),
  (
    36,
    "o\n2\n8\n\nq\n",
    """
      You picked up Bo.
      You can't reverse while a rider still needs to go farther.
      You picked up Liv.
      """,
    """
      Vera      $107    $0   $107      20           5.4            14
      Otis       $93    $0    $93      12           2.4             8
      You        $10    $0    $10       2           1.5             3
      Left waiting: Ivo (waited 14), Gus (waited 4).
      Vera wins.
      """,
  ),
  (
    1,
    "5\nw\n\n4\np Kai\n\n\n\nq\n",
    """
      You promise to fetch Kai.
      You picked up Kai.
      Promise to Kai kept, for $3.
      """,
    """
      Otis       $77    $0    $77      17           7.8            24
      Vera       $75    $0    $75      15           5.8            18
      You         $1    $3    -$2       1           6.0             6
      Left waiting: Gia (waited 21), Eli (waited 8), Pia (waited 4).
      Otis wins.
      """,
  ),
]

test "Enter opens where a trip has just ended, and not later, as the owner recorded"
    with scenarios {
  (seed, moves, told, results) = each(shifts_with_enter)
  with_game(() => {
    output = transcript(seed, moves)
    expect your_news(output) == told
    expect output.ends_with("\n{results}\n")
  })
}

// With seed 277, Kit gets off on 6, where Bea is going down, and Ida is waiting on 8.
test "Enter leaves a guest who's going away from the one you've promised, as the owner recorded"
    with scenarios {
  told = """
    You picked up Kit.
    You promise to fetch Ida.
    You delivered Kit (+$14).
    You picked up Ida.
    Promise to Ida kept, for $6.
    """
  results = """
    Vera       $72    $0    $72      16           5.3            13
    Otis       $53    $0    $53      16           4.9            13
    You        $19    $6    $13       2           3.0             6
    Left waiting: Jun (waited 13), Ned (waited 12).
    Vera wins.
    """
  with_game(() => {
    output = transcript(277, "o\np Ida\n\n\n\n\n\n\nq\n")
    expect your_news(output) == told and output.ends_with("\n{results}\n")
  })
}

// Each shift has a promise standing after its moves, and then all that's printed once you clock
// off.
const shifts_given_up: List<(Int, Text, Text)> = [
  (
    1,
    "u\no\n\np Jo\n",
    """
      Promise to Jo broken, for $16.

      The shift is over. Waits are in turns.
      Operator  Tips  Fees  Score  Guests  Average wait  Longest wait
      Otis      $102    $0   $102      20           5.3            18
      Vera       $69    $0    $69      14           5.4            13
      You         $4   $16   -$12       1           1.0             1
      Left waiting: Pia (waited 4).
      Otis wins.
      """,
  ),
  (
    18,
    "5\no\n1\no\n2\np Ada\n\n",
    """
      Promise to Ada broken, for $4.

      The shift is over. Waits are in turns.
      Operator  Tips  Fees  Score  Guests  Average wait  Longest wait
      Otis       $79    $0    $79      16           3.3            15
      Vera       $67    $0    $67      16           8.6            28
      You        $22    $4    $18       4           2.3             3
      Every guest was delivered.
      Otis wins.
      """,
  ),
  (
    5,
    "p Liv\n8\n",
    """
      Promise to Liv broken, for $19.

      The shift is over. Waits are in turns.
      Operator  Tips  Fees  Score  Guests  Average wait  Longest wait
      Otis       $85    $0    $85      19           5.0            14
      Vera       $80    $0    $80      16           5.3            22
      You         $0   $19   -$19       0             -             -
      Left waiting: Ivo (waited 7).
      Otis wins.
      """,
  ),
]

test "quitting or the end of the input says what the broken promise cost, as the owner recorded"
    with scenarios {
  (seed, moves, ending) = each(shifts_given_up)
  with_game(() => {
    expect transcript(seed, moves + each("q\n", "")).ends_with(
      "\nYou clock off. Your car finishes its stops, and the rivals work on.\n{ending}\n"
    )
  })
}

// The same shift, typed with floors and Enter, and with each of those spelled out as plain moves.
type TwoWays {
  with_floors: Text = "",
  spelled_out: Text = "",
  prompts: Int = 0,
  cut_short: Int = 0,
  opened_on_arrival: Int = 0,
}

// Plays at random, and judges for itself where a rider stops a trip, and where Enter opens at the
// end of one.
fn random_trips(seed: Int) -> TwoWays {
  var shift = Shift.new(guests.stream(seed)), rng = random.new(seed), input = TwoWays {}
  var arrived_on: Int? = none  // This is the turn that began with a trip at its floor.
  while shift.atrium.turn <= 60 and not shift.is_over() {
    input.prompts += 1
    newest = shift.atrium.fares.last_where(fare => fare.status is :waiting)
    if rng.below(3) > 0 {
      anyone = shift.atrium.fares[rng.below(shift.atrium.fares.size)].guest.name
      name = if rng.below(4) == 0 { anyone } else { newest?.guest.name else anyone }
      line = ["p {name}", "", "", "", "", "o", "u", "d", "w", "h", "x"][rng.below(11)]
      opens = line == ""
        and arrived_on == shift.atrium.turn
        and shift.atrium.promise is none
        and commands.prompt(shift.atrium).contains(" open")
      if opens { input.opened_on_arrival += 1 }

      input.with_floors.add("{line}\n")
      command = commands.parse(if opens { "o" } else { line }, shift.atrium)
      if command is some(:play(action)) {
        input.spelled_out.add("{if line == "" { typed(action) } else { line }}\n")
        shift.play(action) catch _ {}
      } else {
        input.spelled_out.add("{line}\n")
        if command is some(:promise(_)) {
          _ = shift.make_promise(name) catch _ {}
        }
      }

      continue
    }

    // An empty car goes for the newest guest, so that plenty of trips have riders.
    wanted = if shift.atrium.load(:you) == 0 { newest?.guest.from } else { none }
    floor = wanted else rng.between(1, 8)
    input.with_floors.add("{floor}\n")
    start = shift.atrium.turn
    while shift.atrium.floor(:you) != floor and shift.atrium.turn <= 60 and not shift.is_over() {
      here = shift.atrium.floor(:you)
      action = Action.move(if floor > here { :up } else { :down })
      input.spelled_out.add("{typed(action)}\n")
      stops = shift.atrium.fares.filter(fare => fare.rides(:you)).map(fare => fare.guest.to)
      if stops.any(stop => (stop - here) * (floor - here) <= 0) {
        if shift.atrium.turn > start { input.cut_short += 1 }
        break
      }

      shift.play(action)
      if shift.atrium.floor(:you) == floor { arrived_on = shift.atrium.turn }
    }
  }

  input
}

test "in random play, a trip plays the turns that u or d would, and Enter opens where one arrives"
    with scenarios {
  with_game(() => {
    var cut_short = 0, opened_on_arrival = 0
    for seed in 0..24 {
      input = random_trips(seed)
      output = transcript(seed, input.with_floors)
      expect without_prompts(output).lines().filter(line => not line.contains("already on floor"))
        == without_prompts(transcript(seed, input.spelled_out)).lines()
      expect output.count("\nYour move") == input.prompts
      cut_short += input.cut_short
      opened_on_arrival += input.opened_on_arrival
    }

    expect cut_short >= 5 and opened_on_arrival >= 20
  })
}

// Checks from the output alone that each promise is followed by one line about its end, and that
// their costs add up to your fees in the report. Returns those lines.
fn promise_ends(output: Str) -> List<Text> {
  var ends = List<Text>(), standing: Text? = none, total = 0
  for line in output.lines() {
    if line.strip_prefix("You promise to fetch ") is some(name) {
      expect standing is none
      standing = copy name.trim_suffix(".")
    } else if line.words().list() is ["Promise", "to", name, "kept," | "broken,", "for", cost] {
      expect standing == some(copy name)
      standing = none
      total += cost.trim_prefix("$").trim_suffix(".").to_int() else panic("not an amount")
      ends.push(copy line)
    }
  }

  row = output.lines().last_where(line => line.starts_with("You  ")) else panic("no report")
  expect standing is none and row.words().get(2) == "${total}"
  ends
}

// The input ends after each line in turn, so it also does just after a promise is made or kept.
test "however random play ends, each promise's end is told once, and their costs are your fees"
    with scenarios {
  set_time_limit(120s)
  with_game(() => {
    var kept = 0, given_up = 0, too_late = 0
    for seed in 0..3 {
      var input = ""
      for line in random_trips(seed).with_floors.lines() {
        input.add("{line}\n")
        output = transcript(seed, input)
        for end in promise_ends(output) {
          if end.contains(" kept, ") {
            kept += 1
          } else if output.contains("the rivals work on.\n{end}\n") {
            given_up += 1
          } else {
            expect output.contains("\nThe bell rings!")
            too_late += 1
          }
        }
      }
    }

    expect kept > 0 and given_up > 0 and too_late > 0
  })
}
