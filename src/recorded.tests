// Whole shifts, as the program played them. They change with the guests that a seed draws and with
// how the rivals plan, so record them again only when one of those is meant to change.
import server/scenarios
import ./commands
import ./main { route, transcript, with_game }

// Give a route or news where that's what the shift is about.
data Recording {
  about: Text,
  seed: Int,
  moves: Text,          // all that's typed, apart from a last q
  route: Text? = none,  // what `route` finds in the output
  news: Text? = none,   // what `your_news` finds there
  ending: Text,         // the last lines that are printed
}

test "a seed and its moves give the recorded shift, whether you then quit or the input ends"
    with scenarios {
  recording = each(recordings)
  with_game(() => {
    output = transcript(recording.seed, recording.moves + each("q\n", ""))
    if recording.route is some(floors) { expect route(output) == floors }
    if recording.news is some(lines) { expect your_news(output) == lines }
    expect output.ends_with("\n{recording.ending}\n")
  })
}

// Returns the lines that tell what your car did, refuse a move, or tell of a promise or mark its
// guest.
fn your_news(output: Str) -> Text {
  openings = ["You ", "You've ", "You're ", "Promise ", "A rider ", "The shaft "]
  (turns, _) = output.replace(commands.help, "").cut_text("The shift is over.")
  turns.lines()
    .filter(line => openings.any(opening => line.starts_with(opening)) or line.has('*'))
    .filter(line => not line.starts_with("You clock off."))
    .join("\n")
}

// Every recorded shift goes in this table, in order of seed.
const recordings: List<Recording> = [
  Recording {
    about: "A seed may be negative, and commands may be spelled out in any case",
    seed: -7,
    moves: "DOWN\ndown\nd\nd\n?\nOpen Up\nup\nwait\nquit\n",
    route: "4?3?2?1???1?2?2?",
    news: """
      The shaft ends here.
      """,
    ending: """
      Otis       $85    $0    $85      21           7.0            30
      Vera       $62    $0    $62      13           4.3            31
      You         $0    $0     $0       0             -             -
      Left waiting: Ned (waited 10), Liv (waited 7).
      Otis wins.
      """,
  },
  Recording {
    about: "A rival takes the guest behind a promised one",
    seed: 0,
    moves: "p Lev\n\n",
    news: """
      You promise to fetch Lev.
      1 |          | [^ 7...] |          | Lev ^8 $4*  Liv ^5 $4
      Promise to Lev broken, for $6.
      """,
    ending: """
      Vera       $91    $0    $91      20           5.3            32
      Otis       $83    $0    $83      14           4.8            16
      You         $0    $6    -$6       0             -             -
      Left waiting: Raj (waited 17), Jo (waited 12).
      Vera wins.
      """,
  },
  Recording {
    about: "Enter keeps the promise in README.md",
    seed: 1,
    moves: "u\no\n\np Jo\n\n\n\n\n\n\n",
    news: """
      You picked up Lev.
      You promise to fetch Jo.
      You delivered Lev (+$4).
      4 |          | [^ 58..] |          | Jo ^5 $15*
      4 |          |          |          | Jo ^5 $15*
      4 | [  ....] |          |          | Jo ^5 $14*
      You picked up Jo.
      Promise to Jo kept, for $4.
      You delivered Jo (+$14).
      """,
    ending: """
      Otis       $89    $0    $89      19           5.0            17
      Vera       $69    $0    $69      14           5.4            13
      You        $18    $4    $14       2           2.0             3
      Left waiting: Pia (waited 4).
      Otis wins.
      """,
  },
  Recording {
    about: "A promise is refused for a wrong name, or while another stands",
    seed: 1,
    moves: "p\np Jo\np Bob\nPROMISE ida\np Ned\np Bob\nh\n\n\np Ned\n",
    news: """
      You promise to fetch Ida.
      You've already promised Ida.
      You've already promised Ida.
      3 | [  ....] |    :     |          | Ned ^5 $2   Ida ^8 $7*
      You picked up Ned, Ida.
      Promise to Ida kept, for $2.
      """,
    ending: """
      Vera       $88    $0    $88      17           6.6            27
      Otis       $72    $0    $72      16           5.7            23
      You         $9    $2     $7       2           1.0             1
      Left waiting: Pia (waited 4).
      Vera wins.
      """,
  },
  Recording {
    about: "Trips go from one end of the shaft to the other",
    seed: 1,
    moves: "8\n1\n2\n",
    route: "4?5678?7654321?2?",
    ending: """
      Vera       $82    $0    $82      17           5.1            13
      Otis       $78    $0    $78      18           8.1            25
      You         $0    $0     $0       0             -             -
      Left waiting: Pia (waited 4).
      Vera wins.
      """,
  },
  Recording {
    about: "Your own floor, and a number that isn't a floor, use no turn",
    seed: 1,
    moves: "4\n0\n9\n07\n12\nh\n 5 \n5\n",
    route: "4???????5??",
    ending: """
      Vera       $91    $0    $91      19           6.0            16
      Otis       $72    $0    $72      16           6.1            19
      You         $0    $0     $0       0             -             -
      Left waiting: Pia (waited 4).
      Vera wins.
      """,
  },
  Recording {
    about: "Help, a mistake and your own floor don't stop Enter from opening after a trip",
    seed: 1,
    moves: "5\nh\nx\n5\n\n",
    news: """
      You're already on floor 5.
      You picked up Lev.
      """,
    ending: """
      Otis      $102    $0   $102      20           5.3            18
      Vera       $69    $0    $69      14           5.4            13
      You         $4    $0     $4       1           1.0             1
      Left waiting: Pia (waited 4).
      Otis wins.
      """,
  },
  Recording {
    about: "Enter doesn't open once you've waited after a trip",
    seed: 1,
    moves: "5\nw\n\n4\np Kai\n\n\n\n",
    news: """
      You promise to fetch Kai.
      2 |          |          |          | Kai v1 $2*
      2 | [  ....] |          |          | Kai v1 $1*
      You picked up Kai.
      Promise to Kai kept, for $3.
      """,
    ending: """
      Otis       $77    $0    $77      17           7.8            24
      Vera       $75    $0    $75      15           5.8            18
      You         $1    $3    -$2       1           6.0             6
      Left waiting: Gia (waited 21), Eli (waited 8), Pia (waited 4).
      Otis wins.
      """,
  },
  Recording {
    about: "Quitting says what a broken promise cost",
    seed: 1,
    moves: "u\no\n\np Jo\n",
    ending: """
      You clock off. Your car finishes its stops, and the rivals work on.
      Promise to Jo broken, for $16.

      The shift is over. Waits are in turns.
      Operator  Tips  Fees  Score  Guests  Average wait  Longest wait
      Otis      $102    $0   $102      20           5.3            18
      Vera       $69    $0    $69      14           5.4            13
      You         $4   $16   -$12       1           1.0             1
      Left waiting: Pia (waited 4).
      Otis wins.
      """,
  },
  Recording {
    about: "The same eight moves are typed until the bell",
    seed: 1,
    moves: "u\no\n\n\nd\nd\nod\n\n".repeat(40),
    ending: """
      Vera       $78    $0    $78      16           4.9            10
      Otis       $73    $0    $73      14           4.2            13
      You        $25    $0    $25       5           5.2            19
      Left waiting: Pia (waited 4).
      Vera wins.
      """,
  },
  Recording {
    about: "The bell ends a trip as it comes to a rider's floor",
    seed: 1,
    moves: "u\no\n" + "w\n".repeat(57) + "8\n",
    route: "4?" + "5?".repeat(59) + "666",
    news: """
      You picked up Lev.
      You delivered Lev (+$4).
      """,
    ending: """
      Vera       $86    $0    $86      16           4.9            10
      Otis       $83    $0    $83      18           5.8            18
      You         $4    $0     $4       1           1.0             1
      Left waiting: Pia (waited 4).
      Vera wins.
      """,
  },
  Recording {
    about: "A promise that can't be kept is accepted, and the bell breaks it",
    seed: 1,
    moves: "w\n".repeat(59) + "p Pia\n\n",
    route: "4?".repeat(60) + "?33",
    news: """
      You promise to fetch Pia.
      Promise to Pia broken, for $3.
      """,
    ending: """
      Otis       $94    $0    $94      17           6.3            19
      Vera       $74    $0    $74      18           4.3            12
      You         $0    $3    -$3       0             -             -
      Left waiting: Pia (waited 4).
      Otis wins.
      """,
  },
  Recording {
    about: "Trips take two riders to their floors",
    seed: 2,
    moves: "6\nod\n4\n\n1\n\n",
    route: "4?56?6?54?4?321?1?",
    ending: """
      Otis       $78    $0    $78      18           2.9             9
      Vera       $74    $0    $74      14           5.3            18
      You        $13    $0    $13       2           2.0             2
      Left waiting: Tia (waited 9), Pia (waited 5).
      Otis wins.
      """,
  },
  Recording {
    about: "The same eight moves are typed until the bell",
    seed: 2,
    moves: "u\no\n\n\nd\nd\nod\n\n".repeat(40),
    ending: """
      Otis       $85    $0    $85      15           3.7            12
      Vera       $71    $0    $71      17           4.1            14
      You         $4    $0     $4       1           5.0             5
      Left waiting: Tia (waited 9), Liv (waited 6), Pia (waited 5).
      Otis wins.
      """,
  },
  Recording {
    about: "A trip that a rider has stopped is refused again, and Enter lets them off",
    seed: 2,
    moves: "6\nod\n1\n1\n\nw\n",
    route: "4?56?6?54??4?4?",
    news: """
      You snatched Nia, Eli from Vera!
      A rider wants this floor, so you have to open first.
      A rider wants this floor, so you have to open first.
      You delivered Eli (+$7).
      """,
    ending: """
      Otis       $78    $0    $78      18           2.9             9
      Vera       $74    $0    $74      14           5.3            18
      You        $13    $0    $13       2           2.0             2
      Left waiting: Tia (waited 9), Pia (waited 5).
      Otis wins.
      """,
  },
  Recording {
    about: "The same eight moves are typed until the bell",
    seed: 3,
    moves: "u\no\n\n\nd\nd\nod\n\n".repeat(40),
    ending: """
      Vera       $74    $0    $74      12           3.3            12
      Otis       $63    $0    $63      17           4.9            16
      You        $35    $0    $35       6           1.7             5
      Left waiting: Dev (waited 19).
      Vera wins.
      """,
  },
  Recording {
    about: "You let a rider off only, and leave a guest",
    seed: 5,
    moves: "od\n\nou\n",
    ending: """
      Vera       $90    $0    $90      18           7.2            28
      Otis       $73    $0    $73      16           4.3            12
      You         $3    $0     $3       1           0.0             0
      Left waiting: Ivo (waited 7).
      Vera wins.
      """,
  },
  Recording {
    about: "A trip goes to a promised guest",
    seed: 5,
    moves: "p Liv\n6\n\n3\no\n2\n\n",
    route: "4??56?6?543?3?2?2?",
    ending: """
      Vera       $79    $0    $79      15           5.7            28
      Otis       $67    $0    $67      15           3.8            11
      You        $18    $3    $15       3           3.7             6
      Left waiting: Dev (waited 9), Eli (waited 8), Ida (waited 4).
      Vera wins.
      """,
  },
  Recording {
    about: "A trip passes a promised guest, and quitting breaks the promise",
    seed: 5,
    moves: "p Liv\n8\n",
    route: "4??5678?",
    ending: """
      You clock off. Your car finishes its stops, and the rivals work on.
      Promise to Liv broken, for $19.

      The shift is over. Waits are in turns.
      Operator  Tips  Fees  Score  Guests  Average wait  Longest wait
      Otis       $85    $0    $85      19           5.0            14
      Vera       $80    $0    $80      16           5.3            22
      You         $0   $19   -$19       0             -             -
      Left waiting: Ivo (waited 7).
      Otis wins.
      """,
  },
  Recording {
    about: "Enter opens where a trip has just ended",
    seed: 5,
    moves: "6\n\n",
    news: """
      You snatched Liv from Vera!
      """,
    ending: """
      Otis       $85    $0    $85      20           4.7            15
      Vera       $69    $0    $69      15           6.5            27
      You        $15    $0    $15       1           2.0             2
      Every guest was delivered.
      Otis wins.
      """,
  },
  Recording {
    about: "The bell ends a trip",
    seed: 6,
    moves: "u\nu\nod\nd\nd\nd\nd\nod\nd\nou\nou\nu\nu\nou\nd\nd\nou\nu\nou\nu\nu\nu\nou\nu\n"
      + "u\nou\nu\nou\nd\nd\nd\nd\nod\n\n\n\nou\nou\n\n\n\nu\nu\nu\nou\nu\nou\nd\nd\nd\n"
      + "ou\nu\nou\nu\nu\nod\nd\n2\n",
    route: "4?5?6?6?5?4?3?2?2?1?1?1?2?3?3?2?1?1?2?2?3?4?5?5?6?7?7?8?8?7?6?5?4?4?3?2?1?1?1?2?3?"
      + "4?5?6?7?7?8?8?7?6?5?5?6?6?7?8?8?7?654322222",
    ending: """
      You        $75    $0    $75      13           2.7            12
      Vera       $51    $0    $51      10           2.9             7
      Otis       $39    $0    $39      12           3.9             9
      Left waiting: Mei (waited 4).
      You win!
      """,
  },
  Recording {
    about: "Quitting says what a broken promise cost, after trips and deliveries",
    seed: 18,
    moves: "5\no\n1\no\n2\np Ada\n\n",
    ending: """
      You clock off. Your car finishes its stops, and the rivals work on.
      Promise to Ada broken, for $4.

      The shift is over. Waits are in turns.
      Operator  Tips  Fees  Score  Guests  Average wait  Longest wait
      Otis       $79    $0    $79      16           3.3            15
      Vera       $67    $0    $67      16           8.6            28
      You        $22    $4    $18       4           2.3             3
      Every guest was delivered.
      Otis wins.
      """,
  },
  Recording {
    about: "Vera's average wait is 107 turns over 20 guests, and the half rounds up",
    seed: 18,
    moves: "",
    ending: """
      Vera       $94    $0    $94      20           5.4            12
      Otis       $75    $0    $75      15           5.2            20
      You         $0    $0     $0       0             -             -
      Left waiting: Max (waited 12).
      Vera wins.
      """,
  },
  Recording {
    about: "Enter opens at the end of a trip with a rider aboard",
    seed: 36,
    moves: "o\n2\n8\n\n",
    news: """
      You picked up Bo.
      You can't reverse while a rider still needs to go farther.
      You picked up Liv.
      """,
    ending: """
      Vera      $107    $0   $107      20           5.4            14
      Otis       $93    $0    $93      12           2.4             8
      You        $10    $0    $10       2           1.5             3
      Left waiting: Ivo (waited 14), Gus (waited 4).
      Vera wins.
      """,
  },
  Recording {
    about: "While a promise stands, Enter at the end of a trip drives a rider past a guest",
    seed: 36,
    moves: "o\np Mei\n2\n\n",
    route: "4?4??32?1?",
    news: """
      You picked up Bo.
      You promise to fetch Mei.
      5 |    :     |    :     |          | Mei v3 $15*
      5 |    :     |    :     |          | Mei v3 $14*
      5 |    :     |    :     |          | Mei v3 $14*
      Promise to Mei broken, for $18.
      """,
    ending: """
      Vera      $102    $0   $102      19           4.2            10
      Otis      $101    $0   $101      14           6.4            35
      You         $7   $18   -$11       1           0.0             0
      Left waiting: Ivo (waited 14), Gus (waited 4).
      Vera wins.
      """,
  },
  Recording {
    about: "You let a rider off, and take on the guest whom you could have left",
    seed: 38,
    moves: "od\n\no\n",
    ending: """
      Otis       $76    $0    $76      15           3.9            13
      Vera       $74    $0    $74      15           7.5            13
      You        $26    $0    $26       2           1.0             2
      Left waiting: Max (waited 18), Ivo (waited 11), Tia (waited 6), Wes (waited 6).
      Otis wins.
      """,
  },
  Recording {
    about: "The bell ends a trip, and breaks a promise",
    seed: 38,
    moves: "od\nd\nou\nu\nou\n\n\nd\nod\n\n\n\nu\nu\nu\nu\nu\nu\nu\nod\nod\nd\nod\nd\nd\nd\n"
      + "od\n\nod\nd\nd\nou\nou\nu\nou\nd\nou\nu\nu\nu\nu\nou\nu\nou\nou\nu\nod\nod\nd\n\n"
      + "\n\nd\nd\nd\nou\nu\np Max\n8\n",
    route: "4?4?3?3?4?4?4?4?3?3?2?1?1?2?3?4?5?6?7?8?8?8?7?7?6?5?4?4?3?3?2?1?1?1?2?2?1?1?2?3?4?"
      + "5?5?6?6?6?7?7?7?6?5?4?4?3?2?1?1?2??345555555",
    ending: """
      You        $83    $4    $79      14           1.1             7
      Otis       $70    $0    $70      12           2.7             6
      Vera       $53    $0    $53       8           4.4            12
      Left waiting: Max (waited 18), Ivo (waited 11).
      You win!
      """,
  },
  Recording {
    about: "You open too late for a guest, and quit with a rider aboard",
    seed: 51,
    moves: "o\nd\nod\n",
    ending: """
      Vera       $83    $0    $83      14           6.0            14
      Otis       $68    $0    $68      16           6.3            19
      You         $4    $0     $4       1           0.0             0
      Left waiting: Ned (waited 20), Tia (waited 15), Zoe (waited 14), Hal (waited 9), Raj (waited 8).
      Vera wins.
      """,
  },
  Recording {
    about: "The last guest's delivery ends a trip",
    seed: 68,
    moves: "u\nu\nod\nd\nou\nu\nu\nu\nod\nd\nd\nd\nd\n\nod\nd\nd\nou\nu\nu\nd\nd\nou\nu\nu\n"
      + "u\nu\nu\nou\nd\nod\nd\nd\nd\nd\nou\nu\nu\nu\nod\nd\nd\nou\nd\nou\nu\nou\nou\nu\n"
      + "ou\nu\nu\nou\n\n\nd\n1\n",
    route: "4?5?6?6?5?5?6?7?8?8?7?6?5?4?3?3?2?1?1?2?3?2?1?1?2?3?4?5?6?6?5?5?4?3?2?1?1?2?3?4?4?"
      + "3?2?2?1?1?2?2?2?3?3?4?5?5?6?6?5?43",
    ending: """
      Otis       $87    $0    $87      16           2.6             9
      Vera       $58    $0    $58      10           2.4             5
      You        $44    $0    $44      10           2.2             6
      Every guest was delivered.
      Otis wins.
      """,
  },
  Recording {
    about: "You quit with a rider aboard",
    seed: 70,
    moves: "o\n",
    ending: """
      Vera       $86    $0    $86      17           7.5            39
      Otis       $80    $0    $80      14           4.3            21
      You         $4    $0     $4       1           0.0             0
      Left waiting: Ivo (waited 55), Dot (waited 28), Uma (waited 7), Gus (waited 7).
      Vera wins.
      """,
  },
  Recording {
    about: "You drive away from a queue, and quit with an empty car",
    seed: 79,
    moves: "w\nd\nu\n",
    ending: """
      Otis       $91    $0    $91      18           4.8            36
      Vera       $52    $0    $52      17           7.3            19
      You         $0    $0     $0       0             -             -
      Left waiting: Cy (waited 14).
      Otis wins.
      """,
  },
  Recording {
    about: "You snatch a guest, and quit with them aboard",
    seed: 127,
    moves: "u\nod\n\n",
    ending: """
      Otis       $75    $0    $75      19           5.9            14
      Vera       $73    $0    $73      15           5.1            12
      You         $7    $0     $7       1           1.0             1
      Left waiting: Ida (waited 6).
      Otis wins.
      """,
  },
  Recording {
    about: "The bell breaks a promise, and its cost makes a tie",
    seed: 138,
    moves: "u\nu\nod\nd\nd\nd\nod\nd\nod\nd\nou\nu\nu\nu\nod\nd\nd\nd\nou\nu\nu\nu\nu\nu\nou\n"
      + "u\nou\nd\nd\nd\nod\nd\nou\nu\nu\nod\nd\nod\nd\nd\nd\nou\nu\nu\nu\nu\nu\nou\nu\nu\n"
      + "od\nd\nod\n\nod\n\n\n\np Tia\n\n\n",
    news: """
      You snatched Sam from Vera!
      You delivered Sam (+$5).
      You snatched Kit from Vera!
      You delivered Kit (+$1).
      You picked up Liv.
      You delivered Liv (+$3).
      You snatched Zoe from Otis!
      You delivered Zoe (+$7).
      You picked up Gus, Ivo.
      You delivered Ivo (+$13).
      You delivered Gus (+$5).
      You snatched Dev from Vera!
      You delivered Dev (+$4).
      You snatched Xin, Gia from Otis!
      You delivered Xin (+$3).
      You delivered Gia (+$3).
      You picked up Hal, Eve.
      You delivered Eve (+$13).
      You delivered Hal (+$3).
      You picked up Mei.
      You snatched Bo, Uma from Otis!
      You snatched Wes from Otis!
      You delivered Wes (+$6).
      You promise to fetch Tia.
      You delivered Uma (+$7).
      2 |          | [  ....] |          | Tia ^6 $5*
      Promise to Tia broken, for $7.
      You delivered Mei (+$1).
      You delivered Bo (+$3).
      """,
    ending: """
      You        $77    $7    $70      15           3.4            14
      Otis       $70    $0    $70      10           2.7             8
      Vera       $54    $0    $54       8           1.1             2
      Left waiting: Bea (waited 8), Tia (waited 5), Ada (waited 4).
      It's a tie: You and Otis.
      """,
  },
  Recording {
    about: "Otis snatches guests from you and from Vera",
    seed: 162,
    moves: "d\nd\nu\nu\nu\n",
    ending: """
      Vera       $99    $0    $99      13           2.2             6
      Otis       $73    $0    $73      20           5.2            15
      You         $0    $0     $0       0             -             -
      Left waiting: Cy (waited 47), Eli (waited 38), Raj (waited 34).
      Vera wins.
      """,
  },
  Recording {
    about: "Enter leaves a guest who's going away from the one you've promised",
    seed: 277,
    moves: "o\np Ida\n\n\n\n\n\n\n",
    news: """
      You picked up Kit.
      You promise to fetch Ida.
      8 |    :     |    :     |    :     | Ida v6 $7*
      8 |    :     |    :     | [  8...] | Ida v6 $6*
      You delivered Kit (+$14).
      8 |    :     |    :     | [  ....] | Ida v6 $6*
      8 |    :     |    :     |    :     | Ida v6 $6*
      8 | [  ....] |    :     |    :     | Ida v6 $5*
      You picked up Ida.
      Promise to Ida kept, for $6.
      """,
    ending: """
      Vera       $72    $0    $72      16           5.3            13
      Otis       $53    $0    $53      16           4.9            13
      You        $19    $6    $13       2           3.0             6
      Left waiting: Jun (waited 13), Ned (waited 12).
      Vera wins.
      """,
  },
  Recording {
    about: "A promised guest takes your last place, ahead of the queue",
    seed: 345,
    moves: "u\nod\n\np Hal\n\n",
    news: """
      You picked up Jun, Lev, Cal.
      You promise to fetch Hal.
      You picked up Hal.
      Promise to Hal kept, for $1.
      """,
    ending: """
      Otis       $49    $0    $49      15           5.9            28
      Vera       $45    $0    $45      17           5.0            15
      You        $19    $1    $18       4           0.8             1
      Every guest was delivered.
      Otis wins.
      """,
  },
  Recording {
    about: "A promise is kept on the turn that it's made",
    seed: 576,
    moves: "p Gus\no\n",
    news: """
      You promise to fetch Gus.
      You picked up Gus.
      Promise to Gus kept, for $1.
      """,
    ending: """
      Otis       $91    $0    $91      18           3.7            13
      Vera       $75    $0    $75      12           4.2            10
      You         $6    $1     $5       1           0.0             0
      Left waiting: Xin (waited 53), Eli (waited 6), Nia (waited 6), Oda (waited 4), Abe (waited 4).
      Otis wins.
      """,
  },
  Recording {
    about: "Two promises are kept, one after the other",
    seed: 602,
    moves: "p Bea\n\n\np Gia\n\n\n\n\n",
    news: """
      You promise to fetch Bea.
      5 | [  ....] |    :     |          | Gia v1 $4   Bea ^6 $5*
      You picked up Bea.
      Promise to Bea kept, for $2.
      You promise to fetch Gia.
      5 |          |    :     | [  ....] | Gia v1 $3*
      You delivered Bea (+$5).
      5 |          |    :     |    :     | Gia v1 $3*  Ida v1 $7
      5 | [  ....] |    :     | [  ....] | Gia v1 $3*  Ida v1 $7
      You picked up Gia, Ida.
      Promise to Gia kept, for $4.
      """,
    ending: """
      Vera       $88    $0    $88      17           5.4            17
      Otis       $67    $0    $67      15           7.9            31
      You        $15    $6     $9       3           2.3             5
      Left waiting: Max (waited 7).
      Vera wins.
      """,
  },
  Recording {
    about: "The input ends with two riders aboard",
    seed: 619,
    moves: "ou\n\n",
    ending: """
      Vera      $113    $0   $113      17           5.2            19
      Otis       $74    $0    $74      15           3.8            13
      You        $20    $0    $20       2           0.0             0
      Left waiting: Ada (waited 6), Xin (waited 4).
      Vera wins.
      """,
  },
  Recording {
    about: "Quitting breaks a promise on the turn that it's made",
    seed: 619,
    moves: "ou\n\np Ned\n",
    news: """
      You picked up Jun, Ivo.
      You promise to fetch Ned.
      Promise to Ned broken, for $5.
      """,
    ending: """
      Vera      $113    $0   $113      17           5.2            19
      Otis       $74    $0    $74      15           3.8            13
      You        $20    $5    $15       2           0.0             0
      Left waiting: Ada (waited 6), Xin (waited 4).
      Vera wins.
      """,
  },
  Recording {
    about: "A rival turns back on hearing of a promise",
    seed: 1542,
    moves: "p Ivo\nw\nw\n",
    news: """
      You promise to fetch Ivo.
      8 |    :     |    :     | [  ....] | Ivo v1 $3*
      8 |    :     |    :     |    :     | Ivo v1 $3*
      Promise to Ivo broken, for $6.
      """,
    ending: """
      Vera       $74    $0    $74      19           4.9            13
      Otis       $61    $0    $61      15           5.9            18
      You         $0    $6    -$6       0             -             -
      Left waiting: Cy (waited 12), Max (waited 12).
      Vera wins.
      """,
  },
  Recording {
    about: "A rival opens on turn 60 for guests whom the other gets",
    seed: 20268,
    moves: "5\n" + "w\n".repeat(59),
    ending: """
      Otis       $78    $0    $78      17           6.9            29
      Vera       $75    $0    $75      14           4.8            15
      You         $0    $0     $0       0             -             -
      Left waiting: Xin (waited 16), Max (waited 10), Ned (waited 9), Cal (waited 9), Gia (waited 6).
      Otis wins.
      """,
  },
]
