# Reviews

## 2027-01-07, of 7866d2b (trips)
**No bug found.**

### What was tried
- 20,000 shifts through the built program, on seeds 0 to 4,999, with an idle, a random, a greedy and
  an always-promising player. A separate model of the rules checked every prompt, refusal, line of
  news, picture and report, taking the rivals' moves from the output. That's 1.1 million turns, with
  78,000 trips (19,000 stopped by a rider), 49,000 promises (5,900 broken at the bell), 4,000 quits or
  ends of input, 382 ties and 146 early finishes. It found no difference. No turn took over 10 ms.
- The 24 cases in ticket.jsonl and turns.jsonl, which match exactly.
- Rivals who dither or idle, in 3,000 shifts. None turned around more than four times between two
  pickups or deliveries, and the two worst cases came of new guests and lost races.
- Odd lines (tabs, CRLF, NUL, a byte-order mark, a wide digit, no last newline, a name of millions
  of words), odd seeds and flags, a closed or unreadable input, a full disk, the program piped into
  itself, and a terminal with Ctrl-D.

### For the owner to decide
These are all as README.md or NOTES.md has them, but each can cost or surprise a player.
1. **Enter can work against your promise.** With seed 277, type `o`, `p Ida` and then 17 empty
   lines. On turn 4, two floors below Ida, Enter lets Kit off and takes on Bea, who's going to
   floor 1. The promise costs $17, and Ida tips $2. `ou let off only` was on offer, and would have
   left Bea. Should Enter choose that while a promise stands?
2. **A promise that can't be kept is accepted without a warning.** With seed 1, wait 59 times and
   type `p Pia`. It's turn 60 and she's three floors away, so it can only cost you $3.
3. **Quitting breaks a promise without saying so.** With seed 1, type `u`, `o`, an empty line and
   `p Jo`, and end the input. The only sign is $16 under Fees, which takes your score to -$12.
4. **A rider cuts a trip short,** which is the open question in NOTES.md. With seed 2, `6`, `od` and
   `1` stop on floor 4, with a message. Any lines that were typed ahead are then played from there.

One line of NOTES.md is out of date. It says that a rival who has set out keeps going "unless a guest
arrives or another car acts", but a promise turns them back too, as README.md implies. With seed 1542,
type `p Ivo`, `w` and `w`: Otis goes up a floor and comes back.

### What's called proved
README.md said that only illegal moves are refused, and that a mistyped command changes nothing. The
claims don't show that of the prompt. In a scratch copy, all 167 were still proved with a prompt that
quit on a mistyped command, ignored `w`, ignored a promise to a two-letter name, and refused every
trip downward. The program does none of those things. README.md now lists that part as only tested.

## 2027-01-07, of 59ed2f7 (a second look)
**No bug found.** The code is the same as in the review above, so this one looked where that didn't.

### What was tried
- The turns after quitting, which aren't printed. A scratch build printed them, and gave the same
  report as the real program in 10,000 shifts. In the 9,100 that ended by quitting (4,400 with riders
  aboard, 4,700 broken promises), the report was worked out again from the news, and it matched.
- Rules 14 and 16 of NOTES.md, against builds from before promises (86d874e) and before trips
  (cbafe06), in 10,000 random shifts each. Only the help and the report's new columns differed.
- The rivals' own moves, in 20,000 shifts with your car parked on each floor in turn. None lost a
  turn with a rider aboard, unless the other rival made a stop on that turn, as in a lost race. After
  2,700 turns on which only one empty rival moved and nobody arrived, that rival never turned back.
- The guests of 4,000 seeds, including negative and huge ones. No two seeds were alike, and the odds
  are as NOTES.md gives them. The seed printed by each of 300 random shifts replayed it.
- A player who waits for each prompt and types a byte at a time, on a terminal, a pipe and a
  non-blocking pipe, with a resize and a suspend at every prompt. Also 11 idle minutes at a prompt,
  Ctrl-C, moves read through a link, and near misses such as `d 3`, `3 o`, `6.` and an arrow key.

### For the owner to decide
The four points above still stand, and that line of NOTES.md is still out of date. These are new.
1. **Enter waits at the end of a trip, though the help says that it will "open when you're there".**
   With seed 5, type `6` and an empty line. The turn is spent, and Vera snatches Liv, who offers $15.
   With `o` in place of the empty line, Liv is yours. NOTES.md says that Enter waits in an empty car,
   but the help and README.md don't. Should Enter open there, or should the help say so?
2. **A rival can lose the shift by going after guests whom the other is sure to get.** With seed
   20268, type `5` and then wait 59 times. On turn 60 both rivals are on floor 2, and Otis has first
   pick. He takes the three guests who are going down. Vera takes nobody, though Ned and Gia offer $13
   to go up, and she loses by $3. It's rare: in only 5 of the 20,000 shifts did a rival leave a
   guest at their door on turn 60 whom they could have taken.
