# Notes

## Open questions
None.

## Rules that must always hold
1. Every guest is yet to arrive, waiting, riding one car or delivered, and goes through those in that order. Nobody is lost or turns up twice.
2. No rider is ever carried away from their floor. A car can't reverse on a rider, or leave a rider's floor with them still aboard.
3. Rivals plan only around guests who have already appeared.
4. Rivals obey the same rules as you do, and no car ever holds more than four.
5. All three cars act at once. Every move that's chosen is carried out, and no rival's move depends on your move or your promise of the same turn.
6. You always have a legal move. Enter and every move that the prompt offers are legal, and a move that's refused costs you nothing.
7. "Let off only" never takes a guest on.
8. When a trip has just reached the floor that you typed, no promise stands and the prompt offers to open, Enter does what `o` does.
9. When Enter lets your last riders off and your promised guest is on another floor, it takes on nobody who's going away from that floor.
10. Each turn of a trip is a whole turn: the rivals move, guests arrive, tips drop and fees run, as on any other.
11. A tip is paid once, to the operator who delivered the guest, and it's what the guest was offering when they boarded.
12. While your promise stands, its guest boards no other car. Every promise ends just once, kept or broken, and you pay exactly its fees. Its end is announced just once, with its cost, and those costs add up to your fees in the report.
13. Once you've quit, nobody boards your car, and every rider who was aboard is still delivered and pays you.
14. A shift always ends, at most 11 turns after the bell. It never ends with a rider aboard, or before the bell with a guest still to be delivered.
15. An average wait is the true average, to the nearest tenth, with halves rounded up.
16. The same seed and the same moves give the same shift.

## Other rules
- Half of all guests start or end on floor 1. One guest in six is a big tipper, who offers $11 to $15, however far they're going.
- You start on floor 4, Otis on 1 and Vera on 8.
- Waiting, or opening for nobody, is always allowed and uses the turn.
- Commands may be spelled out (`up`, `open down`), in any case.
- A floor is a single digit, with any spaces or tabs around it. So `0`, `9`, `07`, `12`, `+5` and `1 2` aren't commands.
- A trip that a rider stops prints the refusal that `u` or `d` would get there, and then the prompt. If the bell rings as the car reaches that rider's floor, neither is printed.
- Your own floor gets `You're already on floor 4.`, even if a rider wants to get off there.
- `p` or `promise` needs a space before the name, and all the rest of the line is the name. So `pjo` and `promise` aren't commands, and `p Jo Max` names nobody.
- While a promise stands, another is refused with `You've already promised Jo.`, whatever the name. Otherwise a name that's unknown, yet to arrive, riding or delivered gets `Nobody of that name is waiting.`
- A promise that can't be kept is accepted, like any other poor move.
- A promise stands all through the turn on which you quit, so no rival can take the guest on that turn.
- The turns after you quit aren't printed. The news of a broken promise comes straight after the line that begins `You clock off.` The report follows, and the exit code is 0.
- On any other turn, the news of a promise's end comes after your other news and before Otis's.
- A wait runs from arriving to boarding, or to the bell for a guest who's left waiting.
- In the score line, each name and "Waiting" starts in the same column whatever the scores.
- A pickup is called a snatch if, at the end of that turn, another car with room is within a floor, and isn't committed the other way or to going on away from that floor. It pays nothing extra. A pickup that includes a promised guest is never called one, and lists its names in order of arrival like any other.
- A car doesn't count for a snatch if it left the guests' floor on that turn, or if that turn's number, plus the floors that it was away at the start of the turn, is over 60. Stops that it owes aren't counted. If both other cars count, the news names the first of You, Otis and Vera.
- When the rivals predict first pick, they count only the fees of promises that have ended. The real first pick counts every fee, so a rival can expect to win a tie and lose it.
- The rivals aren't told that you've quit, so they go on planning as if your car might take guests.
- A rival who has set out for a guest keeps going until their doors open, unless a guest arrives, another car acts or they hear of a promise.
- A rival may open for guests whom the other rival gets, even on turn 60.
- Vera counts a tip as half as much again if she can beat you to the guest, and has at most three turns to do it in.
- A rival with nothing worth fetching rests on floor 4.
