# Glass Elevator Rivals

A passenger-snatching game for the terminal. You run one of three glass elevators in an eight-floor
hotel, and have 60 turns to beat the computer's two operators on tips less fees. They can see your
riders, so they know where you have to go next. Otis plans steady sweeps. Vera is choosier, and
will pass up a better tip to take a guest from under your nose.

    stet build
    tmp/main             # a random shift, whose seed is printed
    tmp/main --seed 1    # the same guests every time

With seed 1, typing `u`, `o` and an empty line leads here:

    Otis picked up Ned, Ida.
    New: Jo on 4.
    Turn 4 of 60
        You $0     Otis $0    Vera $0    Waiting
    8 |    :     |    :     |    :     | Max v1 $3
    7 |    :     |    :     | [  ....] |
    6 | [  6...] |    :     |          |
    5 |          |    :     |          | Liv v3 $6
    4 |          |    :     |          | Jo ^5 $15
    3 |          | [^ 58..] |          |
    2 |          |          |          | Kai v1 $2
    1 |          |          |          |
    Your move (o open, w wait):

Otis is going up, with riders for 5 and 8 and two free places. Jo wants to go up to 5 and offers
$15, but you have a rider to let off first.

| Type | To |
|-|-|
| `u`, `d` | go up or down a floor |
| `1` to `8` | go to that floor, a floor a turn, with the doors shut |
| `o` | open: riders get off, and then everyone who's going your way gets on, up to four |
| `ou`, `od` | open for the guests going up, or down |
| `w` | wait |
| `p NAME` | promise a waiting guest that you're coming |
| Enter | carry on toward your next stop, or open when you're there |
| `h`, `q` | see the help, or quit and let the rivals finish the shift |

All three cars act at once. You can't reverse while a rider needs to go farther, or leave a rider's
floor without opening. A waiting guest's tip drops $1 every three turns, down to $1. It's fixed
when they board, and paid on delivery. Nobody boards after turn 60. The cars then finish their
stops, and the shift ends with everyone's scores and their guests' waiting times.

Open doors can't turn a guest away. But as your last riders get off, you can leave an awkward fare
behind by opening for the other direction, even on floor 1 or 8. If everyone who's waiting there is
going down, the prompt offers `ou let off only`, and if they're all going up, `od let off only`.
The rivals never do this.

If you quit, or the input ends, your car delivers its riders and takes on nobody else.

## Trips
A line with just one digit, `1` to `8`, sends your car to that floor, a floor a turn, with the doors
shut. Each turn is played and printed as if you had typed `u` or `d`, but there's no prompt on the
way. The car doesn't open when it arrives: you're asked for your next move. Your own floor uses no
turn.

With seed 2, type `6`, `od` and `4`. That's five turns, in which you fetch Nia and Eli, and bring
Eli to floor 4, ready for you to open.

- **Enter opens when you're there,** just as `o` would, if the prompt offers to open and no promise
  stands. That lasts until the next turn is played, so help, a mistake or a refusal in between
  changes nothing. If you came by `u` or `d`, or have waited since, Enter opens only to let a rider
  off or to keep a promise.
- **It goes on** even if a new guest appears, a rival takes the one you were after, or you pass
  somebody you've promised. Tips drop and fees run as ever. The rivals aren't told where you're
  going, and the end of the input counts only at the next prompt.
- **Riders come first.** A trip can't reverse on a rider or pass their floor. If it can't start,
  it's refused and uses no turn. If it comes to a rider's floor on the way, it ends there, and
  doesn't start again by itself. So typing `1` in place of `4` above also takes you to floor 4, and
  says:

      A rider wants this floor, so you have to open first.

- **The bell ends it,** as does the last guest's delivery, and the shift finishes as usual.

## Promises
`p NAME`, or `promise NAME`, reserves a waiting guest, at a price. It uses no turn. You can have one
promise at a time, and you can't take it back.

In the position above, Otis is about to pass Jo. Type `p Jo`, and then four empty lines.
Your rider gets off, and Otis goes by, with Jo marked as yours:

    4 |          | [^ 58..] |          | Jo ^5 $15*

Then your car comes down two floors and opens:

    You picked up Jo.
    Promise to Jo kept, for $4.

Jo tips $14 on delivery, which leaves you $10 ahead.

- **Boarding.** The guest boards only your car, and those behind them board other cars past them.
  When you open for their direction with room, they board first, which keeps the promise. Their tip
  drops as ever while they wait.
- **Fees.** Each turn costs $1 as it ends, including the one on which they board. If they're still
  waiting at the end of turn 60, or of the turn on which you quit or the input ends, the promise is
  broken. You also pay what they were offering on that turn, and they're an ordinary guest again.
  However a promise ends, one line says so, and gives all that it cost.
- **Scores.** A score is tips less fees, and may be negative. It's what the score line shows, and it
  decides the winner, and first pick between equally full cars. Nobody receives the fees.
- **Rivals.** They never promise. They hear of yours only when that turn ends, so they may open for
  the guest in vain. From then on, they plan as if neither the guest nor the promise existed.
- **Driving.** On the guest's floor, if you can take them, `o` and Enter open for their direction.
  Elsewhere, Enter moves your empty car toward them, and as your last riders get off, it opens for
  the direction that leads to them. Guests who are going that way board as ever, so one of them may
  still carry you past your guest while the fees run. Away from your guest's floor, `o` takes no
  notice of the promise, so it may take on a rider who carries you the wrong way.

## What's proved
For any list of guests and any moves:
- Every guest is yet to arrive, waiting, riding one car or delivered, in that order. Each appears on
  their turn, boards only at their own floor, and gets off only at the one they want.
- No rider is ever carried away from their floor, and no car holds more than four.
- On every turn, each of the three cars does just what its operator chose. Open doors let off every
  rider for that floor. Until the bell, they leave nobody behind who's going that way while there's
  room, except your car's once you've quit, and a rival's with a guest whom you've promised.
- Once you've quit, nobody boards your car. Every rider who was aboard is delivered and pays you,
  and the empty car stays where it is.
- Guests board in order of arrival, apart from a promised one. Cars that open together fill up in
  order: the one with fewest riders at the start of the turn, then the one with the lowest score,
  then You, Otis and Vera.
- A rival's move comes from the position at the start of the turn and their own style, which is
  steady for Otis and snatching for Vera. So it can't depend on your move of that turn, or on guests
  who are yet to arrive.
- A promise uses no turn and changes nothing else. While it stands, its guest boards no other car,
  and boards yours first if you open for them with room.
- Every promise ends just once, before the report. It's kept if the guest boards, and otherwise
  broken as turn 60 ends, or the turn on which you quit. You pay $1 for each of its turns, and that
  last turn's offer if it's broken. Nobody pays any other fee, and a score is tips less fees.
- No rival's move depends on a promise that you made on that turn. After that, while it stands, they
  plan as if the guest, the promise and its fees weren't there.
- Each turn of a trip is a whole turn, under all of these rules. It takes your car one floor closer
  to the floor that you chose, and nobody gets on or off it.
- Once a trip starts, you aren't asked for a move until it arrives, or until going on would carry a
  rider away from their floor. It doesn't start again after that, or go on after the bell.
- Enter always stands for a legal move. With no promise, it opens just when a rider wants that
  floor, or when the last turn brought a trip there and a guest could board.
- When Enter lets your last riders off and your promised guest is on another floor, it takes on
  nobody who's going away from that floor. Those going toward it are left only if your car is full.
- Rivals make only legal moves. You always have one, and the rules refuse only illegal ones. A
  refusal, help or a mistyped command uses no turn, and leaves the position as it was.
- "Let off only" is a legal move, and leaves your car empty.
- An operator's tips are exactly what the guests they delivered were offering as they boarded. No
  tip is paid twice or taken back. The report names a sole winner just when one operator has the
  highest score, and names that one.
- An average is worked out to the nearest tenth, with halves rounded up. Adding up an operator's
  waits for it, and printing it, are only tested.
- Until the bell, a shift is over just when every guest has been delivered, and after it just when
  every car is empty.
- No more than 11 turns are played after the bell. The report never comes with a rider aboard, or
  before the bell unless all 36 guests have been delivered.
- The rivals' planning always ends. Playing a turn can't crash, apart from the two checks under
  "What's checked at run time".

For any seed, there are 36 guests. Four are there on turn 1, the rest arrive by turn 57, and each
offers $2 to $7 or $11 to $15.

### Where the proofs stop
- They're about the state of the game. Of all that's printed, they cover only the winner's line.
- They show that the prompt makes no move, promise or trip but the one that you typed. They don't
  show that it acts on every one that you type, or that it quits only when you mean to.
- They show that the rivals' moves are legal and blind to yours, and not that they're good ones.
- They don't say how long a turn takes, or that your input ever comes.

## What's only tested
- That the 36 guests are the seed's, and that the cars start on the right floors.
- That you're asked for a move on every turn until the bell, except during a trip, and that the
  legal move, promise or trip that you type is then made.
- That `q` and the end of the input count as quitting, and that a mistake or help doesn't.
- That the prompt's moves are all legal, and that it prints the right keys for "let off only".
- That a seed replays, and the odds of each guest's offer, floors and arrival.
- How the rivals plan, and what their two styles do. In 1,000 drawn positions, a rival who sets out
  for a guest keeps going. Three recorded shifts catch most other changes there.
- Which guest a name stands for, which refusal a promise gets, and where else a promise steers `o`
  and Enter.
- That each promise's end is announced once, and that the costs given add up to the report's fees.
- That a shift with no promise is the same as before there were promises, in 11 recorded shifts, and
  that one with no trip is the same as before there were trips, in those and eight more. Those
  allow for a later change: the line about a promise that's broken by quitting.
- Which floor a line stands for, and that a trip prints just what its `u`s or `d`s would, without
  their prompts.
- That at the end of a trip, Enter opens just when the prompt offers to, and the same way as `o`.
- Which command a line stands for, and the rest of what's printed: the shafts, the news, the prompt,
  and the report's table, waiting times and ties.

## What's checked at run time
That the turn counter doesn't overflow, and that the rivals' search, which is three pickups deep,
doesn't run out of stack. These are the two exceptions to "can't crash". The numbers that are worked
out for printing are also checked, where they aren't proved to be in range.
