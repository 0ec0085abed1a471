# Glass Elevator Rivals

This is a passenger-snatching game for the terminal. You run one of three glass elevators in an
eight-floor hotel, and have 60 turns to earn more than the computer's two operators. They can see
your riders, so they know where you have to go next. Otis plans steady sweeps. Vera is choosier, and
will pass up a better tip to take a guest from under your nose.

## Build it and play
Run these in the project's folder:

    stet build
    tmp/main

That starts a random shift and prints its seed. Add `--seed 1`, or any other whole number, to get
the same guests every time. On each turn, the game draws the shafts and you type one line.

| Type | To |
|-|-|
| `u`, `d` | go up or down a floor |
| `1` to `8` | make a trip to that floor |
| `o` | open: riders get off, and then everyone who's going your way gets on, up to four |
| `ou`, `od` | open for the guests going up, or down |
| `w` | wait |
| `p NAME` | promise a waiting guest that you're coming |
| Enter | carry on toward your next stop, or open when you're there |
| `h`, `q` | see the help, or quit and let the rivals finish the shift |

This example goes up a floor, opens for a guest and presses Enter, and then shows just turn 4:

    printf 'u\no\n\n' | tmp/main --seed 1 | grep -B2 -A10 'Turn 4 of'

It prints:

    Otis picked up Ned, Ida.
    New: Jo on 4.
    Turn 4 of 60
        You $0     Otis $0    Vera $0    Waiting
    8 |    :     |    :     |    :     | Max v1 $3
    7 |    :     |    :     | [  ....] |
    6 | [  6...] |    :     |          |
    5 |          |    :     |          | Liv v3 $6
    4 |          |    :     |          | Jo ^5 $15
    3 |          | [^ 58..] |          |
    2 |          |          |          | Kai v1 $2
    1 |          |          |          |
    Your move (o open, w wait):

Your car is on floor 6, with a rider who wants to get off there. Otis is going up, with riders for 5
and 8 and two free places. Jo is waiting on floor 4 to go up to 5, and offers $15.

## The rules
All three cars act at once. You can't reverse while a rider needs to go farther, or leave a rider's
floor without opening. Help, a mistake and a refused move use no turn.

A waiting guest's tip drops $1 every three turns, down to $1. It's fixed when they board, and paid
on delivery. Your score is your tips less the fees for your promises, and may be negative. The
highest score wins, and equal scores tie.

Guests board in order of arrival. When cars open together, first pick goes to the one with the
fewest riders at the start of the turn, then to the lowest score, and then to You, Otis and Vera.
`o` opens for your riders' direction, or if none needs to go farther, for the direction of whoever
has waited longest there.

Open doors can't turn a guest away. But as your last riders get off, you can leave an awkward fare
behind by opening for the other direction, even on floor 1 or 8. If everyone who's waiting there is
going down, the prompt offers `ou let off only`, and if they're all going up, `od let off only`.
The rivals never do this.

The bell rings after turn 60, and nobody else boards, even if they're waiting. The cars finish their
stops, and a report gives everyone's scores and their guests' waiting times. A shift ends sooner if
all of its guests have been delivered. If you quit, or the input ends, your car delivers its riders,
takes on nobody else and then stays where it is.

### Trips
A floor's number sends your car there, a floor a turn, with the doors shut. Each turn is played and
printed as if you had typed `u` or `d`, but there's no prompt on the way. The car doesn't open when
it arrives: you're asked for your next move. Your own floor uses no turn.

A trip goes on even if a new guest appears, a rival takes the one you were after, or you pass
somebody you've promised. Tips drop and fees run as ever. The rivals aren't told where you're going,
and the end of the input counts only at the next prompt. The bell ends a trip, and so does the last
guest's delivery.

Riders come first, so a trip that would reverse on one or leave their floor is refused. If it comes
to a rider's floor on the way, it ends there, and doesn't start again by itself.

With seed 2, type `6`, `od` and `4` to fetch Nia and Eli, and bring Eli to floor 4. If you type `1`
in place of `4`, you still stop on floor 4, and are told:

    A rider wants this floor, so you have to open first.

### Promises
`p NAME`, or `promise NAME`, reserves a waiting guest, at a price. It uses no turn. You can have one
promise at a time, and you can't take it back.

The guest boards only your car, and those behind them board other cars past them. Their tip drops as
ever. When you open for their direction with room, they board first, which keeps the promise. On
their floor, `o` opens for their direction if you can take them. Anywhere else it takes no notice of
the promise, so it may take on a rider who carries you the wrong way.

Each turn of a promise costs $1 as it ends, including the one on which the guest boards. If they're
still waiting at the end of turn 60, or of the turn on which you quit or the input ends, the promise
is broken. You then also pay what they were offering on that turn, and they're an ordinary guest
again. However a promise ends, one line says so, and gives all that it cost. Nobody receives the
fees.

The rivals never promise. They hear of yours only when that turn ends, so they may open for the
guest in vain. From then on, they plan as if neither the guest nor the promise existed.

In the example above, Otis is about to pass Jo. Start seed 1, and type `u`, `o`, an empty line,
`p Jo` and four more empty lines. Your rider gets off, and Otis goes by, with Jo marked as yours:

    4 |          | [^ 58..] |          | Jo ^5 $15*

Then your car comes down two floors and opens:

    You picked up Jo.
    Promise to Jo kept, for $4.

Jo tips $14 on delivery, which leaves you $10 ahead.

### What Enter does
With no promise standing, Enter does the first of these that applies:
1. If a trip has just reached the floor that you typed, and the prompt offers to open, it does what
   `o` does. That lasts until the next turn is played, so help, a mistake or a refusal in between
   changes nothing. It doesn't apply if you came by `u` or `d`, or have waited since.
2. If a rider wants this floor, it does what `o` does.
3. If you have riders, it takes them a floor farther.
4. Otherwise it waits.

While a promise stands, it makes no difference whether you came by a trip, and the list is this:
1. If you're on your guest's floor and can take them, it opens for their direction.
2. If a rider needs to go farther, it opens if another wants this floor, and otherwise drives on,
   even past a guest who could board.
3. If your last riders want this floor, it opens for the direction that leads to your guest. Anyone
   who's going that way boards as ever, and may carry you past your guest while the fees run.
4. Otherwise it takes your empty car a floor toward your guest.

## What's proved
`stet prove` shows that these hold for any guests and any moves.

- **Guests.** Every guest is yet to arrive, waiting, riding one car or delivered, in that order. No
  rider is ever carried away from their floor, and no car holds more than four.
- **Turns.** Each car does just what its operator chose. Guests get off, board and choose among cars
  as the rules above say.
- **Moves.** You always have a legal move, and the rules refuse only illegal ones. Help, a mistake
  or a refusal leaves the position as it was. "Let off only" is legal, and leaves your car empty.
- **Rivals.** Their planning always ends, in a legal move. That move can't depend on your move or
  your promise of the same turn, or on guests who are yet to arrive.
- **Money.** Each tip is paid once, and is what the guest was offering as they boarded. You pay
  exactly the fees above, and nobody pays any other. The report names a sole winner just when one
  operator has the highest score, and names that one.
- **Promises.** A promised guest boards no other car, and boards yours first if you open for them
  with room. Every promise ends just once, before the report.
- **Trips.** Each turn of a trip is a whole turn, and takes you a floor closer with nobody getting
  on or off. You aren't asked for a move while it can go on, and it doesn't start again afterward.
- **Enter.** It's always a legal move. With no promise, it opens just when a rider wants that floor,
  or a trip has just arrived there and a guest could board. Away from a promised guest's floor, it
  opens just when a rider wants to get off, and as the last ones do, it takes on nobody who's going
  away from that guest.
- **The end.** Once you've quit, nobody boards your car, and your riders are delivered and pay you.
  At most 11 turns follow the bell. The report never comes with a rider aboard, or before the bell
  with a guest still to be delivered. An average is worked out to the nearest tenth, with halves
  rounded up.

It also shows that any seed has 36 guests. Four are there on turn 1, the rest arrive by turn 57, and
each offers $2 to $7 or $11 to $15.

The proofs are about the state of the game, and of all that's printed they cover only the winner's
line. They show that the prompt makes no move, promise or trip but the one that you typed, but not
that it acts on every line, or quits only when you mean to. They don't say that the rivals' moves
are good ones, how long a turn takes, or that your input ever comes.

Playing a turn is proved not to crash, with two exceptions that are checked at run time: that the
turn counter doesn't overflow, and that the rivals' search, which is three pickups deep, doesn't run
out of stack. Numbers that are worked out for printing are also checked at run time, where they
aren't proved to be in range.

## What's only tested
`stet test --scripts` tries the rest on examples, recorded shifts and random play.

- **Seeds.** The tests check that a seed replays, that the shift has that seed's guests and the
  right starting floors, and the odds of each guest's offer, floors and arrival.
- **Typing.** They check which command, floor or guest a line stands for, and which refusal it gets.
  They check that you're asked on every turn until the bell, except during a trip, that a legal move
  or promise is then made, and that only `q` and the end of the input quit.
- **Steering.** They check that the prompt's offers are legal and have the right keys, which way `o`
  opens, and the rest of what Enter does, including that it agrees with the prompt after a trip.
- **Rivals.** They check how each rival plans. In 1,000 drawn positions, a rival who sets out for a
  guest keeps going, and the recorded shifts catch most other changes.
- **Printing.** They check the shafts, the news and the report, with its ties and the waits that it
  adds up and prints. They check that a trip prints what its `u`s or `d`s would, that each promise's
  end is told once, and that the costs told add up to the report's fees.
