# Glass Elevator Rivals

A passenger-snatching game for the terminal. You run one of three glass elevators in an eight-floor
hotel, and have 60 turns to earn more in tips than the computer's two operators. They can see your
riders, so they know where you have to go next. Otis plans steady sweeps. Vera is choosier, and
will pass up a better tip to take a guest from under your nose.

    stet build
    tmp/main             # a random shift, whose seed is printed
    tmp/main --seed 1    # the same guests every time

With seed 1, typing `u`, `o` and an empty line leads here:

    Otis picked up Ned, Ida.
    New: Jo on 4.
    Turn 4 of 60
        You $0     Otis $0    Vera $0    Waiting
    8 |    :     |    :     |    :     | Max v1 $3
    7 |    :     |    :     | [  ....] |
    6 | [  6...] |    :     |          |
    5 |          |    :     |          | Liv v3 $6
    4 |          |    :     |          | Jo ^5 $15
    3 |          | [^ 58..] |          |
    2 |          |          |          | Kai v1 $2
    1 |          |          |          |
    Your move (o open, w wait):

Otis is going up, with riders for 5 and 8 and two free places. Jo wants to go up to 5 and offers
$15, but you have a rider to let off first.

| Type | To |
|-|-|
| `u`, `d` | go up or down a floor |
| `o` | open: riders get off, and then everyone who's going your way gets on, up to four |
| `ou`, `od` | open for the guests going up, or down |
| `w` | wait |
| Enter | carry on toward your next stop, or open when you're there |
| `h`, `q` | see the help, or quit and let the rivals finish the shift |

All three cars act at once. You can't reverse while a rider needs to go farther, or leave a rider's
floor without opening. A waiting guest's tip drops $1 every three turns, down to $1. It's fixed
when they board, and paid on delivery. Nobody boards after turn 60. The cars then finish their
stops, and the shift ends with everyone's tips and their guests' waiting times.

## What's proved
For any list of guests and any moves:
- Every guest is yet to arrive, waiting, riding one car or delivered, in that order. Each appears on
  their turn, boards only at their own floor, and gets off only at the one they want.
- No rider is ever carried away from their floor, and no car holds more than four.
- Open doors let off every rider for that floor. Until the bell, they leave nobody behind who's
  going that way while there's room.
- Guests who are yet to arrive have no effect on a turn, so rivals can't plan around them.
- Rivals make only legal moves. You always have one, only illegal ones are refused, and a refusal
  changes nothing.
- A shift never ends with a rider aboard.

## What's only tested
Adding up the tips, who has first pick, the order of a queue, how well the rivals plan, that a
shift does end, that a seed replays, reading your commands, and all that's printed. The ranges of
numbers, such as a guest's floors and offer, are checked at run time where they aren't proved.
