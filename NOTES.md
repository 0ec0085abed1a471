# Notes

## Open questions
SPEC.md is a short brief, so these were decided without the owner.
- **When does a shift end?** The bell rings after a fixed number of turns. Nobody boards after it, but every rider is still delivered. So a guest whom nobody wanted can end the shift still waiting.
- **Can an operator turn a guest away?** No. Open doors take everyone who's going the car's way, as far as there's room. The only way to avoid an awkward fare is not to open for it.
- **Who wins when two cars open for the same guests?** The emptier car, then the operator with less in tips, and then You, Otis and Vera, in that order.

## Rules that must always hold
1. Every guest is yet to arrive, waiting, riding one car or delivered, and goes through those in that order. Nobody is lost or turns up twice.
2. No rider is ever carried away from their floor. A car can't reverse on a rider, or leave a rider's floor with them still aboard.
3. Rivals plan only around guests who have already appeared.
4. Rivals obey the same rules as I do, and no car ever holds more than four.
5. I always have a legal move, and a move that's refused costs me nothing.
6. A tip is paid once, to the operator who delivered the guest, and it's what the guest was offering when they boarded.
7. The same seed and the same moves give the same shift.
