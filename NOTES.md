# Notes

## Open questions
- SPEC.md gives no ending. Here a game is one season of three broods, won by growing the colony
  large enough to divide.
- SPEC.md doesn't say what a wall keeps out. Here it shuts in a nest of rival ants.

## Rules that must always hold
1. Each ant has exactly one job, and the jobs add up to the colony. Only a birth or a death changes
   its size.
2. Traffic crosses a gap only while enough ants hold it.
3. When the colony moves, bridges come apart from the rear, and nobody is left behind. Nor is anyone
   stranded when a single bridge is given up or fails.
4. No more raiders get through a narrow place than it has room for.
5. The evening report is honest: the food it counts was taken from the ground, and the brood never
   forces a move sooner than it warned.
6. An order that's refused changes nothing.
