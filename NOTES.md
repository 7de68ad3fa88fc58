# Notes

## Open questions
- SPEC.md gives no ending. Here a game is one season of three broods, won by growing the colony
  large enough to divide.
- SPEC.md doesn't say what a wall keeps out. Here it shuts in a nest of rival ants.
- A march takes the shortest walk, even where a narrow place makes that slower than a way around.
  In forest 1, `move p5` takes 405 minutes, and open ground would take 210. Should it go around?
- Rivals keep to open ground, so a trail over roots, a log, a vine or a bridge is safe right beside
  their nest. Should they attack there too?
- The one raider in a hundred that dies is rounded down for each raid, so many raids of 99 ants
  lose nobody. Should it be counted over the whole day?
- An order shows all of the prey in a raid's patch, and a raid with no number is sized for all of
  it, even if another raid will take most of it first. Should both go by what will be left?
- If crews leave too few ants for the shelter at dawn, only the line of jobs and `jobs` show it.
  Should the morning warn of the cold?
- Should every forest be winnable? The tests' simple player wins about two in three.

## Rules that must always hold
1. Each ant has exactly one job, and the jobs add up to the colony. Only a birth or a death changes
   its size.
2. Traffic crosses a gap only while enough ants hold it.
3. Every crew and raid always has a way home. When the colony moves, bridges come apart from the
   rear, and nobody is left behind. Nor is anyone stranded when a single bridge is given up or
   fails.
4. No more raiders get through a narrow place than it has room for.
5. The evening report is honest: the food it counts was taken from the ground, and the brood never
   forces a move sooner than the earliest day that it warned of.
6. An order that's refused changes nothing.

## Other rules
The game tells the player its main rules, which are in src/rules.txt. Beyond those:
- Ants never step diagonally, and nothing crosses a trunk or a nest of rivals.
- A square takes 10 minutes to cross if it's open or built on. Bare roots take 25, a vine 30 and a
  bare log 50. Scent saves up to 40% of that, halves each night, and is washed away by rain.
- In a day, roots take 1,500 raiders, a vine 1,200 and a log 1,000. A ramp's room is added to that.
- Raiders leave in six waves. They take the quickest way that has room, and those that don't fit
  go up to an hour out of their way around each full place.
- Raiders in a jam take up no room on the rest of the trail, lay no scent and meet no rivals.
- A raid hunts over open ground only, so its patch stops at a stream, a log or roots.
- An order gives the minutes of a raid's first wave, and the evening gives those of its last.
- A raid with no number allows for rivals and detours, but gets no extra ants for a jam.
- Raids that share a narrow place or some prey take turns in the map's reading order.
- A wave that passes several nests suffers only the worst attack. Rivals attack nobody but raiders.
- A nest's tenth is rounded up, once for the whole raid.
- Building and releasing take no daylight. A bridge or a ramp that's short of ants does nothing.
- Closing a bridge calls off the raids, and calls home the crews, that would be cut off.
- The shelter forms again at its full size each dawn and after a move, if enough ants are free.
- A night with no food kills a quarter of the larvae, and one with no shelter a tenth. Workers
  don't eat.
- The day of a move "at today's haul" is an estimate, which takes the shelter to be full and no
  raider to die.
- Hungry nights needn't be in a row, and only a move clears their count.
- The colony moves at most once a day, and takes its stored food along. The day's raids are called
  off, and a march that outlasts the daylight still arrives.
- A colony that has to move and has no site in reach stays, and can't raid until it has built a way
  out and moved.
- The scouts' "Ants to strip" is for a whole day with no scent, and their "Room for" takes no
  account of other raids.
- Nothing is saved. The same seed and the same orders give the same game.
