# Notes

## Open questions
- Should a raid with no number get extra ants whose detour outlasts the daylight? They bring
  nothing, but their scent can bring later waves within it. For now it gets them, as it does for any
  prey that it would leave. In forest 38, after `move u8`, `raid x8` sends all 7,000 for 116 food,
  where 3,000 bring 94.

## Rules that must always hold
1. Each ant has exactly one job, and the jobs add up to the colony. Only a birth or a death changes
   its size.
2. Traffic crosses a gap only while enough ants hold it.
3. Every crew and raid always has a way home. When the colony moves, bridges come apart from the
   rear, and nobody is left behind. Nor is anyone stranded when a single bridge is given up or
   fails.
4. No more raiders get through a narrow place than it has room for.
5. The evening report is honest: the food it counts was taken from the ground, and the brood never
   forces a move sooner than the earliest day that it warned of.
6. An order that's refused changes nothing.
7. Apart from rivals' kills, a day's deaths are a hundredth of the remaining raiders, rounded down,
   however they're divided among raids.
8. After `jobs` and then `go`, no raid brings more than the prey that it was shown, and one that's
   marked "stripped" brings exactly that.
9. The brood is never carried on a walk of over 150 minutes, and no way within that limit is quicker
   in all than the one taken.
10. `tonight` and `try` change nothing. The same orders, and then `go`, give exactly the evening that
    was shown.
11. If `feed` says that the brood will be fed, and `go` comes next, it eats its fill. No smaller raid
    there would have fed it without adding to the jams.
12. `feed` takes no ant from another job.
13. After `release idle`, each of the day's raids brings the same food, and loses the same ants, as
    it would have without it.
14. A second `release idle`, straight after the first, changes nothing.
15. The last lines that were shown for each of today's raids, outside `try`, are those that `jobs`
    would give now.
16. No raider brings food without the daylight for one whole trip.
17. A raid's extra ants never add to the day's jams.
18. Nobody jams while a way that's up to an hour longer has room.

## Other rules
The game tells the player its main rules, which are in src/rules.txt. Beyond those:
- A forest needn't be winnable.
- Ants never step diagonally, and nothing crosses a trunk or a nest of rivals.
- A square takes 10 minutes to cross if it's open or built on. Bare roots take 25, a vine 30 and a
  bare log 50. Scent saves up to 40% of that, halves each night, and is washed away by rain.
- In a day, roots take 1,500 raiders, a vine 1,200 and a log 1,000. A ramp's room is added to that.
- Raiders leave in six waves. They take the quickest way that has room, and those that don't fit
  go up to an hour out of their way around each full place. A way with room wins a tie with one
  that jams.
- Raiders in a jam take up no room on the rest of the trail, lay no scent and meet no rivals.
- A trip is the walk there and back and an hour's hunting. `raid` and `feed` are refused if one trip
  by the quickest way, without scent, outlasts the daylight. An exact fit is enough. That check
  comes straight after the one for a way there, and spares `raid K7 0`.
- Raiders whose own trip doesn't fit, as after a detour or a release, bring nothing, but travel and
  die like the rest. For those whose trip fits, a last part of a trip counts too.
- A raid hunts over open ground only, so its patch stops at a stream, a log or roots.
- An order gives the minutes of a raid's first wave, and the evening gives those of its last.
- An order's reply and `jobs` give the prey that will be in a raid's patch when its turn comes. That
  allows for the raid's own scent and traffic, which can speed up or hold up the raids before it.
- A raid with no number is sized for that prey, and is refused if there will be none. It gets extra
  ants only for prey that it would otherwise leave, as with rivals or a detour, and none for a jam.
  Of those, it sends the most with which no more ants jam, over all raids, than with none. The size
  for its prey stays, even if that jams. Where the prey depends on the raid's own size, that's for
  the least prey that was found while sizing it.
- An accepted `raid`, `feed`, `bridge`, `ramp`, `wall` or `release K7` repeats in full, in reading
  order, every other remaining raid whose lines in `jobs` have changed. They come just before
  `feed`'s line about the brood, or else the line of jobs. If the brood would have eaten its fill,
  counting stored food, and now wouldn't, "The brood will now be 290 food short." follows them.
  `feed` has its own line instead.
- `feed` replaces any raid on its square, and may use those ants and the resting ones. It considers
  only numbers with which no more ants jam, over all raids, than with no raid there. It sends the
  fewest of those that feed the brood, counting the stored food and every raid, or else the fewest
  that give the most food in all. The raid then keeps its size, whatever is ordered later.
- `feed` is refused as `raid` is for a forced move, no daylight, wrong ground, no way there or too
  long a trip. Then it's refused if the brood would be fed with no raid there, if it has no ants to
  use, or if no number adds food, in that order. A raid that's already there then stays.
- `tonight` prints the evening that `go` would, with any forced march, under its own heading.
- `try` skips empty parts, and goes on past an order that's refused or not understood. It plays
  nothing if any part's first word is `go`, `quit` or `try`. The word `try` needs a space after it.
- Raids that share a narrow place or some prey take turns in the map's reading order.
- A wave that passes several nests suffers only the worst attack. Rivals attack nobody but raiders.
- A nest's tenth is rounded up, once for the whole raid.
- The raiders that rivals don't kill, jammed or not, are counted raid by raid in reading order. Each
  hundredth dies, and is reported in its own raid's row. The count starts again each day.
- Building and releasing take no daylight. A bridge or a ramp that's short of ants does nothing.
- Closing a bridge calls off the raids, and calls home the crews, that would be cut off.
- `release idle` calls home each bridge and ramp that has too few ants to hold today, or that's on
  no raider's way. Every wave and detour counts, and so does the whole way of raiders who jam. It
  changes no other job, and is refused if nothing is idle.
- A bridge isn't idle if a wall would have no way home without it. Bridges are considered in the
  order that crews leave, the longest walk first and ties in reading order, so of two that would
  each do for a wall, the later stays.
- The shelter forms again at its full size each dawn and after a move, if enough ants are free.
  If it's short at dawn, the morning warns of the cold, just after its line of jobs.
- A night with no food kills a quarter of the larvae, and one with no shelter a tenth. Workers
  don't eat.
- The day of a move "at today's haul" is an estimate, which takes the shelter to be full and no
  raider to die.
- Hungry nights needn't be in a row, and only a move clears their count.
- The colony moves at most once a day, and takes its stored food along. The day's raids are called
  off, and a march that outlasts the daylight still arrives.
- A march takes 120 minutes to pack, its walk, and a wait at its narrowest place of 30 minutes times
  the colony's size, divided by that place's room. Of two ways that tie, the column takes the
  shorter walk. A forced move goes the same way, and each crew takes its own shortest walk.
- The list of sites gives those minutes, up to the day's 720.
- A colony that has to move and has no site in reach stays, and can't raid until it has built a way
  out and moved.
- The scouts choose their leads, and give "Minutes" and "Ants to strip", for a whole day with no
  scent. Their "Prey" takes no account of other raids.
- A lead's walls, bridges, ramps and "Room for" are for the way that its first raiders would take,
  with today's scent, as the day's only raid, once the works that it was chosen for are built. An
  "If you build" row whose way then uses none of those is dropped, and isn't replaced.
- Nothing is saved. The same seed and the same orders give the same game.
