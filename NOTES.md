# Notes

## Rules that must always hold
Each numbered rule must always hold. Any points below it say how that part of the game works today.

1. Each ant has exactly one job, and the jobs add up to the colony. Only a birth or a death changes
   its size.
2. Traffic crosses a gap only while enough ants hold it.
3. Every crew and raid always has a way home. When the colony moves, bridges come apart from the
   rear, and nobody is left behind. When a single bridge is given up or fails, the crews that would
   be cut off come home first, and such raids are called off.
4. No more raiders get through a narrow place than it has room for.
5. The evening report is honest: the food it counts was taken from the ground, and the brood never
   forces a move sooner than the earliest day that it warned of.
6. An order that's refused changes nothing.
7. Apart from rivals' kills, a day's deaths are a hundredth of the remaining raiders, rounded down,
   however they're divided among raids.
   - They're counted afresh each day, jammed or not, raid by raid in reading order. Each hundredth
     is reported in its own raid's row.
8. After `jobs` and then `go`, no raid brings more than the prey that it was shown, and one that's
   marked "stripped" brings exactly that.
   - A raid is shown the prey that will be in its patch when its turn comes. That allows for its own
     scent and traffic, which can speed up or hold up the raids before it.
9. On a march, ordered or forced, the brood is never carried on a walk of over 150 minutes, and no
   way within that limit is quicker in all than the one taken.
   - A march takes 120 minutes to pack, its walk, and a wait at its narrowest place of 30 minutes
     times the colony's size, divided by that place's room. The list of sites gives those minutes,
     up to the day's 720. A march that outlasts the day still arrives.
   - Of two ways that tie, the column takes the shorter walk. Each crew takes its own shortest walk.
   - The colony moves at most once a day, calls off that day's raids, and takes its stored food.
10. `tonight` and `try` change nothing. The same orders, and then `go`, give exactly the evening
    that was shown, with any forced march.
    - `try` skips empty parts, and goes on past an order that's refused or not understood. It plays
      nothing if any part's first word is `go`, `quit` or `try`. The word `try` needs a space after
      it.
11. `feed` takes no ant from another job. If it says that the brood will be fed, and `go` comes
    next, the brood eats its fill. No smaller raid there would have fed it without adding to the
    jams.
    - It replaces any raid on its square, and may use those ants and the resting ones. It counts the
      stored food and every raid, and considers only numbers with which no more ants jam, over all
      raids, than with no raid there. If none of those is enough, it sends the fewest that give the
      most food in all. The raid then keeps its size, whatever is ordered later.
    - It's refused as `raid` is for a forced move, no daylight, wrong ground, no way there or too
      long a trip. Then it's refused if the brood would be fed with no raid there, if it has no ants
      to use, or if no number adds food, in that order.
12. After `release idle`, each of the day's raids brings the same food, and loses the same ants, as
    it would have without it. A second one, straight after the first, changes nothing.
    - It calls home each bridge and ramp that has too few ants to hold today, or that's on no
      raider's way. Every wave and detour counts, and so does the whole way of raiders who jam. It
      changes no other job, and is refused if nothing is idle.
    - A bridge isn't idle if a wall would have no way home without it. Bridges are considered in the
      order that crews leave, the longest walk first and ties in reading order, so of two that would
      each do for a wall, the later stays.
13. The last lines that were shown for each of today's raids, outside `try`, are those that `jobs`
    would give now.
    - An accepted `raid`, `feed`, `bridge`, `ramp`, `wall` or `release K7` repeats in full, in
      reading order, every other remaining raid whose lines have changed. They come just before
      `feed`'s line about the brood, or else the line of jobs.
    - If the brood would have eaten its fill, counting stored food, and now wouldn't, "The brood
      will now be 290 food short." follows them. `feed` has its own line instead.
14. No raider brings food without the daylight for one whole trip, which is the walk there and back
    and an hour's hunting.
    - An exact fit is enough, and once one trip fits, a last part of a trip counts too. Raiders
      whose own trip doesn't fit, as after a detour or a release, travel and die like the rest.
    - A raid is refused if one trip by the quickest way, without scent, doesn't fit. That check
      comes straight after the one for a way there, and spares `raid K7 0`.
15. The extra ants of a raid with no number never add to the day's jams.
    - Such a raid is first sized for the prey at its turn, even if that many jam, and is refused if
      there will be none. Where the prey depends on the raid's own size, it's sized for the least
      that was found while sizing it.
    - It gets extra ants only for prey that it would otherwise leave, as with rivals or a detour,
      and no more once it jams itself. Of those, it sends the most with which no more ants jam, over
      all raids, than with none. It may get extra ants whose detour outlasts the daylight.
16. Nobody jams while a way that's up to an hour longer has room.
    - Raiders leave in six waves, and take the quickest way that has room. Those that don't fit go
      up to an hour out of their way for each full place that they avoid. A way with room wins a tie
      with one that jams.

## Other rules
These are the rules that aren't in README.md, or in src/rules.txt, which the game shows the player.

### The ground
- Ants never step diagonally, and nothing crosses a trunk or a nest of rivals.
- A square takes 10 minutes to cross if it's open or built on. Bare roots take 25, a vine 30 and a
  bare log 50. Scent saves up to 40% of that, halves each night, and is washed away by rain.
- In a day, roots take 1,500 raiders, a vine 1,200, a log 1,000 and a stream none. A bridge or a
  ramp adds room for six with each of its ants, but does nothing if it's short of ants that day.
- Building and releasing take no time.

### Raids
- A raid hunts over open ground only, so its patch stops at a stream, a log or roots.
- Raids that share a narrow place or some prey take turns in the map's reading order.
- An order gives the minutes of a raid's first wave, and the evening gives those of its last.
- A jam is named at the full place on its way that's farthest from home. Its raiders take up no room
  on the rest of the trail, lay no scent and meet no rivals.
- Rivals attack nobody but raiders.

### The brood
- The shelter forms again at its full size each dawn and after a move, if enough ants are free.
  If it's short at dawn, the morning warns of the cold, just after its line of jobs.
- A night with no food kills a quarter of the larvae, and one with no shelter a tenth. Workers
  don't eat.
- The day of a move "at today's haul" is an estimate, which takes the shelter to be full and no
  raider to die.
- Hungry nights needn't be in a row, and only a move clears their count.

### Sites and leads
- A site's "Prey nearby" counts all prey within four steps, even across streams.
- The list of sites, and a forced move, go by that number, and take no account of rivals.
- A colony that has to move and has no site in reach stays, and can't raid until it has built a way
  out and moved.
- The scouts choose their leads, and give "Minutes" and "Ants to strip", for a whole day with no
  scent. Their "Prey" takes no account of other raids.
- The way that a lead describes goes by today's scent, once the works that it was chosen for are
  built. An "If you build" row whose way then uses none of those is dropped, and isn't replaced.
