# Bridges Made of Ants

Lead an army ant colony whose roads and home are built from its own workers, so every shortcut
leaves fewer to carry food. You have 36 days to grow 10,000 ants into 20,000. It's a terminal game
that reads and prints whole lines.

    stet build
    tmp/main             # a new forest
    tmp/main --seed 1    # the same forest and weather every time

Each day, `scout` for prey, give ants to a `raid`, a `bridge`, a `ramp` or a `wall`, and `go`. When
the ground is bare, `move`. `feed` sizes a raid for the night's meal, `tonight` shows the evening
that `go` would bring, and `try` plays orders out without keeping them. Once the raids are planned,
`release idle` calls home the bridges and ramps that they don't use, except a bridge that's a wall's
only way home. `help` lists the orders, and `rules` explains the forest.

A lead's walls, bridges, ramps and "Room for" describe the way that its first raiders would take as
the day's only raid. Other raids and detours can lead elsewhere, so read the raid's own reply too.

In forest 1, with what you type marked by `>`:

    > try bridge h9; feed f9
    --- Just trying ---
    The bridge at H9 has 400 ants. It takes 2,400 raiders a day.
    10,000 ants = 3,000 sheltering + 400 in bridges + 6,600 resting
    2,400 ants will raid F9, 70 minutes away, for 551 prey.
    The brood will still be 70 food short.
    10,000 ants = 3,000 sheltering + 400 in bridges + 2,400 raiding + 4,200 resting
    --- If day 1 ended now ---
    Raid   Ants  Minutes  Food  Died
    F9    2,400       42   330    24
    Food brought home: 330. The brood got 330 of the 400 it needed.
    Larvae lost to hunger: 175.
    Hungry nights here: 1 of 3. The brood will force a move:
      on day 4 at today's haul, or on day 4 if no more food comes.
    That would bring 330 food, against 0 now. Nothing has changed.

    > feed m9
    1,000 ants will raid M9, 0 minutes away, for 1,337 prey.
    The brood will be fed tonight.
    10,000 ants = 3,000 sheltering + 1,000 raiding + 6,000 resting

    > tonight
    --- If day 1 ended now ---
    Raid   Ants  Minutes  Food  Died
    M9    1,000        0   400    10
    Food brought home: 400. The brood ate its fill of 400, and 0 spoiled.
    Hungry nights here: 0 of 3. The brood will force a move:
      on day 5 at today's haul, or on day 5 if no more food comes.

## What's proved
These hold in every game. Most are claims on the orders that a session calls, in src/game.stet.
Reading what you type, and putting the answers into words, are only tested.

**Jobs.** The jobs, with the resting ants, add up to the colony, and so do the numbers that go into
the printed line of jobs. The colony's size changes only by the births and deaths of an evening.
An accepted order that names a number gives its job just that many ants, and a raid or the shelter
never takes them from another job.

**Nobody is left behind.**
- Every crew and every raid always has a way home, over dry ground and bridges that hold.
- When a crew is released or thinned, or rain closes a bridge, exactly the jobs that are cut off
  end. Each crew that leaves walks all the way home, over squares that were open before.
- When the colony moves, by order or by force, the column with the brood and every crew walk all the
  way to the new home over such squares, and no crew or raid stays out.
- In all of those, no crew sets foot on a square whose own crew has already let go.
- Building, releasing a square and moving always finish, along with calling home any crews that
  they cut off. They can't crash, short of a crew of quadrillions.

**The march.** Whether a move is ordered or forced, the brood is never carried on a walk of over 150
minutes. Within that limit it takes the quickest way, counting the wait at the narrowest place, and
the shorter walk on a tie. Packing, walking and waiting use up daylight, until none is left.

**Traffic and food.**
- Every raid's trail is unbroken, and crosses a stream only where the bridge has the ants it needs.
- No more raiders get through a narrow place in a day than the room that the rules give it. The
  proof counts only those that reach their target, so a jam may be reported beyond a full place.
- Nobody jams while a way that's up to an hour longer has room, going by the scent and the traffic
  as they set out.
- An evening's food is exactly what the ground lost to the raids, and the ground then has one
  night's recovery. All of the food is eaten, spoils or is stored.
- If `go` comes straight after `jobs`, each raid finds the prey that `jobs` worked out for it.
- Jammed ants bring nothing, and the rest bring no more than they could carry in the daylight that's
  left after any move. That's nothing without the daylight for one whole trip, and with it a last
  part of a trip counts too. Their walk takes at least six minutes a square. How much scent speeds
  it up is only tested.
- Of the extra ants that a raid with no number could use, it sends the most that don't add to the
  day's jams. Only its choice among the sizes is proved. The size for its prey, how many more it
  could use, and adding up each size's jams, are tested.
- Of the nests along a trail, the least walled in attacks. It kills a tenth of the raiders that it
  meets, less what its wall stops, rounded up once for the raid. Only that choice and that sum are
  proved. Finding the nests, and counting their kills among the raid's dead, are tested.
- Apart from those kills, a day's deaths are a hundredth of the remaining raiders, rounded down,
  however they're divided. Each is counted in the raid that has the hundredth ant.

**The warning.** Whatever the player does, the brood never forces a move before the day that's
worked out for "if no more food comes". The proof leaves out a warning to a colony of under three
ants, which is tested. Once the brood does force a move, every raid is refused.

**Planning the meal.**
- `tonight` and `try` change nothing.
- If the day ends straight after `feed`, the brood lacks just the food that `feed` worked out, so it
  eats its fill if that's none.
- `feed` sends the fewest ants that bring as much of the meal as its raid can, without adding to the
  day's jams. Only its choice among the sizes is proved. Adding up each size's food and jams, and
  when `feed` is refused, are tested.
- `feed` takes no ant from another job.

**Releasing the idle.**
- `release idle` calls home every bridge and ramp that doesn't hold, or that's on no raider's way,
  except a bridge that's left as a wall's only way home.
- It changes no other job, and takes no daylight. It's refused just when no crew can leave.
- Each raid then brings the same food, and loses the same ants, as it would have without it.
- A second `release idle`, straight after the first, is refused.

**Refusals.** A line that isn't understood, or an order that's refused, changes nothing.

The proofs take the standard library on trust. Apart from the orders that are said above to finish,
they cover calls that return, and don't rule out a crash elsewhere, such as a count that overflows.

## What's only tested
The proofs stop before anything is put into words. Tests read the printed reports as a player does:
- The line of jobs has the ants that were ordered, and adds up.
- The morning warns of a short shelter.
- Food, ants and larvae balance from each morning's report to the next, and crews that leave are
  named.
- Each jam and each nest is named with its own ants, "stripped" means that no prey is left, and the
  tables keep their columns.
- A raid is shown the prey that's in its patch at its turn. It brings no more, and all of it if it's
  "stripped".
- An order repeats just the other raids whose lines it changes, so the last lines shown for each
  raid are those that `jobs` gives. It warns if it costs the brood its fill, unless it's a move.
- `tonight` and `try` print the same replies and evening as the same orders and `go` then do.
- The move comes on the day that's printed for no more food, if none comes. It comes on the day for
  today's haul if that haul repeats, which is tested up to the first hatching.

These are tested by examples, and many of them by seasons of random orders too:
- Which orders are accepted, how many ants a bridge needs, and when it rains.
- That a raid brings all that it can carry, from the patch around its target.
- That raiders take the quickest way that has room.
- That a raid with no number strips its patch unless it jams, runs out of ants or would add to the
  jams, and gets extra ants only for prey that it would leave.
- That a lead's first raider uses all that it builds, and meets just its nests and narrowest place.
- That `feed` chooses, or refuses, as a slow model does that ends the day with each number of ants.
- That `release idle` finishes, that its crews leave by the longest walk first with ties in reading
  order, and which of two bridges it keeps for a wall.
- Finding the nests along a trail, scent, the list of sites, and the scouts' choice of leads.
- In forests 1 to 3, a simple player wins if it builds, and loses if it doesn't. Not every forest
  is known to be winnable.
