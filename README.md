# Bridges Made of Ants

Lead an army ant colony whose roads and home are built from its own workers, so every shortcut
leaves fewer to carry food. You have 36 days to grow 10,000 ants into 20,000. It's a terminal game
that reads and prints whole lines.

    stet build
    tmp/main             # a new forest
    tmp/main --seed 1    # the same forest and weather every time

Each day, `scout` for prey, give ants to a `raid`, a `bridge`, a `ramp` or a `wall`, and `go`. When
the ground is bare, `move`. `help` lists the orders, and `rules` explains the forest. In forest 1,
with what you type marked by `>`:

    > bridge h9
    The bridge at H9 has 400 ants. It takes 2,400 raiders a day.
    10,000 ants = 3,000 sheltering + 400 in bridges + 6,600 resting

    > raid f9 2400
    2,400 ants will raid F9, 70 minutes away, for 551 prey.
    10,000 ants = 3,000 sheltering + 400 in bridges + 2,400 raiding + 4,200 resting

    > go
    --- Evening of day 1 ---
    Raid   Ants  Minutes  Food  Died
    F9    2,400       42   330    24
    Food brought home: 330. The brood got 330 of the 400 it needed.
    Larvae lost to hunger: 175.
    Hungry nights here: 1 of 3. The brood will force a move:
      on day 4 at today's haul, or on day 4 if no more food comes.

## What's proved
- The jobs, with the resting ants, add up to the colony. Its size changes only by an evening's
  births and deaths.
- Every raid's trail is unbroken, and crosses a stream only where the bridge has the ants it needs.
- No more raiders get through a narrow place in a day than it has room for.
- When the colony moves, the column and every crew walk all the way to the new home, and no crew
  sets foot on a bridge that has already come apart.
- The food that the raids bring is exactly what they took from the ground, and all of it is eaten,
  spoils or is stored.
- A raid, a building order, a shelter order, a release or a move that's refused changes nothing.

The proofs cover calls that return, and don't rule out a crash.

## What's checked or only tested
That every crew has a way home before the dismantling begins is checked each time, and the game
would stop if one hadn't. The rest is only tested, by examples and by seasons of random orders:
- Nobody is stranded when a single bridge is released, is thinned or fails in the rain.
- The brood never forces a move before the day that it gave for "if no more food comes".
- How many ants a bridge needs, how much room a narrow place has, and which orders are accepted.
- Scent, rivals, how much a raid carries, the ground's recovery, the scouts' advice, and the printed
  reports.
- In forests 1 to 3, a simple player wins if it builds, and loses if it doesn't. Not every forest
  is known to be winnable.
