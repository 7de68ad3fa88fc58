# Bridges Made of Ants

This is a terminal game in which you lead a colony of army ants. The colony has no nest. Its shelter
and its bridges are made of its own workers, so every shortcut leaves fewer ants to carry food.

You have 36 days to grow 10,000 ants into 20,000, so that the colony can divide. New ants come from
the *brood*, the larvae in the shelter, and the brood has to be fed and kept warm every night.

    stet build
    tmp/main             # Plays in a new forest.
    tmp/main --seed 1    # Plays in forest 1, where the same orders always give the same game.

The game draws a map, and then answers each line that you type. `help` lists the orders, and `rules`
explains the forest. Nothing is saved when you quit.

## How to play a day
Each day you give your resting ants their jobs, and then type `go`. A *raid* is a party that hunts
around one square for the day. A *crew* is the ants that make up a bridge over a stream, a ramp over
a log or roots, or a wall around a nest of rival ants. Raiders come home at night, but a crew stays
until you `release` it.

Here is the first day in forest 1. What you type is marked by `>`, which you leave out.

**First, look for prey.**

    > scout
    On the roads that you have:
    Raid   Prey  Minutes  Ants to strip  Room for
    M9    1,337        0          3,343       any
    J10   1,013       40          5,910       any
    N3    1,148       70          9,567       any
    P10     783       40          4,568       any
    L6      465       40          2,713       any
    If you build:
    Raid   Prey  Minutes  Ants to strip  Room for
    F5    1,197      110         13,965     1,800  bridge H8, wall E5
    S7      979       80          8,975     4,200  bridge Q7, wall T6
    C10   1,083      110         12,635     2,400  bridge H9
    D7    1,007      110         11,749     1,800  bridge H8, wall E5
    U5    1,001      140         14,181     1,200  ramp O5, wall T6

Each row is a *lead*, which is a raid that the scouts suggest. It gives the prey around a square,
the minutes that it takes to walk there, and the ants that it would take to *strip* the place, or
carry all of its prey home. "Room for" is how many raiders the narrowest place on the way lets
through in a day. Any more have to go around, or else they *jam* there and bring nothing. The row
ends with the orders for whatever is worth building.

The scouts have a limit. A lead's walls, bridges, ramps and "Room for" describe the way that its
first raiders would take as the day's only raid. Other raids and detours can lead elsewhere, so read
the raid's own reply too.

**Then give out the jobs.** You can raid any open ground in reach, whether or not it's a lead.
`raid f9 500` sends 500 ants, `raid f9` sends enough to strip the place, and `feed f9` sends the
fewest that will feed the brood tonight.

    > bridge h9
    The bridge at H9 has 400 ants. It takes 2,400 raiders a day.
    10,000 ants = 3,000 sheltering + 400 in bridges + 6,600 resting

    > feed f9
    2,400 ants will raid F9, 70 minutes away, for 551 prey.
    The brood will still be 70 food short.
    10,000 ants = 3,000 sheltering + 400 in bridges + 2,400 raiding + 4,200 resting

    > feed m9
    175 ants will raid M9, 0 minutes away, for 1,337 prey.
    The brood will be fed tonight.
    10,000 ants = 3,000 sheltering + 400 in bridges + 2,575 raiding + 4,025 resting

The bridge has room for only 2,400 raiders, so a second raid, at home on M9, makes up the rest of
the meal. These replies end with the *line of jobs*, which shows what the whole colony is doing.

**Finally, end the day.** If you'd like to look first, `tonight` shows the evening that `go` would
bring, and `try release h9; feed m9` plays those orders out without keeping them.

    > go
    --- Evening of day 1 ---
    Raid   Ants  Minutes  Food  Died
    F9    2,400       42   330    24
    M9      175        0    70     1
    Food brought home: 400. The brood ate its fill of 400, and 0 spoiled.
    Hungry nights here: 0 of 3. The brood will force a move:
      on day 5 at today's haul, or on day 5 if no more food comes.

    --- Day 2 of 36, at M9 ---
    4,000 larvae hatch on day 12. They need 440 food tonight, and 0 is stored.
    9,975 ants = 3,000 sheltering + 400 in bridges + 6,575 resting

On later days, once your raids are planned, `release idle` calls home the bridges and ramps that no
raid uses and no wall needs. Raided ground takes weeks to recover, so before long you'll have to
move. `move` lists good sites, and `move k11` marches to one, which takes part of the day. After
three hungry nights in one place the brood forces a move, and each evening warns you when that could
be.

## What is proved
The compiler proves that these rules hold in every game. They're about what the game works out,
before it's put into words.

**The jobs add up.**
- The jobs and the resting ants add up to the colony, whose size changes only by births and deaths.
- An accepted order that names a number gives its job just that many ants. `raid`, `feed` and
  `shelter` never take ants from another job.
- `tonight`, `try`, a refused order and a line that isn't understood all change nothing.

**Nobody is left behind.**
- Every crew and every raid always has a way home, over dry ground and bridges that hold.
- When a crew is released or thinned, or rain closes a bridge, exactly the jobs that are cut off
  end. When the colony moves, no crew or raid stays out.
- Each crew that leaves, and the brood in a move, goes all the way home over squares that were open
  before. No crew sets foot on a square whose own crew has already let go.
- The brood is never carried on a walk of over 150 minutes. Within that limit it takes the quickest
  way, counting the wait at the narrowest place, and the shorter walk on a tie. The march uses up
  that much daylight, with the time to pack, until none is left.
- Building, releasing a square and moving always finish. They can't crash, short of a crew of
  quadrillions.

**Traffic keeps to the roads.**
- Every trail is unbroken, and crosses a stream only where the bridge has the ants that it needs.
- No more raiders reach their targets through a narrow place than it has room for.
- Nobody jams while a way that's up to an hour longer has room as they set out.

**The evening is honest.**
- The food is exactly what the ground lost, and the ground then has one night's recovery. All of the
  food is eaten, spoils or is stored.
- If `go` comes straight after `jobs`, each raid finds the prey that `jobs` worked out for it.
- Jammed ants bring nothing, and nor do those without the daylight for one whole trip. The rest
  bring no more than they could carry in the daylight that's left, at six minutes or more to a
  square.
- Of the nests that were found along a trail, only the least walled in attacks. It kills a tenth of
  the raiders that it meets, less what its wall stops, rounded up once for the raid.
- A hundredth of the day's other raiders die, rounded down. Each is counted in the raid that has the
  hundredth ant.
- In a colony of three ants or more, the brood never forces a move before the day that's worked out
  for "if no more food comes". Once it does force a move, every raid is refused.

**The orders that plan for you keep their word.**
- If the day ends straight after `feed`, the brood lacks just the food that `feed` worked out.
- Going by the food and the jams that were counted for each size, `feed` sends the fewest ants that
  bring as much of the meal as its raid can without adding to the day's jams.
- When extra ants are proposed for a raid with no number, as to make up for rivals, the search among
  them picks the most that add to no jam, going by those counts.
- `release idle` calls home every bridge and ramp that doesn't hold, or that's on no raider's way,
  except a wall's only way home. It changes no other job, and takes no daylight. Each raid then
  brings the same food, and loses the same ants, as it would have without it.
- `release idle` is refused just when no crew can leave, as is always so straight after another.

The proofs take the standard library on trust. Apart from the orders that are said above to finish,
they don't rule out a crash, such as from a count that overflows.

## What is only tested
Everything else is tested by examples, and much of it by seasons of random orders too.

**The words.** Reading your orders and wording the replies aren't proved. Tests read the replies as
a player does, and check these things:
- The line of jobs has the ants that were ordered. Food, ants and larvae balance from one morning to
  the next, and the morning warns of a short shelter.
- Each jam, each nest that attacks and each crew that leaves is named, and tables keep their
  columns.
- A raid is shown the prey that the raids before it leave. It brings no more than that, and is
  marked "stripped" just when it brings it all.
- An order repeats just the other raids that it changes. Unless it's a move, it warns you if it
  costs the brood its fill.
- `tonight` and `try` print what the same orders and `go` then print.
- A forced move comes on the day that was printed for no more food, if none comes. If today's haul
  repeats, it comes on the day that was printed for that, which is tested up to the first hatching.

**The work that the proofs rely on.** Tests check these things:
- Each size's food and jams are counted rightly, so that `feed` chooses or refuses as a slow model
  does that ends the day with every number of ants.
- A raid with no number strips the place unless it jams, runs out of ants or would add to the jams.
  Extra ants are proposed only for prey that it would leave, and not once it jams, and it sends the
  number that was picked.
- The nests along a trail are found, and their kills are counted among the raid's dead.

**The rest of the game.** Tests check these things:
- The right orders are accepted, and bridges need the right number of ants, in rain or not.
- Raiders take the quickest way that has room, run faster on scent, and bring all that they can
  carry.
- The scouts' leads and the list of sites are chosen by their rules. A lead's first raider uses all
  that it builds, and meets just its nests and its narrowest place.
- `release idle` finishes, calls the farthest crews first, and keeps the right bridge for a wall.
- The warning of a move holds in a colony of under three ants too.
- In forests 1 to 3, a simple player wins if it builds, and loses if it doesn't. Other forests
  needn't be winnable.

## Where things are
NOTES.md has the exact rules. The orders are in src/game.stet, with most of the claims that the
compiler proves. A line goes from src/session.stet to one of those orders, and its reply is worded
in src/report.stet. The traffic's rules are defined in src/specs/, and the lemmas are in
src/proofs/.

Each .tests file in src/ is named for the module or the subject that it tests, except that sketch,
transcript, readers and orders hold shared helpers. The scripts in test/ give the built program its
largest inputs. To check a change, run `stet prove --thorough` and `stet test --thorough --scripts`.
