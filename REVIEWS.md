# Reviews

## 2027-01-08, at 47ad95a
Two small bugs were found, both about jams. None was found in `release idle`.

### What was tried
- A season of random orders in each of 300 forests, through the built program, beside a separate
  model of the traffic and of `release idle`. The jams, the evening's minutes, the line of jobs and
  `tonight` against `go` agreed on all 10,800 days. So did 6,522 uses of `release idle`: who left,
  in what order, the raids afterward, and a second use. Nothing crashed.
- A raid with no number on every square in reach in forests 1 to 200, with and without the scouts'
  bridges and ramps, and one of 2,400 on every such square in forests 1 to 60.
- Odd input: CR LF, a byte-order mark, bytes that aren't UTF-8, control characters, the largest
  numbers and seeds, a line of 50 MB, 20,000 orders in one `try`, and the game's own output.
- `feed` with a raid on every square in reach, which took 4.5 seconds on four cores.

### Bugs
**1. A raid with no number gets extra ants that only jam, and can bring less food for it.**
- Input: in forest 19, `bridge j9`, `raid h9`, `tonight`.
- Right: 2,400 ants, the size for its 360 prey. They all get through, fill the ways there, and bring
  321 food. NOTES.md and README.md say that such a raid gets no extra ants for a jam.
- Seen: it sends 2,719, and all 319 of the extra ants jam at J9. The raid brings 318, and 3 more
  ants and 8 more larvae die.
- Also: in forest 51, `raid q9` sends 6,268, of which 1,268 jam, for 432 food. The 4,987 that its
  prey calls for bring 438, with no jam. On day 1 with nothing built, 15 of the 200 forests have a
  square where a raid gets extra ants and then jams.

**2. Raiders can jam although a way that's exactly an hour longer has room.**
- Input: in forest 30, `raid s8 2400`.
- Right: 1,200 get through. Once 1,000 have filled the log at R8, the way over it takes 104 minutes.
  The way around, by Q8 Q7 R7 S7, takes 164 and has room for 200 more. NOTES.md says that raiders
  go "up to an hour out of their way", and README.md that they "jam only if no way within an hour
  has room".
- Seen: "1,400 ants will jam at R8.", and nobody goes around. It's rare, and was never seen with a
  detour of under an hour.

### For the owner to decide
These look deliberate, or follow from a written rule, but could hurt a player.
- **A jam is named at the full place that's farthest from home.** In forest 2, `raid f6 2400` says
  that 1,200 jam at G6. Their way there is over the vine at L5, which the other 1,200 have filled,
  so it reads as if 2,400 crossed a vine with room for 1,200. A player who answers with `bridge g5`
  spends 300 ants, and then 1,200 jam at L5. Should it name the first full place, or all of them?
- **`release idle` keeps a wall's bridge without saying so.** This is the open question in NOTES.md.
  In forest 26, give `bridge o12 6000`, `bridge q12`, `wall q15 1` and `release idle`. It frees the
  200 at Q12, and keeps 6,000 out for a wall of one ant. The ticket says "With no raids, all are
  idle", but also that walls stay. If such a bridge is to stay, should the reply name it?
- **On the day of a forced move, `release idle` takes the bridges that the march could use.** In
  forest 1, after `bridge h9` and three of `go`, it puts `move f9` out of reach. That's as the ticket
  says, and building again is free.
- **A later raid can undo "The brood will be fed tonight" with no warning.** In forest 1, give
  `bridge h9`, `feed f9`, `feed m9` and `raid b10 2400`. The reply gives B10's jam, but not that
  1,200 of F9's ants now jam too, since F9's prey is the same. 182 larvae starve, unless the player
  looks at `jobs` or `tonight`. Should a reply also repeat the raids whose jams it changes?
