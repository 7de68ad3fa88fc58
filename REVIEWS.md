# Reviews

## 2027-01-08, at 47ad95a
Two small bugs were found, both about jams. None was found in `release idle`.

### What was tried
- A season of random orders in each of 300 forests, through the built program, beside a separate
  model of the traffic and of `release idle`. The jams, the evening's minutes, the line of jobs and
  `tonight` against `go` agreed on all 10,800 days. So did 6,522 uses of `release idle`: who left,
  in what order, the raids afterward, and a second use. Nothing crashed.
- A raid with no number on every square in reach in forests 1 to 200, with and without the scouts'
  bridges and ramps, and one of 2,400 on every such square in forests 1 to 60.
- Odd input: CR LF, a byte-order mark, bytes that aren't UTF-8, control characters, the largest
  numbers and seeds, a line of 50 MB, 20,000 orders in one `try`, and the game's own output.
- `feed` with a raid on every square in reach, which took 4.5 seconds on four cores.

### Bugs
**1. A raid with no number gets extra ants that only jam, and can bring less food for it.**
- Input: in forest 19, `bridge j9`, `raid h9`, `tonight`.
- Right: 2,400 ants, the size for its 360 prey. They all get through, fill the ways there, and bring
  321 food. NOTES.md and README.md say that such a raid gets no extra ants for a jam.
- Seen: it sends 2,719, and all 319 of the extra ants jam at J9. The raid brings 318, and 3 more
  ants and 8 more larvae die.
- Also: in forest 51, `raid q9` sends 6,268, of which 1,268 jam, for 432 food. The 4,987 that its
  prey calls for bring 438, with no jam. On day 1 with nothing built, 15 of the 200 forests have a
  square where a raid gets extra ants and then jams.

**2. Raiders can jam although a way that's exactly an hour longer has room.**
- Input: in forest 30, `raid s8 2400`.
- Right: 1,200 get through. Once 1,000 have filled the log at R8, the way over it takes 104 minutes.
  The way around, by Q8 Q7 R7 S7, takes 164 and has room for 200 more. NOTES.md says that raiders
  go "up to an hour out of their way", and README.md that they "jam only if no way within an hour
  has room".
- Seen: "1,400 ants will jam at R8.", and nobody goes around. It's rare, and was never seen with a
  detour of under an hour.

### For the owner to decide
These look deliberate, or follow from a written rule, but could hurt a player.
- **A jam is named at the full place that's farthest from home.** In forest 2, `raid f6 2400` says
  that 1,200 jam at G6. Their way there is over the vine at L5, which the other 1,200 have filled,
  so it reads as if 2,400 crossed a vine with room for 1,200. A player who answers with `bridge g5`
  spends 300 ants, and then 1,200 jam at L5. Should it name the first full place, or all of them?
- **`release idle` keeps a wall's bridge without saying so.** This is the open question in NOTES.md.
  In forest 26, give `bridge o12 6000`, `bridge q12`, `wall q15 1` and `release idle`. It frees the
  200 at Q12, and keeps 6,000 out for a wall of one ant. The ticket says "With no raids, all are
  idle", but also that walls stay. If such a bridge is to stay, should the reply name it?
- **On the day of a forced move, `release idle` takes the bridges that the march could use.** In
  forest 1, after `bridge h9` and three of `go`, it puts `move f9` out of reach. That's as the ticket
  says, and building again is free.
- **A later raid can undo "The brood will be fed tonight" with no warning.** In forest 1, give
  `bridge h9`, `feed f9`, `feed m9` and `raid b10 2400`. The reply gives B10's jam, but not that
  1,200 of F9's ants now jam too, since F9's prey is the same. 182 larvae starve, unless the player
  looks at `jobs` or `tonight`. Should a reply also repeat the raids whose jams it changes?

## 2027-01-08, at 391653a
This review looked where the last one didn't: at the scouts, moves, rivals, rain, the map and the end
of the season. Two more small bugs were found. The two above weren't tried again, and the code hasn't
changed since.

### What was tried
- A season in each of forests 301 to 420, through the built program, with moves, scouts' leads and
  rain. 42,038 leads were tried as given, and none had the wrong prey, too few minutes or a jam within
  its room (up to 1,000 ants). All 21,507 listed sites took the minutes shown, and the map agreed
  with `jobs` on all 4,320 days. Nothing crashed, and no line was over 79 characters.
- In forests 1 to 200: the scouts' leads on the day after a raid, the first forced move, and each
  site's "Prey nearby" against the ground.
- Twelve seasons played to win, with up to 17,000 ants before the last hatching. `tonight` agreed with
  `go`, and the last count and the verdict were right. The slowest line, with two of `feed` beside
  some twenty small raids, took 5.5 seconds on a busy machine.
- The tests' simple player in forests 1 to 100. It won 78, and never ended below 18,532, so no forest
  looks hopeless.
- A real terminal, Ctrl-D, bad options, closed or unreadable input, a full disk, odd numbers, and
  Unicode spaces meant to slip `go` into `try`.

### Bugs
**1. The scouts can show a raid as safe when it will pass a nest of rivals.**
- Input: in forest 117, `raid j11`, `go`, `scout`, `raid l6`.
- Right: the lead for L6 says "wall J7", as the lead for E10 says "wall D9". It's the only raid of the
  day, and nothing jams. NOTES.md excuses only the scouts' "Ants to strip" from allowing for scent.
- Seen: L6 is listed with nothing to build. The raid follows yesterday's scent by L9 L8 L7, and
  "Rivals from J7 will kill 585 ants". That reply does warn, so the player can still build the wall.
- Also: in forest 173, `raid p12`, `go`, `scout` and `raid p5` lose 693 ants to Q7 in the same way.
  And the scouts can advise building what the raid then doesn't use. In forest 104, after `bridge h2`,
  `raid d2` and `go`, they give "ramp G6" for E4. After `ramp g6` and `raid e4 1000`, `release idle`
  takes that ramp away. Of the 42,038 leads, 64 missed a nest and 9 had an unused bridge or ramp.

**2. A raid brings food from a place that it hasn't the daylight to reach.**
- Input: in forest 3, `move e10`, `raid q10 1200`, `go`.
- Right: no food. The move leaves 150 minutes, and even the last wave takes 174 to get there, one way.
  README.md says, as proved, that raiders "bring no more than they could carry in the daylight that's
  left after any move".
- Seen: the raid brings 14 food. In forest 1, `move t5` and `raid f5 1000` bring 10, from 238 minutes
  away with 205 left. The amounts are small. If parts of a trip are meant to count, then it's README.md
  that's wrong, and no page gives that rule.

### For the owner to decide
These look deliberate, or follow from a written rule, but could hurt a player.
- **Releasing a bridge can wreck a raid with no warning, if there's a long way around.** In forest 1,
  give `bridge h9`, `feed f9`, `feed m9` and `release h9`. The reply says only that the bridge comes
  apart. F9 isn't called off, but now takes 254 minutes, jams 1,400 ants and passes rivals. The day's
  food falls from 400 to 110, and 725 larvae starve. Should `release` and the building orders repeat
  the raids that they change, as `raid` does?
- **The list of sites, and a forced move, take no account of rivals.** In forest 1, the first site is
  T5, beside the nest at T6, so every raid from there loses a tenth until it's walled in. Four of `go`
  leave the colony on rivals' ground in 53 of forests 1 to 200. Should the list name the nest?
- **A site's "Prey nearby" counts prey across streams.** In forest 150, I13 comes first with 2,964,
  but only 1,107 of that is within 150 minutes' walk without a bridge. A forced move goes by the same
  number. No page says what it counts.
- **"Unless they're walled in" may not save anyone.** Only the worst nest on a way is named. In forest
  388, `bridge j12` and `raid f14 1000` say that G14 will kill 100. `wall g14` spends 500 ants and says
  "It holds.", and then G15 kills the same 100. Should a raid's reply name every nest on its way?
