// Plans raids as a player does, and holds the game to its exact words.
import ./transcript { check_transcript }

test "a release tells what it does to the other raids, and to the meal" {
  check_transcript("""
    > bridge h9
    The bridge at H9 has 400 ants. It takes 2,400 raiders a day.
    10,000 ants = 3,000 sheltering + 400 in bridges + 6,600 resting

    > feed f9
    2,400 ants will raid F9, 70 minutes away, for 551 prey.
    The brood will still be 70 food short.
    10,000 ants = 3,000 sheltering + 400 in bridges + 2,400 raiding + 4,200 resting

    > feed m9
    175 ants will raid M9, 0 minutes away, for 1,337 prey.
    The brood will be fed tonight.
    10,000 ants = 3,000 sheltering + 400 in bridges + 2,575 raiding + 4,025 resting

    > try release h9
    --- Just trying ---
    The bridge at H9 comes apart, and 400 ants walk home.
    2,400 ants will raid F9, 250 minutes away, for 551 prey.
      1,400 ants will jam at J5.
      Rivals from E5 will kill 100 ants, unless they're walled in.
    The brood will now be 290 food short.
    10,000 ants = 3,000 sheltering + 2,575 raiding + 4,425 resting
    --- If day 1 ended now ---
    Raid   Ants  Minutes  Food  Died
    F9    2,400      254    40   123  1,400 jammed at J5, attacked from E5
    M9      175        0    70     1
    Food brought home: 110. The brood got 110 of the 400 it needed.
    Larvae lost to hunger: 725.
    Hungry nights here: 1 of 3. The brood will force a move:
      on day 4 at today's haul, or on day 4 if no more food comes.
    That would bring 110 food, against 400 now. Nothing has changed.

    > release m9
    The raid on M9 is called off.
    The brood will now be 70 food short.
    10,000 ants = 3,000 sheltering + 400 in bridges + 2,400 raiding + 4,200 resting
    """)
}

test "a raid, a wall or a bridge repeats the raids whose jams or rivals it changes" {
  check_transcript("""
    > bridge h9
    The bridge at H9 has 400 ants. It takes 2,400 raiders a day.
    10,000 ants = 3,000 sheltering + 400 in bridges + 6,600 resting

    > raid f9 2400
    2,400 ants will raid F9, 70 minutes away, for 551 prey.
    10,000 ants = 3,000 sheltering + 400 in bridges + 2,400 raiding + 4,200 resting

    > feed m9
    175 ants will raid M9, 0 minutes away, for 1,337 prey.
    The brood will be fed tonight.
    10,000 ants = 3,000 sheltering + 400 in bridges + 2,575 raiding + 4,025 resting

    > raid b10 2400
    2,400 ants will raid B10, 120 minutes away, for 1,005 prey.
      1,200 ants will jam at H9.
      Rivals from A11 will kill 120 ants, unless they're walled in.
    2,400 ants will raid F9, 70 minutes away, for 551 prey.
      1,200 ants will jam at H9.
    The brood will now be 73 food short.
    10,000 ants = 3,000 sheltering + 400 in bridges + 4,975 raiding + 1,625 resting

    > wall a11
    The wall at A11 has 400 ants. It holds.
    2,400 ants will raid B10, 120 minutes away, for 1,005 prey.
      1,200 ants will jam at H9.
    10,000 ants = 3,000 sheltering + 400 in bridges + 400 in walls + 4,975 raiding
    + 1,225 resting

    > bridge h9 800
    The bridge at H9 has 800 ants. It takes 4,800 raiders a day.
    2,400 ants will raid F9, 70 minutes away, for 551 prey.
    2,400 ants will raid B10, 120 minutes away, for 1,005 prey.
    10,000 ants = 3,000 sheltering + 800 in bridges + 400 in walls + 4,975 raiding
    + 825 resting

    > bridge h9 400
    The bridge at H9 has 400 ants. It takes 2,400 raiders a day.
    2,400 ants will raid F9, 70 minutes away, for 551 prey.
      1,200 ants will jam at H9.
    2,400 ants will raid B10, 120 minutes away, for 1,005 prey.
      1,200 ants will jam at H9.
    The brood will now be 62 food short.
    10,000 ants = 3,000 sheltering + 400 in bridges + 400 in walls + 4,975 raiding
    + 1,225 resting

    > raid b10 0
    Nobody will raid B10.
    2,400 ants will raid F9, 70 minutes away, for 551 prey.
    10,000 ants = 3,000 sheltering + 400 in bridges + 400 in walls + 2,575 raiding
    + 3,625 resting
    """)
}

test "a raid that's too far for the daylight is refused, unless it has no ants" {
  check_transcript(
    """
      > move e10
      The shelter unlinks, and the column carries the brood by L9 K9 J9 J10 I10 H10
      G10 F10 E10.
      Every ant has reached E10, with 150 minutes of daylight left.
      10,000 ants = 3,000 sheltering + 7,000 resting

      > raid q10 1200
      There isn't enough daylight for that raid.

      > raid q10
      There isn't enough daylight for that raid.

      > feed q10
      There isn't enough daylight for that raid.

      > raid q10 0
      Nobody will raid Q10.
      10,000 ants = 3,000 sheltering + 7,000 resting

      > raid e10 100
      100 ants will raid E10, 0 minutes away, for 1,379 prey.
      10,000 ants = 3,000 sheltering + 100 raiding + 6,900 resting

      > tonight
      --- If day 1 ended now ---
      Raid  Ants  Minutes  Food  Died
      E10    100        0     8     1
      Food brought home: 8. The brood got 8 of the 400 it needed.
      Larvae lost to hunger: 980.
      Hungry nights here: 1 of 3. The brood will force a move:
        on day 4 at today's haul, or on day 4 if no more food comes.
      """,
    seed: 3,
  )
}

test "after a release, only the raiders whose trip still fits bring food" {
  check_transcript("""
    > move t5
    The shelter unlinks, and the column carries the brood by M8 M7 M6 M5 N5 O5 P5
    Q5 R5 S5 T5.
    Every ant has reached T5, with 205 minutes of daylight left.
    10,000 ants = 3,000 sheltering + 7,000 resting

    > bridge q4
    The bridge at Q4 has 600 ants. It takes 3,600 raiders a day.
    10,000 ants = 3,000 sheltering + 600 in bridges + 6,400 resting

    > raid n3 600
    There isn't enough daylight for that raid.

    > raid o3 600
    600 ants will raid O3, 70 minutes away, for 1,116 prey.
      Rivals from T6 will kill 60 ants, unless they're walled in.
    10,000 ants = 3,000 sheltering + 600 in bridges + 600 raiding + 5,800 resting

    > release q4
    The bridge at Q4 comes apart, and 600 ants walk home.
    600 ants will raid O3, 90 minutes away, for 1,116 prey.
      Rivals from T6 will kill 60 ants, unless they're walled in.
    10,000 ants = 3,000 sheltering + 600 raiding + 6,400 resting

    > tonight
    --- If day 1 ended now ---
    Raid  Ants  Minutes  Food  Died
    O3     600       81     0    65  attacked from T6
    Food brought home: 0. The brood got 0 of the 400 it needed.
    Larvae lost to hunger: 1,000.
    Hungry nights here: 1 of 3. The brood will force a move:
      on day 4 at today's haul, or on day 4 if no more food comes.

    > bridge q4
    The bridge at Q4 has 600 ants. It takes 3,600 raiders a day.
    600 ants will raid O3, 70 minutes away, for 1,116 prey.
      Rivals from T6 will kill 60 ants, unless they're walled in.
    10,000 ants = 3,000 sheltering + 600 in bridges + 600 raiding + 5,800 resting

    > raid o3 1200
    1,200 ants will raid O3, 70 minutes away, for 1,116 prey.
      Rivals from T6 will kill 120 ants, unless they're walled in.
    10,000 ants = 3,000 sheltering + 600 in bridges + 1,200 raiding + 5,200 resting

    > release q4
    The bridge at Q4 comes apart, and 600 ants walk home.
    1,200 ants will raid O3, 90 minutes away, for 1,116 prey.
      Rivals from T6 will kill 120 ants, unless they're walled in.
    10,000 ants = 3,000 sheltering + 1,200 raiding + 5,800 resting

    > tonight
    --- If day 1 ended now ---
    Raid   Ants  Minutes  Food  Died
    O3    1,200       72     6   130  attacked from T6
    Food brought home: 6. The brood got 6 of the 400 it needed.
    Larvae lost to hunger: 985.
    Hungry nights here: 1 of 3. The brood will force a move:
      on day 4 at today's haul, or on day 4 if no more food comes.

    > raid o3 0
    Nobody will raid O3.
    10,000 ants = 3,000 sheltering + 7,000 resting
    """)
}

test "the scouts name a nest that scent will lead the raid past" {
  check_transcript(
    """
      > raid j11
      7,000 ants will raid J11, 50 minutes away, for 1,174 prey.
      10,000 ants = 3,000 sheltering + 7,000 raiding + 0 resting

      > go
      --- Evening of day 1 ---
      Raid   Ants  Minutes   Food  Died
      J11   7,000       30  1,174    70  stripped
      Food brought home: 1,174. The brood ate its fill of 400, and 258 spoiled.
      Hungry nights here: 0 of 3. The brood will force a move:
        on day 35 at today's haul, or on day 6 if no more food comes.

      --- Day 2 of 36, at M9 ---
      4,000 larvae hatch on day 12. They need 440 food tonight, and 516 is stored.
      9,930 ants = 3,000 sheltering + 6,930 resting

      > scout
      On the roads that you have:
      Raid   Prey  Minutes  Ants to strip  Room for
      M9      731        0          1,828       any
      L6    1,002       40          5,845       any  wall J7
      M3    1,108       60          8,310       any
      E10   1,688      110         19,694     1,200  wall D9
      J4    1,231       80         11,285       any  wall J7
      If you build:
      Raid   Prey  Minutes  Ants to strip  Room for
      E9    1,604       80         14,704     2,400  bridge I9, wall D9
      C11   1,205      120         15,063     1,200  bridge G11, wall D9
      C7    1,226      120         15,325     2,400  bridge I9, wall D9
      H8      714       60          5,355     2,400  bridge I9
      V10     861      100          9,328     2,200  ramp Q9, bridge S9

      > raid l6
      5,845 ants will raid L6, 36 minutes away, for 1,002 prey.
        Rivals from J7 will kill 585 ants, unless they're walled in.
      9,930 ants = 3,000 sheltering + 5,845 raiding + 1,085 resting

      > wall j7
      The wall at J7 has 300 ants. It holds.
      5,845 ants will raid L6, 36 minutes away, for 1,002 prey.
      9,930 ants = 3,000 sheltering + 300 in walls + 5,845 raiding + 785 resting
      """,
    seed: 117,
  )
}

test "the scouts drop a lead whose raid wouldn't use its ramp, and don't replace it" {
  check_transcript(
    """
      > bridge h2
      The bridge at H2 has 500 ants. It takes 3,000 raiders a day.
      10,000 ants = 3,000 sheltering + 500 in bridges + 6,500 resting

      > raid d2
      6,500 ants will raid D2, 160 minutes away, for 1,200 prey.
        3,500 ants will jam at H2.
      10,000 ants = 3,000 sheltering + 500 in bridges + 6,500 raiding + 0 resting

      > go
      --- Evening of day 1 ---
      Raid   Ants  Minutes  Food  Died
      D2    6,500       96   230    65  3,500 jammed at H2
      Food brought home: 230. The brood got 230 of the 400 it needed.
      Larvae lost to hunger: 425.
      Hungry nights here: 1 of 3. The brood will force a move:
        on day 4 at today's haul, or on day 4 if no more food comes.

      --- Day 2 of 36, at M9 ---
      3,575 larvae hatch on day 12. They need 394 food tonight, and 0 is stored.
      9,935 ants = 2,681 sheltering + 500 in bridges + 6,754 resting

      > scout
      On the roads that you have:
      Raid   Prey  Minutes  Ants to strip  Room for
      L9    1,225       10          4,084       any
      M6    1,279       30          6,395       any
      J7    1,552       50         10,347       any
      P9      588       30          2,940       any
      N3      787       70          6,559       any
      If you build:
      Raid   Prey  Minutes  Ants to strip  Room for
      E11   1,478      100         16,012     2,200  bridge H9, ramp G9, wall I10
      U4    1,011      130         13,480     1,800  bridge S6, wall T4
      M14     568       50          3,787     3,000  bridge M12
      D8      814      100          8,819     2,200  bridge H8, ramp G8, wall I10
      """,
    seed: 104,
  )
}

test "raiders go around a full place by a way that's exactly an hour longer" {
  check_transcript(
    """
      > raid s8 1200
      1,200 ants will raid S8, 130 minutes away, for 318 prey.
      10,000 ants = 3,000 sheltering + 1,200 raiding + 5,800 resting

      > tonight
      --- If day 1 ended now ---
      Raid   Ants  Minutes  Food  Died
      S8    1,200      164    91    12
      Food brought home: 91. The brood got 91 of the 400 it needed.
      Larvae lost to hunger: 772.
      Hungry nights here: 1 of 3. The brood will force a move:
        on day 4 at today's haul, or on day 4 if no more food comes.

      > raid s8 2400
      2,400 ants will raid S8, 130 minutes away, for 318 prey.
      10,000 ants = 3,000 sheltering + 2,400 raiding + 4,600 resting

      > tonight
      --- If day 1 ended now ---
      Raid   Ants  Minutes  Food  Died
      S8    2,400      178   154    24
      Food brought home: 154. The brood got 154 of the 400 it needed.
      Larvae lost to hunger: 615.
      Hungry nights here: 1 of 3. The brood will force a move:
        on day 4 at today's haul, or on day 4 if no more food comes.
      """,
    seed: 30,
  )
}
