// Plans raids as a player does, and holds the game to its exact words.
import ./transcript { check_transcript }

test "a release tells what it does to the other raids, and to the meal" {
  check_transcript("""
    > bridge h9
    The bridge at H9 has 400 ants. It takes 2,400 raiders a day.
    10,000 ants = 3,000 sheltering + 400 in bridges + 6,600 resting

    > feed f9
    2,400 ants will raid F9, 70 minutes away, for 551 prey.
    The brood will still be 70 food short.
    10,000 ants = 3,000 sheltering + 400 in bridges + 2,400 raiding + 4,200 resting

    > feed m9
    175 ants will raid M9, 0 minutes away, for 1,337 prey.
    The brood will be fed tonight.
    10,000 ants = 3,000 sheltering + 400 in bridges + 2,575 raiding + 4,025 resting

    > try release h9
    --- Just trying ---
    The bridge at H9 comes apart, and 400 ants walk home.
    2,400 ants will raid F9, 250 minutes away, for 551 prey.
      1,400 ants will jam at J5.
      Rivals from E5 will kill 100 ants, unless they're walled in.
    The brood will now be 290 food short.
    10,000 ants = 3,000 sheltering + 2,575 raiding + 4,425 resting
    --- If day 1 ended now ---
    Raid   Ants  Minutes  Food  Died
    F9    2,400      254    40   123  1,400 jammed at J5, attacked from E5
    M9      175        0    70     1
    Food brought home: 110. The brood got 110 of the 400 it needed.
    Larvae lost to hunger: 725.
    Hungry nights here: 1 of 3. The brood will force a move:
      on day 4 at today's haul, or on day 4 if no more food comes.
    That would bring 110 food, against 400 now. Nothing has changed.

    > release m9
    The raid on M9 is called off.
    The brood will now be 70 food short.
    10,000 ants = 3,000 sheltering + 400 in bridges + 2,400 raiding + 4,200 resting
    """)
}

test "a raid, a wall or a bridge repeats the raids whose jams or rivals it changes" {
  check_transcript("""
    > bridge h9
    The bridge at H9 has 400 ants. It takes 2,400 raiders a day.
    10,000 ants = 3,000 sheltering + 400 in bridges + 6,600 resting

    > raid f9 2400
    2,400 ants will raid F9, 70 minutes away, for 551 prey.
    10,000 ants = 3,000 sheltering + 400 in bridges + 2,400 raiding + 4,200 resting

    > feed m9
    175 ants will raid M9, 0 minutes away, for 1,337 prey.
    The brood will be fed tonight.
    10,000 ants = 3,000 sheltering + 400 in bridges + 2,575 raiding + 4,025 resting

    > raid b10 2400
    2,400 ants will raid B10, 120 minutes away, for 1,005 prey.
      1,200 ants will jam at H9.
      Rivals from A11 will kill 120 ants, unless they're walled in.
    2,400 ants will raid F9, 70 minutes away, for 551 prey.
      1,200 ants will jam at H9.
    The brood will now be 73 food short.
    10,000 ants = 3,000 sheltering + 400 in bridges + 4,975 raiding + 1,625 resting

    > wall a11
    The wall at A11 has 400 ants. It holds.
    2,400 ants will raid B10, 120 minutes away, for 1,005 prey.
      1,200 ants will jam at H9.
    10,000 ants = 3,000 sheltering + 400 in bridges + 400 in walls + 4,975 raiding
    + 1,225 resting

    > bridge h9 800
    The bridge at H9 has 800 ants. It takes 4,800 raiders a day.
    2,400 ants will raid F9, 70 minutes away, for 551 prey.
    2,400 ants will raid B10, 120 minutes away, for 1,005 prey.
    10,000 ants = 3,000 sheltering + 800 in bridges + 400 in walls + 4,975 raiding
    + 825 resting

    > bridge h9 400
    The bridge at H9 has 400 ants. It takes 2,400 raiders a day.
    2,400 ants will raid F9, 70 minutes away, for 551 prey.
      1,200 ants will jam at H9.
    2,400 ants will raid B10, 120 minutes away, for 1,005 prey.
      1,200 ants will jam at H9.
    The brood will now be 62 food short.
    10,000 ants = 3,000 sheltering + 400 in bridges + 400 in walls + 4,975 raiding
    + 1,225 resting

    > raid b10 0
    Nobody will raid B10.
    2,400 ants will raid F9, 70 minutes away, for 551 prey.
    10,000 ants = 3,000 sheltering + 400 in bridges + 400 in walls + 2,575 raiding
    + 3,625 resting
    """)
}
