THE SEASON  Three broods hatch, one every 12 nights. Each starts with two
  larvae for every five workers, so early losses cost the most.
THE BROOD  Larvae eat more each night, and die if they're hungry or cold. A
  third of the spare food spoils overnight. After three hungry nights in one
  place, the brood allows no raids until the colony moves.
RAIDS  A raid lasts a day, and hunts two steps around its target. The shorter
  the trail, the more trips each ant makes. One raider in a hundred dies, so
  send no more than you need. Stripped ground takes four weeks to recover.
TRAFFIC  Raiders follow scent, and run faster on it. Vines, logs, roots and
  bridges are narrow, and the ants that don't fit spend the day in a jam.
BUILDING  Builders carry no food, and stay until you release them. Once a
  bridge or a ramp holds, each ant in it makes room for six raiders. In rain,
  a bridge needs half as many ants again. You get a day's warning.
RIVALS  They roam two steps from their nest, over open ground only, and kill a
  tenth of the raiders that pass there, unless a wall shuts them in.
MOVING  A new home is at least 4 steps and at most 150 minutes away. The march
  uses up daylight, most of all through a narrow place. All that you've built
  comes apart from the rear, and follows the colony.
