ORDERS (K7 stands for any square. N is a number of ants, or all, or left out.)
  raid K7 N     Hunt around K7 today. With no N, send enough to strip it.
  feed K7       Raid K7 with the fewest ants that feed the brood tonight.
  bridge K7 N   Span a stream. More ants than it needs make it wider.
  ramp K7 N     Smooth the way over a log or roots.
  wall K7 N     Shut in a nest of rivals. Half a wall stops half of them.
  shelter N     Size the shelter for tonight. If it's thin, larvae die of cold.
  release K7    Call those ants home.
  release idle  Call home the bridges and ramps that no raid or wall needs.
  move K7       March to a new home now. By itself, move lists good sites.
  tonight       Show the evening that go would bring, without ending the day.
  try A; B      Play out orders, such as try move K7; feed K7, and keep none.
  go            Set the raids going, and end the day.
  scout         Find the best raids, and the shortcuts that are worth a look.
  jobs          List every job, with its ants.
  map           Draw the forest floor, with today's trails.
  scent         Draw the scent that's left from earlier days.
  rules         Explain how the forest and the colony work.
  quit          Give up the game.
