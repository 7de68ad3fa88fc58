ORDERS (K7 stands for any square. N is a number of ants, or all, or left out.)
  bridge K7 N   Span a stream. More ants than it needs make it wider.
  ramp K7 N     Smooth the way over a log or roots.
  release K7    Call those ants home.
  map           Draw the forest floor.
  quit          Give up the game.
