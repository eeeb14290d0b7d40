stet 56 sha384:658c0ceddce032c2ec93ad0d6c2df790ca35b82e3f3ce2910de0543e517042ed50e513aa28f6096ac7d51be6bb79e9c1

// The sites that the page may load from or send to. It checks each address against this as it runs (stet doc NEEDS, Pages).
limits site
  may connect to self

  // The sketch never uses an unsolved size. Nothing that draws can ask a panel for its answer, have
  // the solver find it, or play a game of its own.
  only site/src/puzzles/, site/src/rules/board may use site/src/rules/panel.Panel.answer
  only site/src/rules/game may use site/src/rules/board.Board.new
  only site/src/rules/confirming may use site/src/rules/solver.solved
  only site/src/rules/confirming, site/src/play/ may use site/src/rules/solver.stet
  only site/src/play/ may use site/src/rules/game.stet

  // The parts of a move are reached only through a game.
  only site/src/rules/game may use site/src/rules/entry.stet, site/src/rules/work.stet
  only site/src/rules/game, site/src/rules/entry may use site/src/rules/writing.stet
  only site/src/rules/entry may use site/src/rules/confirming.stet

  // Nor can it work out what a seam gives, or what a letter stands for, ahead of the player.
  only site/src/rules/, site/src/play/ may use site/src/rules/marks.forced_by, site/src/rules/board.Board.value_of
  only site/src/rules/ may use site/src/rules/algebra.solve_for
  only site/src/play/ may use site/src/rules/elimination.stet

ui site/
