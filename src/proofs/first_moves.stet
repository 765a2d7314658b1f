// Shows that a first move's true class is never ruled out.
part of first_moves

pub proof fn true_class_is_possible(
  after: Analysis,
  position: Position,
  is_intended: Bool,
  moves_left: Int,
  game: Game,
) {
  require is_analysis_of(after, position, false, moves_left), completes(game, position)
  claim may_be(true_class(game, is_intended, moves_left), after, is_intended)

  prove answers_fit(after.moves, game.moves, moves_left) by {
    prove every at, defense in after.moves {
      defense.after.forces_mate is :unknown
        or (defense.after.forces_mate is :yes) == white_wins(game.moves[at], true, moves_left)
    } by {
      answer_is_final(defense.after, position.moves[at].after, true, moves_left, game.moves[at])
    }
  }

  refutations_are_bounded(after.moves, game.moves, moves_left)
}

spec fn answers_fit(listed: [Branch], actual: [Game], moves_left: Int) -> Bool {
  listed.size <= actual.size and every at, defense in listed {
    defense.after.forces_mate is :unknown
      or (defense.after.forces_mate is :yes) == white_wins(actual[at], true, moves_left)
  }
}

proof fn refutations_are_bounded(listed: [Branch], actual: [Game], moves_left: Int) {
  require answers_fit(listed, actual, moves_left)

  spec refutations = actual.count(defense => not white_wins(defense, true, moves_left))
  claim refutations >= listed.count(defense => defense.after.forces_mate is :no)
  claim if listed.size == actual.size {
    refutations <= listed.count(defense => defense.after.forces_mate is not :yes)
  }

  if listed.size > 0 {
    refutations_are_bounded(listed[1..], actual[1..], moves_left)
  }
}
