// Shows that a first move's true class is never ruled out.
part of first_moves

pub proof fn true_class_is_possible(
  after: Analysis,
  position: Position,
  is_intended: Bool,
  moves_left: Int,
  game: Game,
) {
  require is_analysis_of(after, position, false, moves_left), completes(game, position)
  claim may_be(true_class(game, is_intended, moves_left), after, is_intended)

  prove answers_fit(after.moves, game.moves, moves_left) by {
    prove every at, defense in after.moves {
      defense.after.forces_mate is :unknown
        or (defense.after.forces_mate is :yes) == white_wins(game.moves[at], true, moves_left)
    } by {
      answer_is_final(defense.after, position.moves[at].after, true, moves_left, game.moves[at])
    }
  }

  refutations_are_bounded(after.moves, game.moves, moves_left)
}

spec fn answers_fit(listed: [Branch], actual: [Game], moves_left: Int) -> Bool {
  listed.size <= actual.size and every at, defense in listed {
    defense.after.forces_mate is :unknown
      or (defense.after.forces_mate is :yes) == white_wins(actual[at], true, moves_left)
  }
}

proof fn refutations_are_bounded(listed: [Branch], actual: [Game], moves_left: Int) {
  require answers_fit(listed, actual, moves_left)

  spec refutations = actual.count(defense => not white_wins(defense, true, moves_left))
  claim refutations >= listed.count(defense => defense.after.forces_mate is :no)
  claim if listed.size == actual.size {
    refutations <= listed.count(defense => defense.after.forces_mate is not :yes)
  }

  if listed.size > 0 {
    refutations_are_bounded(listed[1..], actual[1..], moves_left)
  }
}

proof fn refutations_are_right(
  move: FirstMove,
  after: Analysis,
  position: Position,
  moves_left: Int,
) {
  require is_analysis_of(after, position, false, moves_left), move.forces_mate == after.forces_mate
  require move.refutations.size == after.moves.count(defense => defense.after.forces_mate is :no)
  require every label: Text {
    move.refutations.has(label)
      == any defense in after.moves { defense.label == label and defense.after.forces_mate is :no }
  }

  require if move.class is :settled(:try) {
    after.forces_mate is :no and may_be(:try, after, false) and not may_be(:failure, after, false)
  }

  claim refutations_fit(move, position, moves_left)

  answer_is_exact(after, position, false, moves_left)
  prove every at, defense in position.moves {
    after.moves[at].label == defense.label
      and may_win(defense.after, true, moves_left) == (after.moves[at].after.forces_mate is not :no)
  } by {
    answer_is_exact(after.moves[at].after, defense.after, true, moves_left)
  }

  if move.class is :settled(:try) { try_has_one_refutation(after, position, moves_left) }
}

proof fn try_has_one_refutation(after: Analysis, position: Position, moves_left: Int) {
  require is_analysis_of(after, position, false, moves_left), after.forces_mate is :no
  require may_be(:try, after, false), not may_be(:failure, after, false)
  claim after.moves.count(defense => defense.after.forces_mate is :no) == 1
  claim every defense in after.moves {
    if defense.after.forces_mate is :no { is_only_refutation(defense.label, position, moves_left) }
  }

  prove every at, defense in after.moves {
    if defense.after.forces_mate is :no { is_only_refutation(defense.label, position, moves_left) }
  } by {
    prove every game: Game {
      if completes(game, position) {
        every other, reply in game.moves { white_wins(reply, true, moves_left) == (other != at) }
      }
    } by {
      prove every other, reply in game.moves {
        white_wins(reply, true, moves_left) == (other != at)
      } by {
        answer_is_final(
          after.moves[other].after,
          position.moves[other].after,
          true,
          moves_left,
          reply,
        )
      }
    }
  }
}
