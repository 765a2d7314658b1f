// Shows that an unknown answer could really go either way, by building a game for each.
import ../forcing { Analysis, answer_is_final, is_analysis_of }
import ../games { Game, completes, may_fail, may_win, white_wins }
import ../tree { Position }

// Fills every gap with one move, which is as good for White as can be, or as bad.
pub spec fn best_or_worst(position: Position, is_whites_turn: Bool, is_best: Bool) -> Game {
  listed = position.moves.map(move => best_or_worst(move.after, not is_whites_turn, is_best))
  Game {
    is_mate: position.mark is :mate,
    moves: if position.mark is :partial {
      listed + [extra_move(is_whites_turn, is_best)]
    } else {
      listed
    },
  }
}

// At best White mates at once, or Black allows that. At worst the move stalemates.
pub spec fn extra_move(is_whites_turn: Bool, is_best: Bool) -> Game {
  ending = Game { is_mate: is_best, moves: [] }
  if is_best and not is_whites_turn { Game { is_mate: false, moves: [ending] } } else { ending }
}

pub proof fn extreme_decides(
  analysis: Analysis,
  position: Position,
  is_whites_turn: Bool,
  moves_left: Int,
  is_best: Bool,
) {
  require is_analysis_of(analysis, position, is_whites_turn, moves_left)

  spec game = best_or_worst(position, is_whites_turn, is_best)
  claim completes(game, position)
  claim white_wins(game, is_whites_turn, moves_left) == outcome(analysis, is_best)

  next_left = if is_whites_turn { moves_left - 1 } else { moves_left }
  prove every at, move in position.moves {
    completes(game.moves[at], move.after)
      and white_wins(game.moves[at], not is_whites_turn, next_left)
        == outcome(analysis.moves[at].after, is_best)
  } by {
    extreme_decides(analysis.moves[at].after, move.after, not is_whites_turn, next_left, is_best)
  }

  // The added move is what tips a position that's open only because of its own gap.
  prove if position.mark is :partial and moves_left > 0 {
    white_wins(game.moves[position.moves.size], not is_whites_turn, next_left) == is_best
  }
}

pub spec fn outcome(analysis: Analysis, is_best: Bool) -> Bool {
  if analysis.forces_mate is :unknown { is_best } else { analysis.forces_mate is :yes }
}

pub proof fn answer_is_exact(
  analysis: Analysis,
  position: Position,
  is_whites_turn: Bool,
  moves_left: Int,
) {
  require is_analysis_of(analysis, position, is_whites_turn, moves_left)
  claim may_win(position, is_whites_turn, moves_left) == (analysis.forces_mate is not :no)
  claim may_fail(position, is_whites_turn, moves_left) == (analysis.forces_mate is not :yes)

  extreme_decides(analysis, position, is_whites_turn, moves_left, true)
  extreme_decides(analysis, position, is_whites_turn, moves_left, false)
  prove every game: Game {
    if completes(game, position) and analysis.forces_mate is not :unknown {
      white_wins(game, is_whites_turn, moves_left) == (analysis.forces_mate is :yes)
    }
  } by {
    answer_is_final(analysis, position, is_whites_turn, moves_left, game)
  }
}
