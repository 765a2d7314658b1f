// Shows that the search finds just the duals that hold however the gaps are filled.
part of duals

// Does `line` lead, through proven wins, to several of White's, with `label` among them?
spec fn is_proven(line: [Text], label: Text, analysis: Analysis) -> Bool {
  if line.size == 0 { return is_proven_here(label, analysis) }
  any move in analysis.moves {
    move.label == line[0]
      and move.after.forces_mate is :yes
      and is_proven(line[1..], label, move.after)
  }
}

spec fn is_proven_here(label: Text, analysis: Analysis) -> Bool {
  analysis.turn.side is :white
    and analysis.moves.count(move => move.after.forces_mate == :yes) >= 2
    and any move in analysis.moves { move.label == label and move.after.forces_mate is :yes }
}

// In these three, `line` leads from the start to the analyzed position, or to the move.
spec fn is_proven_below(choice: Choice, analysis: Analysis, line: [Text]) -> Bool {
  line.is_prefix_of(choice.line) and is_proven(choice.line[line.size..], choice.label, analysis)
}

spec fn is_proven_after(choice: Choice, move: Branch, line: [Text]) -> Bool {
  move.after.forces_mate is :yes and is_proven_below(choice, move.after, line + [move.label])
}

spec fn is_proven_before(end: Int, choice: Choice, analysis: Analysis, line: [Text]) -> Bool {
  (choice.line == line and is_proven_here(choice.label, analysis))
    or any at, move in analysis.moves { at < end and is_proven_after(choice, move, line) }
}

proof fn duals_are_right(duals: [Dual], branch: Branch, intended: Move, moves_left: Int) {
  require branch.label == intended.label,
    is_analysis_of(branch.after, intended.after, false, moves_left)
  require every dual in duals { dual.moves.size >= 2 }
  require every choice: Choice { lists(duals, choice) == is_proven_after(choice, branch, []) }
  claim are_sure_duals(duals, intended, moves_left)

  prove every choice: Choice {
    lists(duals, choice)
      == (choice.line.size > 0
        and choice.line[0] == intended.label
        and is_sure_dual(choice.line[1..] + [choice.label], intended.after, moves_left))
  } by {
    if choice.line.size > 0 and choice.line[0] == intended.label {
      proven_means_sure(choice.line[1..], choice.label, branch.after, intended.after, moves_left)
    }
  }
}

proof fn proven_means_sure(
  line: [Text],
  label: Text,
  analysis: Analysis,
  after: Position,
  moves_left: Int,
) {
  require is_analysis_of(analysis, after, false, moves_left)
  claim is_sure_dual(line + [label], after, moves_left)
    == (analysis.forces_mate is :yes and is_proven(line, label, analysis))

  if analysis.forces_mate is :yes and is_proven(line, label, analysis) {
    prove every game: Game {
      if completes(game, after) {
        is_dual_move(steps_of(line + [label], after), game, false, moves_left)
      }
    } by {
      proven_dual_is_final(line, label, analysis, after, false, moves_left, game)
    }
  } else {
    extreme_decides(analysis, after, false, moves_left, false)
    worst_game_has_only_proven_duals(line, label, analysis, after, false, moves_left)
  }
}

proof fn proven_dual_is_final(
  line: [Text],
  label: Text,
  analysis: Analysis,
  position: Position,
  is_whites_turn: Bool,
  moves_left: Int,
  game: Game,
) {
  require is_analysis_of(analysis, position, is_whites_turn, moves_left), completes(game, position)
  require analysis.forces_mate is :yes, is_proven(line, label, analysis)
  claim is_dual_move(steps_of(line + [label], position), game, is_whites_turn, moves_left)

  next_left = if is_whites_turn { moves_left - 1 } else { moves_left }
  answer_is_final(analysis, position, is_whites_turn, moves_left, game)
  if line.size == 0 {
    prove every at, move in analysis.moves {
      if move.after.forces_mate is :yes { white_wins(game.moves[at], false, next_left) }
    } by {
      answer_is_final(move.after, position.moves[at].after, false, next_left, game.moves[at])
    }
  } else if analysis.moves.find_where(
    move => move.label == line[0]
      and move.after.forces_mate is :yes
      and is_proven(line[1..], label, move.after)
  ) is some(at) {
    proven_dual_is_final(
      line[1..],
      label,
      analysis.moves[at].after,
      position.moves[at].after,
      not is_whites_turn,
      next_left,
      game.moves[at],
    )
  }
}

// With every gap filled against White, a move wins only if it's proven to.
proof fn worst_game_has_only_proven_duals(
  line: [Text],
  label: Text,
  analysis: Analysis,
  position: Position,
  is_whites_turn: Bool,
  moves_left: Int,
) {
  require is_analysis_of(analysis, position, is_whites_turn, moves_left)

  spec game = best_or_worst(position, is_whites_turn, false)
  claim if is_dual_move(steps_of(line + [label], position), game, is_whites_turn, moves_left) {
    analysis.forces_mate is :yes and is_proven(line, label, analysis)
  }

  next_left = if is_whites_turn { moves_left - 1 } else { moves_left }
  extreme_decides(analysis, position, is_whites_turn, moves_left, false)
  whole = line + [label]
  if position.moves.find_where(move => move.label == whole[0]) is some(at) {
    if line.size > 0 {
      worst_game_has_only_proven_duals(
        line[1..],
        label,
        analysis.moves[at].after,
        position.moves[at].after,
        not is_whites_turn,
        next_left,
      )
    } else {
      prove every other in 0..game.moves.size {
        white_wins(game.moves[other], not is_whites_turn, next_left)
          == (other < analysis.moves.size and analysis.moves[other].after.forces_mate is :yes)
      } by {
        if other < analysis.moves.size {
          extreme_decides(
            analysis.moves[other].after,
            position.moves[other].after,
            not is_whites_turn,
            next_left,
            false,
          )
        }
      }
    }
  }
}
