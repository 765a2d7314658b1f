// Shows that the search names just the branches that could change the duals.
part of duals

// Does `line` lead, through moves that may win, to unlisted moves of `side`?
spec fn is_reached(line: [Text], side: Side, analysis: Analysis) -> Bool {
  if line.size == 0 {
    return analysis.mark is :partial and analysis.turn.side == side
  }

  any move in analysis.moves { leads_on(line, side, move) }
}

spec fn leads_on(line: [Text], side: Side, move: Branch) -> Bool {
  line.size > 0
    and move.label == line[0]
    and move.after.forces_mate is not :no
    and is_reached(line[1..], side, move.after)
}

// In these three, `line` leads from the start to the analyzed position, or to the move.
spec fn is_reached_below(gap: Place, analysis: Analysis, line: [Text]) -> Bool {
  line.is_prefix_of(gap.line) and is_reached(gap.line[line.size..], gap.side, analysis)
}

spec fn is_reached_after(gap: Place, move: Branch, line: [Text]) -> Bool {
  move.after.forces_mate is not :no and is_reached_below(gap, move.after, line + [move.label])
}

spec fn is_reached_before(end: Int, gap: Place, analysis: Analysis, line: [Text]) -> Bool {
  (analysis.mark is :partial and gap.line == line and gap.side == analysis.turn.side)
    or any at, move in analysis.moves { at < end and is_reached_after(gap, move, line) }
}

proof fn dual_gaps_are_right(gaps: [Gap], branch: Branch, intended: Move, moves_left: Int) {
  require branch.label == intended.label,
    is_analysis_of(branch.after, intended.after, false, moves_left)
  require every gap: Place { names(gaps, gap) == is_reached_after(gap, branch, []) }
  claim are_dual_gaps(gaps, intended, moves_left)

  prove every gap: Place {
    names(gaps, gap)
      == (gap.line.size > 0
        and gap.line[0] == intended.label
        and gap.side == side_after(gap.line, true)
        and could_change_duals(gap.line[1..], intended.after, moves_left))
  } by {
    if gap.line.size > 0 and gap.line[0] == intended.label {
      rest = gap.line[1..]
      if names(gaps, gap) {
        reached_gap_changes_duals(rest, gap.side, branch.after, intended.after, moves_left)
      } else if gap.side == side_after(gap.line, true) {
        other_gap_keeps_duals(rest, branch.after, intended.after, moves_left)
      }
    }
  }
}

spec fn ending(is_mate: Bool) -> Game { Game { is_mate, moves: [] } }

// Two mates by White, or a defense that allows them.
spec fn hidden_dual(side: Side) -> [Game] {
  mates = [ending(true), ending(true)]
  if side is :white { mates } else { [Game { is_mate: false, moves: mates }] }
}

// The steps to the first of those mates, if they fill the gap at the end of `line`.
spec fn steps_to_hidden_dual(line: [Text], side: Side, position: Position) -> [Int] {
  claim result.size > 0

  if line.size == 0 {
    return if side is :white { [position.moves.size] } else { [position.moves.size, 0] }
  }

  at = position.moves.find_where(move => move.label == line[0]) else return [-1]
  [at] + steps_to_hidden_dual(line[1..], side, position.moves[at].after)
}

proof fn reached_gap_changes_duals(
  line: [Text],
  side: Side,
  analysis: Analysis,
  after: Position,
  moves_left: Int,
) {
  require is_analysis_of(analysis, after, false, moves_left)
  require analysis.forces_mate is not :no, is_reached(line, side, analysis)
  claim side == side_after(line, false) and could_change_duals(line, after, moves_left)

  gap_may_hide_a_dual(line, side, analysis, after, false, moves_left)
  gap_proofs.steering_gives_alternatives(line, hidden_dual(side), [ending(false)], after, false)
}

proof fn gap_may_hide_a_dual(
  line: [Text],
  side: Side,
  analysis: Analysis,
  position: Position,
  is_whites_turn: Bool,
  moves_left: Int,
) {
  require is_analysis_of(analysis, position, is_whites_turn, moves_left)
  require analysis.forces_mate is not :no, is_reached(line, side, analysis)

  spec steps = steps_to_hidden_dual(line, side, position)
  spec rich = steered(line, hidden_dual(side), position, is_whites_turn)
  spec poor = steered(line, [ending(false)], position, is_whites_turn)
  claim side == side_after(line, is_whites_turn)
  claim is_dual_move(steps, rich, is_whites_turn, moves_left)
  claim not is_dual_move(steps, poor, is_whites_turn, moves_left)

  next_left = if is_whites_turn { moves_left - 1 } else { moves_left }
  listed = position.moves.size
  prove moves_left > 0
  prove every at, move in position.moves {
    if not is_whites_turn and (line.size == 0 or move.label != line[0]) {
      white_wins(rich.moves[at], true, next_left)
    }
  } by {
    extreme_decides(analysis.moves[at].after, move.after, true, next_left, true)
  }

  if line.size > 0 and analysis.moves.find_where(move => leads_on(line, side, move)) is some(next) {
    after = position.moves[next].after
    gap_may_hide_a_dual(
      line[1..],
      side,
      analysis.moves[next].after,
      after,
      not is_whites_turn,
      next_left,
    )
    prove every at, move in position.moves { at == next or move.label != line[0] }
    prove rich.moves[next] == steered(line[1..], hidden_dual(side), after, not is_whites_turn)
    prove if not is_whites_turn and position.mark is :partial {
      white_wins(rich.moves[listed], true, next_left)
    }

    prove white_wins(rich, is_whites_turn, moves_left)
  }
}

proof fn other_gap_keeps_duals(line: [Text], analysis: Analysis, after: Position, moves_left: Int) {
  require is_analysis_of(analysis, after, false, moves_left)
  require analysis.forces_mate is :no or not is_reached(line, side_after(line, false), analysis)
  claim not could_change_duals(line, after, moves_left)

  prove every a: Game {
    every b: Game {
      every route: Route {
        if are_alternatives(line, a, b, after) {
          is_dual_move(route.steps, a, false, moves_left)
            == is_dual_move(route.steps, b, false, moves_left)
        }
      }
    }
  } by {
    duals_agree(line, a, b, route.steps, analysis, after, false, moves_left)
  }
}

proof fn open_gap_is_reached(line: [Text], side: Side, analysis: Analysis) {
  require is_open(line, side, analysis)
  claim is_reached(line, side, analysis)

  if line.size > 0 {
    next = analysis.moves[gap_proofs.next_on(line, side, analysis)]
    open_gap_is_reached(line[1..], side, next.after)
  }
}

proof fn duals_agree(
  line: [Text],
  a: Game,
  b: Game,
  steps: [Int],
  analysis: Analysis,
  position: Position,
  is_whites_turn: Bool,
  moves_left: Int,
) {
  require is_analysis_of(analysis, position, is_whites_turn, moves_left),
    are_alternatives(line, a, b, position)
  require analysis.forces_mate is :no
    or not is_reached(line, side_after(line, is_whites_turn), analysis)
  claim is_dual_move(steps, a, is_whites_turn, moves_left)
    == is_dual_move(steps, b, is_whites_turn, moves_left)

  next_left = if is_whites_turn { moves_left - 1 } else { moves_left }
  side = side_after(line, is_whites_turn)
  if analysis.forces_mate is :no {
    answer_is_final(analysis, position, is_whites_turn, moves_left, a)
    answer_is_final(analysis, position, is_whites_turn, moves_left, b)
  } else {
    if is_open(line, side, analysis) { open_gap_is_reached(line, side, analysis) }
    gap_proofs.other_gaps_change_nothing(line, a, b, analysis, position, is_whites_turn, moves_left)
    if steps.size > 1 and 0 <= steps[0] < a.moves.size {
      at = steps[0]
      if line.size > 0 and at < position.moves.size and position.moves[at].label == line[0] {
        duals_agree(
          line[1..],
          a.moves[at],
          b.moves[at],
          steps[1..],
          analysis.moves[at].after,
          position.moves[at].after,
          not is_whites_turn,
          next_left,
        )
      }
    }
  }
}
