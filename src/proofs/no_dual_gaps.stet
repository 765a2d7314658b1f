// Shows that if the search names no branch, then no filling of the gaps has another dual.
part of duals

spec fn reaches_a_gap(analysis: Analysis) -> Bool {
  analysis.mark is :partial or any move in analysis.moves {
    move.after.forces_mate is not :no and reaches_a_gap(move.after)
  }
}

spec fn leads_to_a_gap(move: Branch) -> Bool {
  move.after.forces_mate is not :no and reaches_a_gap(move.after)
}

// The labels for these steps, if they're all listed.
spec fn choice_at(steps: [Int], position: Position) -> Choice {
  if steps.size == 0 or steps[0] < 0 or steps[0] >= position.moves.size {
    return Choice { line: [], label: "" }
  }

  move = position.moves[steps[0]]
  if steps.size == 1 { return Choice { line: [], label: move.label } }
  rest = choice_at(steps[1..], move.after)
  Choice { line: [move.label] + rest.line, label: rest.label }
}

proof fn no_dual_is_missed(duals: [Dual], branch: Branch, intended: Move, moves_left: Int) {
  require is_analysis_of(branch.after, intended.after, false, moves_left),
    not leads_to_a_gap(branch)
  require every choice: Choice { lists(duals, choice) == is_proven_after(choice, branch, []) }
  claim are_all_duals(duals, intended, moves_left)

  prove every game: Game {
    every route: Route {
      if completes(game, intended.after) and is_dual_move(route.steps, game, false, moves_left) {
        any choice: Choice {
          lists(duals, choice)
            and choice.line.size > 0
            and steps_of(choice.line[1..] + [choice.label], intended.after) == route.steps
        }
      }
    }
  } by {
    answer_is_final(branch.after, intended.after, false, moves_left, game)
    dual_is_proven(route.steps, game, branch.after, intended.after, false, moves_left)
    rest = choice_at(route.steps, intended.after)
    whole = Choice { line: [branch.label] + rest.line, label: rest.label }
    prove whole.line[1..] == rest.line
    prove lists(duals, whole)
  }
}

proof fn unknown_reaches_a_gap(
  analysis: Analysis,
  position: Position,
  is_whites_turn: Bool,
  moves_left: Int,
) {
  require is_analysis_of(analysis, position, is_whites_turn, moves_left)
  claim if analysis.forces_mate is :unknown { reaches_a_gap(analysis) }

  next_left = if is_whites_turn { moves_left - 1 } else { moves_left }
  prove every at, move in analysis.moves {
    if move.after.forces_mate is :unknown { reaches_a_gap(move.after) }
  } by {
    unknown_reaches_a_gap(move.after, position.moves[at].after, not is_whites_turn, next_left)
  }
}

proof fn dual_is_proven(
  steps: [Int],
  game: Game,
  analysis: Analysis,
  position: Position,
  is_whites_turn: Bool,
  moves_left: Int,
) {
  require is_analysis_of(analysis, position, is_whites_turn, moves_left), completes(game, position)
  require is_dual_move(steps, game, is_whites_turn, moves_left), not reaches_a_gap(analysis)

  spec choice = choice_at(steps, position)
  claim analysis.forces_mate is :yes and is_proven(choice.line, choice.label, analysis)
  claim steps_of(choice.line + [choice.label], position) == steps

  next_left = if is_whites_turn { moves_left - 1 } else { moves_left }
  unknown_reaches_a_gap(analysis, position, is_whites_turn, moves_left)
  prove every at, move in analysis.moves {
    white_wins(game.moves[at], not is_whites_turn, next_left) == (move.after.forces_mate is :yes)
  } by {
    answer_is_final(
      move.after,
      position.moves[at].after,
      not is_whites_turn,
      next_left,
      game.moves[at],
    )
  }

  next = steps[0]
  after = position.moves[next].after
  if steps.size > 1 {
    dual_is_proven(
      steps[1..],
      game.moves[next],
      analysis.moves[next].after,
      after,
      not is_whites_turn,
      next_left,
    )
  }
}
