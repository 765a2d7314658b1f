// Finds the duals in the intended solution: the intended key, every defense, and every White move
// that still mates in time.
part proofs/search, proofs/duals, proofs/dual_gaps, proofs/no_dual_gaps

import ./forcing {
  Analysis, Branch, Gap, Place, Side, answer_is_final, is_analysis_of, is_open, names, side_after,
}
import ./games {
  Game, Route, are_alternatives, completes, could_change_duals, is_dual_move, is_sure_dual,
  steps_of, white_wins,
}
import ./lines { Line, labels_of }
import ./proofs/extremes { best_or_worst, extreme_decides }
import ./proofs/gaps as gap_proofs { steered }
import ./tree { Move, Position }

// At the end of `line`, each of `moves` is proven to win, and there are at least two.
pub data Dual { line: Line, moves: List<Text> }

pub data Duals {
  proven: List<Dual> = [],
  // The gaps that could add a dual, or add a move to one. If there are none, `proven` is final.
  gaps: List<Gap> = [],
}

pub fn find(intended: Branch) -> Duals {
  claim every move: Move { duals_fit(result, intended, move) }

  var search = Search {}
  search.follow(intended, Line.empty(), is_certain: true)
  prove every move: Move { duals_fit(search.found, intended, move) } by {
    search_is_right(search.found, intended, move)
  }

  search.found
}

type Search { found: Duals = Duals {} }
  claim every dual in @found.proven { dual.moves.size >= 2 }

// Follows a move if it may be part of the solution. `line` leads to the position before it, and
// `is_certain` says that this position is proven to be in the solution.
fn Search.follow(edit self, move: Branch, line: Line, is_certain: Bool) {
  claim has_followed(@found, old @found, move, labels_of(line), is_certain)

  if move.after.forces_mate is :no { return }
  @visit(move.after, line.then(move.label), is_certain and move.after.forces_mate is :yes)
}

fn Search.visit(edit self, position: Analysis, line: Line, is_certain: Bool) {
  claim has_visited(@found, old @found, position, labels_of(line), is_certain)

  // An unlisted White move may win too, and an unlisted defense may allow two mates.
  if position.mark is :partial { @found.gaps.push(Gap { line, side: position.turn.side }) }

  if is_certain and position.turn.side is :white {
    moves = position.labels_with(:yes)
    if moves.size >= 2 { @found.proven.push(Dual { line, moves }) }
  }

  for at, move in position.moves {
    invariant has_visited_before(at, @found, old @found, position, labels_of(line), is_certain)

    @follow(move, line, is_certain)
  }
}

// What `find` promises, if `branch` is the analysis of the intended move.
pub spec fn duals_fit(duals: Duals, branch: Branch, intended: Move) -> Bool {
  moves_left = branch.after.turn.moves_left
  if branch.label == intended.label
      and is_analysis_of(branch.after, intended.after, false, moves_left) {
    are_sure_duals(duals.proven, intended, moves_left)
      and are_dual_gaps(duals.gaps, intended, moves_left)
      and (duals.gaps.size > 0 or are_all_duals(duals.proven, intended, moves_left))
  } else {
    true
  }
}

// The move `label`, played at the end of `line`.
pub spec data Choice { line: List<Text>, label: Text }

pub spec fn lists(duals: [Dual], choice: Choice) -> Bool {
  any dual in duals {
    labels_of(dual.line) == choice.line and dual.moves.has(choice.label)
  }
}

// The duals hold just the moves that are part of a dual however the gaps are filled. White has
// `moves_left` more moves after the intended one.
pub spec fn are_sure_duals(duals: [Dual], intended: Move, moves_left: Int) -> Bool {
  opaque
  (every dual in duals { dual.moves.size >= 2 }) and every choice: Choice {
    lists(duals, choice)
      == (choice.line.size > 0
        and choice.line[0] == intended.label
        and is_sure_dual(choice.line[1..] + [choice.label], intended.after, moves_left))
  }
}

pub spec fn are_dual_gaps(gaps: [Gap], intended: Move, moves_left: Int) -> Bool {
  opaque
  every gap: Place {
    names(gaps, gap)
      == (gap.line.size > 0
        and gap.line[0] == intended.label
        and gap.side == side_after(gap.line, true)
        and could_change_duals(gap.line[1..], intended.after, moves_left))
  }
}

// However the gaps are filled, every move of every dual is among these.
pub spec fn are_all_duals(duals: [Dual], intended: Move, moves_left: Int) -> Bool {
  opaque
  every game: Game {
    every route: Route {
      if completes(game, intended.after) and is_dual_move(route.steps, game, false, moves_left) {
        any choice: Choice {
          lists(duals, choice)
            and choice.line.size > 0
            and steps_of(choice.line[1..] + [choice.label], intended.after) == route.steps
        }
      }
    }
  }
}
