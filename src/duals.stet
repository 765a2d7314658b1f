// Finds the duals in the intended solution: the intended key, every defense, and every White move
// that still mates in time.
import ./forcing { Analysis, Branch, Gap, Line }

// At the end of `line`, each of `moves` is proven to win, and there are at least two.
pub data Dual { line: Line, moves: List<Text> }

pub data Duals {
  proven: List<Dual> = [],
  // The gaps that could add a dual, or add a move to one. If there are none, `proven` is final.
  gaps: List<Gap> = [],
}

pub fn find(intended: Branch) -> Duals {
  var search = Search {}
  search.follow(intended, is_certain: true)
  search.found
}

type Search { line: Line = [], found: Duals = Duals {} }

// Follows a move if it may be part of the solution. `is_certain` says that the position before it
// is proven to be in the solution.
fn Search.follow(edit self, move: Branch, is_certain: Bool) {
  if move.after.forces_mate is :no { return }

  @line.push(move.label)
  @visit(move.after, is_certain and move.after.forces_mate is :yes)
  _ = @line.pop()
}

fn Search.visit(edit self, position: Analysis, is_certain: Bool) {
  // An unlisted White move may win too, and an unlisted defense may allow two mates.
  if position.mark is :partial {
    @found.gaps.push(Gap { line: @line, side: position.turn.side })
  }

  if is_certain and position.turn.side is :white {
    moves = position.labels_with(:yes)
    if moves.size >= 2 { @found.proven.push(Dual { line: @line, moves }) }
  }

  for move in position.moves { @follow(move, is_certain) }
}
