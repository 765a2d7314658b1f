// Finds the duals in the intended solution: the intended key, every defense, and every White move
// that still mates in time.
import ./forcing { Gap, Line, Turn, forces_mate }
import ./tree { Move, Position, Problem }

// At the end of `line`, each of `moves` is proven to win, and there are at least two.
pub data Dual { line: Line, moves: List<Text> }

pub data Duals {
  proven: List<Dual> = [],
  // The gaps that could add a dual, or add a move to one. If there are none, `proven` is final.
  gaps: List<Gap> = [],
}

pub fn find(problem: Problem) -> Duals {
  var search = Search {}
  search.follow(problem.start.moves[problem.intended], Turn.first(problem.mate_in).next(), true)
  search.found
}

type Search { line: Line = [], found: Duals = Duals {} }

// Follows a move for as long as it may be part of the solution. `turn` is the one after the move,
// and `is_certain` says that the position before it is proven to be in the solution.
fn Search.follow(edit self, move: Move, turn: Turn, is_certain: Bool) {
  answer = forces_mate(move.after, turn)
  if answer is :no { return }

  @line.push(move.label)
  @visit(move.after, turn, is_certain and answer is :yes)
  _ = @line.pop()
}

fn Search.visit(edit self, position: Position, turn: Turn, is_certain: Bool) {
  // An unlisted White move may win too, and an unlisted defense may allow two mates.
  if position.mark is :partial { @found.gaps.push(Gap { line: @line, side: turn.side }) }

  if is_certain and turn.side is :white {
    moves = winning_moves(position, turn)
    if moves.size >= 2 { @found.proven.push(Dual { line: @line, moves }) }
  }

  for move in position.moves { @follow(move, turn.next(), is_certain) }
}

fn winning_moves(position: Position, turn: Turn) -> List<Text> {
  position.moves.filter_map(move => {
    if forces_mate(move.after, turn.next()) is :yes { move.label } else { none }
  })
}
