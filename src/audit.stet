// The library's entry point: `audit` says all that a problem's tree settles, and withholds the
// rest.
import ./duals { Duals }
import ./first_moves { FirstMove }
import ./forcing { Gap, Turn, open_gaps }
import ./tree { Problem }

pub type Soundness = sound | unsound | withheld(gaps: List<Gap>)

pub data Audit {
  soundness: Soundness,
  // One for each listed first move, in the tree's order.
  first_moves: List<FirstMove>,
  // If this is true there may be more cooks and tries, among first moves that aren't listed.
  may_have_other_first_moves: Bool,
  duals: Duals,
}

pub fn audit(problem: Problem) -> Audit {
  turn = Turn.first(problem.mate_in).next()
  Audit {
    soundness: soundness(problem),
    first_moves: List.filled_by(
      problem.start.moves.size,
      at => first_moves.classify(problem.start.moves[at], at == problem.intended, turn),
    ),
    may_have_other_first_moves: problem.start.mark is :partial,
    duals: duals.find(problem),
  }
}

fn soundness(problem: Problem) -> Soundness {
  turn = Turn.first(problem.mate_in)
  var is_open = problem.start.mark is :partial
  for at, move in problem.start.moves {
    match forcing.forces_mate(move.after, turn.next()) {
      :yes => if at != problem.intended { return :unsound }
      :no => if at == problem.intended { return :unsound }
      :unknown => is_open = true
    }
  }

  if is_open { :withheld(open_gaps(problem.start, turn, [])) } else { :sound }
}
