// The library's entry point: `audit` says all that a problem's tree settles, and withholds the
// rest.
import ./duals { Duals }
import ./first_moves { FirstMove }
import ./forcing { Analysis, Gap, Turn }
import ./tree { Problem }

pub type Soundness = sound | unsound | withheld(gaps: List<Gap>)

pub data Audit {
  soundness: Soundness,
  // One for each listed first move, in the tree's order.
  first_moves: List<FirstMove>,
  // If this is true there may be more cooks and tries, among first moves that aren't listed.
  may_have_other_first_moves: Bool,
  duals: Duals,
}

pub fn audit(problem: Problem) -> Audit {
  start = forcing.analyze(problem.start, Turn.first(problem.mate_in))
  Audit {
    soundness: soundness(start, problem.intended),
    first_moves: List.filled_by(
      start.moves.size,
      at => first_moves.classify(start.moves[at], at == problem.intended),
    ),
    may_have_other_first_moves: start.mark is :partial,
    duals: duals.find(start.moves[problem.intended]),
  }
}

fn soundness(start: Analysis, intended: Size) -> Soundness {
  var is_open = start.mark is :partial
  for at, move in start.moves {
    match move.after.forces_mate {
      :yes => if at != intended { return :unsound }
      :no => if at == intended { return :unsound }
      :unknown => is_open = true
    }
  }

  if is_open { :withheld(start.open_gaps([])) } else { :sound }
}
