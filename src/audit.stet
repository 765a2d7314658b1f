// The library's entry point: `audit` says all that a problem's tree settles, and withholds the
// rest.
part proofs/audit, proofs/verdict_gaps

import ./duals { Duals, are_all_duals, are_dual_gaps, are_sure_duals }
import ./first_moves {
  Class, FirstMove, class_is_exact, gaps_are_exact, refutations_fit, true_class,
}
import ./forcing {
  Analysis, Gap, Place, Turn, answer_is_final, are_open_gaps, has_open_gap, is_analysis_of, names,
  side_after,
}
import ./games {
  Game, are_alternatives, completes, could_change_verdict, is_key, is_sound, white_wins,
}
import ./lines { Line }
import ./proofs/extremes { best_or_worst, extreme_decides }
import ./proofs/gaps as gap_proofs { next_on, tipped, with_move }
import ./tree { Problem }

pub type Soundness = sound | unsound | withheld(gaps: List<Gap>)

pub data Audit {
  soundness: Soundness,
  // One for each listed first move, in the tree's order.
  first_moves: List<FirstMove>,
  // If this is true there may be more cooks and tries, among first moves that aren't listed.
  may_have_other_first_moves: Bool,
  duals: Duals,
}

pub fn audit(problem: Problem) -> Audit {
  // No further exploring can overturn a verdict.
  claim every game: Game {
    if completes(game, problem.start) { verdict_fits(result.soundness, game, problem) }
  }

  // Nor can it give a first move a class that was ruled out.
  claim result.first_moves.size == problem.start.moves.size
  claim every game: Game {
    if completes(game, problem.start) { classes_fit(result.first_moves, game, problem) }
  }

  // A verdict is withheld only if the problem could really turn out either way.
  claim if result.soundness is :withheld(_) { could_go_either_way(problem) }

  // It then names every branch that could change it, and no other.
  claim if result.soundness is :withheld(gaps) { are_verdict_gaps(gaps, problem) }

  // And a class is withheld only if the move could really have each of several.
  claim every at, move in problem.start.moves {
    class_is_exact(result.first_moves[at], move.after, problem.mate_in - 1)
  }

  // It too names every branch that could change it, and no other.
  claim every at, move in problem.start.moves {
    gaps_are_exact(result.first_moves[at], move.after, problem.mate_in - 1)
  }

  // A move's refutations are the defenses that are sure to defeat it, and a try's is its only one.
  claim result.may_have_other_first_moves == (problem.start.mark is :partial)
  claim every at, move in problem.start.moves {
    result.first_moves[at].is_intended == (at == problem.intended)
      and refutations_fit(result.first_moves[at], move.after, problem.mate_in - 1)
  }

  // No further exploring can overturn a dual, and one that it can't overturn is given.
  claim are_sure_duals(
    result.duals.proven,
    problem.start.moves[problem.intended],
    problem.mate_in - 1,
  )

  // The duals name every branch that could change them, and no other.
  claim are_dual_gaps(result.duals.gaps, problem.start.moves[problem.intended], problem.mate_in - 1)

  // If they name none, no dual is left to be found.
  claim if result.duals.gaps.is_empty() {
    are_all_duals(result.duals.proven, problem.start.moves[problem.intended], problem.mate_in - 1)
  }

  start = forcing.analyze(problem.start, Turn.first(problem.mate_in))
  verdict = soundness(start, problem.intended)
  moves = List.filled_by(
    start.moves.size,
    at => first_moves.classify(start.moves[at], at == problem.intended),
  )

  prove every game: Game {
    if completes(game, problem.start) {
      verdict_fits(verdict, game, problem) and classes_fit(moves, game, problem)
    }
  } by {
    classes_are_final(moves, start, problem, game)
    verdict_is_final(verdict, start, problem, game)
  }

  proof if verdict is :withheld(gaps) {
    withholding_is_needed(verdict, start, problem)
    verdict_gaps_are_right(gaps, verdict, start, problem)
  }

  Audit {
    soundness: verdict,
    first_moves: moves,
    may_have_other_first_moves: start.mark is :partial,
    duals: duals.find(start.moves[problem.intended]),
  }
}

fn soundness(start: Analysis, intended: Size) -> Soundness {
  claim is_verdict_on(result, start, intended)
  claim if result is :withheld(gaps) { are_open_gaps(gaps, start, []) }

  var is_open = start.mark is :partial
  for at, move in start.moves {
    match move.after.forces_mate {
      :yes => if at != intended { return :unsound }
      :no => if at == intended { return :unsound }
      :unknown => is_open = true
    }
  }

  if is_open { :withheld(start.open_gaps(Line.empty())) } else { :sound }
}

spec fn verdict_fits(verdict: Soundness, game: Game, problem: Problem) -> Bool {
  match verdict {
    :sound => is_sound(game, problem)
    :unsound => not is_sound(game, problem)
    :withheld(_) => true
  }
}

spec fn classes_fit(moves: [FirstMove], game: Game, problem: Problem) -> Bool {
  every at, move in problem.start.moves {
    at < moves.size
      and at < game.moves.size
      and moves[at].label == move.label
      and moves[at].class.allows(
        true_class(game.moves[at], at == problem.intended, problem.mate_in - 1)
      )
  }
}

spec fn could_go_either_way(problem: Problem) -> Bool {
  (any game: Game { completes(game, problem.start) and is_sound(game, problem) })
    and (any game: Game {
      completes(game, problem.start) and not is_sound(game, problem)
    })
}

spec fn are_verdict_gaps(gaps: [Gap], problem: Problem) -> Bool {
  opaque
  gaps.size > 0 and every gap: Place {
    names(gaps, gap)
      == (gap.side == side_after(gap.line, true) and could_change_verdict(gap.line, problem))
  }
}
