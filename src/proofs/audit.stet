// Lemmas that lead from the first moves' answers to the claims on `audit`.
part of audit

spec fn is_verdict_on(verdict: Soundness, start: Analysis, intended: Int) -> Bool {
  is_flawed = any at, move in start.moves {
    if at == intended { move.after.forces_mate is :no } else { move.after.forces_mate is :yes }
  }

  is_open = start.mark is :partial or any move in start.moves { move.after.forces_mate is :unknown }
  (verdict is :unsound) == is_flawed and (verdict is :sound) == (not is_flawed and not is_open)
}

proof fn verdict_is_final(verdict: Soundness, start: Analysis, problem: Problem, game: Game) {
  require is_analysis_of(start, problem.start, true, problem.mate_in)
  require is_verdict_on(verdict, start, problem.intended), completes(game, problem.start)
  claim verdict_fits(verdict, game, problem)

  prove every at, move in start.moves {
    move.after.forces_mate is :unknown
      or (move.after.forces_mate is :yes) == is_key(game, at, problem.mate_in)
  } by {
    answer_is_final(
      move.after,
      problem.start.moves[at].after,
      false,
      problem.mate_in - 1,
      game.moves[at],
    )
  }
}

proof fn classes_are_final(moves: [FirstMove], start: Analysis, problem: Problem, game: Game) {
  require is_analysis_of(start, problem.start, true, problem.mate_in)
  require completes(game, problem.start), moves.size == start.moves.size
  require every at, move in start.moves {
    moves[at].label == move.label and every class: Class {
      moves[at].class.allows(class) == first_moves.may_be(class, move.after, at == problem.intended)
    }
  }

  claim classes_fit(moves, game, problem)

  prove every at, move in start.moves {
    first_moves.may_be(
      true_class(game.moves[at], at == problem.intended, problem.mate_in - 1),
      move.after,
      at == problem.intended,
    )
  } by {
    first_moves.true_class_is_possible(
      move.after,
      problem.start.moves[at].after,
      at == problem.intended,
      problem.mate_in - 1,
      game.moves[at],
    )
  }
}

proof fn withholding_is_needed(verdict: Soundness, start: Analysis, problem: Problem) {
  require is_analysis_of(start, problem.start, true, problem.mate_in)
  require is_verdict_on(verdict, start, problem.intended), verdict is :withheld(_)
  claim could_go_either_way(problem)

  composer_decides(verdict, start, problem, true)
  composer_decides(verdict, start, problem, false)
}

// Fills every gap in the composer's favor, or every gap against the composer.
spec fn slanted(problem: Problem, is_kind: Bool) -> Game {
  listed = range_list(0, problem.start.moves.size).map(at => {
    best_or_worst(problem.start.moves[at].after, false, (at == problem.intended) == is_kind)
  })

  cook = Game { is_mate: true, moves: [] }
  Game {
    is_mate: false,
    moves: if problem.start.mark is :partial and not is_kind { listed + [cook] } else { listed },
  }
}

proof fn composer_decides(verdict: Soundness, start: Analysis, problem: Problem, is_kind: Bool) {
  require is_analysis_of(start, problem.start, true, problem.mate_in)
  require is_verdict_on(verdict, start, problem.intended), verdict is :withheld(_)

  spec game = slanted(problem, is_kind)
  claim completes(game, problem.start) and is_sound(game, problem) == is_kind

  prove every at, move in start.moves {
    completes(game.moves[at], problem.start.moves[at].after)
      and is_key(game, at, problem.mate_in)
        == if move.after.forces_mate is :unknown {
          (at == problem.intended) == is_kind
        } else {
          move.after.forces_mate is :yes
        }
  } by {
    extreme_decides(
      move.after,
      problem.start.moves[at].after,
      false,
      problem.mate_in - 1,
      (at == problem.intended) == is_kind,
    )
  }
}
