// Shows that a withheld verdict names just the branches that could change it.
part of audit

proof fn verdict_gaps_are_right(
  gaps: [Gap],
  verdict: Soundness,
  start: Analysis,
  problem: Problem,
) {
  require is_analysis_of(start, problem.start, true, problem.mate_in)
  require is_verdict_on(verdict, start, problem.intended), verdict is :withheld(_)
  require are_open_gaps(gaps, start, [])
  claim are_verdict_gaps(gaps, problem)

  prove every at, move in start.moves {
    if move.after.forces_mate is :unknown { has_open_gap(move.after) }
  } by {
    gap_proofs.unknown_has_a_gap(
      move.after,
      problem.start.moves[at].after,
      false,
      problem.mate_in - 1,
    )
  }

  prove every gap: Place {
    names(gaps, gap)
      == (gap.side == side_after(gap.line, true) and could_change_verdict(gap.line, problem))
  } by {
    if names(gaps, gap) {
      gap_proofs.side_is_right(gap.line, gap.side, start, problem.start, true, problem.mate_in)
      open_gap_changes_verdict(gap, verdict, start, problem)
    } else if gap.side == side_after(gap.line, true) {
      other_gap_keeps_verdict(gap.line, start, problem)
    }
  }
}

// Starts from a game in which the problem is sound, and lets the gap alone spoil it.
proof fn open_gap_changes_verdict(
  gap: Place,
  verdict: Soundness,
  start: Analysis,
  problem: Problem,
) {
  require is_analysis_of(start, problem.start, true, problem.mate_in)
  require is_verdict_on(verdict, start, problem.intended), verdict is :withheld(_)
  require forcing.is_open(gap.line, gap.side, start)
  claim could_change_verdict(gap.line, problem)

  composer_decides(verdict, start, problem, true)
  sound = slanted(problem, true)
  if gap.line.size == 0 {
    cooked = Game { ..sound, moves: sound.moves + [Game { is_mate: true, moves: [] }] }
    prove is_key(cooked, sound.moves.size, problem.mate_in)
    changes_verdict(gap.line, sound, cooked, problem)
  } else {
    at = next_on(gap.line, gap.side, start)
    rest = gap.line[1..]
    after = problem.start.moves[at].after
    gap_proofs.open_gap_decides(
      rest,
      gap.side,
      start.moves[at].after,
      after,
      false,
      problem.mate_in - 1,
      true,
    )
    gap_proofs.open_gap_decides(
      rest,
      gap.side,
      start.moves[at].after,
      after,
      false,
      problem.mate_in - 1,
      false,
    )
    gap_proofs.tipping_gives_alternatives(rest, after, false)
    good = tipped(rest, after, false, true)
    bad = tipped(rest, after, false, false)
    gap_proofs.replacing_gives_alternatives(gap.line, sound, at, good, bad, problem.start)
    one_move_decides(sound, at, good, problem)
    one_move_decides(sound, at, bad, problem)
    changes_verdict(gap.line, with_move(sound, at, good), with_move(sound, at, bad), problem)
  }
}

proof fn one_move_decides(sound: Game, at: Int, move: Game, problem: Problem) {
  require is_sound(sound, problem), 0 <= at < sound.moves.size

  spec game = with_move(sound, at, move)
  claim is_sound(game, problem)
    == (white_wins(move, false, problem.mate_in - 1) == (at == problem.intended))
}

proof fn changes_verdict(line: [Text], a: Game, b: Game, problem: Problem) {
  require are_alternatives(line, a, b, problem.start), is_sound(a, problem) != is_sound(b, problem)
  claim could_change_verdict(line, problem)
}

proof fn other_gap_keeps_verdict(line: [Text], start: Analysis, problem: Problem) {
  require is_analysis_of(start, problem.start, true, problem.mate_in)
  require not forcing.is_open(line, side_after(line, true), start)
  claim not could_change_verdict(line, problem)

  prove every a: Game {
    every b: Game {
      if are_alternatives(line, a, b, problem.start) {
        is_sound(a, problem) == is_sound(b, problem)
      }
    }
  } by {
    gap_proofs.other_gaps_change_nothing(line, a, b, start, problem.start, true, problem.mate_in)
  }
}
