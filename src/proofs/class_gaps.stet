// Shows that a withheld class names just the branches that could change it.
part of first_moves

// One refutation at most is proven, and there may be another.
spec fn is_undecided(after: Analysis) -> Bool {
  after.moves.count(defense => defense.after.forces_mate is :no) <= 1
    and (after.mark is :partial
      or any defense in after.moves { defense.after.forces_mate is :unknown })
}

proof fn class_gaps_are_right(
  move: FirstMove,
  after: Analysis,
  position: Position,
  moves_left: Int,
) {
  require is_analysis_of(after, position, false, moves_left)
  require if move.class is :withheld(possible, gaps) {
    possible.size >= 2
      and possible[0] != possible[1]
      and may_be(possible[0], after, move.is_intended)
      and may_be(possible[1], after, move.is_intended)
      and are_open_gaps(gaps, after, [move.label])
  }

  claim gaps_are_exact(move, position, moves_left)

  if move.class is :withheld(possible, gaps) {
    prove every at, defense in after.moves {
      if defense.after.forces_mate is :unknown { has_open_gap(defense.after) }
    } by {
      gap_proofs.unknown_has_a_gap(defense.after, position.moves[at].after, true, moves_left)
    }

    prove every gap: Place {
      names(gaps, gap)
        == (gap.line.size > 0
          and gap.line[0] == move.label
          and gap.side == side_after(gap.line, true)
          and could_change_class(gap.line[1..], position, move.is_intended, moves_left))
    } by {
      if gap.line.size > 0 and gap.line[0] == move.label {
        rest = gap.line[1..]
        if names(gaps, gap) {
          gap_proofs.side_is_right(rest, gap.side, after, position, false, moves_left)
          open_gap_changes_class(rest, gap.side, after, position, move.is_intended, moves_left)
        } else if gap.side == side_after(gap.line, true) {
          other_gap_keeps_class(rest, after, position, move.is_intended, moves_left)
        }
      }
    }
  }
}

// Builds a game with just one refutation, and an alternative with none or with two.
proof fn open_gap_changes_class(
  line: [Text],
  side: Side,
  after: Analysis,
  position: Position,
  is_intended: Bool,
  moves_left: Int,
) {
  require is_analysis_of(after, position, false, moves_left),
    is_undecided(after),
    is_open(line, side, after)
  claim could_change_class(line, position, is_intended, moves_left)

  defenses_are_counted(after, position, moves_left, true)
  best = choice_of(defenses(position, true))
  if line.size == 0 {
    once = if refutation_count(best, moves_left) == 1 {
      best
    } else {
      choice_of(best.moves + [stalemating()])
    }

    changes_class(
      line,
      once,
      choice_of(once.moves + [stalemating()]),
      position,
      is_intended,
      moves_left,
    )
  } else {
    at = next_on(line, side, after)
    rest = line[1..]
    defended = position.moves[at].after
    gap_proofs.open_gap_decides(rest, side, after.moves[at].after, defended, true, moves_left, true)
    gap_proofs.open_gap_decides(
      rest,
      side,
      after.moves[at].after,
      defended,
      true,
      moves_left,
      false,
    )
    gap_proofs.tipping_gives_alternatives(rest, defended, true)
    good = tipped(rest, defended, true, true)
    bad = tipped(rest, defended, true, false)
    gap_proofs.replacing_gives_alternatives(line, best, at, good, bad, position)
    prove refutation_count(with_move(best, at, good), moves_left)
      == refutation_count(best, moves_left)
    prove refutation_count(with_move(best, at, bad), moves_left)
      == refutation_count(best, moves_left) + 1
  }
}

proof fn changes_class(
  line: [Text],
  a: Game,
  b: Game,
  position: Position,
  is_intended: Bool,
  moves_left: Int,
) {
  require are_alternatives(line, a, b, position)
  require (refutation_count(a, moves_left) == 1) != (refutation_count(b, moves_left) == 1)
  claim could_change_class(line, position, is_intended, moves_left)
}

proof fn other_gap_keeps_class(
  line: [Text],
  after: Analysis,
  position: Position,
  is_intended: Bool,
  moves_left: Int,
) {
  require is_analysis_of(after, position, false, moves_left),
    not is_open(line, side_after(line, false), after)
  claim not could_change_class(line, position, is_intended, moves_left)

  prove every a: Game {
    every b: Game {
      if are_alternatives(line, a, b, position) {
        true_class(a, is_intended, moves_left) == true_class(b, is_intended, moves_left)
      }
    }
  } by {
    gap_proofs.other_gaps_change_nothing(line, a, b, after, position, false, moves_left)
  }
}
