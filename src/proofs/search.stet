// Says what each step of the search adds to what was found `before` it.
part of duals

spec fn has_followed(
  found: Duals,
  before: Duals,
  move: Branch,
  line: [Text],
  is_certain: Bool,
) -> Bool {
  (every choice: Choice {
    lists(found.proven, choice)
      == (lists(before.proven, choice) or (is_certain and is_proven_after(choice, move, line)))
  })
    and (every gap: Place {
      names(found.gaps, gap) == (names(before.gaps, gap) or is_reached_after(gap, move, line))
    })
    and found.gaps.size >= before.gaps.size + if leads_to_a_gap(move) { 1 } else { 0 }
}

spec fn has_visited(
  found: Duals,
  before: Duals,
  position: Analysis,
  line: [Text],
  is_certain: Bool,
) -> Bool {
  (every choice: Choice {
    lists(found.proven, choice)
      == (lists(before.proven, choice) or (is_certain and is_proven_below(choice, position, line)))
  })
    and (every gap: Place {
      names(found.gaps, gap) == (names(before.gaps, gap) or is_reached_below(gap, position, line))
    })
    and found.gaps.size >= before.gaps.size + if reaches_a_gap(position) { 1 } else { 0 }
}

// The same, when only the moves before `end` have been followed.
spec fn has_visited_before(
  end: Int,
  found: Duals,
  before: Duals,
  position: Analysis,
  line: [Text],
  is_certain: Bool,
) -> Bool {
  has_gap = position.mark is :partial
    or any at, move in position.moves { at < end and leads_to_a_gap(move) }
  (every choice: Choice {
    lists(found.proven, choice)
      == (lists(before.proven, choice)
        or (is_certain and is_proven_before(end, choice, position, line)))
  })
    and (every gap: Place {
      names(found.gaps, gap)
        == (names(before.gaps, gap) or is_reached_before(end, gap, position, line))
    })
    and found.gaps.size >= before.gaps.size + if has_gap { 1 } else { 0 }
}

proof fn search_is_right(found: Duals, branch: Branch, intended: Move) {
  require has_followed(found, Duals {}, branch, [], true)
  require every dual in found.proven { dual.moves.size >= 2 }
  claim duals_fit(found, branch, intended)

  moves_left = branch.after.turn.moves_left
  if branch.label == intended.label
      and is_analysis_of(branch.after, intended.after, false, moves_left) {
    duals_are_right(found.proven, branch, intended, moves_left)
    dual_gaps_are_right(found.gaps, branch, intended, moves_left)
    if found.gaps.size == 0 {
      no_dual_is_missed(found.proven, branch, intended, moves_left)
    }
  }
}
