// Describes the gaps that `open_gaps` returns. proofs/gaps.stet shows that they're the right ones.
part of forcing

// `line` leads from the start to the analyzed position.
pub spec fn are_open_gaps(gaps: [Gap], analysis: Analysis, line: [Text]) -> Bool {
  (gaps.size > 0 or not has_open_gap(analysis))
    and every gap: Place { names(gaps, gap) == is_open_below(gap, analysis, line) }
}

pub spec fn has_open_gap(analysis: Analysis) -> Bool {
  analysis.mark is :partial or any move in analysis.moves {
    move.after.forces_mate is :unknown and has_open_gap(move.after)
  }
}

// Does `line` lead, through moves whose answers are unknown, to unlisted moves of `side`?
pub spec fn is_open(line: [Text], side: Side, analysis: Analysis) -> Bool {
  if line.size == 0 {
    return analysis.mark is :partial and analysis.turn.side == side
  }

  any move in analysis.moves {
    move.label == line[0]
      and move.after.forces_mate is :unknown
      and is_open(line[1..], side, move.after)
  }
}

// The same for a gap, where `line` leads from the start to the analyzed position.
pub spec fn is_open_below(gap: Place, analysis: Analysis, line: [Text]) -> Bool {
  line.is_prefix_of(gap.line) and is_open(gap.line[line.size..], gap.side, analysis)
}
