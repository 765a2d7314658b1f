// Words an audit for an editor.
import ./audit { Audit }
import ./duals { Duals }
import ./first_moves { Class, FirstMove }
import ./forcing { Gap, Line }
import ./labels { shown }

pub fn render(found: Audit) -> Text {
  verdict_text(found) + "\n" + first_moves_text(found) + "\n" + duals_text(found.duals)
}

fn verdict_text(found: Audit) -> Text {
  match found.soundness {
    :sound => "Verdict: sound\n"
    :unsound => "Verdict: unsound\n" + found.first_moves.filter_map(move => flaw(move)).join("")
    :withheld(gaps) => "Verdict: withheld\n" + gaps_text(gaps, "  ")
  }
}

fn flaw(move: FirstMove) -> Text? {
  if move.class is :settled(:cook) { return "  cooked by {shown(move.label)}\n" }
  if move.is_intended and move.forces_mate is :no {
    return "  the intended {shown(move.label)} fails\n"
  }

  none
}

fn first_moves_text(found: Audit) -> Text {
  var text = "First moves:\n"
  for move in found.first_moves {
    text += "  {shown(move.label)}{if move.is_intended { " (intended)" } else { "" }}: "
    text += match move.class {
      :settled(class) => "{class.name}{reason(move)}\n"
      :withheld(possible, gaps) =>
        "withheld ({alternatives(possible)}){reason(move)}\n" + gaps_text(gaps, "    ")
    }
  }

  if found.may_have_other_first_moves { text += "  and perhaps others, which aren't listed\n" }
  text
}

fn alternatives(classes: [Class]) -> Text { classes.map(class => "{class.name}").join(" or ") }

fn reason(move: FirstMove) -> Text {
  if not move.refutations.is_empty() { return ", refuted by {label_list(move.refutations)}" }

  // Nothing else is a settled failure without a refutation.
  if move.class is :settled(:failure) { ", stalemate" } else { "" }
}

fn duals_text(duals: Duals) -> Text {
  if duals.proven.is_empty() {
    if duals.gaps.is_empty() { return "Duals: none\n" }
    return "Duals: withheld\n" + gaps_text(duals.gaps, "  ")
  }

  var text = if duals.gaps.is_empty() { "Duals:\n" } else { "Duals, and perhaps more:\n" }
  for dual in duals.proven {
    text += "  after {line_text(dual.line)}: {label_list(dual.moves)}\n"
  }

  text + gaps_text(duals.gaps, "  ")
}

fn gaps_text(gaps: [Gap], indent: Str) -> Text {
  gaps.map(gap => "{indent}unexplored: {gap_text(gap)}\n").join("")
}

fn gap_text(gap: Gap) -> Text {
  if gap.line.is_empty() { return "White's first moves" }
  "{if gap.side is :white { "White" } else { "Black" }}'s moves after {line_text(gap.line)}"
}

// Numbers White's moves, as in "1.Qh5 Kg8 2.Qf7".
fn line_text(line: Line) -> Text {
  var text = ""
  for at, label in line {
    if at > 0 { text += " " }
    if at % 2 == 0 { text += "{at / 2 + 1}." }
    text += shown(label)
  }

  text
}

fn label_list(labels: [Text]) -> Text { labels.map(label => shown(label)).join(", ") }
