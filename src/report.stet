// Words an audit for an editor.
import ./audit { Audit }
import ./duals { Duals }
import ./first_moves { Class, FirstMove }
import ./forcing { Gap }
import ./labels { shown }

pub fn render(found: Audit) -> Text {
  var text = ""
  write(found, piece => text.add(piece))
  text
}

// Passes the report to `add` a line or so at a time, since all of it may not fit in memory.
pub fn write<E>(found: Audit, add: fn(Str) fails E) {
  write_verdict(found, add)
  write_first_moves(found, add)
  write_duals(found.duals, add)
}

fn write_verdict<E>(found: Audit, add: fn(Str) fails E) {
  match found.soundness {
    :sound => add("Verdict: sound\n")
    :unsound => {
      add("Verdict: unsound\n")
      for move in found.first_moves {
        if flaw(move) is some(text) { add(text) }
      }
    }
    :withheld(gaps) => {
      add("Verdict: withheld\n")
      write_gaps(gaps, "  ", add)
    }
  }
}

fn flaw(move: FirstMove) -> Text? {
  if move.class is :settled(:cook) { return "  cooked by {shown(move.label)}\n" }
  if move.is_intended and move.forces_mate is :no {
    return "  the intended {shown(move.label)} fails\n"
  }

  none
}

fn write_first_moves<E>(found: Audit, add: fn(Str) fails E) {
  add("\nFirst moves:\n")
  for move in found.first_moves {
    add("  {shown(move.label)}{if move.is_intended { " (intended)" } else { "" }}: ")
    match move.class {
      :settled(class) => add("{class.name}{reason(move)}\n")
      :withheld(possible, gaps) => {
        add("withheld ({alternatives(possible)}){reason(move)}\n")
        write_gaps(gaps, "    ", add)
      }
    }
  }

  if found.may_have_other_first_moves { add("  and perhaps others, which aren't listed\n") }
}

fn alternatives(classes: [Class]) -> Text { classes.map(class => "{class.name}").join(" or ") }

fn reason(move: FirstMove) -> Text {
  if not move.refutations.is_empty() { return ", refuted by {label_list(move.refutations)}" }

  // Nothing else is a settled failure without a refutation.
  if move.class is :settled(:failure) { ", stalemate" } else { "" }
}

fn write_duals<E>(duals: Duals, add: fn(Str) fails E) {
  if duals.proven.is_empty() {
    add(if duals.gaps.is_empty() { "\nDuals: none\n" } else { "\nDuals: withheld\n" })
  } else {
    add(if duals.gaps.is_empty() { "\nDuals:\n" } else { "\nDuals, and perhaps more:\n" })
  }

  for dual in duals.proven {
    add("  after {line_text(dual.line.labels())}: {label_list(dual.moves)}\n")
  }

  write_gaps(duals.gaps, "  ", add)
}

fn write_gaps<E>(gaps: [Gap], indent: Str, add: fn(Str) fails E) {
  for gap in gaps { add("{indent}unexplored: {gap_text(gap)}\n") }
}

fn gap_text(gap: Gap) -> Text {
  line = gap.line.labels()
  if line.is_empty() { return "White's first moves" }
  "{if gap.side is :white { "White" } else { "Black" }}'s moves after {line_text(line)}"
}

// Numbers White's moves, as in "1.Qh5 Kg8 2.Qf7".
fn line_text(line: [Text]) -> Text {
  var text = ""
  for at, label in line {
    if at > 0 { text += " " }
    if at % 2 == 0 { text += "{at / 2 + 1}." }
    text += shown(label)
  }

  text
}

fn label_list(labels: [Text]) -> Text { labels.map(label => shown(label)).join(", ") }
