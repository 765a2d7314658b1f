// Takes drawn trees from their text, through the real main, to the printed report and exit code.
// The expected report is worded here, with none of report.stet's code.
import server/scenarios { CommandResult, run_command }
import ../audit { Audit }
import ../drawn { Drawer, tokens_of }
import ../first_moves { FirstMove }
import ../forcing { Gap }
import ./main
import ../model { model_audit }
import ../tree { Position, Problem }

// These are the drawn labels that aren't plain words.
fn with_quotes(text: Str) -> Text {
  text
    .replace("\"", `"\""`)
    .replace("Kg8,Kh8", `"Kg8,Kh8"`)
    .replace("\u{1b}[2J", `"\u{1b}[2J"`)
    .replace("\u{202e}5hQ", `"\u{202e}5hQ"`)
    .replace("a\u{200b}b", `"a\u{200b}b"`)
}

fn numbered(line: [Text]) -> Text {
  var pairs = List<Text>()
  for pair in line.chunks(2) { pairs.push("{pairs.size + 1}.{pair.join(" ")}") }
  pairs.join(" ")
}

fn gap_lines(gaps: [Gap], indent: Str) -> List<Text> {
  gaps.map(gap => match gap.line.labels().size {
    0 => "{indent}unexplored: White's first moves"
    size if size % 2 == 0 => "{indent}unexplored: White's moves after {numbered(gap.line.labels())}"
    else => "{indent}unexplored: Black's moves after {numbered(gap.line.labels())}"
  })
}

fn verdict_lines(truth: Audit) -> List<Text> {
  var lines = List<Text>()
  match truth.soundness {
    :sound => lines.push("Verdict: sound")
    :withheld(gaps) => {
      lines.push("Verdict: withheld")
      lines.append(gap_lines(gaps, "  "))
    }
    :unsound => {
      lines.push("Verdict: unsound")
      for move in truth.first_moves {
        match (move.is_intended, move.forces_mate) {
          (true, :no) => lines.push("  the intended {move.label} fails")
          (false, :yes) => lines.push("  cooked by {move.label}")
          else => {}
        }
      }

      expect lines.size > 1
    }
  }

  lines
}

fn move_lines(move: FirstMove, after: Position) -> List<Text> {
  var line: Text = "  {move.label}", below = List<Text>()
  if move.is_intended { line += " (intended)" }
  match move.class {
    :settled(class) => line += ": {class.name}"
    :withheld(possible, gaps) => {
      line += ": withheld ({possible.map(class => "{class.name}").join(" or ")})"
      below = gap_lines(gaps, "    ")
    }
  }

  if after.mark is :stalemate { line += ", stalemate" }
  if move.refutations.size > 0 { line += ", refuted by {move.refutations.join(", ")}" }
  [line] + below
}

table duals_heading(has_duals: Bool, has_gaps: Bool) -> Str {
  false | false => "Duals: none"
  false | true  => "Duals: withheld"
  true  | false => "Duals:"
  true  | true  => "Duals, and perhaps more:"
}

fn expected_run(problem: Problem, truth: Audit) -> CommandResult {
  var lines = verdict_lines(truth)
  lines.append(["", "First moves:"])
  for at, move in truth.first_moves {
    lines.append(move_lines(move, problem.start.moves[at].after))
  }

  if problem.start.mark is :partial { lines.push("  and perhaps others, which aren't listed") }

  lines.append(["", duals_heading(truth.duals.proven.size > 0, truth.duals.gaps.size > 0)])
  for dual in truth.duals.proven {
    lines.push("  after {numbered(dual.line.labels())}: {dual.moves.join(", ")}")
  }

  lines.append(gap_lines(truth.duals.gaps, "  "))
  CommandResult {
    exit_code: match truth.soundness {
      :sound => 0
      :unsound => 1
      :withheld(_) => 3
    },
    stdout: with_quotes(lines.join("\n")) + "\n",
  }
}

fn expect_report(edit drawer: Drawer, problem: Problem, truth: Audit) {
  expect run_command("", input: drawer.laid_out(tokens_of(problem))) == expected_run(problem, truth)
}

test "the command prints what the brute-force model says of a drawn tree" (seed: u64)
    with scenarios {
  scenarios.run(main.main, autostart: false, () => {
    var drawer = Drawer.new(seed)
    for plain in [drawer.small_problem(), drawer.long_problem(most_gaps: 3)] {
      problem = drawer.with_odd_labels(plain)
      expect_report(edit drawer, problem, model_audit(problem))
    }
  })
}

// The proved audit stands in for the model here.
test "and it prints all of the audit of a tree with too many gaps for that" (seed: u64)
    with scenarios {
  scenarios.run(main.main, autostart: false, () => {
    var drawer = Drawer.new(seed)
    plain = drawer.long_problem(most_gaps: 100)
    problem = drawer.with_odd_labels(plain)
    expect_report(edit drawer, problem, audit.audit(problem))
  })
}
