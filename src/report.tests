import ./notation
import ./tree { Move, Position, Problem }

fn report_on(start: Str) -> List<Text> {
  text = render(audit.audit(notation.parse("mate in 2 intended K {start}")))
  text.lines().map(line => "{line}")
}

test "a sound problem lists its tries and duals" {
  expect report_on(
    `all { K all { a all { B mate C mate } } T all { a mate } F all { a mate b mate } S stalemate }`
  )
    == [
      "Verdict: sound",
      "",
      "First moves:",
      "  K (intended): key",
      "  T: try, refuted by a",
      "  F: failure, refuted by a, b",
      "  S: failure, stalemate",
      "",
      "Duals:",
      "  after 1.K a: B, C",
    ]
}

test "an unsound problem says why" {
  expect report_on(`some { K some { a mate } C mate }`) == [
    "Verdict: unsound",
    "  the intended K fails",
    "  cooked by C",
    "",
    "First moves:",
    "  K (intended): withheld (try or failure), refuted by a",
    "    unexplored: Black's moves after 1.K",
    "  C: cook",
    "  and perhaps others, which aren't listed",
    "",
    "Duals: none",
  ]
}

test "whatever is withheld names its branches" {
  expect report_on(`some { K all { a some {} } }`) == [
    "Verdict: withheld",
    "  unexplored: White's first moves",
    "  unexplored: White's moves after 1.K a",
    "",
    "First moves:",
    "  K (intended): withheld (key or try)",
    "    unexplored: White's moves after 1.K a",
    "  and perhaps others, which aren't listed",
    "",
    "Duals: withheld",
    "  unexplored: White's moves after 1.K a",
  ]
}

test "a list of duals that may grow says so" {
  expect report_on(`all { K all { a some { B mate C mate } } }`).last_items(3) == [
    "Duals, and perhaps more:",
    "  after 1.K a: B, C",
    "  unexplored: White's moves after 1.K a",
  ]
}

expect line_text(["A", "b", "C", "d", "E"]) == "1.A b 2.C d 3.E"

test "a label can't send commands to the terminal" {
  expect report_on("all \{ K mate \u{1b}[2J mate }")[1] == "  cooked by \u{fffd}[2J"
}

test "a report says which of two similar branches is unexplored" {
  first = report_on("all \{ K all \{ a\u{1} some \{} a\u{2} all \{ B mate } } }")
  second = report_on("all \{ K all \{ a\u{2} some \{} a\u{1} all \{ B mate } } }")
  expect first != second
}

test "one refutation doesn't look like two" {
  after = Position.complete([Move { label: "Kg8, Kh8", after: Position.stalemate() }])
  problem = Problem.new(2, Position.complete([Move { label: "K", after }]), "K")
  expect not render(audit.audit(problem)).contains("refuted by Kg8, Kh8\n")
}

test "a cook doesn't look like the intended key" {
  expect not report_on("all \{ K mate K\u{200b} mate }")[1].contains("\u{200b}")
}

test "the longest line that the library can build is audited and worded" {
  var position = Position.partial([])
  for _ in 0..4000 {
    position = Position.complete([Move { label: "a", after: position }])
  }

  text = render(audit.audit(Problem.new(2001, position, "a")))
  expect text.starts_with("Verdict: withheld\n  unexplored: White's moves after 1.a a 2.a a ")
  expect text.ends_with(" 1999.a a 2000.a a\n")
}
