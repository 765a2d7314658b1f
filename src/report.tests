import scan { Scanner }
import unicode
import ./notation
import ./tree { Move, Position, Problem, TreeError }

fn report_on(start: Str) -> List<Text> {
  text = render(audit.audit(notation.parse("mate in 2 intended K {start}")))
  text.lines().map(line => "{line}")
}

test "a sound problem lists its tries and duals" {
  expect report_on(
    `all { K all { a all { B mate C mate } } T all { a mate } F all { a mate b mate } S stalemate }`
  )
    == [
      "Verdict: sound",
      "",
      "First moves:",
      "  K (intended): key",
      "  T: try, refuted by a",
      "  F: failure, refuted by a, b",
      "  S: failure, stalemate",
      "",
      "Duals:",
      "  after 1.K a: B, C",
    ]
}

test "an unsound problem says why" {
  expect report_on(`some { K some { a mate } C mate }`) == [
    "Verdict: unsound",
    "  the intended K fails",
    "  cooked by C",
    "",
    "First moves:",
    "  K (intended): withheld (try or failure), refuted by a",
    "    unexplored: Black's moves after 1.K",
    "  C: cook",
    "  and perhaps others, which aren't listed",
    "",
    "Duals: none",
  ]
}

test "whatever is withheld names its branches" {
  expect report_on(`some { K all { a some {} } }`) == [
    "Verdict: withheld",
    "  unexplored: White's first moves",
    "  unexplored: White's moves after 1.K a",
    "",
    "First moves:",
    "  K (intended): withheld (key or try)",
    "    unexplored: White's moves after 1.K a",
    "  and perhaps others, which aren't listed",
    "",
    "Duals: withheld",
    "  unexplored: White's moves after 1.K a",
  ]
}

test "a list of duals that may grow says so" {
  expect report_on(`all { K all { a some { B mate C mate } } }`).last_items(3) == [
    "Duals, and perhaps more:",
    "  after 1.K a: B, C",
    "  unexplored: White's moves after 1.K a",
  ]
}

expect line_text(["A", "b", "C", "d", "E"]) == "1.A b 2.C d 3.E"

test "a label can't send commands to the terminal" {
  expect report_on("all \{ K mate \u{1b}[2J mate }")[1] == `  cooked by "\u{1b}[2J"`
}

test "a report says which of two similar branches is unexplored" {
  first = report_on("all \{ K all \{ a\u{1} some \{} a\u{2} all \{ B mate } } }")
  second = report_on("all \{ K all \{ a\u{2} some \{} a\u{1} all \{ B mate } } }")
  expect first != second
}

test "one refutation doesn't look like two" {
  after = Position.complete([Move { label: "Kg8, Kh8", after: Position.stalemate() }])
  problem = Problem.new(2, Position.complete([Move { label: "K", after }]), "K")
  expect not render(audit.audit(problem)).contains("refuted by Kg8, Kh8\n")
}

test "a cook doesn't look like the intended key" {
  expect not report_on("all \{ K mate K\u{200b} mate }")[1].contains("\u{200b}")
}

test "the longest line that the library can build is audited and worded" {
  var position = Position.partial([])
  for _ in 0..4000 {
    position = Position.complete([Move { label: "a", after: position }])
  }

  text = render(audit.audit(Problem.new(2001, position, "a")))
  expect text.starts_with("Verdict: withheld\n  unexplored: White's moves after 1.a a 2.a a ")
  expect text.ends_with(" 1999.a a 2000.a a\n")
}

// Reads a label as a person would. It's in quotes, or else it's one word up to any comma.
fn read_label(edit input: Scanner, is_before_colon: Bool) -> Text {
  if not input.eat("\"") {
    word = input.rest[..input.rest.find_in(ascii_set(" ,\n")) else input.rest.size]
    bare = if is_before_colon { word.trim_suffix(":") } else { word }
    expect not bare.is_empty() and input.eat(bare)
    return bare
  }

  var label = ""
  while not input.eat("\"") {
    if input.eat("\\u\{") {
      code = input.eat_until('}').parse_digits(16) else panic("an escape has hex digits")
      label.push_char(Char.of(u32(code)) else panic("an escape names a character"))
      expect input.eat("}")
    } else {
      _ = input.eat("\\")
      label.push_char(input.next() else panic("a quote is closed"))
    }
  }

  label
}

// `pattern` has an @ wherever `printed` should name the label.
fn expect_readable(printed: Str, pattern: Str, label: Str) {
  expect printed.chars.all(
    c => c == '\n' or (unicode.is_printable(c) and not unicode.is_default_ignorable(c))
  )

  var input = scan.new(printed)
  for at, between in pattern.split('@').list() {
    if at > 0 {
      expect read_label(edit input, between.starts_with(":")) == label
    }

    expect input.eat(between)
  }

  expect input.is_at_end()
}

const other_label = "Other"

// These trees put the label in every place where a report can have one.
fn reports_naming(label: Str) -> Text {
  mate = Move { label: other_label, after: Position.mate() }
  dual = Position.partial([Move { label, after: Position.mate() }, mate])
  wins = Position.complete([Move { label, after: dual }])
  loses = Position.partial([Move { label, after: Position.mate() }])
  undecided = Position.complete([Move { label, after: Position.partial([]) }])

  var text = ""
  for after in [wins, loses, undecided] {
    for intended in [label, mate.label] {
      start = Position.complete([Move { label, after }, mate])
      text += render(audit.audit(Problem.new(2, start, intended)))
    }
  }

  text
}

const hard_pieces: List<Text> = [
  " ",
  ",",
  ":",
  "\"",
  "\\",
  "\\u\{1}",
  "\u{1}",
  "\n",
  "\u{200b}",
  "a",
]

test "any label can be seen and read back, wherever a report or an error names it" (
  text: Text,
  pieces: List<u8>,
) {
  hard = pieces.first_items(3).map(piece => hard_pieces[Int(piece) % hard_pieces.size]).join("")
  label = each(text, hard)
  if label == other_label { return }  // No position can list it twice.

  expect_readable(reports_naming(label), reports_naming("@"), label)
  expect_readable(TreeError.repeated_move(label).text(), TreeError.repeated_move("@").text(), label)
  expect_readable(
    TreeError.intended_not_listed(label).text(),
    TreeError.intended_not_listed("@").text(),
    label,
  )
}
