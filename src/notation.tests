import unicode
import ./drawn { Drawer, tokens_of }

const sample = `mate in 2 intended Qh5 all { Qh5 some { Kg8 all { Qf7 mate } } Qa1 stalemate }`

fn refusal(text: Str) -> Text {
  _ = parse(text) catch e { return "{e.line}:{e.column} {e.message}" }
  "accepted"
}

test "a problem is read with each of its marks" {
  problem = parse(sample)
  reply = Move {
    label: "Kg8",
    after: Position.complete([Move { label: "Qf7", after: Position.mate() }]),
  }

  expect problem.mate_in == 2 and problem.intended == 0
  expect problem.start == Position.complete([
    Move { label: "Qh5", after: Position.partial([reply]) },
    Move { label: "Qa1", after: Position.stalemate() },
  ])
}

test "layout, comments and a byte-order mark change nothing" {
  text = "\u{feff}// No. 1\r\nmate in 2\r\nintended Qh5\r\nall\{\tQh5 some\{ // a note }\n"
    + "Kg8 all\{Qf7 mate}}Qa1 stalemate}\n// the end"
  expect parse(text) == parse(sample)
}

test "a vertical tab is a space" { expect parse(sample.replace(" ", "\u{b}")) == parse(sample) }

test "a comment ends at any line break, so it can't hide a cook on the next line" {
  line_break = each("\n", "\r\n", "\r", "\u{b}", "\u{c}", "\u{85}", "\u{2028}", "\u{2029}")
  text = "mate in 1 intended K all \{ K mate // a note{line_break}C mate\n}"
  expect parse(text).start.moves.size == 2
}

test "a no-break space can't hide a cook in a label, or make one out of a comment" {
  glued = "mate in 1 intended K all \{ K mate C\u{a0}mate\u{a0}S stalemate }"
  expect parse(glued).start.moves.map(move => move.label) == ["K", "C", "S"]

  indented = "mate in 1 intended K all \{ K mate\n\u{a0}\u{a0}//C mate\n}"
  expect parse(indented).start.moves.size == 1
}

// The characters come from Unicode's tables here, and not from a list that the parser could share.
test "every Unicode space separates words, and a comment ends at just those that break a line" {
  spaces = List.filled_by(0x10000, code => Char.of(u32(code)) else 'a').filter(c => c.is_space())
  expect spaces.size == 25
  for space in spaces {
    expect parse("{space}{sample.replace(" ", "{space}")}{space}") == parse(sample)

    is_line_break = space != '\t' and unicode.category(space).label != "Zs"
    text = "mate in 1 intended K all \{ K mate{space}// a note{space}C mate\n}"
    expect parse(text).start.moves.size == if is_line_break { 2 } else { 1 }
  }
}

test "any other character is part of a label or a comment" (c: Char) {
  if c.is_space() or c is '{' | '}' { return }
  problem = parse("mate in 1 intended {c}a{c} all \{ {c}a{c} mate // {c} C mate\n}")
  expect problem.start.moves.map(move => move.label) == ["{c}a{c}"]
}

test "any word is a label" {
  label = each("O-O-O", "e8=Q#", "♘f3", "Kg8/Kh8", "mate", "all")
  expect parse("mate in 1 intended {label} all \{ {label} mate }").start.moves[0].label == label
}

test "a mistake is refused with its place" {
  expect refusal("") == "1:1 expected the word mate"
  expect refusal(`mate in 1 all { a mate }`) == "1:11 expected the word intended"
  expect refusal(`mate in 1 intended {`) == "1:20 expected the intended first move"
  expect refusal("mate in 1 intended a\nall \{ a }") == "2:9 expected mate, stalemate, all or some"
  expect refusal(`mate in 1 intended a all { a mate { b mate } }`) == "1:35 expected a move or }"
  expect refusal(`mate in 1 intended a all { a mate } b mate`).starts_with("1:37 ")
  expect refusal("mate in {each("0", "-1", "two", "9223372036854775808")} intended a")
    == "1:9 expected a number of moves from 1 to 9223372036854775807"
}

test "a mistake's line is right however the lines end" {
  text = "mate in 1\nintended a\nall \{\n  a oops\n}".replace("\n", each("\n", "\r\n", "\r"))
  expect refusal(text) == "4:5 expected mate, stalemate, all or some"
}

test "a mistake's offset counts a byte-order mark, and its column doesn't" {
  expect parse("\u{feff}mate on") fails ParseError { offset: 8, line: 1, column: 6, .. }
}

test "a tree that contradicts itself is refused with its place" {
  expect refusal(`mate in 1 intended a all { a all {} }`)
    == "1:30 a position with no legal moves has to be marked mate or stalemate"
  expect refusal(`mate in 1 intended a all { a mate a mate }`)
    == "1:22 a is listed twice in one position"
  expect refusal(`mate in 1 intended b some { a mate }`)
    == "1:20 the intended move b isn't among the first moves"
}

test "a text that's cut short anywhere is refused" {
  expect parse(sample.first_bytes(each(0..sample.size))) fails ParseError { .. }
}

test "damaged text is read or refused, without a panic or a hang" (at: u8, new_byte: u8) {
  var bytes = copy sample.bytes
  bytes[Int(at) % bytes.size] = new_byte
  _ = refusal(bytes.utf8_lossy())
}

fn one_line(half_moves: Int) -> Text {
  "mate in 1 intended a {`all { a `.repeat(half_moves)} mate {"}".repeat(half_moves)}"
}

test "a line of play may be as long as the limit, and no longer" {
  expect refusal(one_line(max_line_length)) == "accepted"
  expect refusal(one_line(max_line_length + 1))
    .ends_with("a line of play is longer than 4000 half-moves")
}

fn drawn_problem(edit drawer: Drawer) -> Problem {
  problem = if drawer.below(2) == 0 {
    drawer.small_problem()
  } else {
    drawer.long_problem(most_gaps: 100)
  }

  drawer.with_odd_labels(problem)
}

test "a drawn problem reads back the same, in any layout" (seed: u64) {
  var drawer = Drawer.new(seed)
  problem = drawn_problem(edit drawer)
  expect parse(drawer.laid_out(tokens_of(problem))) == problem
}

test "a drawn text that's cut short is refused" (seed: u64) {
  var drawer = Drawer.new(seed)
  text = drawer.laid_out(tokens_of(drawn_problem(edit drawer)))
  expect parse(text.first_bytes(text.size - 1)) fails ParseError { .. }
  for _ in 0..10 {
    expect parse(text.first_bytes(drawer.below(text.size))) fails ParseError { .. }
  }
}

// The indexes of the braces around one of the text's lists of moves.
fn drawn_braces(edit drawer: Drawer, tokens: [Text]) -> (Int, Int) {
  var opened = List<Int>(), pairs = List<(Int, Int)>()
  for at, token in tokens {
    if token == "\{" { opened.push(at) }
    if token == "}" and opened.pop() is some(open) { pairs.push((open, at)) }
  }

  pairs[drawer.below(pairs.size)]
}

test "a flaw anywhere in a drawn text is refused, even beyond the stated number of moves" (
  seed: u64,
) {
  var drawer = Drawer.new(seed)
  tokens = tokens_of(drawn_problem(edit drawer))
  (open, close) = drawn_braces(edit drawer, tokens)
  (first, last, complaint) = each(
    ("twin mate", "twin stalemate", "twin is listed twice in one position"),
    ("", `void all {}`, "a position with no legal moves has to be marked mate or stalemate"),
    ("", "unmarked", "expected mate, stalemate, all or some"),
    ("", `over mate { on mate }`, "expected a move or }"),
  )

  var flawed = tokens
  flawed.insert(close, last)
  flawed.insert(open + 1, first)
  expect refusal(drawer.laid_out(flawed)).ends_with(complaint)
}

// The line and the column at the end of the text, as an editor would number them.
fn end_of(text: Str) -> (Int, Int) {
  var line = 1, column = 1, previous: Char = ' '
  for c in text.trim_prefix("\u{feff}").chars {
    if c == '\r' or (c == '\n' and previous != '\r') { line += 1 }
    column = if c is '\r' | '\n' { 1 } else { column + 1 }
    previous = c
  }

  (line, column)
}

test "an error points at the mistake, wherever it is and in any layout" (seed: u64) {
  var drawer = Drawer.new(seed)
  var tokens = tokens_of(drawn_problem(edit drawer))
  (open, _) = drawn_braces(edit drawer, tokens)
  tokens[open - 1] = "oops"
  text = drawer.laid_out(tokens)
  (before, _) = text.cut_text("oops")

  _ = parse(text) catch e {
    expect e.offset == before.size and (e.line, e.column) == end_of(before)
    return
  }

  panic("the mistake was accepted")
}
