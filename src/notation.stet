// Reads a problem from text:
//
//     problem  = "mate" "in" NUMBER "intended" LABEL position
//     position = "mate" | "stalemate" | "all" "{" move* "}" | "some" "{" move* "}"
//     move     = LABEL position
//
// No mark has a default and every list is closed, so a forgotten word or a file that was cut short
// is an error, and can't pass for a complete analysis.
import scan { ParseError, Scanner }
import ./tree { MateIn, Move, Position, Problem, TreeError, max_line_length }

const byte_order_mark = "\u{feff}"

// `at` is the word's byte offset. `text` is empty at a brace and at the end of the input.
data Word { text: Str, at: Size }

// Fails with a ParseError, which has the line and the column.
pub fn parse(text: Str) -> Problem {
  var input = scan.new(text)
  _ = input.eat(byte_order_mark)
  parse_problem(edit input) catch e { fail renumbered(e, text) }
}

// A Scanner doesn't count a lone CR as a line's end, and gives a byte-order mark a column.
fn renumbered(error: ParseError, text: Str) -> ParseError {
  before =
    text[..error.offset].trim_prefix(byte_order_mark).replace("\r\n", "\n").replace("\r", "\n")
  place = scan.position(before, before.size)
  ParseError { ..error, line: place.line, column: place.column }
}

fn parse_problem(edit input: Scanner) -> Problem {
  mate_in = parse_stipulation(edit input)
  expect_word(edit input, "intended")
  intended = parse_label(edit input, "expected the intended first move")
  start = parse_position(edit input) catch TooDeep(_) {
    fail input.error(TreeError.line_too_long.text())
  }

  skip_layout(edit input)
  input.expect_end()
  Problem.new(mate_in, start, intended.text) catch e { fail input.error_at(intended.at, e.text()) }
}

fn parse_stipulation(edit input: Scanner) -> MateIn {
  expect_word(edit input, "mate")
  expect_word(edit input, "in")
  word = next_word(edit input)
  if word.text.parse_digits(10) is some(number) and MateIn.of(number) is some(mate_in) {
    return mate_in
  }

  fail input.error_at(word.at, "expected a number of moves from 1 to {Int.max_value()}")
}

fn parse_position(edit input: Scanner) -> Position {
  max_depth max_line_length + 1

  mark = next_word(edit input)
  is_complete = match mark.text {
    "mate" => return Position.mate()
    "stalemate" => return Position.stalemate()
    "all" => true
    "some" => false
    else => fail input.error_at(mark.at, "expected mate, stalemate, all or some")
  }

  skip_layout(edit input)
  input.expect_token("\{")
  var moves = List<Move>()
  while not eat_closing_brace(edit input) {
    label = parse_label(edit input, "expected a move or }")
    moves.push(Move { label: label.text, after: parse_position(edit input) })
  }

  (if is_complete { Position.complete(moves) } else { Position.partial(moves) }) catch e {
    fail input.error_at(mark.at, e.text())
  }
}

fn parse_label(edit input: Scanner, complaint: Str) -> Word {
  label = next_word(edit input)
  if label.text.is_empty() { fail input.error(complaint) }
  label
}

fn expect_word(edit input: Scanner, expected: Str) {
  word = next_word(edit input)
  if word.text != expected { fail input.error_at(word.at, "expected the word {expected}") }
}

fn next_word(edit input: Scanner) -> Word {
  skip_layout(edit input)
  at = input.offset()
  Word { text: input.eat_chars_while(c => not c.is_space() and c is not '{' | '}'), at }
}

fn eat_closing_brace(edit input: Scanner) -> Bool {
  skip_layout(edit input)
  input.eat("}")
}

// Skips spaces and comments. A Scanner's own comments only end at LF, and so would swallow moves
// that an editor sees on the next line.
fn skip_layout(edit input: Scanner) {
  _ = input.eat_chars_while(c => c.is_space())
  while input.eat("//") {
    _ = input.eat_chars_while(c => not is_line_break(c))
    _ = input.eat_chars_while(c => c.is_space())
  }
}

// LF, vertical tab, form feed, CR, next line, and the line and paragraph separators.
fn is_line_break(c: Char) -> Bool { c is '\n'..='\r' | '\u{85}' | '\u{2028}' | '\u{2029}' }
