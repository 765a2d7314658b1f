// A chess problem and its move tree. The constructors refuse a tree that contradicts itself or is
// too deep for the stack, so the audit never meets one.
import ./labels { shown }

// What the tree says about a position. A `complete` or a `partial` one is neither mate nor
// stalemate, so the side to move has a legal move, even if none is listed.
pub type Mark =
  | mate  // The side to move is mated.
  | stalemate
  | complete  // Every legal move is listed.
  | partial   // There may be legal moves that aren't listed.

pub data Move { label: Text, after: Position }

// The most half-moves in one line of play. Reading and auditing recurse once for each, and this
// many fit on the stack. It allows a mate in 2,000.
pub const max_line_length = 4000

pub type LineLength = u16 where it <= max_line_length

pub type Position {
  pub readonly mark: Mark,
  pub readonly moves: List<Move>,
  // The number of half-moves in the longest listed line from here.
  pub readonly longest_line: LineLength = 0,
}
  claim if @mark is :mate | :stalemate { @moves.is_empty() }
  claim if @mark is :complete { not @moves.is_empty() }
  claim labels_differ(@moves)
  claim every move in @moves { move.after.longest_line < @longest_line }
  claim @longest_line == 0 or any move in @moves { move.after.longest_line + 1 == @longest_line }

// How many moves White has to mate in.
pub type MateIn = Int where it >= 1

// White moves first from `start`, and `intended` is the index of the intended key in its moves.
pub type Problem {
  pub readonly mate_in: MateIn,
  pub readonly start: Position,
  pub readonly intended: Size,
}
  claim @intended < @start.moves.size

pub type TreeError = no_moves | repeated_move(Text) | line_too_long | intended_not_listed(Text)

pub TreeError is Shown {
  fn text(self) -> Text {
    match self {
      :no_moves => "a position with no legal moves has to be marked mate or stalemate"
      :repeated_move(label) => "{shown(label)} is listed twice in one position"
      :line_too_long => "a line of play is longer than {max_line_length} half-moves"
      :intended_not_listed(label) => "the intended move {shown(label)} isn't among the first moves"
    }
  }
}

pub fn Position.mate() -> Position {
  claim result.mark is :mate

  Position { mark: :mate, moves: [] }
}

pub fn Position.stalemate() -> Position {
  claim result.mark is :stalemate

  Position { mark: :stalemate, moves: [] }
}

// A position whose legal moves are exactly these.
pub fn Position.complete(take moves: List<Move>) -> Position fails TreeError {
  claim succeeds == (not (old moves).is_empty() and can_be_listed(old moves))
  claim if succeeds { result.mark is :complete and result.moves == old moves }

  // "Every defense loses" would be true of an empty list, and pass for a mate.
  if moves.is_empty() { fail TreeError.no_moves }
  check_labels(moves)
  Position { mark: :complete, longest_line: longest_line_through(moves), moves }
}

// A position that has these moves, and perhaps others.
pub fn Position.partial(take moves: List<Move>) -> Position fails TreeError {
  claim succeeds == can_be_listed(old moves)
  claim if succeeds { result.mark is :partial and result.moves == old moves }

  check_labels(moves)
  Position { mark: :partial, longest_line: longest_line_through(moves), moves }
}

// A move that's listed twice would count as its own cook or dual, or as a second refutation.
fn check_labels(moves: [Move]) {
  claim succeeds == labels_differ(moves)

  if moves.size < 2 { return }
  var seen = Set<Text>()
  for at, move in moves {
    invariant every label: Text {
      seen.has(label) == any earlier in 0..at { moves[earlier].label == label }
    }

    if seen.has(move.label) { fail TreeError.repeated_move(move.label) }
    seen.add(move.label)
  }
}

fn longest_line_through(moves: [Move]) -> LineLength {
  var longest = 0
  for move in moves { longest = max(longest, Int(move.after.longest_line) + 1) }
  LineLength.of(longest) else fail TreeError.line_too_long
}

pub fn Problem.new(mate_in: MateIn, take start: Position, intended_label: Str) -> Problem
    fails TreeError {
  claim succeeds == (old start).moves.any(move => move.label == intended_label)
  claim if succeeds {
    result.mate_in == mate_in
      and result.start == old start
      and result.start.moves[result.intended].label == intended_label
  }

  intended = start.moves.find_where(move => move.label == intended_label)
    else fail TreeError.intended_not_listed(intended_label)
  Problem { mate_in, start, intended }
}

pub spec fn labels_differ(moves: [Move]) -> Bool {
  every at, move in moves {
    every earlier in 0..at { moves[earlier].label != move.label }
  }
}

pub spec fn can_be_listed(moves: [Move]) -> Bool {
  labels_differ(moves) and every move in moves { move.after.longest_line < max_line_length }
}
