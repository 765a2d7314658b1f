// A chess problem and its move tree. The constructors refuse a tree that contradicts itself, so the
// audit never meets one.

// What the tree says about a position. A `complete` or a `partial` one is neither mate nor
// stalemate, so the side to move has a legal move, even if none is listed.
pub type Mark =
  | mate  // The side to move is mated.
  | stalemate
  | complete  // Every legal move is listed.
  | partial   // There may be legal moves that aren't listed.

pub data Move { label: Text, after: Position }

pub type Position { pub readonly mark: Mark, pub readonly moves: List<Move> }
  claim if @mark is :mate | :stalemate { @moves.is_empty() }
  claim if @mark is :complete { not @moves.is_empty() }

// How many moves White has to mate in.
pub type MateIn = Int where it >= 1

// White moves first from `start`, and `intended` is the index of the intended key in its moves.
pub type Problem {
  pub readonly mate_in: MateIn,
  pub readonly start: Position,
  pub readonly intended: Size,
}
  claim @intended < @start.moves.size

pub type TreeError = no_moves | repeated_move(Text) | intended_not_listed(Text)

pub TreeError is Shown {
  fn text(self) -> Text {
    match self {
      :no_moves => "a position with no legal moves has to be marked mate or stalemate"
      :repeated_move(label) => "{label} is listed twice in one position"
      :intended_not_listed(label) => "the intended move {label} isn't among the first moves"
    }
  }
}

pub fn Position.mate() -> Position { Position { mark: :mate, moves: [] } }

pub fn Position.stalemate() -> Position { Position { mark: :stalemate, moves: [] } }

// A position whose legal moves are exactly these.
pub fn Position.complete(take moves: List<Move>) -> Position {
  // "Every defense loses" would be true of an empty list, and pass for a mate.
  if moves.is_empty() { fail TreeError.no_moves }
  check_labels(moves)
  Position { mark: :complete, moves }
}

// A position that has these moves, and perhaps others.
pub fn Position.partial(take moves: List<Move>) -> Position {
  check_labels(moves)
  Position { mark: :partial, moves }
}

// A move that's listed twice would count as its own cook or dual, or as a second refutation.
fn check_labels(moves: [Move]) {
  if moves.size < 2 { return }
  var seen = Set<Text>()
  for move in moves {
    if seen.has(move.label) { fail TreeError.repeated_move(move.label) }
    seen.add(move.label)
  }
}

pub fn Problem.new(mate_in: MateIn, take start: Position, intended_label: Str) -> Problem {
  intended = start.moves.find_where(move => move.label == intended_label)
    else fail TreeError.intended_not_listed(intended_label)
  Problem { mate_in, start, intended }
}
