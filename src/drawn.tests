// Draws problems at random and writes them as text, for other modules' tests.
import random
import ./forcing { Side }
import ./lines { Line }
import ./tree { Move, Position, Problem }

// `gaps_left` keeps the model's brute force small. One position in `gap_odds` gets a gap.
pub type Drawer { rng: random.Rng, gaps_left: Int = 0, gap_odds: Int = 4 }

pub fn Drawer.new(seed: u64) -> Drawer { Drawer { rng: random.new(seed) } }

pub fn line_of(labels: [Str]) -> Line {
  var line = Line.empty()
  for label in labels { line = line.then(label) }
  line
}

pub fn other(side: Side) -> Side {
  if side is :white { :black } else { :white }
}

// Up to a mate in 3, with six half-moves, three moves in a position and four gaps.
pub fn Drawer.small_problem(edit self) -> Problem {
  @gaps_left = @rng.below(5)
  @gap_odds = 4
  depth = 1 + @rng.below(6)
  start = @choice(:white, depth)
  mate_in = 1 + @rng.below(3)
  Problem.new(mate_in, start, start.moves[@rng.below(start.moves.size)].label)
}

// Favors White, so that long solutions and duals are common.
fn Drawer.position(edit self, side: Side, depth: Int) -> Position {
  if depth == 0 or @rng.below(10) < if side is :black { 4 } else { 1 } {
    if @takes_gap(@gap_odds * 3 / 2) { return Position.partial([]) }
    return if @rng.below(5) == 0 { Position.stalemate() } else { Position.mate() }
  }

  @choice(side, depth)
}

fn Drawer.choice(edit self, side: Side, depth: Int) -> Position {
  is_partial = @takes_gap(@gap_odds)
  var afters = List<Position>()
  for _ in 0..=@rng.below(3) { afters.push(@position(other(side), depth - 1)) }
  @labeled(afters, is_partial)
}

fn Drawer.takes_gap(edit self, odds: Int) -> Bool {
  if @gaps_left == 0 or @rng.below(odds) != 0 { return false }
  @gaps_left -= 1
  true
}

fn Drawer.labeled(edit self, take afters: List<Position>, is_partial: Bool) -> Position {
  var moves = List<Move>()
  for at, after in take afters { moves.push(Move { label: "m{at}", after }) }
  if is_partial { Position.partial(moves) } else { Position.complete(moves) }
}

// A deep tree that's drawn like a small one is nearly always decided near its top. So this plants
// a main line of up to 15 White moves, with up to 12 moves in a position. The problem may allow one
// move more than that line needs, or one fewer.
pub fn Drawer.long_problem(edit self, most_gaps: Int) -> Problem {
  length = 1 + @rng.below(15)
  @gaps_left = most_gaps
  @gap_odds = 2 + @rng.below(1 + 20 * length / most_gaps)

  var afters: List<Position> = [@main_line(:black, 2 * length - 2)]
  for _ in 0..@rng.below(4) { afters.push(@failing_move()) }
  if @rng.below(4) == 0 { afters.push(@position(:black, 3)) }
  intended = @rng.below(afters.size)
  afters.swap(0, intended)

  is_partial = @takes_gap(8)
  start = @labeled(afters, is_partial)
  mate_in = max(1, length + [-1, 0, 0, 0, 1][@rng.below(5)])
  Problem.new(mate_in, start, start.moves[intended].label)
}

// White mates in this many half-moves, unless a side line spoils it.
fn Drawer.main_line(edit self, side: Side, half_moves: Int) -> Position {
  if half_moves == 0 { return Position.mate() }

  // Only some White turns have side lines that may win, or else the main line wouldn't matter.
  may_have_dual = @rng.below(5) == 0
  var afters: List<Position> = [@main_line(other(side), half_moves - 1)]
  for _ in 0..@side_line_count() {
    afters.push(match side {
      :white => if may_have_dual { @position(:black, 2) } else { Position.stalemate() }
      :black => if @rng.below(30) == 0 { @position(:white, 3) } else { @mate_in_one() }
    })
  }

  @rng.shuffle(edit afters)
  is_partial = @takes_gap(@gap_odds)
  @labeled(afters, is_partial)
}

// The position after a White move that has any number of refutations, mostly one or more.
fn Drawer.failing_move(edit self) -> Position {
  var afters = List<Position>()
  for _ in 0..=@side_line_count() {
    afters.push(if @rng.below(4) == 0 { @position(:white, 1) } else { Position.stalemate() })
  }

  is_partial = @takes_gap(@gap_odds)
  @labeled(afters, is_partial)
}

fn Drawer.side_line_count(edit self) -> Int {
  most = if @rng.below(5) == 0 { 11 } else { 2 }
  @rng.below(most + 1)
}

fn Drawer.mate_in_one(edit self) -> Position { @labeled([Position.mate()], is_partial: false) }

// The same tree with no gaps. Each turns out to hold a few more moves, or none.
pub fn Drawer.explored(edit self, position: Position, side: Side) -> Position {
  if position.mark is :mate | :stalemate { return position }

  @gaps_left = 0
  var moves = List<Move>()
  for move in position.moves {
    moves.push(Move { label: move.label, after: @explored(move.after, other(side)) })
  }

  while position.mark is :partial and (moves.is_empty() or @rng.below(3) == 0) {
    moves.push(Move { label: "new{moves.size}", after: @position(other(side), 3) })
  }

  Position.complete(moves)
}

// Some of these look like marks, comments, move numbers or the report's own punctuation.
const odd_labels: List<Text> = [
  "Qh5",
  "qh5",
  "O-O-O",
  "e8=Q#",
  "♘f3",
  "mate",
  "stalemate",
  "all",
  "some",
  "intended",
  "a//b",
  "/",
  "1.e4",
  "2",
  "Kg8,Kh8",
  "(intended):",
  "\"",
  "\\",
  "\u{1b}[2J",
  "\u{202e}5hQ",
  "a\u{200b}b",
]

pub fn Drawer.with_odd_labels(edit self, problem: Problem) -> Problem {
  start = @relabeled(problem.start)
  Problem.new(problem.mate_in, start, start.moves[problem.intended].label)
}

fn Drawer.relabeled(edit self, position: Position) -> Position {
  if position.moves.is_empty() { return position }

  first = @rng.below(odd_labels.size)
  var moves = List<Move>()
  for at, move in position.moves {
    moves.push(Move {
      label: odd_labels[(first + at) % odd_labels.size],
      after: @relabeled(move.after),
    })
  }

  if position.mark is :partial { Position.partial(moves) } else { Position.complete(moves) }
}

// The words and braces of a problem's text.
pub fn tokens_of(problem: Problem) -> List<Text> {
  intended = problem.start.moves[problem.intended].label
  header: List<Text> = ["mate", "in", "{problem.mate_in}", "intended", intended]
  header + position_tokens(problem.start)
}

fn position_tokens(position: Position) -> List<Text> {
  var tokens: List<Text> = match position.mark {
    :mate => return ["mate"]
    :stalemate => return ["stalemate"]
    :complete => ["all", "\{"]
    :partial => ["some", "\{"]
  }

  for move in position.moves {
    tokens.push(move.label)
    tokens.append(position_tokens(move.after))
  }

  tokens.push("}")
  tokens
}

const spaces: List<Text> = [
  " ",
  " ",
  "\n",
  "\r\n",
  "\t",
  "\u{b}",
  "\u{c}",
  "\u{a0}",
  "\u{2028}\u{3000}",
  "\n\n    ",
  " //\n",
  " // a note\r",
  "\u{a0}// a\u{a0}note\u{2029}",
  " // Qh5 mate } all \{ ♘\r\n",
]

// Joins the tokens with any spaces and comments. The text ends with the last token.
pub fn Drawer.laid_out(edit self, tokens: [Text]) -> Text {
  var text: Text = if @rng.below(8) == 0 { "\u{feff}" } else { "" }
  for at, token in tokens {
    needs_space = at > 0 and not is_brace(token) and not is_brace(tokens[at - 1])
    if needs_space or @rng.below(2) == 0 { text += spaces[@rng.below(spaces.size)] }
    text += token
  }

  text
}

fn is_brace(token: Str) -> Bool { token == "\{" or token == "}" }

pub fn Drawer.below(edit self, limit: Int) -> Int { @rng.below(limit) }
