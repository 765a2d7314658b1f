// Works out whether White can force mate from a position, and which gaps leave that open.
import ./tree { Position }

// `unknown` means that it depends on moves that aren't listed.
pub type Answer = yes | no | unknown

pub type Side = white | black

// Who is to move, and how many more moves White may make.
pub data Turn { side: Side, moves_left: Int }

// The labels of the moves that lead from the start to a position.
pub type Line = List<Text>

// An unexplored branch: the moves of `side` at the end of `line` may not all be listed.
pub data Gap { line: Line, side: Side }

pub fn Turn.first(mate_in: Int) -> Turn { Turn { side: :white, moves_left: mate_in } }

pub fn Turn.next(self) -> Turn {
  match @side {
    :white => Turn { side: :black, moves_left: @moves_left - 1 }
    :black => Turn { side: :white, moves_left: @moves_left }
  }
}

pub fn forces_mate(position: Position, turn: Turn) -> Answer {
  if position.mark is :mate and turn.side is :black { return :yes }
  if position.mark is :mate | :stalemate or turn.moves_left <= 0 { return :no }

  // One move that gets what the side to move wants settles it, whatever else is unexplored.
  wanted: Answer = if turn.side is :white { :yes } else { :no }
  var is_open = position.mark is :partial
  for move in position.moves {
    answer = forces_mate(move.after, turn.next())
    if answer == wanted { return wanted }
    if answer is :unknown { is_open = true }
  }

  if is_open { :unknown } else if turn.side is :white { :no } else { :yes }
}

// Returns the gaps that could change how many of this position's moves succeed: its own unlisted
// moves, and the gaps that leave a listed move's answer unknown. `line` leads to the position.
pub fn open_gaps(position: Position, turn: Turn, take line: Line) -> List<Gap> {
  var path = line, gaps = List<Gap>()
  add_open_gaps(position, turn, edit path, edit gaps)
  gaps
}

fn add_open_gaps(position: Position, turn: Turn, edit line: Line, edit gaps: List<Gap>) {
  if position.mark is :partial { gaps.push(Gap { line, side: turn.side }) }
  for move in position.moves {
    if forces_mate(move.after, turn.next()) is not :unknown { continue }
    line.push(move.label)
    add_open_gaps(move.after, turn.next(), edit line, edit gaps)
    _ = line.pop()
  }
}
