// Works out whether White can force mate from a position, and which gaps leave that open.
part proofs/forcing

import ./games { Game, completes, white_wins }
import ./lines { Line, labels_of }
import ./tree { Mark, Position }

// `unknown` means that it depends on moves that aren't listed.
pub type Answer = yes | no | unknown

pub type Side = white | black

// Who is to move, and how many more moves White may make.
pub data Turn { side: Side, moves_left: Int }

// An unexplored branch: the moves of `side` at the end of `line` may not all be listed.
pub data Gap { line: Line, side: Side }

pub fn Turn.first(mate_in: Int) -> Turn { Turn { side: :white, moves_left: mate_in } }

pub fn Turn.next(self) -> Turn {
  match @side {
    :white => Turn { side: :black, moves_left: @moves_left - 1 }
    :black => Turn { side: :white, moves_left: @moves_left }
  }
}

// A copy of a tree's shape with the answer for each position, so that each is worked out only once.
pub data Analysis { mark: Mark, turn: Turn, moves: List<Branch>, forces_mate: Answer }

pub data Branch { label: Str, after: Analysis }

pub fn analyze(position: Position, turn: Turn) -> Analysis {
  claim is_analysis_of(result, position, turn.side is :white, turn.moves_left)

  var moves = List<Branch>()
  moves.reserve(position.moves.size)
  for move in position.moves {
    moves.push(Branch { label: move.label, after: analyze(move.after, turn.next()) })
  }

  Analysis {
    mark: position.mark,
    turn,
    forces_mate: answer_from(position.mark, turn, moves),
    moves,
  }
}

fn answer_from(mark: Mark, turn: Turn, moves: [Branch]) -> Answer {
  if mark is :mate and turn.side is :black { return :yes }
  if mark is :mate | :stalemate or turn.moves_left <= 0 { return :no }

  // One move that gets what the side to move wants settles it, whatever else is unexplored.
  wanted: Answer = if turn.side is :white { :yes } else { :no }
  if moves.any(move => move.after.forces_mate == wanted) { return wanted }
  if mark is :partial or moves.any(move => move.after.forces_mate is :unknown) { return :unknown }
  if turn.side is :white { :no } else { :yes }
}

// Returns the labels of the listed moves that have this answer.
pub fn Analysis.labels_with(self, answer: Answer) -> List<Text> {
  claim result.size == @moves.count(move => move.after.forces_mate == answer)
  claim every label: Text {
    result.has(label)
      == any move in @moves { move.label == label and move.after.forces_mate == answer }
  }

  @moves.filter_map(move => if move.after.forces_mate == answer { move.label } else { none })
}

// Returns the gaps that could change how many of this position's moves succeed: its own unlisted
// moves, and the gaps that leave a listed move's answer unknown. `line` leads to the position.
pub fn Analysis.open_gaps(self, line: Line) -> List<Gap> {
  claim are_open_gaps(result, self, labels_of(line))

  var gaps = List<Gap>()
  @add_open_gaps(line, edit gaps)
  gaps
}

fn Analysis.add_open_gaps(self, line: Line, edit gaps: List<Gap>) {
  claim gaps.size >= (old gaps).size + if has_open_gap(self) { 1 } else { 0 }
  claim every gap: Place {
    names(gaps, gap) == (names(old gaps, gap) or is_open_below(gap, self, labels_of(line)))
  }

  if @mark is :partial { gaps.push(Gap { line, side: @turn.side }) }
  for move in @moves {
    if move.after.forces_mate is :unknown {
      move.after.add_open_gaps(line.then(move.label), edit gaps)
    }
  }
}

// A gap as claims speak of it, with its line's labels in a list.
pub spec data Place { line: List<Text>, side: Side }

pub spec fn names(gaps: [Gap], place: Place) -> Bool {
  any gap in gaps { labels_of(gap.line) == place.line and gap.side == place.side }
}

// The side that's to move at the end of a line from a position.
pub spec fn side_after(line: [Text], is_whites_turn: Bool) -> Side {
  if (line.size % 2 == 0) == is_whites_turn { :white } else { :black }
}

// Says that each answer in the analysis follows from the answers for the position's moves.
pub spec fn is_analysis_of(
  analysis: Analysis,
  position: Position,
  is_whites_turn: Bool,
  moves_left: Int,
) -> Bool {
  next_left = if is_whites_turn { moves_left - 1 } else { moves_left }
  analysis.mark == position.mark
    and (analysis.turn.side is :white) == is_whites_turn
    and analysis.turn.moves_left == moves_left
    and analysis.forces_mate == answer_from(analysis.mark, analysis.turn, analysis.moves)
    and analysis.moves.size == position.moves.size
    and every at, move in position.moves {
      analysis.moves[at].label == move.label
        and is_analysis_of(analysis.moves[at].after, move.after, not is_whites_turn, next_left)
    }
}

// A yes or a no stays true, however the gaps are filled.
pub proof fn answer_is_final(
  analysis: Analysis,
  position: Position,
  is_whites_turn: Bool,
  moves_left: Int,
  game: Game,
) {
  require is_analysis_of(analysis, position, is_whites_turn, moves_left), completes(game, position)
  claim if analysis.forces_mate is :yes { white_wins(game, is_whites_turn, moves_left) }
  claim if analysis.forces_mate is :no { not white_wins(game, is_whites_turn, moves_left) }

  next_left = if is_whites_turn { moves_left - 1 } else { moves_left }
  prove every at, move in position.moves {
    analysis.moves[at].after.forces_mate is :unknown
      or (analysis.moves[at].after.forces_mate is :yes)
        == white_wins(game.moves[at], not is_whites_turn, next_left)
  } by {
    answer_is_final(
      analysis.moves[at].after,
      move.after,
      not is_whites_turn,
      next_left,
      game.moves[at],
    )
  }
}
