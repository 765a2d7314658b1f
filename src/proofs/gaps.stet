// Shows that a gap can change an answer if, and only if, every answer on the way to it is unknown.
import ../forcing {
  Analysis, Side, answer_is_final, has_open_gap, is_analysis_of, is_open, side_after,
}
import ../games { Game, are_alternatives, completes, white_wins }
import ../tree { Position }
import ./extremes { best_or_worst, extra_move, extreme_decides, outcome }

pub proof fn unknown_has_a_gap(
  analysis: Analysis,
  position: Position,
  is_whites_turn: Bool,
  moves_left: Int,
) {
  require is_analysis_of(analysis, position, is_whites_turn, moves_left)
  claim if analysis.forces_mate is :unknown { has_open_gap(analysis) }

  next_left = if is_whites_turn { moves_left - 1 } else { moves_left }
  prove every at, move in analysis.moves {
    if move.after.forces_mate is :unknown { has_open_gap(move.after) }
  } by {
    unknown_has_a_gap(move.after, position.moves[at].after, not is_whites_turn, next_left)
  }
}

pub proof fn side_is_right(
  line: [Text],
  side: Side,
  analysis: Analysis,
  position: Position,
  is_whites_turn: Bool,
  moves_left: Int,
) {
  require is_analysis_of(analysis, position, is_whites_turn, moves_left),
    is_open(line, side, analysis)
  claim side == side_after(line, is_whites_turn)

  next_left = if is_whites_turn { moves_left - 1 } else { moves_left }
  if line.size > 0 {
    at = next_on(line, side, analysis)
    side_is_right(
      line[1..],
      side,
      analysis.moves[at].after,
      position.moves[at].after,
      not is_whites_turn,
      next_left,
    )
  }
}

// The index of the first move on the way to an open gap.
pub spec fn next_on(line: [Text], side: Side, analysis: Analysis) -> Int {
  require line.size > 0, is_open(line, side, analysis)
  claim 0 <= result < analysis.moves.size
  claim analysis.moves[result].label == line[0]
    and analysis.moves[result].after.forces_mate is :unknown
  claim is_open(line[1..], side, analysis.moves[result].after)

  analysis.moves.find_where(move => {
    move.label == line[0]
      and move.after.forces_mate is :unknown
      and is_open(line[1..], side, move.after)
  }) else 0
}

// Fills the gap at the end of `line` with `extra`, and each other gap so that the side that could
// leave the line gains nothing by it.
pub spec fn steered(line: [Text], extra: [Game], position: Position, is_whites_turn: Bool) -> Game {
  listed = position.moves.map(move => {
    if line.size > 0 and move.label == line[0] {
      steered(line[1..], extra, move.after, not is_whites_turn)
    } else {
      best_or_worst(move.after, not is_whites_turn, not is_whites_turn)
    }
  })

  unlisted = if line.size == 0 { extra } else { [extra_move(is_whites_turn, not is_whites_turn)] }
  Game {
    is_mate: position.mark is :mate,
    moves: if position.mark is :partial { listed + unlisted } else { listed },
  }
}

pub proof fn steering_gives_alternatives(
  line: [Text],
  first: [Game],
  second: [Game],
  position: Position,
  is_whites_turn: Bool,
) {
  require first.size > 0, second.size > 0
  claim are_alternatives(
    line,
    steered(line, first, position, is_whites_turn),
    steered(line, second, position, is_whites_turn),
    position,
  )

  a = steered(line, first, position, is_whites_turn)
  b = steered(line, second, position, is_whites_turn)
  prove every at, move in position.moves {
    if line.size > 0 and move.label == line[0] {
      are_alternatives(line[1..], a.moves[at], b.moves[at], move.after)
    } else {
      a.moves[at] == b.moves[at] and completes(a.moves[at], move.after)
    }
  } by {
    extreme_completes(move.after, not is_whites_turn, not is_whites_turn)
    if line.size > 0 {
      steering_gives_alternatives(line[1..], first, second, move.after, not is_whites_turn)
    }
  }
}

proof fn extreme_completes(position: Position, is_whites_turn: Bool, is_best: Bool) {
  spec game = best_or_worst(position, is_whites_turn, is_best)
  claim completes(game, position)

  prove every at, move in position.moves { completes(game.moves[at], move.after) } by {
    extreme_completes(move.after, not is_whites_turn, is_best)
  }
}

// A game in which the gap at the end of `line` is all that decides whether White wins.
pub spec fn tipped(line: [Text], position: Position, is_whites_turn: Bool, is_best: Bool) -> Game {
  steered(
    line,
    [extra_move(side_after(line, is_whites_turn) is :white, is_best)],
    position,
    is_whites_turn,
  )
}

pub proof fn tipping_gives_alternatives(line: [Text], position: Position, is_whites_turn: Bool) {
  claim are_alternatives(
    line,
    tipped(line, position, is_whites_turn, true),
    tipped(line, position, is_whites_turn, false),
    position,
  )

  is_whites_gap = side_after(line, is_whites_turn) is :white
  steering_gives_alternatives(
    line,
    [extra_move(is_whites_gap, true)],
    [extra_move(is_whites_gap, false)],
    position,
    is_whites_turn,
  )
}

pub spec fn with_move(game: Game, at: Int, move: Game) -> Game {
  require 0 <= at < game.moves.size

  Game { ..game, moves: game.moves.with_item_at(at, move) }
}

pub proof fn replacing_gives_alternatives(
  line: [Text],
  game: Game,
  at: Int,
  a: Game,
  b: Game,
  position: Position,
) {
  require completes(game, position), 0 <= at < position.moves.size, line.size > 0
  require position.moves[at].label == line[0],
    are_alternatives(line[1..], a, b, position.moves[at].after)
  claim are_alternatives(line, with_move(game, at, a), with_move(game, at, b), position)
}

pub proof fn open_gap_decides(
  line: [Text],
  side: Side,
  analysis: Analysis,
  position: Position,
  is_whites_turn: Bool,
  moves_left: Int,
  is_best: Bool,
) {
  require is_analysis_of(analysis, position, is_whites_turn, moves_left)
  require analysis.forces_mate is :unknown, is_open(line, side, analysis)

  spec game = tipped(line, position, is_whites_turn, is_best)
  claim white_wins(game, is_whites_turn, moves_left) == is_best

  next_left = if is_whites_turn { moves_left - 1 } else { moves_left }
  prove every at, move in position.moves {
    if line.size == 0 or move.label != line[0] {
      white_wins(game.moves[at], not is_whites_turn, next_left) == not is_whites_turn
    }
  } by {
    extreme_decides(
      analysis.moves[at].after,
      move.after,
      not is_whites_turn,
      next_left,
      not is_whites_turn,
    )
  }

  prove if position.mark is :partial {
    white_wins(game.moves[position.moves.size], not is_whites_turn, next_left)
      == if line.size == 0 { is_best } else { not is_whites_turn }
  }

  if line.size > 0 {
    next = next_on(line, side, analysis)
    open_gap_decides(
      line[1..],
      side,
      analysis.moves[next].after,
      position.moves[next].after,
      not is_whites_turn,
      next_left,
      is_best,
    )
    prove game.moves[next]
      == tipped(line[1..], position.moves[next].after, not is_whites_turn, is_best)
  }
}

pub spec fn same_moves_win(a: Game, b: Game, is_whites_turn: Bool, moves_left: Int) -> Bool {
  next_left = if is_whites_turn { moves_left - 1 } else { moves_left }
  a.moves.size == b.moves.size and every at in 0..a.moves.size {
    white_wins(a.moves[at], not is_whites_turn, next_left)
      == white_wins(b.moves[at], not is_whites_turn, next_left)
  }
}

pub proof fn other_gaps_change_nothing(
  line: [Text],
  a: Game,
  b: Game,
  analysis: Analysis,
  position: Position,
  is_whites_turn: Bool,
  moves_left: Int,
) {
  require is_analysis_of(analysis, position, is_whites_turn, moves_left)
  require are_alternatives(line, a, b, position),
    not is_open(line, side_after(line, is_whites_turn), analysis)
  claim same_moves_win(a, b, is_whites_turn, moves_left)
  claim white_wins(a, is_whites_turn, moves_left) == white_wins(b, is_whites_turn, moves_left)

  next_left = if is_whites_turn { moves_left - 1 } else { moves_left }
  prove every at in 0..a.moves.size {
    white_wins(a.moves[at], not is_whites_turn, next_left)
      == white_wins(b.moves[at], not is_whites_turn, next_left)
  } by {
    if line.size > 0 and at < position.moves.size and position.moves[at].label == line[0] {
      after = analysis.moves[at].after
      if after.forces_mate is :unknown {
        other_gaps_change_nothing(
          line[1..],
          a.moves[at],
          b.moves[at],
          after,
          position.moves[at].after,
          not is_whites_turn,
          next_left,
        )
      } else {
        answer_is_final(after, position.moves[at].after, not is_whites_turn, next_left, a.moves[at])
        answer_is_final(after, position.moves[at].after, not is_whites_turn, next_left, b.moves[at])
      }
    }
  }
}
