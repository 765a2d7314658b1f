// The spec's words, for fully explored games. Only claims use them: an answer about a tree is right
// if it's true of every game that the tree could turn out to be.
import ./tree { Position, Problem }

// A position and all that can follow it. With no moves it's a mate or else a stalemate.
pub spec data Game { is_mate: Bool, moves: List<Game> }

// Does White force mate, with at most `moves_left` more moves?
pub spec fn white_wins(game: Game, is_whites_turn: Bool, moves_left: Int) -> Bool {
  if game.moves.size == 0 { return game.is_mate and not is_whites_turn }
  if moves_left <= 0 { return false }
  if is_whites_turn {
    any next in game.moves { white_wins(next, false, moves_left - 1) }
  } else {
    every next in game.moves { white_wins(next, true, moves_left) }
  }
}

// Could exploring the rest of the tree give this game? Any unlisted moves follow the listed ones.
pub spec fn completes(game: Game, position: Position) -> Bool {
  has_right_moves = match position.mark {
    :mate => game.moves.size == 0 and game.is_mate
    :stalemate => game.moves.size == 0 and not game.is_mate
    :complete => game.moves.size == position.moves.size
    :partial => game.moves.size >= max(position.moves.size, 1)
  }

  has_right_moves and every at, move in position.moves {
    at < game.moves.size and completes(game.moves[at], move.after)
  }
}

// Do these two games for one position differ in nothing but the unlisted moves at the end of
// `line`?
pub spec fn differ_only_at(line: [Text], a: Game, b: Game, position: Position) -> Bool {
  if line.size == 0 {
    return every at in 0..position.moves.size { a.moves.get(at) == b.moves.get(at) }
  }

  a.moves.size == b.moves.size and every at in 0..a.moves.size {
    if at < position.moves.size and position.moves[at].label == line[0] {
      differ_only_at(line[1..], a.moves[at], b.moves[at], position.moves[at].after)
    } else {
      a.moves[at] == b.moves[at]
    }
  }
}

// Could both games come of exploring the tree, with only the branch at `line` turning out
// differently?
pub spec fn are_alternatives(line: [Text], a: Game, b: Game, position: Position) -> Bool {
  completes(a, position) and completes(b, position) and differ_only_at(line, a, b, position)
}

// Is there a way of filling the gaps in which White forces mate from this position?
pub spec fn may_win(position: Position, is_whites_turn: Bool, moves_left: Int) -> Bool {
  any game: Game {
    completes(game, position) and white_wins(game, is_whites_turn, moves_left)
  }
}

// Is there one in which White doesn't?
pub spec fn may_fail(position: Position, is_whites_turn: Bool, moves_left: Int) -> Bool {
  any game: Game {
    completes(game, position) and not white_wins(game, is_whites_turn, moves_left)
  }
}

pub spec fn is_key(game: Game, first_move: Int, mate_in: Int) -> Bool {
  0 <= first_move < game.moves.size and white_wins(game.moves[first_move], false, mate_in - 1)
}

// The intended key works, and no cook exists.
pub spec fn is_sound(game: Game, problem: Problem) -> Bool {
  is_key(game, problem.intended, problem.mate_in) and every at in 0..game.moves.size {
    at == problem.intended or not is_key(game, at, problem.mate_in)
  }
}

pub spec fn could_change_verdict(line: [Text], problem: Problem) -> Bool {
  any a: Game {
    any b: Game {
      are_alternatives(line, a, b, problem.start) and is_sound(a, problem) != is_sound(b, problem)
    }
  }
}

// How many defenses defeat the White move that led to this position.
pub spec fn refutation_count(after: Game, moves_left: Int) -> Int {
  after.moves.count(defense => not white_wins(defense, true, moves_left))
}

// Turns a line's labels into steps, which are indexes of moves and so can reach unlisted ones too.
// A label that isn't listed gives a step that no game has.
pub spec fn steps_of(line: [Text], position: Position) -> [Int] {
  claim (result.size == 0) == (line.size == 0)

  if line.size == 0 { return [] }
  at = position.moves.find_where(move => move.label == line[0]) else return [-1]
  [at] + steps_of(line[1..], position.moves[at].after)
}

// Does White force mate at every point of this line, and is its last move one of several White
// moves that do?
pub spec fn is_dual_move(steps: [Int], game: Game, is_whites_turn: Bool, moves_left: Int) -> Bool {
  if steps.size == 0 or steps[0] < 0 or steps[0] >= game.moves.size { return false }
  if not white_wins(game, is_whites_turn, moves_left) { return false }

  next_left = if is_whites_turn { moves_left - 1 } else { moves_left }
  if steps.size > 1 {
    return is_dual_move(steps[1..], game.moves[steps[0]], not is_whites_turn, next_left)
  }

  is_whites_turn
    and white_wins(game.moves[steps[0]], false, next_left)
    and any other in 0..game.moves.size {
      other != steps[0] and white_wins(game.moves[other], false, next_left)
    }
}

// Is the line's last move part of a dual, however the gaps are filled? The line begins with a
// defense to the White move that led to `after`.
pub spec fn is_sure_dual(line: [Text], after: Position, moves_left: Int) -> Bool {
  every game: Game {
    if completes(game, after) { is_dual_move(steps_of(line, after), game, false, moves_left) }
  }
}

pub spec data Route { steps: List<Int> }

// Could the branch at `line` add a dual, or a move to one, anywhere after the same White move?
pub spec fn could_change_duals(line: [Text], after: Position, moves_left: Int) -> Bool {
  any a: Game {
    any b: Game {
      are_alternatives(line, a, b, after) and any route: Route {
        is_dual_move(route.steps, a, false, moves_left)
          != is_dual_move(route.steps, b, false, moves_left)
      }
    }
  }
}
