// Checks the audit against brute force. The model fills a tree's gaps in every way that could make
// a difference, and judges each finished game by the spec's words. What all of them agree on has to
// be settled, and the rest has to be withheld, naming just the gaps whose filling changes it.
import ./audit { Audit }
import ./drawn { Drawer, other }
import ./duals { Dual, Duals }
import ./first_moves { Class, FirstMove }
import ./forcing { Gap, Side }
import ./lines { Line }
import ./tree { Position, Problem }

// A position of a fully explored game, and the move that led to it. One with no replies is a mate
// or a stalemate.
data Game { label: Text, is_mate: Bool = false, replies: List<Game> = [] }

// Does this White move force mate within `n` moves, counting itself?
fn wins(move: Game, n: Int) -> Bool {
  n >= 1 and (move.is_mate or (move.replies.size > 0 and refutations(move, n).is_empty()))
}

fn refutations(move: Game, n: Int) -> List<Text> {
  move.replies
    .filter(defense => not defense.replies.any(next => wins(next, n - 1)))
    .map(defense => defense.label)
}

fn class_of(move: Game, n: Int, intended: Str) -> Class {
  if wins(move, n) {
    return if move.label == intended { :key } else { :cook }
  }

  if refutations(move, n).size == 1 { :try } else { :failure }
}

fn is_sound(game: Game, n: Int, intended: Str) -> Bool {
  classes = game.replies.map(move => class_of(move, n, intended))
  classes.has(:key) and not classes.has(:cook)
}

fn duals_after(move: Game, n: Int, line: Line) -> List<Dual> {
  var found = List<Dual>()
  if not wins(move, n) { return found }
  for defense in move.replies {
    here = line.then(move.label).then(defense.label)
    winners = defense.replies.filter(next => wins(next, n - 1))
    if winners.size > 1 {
      found.push(Dual { line: here, moves: winners.map(next => next.label) })
    }

    for next in winners { found.append(duals_after(next, n - 1, here)) }
  }

  found
}

fn mate(label: Str) -> Game { Game { label, is_mate: true } }

// The moves that a gap may turn out to hold. The first choice is the least that it can.
fn fillings(side: Side, has_listed_moves: Bool) -> List<List<Game>> {
  harmless = match side {
    :white => Game { label: "stalemates" }
    :black => Game { label: "loses", replies: [mate("x")] }
  }

  var choices: List<List<Game>> = [[], [mate("x")], [mate("x"), mate("y")]]
  if not has_listed_moves { choices[0].push(harmless) }
  if side is :black {
    choices.push([Game { label: "allows", replies: [mate("x"), mate("y")] }])
  }

  choices
}

data Hole { gap: Gap, fillings: List<List<Game>> }

// Lists every gap, whether it matters or not, with a position's own before those below it.
fn holes_in(position: Position, side: Side, line: Line) -> List<Hole> {
  below = position.moves.flat_map(move => holes_in(move.after, other(side), line.then(move.label)))
  if position.mark is not :partial { return below }
  [Hole { gap: Gap { line, side }, fillings: fillings(side, position.moves.size > 0) }] + below
}

// Takes the moves for each gap from `extras`, in the order of `holes_in`.
fn filled(label: Str, position: Position, edit extras: List<List<Game>>) -> Game {
  extra: List<Game> = if position.mark is :partial { extras.remove(0) } else { [] }
  var replies = List<Game>()
  for move in position.moves { replies.push(filled(move.label, move.after, edit extras)) }
  Game { label, is_mate: position.mark is :mate, replies: replies + extra }
}

// Game number i has filling `i / stride % choices` in each hole.
data Futures { holes: List<Hole>, strides: List<Int>, games: List<Game> }

fn futures_of(start: Position) -> Futures {
  holes = holes_in(start, :white, Line.empty())
  var strides = List<Int>(), count = 1
  for hole in holes {
    strides.push(count)
    count *= hole.fillings.size
  }

  games = List.filled_by(count, i => {
    var extras = List<List<Game>>()
    for at, hole in holes {
      extras.push(hole.fillings[i / strides[at] % hole.fillings.size])
    }

    filled("", start, edit extras)
  })

  Futures { holes, strides, games }
}

// `outcomes` has one for each game. Returns the gaps that can change it, all else being equal.
fn Futures.deciding<T: Equal>(self, outcomes: [T]) -> List<Gap> {
  var gaps = List<Gap>()
  for at, hole in @holes {
    for i, outcome in outcomes {
      choice = i / @strides[at] % hole.fillings.size
      if outcome != outcomes[i - choice * @strides[at]] { gaps.push_unique(hole.gap) }
    }
  }

  gaps
}

// The moves that are winning choices after `line` in each of the lists of duals.
fn common_choices(line: Line, lists: [List<Dual>]) -> List<Text> {
  first = lists[0].first_where(dual => dual.line == line) else return []
  first.moves.filter(move => {
    lists.all(list => list.any(dual => dual.line == line and dual.moves.has(move)))
  })
}

fn Futures.first_move(self, problem: Problem, at: Size) -> FirstMove {
  n = problem.mate_in
  move = problem.start.moves[at]
  intended = problem.start.moves[problem.intended].label
  classes = @games.map(game => class_of(game.replies[at], n, intended))
  possible = Class.all.filter(class => classes.has(class))
  won = @games.map(game => wins(game.replies[at], n))
  lists = @games.map(game => refutations(game.replies[at], n))
  FirstMove {
    label: move.label,
    is_intended: move.label == intended,
    forces_mate: if not won.has(false) { :yes } else if won.has(true) { :unknown } else { :no },
    class: if possible is [class] {
      :settled(class)
    } else {
      :withheld(possible, @deciding(classes))
    },
    refutations: move.after.moves
      .map(defense => defense.label)
      .filter(label => lists.all(list => list.has(label))),
  }
}

// Its time is exponential in the number of gaps.
pub fn model_audit(problem: Problem) -> Audit {
  futures = futures_of(problem.start)
  n = problem.mate_in
  intended = problem.start.moves[problem.intended].label
  verdicts = futures.games.map(game => is_sound(game, n, intended))
  lists = futures.games.map(game => duals_after(game.replies[problem.intended], n, Line.empty()))
  Audit {
    soundness: if not verdicts.has(false) {
      :sound
    } else if not verdicts.has(true) {
      :unsound
    } else {
      :withheld(futures.deciding(verdicts))
    },
    first_moves: List.filled_by(problem.start.moves.size, at => futures.first_move(problem, at)),
    may_have_other_first_moves: futures.games.any(
      game => game.replies.size > problem.start.moves.size
    ),
    duals: Duals {
      proven: lists[0]
        .map(dual => Dual { line: dual.line, moves: common_choices(dual.line, lists) })
        .filter(dual => dual.moves.size > 1),
      gaps: futures.deciding(lists),
    },
  }
}

fn checked_audit(problem: Problem) -> Audit {
  found = audit.audit(problem)
  expect found == model_audit(problem)
  found
}

// The trees have to reach all 3 verdicts, 4 classes, 5 withheld mixes and 4 states of the duals.
const feature_count = 16

test "the audit settles just what every way of filling the gaps agrees on" {
  var drawer = Drawer.new(1), seen = Set<Text>()
  for _ in 0..2000 { seen.extend(features(checked_audit(drawer.small_problem()))) }
  expect seen.size == feature_count
}

test "so it does for long and wide solutions" {
  var drawer = Drawer.new(2), seen = Set<Text>()
  var deepest_dual = 0, deepest_gap = 0, most_choices = 0, most_refutations = 0
  for _ in 0..200 {
    found = checked_audit(drawer.long_problem(most_gaps: 3))
    seen.extend(features(found))
    for dual in found.duals.proven {
      deepest_dual = max(deepest_dual, dual.line.labels().size)
      most_choices = max(most_choices, dual.moves.size)
    }

    for move in found.first_moves {
      most_refutations = max(most_refutations, move.refutations.size)
    }

    if found.soundness is :withheld(gaps) {
      for gap in gaps { deepest_gap = max(deepest_gap, gap.line.labels().size) }
    }
  }

  expect seen.size == feature_count
  expect deepest_dual >= 20 and deepest_gap >= 20 and most_choices >= 6 and most_refutations >= 6
}

test "so it does for any seed" (seed: u64) {
  var drawer = Drawer.new(seed)
  _ = checked_audit(drawer.small_problem())
  _ = checked_audit(drawer.long_problem(most_gaps: 2))
}

test "with too many gaps for brute force, what's settled holds once they're all explored" (
  seed: u64,
) {
  var drawer = Drawer.new(seed)
  problem = drawer.long_problem(most_gaps: 100)
  intended = problem.start.moves[problem.intended].label
  found = audit.audit(problem)
  truth =
    model_audit(Problem.new(problem.mate_in, drawer.explored(problem.start, :white), intended))

  expect found.soundness is :withheld(_) or found.soundness == truth.soundness
  for at, move in found.first_moves {
    :settled(class) = truth.first_moves[at].class else panic("no gap is left")
    expect match move.class {
      :settled(only) => only == class
      :withheld(possible, _) => possible.has(class)
    }

    expect move.refutations.all(label => truth.first_moves[at].refutations.has(label))
  }

  for dual in found.duals.proven {
    expect truth.duals.proven.any(
      real => real.line == dual.line and dual.moves.all(move => real.moves.has(move))
    )
  }

  expect not found.duals.gaps.is_empty() or found.duals == truth.duals
}

fn features(found: Audit) -> List<Text> {
  var names = found.first_moves.map(move => match move.class {
    :settled(class) => "{class}"
    :withheld(possible, _) => "{possible}"
  })

  names.push(if found.soundness is :withheld(_) { "withheld" } else { "{found.soundness}" })
  names.push("duals {found.duals.proven.is_empty()} {found.duals.gaps.is_empty()}")
  names
}
