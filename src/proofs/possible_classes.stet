// Shows that a class that isn't ruled out is really possible, by building a game that has it.
part of first_moves

proof fn classes_are_possible(
  move: FirstMove,
  after: Analysis,
  position: Position,
  moves_left: Int,
) {
  require is_analysis_of(after, position, false, moves_left)
  require every class: Class {
    move.class.allows(class) == may_be(class, after, move.is_intended)
  }

  require if move.class is :withheld(possible, _) {
    possible.size >= 2 and possible[0] != possible[1]
  }

  claim class_is_exact(move, position, moves_left)

  prove every class: Class {
    if move.class.allows(class) { could_be(class, position, move.is_intended, moves_left) }
  } by {
    match class {
      :key | :cook => extreme_decides(after, position, false, moves_left, true)
      :try => try_is_possible(after, position, move.is_intended, moves_left)
      :failure => failure_is_possible(after, position, move.is_intended, moves_left)
    }
  }
}

// The listed defenses, with their gaps all filled in White's favor, or all against White.
spec fn defenses(position: Position, is_best: Bool) -> [Game] {
  position.moves.map(defense => best_or_worst(defense.after, true, is_best))
}

spec fn choice_of(moves: [Game]) -> Game { Game { is_mate: false, moves } }

// A defense that stalemates White, and so is a refutation.
spec fn stalemating() -> Game { choice_of([]) }

proof fn defenses_are_counted(after: Analysis, position: Position, moves_left: Int, is_best: Bool) {
  require is_analysis_of(after, position, false, moves_left)

  spec games = defenses(position, is_best)
  claim every at, defense in position.moves {
    completes(games[at], defense.after)
      and white_wins(games[at], true, moves_left) == outcome(after.moves[at].after, is_best)
  }

  claim refutation_count(choice_of(games), moves_left)
    == if is_best {
      after.moves.count(defense => defense.after.forces_mate is :no)
    } else {
      after.moves.count(defense => defense.after.forces_mate is not :yes)
    }

  prove every at, defense in position.moves {
    completes(games[at], defense.after)
      and white_wins(games[at], true, moves_left) == outcome(after.moves[at].after, is_best)
  } by {
    extreme_decides(after.moves[at].after, defense.after, true, moves_left, is_best)
  }
}

proof fn try_is_possible(after: Analysis, position: Position, is_intended: Bool, moves_left: Int) {
  require is_analysis_of(after, position, false, moves_left), may_be(:try, after, is_intended)
  claim could_be(:try, position, is_intended, moves_left)

  defenses_are_counted(after, position, moves_left, true)
  best = defenses(position, true)
  if after.moves.any(defense => defense.after.forces_mate is :no) {
    // The proven refutation stays the only one.
    is_try(choice_of(best), position, is_intended, moves_left)
  } else if after.mark is :partial {
    is_try(choice_of(best + [stalemating()]), position, is_intended, moves_left)
  } else if after.moves.find_where(defense => defense.after.forces_mate is :unknown) is some(at) {
    defenses_are_counted(after, position, moves_left, false)
    is_try(
      choice_of(best.with_item_at(at, defenses(position, false)[at])),
      position,
      is_intended,
      moves_left,
    )
  }
}

proof fn is_try(game: Game, position: Position, is_intended: Bool, moves_left: Int) {
  require completes(game, position), refutation_count(game, moves_left) == 1
  claim could_be(:try, position, is_intended, moves_left)
}

proof fn failure_is_possible(
  after: Analysis,
  position: Position,
  is_intended: Bool,
  moves_left: Int,
) {
  require is_analysis_of(after, position, false, moves_left), may_be(:failure, after, is_intended)
  claim could_be(:failure, position, is_intended, moves_left)

  defenses_are_counted(after, position, moves_left, false)
  worst = defenses(position, false)
  game =
    choice_of(if after.mark is :partial { worst + [stalemating(), stalemating()] } else { worst })
  prove completes(game, position)
}
