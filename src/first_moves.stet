// Classifies White's first moves by how many defenses defeat each.
part proofs/first_moves, proofs/possible_classes, proofs/class_gaps

import ./forcing {
  Analysis, Answer, Branch, Gap, Place, Side, answer_is_final, are_open_gaps, has_open_gap,
  is_analysis_of, is_open, names, side_after,
}
import ./games {
  Game, are_alternatives, completes, may_fail, may_win, refutation_count, white_wins,
}
import ./lines { Line }
import ./proofs/extremes { answer_is_exact, best_or_worst, extreme_decides, outcome }
import ./proofs/gaps as gap_proofs { next_on, tipped, with_move }
import ./tree { Position }

pub type Class =
  | key      // The intended move, and it forces mate in time.
  | cook     // Another move that does.
  | try      // Exactly one defense defeats it.
  | failure  // Several defenses defeat it, or it stalemates.

pub type Classification = settled(Class) | withheld(possible: List<Class>, gaps: List<Gap>)

pub data FirstMove {
  label: Text,
  is_intended: Bool,
  // This can be `no` while the class is withheld, since one refutation is enough to settle it.
  forces_mate: Answer,
  class: Classification,
  // The defenses that are proven to defeat it. A settled try has exactly one.
  refutations: List<Text>,
}

pub fn classify(move: Branch, is_intended: Bool) -> FirstMove {
  claim result.label == move.label and result.is_intended == is_intended
  claim every class: Class {
    result.class.allows(class) == may_be(class, move.after, is_intended)
  }

  claim every after: Position {
    if is_analysis_of(move.after, after, false, move.after.turn.moves_left) {
      refutations_fit(result, after, move.after.turn.moves_left)
        and class_is_exact(result, after, move.after.turn.moves_left)
        and gaps_are_exact(result, after, move.after.turn.moves_left)
    }
  }

  possible = Class.all.filter(class => may_be(class, move.after, is_intended))
  found = FirstMove {
    label: move.label,
    is_intended,
    forces_mate: move.after.forces_mate,
    class: if possible is [class] {
      :settled(class)
    } else {
      :withheld(possible, move.after.open_gaps(Line.empty().then(move.label)))
    },
    refutations: move.after.labels_with(:no),
  }

  prove every after: Position {
    if is_analysis_of(move.after, after, false, move.after.turn.moves_left) {
      refutations_fit(found, after, move.after.turn.moves_left)
        and class_is_exact(found, after, move.after.turn.moves_left)
        and gaps_are_exact(found, after, move.after.turn.moves_left)
    }
  } by {
    refutations_are_right(found, move.after, after, move.after.turn.moves_left)
    classes_are_possible(found, move.after, after, move.after.turn.moves_left)
    class_gaps_are_right(found, move.after, after, move.after.turn.moves_left)
  }

  found
}

// Could some way of filling the gaps give this class to the move that led here?
pub fn may_be(class: Class, after: Analysis, is_intended: Bool) -> Bool {
  proven = after.moves.count(defense => defense.after.forces_mate is :no)
  possible = after.moves.count(defense => defense.after.forces_mate is not :yes)
  match class {
    :key => is_intended and after.forces_mate is not :no
    :cook => not is_intended and after.forces_mate is not :no
    :try => proven <= 1 and (after.mark is :partial or possible >= 1)
    :failure => after.mark is :stalemate | :partial or possible >= 2
  }
}

// The class of the White move that led to this position of a fully explored game.
pub spec fn true_class(after: Game, is_intended: Bool, moves_left: Int) -> Class {
  if white_wins(after, false, moves_left) {
    return if is_intended { :key } else { :cook }
  }

  if refutation_count(after, moves_left) == 1 { :try } else { :failure }
}

pub spec fn Classification.allows(self, class: Class) -> Bool {
  match self {
    :settled(only) => class == only
    :withheld(possible, _) => possible.has(class)
  }
}

// In these, the move leads to `after`, and White has `moves_left` more.
pub spec fn class_is_exact(move: FirstMove, after: Position, moves_left: Int) -> Bool {
  opaque
  (every class: Class {
    if move.class.allows(class) { could_be(class, after, move.is_intended, moves_left) }
  })
    and if move.class is :withheld(possible, _) {
      possible.size >= 2 and possible[0] != possible[1]
    }
}

pub spec fn could_be(class: Class, after: Position, is_intended: Bool, moves_left: Int) -> Bool {
  any game: Game {
    completes(game, after) and true_class(game, is_intended, moves_left) == class
  }
}

pub spec fn gaps_are_exact(move: FirstMove, after: Position, moves_left: Int) -> Bool {
  opaque
  :withheld(_, gaps) = move.class else return true
  gaps.size > 0 and every gap: Place {
    names(gaps, gap)
      == (gap.line.size > 0
        and gap.line[0] == move.label
        and gap.side == side_after(gap.line, true)
        and could_change_class(gap.line[1..], after, move.is_intended, moves_left))
  }
}

pub spec fn could_change_class(
  line: [Text],
  after: Position,
  is_intended: Bool,
  moves_left: Int,
) -> Bool {
  any a: Game {
    any b: Game {
      are_alternatives(line, a, b, after)
        and true_class(a, is_intended, moves_left) != true_class(b, is_intended, moves_left)
    }
  }
}

pub spec fn refutations_fit(move: FirstMove, after: Position, moves_left: Int) -> Bool {
  opaque
  (move.forces_mate is :yes) == not may_fail(after, false, moves_left)
    and (move.forces_mate is :no) == not may_win(after, false, moves_left)
    and (every label: Text {
      move.refutations.has(label) == any defense in after.moves {
        defense.label == label and not may_win(defense.after, true, moves_left)
      }
    })
    and if move.class is :settled(:try) {
      move.refutations.size == 1 and is_only_refutation(move.refutations[0], after, moves_left)
    }
}

// However the gaps are filled, this defense defeats the move, and no other does, listed or not.
pub spec fn is_only_refutation(label: Text, after: Position, moves_left: Int) -> Bool {
  (any defense in after.moves { defense.label == label }) and every game: Game {
    if completes(game, after) {
      every at, defense in game.moves {
        white_wins(defense, true, moves_left)
          == (at >= after.moves.size or after.moves[at].label != label)
      }
    }
  }
}
