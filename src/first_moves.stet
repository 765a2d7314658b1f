// Classifies White's first moves by how many defenses defeat each.
part proofs/first_moves

import ./forcing { Analysis, Answer, Branch, Gap, answer_is_final, is_analysis_of }
import ./games { Game, completes, refutation_count, white_wins }
import ./tree { Position }

pub type Class =
  | key      // The intended move, and it forces mate in time.
  | cook     // Another move that does.
  | try      // Exactly one defense defeats it.
  | failure  // Several defenses defeat it, or it stalemates.

pub type Classification = settled(Class) | withheld(possible: List<Class>, gaps: List<Gap>)

pub data FirstMove {
  label: Text,
  is_intended: Bool,
  // This can be `no` while the class is withheld, since one refutation is enough to settle it.
  forces_mate: Answer,
  class: Classification,
  // The defenses that are proven to defeat it. A settled try has exactly one.
  refutations: List<Text>,
}

pub fn classify(move: Branch, is_intended: Bool) -> FirstMove {
  claim result.label == move.label
  claim every class: Class {
    result.class.allows(class) == may_be(class, move.after, is_intended)
  }

  possible = Class.all.filter(class => may_be(class, move.after, is_intended))
  FirstMove {
    label: move.label,
    is_intended,
    forces_mate: move.after.forces_mate,
    class: if possible is [class] {
      :settled(class)
    } else {
      :withheld(possible, move.after.open_gaps([move.label]))
    },
    refutations: move.after.labels_with(:no),
  }
}

// Could some way of filling the gaps give this class to the move that led here?
pub fn may_be(class: Class, after: Analysis, is_intended: Bool) -> Bool {
  proven = after.moves.count(defense => defense.after.forces_mate is :no)
  possible = after.moves.count(defense => defense.after.forces_mate is not :yes)
  match class {
    :key => is_intended and after.forces_mate is not :no
    :cook => not is_intended and after.forces_mate is not :no
    :try => proven <= 1 and (after.mark is :partial or possible >= 1)
    :failure => after.mark is :stalemate | :partial or possible >= 2
  }
}

// The class of the White move that led to this position of a fully explored game.
pub spec fn true_class(after: Game, is_intended: Bool, moves_left: Int) -> Class {
  if white_wins(after, false, moves_left) {
    return if is_intended { :key } else { :cook }
  }

  if refutation_count(after, moves_left) == 1 { :try } else { :failure }
}

pub spec fn Classification.allows(self, class: Class) -> Bool {
  match self {
    :settled(only) => class == only
    :withheld(possible, _) => possible.has(class)
  }
}
