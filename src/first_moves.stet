// Classifies White's first moves by how many defenses defeat each.
import ./forcing { Analysis, Answer, Branch, Gap }

pub type Class =
  | key      // The intended move, and it forces mate in time.
  | cook     // Another move that does.
  | try      // Exactly one defense defeats it.
  | failure  // Several defenses defeat it, or it stalemates.

pub type Classification = settled(Class) | withheld(possible: List<Class>, gaps: List<Gap>)

pub data FirstMove {
  label: Text,
  is_intended: Bool,
  // This can be `no` while the class is withheld, since one refutation is enough to settle it.
  forces_mate: Answer,
  class: Classification,
  // The defenses that are proven to defeat it. A settled try has exactly one.
  refutations: List<Text>,
}

pub fn classify(move: Branch, is_intended: Bool) -> FirstMove {
  possible = possible_classes(move.after, is_intended)
  FirstMove {
    label: move.label,
    is_intended,
    forces_mate: move.after.forces_mate,
    class: if possible is [class] {
      :settled(class)
    } else {
      :withheld(possible, move.after.open_gaps([move.label]))
    },
    refutations: move.after.labels_with(:no),
  }
}

// Returns each class that some way of filling the gaps would give the move.
fn possible_classes(after: Analysis, is_intended: Bool) -> List<Class> {
  if after.mark is :stalemate { return [:failure] }

  proven = after.moves.count(defense => defense.after.forces_mate is :no)
  possible = after.moves.count(defense => defense.after.forces_mate is not :yes)
  may_have_more = after.mark is :partial

  var classes = List<Class>()
  if after.forces_mate is not :no {
    classes.push(if is_intended { :key } else { :cook })
  }

  if proven <= 1 and (may_have_more or possible >= 1) { classes.push(:try) }
  if may_have_more or possible >= 2 { classes.push(:failure) }
  classes
}
