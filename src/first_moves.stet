// Classifies White's first moves by how many defenses defeat each.
import ./forcing { Answer, Gap, Turn, forces_mate, open_gaps }
import ./tree { Move, Position }

pub type Class =
  | key      // The intended move, and it forces mate in time.
  | cook     // Another move that does.
  | try      // Exactly one defense defeats it.
  | failure  // Several defenses defeat it, or it stalemates.

pub type Classification = settled(Class) | withheld(possible: List<Class>, gaps: List<Gap>)

pub data FirstMove {
  label: Text,
  is_intended: Bool,
  // This can be `no` while the class is withheld, since one refutation is enough to settle it.
  forces_mate: Answer,
  class: Classification,
  // The defenses that are proven to defeat it. A settled try has exactly one.
  refutations: List<Text>,
}

// `turn` is Black's, after the move.
pub fn classify(move: Move, is_intended: Bool, turn: Turn) -> FirstMove {
  possible = possible_classes(move.after, is_intended, turn)
  FirstMove {
    label: move.label,
    is_intended,
    forces_mate: forces_mate(move.after, turn),
    class: if possible is [class] {
      :settled(class)
    } else {
      :withheld(possible, open_gaps(move.after, turn, [move.label]))
    },
    refutations: move.after.moves.filter_map(defense => {
      if forces_mate(defense.after, turn.next()) is :no { defense.label } else { none }
    }),
  }
}

// Returns each class that some way of filling the gaps would give the move.
fn possible_classes(after: Position, is_intended: Bool, turn: Turn) -> List<Class> {
  if after.mark is :stalemate { return [:failure] }

  answers = after.moves.map(defense => forces_mate(defense.after, turn.next()))
  proven = answers.count(answer => answer is :no)
  undecided = answers.count(answer => answer is :unknown)

  // With no White move left, any defense refutes, and there's one even if none is listed.
  fewest = if turn.moves_left <= 0 and after.mark is :partial { max(proven, 1) } else { proven }
  may_have_more = after.mark is :partial

  var classes = List<Class>()
  if fewest == 0 {
    classes.push(if is_intended { :key } else { :cook })
  }

  if fewest <= 1 and (may_have_more or proven + undecided >= 1) { classes.push(:try) }
  if may_have_more or proven + undecided >= 2 { classes.push(:failure) }
  classes
}
