// The moves that lead from the start to a position.

// A line shares its earlier moves with the line that it extends. With a copy in each gap and dual,
// an audit's memory would grow with the square of the tree's size.
pub type Line { last: Frozen<Step>? }

data Step { before: Line, label: Text }

pub Line is Equal

pub Line is Shown {
  fn text(self) -> Text { "{@labels()}" }
}

internal fn Line.empty() -> Line {
  claim labels_of(result) == []

  Line { last: none }
}

internal fn Line.then(self, label: Str) -> Line {
  claim labels_of(result) == labels_of(self) + [label]

  Line { last: Frozen.of(Step { before: self, label }) }
}

// The labels of the moves, starting with White's first.
pub fn Line.labels(self) -> List<Text> {
  claim result == labels_of(self)

  step = @last else return []
  var labels = step.before.labels()
  labels.push(step.label)
  labels
}

pub spec fn labels_of(line: Line) -> [Text] {
  step = line.last else return []
  labels_of(step.before) + [step.label]
}
