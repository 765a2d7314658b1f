fn mates(labels: [Str]) -> List<Move> {
  labels.map(label => Move { label, after: Position.mate() })
}

test "a complete list of moves can't be empty, but a partial one can" {
  expect Position.complete([]) fails :no_moves
  expect Position.partial([]).mark == :partial
}

test "a move can't be listed twice in one position" {
  expect Position.complete(mates(["a", "b", "a"])) fails :repeated_move("a")
  expect Position.partial(mates(["a", "a"])) fails :repeated_move("a")
  expect Position.complete(mates(["Bb4", "bb4"])).moves.size == 2
}

test "the intended move has to be one of the first moves" {
  start = Position.partial(mates(["a", "b"]))
  expect Problem.new(1, start, "b").intended == 1
  expect Problem.new(1, start, "c") fails :intended_not_listed("c")
  expect Problem.new(1, Position.mate(), "a") fails :intended_not_listed("a")
}
