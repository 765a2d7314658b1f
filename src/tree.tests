fn mates(labels: [Str]) -> List<Move> {
  labels.map(label => Move { label, after: Position.mate() })
}

test "a complete list of moves can't be empty, but a partial one can" {
  expect Position.complete([]) fails :no_moves
  expect Position.partial([]).mark == :partial
}

test "a move can't be listed twice in one position" {
  expect Position.complete(mates(["a", "b", "a"])) fails :repeated_move("a")
  expect Position.partial(mates(["a", "a"])) fails :repeated_move("a")
  expect Position.complete(mates(["Bb4", "bb4"])).moves.size == 2
}

test "the intended move has to be one of the first moves" {
  start = Position.partial(mates(["a", "b"]))
  expect Problem.new(1, start, "b").intended == 1
  expect Problem.new(1, start, "c") fails :intended_not_listed("c")
  expect Problem.new(1, Position.mate(), "a") fails :intended_not_listed("a")
}

// One line of play, with a short one on each side of it at every turn.
fn long_line(half_moves: Int, is_complete: Bool) -> Position {
  var position = Position.mate()
  for _ in 0..half_moves {
    var moves = mates(["a", "c"])
    moves.insert(1, Move { label: "b", after: position })
    position = if is_complete { Position.complete(moves) } else { Position.partial(moves) }
  }

  position
}

test "a line of play may be built up to the limit, and no longer" {
  is_complete = each(true, false)
  expect long_line(4000, is_complete).longest_line == 4000
  expect long_line(each(4001, 1_000_001), is_complete) fails :line_too_long
}
