import ./drawn { line_of }
import ./notation

// The position after White's first move.
fn after_first_move(position: Str) -> Position {
  notation.parse("mate in 1 intended K all \{ K {position} }").start.moves[0].after
}

fn answer(mate_in: Int, position: Str) -> Answer {
  analyze(after_first_move(position), Turn.first(mate_in).next()).forces_mate
}

test "only a mate of Black wins" {
  expect answer(2, "mate") == :yes
  expect answer(2, "stalemate") == :no
  expect answer(2, `all { a mate }`) == :no
  expect answer(2, `all { a stalemate }`) == :no
}

test "the mate has to come in time" {
  in_three = `all { a all { B all { c all { D mate } } } }`
  expect answer(2, in_three) == :no
  expect answer(each(3, 4, Int.max_value()), in_three) == :yes
}

test "every defense needs an answer" {
  expect answer(2, `all { a all { B mate } c all { D stalemate E mate } }`) == :yes
  expect answer(2, `all { a all { B mate } c all { D stalemate } }`) == :no
}

test "an unlisted move of either side leaves the answer open" {
  expect answer(2, `some { a all { B mate } }`) == :unknown
  expect answer(2, `all { a some { B stalemate } }`) == :unknown
  expect answer(2, `some {}`) == :unknown
}

test "one mate or one refutation makes the other moves irrelevant" {
  expect answer(3, `all { a some { B some {} C mate } }`) == :yes
  expect answer(3, `some { a some {} b stalemate }`) == :no
}

test "a gap after White's last move is too late to matter" {
  expect answer(1, `some {}`) == :no
  expect answer(2, `all { a all { B some {} } }`) == :no
}

test "only the gaps below unknown moves are named" {
  position = after_first_move(`some { a some { B mate } c all { D some { e mate } F some {} } }`)
  expect analyze(position, Turn.first(3).next()).open_gaps(line_of(["K"])) == [
    Gap { line: line_of(["K"]), side: :black },
    Gap { line: line_of(["K", "c", "F"]), side: :black },
  ]
}
