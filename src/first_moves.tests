import ./forcing { Turn, analyze }
import ./drawn { line_of }
import ./notation
import ./tree { Position }

// Classifies an unintended first move K, which leads to this position.
fn classified(mate_in: Int, position: Str) -> FirstMove {
  problem = notation.parse("mate in {mate_in} intended K all \{ K {position} }")
  classify(analyze(problem.start, Turn.first(mate_in)).moves[0], false)
}

fn after_k() -> Gap { Gap { line: line_of(["K"]), side: :black } }

test "a move that forces mate is the key if it's intended, and otherwise a cook" {
  mate = Position.mate()
  move = Branch { label: "K", after: analyze(mate, Turn.first(2).next()) }
  expect classify(move, true).class == :settled(:key)
  expect classify(move, false).class == :settled(:cook)
}

test "a try has exactly one refutation" {
  near_miss = classified(2, `all { a some { B mate } c all { D stalemate } }`)
  expect near_miss.class == :settled(:try) and near_miss.refutations == ["c"]
  expect classified(2, `all { a mate b stalemate }`).class == :settled(:failure)
  expect classified(2, "stalemate").class == :settled(:failure)
}

test "one refutation settles that a move fails, but not that it's a try" {
  unlisted = classified(2, `some { a stalemate }`)
  expect unlisted.forces_mate == :no
  expect unlisted.class == :withheld([:try, :failure], [after_k()])
  expect classified(2, `all { a stalemate b some {} }`).class
    == :withheld([:try, :failure], [Gap { line: line_of(["K", "b"]), side: :white }])
}

test "two refutations settle the class, whatever is unexplored" {
  expect classified(2, `some { a mate b some {} c mate }`).class == :settled(:failure)
}

test "one undecided defense can't make a move a plain failure" {
  expect classified(2, `all { a some {} }`).class
    == :withheld([:cook, :try], [Gap { line: line_of(["K", "a"]), side: :white }])
  expect classified(2, `some {}`).class == :withheld([:cook, :try, :failure], [after_k()])
}

test "in a mate in 1, every reply refutes" {
  expect classified(1, `all { a some {} }`).class == :settled(:try)
  expect classified(1, `some { a some {} b some {} }`).class == :settled(:failure)
  expect classified(1, each(`some {}`, `some { a some {} }`)).class
    == :withheld([:try, :failure], [after_k()])
}
