import ./audit
import ./drawn { line_of }
import ./notation

// The duals of a problem whose intended key K leads to this position. It also has a cook with a
// dual, which is never part of the intended solution.
fn duals_after_key(mate_in: Int, position: Str) -> Duals {
  cook = `Z all { z some { X mate Y mate } }`
  audit.audit(notation.parse("mate in {mate_in} intended K all \{ {cook} K {position} }")).duals
}

test "two winning moves after a defense are a dual" {
  expect duals_after_key(2, `all { a all { B mate C stalemate D mate } e all { F mate } }`)
    == Duals { proven: [Dual { line: line_of(["K", "a"]), moves: ["B", "D"] }] }
}

test "a slower mate makes a dual only if it's in time" {
  position = `all { a all { B mate C all { d all { E mate F mate } } } }`
  expect duals_after_key(2, position) == Duals {}
  expect duals_after_key(3, position).proven == [
    Dual { line: line_of(["K", "a"]), moves: ["B", "C"] },
    Dual { line: line_of(["K", "a", "C", "d"]), moves: ["E", "F"] },
  ]
}

test "a move that fails has no duals, and its gaps don't matter" {
  refuted = `some { a some { B mate C mate } d stalemate }`
  expect duals_after_key(2, refuted) == Duals {}
  expect duals_after_key(3, "all \{ x all \{ M mate N {refuted} } }") == Duals {}
}

test "a dual is withheld while the key is undecided" {
  expect duals_after_key(2, `some { a all { B mate C mate } }`)
    == Duals { gaps: [Gap { line: line_of(["K"]), side: :black }] }
}

test "unlisted White moves may hide a dual, but can't undo a proven one" {
  gaps: List<Gap> = [Gap { line: line_of(["K", "a"]), side: :white }]
  expect duals_after_key(2, `all { a some { B mate } }`) == Duals { gaps }
  expect duals_after_key(2, `all { a some { B mate C mate } }`)
    == Duals { proven: [Dual { line: line_of(["K", "a"]), moves: ["B", "C"] }], gaps }
}
