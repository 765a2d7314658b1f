import tasks
import ./drawn { line_of }
import ./notation

// Audits a mate in 2 whose intended key is K.
fn verdict(start: Str) -> Soundness {
  audit(notation.parse("mate in 2 intended K {start}")).soundness
}

test "a problem is sound if the intended key works and nothing else does" {
  expect verdict(`all { A stalemate K all { a all { B mate } } }`) == :sound
}

test "a dual doesn't make a problem unsound" {
  expect verdict(`all { K all { a all { B mate C mate } } }`) == :sound
}

test "one proven cook settles unsoundness" {
  expect verdict(`some { K some {} A some {} B mate }`) == :unsound
}

test "so does one refutation of the intended key" {
  expect verdict(`some { K some { a mate } A some {} }`) == :unsound
}

test "a possible cook or refutation withholds the verdict" {
  expect verdict(`some { K mate }`) == :withheld([Gap { line: line_of([]), side: :white }])
  expect verdict(`all { K mate A all { a some {} } }`)
    == :withheld([Gap { line: line_of(["A", "a"]), side: :white }])
  expect verdict(`all { K some { a all { B mate } } }`)
    == :withheld([Gap { line: line_of(["K"]), side: :black }])
}

test "a move whose class is withheld doesn't block the verdict if it's refuted" {
  found = audit(notation.parse(`mate in 2 intended K all { K mate A some { a mate } }`))
  expect found.soundness == :sound
  expect found.first_moves[0].class == :settled(:key)
  expect found.first_moves[1].class is :withheld(_, _)
}

test "a long line with many gaps at its end doesn't keep one cook from settling the verdict" {
  gaps = List.filled_by(1000, at => "m{at} some \{}").join(" ")
  line = "{`all { a `.repeat(3996)} all \{ {gaps} } {"}".repeat(3996)}"
  text = "mate in 2000 intended K all \{ C mate K {line} }"
  found = tasks.isolated(
    limits: tasks.Limits { memory: 32 << 20 },
    () => audit(notation.parse(text)).soundness,
  )

  expect found == :unsound
}
