test "an ordinary label is printed as it is" {
  label = each("Qh5", "O-O-O", "e8=Q#", "♘f3", "Кр:g8", "Kg8/Kh8", "1.e4", "\\")
  expect shown(label) == label
}

expect shown("") == `""`
expect shown("exd6 e.p.") == `"exd6 e.p."`
expect shown("Kg8,Kh8") == `"Kg8,Kh8"`
expect shown(`"\`) == `"\"\\"`
expect shown("K\u{200b}\n") == `"K\u{200b}\u{a}"`
