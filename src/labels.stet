// Prints a move's label, for the report and for errors.
import unicode

// A label comes from whoever sent the problem. One that isn't a plain word is put in quotes, with
// escapes, so that it can't hide a character, pass for several moves or redraw a terminal.
pub fn shown(label: Str) -> Text {
  if not label.is_empty() and label.chars.all(c => is_plain(c)) { return label }

  var text = "\""
  for c in label.chars {
    if c is '"' | '\\' { text += "\\" }
    text += if is_visible(c) { "{c}" } else { "\\u\{{Int(c).hex(1)}}" }
  }

  text + "\""
}

fn is_plain(c: Char) -> Bool { is_visible(c) and c is not ' ' | ',' | '"' }

fn is_visible(c: Char) -> Bool {
  unicode.is_printable(c) and not unicode.is_default_ignorable(c)
}
