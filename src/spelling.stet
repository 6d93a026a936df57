// When two batch numbers, or two names, are the same.
import unicode

// This leaves out what means nothing to a reader: capitals, how many spaces there are in a row, and
// the invisible characters that come with a paste or a scan.
pub fn key(typed: Str) -> Text {
  var drawn = ""
  for c in typed.chars {
    if c.is_space() or not is_invisible(c) { drawn.push_char(c) }
  }

  unicode.name_key(unicode.words(drawn).join(" "))
}

fn is_invisible(c: Char) -> Bool {
  unicode.is_default_ignorable(c) or unicode.category(c) is :control
}
