// How names are compared, both in telling members apart and in searching for one.
import unicode

// Two names have the same likeness if they differ only in capitals, spacing, typeface or characters
// that can't be seen.
pub fn likeness(name: Str) -> Text {
  unicode.name_key(unicode.split_where(unicode.nfkc(name), is_unseen).join(""))
}

fn is_unseen(c: Char) -> Bool {
  blank_braille = '\u{2800}'
  c == ' ' or c == blank_braille or not unicode.is_printable(c) or unicode.is_default_ignorable(c)
}
