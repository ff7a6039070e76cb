// The rules for names: which are accepted, and which count as the same. src/names.tests tests them.
import calls
import unicode
import server/account

// ## What a name may be

// A form shows the message that follows each `where`.
pub type Name = Text
  where not it.is_blank() and it.char_count() <= 60, "Enter a name of up to 60 characters."

// This isn't part of the type, so that a name that's already saved can still be read.
pub fn check_new_name(name: Name) {
  if has_line_break_or_tab(name)
      or not unicode.words(name).all(word => account.is_visible_name(word)) {
    fail calls.invalid("That name has a hidden character. Try typing it afresh.")
  }

  // `unicode.words` would also split at a byte order mark, which leaves no gap on the screen.
  words = unicode.split_where(name, c => unicode.category(c) is :space_separator)
  if words.any(word => mixes_alphabets(word)) {
    fail calls.invalid(
      "A word in that name mixes Latin letters with Greek or Cyrillic ones. Write each word in one alphabet."
    )
  }
}

fn has_line_break_or_tab(name: Str) -> Bool {
  for c in name.chars {
    if c.is_space() and unicode.category(c) is not :space_separator { return true }
  }

  false
}

fn mixes_alphabets(word: Str) -> Bool {
  letters = unicode.split_where(word, c => not unicode.is_letter(c)).join("")

  // A letter in a mathematical typeface only has a script once it's made plain.
  plain = unicode.nfkc(letters)
  var scripts = List<unicode.Script>()
  for letter in plain.chars { scripts.push(unicode.script(letter)) }
  scripts.has(:latin) and (scripts.has(:greek) or scripts.has(:cyrillic))
}

// ## Comparing names
// The store lets no two members have the same likeness, and the page searches for one by it.

// Two names have the same likeness if they differ only in capitals, spacing, typeface or characters
// that can't be seen.
pub fn likeness(name: Str) -> Text {
  unicode.name_key(unicode.split_where(unicode.nfkc(name), is_unseen).join(""))
}

fn is_unseen(c: Char) -> Bool {
  blank_braille = '\u{2800}'
  c == ' ' or c == blank_braille or not unicode.is_printable(c) or unicode.is_default_ignorable(c)
}
