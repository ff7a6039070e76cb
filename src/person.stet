// What's saved about everyone who has an account.
import calls
import unicode
import server/account
import server/store
import ../share/names { likeness }

// A form shows the message that follows each `where`.
pub type Name = Text
  where not it.is_blank() and it.char_count() <= 60, "Enter a name of up to 60 characters."

// This isn't part of the type, so that a name that's already saved can still be read.
pub fn check_new_name(name: Name) {
  if has_line_break_or_tab(name)
      or not unicode.words(name).all(word => account.is_visible_name(word)) {
    fail calls.invalid("That name has a hidden character. Try typing it afresh.")
  }

  // `unicode.words` would also split at a byte order mark, which leaves no gap on the screen.
  words = unicode.split_where(name, c => unicode.category(c) is :space_separator)
  if words.any(word => mixes_alphabets(word)) {
    fail calls.invalid(
      "A word in that name mixes Latin letters with Greek or Cyrillic ones. Write each word in one alphabet."
    )
  }
}

fn has_line_break_or_tab(name: Str) -> Bool {
  for c in name.chars {
    if c.is_space() and unicode.category(c) is not :space_separator { return true }
  }

  false
}

fn mixes_alphabets(word: Str) -> Bool {
  letters = unicode.split_where(word, c => not unicode.is_letter(c)).join("")

  // A letter in a mathematical typeface only has a script once it's made plain.
  plain = unicode.nfkc(letters)
  var scripts = List<unicode.Script>()
  for letter in plain.chars { scripts.push(unicode.script(letter)) }
  scripts.has(:latin) and (scripts.has(:greek) or scripts.has(:cyrillic))
}

// Only a member takes part in the matchmaking.
pub type Standing = waiting | member | removed | host

// `invited_by` is a host's id. It's none if they asked to join, or if their invitation was saved
// with no sender. `shared_address` is the `address_key` of an address that another account has had
// too, and is set as entries pass from one to the next.
pub data Person {
  name: Name,
  standing: Standing,
  invited_by: Text? = none,
  shared_address: Text? = none,
}

// Accounts take two addresses for the same one if they differ only in capitals.
pub fn address_key(email: Str) -> Text { unicode.fold_simple(email) }

pub fn Person.may_be_invitee_of(self, host_id: Str) -> Bool {
  @invited_by is none or @invited_by == host_id
}

// All that any member may know of another.
pub data Named { key id: Text, name: Text }

pub data PersonIndexes { member_name: store.Index<Text>, member_likeness: store.Index<Text> }

pub PersonIndexes is store.Indexes<Text, Person> {
  // Singles choose their matchmakers by name, so no two members may share one.
  fn add_keys(edit self, _id: Text, person: Person) {
    if person.standing is not :member { return }
    @member_name.add_unique(unicode.name_key(person.name))

    // If this were unique, two look-alikes that are already saved would stop the server starting.
    @member_likeness.add(likeness(person.name))
  }
}
