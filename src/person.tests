// Every character that parts two words, by Unicode's tables.
fn gaps() -> List<Char> {
  var found = List<Char>()
  for code in 0..=0xffff {
    if Char.of(code) is some(c) and c.is_space() { found.push(c) }
  }

  found
}

const line_breaks_and_tabs = "\t\n\u{b}\u{c}\r\u{85}\u{2028}\u{2029}"

test "a new name may have any kind of space, and no line break or tab, wherever it is" {
  expect gaps().size == 25
  for c in gaps() {
    for name in ["{c}Cy Ng", "Cy{c}Ng", "Cy {c} Ng", "Cy Ng{c}"] {
      expect (check_new_name(name) fails _) == line_breaks_and_tabs.contains("{c}")
    }
  }
}
