import unicode

// Whether two things that people typed differ only in their case and spacing.
pub fn are_alike(a: Str, b: Str) -> Bool { key(a) == key(b) }

// Text that's pasted from a statement or a mail may have no-break spaces, or invisible characters.
fn key(text: Str) -> Text {
  var plain = ""
  for char in text.chars {
    if unicode.is_default_ignorable(char) { continue }
    plain.push_char(if char.is_space() { ' ' } else { char })
  }

  unicode.name_key(plain.words().list().join(" "))
}

expect are_alike("Éditions Fox", " éditions  FOX ")
expect not are_alike("Fox Press", "Fox Presse")
expect not are_alike("Fox Press", "FoxPress")

test "any kind of space is a space, and what can't be seen doesn't count" {
  gap = each("\u{a0}", "\u{202f}", "\u{3000}", "\t", " \u{a0}", " \u{200b} ", "\u{ad} ")
  expect are_alike("Fox Press", "Fox{gap}Press{gap}")
}
