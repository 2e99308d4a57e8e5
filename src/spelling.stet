import unicode

// Whether two things that people typed look the same, apart from their case and spacing.
pub fn are_alike(a: Str, b: Str) -> Bool { key(a) == key(b) }

// Unlike `is_blank`, this is also true of text that has only invisible characters.
pub fn looks_blank(text: Str) -> Bool { key(text).is_empty() }

// Text that's pasted from a statement or a mail may have no-break spaces, dashes, curly quotes or
// invisible characters.
fn key(text: Str) -> Text {
  var plain = ""
  for char in text.chars {
    if drawn_as(char) is some(drawn) { plain.push_char(drawn) }
  }

  unicode.name_key(plain.words().list().join(" "))
}

// Returns none for a character that takes up no room.
fn drawn_as(char: Char) -> Char? {
  if char.is_space() { return ' ' }
  if unicode.is_default_ignorable(char) or unicode.category(char) is :control | :format {
    return none
  }

  if unicode.category(char) is :dash_punctuation { return '-' }
  match char {
    '\u{fffc}' => none                                        // what's left of a pasted picture
    '\u{2800}' | '\u{1d159}' => ' '                           // the blanks of braille and of music
    '\u{2212}' | '\u{207b}' | '\u{208b}' | '\u{2053}' => '-'  // minus signs, and the swung dash
    '\u{2018}'..='\u{201b}' | '\u{2bc}' => '\''               // curly apostrophes
    '\u{201c}'..='\u{201f}' => '"'                            // curly double quotes
    else => char
  }
}

expect are_alike("Éditions Fox", " éditions  FOX ")
expect not are_alike("Fox Press", "Fox Presse")
expect not are_alike("Fox Press", "FoxPress")

test "any kind of space is a space, and what can't be seen doesn't count" {
  gap = each("\u{a0}", "\u{202f}", "\u{3000}", "\t", " \u{a0}", " \u{200b} ", "\u{ad} ")
  expect are_alike("Fox Press", "Fox{gap}Press{gap}")
}
