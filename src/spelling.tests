// The rules about names and exact repeats are only as good as `are_alike`, so these try all of
// Unicode.

fn characters() -> List<Char> {
  var all = List<Char>()
  for code in 0..=0x10ffff {
    char = Char.of(code) else continue
    if unicode.category(char) is not :unassigned | :private_use { all.push(char) }
  }

  all
}

// Unicode calls the last three symbols, but they're drawn as blanks.
fn leaves_no_mark(char: Char) -> Bool {
  char == ' '
    or not unicode.is_printable(char)
    or unicode.is_default_ignorable(char)
    or char is '\u{2800}' | '\u{fffc}' | '\u{1d159}'
}

test "a character makes two names differ just if it can be seen" {
  set_time_limit(2m)
  wrong = characters().filter(char => are_alike("Fox", "Fox{char}") != leaves_no_mark(char))
  expect wrong.map(char => Int(char).hex(4)) == []
}

test "a name of one character looks blank just if that can't be seen" {
  set_time_limit(2m)
  wrong = characters().filter(char => looks_blank("{char}") != leaves_no_mark(char))
  expect wrong.map(char => Int(char).hex(4)) == []
}

// These are drawn alike, and differ only in whether a line may end there.
test "any hyphen is a hyphen" {
  hyphen = each("\u{2010}", "\u{2011}")
  expect are_alike("INV-7", "INV{hyphen}7") and not are_alike("INV7", "INV{hyphen}7")
}

// Every character that can take this one's place in a name.
fn stand_ins_for(plain: Char) -> List<Char> {
  characters().filter(char => are_alike("O{plain}N", "O{char}N"))
}

test "whatever Unicode calls a dash is a hyphen, and nothing else is" {
  set_time_limit(2m)
  ranges = unicode.property_ranges("Dash") else panic("Unicode has that property")
  dashes =
    characters().filter(char => ranges.chunks(2).any(ends => ends[0] <= Int(char) <= ends[1]))
  expect stand_ins_for('-') == dashes
}

test "a curly apostrophe or double quote is a straight one, and nothing else is" {
  set_time_limit(2m)
  expect stand_ins_for('\'') == ['\'', '\u{2bc}', '‘', '’', '\u{201a}', '\u{201b}']
  expect stand_ins_for('"') == ['"', '“', '”', '\u{201e}', '\u{201f}']
}
