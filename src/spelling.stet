import unicode

// Whether two things that people typed differ only in their case and spacing.
pub fn are_alike(a: Str, b: Str) -> Bool { key(a) == key(b) }

fn key(text: Str) -> Text { unicode.name_key(text.words().list().join(" ")) }

expect are_alike("Éditions Fox", " éditions  FOX ")
expect not are_alike("Fox Press", "Fox Presse")
