// Tells whether two names that people typed are really one.
import unicode

// Keyboards and font converters often build these Devanagari vowels from their parts. That looks
// the same, but Unicode's normal forms don't join them. A part may itself be in a later row.
const vowel_parts: List<(Text, Text)> = [
  ("ओ", "अ\u{094B}"),
  ("औ", "अ\u{094C}"),
  ("ऑ", "अ\u{0949}"),
  ("आ", "अ\u{093E}"),
  ("ऐ", "ए\u{0947}"),
  ("ई", "र\u{094D}इ"),
  ("\u{094B}", "\u{093E}\u{0947}"),  // the sign of ओ
  ("\u{094C}", "\u{093E}\u{0948}"),  // the sign of औ
  ("\u{0949}", "\u{093E}\u{0945}"),  // the sign of ऑ
]

// Two names have the same key if they differ only in case, in the kind or number of their spaces,
// in invisible characters or in how a letter is encoded. A blank name's key is empty.
pub fn key(name: Str) -> Text {
  var visible = ""
  for char in name.chars {
    if not unicode.is_default_ignorable(char) { visible.push_char(char) }
  }

  var folded = unicode.name_key(unicode.words(visible).join(" "))
  if folded.is_ascii() { return folded }

  for (vowel, parts) in vowel_parts { folded = folded.replace(vowel, parts) }
  folded
}
