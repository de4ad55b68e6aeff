// Telling people's names apart, since a name is all that a verdict shows of its voters.
import unicode

// Two names have the same key if they differ only in case, spacing, invisible characters or how a
// letter is encoded.
pub fn key(name: Str) -> Text {
  var visible = ""
  for character in name.chars {
    if not unicode.is_default_ignorable(character) { visible.push_char(character) }
  }

  // A capital I is an i in English and an ı in Turkish, so the dot can't tell two names apart.
  folded = unicode.name_key(unicode.nfkc(visible)).replace("i\u{307}", "i").replace("ı", "i")
  unicode.words(folded).join(" ")
}
