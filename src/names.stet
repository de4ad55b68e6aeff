// Telling people's names apart, since a name is all that a verdict shows of its voters.
import unicode

// Two names have the same key if they have the same letters, accents and digits in the same order,
// whatever their case or encoding. A name from before `is_allowed` can hold anything.
pub fn key(name: Str) -> Text {
  var visible = ""
  for character in name.chars {
    if part_of_name(character) is not :invisible { visible.push_char(character) }
  }

  // A capital I is an i in English and an ı in Turkish, so the dot can't tell two names apart.
  folded = unicode.nfkd(unicode.name_key(unicode.nfkd(visible))).replace("ı", "i")
  var kept = "", base: Char? = none
  for character in folded.chars {
    match part_of_name(character) {
      :letter | :digit => {
        kept.push_char(character)
        base = character
      }
      :accent => if base is some(letter) and (letter, character) != ('i', '\u{307}') {
        kept.push_char(character)
      }
      :separator | :invisible | :other => base = none
    }
  }

  kept
}

// Whether this may be someone's new name. Anything else could hide in a name, reorder it, or copy
// the words that a verdict puts after one, as in "Can (you)".
pub fn is_allowed(name: Str) -> Bool {
  var has_letter = false, follows_letter = false
  for character in name.chars {
    part = part_of_name(character)
    if part is :invisible | :other or (part is :accent and not follows_letter) { return false }
    follows_letter = part is :letter | :accent
    has_letter = has_letter or part is :letter
  }

  has_letter
}

type Part = letter | accent | digit | separator | invisible | other

fn part_of_name(character: Char) -> Part {
  if unicode.is_default_ignorable(character) { return :invisible }
  match character {
    // Unicode calls these letters or marks, but they're drawn as blanks.
    '\u{13441}' | '\u{13442}' | '\u{16fe4}' => :invisible
    '.' | '-' | '\u{2010}' | '\u{2011}' => :separator
    // Unicode calls the last few of these apostrophes letters too.
    '\'' | '‘' | '’' | '\u{2b9}'..='\u{2bf}' => :separator
    else => match unicode.category(character) {
      :nonspacing_mark | :spacing_mark => :accent
      :decimal_number => :digit
      :space_separator => :separator
      else => if unicode.is_letter(character) { :letter } else { :other }
    }
  }
}
