// The names of people, languages and specialties. Each has only one spelling, so that a conflict
// with "Bob" isn't missed because he posted as "bob".
import unicode

pub type Name = distinct Text

// The usual one, and those that Arabic, Chinese and Japanese keyboards type, once widths are gone.
fn is_comma(character: Char) -> Bool { character is ',' | '\u{60c}' | '\u{3001}' }

// The usual one, the Arabic, Ethiopic and Bamum ones, and the reversed and turned ones.
fn is_semicolon(character: Char) -> Bool {
  character is ';' | '\u{61b}' | '\u{1364}' | '\u{a6f6}' | '\u{204f}' | '\u{2e35}'
}

// Returns none for a blank name, or one that has a comma or a semicolon or can't be printed safely.
pub fn Name.read(typed: Str) -> Name? {
  var visible = ""
  for character in typed.chars {
    if character.is_unsafe_to_print() { return none }

    // A name that's pasted from a page may have characters that can't be seen.
    if not unicode.is_default_ignorable(character) { visible.push_char(character) }
  }

  plain = without_variants(visible)
  if plain.is_blank() { return none }
  if plain.chars.any(character => is_comma(character) or is_semicolon(character)) { return none }
  Name(unicode.name_key(plain.words().list().join(" ")))
}

const dot_above = '\u{307}'

// What's left of ´ once it's decomposed. Many keyboards have it where others have the apostrophe.
const lone_acute = " \u{301}"

// Removes the differences that come from the keyboard, and not from the name.
fn without_variants(typed: Str) -> Text {
  var plain = ""
  for character in unicode.nfkd(typed).chars {
    // Turkish pairs I with ı and İ with i, so case can only be ignored if all four are one letter.
    if character == dot_above and plain.ends_with("i") { continue }
    plain.push_char(match character {
      'I' | 'ı' => 'i'
      '`' | '\u{2bb}' | '\u{2bc}' | '\u{2018}' | '\u{2019}' | '\u{201b}' | '\u{2032}' => '\''
      _ if unicode.category(character) is :dash_punctuation => '-'
      _ if character.is_space() => ' '
      else => character
    })
  }

  plain.replace(lone_acute, "'")
}

fn is_accent(character: Char) -> Bool { character is '\u{300}'..='\u{36f}' }

// Returns what an exclusion compares. For any other purpose, an accent makes a different name.
pub fn Name.without_accents(self) -> Text {
  if Str(self).is_ascii() { return Text(self) }
  var bare = ""
  for character in unicode.nfd(Str(self)).chars {
    if not is_accent(character) { bare.push_char(character) }
  }

  bare.words().list().join(" ")  // An accent may have stood by itself.
}

// Reads a list such as "asl,spanish". If commas were part of a name, an exclusion that was written
// in this way would exclude nobody.
pub fn read_list(typed: Str) -> List<Name>? {
  var names = List<Name>()
  for part in typed.split(',') { names.push(try Name.read(part)) }
  names
}

pub fn join(names: [Name]) -> Text { names.map(name => "{name}").join(", ") }
