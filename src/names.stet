// The names of people, languages and specialties. Each has only one spelling, so that a conflict
// with "Bob" isn't missed because he posted as "bob".
import unicode

pub type Name = distinct Text

// The usual one, and those that Arabic, Chinese and Japanese keyboards type.
fn is_comma(character: Char) -> Bool { character is ',' | '\u{60c}' | '\u{3001}' | '\u{ff0c}' }

// Returns none for a blank name, or one that has a comma or can't be printed safely. Characters
// that can't be seen are dropped, since a name that's pasted from a page may have them.
pub fn Name.read(typed: Str) -> Name? {
  var spaced = ""
  for character in typed.chars {
    if is_comma(character) or character.is_unsafe_to_print() { return none }
    if unicode.is_default_ignorable(character) { continue }
    spaced.push_char(if character.is_space() { ' ' } else { character })
  }

  if spaced.is_blank() { return none }
  Name(unicode.name_key(spaced.words().list().join(" ")))
}

// Reads a list such as "asl,spanish". If commas were part of a name, an exclusion that was written
// in this way would exclude nobody.
pub fn read_list(typed: Str) -> List<Name>? {
  var names = List<Name>()
  for part in typed.split(',') { names.push(try Name.read(part)) }
  names
}

pub fn join(names: [Name]) -> Text { names.map(name => "{name}").join(", ") }
