test "case, spacing and the way an accent was typed don't make a different name" {
  typed = each("Zoë Ray", "  ZOË   RAY ", "zoe\u{308}\u{a0}ray")
  expect Name.read(typed) is some(name) and name == "zoë ray"
}

expect Name.read(each("", "  ", "ann,bob", "ann\n", "\u{1b}[2J")) is none

test "a character that can't be seen doesn't make a different name" {
  unseen = each("\u{ad}", "\u{200b}", "\u{200d}", "\u{2060}", "\u{fe0f}", "\u{feff}")
  typed = each("{unseen}Zoë Ray", "Zoe{unseen}\u{308} Ray", "Zoë {unseen} Ray", "Zoë Ray {unseen}")
  expect Name.read(typed) is some(name) and name == "zoë ray"
  expect Name.read(unseen) is none
}

test "a list with another keyboard's comma is refused, and isn't taken for one name" {
  comma = each("\u{60c}", "\u{3001}", "\u{ff0c}", "\u{ff64}", "\u{fe50}")
  expect read_list("bob{comma}dan") is none
}

test "a name reads back as itself" (typed: Text) {
  name = Name.read(typed) else return
  expect Name.read("{name}") == name
}

test "a name reads back as itself, however its marks are piled up" {
  parts = " iIıİé\u{b4}\u{301}\u{307}\u{323}\u{345}\u{34f}\u{149}\u{a0}".char_list()
  for one in parts {
    for two in parts {
      for three in parts {
        name = Name.read("a{one}{two}{three}\u{307}") else panic("they're all printable")
        expect Name.read("{name}") == name
      }
    }
  }
}

// Later planes have no case, and no variants but canonical ones.
fn each_character(check: fn(Char)) {
  for code in 0..0x20000 {
    if Char.of(u32(code)) is some(character) { check(character) }
  }
}

test "no character makes a different name by its case, its width or how it's composed" {
  each_character(character => {
    typed = "a{character}b"
    name = Name.read(typed)
    for variant in [unicode.upper(typed), unicode.lower(typed), unicode.nfkc(typed)] {
      expect (typed, Name.read(variant)) == (typed, name)
    }

    if name is some(once) { expect Name.read("{once}") == once }
  })
}

test "every dash is a hyphen" {
  each_character(character => {
    if unicode.category(character) is :dash_punctuation {
      expect Name.read("Mary{character}Jo") == Name.read("mary-jo")
    }
  })
}

test "whatever is typed for an apostrophe is one" {
  for mark in "'`\u{b4}\u{2018}\u{2019}\u{201b}\u{2032}\u{2bb}\u{2bc}\u{ff07}".chars {
    expect Name.read("O{mark}Brien") is some(name) and name == "o'brien"
  }
}

test "names that differ in a letter, an accent or a hyphen are still different people" {
  people = read_list("jose,josé,josie,mary jo,mary-jo,maryjo,o'brien,obrien,タダ,タタ,боб,bob")
  expect people is some(names) and Set.of(names).size == 12
}
