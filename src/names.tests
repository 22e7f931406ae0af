test "case, spacing and the way an accent was typed don't make a different name" {
  typed = each("Zoë Ray", "  ZOË   RAY ", "zoe\u{308}\u{a0}ray")
  expect Name.read(typed) is some(name) and name == "zoë ray"
}

expect Name.read(each("", "  ", "ann,bob", "ann\n", "\u{1b}[2J")) is none

test "a character that can't be seen doesn't make a different name" {
  unseen = each("\u{ad}", "\u{200b}", "\u{200d}", "\u{2060}", "\u{fe0f}", "\u{feff}")
  typed = each("{unseen}Zoë Ray", "Zoe{unseen}\u{308} Ray", "Zoë {unseen} Ray", "Zoë Ray {unseen}")
  expect Name.read(typed) is some(name) and name == "zoë ray"
  expect Name.read(unseen) is none
}

test "a list with another keyboard's comma is refused, and isn't taken for one name" {
  comma = each("\u{60c}", "\u{3001}", "\u{ff0c}", "\u{ff64}", "\u{fe50}")
  expect read_list("bob{comma}dan") is none
}

test "a name reads back as itself" (typed: Text) {
  name = Name.read(typed) else return
  expect Name.read("{name}") == name
}
