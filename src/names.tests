test "case, spacing and the way an accent was typed don't make a different name" {
  typed = each("Zoë Ray", "  ZOË   RAY ", "zoe\u{308}\u{a0}ray")
  expect Name.read(typed) is some(name) and name == "zoë ray"
}

expect Name.read(each("", "  ", "ann,bob", "ann\n", "\u{1b}[2J")) is none

test "a name reads back as itself" (typed: Text) {
  name = Name.read(typed) else return
  expect Name.read("{name}") == name
}
