import ./samples { caller, interpreter, name }

fn between(needed: Profile, offered: Profile) -> Obstacle? {
  obstacle(Post { profile: needed, place: 1 }, Post { profile: offered, place: 2 })
}

test "an interpreter has to cover every language and specialty" {
  ann = caller("ann", "asl spanish", "medical")
  expect between(ann, interpreter("bob", "spanish bsl asl", "legal medical")) is none
  expect between(ann, interpreter("bob", "asl", "medical")) == :language(name("spanish"))
  expect between(ann, interpreter("bob", "asl spanish", "legal")) == :specialty(name("medical"))
}

test "either side can declare a conflict" {
  expect between(caller("ann", exclusions: "Bob"), interpreter("bob")) == :conflict
  expect between(caller("ann"), interpreter("bob", exclusions: "cat ann")) == :conflict
  expect between(caller("ann", exclusions: "cat"), interpreter("bob", exclusions: "cat")) is none
}

test "more than an hour needs two interpreters" {
  expect Post { profile: caller("ann", minutes: 60), place: 1 }.team_size() == 1
  expect Post { profile: caller("ann", minutes: 61), place: 1 }.team_size() == 2
}
