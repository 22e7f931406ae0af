import ./samples { caller, interpreter, name, post_of }

fn between(needed: Profile, offered: Profile) -> Obstacle? {
  obstacle(post_of(needed), post_of(offered))
}

test "an interpreter has to cover every language and specialty" {
  ann = caller("ann", "asl spanish", "medical")
  expect between(ann, interpreter("bob", "spanish bsl asl", "legal medical")) is none
  expect between(ann, interpreter("bob", "asl", "medical")) == :language(name("spanish"))
  expect between(ann, interpreter("bob", "asl spanish", "legal")) == :specialty(name("medical"))
}

test "either side can declare a conflict" {
  expect between(caller("ann", exclusions: "Bob"), interpreter("bob")) == :conflict
  expect between(caller("ann"), interpreter("bob", exclusions: "cat ann")) == :conflict
  expect between(caller("ann", exclusions: "cat"), interpreter("bob", exclusions: "cat")) is none
}

test "an exclusion ignores nothing but accents, and nothing else ignores them" {
  (typed, posted) = each(("jose", "josie"), ("soren", "søren"), ("タタ", "タダ"), ("कल", "कुल"))
  expect between(caller("ann", exclusions: typed), interpreter(posted)) is none
  expect between(caller("ann", "québec"), interpreter("bob", "quebec")) == :language(name("québec"))
  expect between(caller("ann", specialties: "sante"), interpreter("bob", specialties: "santé"))
    == :specialty(name("sante"))
}

test "more than an hour needs two interpreters" {
  expect post_of(caller("ann", minutes: 60)).team_size() == 1
  expect post_of(caller("ann", minutes: 61)).team_size() == 2
}
