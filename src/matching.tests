import ./names
import ./posts { Profile }
import ./samples { caller, interpreter, posts_of }

fn chosen(people: [Profile]) -> Text {
  parties = next_parties(posts_of(people)) else return "nobody"
  "{parties.caller.name()}: {names.join(parties.interpreters.map(post => post.name()))}"
}

expect chosen([]) == "nobody"
expect chosen([caller("ann"), caller("cat")]) == "nobody"
expect chosen([interpreter("bob"), interpreter("dan")]) == "nobody"

test "the longest-waiting caller gets the interpreter who has been free longest" {
  expect chosen([caller("cat"), interpreter("dan"), caller("ann"), interpreter("bob")])
    == "cat: dan"
}

test "a caller who can't be fully served doesn't hold up the next" {
  first = each(caller("ann", "bsl"), caller("ann", minutes: 90), caller("ann", exclusions: "bob"))
  expect chosen([first, caller("cat"), interpreter("bob")]) == "cat: bob"
}

test "a long appointment gets two interpreters who can work together" {
  ann = caller("ann", minutes: 90)
  bob = interpreter("bob", exclusions: "dan")
  expect chosen([ann, bob, interpreter("dan")]) == "nobody"
  expect chosen([ann, bob, interpreter("dan"), interpreter("eve")]) == "ann: bob, eve"
  expect chosen([ann, bob, interpreter("dan"), interpreter("eve", exclusions: "bob")])
    == "ann: dan, eve"
}

test "two interpreters can't split a caller's languages between them" {
  ann = caller("ann", "asl spanish", minutes: 90)
  expect chosen([ann, interpreter("bob", "asl"), interpreter("dan", "spanish")]) == "nobody"
}
