import ./posts { Profile }
import ./samples { caller, interpreter, name, names_in, noon, post_of, posts_of }

fn session_of(people: [Profile]) -> Parties {
  Parties { caller: post_of(people[0]), interpreters: people[1..].map(member => post_of(member)) }
}

fn long_session() -> Parties {
  session_of([
    caller("ann", exclusions: "jose", minutes: 90),
    interpreter("bob", exclusions: "gus"),
    interpreter("dan", exclusions: "eve"),
  ])
}

fn asked_by(leavers: Str) -> Relief {
  Relief { requests: names_in(leavers).map(leaver => Request { leaver, since: noon }) }
}

fn next_team(parties: Parties, asked: Relief, people: [Profile]) -> Text {
  handover = asked.next_handover(1, parties, posts_of(people)) else return "nobody"
  names.join(handover.applied_to(parties).interpreters.map(post => post.name()))
}

test "the longest-free interpreter takes the leaver's position" {
  people = [caller("cy"), interpreter("ida"), interpreter("fay")]
  expect next_team(long_session(), asked_by("bob"), people) == "ida, dan"
  expect next_team(long_session(), asked_by("dan"), people) == "bob, ida"
  expect next_team(long_session(), asked_by(""), people) == "nobody"
}

test "a newcomer has to suit the caller and the colleague, but not the leaver" {
  unfit = each(
    interpreter("fay", "bsl"),
    interpreter("josé"),
    interpreter("ève"),
    interpreter("fay", exclusions: "ann"),
    interpreter("fay", exclusions: "dan"),
  )

  expect next_team(long_session(), asked_by("bob"), [unfit]) == "nobody"
  expect next_team(long_session(), asked_by("bob"), [unfit, interpreter("gus")]) == "gus, dan"
}

test "nobody who was declined or relieved is chosen" {
  var parties = long_session()
  parties.caller.declined = [name("fay")]
  asked = Relief { ..asked_by("bob"), declined: [name("hal")], relieved: [name("ida")] }
  expect next_team(parties, asked, [interpreter(each("fay", "hal", "ida"))]) == "nobody"
}

test "the earlier request goes first, if it can be served" {
  expect next_team(long_session(), asked_by("dan bob"), [interpreter("gus"), interpreter("fay")])
    == "bob, fay"
  expect next_team(long_session(), asked_by("dan bob"), [interpreter("gus")]) == "gus, dan"
}

test "a conflict that an earlier version missed isn't carried into a new session" {
  parties = session_of([
    caller("ann", exclusions: "jose", minutes: 90),
    interpreter("josé"),
    interpreter("bob"),
  ])

  expect next_team(parties, asked_by("bob"), [interpreter("fay")]) == "nobody"
  expect next_team(parties, asked_by("bob josé"), [interpreter("fay")]) == "fay, bob"
}
