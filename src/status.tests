import ./samples { arrive, board_with, caller, interpreter, name, noon, waiter }

test "a caller's report accounts for every interpreter" {
  skilled = ["busy", "away", "asked"].map(who => interpreter(who, "asl", "legal"))
  var current = board_with(skilled + [caller("cat"), caller("fay")])
  for who in ["cat", "busy"] { current.confirm(name(who), 1, noon) }
  current.confirm(name("fay"), 2, noon)
  current.lapse(2)
  current.make_offers()
  arrive(edit current, [
    interpreter("bob", "bsl"),
    interpreter("dan"),
    interpreter("eve", "asl", "legal", exclusions: "ann"),
    interpreter("gus", "asl", "legal"),
    caller("ann", "asl", "legal", minutes: 90),
  ])

  expect describe(current, noon + 125s) == """
    caller fay (asl; 30 min) has waited 2m 5s
      offer 3, fay with asked, isn't confirmed by fay, asked
    caller ann (asl; legal; 90 min) has waited 2m 5s
      needs two interpreters with no conflict between them
      in a session: busy
      didn't answer an offer: away
      has another offer: asked
      language asl isn't covered: bob
      specialty legal isn't covered: dan
      conflict of interest: eve
      free and suitable: gus
    interpreter away (asl; legal) has waited 2m 5s
      didn't answer offer 2, and gets no other until resumed
    interpreter asked (asl; legal) has waited 2m 5s
      offer 3, fay with asked, isn't confirmed by fay, asked
    interpreter bob (bsl) has waited 2m 5s
      needs a caller who can be fully served
      language asl isn't covered: fay, ann
    interpreter dan (asl) has waited 2m 5s
      needs a caller who can be fully served
      has another offer: fay
      specialty legal isn't covered: ann
    interpreter eve (asl; legal) has waited 2m 5s
      needs a caller who can be fully served
      has another offer: fay
      conflict of interest: ann
    interpreter gus (asl; legal) has waited 2m 5s
      needs a caller who can be fully served
      has another offer: fay
      needs a second interpreter: ann
    session 1: cat with busy

    """
}

test "a conflict is named exactly when enough are free and suitable, and still no offer follows" {
  var current = Board.new()
  minutes = each(60, 61)
  people = [
    caller("ann", minutes: minutes),
    interpreter("eve", exclusions: each("", "bob", "dan", "bob dán", "ann")),
    interpreter("fay", "bsl"),
    interpreter("bob", exclusions: each("", "eve", "dan", "ann")),
    interpreter("dan", each("asl", "bsl"), exclusions: each("", "eve", "bob")),
  ]
  for profile in people { current.join(profile, waiter("{profile.name}"), noon) }

  report = describe(current, noon)
  listed =
    report.cut_text("\ninterpreter ").0.cut_text("  free and suitable: ").1?.cut('\n').0 else ""
  current.make_offers()
  is_stuck = listed.contains(", ") and current.matches.is_empty()
  expect report.count("in conflict with each other") == if is_stuck { 1 } else { 0 }
  if is_stuck {
    expect report.contains("suitable: {listed}\n  in conflict with each other: {listed}\n")
  }
}

test "a kept place is shown, and brings its waiting time back with it" {
  var current = board_with([caller("ann"), interpreter("bob")])
  for who in ["ann", "bob"] { current.confirm(name(who), 1, noon) }
  current.cancel(name("bob"))
  expect describe(current, noon)
    == "nobody is waiting\nplace kept for ann, whose partner canceled\n"

  current.join(caller("ann"), waiter("ann again"), noon + 1m)
  expect describe(current, noon + 1m) == """
    caller ann (asl; 30 min) has waited 1m 0s
      needs an interpreter
      no interpreter has posted

    """
}

test "a decline is shown, and so is a caller whom a death has freed since the last turn" {
  var current =
    board_with([caller("ann"), interpreter("bob"), interpreter("dan"), interpreter("eve")])
  current.decline(name("bob"), 1)
  current.make_offers()
  current.drop_dead(Set.of(["ann", "bob", "eve"].map(who => waiter(who))))
  expect describe(current, noon) == """
    caller ann (asl; 30 min) has waited 0m 0s
      can be served at the next turn
      declined: bob
      free and suitable: eve
    interpreter bob (asl) has waited 0m 0s
      needs a caller who can be fully served
      declined: ann
    interpreter eve (asl) has waited 0m 0s
      needs a caller who can be fully served
      free and suitable: ann

    """
}

// Returns the report from its first session on.
fn about_sessions(current: Board) -> Text {
  report = describe(current, noon + 5s)
  copy report[(report.find_bytes("session 1:") else panic("session 1 is listed"))..]
}

fn long_session_with_two_requests() -> Board {
  var current = board_with([
    caller("ann", minutes: 90),
    interpreter("bob"),
    interpreter("dan", exclusions: "eve"),
  ])
  for who in ["ann", "bob", "dan"] { current.confirm(name(who), 1, noon) }
  for who in ["bob", "dan"] { current.relieve(name(who), noon) }
  current
}

test "each request for relief has its own reasons" {
  var current = long_session_with_two_requests()
  expect about_sessions(current)
    .ends_with("    needs an interpreter\n    no interpreter has posted\n")
  current.join(interpreter("eve"), waiter("eve"), noon)
  expect about_sessions(current) == """
    session 1: ann with bob, dan
      bob has waited 0m 5s for relief
        needs an interpreter
        conflict of interest: eve
      dan has waited 0m 5s for relief
        can be served at the next turn
        free and suitable: eve

    """

  current.make_offers()
  current.confirm(name("bob"), 2, noon)
  expect about_sessions(current) == """
    session 1: ann with bob, dan
      bob has waited 0m 5s for relief
        comes after offer 2, which is for the other request
      dan has waited 0m 5s for relief
        offer 2, ann with bob, eve, isn't confirmed by ann, eve

    """

  current.lapse(2)
  expect about_sessions(current).count("    ann didn't answer offer 2, and gets no other until")
    == 2
}
