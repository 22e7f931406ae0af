// Correcting the length of an appointment.
import server/scenarios
import ./helpers/commands { accepted, arrive, meet, with_desk }
import ./helpers/printed {
  expect_over, expect_session, headings, last_line, lengths, refusal, saved_record, sessions, told,
  with_minutes,
}
import ./helpers/scenes { first_session, long_session }

test "a waiting caller with a new length keeps her place and her wait" with scenarios {
  with_desk(() => {
    (ann, cy) = (arrive("caller ann -l asl"), arrive("caller cy -l asl"))
    accepted(["length ann 45"])
    expect headings()
      == ["caller ann (asl; 45 min) has waited 0m 3s", "caller cy (asl; 30 min) has waited 0m 2s"]
    expect_session([ann, arrive("interpreter bob -l asl")], "ann", "bob")
    expect told(ann) == "session 1" and lengths(ann) == [45] and cy.exit_code() is none
  })
}

test "a long appointment that's made short gets the interpreter who is free" with scenarios {
  with_desk(() => {
    parties = [arrive("caller ann -l asl --minutes 61"), arrive("interpreter bob -l asl")]
    expect meet("length bob 45") == refusal("bob is an interpreter, and only a caller has a length")
    accepted(["length ann 60"])
    expect_session(parties, "ann", "bob")
  })
}

test "an offer takes a new length, so its caller keeps her interpreter" with scenarios {
  with_desk(() => {
    cy = arrive("caller cy -l asl --minutes 90")
    (ann, bob) = (arrive("caller ann -l asl --ask"), arrive("interpreter bob -l asl"))
    accepted(["length cy 30", "length ann 45", "confirm ann 1"])
    expect_session([ann, bob], "ann", "bob")
    expect told(ann) == "offer 1, session 1" and lengths(bob) == [45] and cy.exit_code() is none
  })
}

test "an interpreter who was asked about one length is asked again about another" with scenarios {
  with_desk(() => {
    (ann, bob) = (arrive("caller ann -l asl --ask"), arrive("interpreter bob -l asl --ask"))
    _ = arrive("caller cy -l asl")
    accepted(["confirm {each("ann", "bob")} 1", "length ann 30"])
    expect told(bob) == "offer 1"
    accepted(["length ann 45"])
    expect meet("confirm bob 1") == refusal("offer 1 isn't open to bob")
    accepted(["confirm ann 2"])
    expect told(bob) == "offer 1, offer_closed 1, offer 2"
    accepted(["confirm bob 2"])
    expect_session([ann, bob], "ann", "bob")
    expect lengths(bob) == [30, 45, 45]
  })
}

test "an offer is called off if the new length needs another number of interpreters"
    with scenarios {
  with_desk(() => {
    (ann, bob) = (arrive("caller ann -l asl --ask"), arrive("interpreter bob -l asl"))
    accepted(["length ann 61"])
    expect told(ann) == "offer 1, offer_closed 1" and meet("confirm ann 1").exit_code == 4
    dan = arrive("interpreter dan -l asl")
    expect last_line(ann.stdout()).contains(`"id":2,"caller":"ann","interpreters":["bob","dan"],`)

    cy = arrive("caller cy -l asl")
    accepted(["length ann 60", "confirm ann 3"])
    expect_session([ann, bob], "ann", "bob")
    expect_session([cy, dan], "cy", "dan")
    expect lengths(ann) == [30, 61, 60, 60]
  })
}

test "a new length gives no more time to answer, and doesn't resume its caller" with scenarios {
  with_desk(() => {
    ann = arrive("caller ann -l asl --ask")
    _ = arrive("interpreter bob -l asl")
    scenarios.wait(28s)
    accepted(["length ann 45"])
    scenarios.wait(1s)
    accepted(["length ann 50"])
    expect told(ann) == "offer 1, offer_closed 1, offer_missed 1"
  })
}

test "a session's new length is in every party's record, and outlasts a reboot" with scenarios {
  with_desk(() => {
    first_session(["caller ann", "interpreter bob"])
    (first, bob) = (saved_record(["ann"]), arrive("follow bob"))
    accepted(["length ANN 50", "length ANN 50"])
    corrected = with_minutes(first, 30, 50)
    expect saved_record(["ann", "bob"]) == corrected and arrive("follow ann").stdout() == corrected
    if each(true, false) {
      scenarios.power_loss()
      expect saved_record(["ann", "bob"]) == corrected
    } else {
      accepted(["end 1"])
      expect bob.stdout() == first + `{"type":"session_over","id":1,"why":"ended"}` + "\n"
    }
  })
}

test "a length that's refused, mistyped or the same changes nothing" with scenarios {
  with_desk(() => {
    first_session(["caller ann", "interpreter bob"])
    saved = scenarios.read_file("desk/board.json")
    expect meet("length bob 45") == refusal("bob is an interpreter, and only a caller has a length")
    expect meet("length zed 45") == refusal("zed isn't waiting or in a session")
    expect meet("length ann 61")
      == refusal("that length needs two interpreters, and session 1 has one")
    for wrong in ["0", "soon", "", "-5", "45m", "4.5", "45 50", "9223372036854775808"] {
      expect (wrong, meet("length ann {wrong}").exit_code) == (wrong, 2)
    }

    accepted(["length ann 30"])
    expect scenarios.read_file("desk/board.json") == saved and lengths(arrive("record ann")) == [30]
  })
}

test "a place that's set aside has no length" with scenarios {
  with_desk(() => {
    first_session(["caller ann", "interpreter bob"])
    _ = arrive("caller cy -l asl")
    accepted(["cancel bob"])
    expect meet("length ann 45") == refusal("ann isn't waiting or in a session")
    ann = arrive("caller ann -l asl --minutes 20")
    expect_session([ann, arrive("interpreter dan -l asl")], "ann", "dan")
    expect told(ann) == "session 2" and lengths(ann) == [20]
  })
}

test "a partner's cancel loses a corrected length" with scenarios {
  with_desk(() => {
    first_session(["caller ann --minutes 70", "interpreter bob", "interpreter dan"])
    dan = arrive("follow dan")
    accepted(["length ann 480", "cancel bob"])
    expect_over(dan, 1, "canceled")
    expect told(dan) == "session 1, session_over 1" and lengths(dan) == [70]
    expect meet("record ann").exit_code == 4
    expect meet("status").stdout == """
      nobody is waiting
      place kept for ann, whose partner canceled
      place kept for dan, whose partner canceled

      """
  })
}

test "a handover carries a new length on, and keeps two interpreters even if it's short"
    with scenarios {
  with_desk(() => {
    first_session(["caller ann --minutes 120", "interpreter bob", "interpreter dan"])
    minutes = each(100, 45)
    accepted(["length ann {minutes}", "relieve bob"])
    eve = arrive("interpreter eve -l asl")
    expect_session([eve], "ann", "eve dan")
    expect told(eve) == "session 2"
    expect eve.stdout().ends_with("\"minutes\":{minutes},\"replaces\":1}\n")
    accepted(["length ann 90"])
    expect saved_record(["ann", "eve", "dan"]) == with_minutes(eve.stdout(), minutes, 90)
  })
}

test "an offer of relief takes a new length, and followers print nothing for it" with scenarios {
  with_desk(() => {
    first_session(["caller ann --minutes 90 --ask", "interpreter bob", "interpreter dan --ask"])
    accepted(["relieve bob"])
    (dan, eve) = (arrive("follow dan"), arrive("interpreter eve -l asl"))
    minutes = each(100, 45)
    accepted(["confirm dan 2", "length ann {minutes}", "confirm ann 2"])
    expect told(dan) == "session 1, offer 2, session 2" and lengths(dan) == [90, 90, minutes]
    expect eve.stdout() == saved_record(["ann", "eve", "dan"]) and lengths(eve) == [minutes]
  })
}

test "a newcomer who was asked about one length is asked again about another" with scenarios {
  with_desk(() => {
    long_session()
    eve = arrive("interpreter eve -l asl --ask")
    accepted(["relieve bob"])
    _ = arrive("caller cy -l asl")
    accepted(["length ann 90", "length ann 240"])
    expect meet("confirm eve 2") == refusal("offer 2 isn't open to eve")
    accepted(["confirm eve 3"])
    expect told(eve) == "offer 2, offer_closed 2, offer 3, session 3"
    expect lengths(eve) == [90, 240, 240] and sessions() == ["session 3: ann with eve, dan"]
  })
}

test "a slow waiter or follower prints the same record as the others, whatever the length is now"
    with scenarios {
  with_desk(() => {
    (ann, bob) = (arrive("caller ann -l asl"), arrive("interpreter bob -l asl --ask"))
    ann.signal(:stop)
    accepted(["confirm bob 1"])
    following = arrive("follow ann")
    following.signal(:stop)
    accepted(["length ann 40", "length ann 45", "relieve bob"])
    eve = arrive("interpreter eve -l asl")
    accepted(["length ann 50", "end 2"][..each(1, 2)])

    for process in [ann, following] { process.signal(:cont) }
    scenarios.wait(1s)
    expect_session([ann, bob], "ann", "bob")
    expect following.stdout().starts_with(ann.stdout() + eve.stdout())
    expect lengths(following) == [30, 45]
  })
}
