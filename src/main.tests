// These tests run several copies of the real main on one simulated machine.
import json
import unix { SignalKind }
import server/scenarios
import ./end_to_end/helpers/commands { accepted, arrive, meet, rush, with_desk }
import ./end_to_end/helpers/faults { at_each_operation }
import ./end_to_end/helpers/printed {
  expect_over, expect_session, headings, last_line, lengths, refusal, saved_record, sessions, told,
  with_minutes,
}
import ./end_to_end/helpers/scenes { first_session, long_session }

test "those who stay get the newcomer's record, and the leaver is told to go" with scenarios {
  with_desk(() => {
    long_session()
    (ann, bob, dan) = (arrive("follow ann"), arrive("follow bob"), arrive("follow dan"))
    cy = arrive("caller cy -l asl")
    accepted(["relieve bob"])
    expect meet("interpreter bob -l asl").exit_code == 4

    eve = arrive("interpreter eve -l asl")
    record = last_line(eve.stdout())
    expect record.starts_with(`{"type":"session","id":2,"started":"`)
    expect record.ends_with(
      `Z","caller":"ann","interpreters":["eve","dan"],`
        + `"languages":["asl"],"specialties":[],"minutes":90,"replaces":1}`
    )
    expect Clock.now() - json.parse(record).at("started").decode<Moment>() <= 1.5s
    for stayer in [ann, dan] { expect last_line(stayer.stdout()) == record }
    expect_over(bob, 1, "relieved")
    expect told(bob) == "session 1, session_over 1" and meet("end 1").exit_code == 4

    expect_session([cy, arrive("interpreter bob -l asl")], "cy", "bob")
    expect told(cy) == "session 3" and not cy.stdout().contains("replaces")
    accepted(["end 2"])
    for stayer in [ann, dan] {
      expect_over(stayer, 2, "ended")
      expect told(stayer) == "session 1, session 2, session_over 2"
    }
  })
}

test "a frozen follower holds nobody up, and then prints all that it missed" with scenarios {
  with_desk(() => {
    long_session()
    (ann, bob) = (arrive("follow ann"), arrive("follow bob"))
    for process in [ann, bob] { process.signal(:stop) }
    arrive("follow dan").signal(:kill)
    accepted(["relieve dan", "relieve bob"])
    eve = arrive("interpreter eve -l asl")
    expect_session([eve], "ann", "bob eve")
    fay = arrive("interpreter fay -l asl")
    expect_session([fay], "ann", "fay eve")
    expect fay.stdout().contains(`"replaces":2}`)
    accepted(["end 3"])

    // Their next appointment is no concern of these followers.
    expect_session(rush(["caller ann", "interpreter bob"]), "ann", "bob")
    for process in [ann, bob] { process.signal(:cont) }
    expect_over(ann, 3, "ended")
    expect told(ann) == "session 1, session 2, session 3, session_over 3"
    expect ann.stdout().contains(eve.stdout() + fay.stdout())
    expect_over(bob, 2, "relieved")
    expect told(bob) == "session 1, session 2, session_over 2"

    accepted(["relieve bob"])
    expect scenarios.read_file("desk/board.json")?.contains(`"followers":{},"finished":[]`) == true
  })
}

test "a follower shows the offers that its person has to answer" with scenarios {
  with_desk(() => {
    first_session(["caller ann --ask", "interpreter bob --ask"])
    (eve, fay) = (arrive("interpreter eve -l asl"), arrive("interpreter fay -l asl"))
    accepted(["relieve bob"])
    (ann, bob) = (arrive("follow ann"), arrive("follow bob"))
    expect last_line(ann.stdout())
      == `{"type":"offer","id":2,"caller":"ann","interpreters":["eve"],`
        + `"languages":["asl"],"specialties":[],"minutes":30,"replaces":1}`
    expect meet("confirm bob 2").exit_code == 4 and told(arrive("record ann")) == "session 1"

    accepted(["decline ann 2", "confirm ann 3"])
    expect told(ann) == "session 1, offer 2, offer_closed 2, offer 3, session 3"
    expect last_line(ann.stdout()) == last_line(fay.stdout())
    expect told(bob) == "session 1, session_over 1"

    accepted(["relieve fay"])
    _ = arrive("interpreter bob -l asl")
    expect eve.exit_code() is none
    expect meet("status").stdout
      .ends_with("    declined: eve\n    was relieved from this appointment: bob\n")
  })
}

test "a follower tells a silent caller, and the session goes on" with scenarios {
  with_desk(() => {
    first_session(["caller ann --ask --answer-within 3s", "interpreter bob --answer-within 3s"])
    ann = arrive("follow ann")
    _ = arrive("interpreter eve -l asl --answer-within 3s")
    accepted(["relieve bob"])
    scenarios.wait(each(3s, 1m))
    expect told(ann) == "session 1, offer 2, offer_closed 2, offer_missed 2"
    expect told(arrive("follow ann")) == "session 1, offer_missed 2"
    expect sessions() == ["session 1: ann with bob"]
    accepted(["resume ann"])
    expect last_line(ann.stdout())
      .starts_with(`{"type":"offer","id":3,"caller":"ann","interpreters":["eve"],`)
  })
}

test "a follower sees an offer close when its newcomer is dead or frozen, and nobody is next"
    with scenarios {
  with_desk(() => {
    first_session(["caller ann --minutes 90", "interpreter bob", "interpreter dan --ask"])
    (ann, dan) = (arrive("follow ann"), arrive("follow dan"))
    eve = arrive("interpreter eve -l asl --ask")
    accepted(["relieve bob", "confirm dan 2"])
    (signal, delay) = each((SignalKind.kill, 1s), (SignalKind.stop, 30s))
    eve.signal(signal)
    scenarios.wait(delay)
    expect told(dan) == "session 1, offer 2, offer_closed 2" and told(ann) == "session 1"
    expect meet("confirm eve 2").exit_code == 4
  })
}

test "a follower that was frozen closes its offer before it prints later records" with scenarios {
  with_desk(() => {
    first_session(["caller ann --ask", "interpreter bob"])
    for who in ["eve", "fay"] { _ = arrive("interpreter {who} -l asl") }
    accepted(["relieve bob"])
    ann = arrive("follow ann")
    ann.signal(:stop)
    accepted(["decline ann 2", "confirm ann 3", "cancel ann"])
    ann.signal(:cont)
    expect_over(ann, 3, "canceled")
    expect told(ann) == "session 1, offer 2, offer_closed 2, session 3, session_over 3"
  })
}

test "wherever a follower is frozen as one newcomer dies and the next takes over, nobody is held up"
    with scenarios {
  set_time_limit(120s)
  with_desk(() => {
    first_session(["caller ann", "interpreter bob"])
    ann = arrive("follow ann")
    eve = arrive("interpreter eve -l asl --ask")
    accepted(["relieve bob"])
    eve.signal(:kill)
    at_each_operation(
      () => {
        scenarios.wait(1s)
        expect arrive("interpreter fay -l asl").exit_code() == 0
      },
      () => ann.signal(:stop),
    )

    ann.signal(:cont)
    scenarios.wait(1s)
    expect told(ann) == "session 1, session 3"
  })
}

test "a waiting caller with a new length keeps her place and her wait" with scenarios {
  with_desk(() => {
    (ann, cy) = (arrive("caller ann -l asl"), arrive("caller cy -l asl"))
    accepted(["length ann 45"])
    expect headings()
      == ["caller ann (asl; 45 min) has waited 0m 3s", "caller cy (asl; 30 min) has waited 0m 2s"]
    expect_session([ann, arrive("interpreter bob -l asl")], "ann", "bob")
    expect told(ann) == "session 1" and lengths(ann) == [45] and cy.exit_code() is none
  })
}

test "a long appointment that's made short gets the interpreter who is free" with scenarios {
  with_desk(() => {
    parties = [arrive("caller ann -l asl --minutes 61"), arrive("interpreter bob -l asl")]
    expect meet("length bob 45") == refusal("bob is an interpreter, and only a caller has a length")
    accepted(["length ann 60"])
    expect_session(parties, "ann", "bob")
  })
}

test "an offer takes a new length, so its caller keeps her interpreter" with scenarios {
  with_desk(() => {
    cy = arrive("caller cy -l asl --minutes 90")
    (ann, bob) = (arrive("caller ann -l asl --ask"), arrive("interpreter bob -l asl"))
    accepted(["length cy 30", "length ann 45", "confirm ann 1"])
    expect_session([ann, bob], "ann", "bob")
    expect told(ann) == "offer 1, session 1" and lengths(bob) == [45] and cy.exit_code() is none
  })
}

test "an interpreter who was asked about one length is asked again about another" with scenarios {
  with_desk(() => {
    (ann, bob) = (arrive("caller ann -l asl --ask"), arrive("interpreter bob -l asl --ask"))
    _ = arrive("caller cy -l asl")
    accepted(["confirm {each("ann", "bob")} 1", "length ann 30"])
    expect told(bob) == "offer 1"
    accepted(["length ann 45"])
    expect meet("confirm bob 1") == refusal("offer 1 isn't open to bob")
    accepted(["confirm ann 2"])
    expect told(bob) == "offer 1, offer_closed 1, offer 2"
    accepted(["confirm bob 2"])
    expect_session([ann, bob], "ann", "bob")
    expect lengths(bob) == [30, 45, 45]
  })
}

test "an offer is called off if the new length needs another number of interpreters"
    with scenarios {
  with_desk(() => {
    (ann, bob) = (arrive("caller ann -l asl --ask"), arrive("interpreter bob -l asl"))
    accepted(["length ann 61"])
    expect told(ann) == "offer 1, offer_closed 1" and meet("confirm ann 1").exit_code == 4
    dan = arrive("interpreter dan -l asl")
    expect last_line(ann.stdout()).contains(`"id":2,"caller":"ann","interpreters":["bob","dan"],`)

    cy = arrive("caller cy -l asl")
    accepted(["length ann 60", "confirm ann 3"])
    expect_session([ann, bob], "ann", "bob")
    expect_session([cy, dan], "cy", "dan")
    expect lengths(ann) == [30, 61, 60, 60]
  })
}

test "a new length gives no more time to answer, and doesn't resume its caller" with scenarios {
  with_desk(() => {
    ann = arrive("caller ann -l asl --ask")
    _ = arrive("interpreter bob -l asl")
    scenarios.wait(28s)
    accepted(["length ann 45"])
    scenarios.wait(1s)
    accepted(["length ann 50"])
    expect told(ann) == "offer 1, offer_closed 1, offer_missed 1"
  })
}

test "a session's new length is in every party's record, and outlasts a reboot" with scenarios {
  with_desk(() => {
    first_session(["caller ann", "interpreter bob"])
    (first, bob) = (saved_record(["ann"]), arrive("follow bob"))
    accepted(["length ANN 50", "length ANN 50"])
    corrected = with_minutes(first, 30, 50)
    expect saved_record(["ann", "bob"]) == corrected and arrive("follow ann").stdout() == corrected
    if each(true, false) {
      scenarios.power_loss()
      expect saved_record(["ann", "bob"]) == corrected
    } else {
      accepted(["end 1"])
      expect bob.stdout() == first + `{"type":"session_over","id":1,"why":"ended"}` + "\n"
    }
  })
}

test "a length that's refused, mistyped or the same changes nothing" with scenarios {
  with_desk(() => {
    first_session(["caller ann", "interpreter bob"])
    saved = scenarios.read_file("desk/board.json")
    expect meet("length bob 45") == refusal("bob is an interpreter, and only a caller has a length")
    expect meet("length zed 45") == refusal("zed isn't waiting or in a session")
    expect meet("length ann 61")
      == refusal("that length needs two interpreters, and session 1 has one")
    for wrong in ["0", "soon", "", "-5", "45m", "4.5", "45 50", "9223372036854775808"] {
      expect (wrong, meet("length ann {wrong}").exit_code) == (wrong, 2)
    }

    accepted(["length ann 30"])
    expect scenarios.read_file("desk/board.json") == saved and lengths(arrive("record ann")) == [30]
  })
}

test "a place that's set aside has no length" with scenarios {
  with_desk(() => {
    first_session(["caller ann", "interpreter bob"])
    _ = arrive("caller cy -l asl")
    accepted(["cancel bob"])
    expect meet("length ann 45") == refusal("ann isn't waiting or in a session")
    ann = arrive("caller ann -l asl --minutes 20")
    expect_session([ann, arrive("interpreter dan -l asl")], "ann", "dan")
    expect told(ann) == "session 2" and lengths(ann) == [20]
  })
}

test "a handover carries a new length on, and keeps two interpreters even if it's short"
    with scenarios {
  with_desk(() => {
    first_session(["caller ann --minutes 120", "interpreter bob", "interpreter dan"])
    minutes = each(100, 45)
    accepted(["length ann {minutes}", "relieve bob"])
    eve = arrive("interpreter eve -l asl")
    expect_session([eve], "ann", "eve dan")
    expect told(eve) == "session 2"
    expect eve.stdout().ends_with("\"minutes\":{minutes},\"replaces\":1}\n")
    accepted(["length ann 90"])
    expect saved_record(["ann", "eve", "dan"]) == with_minutes(eve.stdout(), minutes, 90)
  })
}

test "an offer of relief takes a new length, and followers print nothing for it" with scenarios {
  with_desk(() => {
    first_session(["caller ann --minutes 90 --ask", "interpreter bob", "interpreter dan --ask"])
    accepted(["relieve bob"])
    (dan, eve) = (arrive("follow dan"), arrive("interpreter eve -l asl"))
    minutes = each(100, 45)
    accepted(["confirm dan 2", "length ann {minutes}", "confirm ann 2"])
    expect told(dan) == "session 1, offer 2, session 2" and lengths(dan) == [90, 90, minutes]
    expect eve.stdout() == saved_record(["ann", "eve", "dan"]) and lengths(eve) == [minutes]
  })
}

test "a newcomer who was asked about one length is asked again about another" with scenarios {
  with_desk(() => {
    long_session()
    eve = arrive("interpreter eve -l asl --ask")
    accepted(["relieve bob"])
    _ = arrive("caller cy -l asl")
    accepted(["length ann 90", "length ann 240"])
    expect meet("confirm eve 2") == refusal("offer 2 isn't open to eve")
    accepted(["confirm eve 3"])
    expect told(eve) == "offer 2, offer_closed 2, offer 3, session 3"
    expect lengths(eve) == [90, 240, 240] and sessions() == ["session 3: ann with eve, dan"]
  })
}

test "a slow waiter or follower prints the same record as the others, whatever the length is now"
    with scenarios {
  with_desk(() => {
    (ann, bob) = (arrive("caller ann -l asl"), arrive("interpreter bob -l asl --ask"))
    ann.signal(:stop)
    accepted(["confirm bob 1"])
    following = arrive("follow ann")
    following.signal(:stop)
    accepted(["length ann 40", "length ann 45", "relieve bob"])
    eve = arrive("interpreter eve -l asl")
    accepted(["length ann 50", "end 2"][..each(1, 2)])

    for process in [ann, following] { process.signal(:cont) }
    scenarios.wait(1s)
    expect_session([ann, bob], "ann", "bob")
    expect following.stdout().starts_with(ann.stdout() + eve.stdout())
    expect lengths(following) == [30, 45]
  })
}

test "a partner's cancel loses a corrected length" with scenarios {
  with_desk(() => {
    first_session(["caller ann --minutes 70", "interpreter bob", "interpreter dan"])
    dan = arrive("follow dan")
    accepted(["length ann 480", "cancel bob"])
    expect_over(dan, 1, "canceled")
    expect told(dan) == "session 1, session_over 1" and lengths(dan) == [70]
    expect meet("record ann").exit_code == 4
    expect meet("status").stdout == """
      nobody is waiting
      place kept for ann, whose partner canceled
      place kept for dan, whose partner canceled

      """
  })
}
