// What a follower prints.
import json
import unix { SignalKind }
import server/scenarios
import ./helpers/commands { accepted, arrive, meet, rush, with_desk }
import ./helpers/faults { at_each_operation }
import ./helpers/printed { expect_over, expect_session, last_line, sessions, told }
import ./helpers/scenes { first_session, long_session }

test "those who stay get the newcomer's record, and the leaver is told to go" with scenarios {
  with_desk(() => {
    long_session()
    (ann, bob, dan) = (arrive("follow ann"), arrive("follow bob"), arrive("follow dan"))
    cy = arrive("caller cy -l asl")
    accepted(["relieve bob"])
    expect meet("interpreter bob -l asl").exit_code == 4

    eve = arrive("interpreter eve -l asl")
    record = last_line(eve.stdout())
    expect record.starts_with(`{"type":"session","id":2,"started":"`)
    expect record.ends_with(
      `Z","caller":"ann","interpreters":["eve","dan"],`
        + `"languages":["asl"],"specialties":[],"minutes":90,"replaces":1}`
    )
    expect Clock.now() - json.parse(record).at("started").decode<Moment>() <= 1.5s
    for stayer in [ann, dan] { expect last_line(stayer.stdout()) == record }
    expect_over(bob, 1, "relieved")
    expect told(bob) == "session 1, session_over 1" and meet("end 1").exit_code == 4

    expect_session([cy, arrive("interpreter bob -l asl")], "cy", "bob")
    expect told(cy) == "session 3" and not cy.stdout().contains("replaces")
    accepted(["end 2"])
    for stayer in [ann, dan] {
      expect_over(stayer, 2, "ended")
      expect told(stayer) == "session 1, session 2, session_over 2"
    }
  })
}

test "a follower shows the offers that its person has to answer" with scenarios {
  with_desk(() => {
    first_session(["caller ann --ask", "interpreter bob --ask"])
    (eve, fay) = (arrive("interpreter eve -l asl"), arrive("interpreter fay -l asl"))
    accepted(["relieve bob"])
    (ann, bob) = (arrive("follow ann"), arrive("follow bob"))
    expect last_line(ann.stdout())
      == `{"type":"offer","id":2,"caller":"ann","interpreters":["eve"],`
        + `"languages":["asl"],"specialties":[],"minutes":30,"replaces":1}`
    expect meet("confirm bob 2").exit_code == 4 and told(arrive("record ann")) == "session 1"

    accepted(["decline ann 2", "confirm ann 3"])
    expect told(ann) == "session 1, offer 2, offer_closed 2, offer 3, session 3"
    expect last_line(ann.stdout()) == last_line(fay.stdout())
    expect told(bob) == "session 1, session_over 1"

    accepted(["relieve fay"])
    _ = arrive("interpreter bob -l asl")
    expect eve.exit_code() is none
    expect meet("status").stdout
      .ends_with("    declined: eve\n    was relieved from this appointment: bob\n")
  })
}

test "a follower tells a silent caller, and the session goes on" with scenarios {
  with_desk(() => {
    first_session(["caller ann --ask --answer-within 3s", "interpreter bob --answer-within 3s"])
    ann = arrive("follow ann")
    _ = arrive("interpreter eve -l asl --answer-within 3s")
    accepted(["relieve bob"])
    scenarios.wait(each(3s, 1m))
    expect told(ann) == "session 1, offer 2, offer_closed 2, offer_missed 2"
    expect told(arrive("follow ann")) == "session 1, offer_missed 2"
    expect sessions() == ["session 1: ann with bob"]
    accepted(["resume ann"])
    expect last_line(ann.stdout())
      .starts_with(`{"type":"offer","id":3,"caller":"ann","interpreters":["eve"],`)
  })
}

test "a follower sees an offer close when its newcomer is dead or frozen, and nobody is next"
    with scenarios {
  with_desk(() => {
    first_session(["caller ann --minutes 90", "interpreter bob", "interpreter dan --ask"])
    (ann, dan) = (arrive("follow ann"), arrive("follow dan"))
    eve = arrive("interpreter eve -l asl --ask")
    accepted(["relieve bob", "confirm dan 2"])
    (signal, delay) = each((SignalKind.kill, 1s), (SignalKind.stop, 30s))
    eve.signal(signal)
    scenarios.wait(delay)
    expect told(dan) == "session 1, offer 2, offer_closed 2" and told(ann) == "session 1"
    expect meet("confirm eve 2").exit_code == 4
  })
}

test "a frozen follower holds nobody up, and then prints all that it missed" with scenarios {
  with_desk(() => {
    long_session()
    (ann, bob) = (arrive("follow ann"), arrive("follow bob"))
    for process in [ann, bob] { process.signal(:stop) }
    arrive("follow dan").signal(:kill)
    accepted(["relieve dan", "relieve bob"])
    eve = arrive("interpreter eve -l asl")
    expect_session([eve], "ann", "bob eve")
    fay = arrive("interpreter fay -l asl")
    expect_session([fay], "ann", "fay eve")
    expect fay.stdout().contains(`"replaces":2}`)
    accepted(["end 3"])

    // Their next appointment is no concern of these followers.
    expect_session(rush(["caller ann", "interpreter bob"]), "ann", "bob")
    for process in [ann, bob] { process.signal(:cont) }
    expect_over(ann, 3, "ended")
    expect told(ann) == "session 1, session 2, session 3, session_over 3"
    expect ann.stdout().contains(eve.stdout() + fay.stdout())
    expect_over(bob, 2, "relieved")
    expect told(bob) == "session 1, session 2, session_over 2"

    accepted(["relieve bob"])
    expect scenarios.read_file("desk/board.json")?.contains(`"followers":{},"finished":[]`) == true
  })
}

test "a follower that was frozen closes its offer before it prints later records" with scenarios {
  with_desk(() => {
    first_session(["caller ann --ask", "interpreter bob"])
    for who in ["eve", "fay"] { _ = arrive("interpreter {who} -l asl") }
    accepted(["relieve bob"])
    ann = arrive("follow ann")
    ann.signal(:stop)
    accepted(["decline ann 2", "confirm ann 3", "cancel ann"])
    ann.signal(:cont)
    expect_over(ann, 3, "canceled")
    expect told(ann) == "session 1, offer 2, offer_closed 2, session 3, session_over 3"
  })
}

test "wherever a follower is frozen as one newcomer dies and the next takes over, nobody is held up"
    with scenarios {
  set_time_limit(120s)
  with_desk(() => {
    first_session(["caller ann", "interpreter bob"])
    ann = arrive("follow ann")
    eve = arrive("interpreter eve -l asl --ask")
    accepted(["relieve bob"])
    eve.signal(:kill)
    at_each_operation(
      () => {
        scenarios.wait(1s)
        expect arrive("interpreter fay -l asl").exit_code() == 0
      },
      () => ann.signal(:stop),
    )

    ann.signal(:cont)
    scenarios.wait(1s)
    expect told(ann) == "session 1, session 3"
  })
}
