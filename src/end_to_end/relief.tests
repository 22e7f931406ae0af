// Requests for relief, and who takes over.
import server/scenarios
import ./helpers/commands { accepted, arrive, meet, with_desk }
import ./helpers/printed { expect_over, expect_session, headings, refusal, sessions, told }
import ./helpers/scenes { first_session, long_session }

test "a request for relief outlasts a repeat and a reboot, but not its session" with scenarios {
  with_desk(() => {
    long_session()
    for who in ["ann", "zed"] {
      expect meet("relieve {who}") == refusal("{who} isn't an interpreter in a session")
    }

    expect meet("stay bob") == refusal("bob hasn't asked for relief")
    accepted(["relieve dan", "relieve bob", "relieve dan"])
    scenarios.power_loss()
    expect headings() == ["  dan has waited 0m 3s for relief", "  bob has waited 0m 2s for relief"]
    expect meet("interpreter bob -l asl") == refusal("bob is still in session 1")

    accepted(["stay dan"])
    expect headings() == ["  bob has waited 0m 3s for relief"]
    accepted([each("end 1", "cancel ann", "cancel bob")])
    expect headings() == [] and meet("stay bob").exit_code == 4
  })
}

test "a request for relief has its caller's place, and so does the caller after a cancel"
    with scenarios {
  with_desk(() => {
    cy = arrive("caller cy -l asl -s legal")
    first_session(["caller ann", "interpreter bob"])
    accepted(["relieve bob"])
    expect_session([cy, arrive("interpreter eve -l asl -s legal")], "cy", "eve")
    _ = arrive("caller di -l asl")
    fay = arrive("interpreter fay -l asl")
    expect_session([fay, arrive("record ann")], "ann", "fay")
    ann = arrive("follow ann")
    expect ann.stdout() == fay.stdout()
    expect told(fay) == "session 3" and fay.stdout().ends_with(`"minutes":30,"replaces":1}` + "\n")

    accepted(["cancel fay"])
    expect_over(ann, 3, "canceled")
    expect_session([arrive("caller ann -l asl"), arrive("interpreter gus -l asl")], "ann", "gus")
    expect sessions() == ["session 2: cy with eve", "session 4: ann with gus"]
  })
}

test "whatever drops a request calls off its offer, and the newcomer is still first"
    with scenarios {
  with_desk(() => {
    long_session()
    eve = arrive("interpreter eve -l asl --ask")
    _ = arrive("interpreter fay -l asl")
    accepted(["relieve bob", "relieve dan", "stay dan"])
    expect told(eve) == "offer 2" and eve.stdout().ends_with(`"minutes":90,"replaces":1}` + "\n")
    accepted([each("stay bob", "end 1", "cancel ann", "cancel bob", "cancel dan")])
    expect meet("confirm eve 2") == refusal("offer 2 isn't open to eve")
    _ = arrive("caller cy -l asl")
    expect told(eve) == "offer 2, offer_closed 2, offer 3"
  })
}

test "whoever was declined or relieved isn't offered the appointment again, even after a new post"
    with scenarios {
  with_desk(() => {
    long_session()
    eve = arrive("interpreter eve -l asl --ask")
    fay = arrive("interpreter fay -l asl")
    accepted(["relieve bob"])
    for answer in ["confirm", "decline"] {
      expect meet("{answer} bob 2") == refusal("offer 2 isn't open to bob")
    }

    accepted(["decline {each("ann", "dan")} 2"])
    expect_session([fay], "ann", "fay dan")
    expect told(eve) == "offer 2, offer_closed 2"

    accepted(["cancel eve", "relieve {each("fay", "dan")}"])
    for who in ["eve", "bob"] { expect told(arrive("interpreter {who} -l asl --ask")) == "" }
    expect told(arrive("interpreter gus -l asl")) == "session 4"
  })
}

test "a newcomer who declines or is silent is passed over, and the session isn't paused"
    with scenarios {
  with_desk(() => {
    long_session()
    eve = arrive("interpreter eve -l asl --ask")
    fay = arrive("interpreter fay -l asl")
    accepted(["relieve bob"])
    if each(true, false) {
      accepted(["decline eve 2"])
    } else {
      scenarios.wait(30s)
      expect told(eve) == "offer 2, offer_closed 2, offer_missed 2"
    }

    expect_session([fay], "ann", "fay dan")
  })
}

test "a silent caller and colleague pause every request, until each has resumed" with scenarios {
  with_desk(() => {
    first_session([
      "caller ann --minutes 90 --ask",
      "interpreter bob --answer-within 1h",
      "interpreter dan --ask",
    ])
    eve = arrive("interpreter eve -l asl --ask")
    accepted(["relieve bob", "confirm eve 2"])
    scenarios.wait(29s)
    expect meet("resume bob") == refusal("bob isn't waiting")

    (first, second) = each(("ann", "dan"), ("dan", "ann"))
    accepted(["stay bob", "relieve bob", "relieve dan", "resume {first}"])
    expect told(eve) == "offer 2, offer_closed 2" and sessions() == ["session 1: ann with bob, dan"]
    accepted(["resume {second}"])
    expect told(eve) == "offer 2, offer_closed 2, offer 3"
  })
}
