// Answering an offer, or failing to in time.
import server/scenarios { CommandResult }
import ./helpers/commands { accepted, arrive, meet, with_desk }
import ./helpers/faults { ring_every_bell }
import ./helpers/printed { expect_session, last_line, refusal, told }

test "with --ask, the session waits for each person's answer" with scenarios {
  with_desk(() => {
    ann = arrive("caller ann -l asl --minutes 90 --ask -x eve")
    bob = arrive("interpreter bob -l asl")
    dan = arrive("interpreter dan -l asl --ask")
    expect ann.stdout() == dan.stdout()
    expect ann.stdout()
      == `{"type":"offer","id":1,"caller":"ann","interpreters":["bob","dan"],`
        + `"languages":["asl"],"specialties":[],"minutes":90}`
        + "\n"

    expect meet("confirm ann 1") == CommandResult {}
    expect bob.wait_for_exit(5s) is none
    expect meet("confirm dan 1") == CommandResult {}
    expect_session([ann, bob, dan], "ann", "bob dan")
    expect meet("decline dan 1") == refusal("offer 1 isn't open to dan")
  })
}

test "a declined offer isn't made again, and both sides keep their places" with scenarios {
  with_desk(() => {
    ann = arrive("caller ann -l asl --ask")
    cat = arrive("caller cat -l asl -x bob")
    bob = arrive("interpreter bob -l asl --ask")
    expect meet("decline {each("ann", "bob")} 1") == CommandResult {}
    scenarios.wait(1s)
    for party in [ann, bob] {
      expect last_line(party.stdout()) == `{"type":"offer_closed","id":1}`
    }

    // A late yes to the old offer doesn't confirm the new one.
    dan = arrive("interpreter dan -l asl")
    expect meet("confirm ann 1") == refusal("offer 1 isn't open to ann")
    expect meet("confirm ann 2") == CommandResult {}
    expect_session([ann, dan], "ann", "dan")
    expect cat.exit_code() is none
  })
}

test "a caller who posts again after a partner's cancel is offered someone whom she had declined"
    with scenarios {
  with_desk(() => {
    first = arrive("caller ann -l asl --ask")
    _ = arrive("interpreter eve -l asl")
    accepted(["decline ann 1"])
    bob = arrive("interpreter bob -l asl")
    accepted(["confirm ann 2"])
    expect_session([first, bob], "ann", "bob")
    expect told(bob) == "session 2"
    accepted(["cancel bob"])
    again = arrive("caller ann -l asl --ask")
    expect told(again) == "offer 3" and again.stdout().contains(`"interpreters":["eve"]`)
  })
}

test "a frozen interpreter holds up a caller for one offer, and keeps a place" with scenarios {
  with_desk(() => {
    bob = arrive("interpreter bob -l asl")
    dan = arrive("interpreter dan -l asl")
    eve = arrive("interpreter eve -l asl")
    bob.signal(:stop)
    ann = arrive("caller ann -l asl")
    scenarios.move_clock(each(-1h, 1h))
    expect ann.wait_for_exit(28s) is none
    expect ann.wait_for_exit(2s) == 0
    expect_session([ann, dan], "ann", "dan")

    bob.signal(:cont)
    scenarios.wait(1s)
    expect_session([arrive("caller cat -l asl"), bob], "cat", "bob")
    expect eve.exit_code() is none
  })
}

test "a person who doesn't answer in time is passed over until they resume" with scenarios {
  with_desk(() => {
    ann = arrive("caller ann -l asl --ask --answer-within 2m")
    bob = arrive("interpreter bob -l asl --answer-within 5s")
    cat = arrive("caller cat -l asl")
    expect cat.wait_for_exit(115s) is none
    expect cat.wait_for_exit(5s) == 0
    expect_session([cat, bob], "cat", "bob")
    expect last_line(ann.stdout()) == `{"type":"offer_missed","id":1}`
    expect meet("confirm ann 1") == refusal("offer 1 isn't open to ann")

    _ = arrive("caller fay -l asl")
    expect meet("resume ann") == CommandResult {}
    expect meet("resume cat") == refusal("cat isn't waiting")
    dan = arrive("interpreter dan -l asl")
    expect meet("confirm ann 3") == CommandResult {}
    expect_session([ann, dan], "ann", "dan")
  })
}

test "a person who missed an offer while their process was frozen is passed over too"
    with scenarios {
  with_desk(() => {
    ann = arrive("caller ann -l asl --ask")
    bob = arrive("interpreter bob -l asl")
    ann.signal(:stop)
    scenarios.wait(1m)
    ann.signal(:cont)
    scenarios.wait(1s)
    expect last_line(ann.stdout()) == `{"type":"offer_missed","id":1}`
    expect_session([arrive("caller cat -l asl"), bob], "cat", "bob")
  })
}

test "a new offer gets its full time, though the one before it is overdue" with scenarios {
  with_desk(() => {
    ann = arrive("caller ann -l asl --ask")
    _ = arrive("interpreter bob -l asl")
    ann.signal(:stop)
    expect meet("cancel bob") == CommandResult {}
    scenarios.wait(1m)
    dan = arrive("interpreter dan -l asl")
    ann.signal(:cont)
    scenarios.wait(28s)
    expect meet("confirm ann 2") == CommandResult {}
    expect_session([ann, dan], "ann", "dan")
  })
}

test "an offer lapses on time, though its parties were woken for nothing" with scenarios {
  with_desk(() => {
    ann = arrive("caller ann -l asl --ask")
    _ = arrive("interpreter bob -l asl")
    scenarios.wait(20s)
    ring_every_bell()
    scenarios.wait(10s)
    expect last_line(ann.stdout()) == `{"type":"offer_missed","id":1}`
  })
}
