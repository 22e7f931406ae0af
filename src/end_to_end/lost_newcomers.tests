// An offer of relief whose newcomer is dead or frozen.
import server/scenarios { CommandResult, start_command }
import ./helpers/commands { accepted, arrive, finish, meet, with_desk }
import ./helpers/faults { at_each_operation }
import ./helpers/printed { expect_session, told }
import ./helpers/scenes { first_session, long_session }

test "a dead newcomer is noticed though nobody follows the session" with scenarios {
  with_desk(() => {
    first_session(["caller ann", "interpreter bob"])
    eve = arrive("interpreter eve -l asl --ask")
    fay = arrive("interpreter fay -l asl --ask")
    accepted(["relieve bob", "stay bob", "relieve bob"])
    expect told(eve) == "offer 2, offer_closed 2, offer 3"
    eve.signal(:kill)
    scenarios.wait(2s)
    expect told(fay) == "offer 4"
    accepted(["end 1"])
    expect told(fay) == "offer 4, offer_closed 4" and fay.exit_code() is none
    expect meet("confirm fay 4").exit_code == 4
  })
}

test "a dead newcomer is noticed by someone who came later, and suits only the other request"
    with scenarios {
  with_desk(() => {
    long_session()
    eve = arrive("interpreter eve -l asl --ask")
    accepted(["relieve bob", "relieve dan"])
    fay = arrive("interpreter fay -l asl -x dan")
    eve.signal(:kill)
    expect_session([fay], "ann", "bob fay")
  })
}

test "a dead newcomer is noticed, wherever the turn that made the offer was held up"
    with scenarios {
  set_time_limit(120s)
  with_desk(() => {
    first_session(["caller ann", "interpreter bob"])
    eve = arrive("interpreter eve -l asl --ask")
    fay = arrive("interpreter fay -l asl")
    relieve = start_command("desk relieve bob")
    at_each_operation(() => finish(relieve), () => scenarios.wait(1s))
    eve.signal(:kill)
    expect fay.wait_for_exit(2s) == 0
  })
}

test "an interpreter who is far back in a crowd still notices a dead newcomer in time"
    with scenarios {
  with_desk(() => {
    long_session()
    ahead = List.filled_by(12, number => arrive("interpreter i{number} -l asl --ask"))
    fay = arrive("interpreter fay -l asl")
    expect meet("relieve bob") == CommandResult {}
    scenarios.wait(each(0..8) * 200ms)
    for process in ahead { process.signal(:kill) }
    expect fay.wait_for_exit(2s) == 0
  })
}

test "each frozen newcomer delays the next by the time to answer, and keeps a place"
    with scenarios {
  with_desk(() => {
    long_session()
    frozen = ["eve", "fay"].map(who => arrive("interpreter {who} -l asl"))
    gus = arrive("interpreter gus -l asl")
    for process in frozen { process.signal(:stop) }
    accepted(["relieve bob"])
    expect gus.wait_for_exit(58s) is none and gus.wait_for_exit(3s) == 0
    expect told(gus) == "session 4"

    for process in frozen { process.signal(:cont) }
    scenarios.wait(1s)
    expect_session([arrive("caller cy -l asl"), frozen[0]], "cy", "eve")
  })
}

test "an offer to a frozen newcomer lapses on time, though no process was there to time it"
    with scenarios {
  with_desk(() => {
    long_session()
    arrive("interpreter eve -l asl").signal(:stop)
    accepted(["relieve bob"])
    (cy, di) = (arrive("caller cy -l asl"), arrive("caller di -l asl"))
    scenarios.move_clock(each(-1h, 1h))
    scenarios.wait(26s)
    expect_session([cy, arrive("interpreter fay -l asl")], "cy", "fay")
    scenarios.wait(1s)
    expect meet("status").stdout.contains("  didn't answer offer 2,")
    expect meet("confirm eve 2").exit_code == 4
    expect_session([arrive("interpreter gus -l asl")], "ann", "gus dan")
    expect di.exit_code() is none
  })
}
