// Cancels, signals and deaths, and the places of those who are left.
import unix { SignalKind }
import server/scenarios { CommandResult, start_command }
import ./helpers/commands { accepted, arrive, finish, meet, with_desk }
import ./helpers/faults { at_each_operation }
import ./helpers/printed { expect_session, refusal, told }

test "a canceled waiter exits, and the partner is still first" with scenarios {
  with_desk(() => {
    bob = arrive("interpreter bob -l asl")
    bob.signal(:stop)
    ann = arrive("caller ann -l asl")
    cat = arrive("caller cat -l asl")
    expect meet("cancel Bob") == CommandResult {}
    expect meet("cancel bob") == refusal("bob isn't waiting or in a session")

    // The old process mustn't take the new post of the same name for its own.
    expect_session([ann, arrive("interpreter bob -l asl")], "ann", "bob")
    bob.signal(:cont)
    expect bob.wait_for_exit(1s) == 3 and bob.stdout() == ""
    expect cat.exit_code() is none
  })
}

test "when an offer's party cancels, only the partner is told that it has closed" with scenarios {
  with_desk(() => {
    (ann, bob) = (arrive("caller ann -l asl --ask"), arrive("interpreter bob -l asl --ask"))
    accepted(["cancel ann"])
    expect ann.exit_code() == 3 and told(ann) == "offer 1"
    expect told(bob) == "offer 1, offer_closed 1"
    accepted(["cancel bob"])
    expect bob.exit_code() == 3
  })
}

test "a canceled waiter exits with 3, however late it wakes" with scenarios {
  with_desk(() => {
    ann = arrive("caller ann -l asl")
    ann.signal(:stop)
    accepted(["cancel ann"])
    _ = arrive("caller cy -l asl")
    scenarios.wait(each(0s, 1h))
    ann.signal(:cont)
    expect ann.wait_for_exit(1s) == 3 and ann.stderr() == "meet: the wait was canceled\n"
  })
}

test "when a session is canceled, the partner comes back to the same place" with scenarios {
  with_desk(() => {
    ann = arrive("caller ann -l asl")
    cat = arrive("caller cat -l asl")
    expect_session([ann, arrive("interpreter bob -l asl")], "ann", "bob")
    expect meet("cancel bob") == CommandResult {}
    expect_session([arrive("caller ann -l asl"), arrive("interpreter dan -l asl")], "ann", "dan")

    // After a session that ends in the usual way, she goes to the back.
    expect meet("end 2") == CommandResult {}
    expect meet("end 2") == refusal("session 2 isn't in progress")
    _ = arrive("caller ann -l asl")
    expect_session([cat, arrive("interpreter dan -l asl")], "cat", "dan")
  })
}

test "a signal withdraws the post, and the partner goes to the next in line" with scenarios {
  with_desk(() => {
    bob = arrive("interpreter bob -l asl")
    bob.signal(:stop)
    ann = arrive("caller ann -l asl")
    cat = arrive("caller cat -l asl")
    (signal, exit_code) = each((SignalKind.term, 143), (SignalKind.int, 130), (SignalKind.hup, 129))
    ann.signal(signal)
    expect ann.wait_for_exit(1s) == exit_code and ann.stdout() == ""
    bob.signal(:cont)
    expect_session([cat, bob], "cat", "bob")
  })
}

test "a signal to a process whose wait was canceled leaves that person's new post alone"
    with scenarios {
  with_desk(() => {
    first = arrive("interpreter bob -l asl")
    first.signal(:stop)
    expect meet("cancel bob") == CommandResult {}
    second = arrive("interpreter bob -l asl")
    first.signal(:term)
    first.signal(:cont)
    expect first.wait_for_exit(1s) == 143
    expect_session([arrive("caller ann -l asl"), second], "ann", "bob")
  })
}

test "a signal that comes after the last confirmation doesn't lose the record" with scenarios {
  with_desk(() => {
    bob = arrive("interpreter bob -l asl")
    bob.signal(:stop)
    ann = arrive("caller ann -l asl")
    ann.signal(:stop)
    bob.signal(:cont)
    expect bob.wait_for_exit(1s) == 0
    ann.signal(:term)
    ann.signal(:cont)
    expect_session([ann, bob], "ann", "bob")
  })
}

test "wherever a signal lands in the handshake, both have the session or neither does"
    with scenarios {
  with_desk(() => {
    bob = arrive("interpreter bob -l asl")
    ann = start_command("desk caller ann -l asl")
    at_each_operation(() => finish(ann), () => ann.signal(:term))
    if ann.wait_for_exit(1m) == 0 {
      expect_session([ann, bob], "ann", "bob")
    } else {
      expect ann.exit_code() == 143 and ann.stdout() == ""
      expect_session([arrive("caller cat -l asl"), bob], "cat", "bob")
    }
  })
}

test "a dead waiter isn't matched, and its name is free again" with scenarios {
  with_desk(() => {
    first = arrive("caller ann -l asl")
    expect meet("caller ann -l asl") == refusal("ann is already waiting")
    first.signal(:kill)
    bob = arrive("interpreter bob -l asl")
    expect bob.exit_code() is none
    expect_session([arrive("caller ann -l asl"), bob], "ann", "bob")
  })
}

test "when a partner dies during the handshake, the caller is still first" with scenarios {
  with_desk(() => {
    bob = arrive("interpreter bob -l asl")
    dan = arrive("interpreter dan -l asl -x cat")
    bob.signal(:stop)
    ann = arrive("caller ann -l asl")
    cat = arrive("caller cat -l asl")
    expect ann.exit_code() is none
    bob.signal(:kill)
    expect_session([ann, dan], "ann", "dan")
    expect cat.exit_code() is none
  })
}

test "the confirmation of someone who has since died doesn't count" with scenarios {
  with_desk(() => {
    ann = arrive("caller ann -l asl --ask")
    bob = arrive("interpreter bob -l asl")
    ann.signal(:stop)  // So it's the confirmation's own turn that has to notice.
    bob.signal(:kill)
    expect bob.wait_for_exit(1s) is not none
    expect meet("confirm ann 1") == refusal("offer 1 isn't open to ann")
  })
}
