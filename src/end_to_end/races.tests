// Commands and arrivals that come at the same time.
import server/scenarios { CommandResult, HostProcess, start_command }
import ./helpers/commands { arrive, finish, meet, rush, with_desk }
import ./helpers/faults { at_each_operation, race }
import ./helpers/printed {
  expect_over, expect_session, has_record, headings, last_line, lengths, refusal, saved_record,
  sessions, told,
}
import ./helpers/scenes { Handshake, lacking_only_ann, long_session }

test "wherever an interpreter's cancel meets the last confirmation, the caller is still first"
    with scenarios {
  set_time_limit(120s)
  with_desk(() => {
    Handshake { ann, eve, third: cat, .. } = lacking_only_ann(:short)
    (confirm_code, cancel_code) = race("confirm ann 1", "cancel eve")
    expect cancel_code == 0 and meet("record ann") == refusal("ann isn't in a session")
    waiting = if confirm_code == 0 {
      expect_session([ann, eve], "ann", "eve")
      arrive("caller ann -l asl --ask")
    } else {
      expect confirm_code == 4 and eve.exit_code() == 3 and eve.stdout() == ""
      expect last_line(ann.stdout()) == `{"type":"offer_closed","id":1}`
      ann
    }

    dan = arrive("interpreter dan -l asl")
    expect meet("confirm ann 2") == CommandResult {}
    expect_session([waiting, dan], "ann", "dan")
    expect cat.exit_code() is none
  })
}

test "wherever a caller's cancel meets the last confirmation, the interpreter goes to the next"
    with scenarios {
  set_time_limit(120s)
  with_desk(() => {
    Handshake { ann, eve, third: cat, .. } = lacking_only_ann(:short)
    (confirm_code, cancel_code) = race("confirm ann 1", "cancel ann")
    expect cancel_code == 0 and meet("cancel ann") == refusal("ann isn't waiting or in a session")
    if confirm_code == 0 {
      expect_session([ann, eve], "ann", "eve")
      expect meet("status").stdout.contains("place kept for eve,")
      expect_session([cat, arrive("interpreter eve -l asl")], "cat", "eve")
    } else {
      expect confirm_code == 4 and ann.exit_code() == 3 and not has_record(ann)
      expect_session([cat, eve], "cat", "eve")
    }
  })
}

test "wherever a decline meets the last confirmation, exactly one of them counts" with scenarios {
  set_time_limit(120s)
  with_desk(() => {
    Handshake { ann, eve, third: cat, .. } = lacking_only_ann(:short)
    (confirm_code, decline_code) = race("confirm ann 1", "decline eve 1")
    if confirm_code == 0 {
      expect decline_code == 4 and cat.exit_code() is none
      expect_session([ann, eve], "ann", "eve")
    } else {
      expect confirm_code == 4 and decline_code == 0
      expect ann.exit_code() is none and last_line(ann.stdout()) == `{"type":"offer_closed","id":1}`
      expect_session([cat, eve], "cat", "eve")
    }
  })
}

fn until_closed(party: HostProcess) {
  while party.exit_code() is none and not party.stdout().contains("offer_closed") {
    scenarios.wait(2ms)
  }
}

test "wherever a lapse meets the last confirmation, both have the session or neither does"
    with scenarios {
  set_time_limit(120s)
  with_desk(() => {
    Handshake { ann, eve, third: cat, .. } = lacking_only_ann(:short)
    confirm = if each(true, false) {
      // The confirmation is held up until the time is over.
      started = start_command("desk confirm ann 1")
      at_each_operation(() => finish(started), () => scenarios.wait(11s))
      started
    } else {
      // It comes while the parties are finding that the time is over.
      scenarios.wait(8.9s)
      at_each_operation(() => until_closed(ann), () => arrive("confirm ann 1"))
    }

    if confirm.wait_for_exit(1m) == 0 {
      expect_session([ann, eve], "ann", "eve")
      expect cat.wait_for_exit(1s) is none and not ann.stdout().contains("offer_missed")
    } else {
      expect confirm.exit_code() == 4
      expect_session([cat, eve], "cat", "eve")
      expect ann.exit_code() is none and last_line(ann.stdout()) == `{"type":"offer_missed","id":1}`
    }
  })
}

test "wherever a long length meets the last confirmation, exactly one of them counts"
    with scenarios {
  set_time_limit(120s)
  with_desk(() => {
    Handshake { ann, eve, third: cat, .. } = lacking_only_ann(:short)
    codes = race("confirm ann 1", "length ann 90")
    if codes.0 == 0 {
      expect_session([ann, eve, arrive("record ann")], "ann", "eve")
      expect codes.1 == 4 and lengths(eve) == [30]
    } else {
      expect codes == (some(4), some(0)) and headings()[0].starts_with("caller ann (asl; 90 min)")
      expect_session([cat, eve], "cat", "eve")
    }
  })
}

test "wherever an objection meets a handover, exactly one of them counts" with scenarios {
  set_time_limit(120s)
  with_desk(() => {
    Handshake { ann, eve, third: bob, .. } = lacking_only_ann(:relief)
    codes = race("confirm ann 2", each("stay bob", "end 1"))
    if codes.0 == 0 {
      expect codes.1 == 4 and sessions() == ["session 2: ann with eve"]
      expect told(ann) == "session 1, offer 2, session 2" and ann.stdout().ends_with(eve.stdout())
      expect_over(bob, 1, "relieved")
    } else {
      expect codes == (some(4), some(0)) and eve.exit_code() is none
      expect told(ann).starts_with("session 1, offer 2, offer_closed 2")
      expect not bob.stdout().contains("relieved")
    }
  })
}

test "wherever a new length meets a handover, both count, and all print the same record"
    with scenarios {
  set_time_limit(120s)
  with_desk(() => {
    Handshake { ann, eve, .. } = lacking_only_ann(:relief)
    expect race("confirm ann 2", "length ann 45") == (some(0), some(0))
    expect told(ann) == "session 1, offer 2, session 2" and told(eve) == "session 2"
    expect ann.stdout().ends_with(eve.stdout()) and lengths(arrive("record eve")) == [45]
  })
}

test "in any order, a rush of callers and interpreters is paired off" with scenarios {
  set_time_limit(120s)
  with_desk(() => {
    processes = simulate(only: [], () => {
      started = rush(["caller ann", "caller cat", "interpreter bob", "interpreter dan"])
      for process in started { expect process.wait_for_exit(10m) == 0 }
      started
    })

    records = processes.map(process => process.stdout())
    expect records[0] != records[1] and records[..2].sorted() == records[2..].sorted()
  })
}

test "in any order, a rush of requests and arrivals relieves both interpreters" with scenarios {
  set_time_limit(120s)
  with_desk(() => {
    long_session()
    ann = arrive("follow ann")
    simulate(only: [], () => {
      commands = ["relieve bob", "relieve dan", "interpreter eve -l asl", "interpreter fay -l asl"]
      started = commands.map(command => start_command("desk {command}"))
      for process in started { expect process.wait_for_exit(10m) == 0 }
    })

    scenarios.wait(1s)
    expect told(ann) == "session 1, session 2, session 3"
    expect last_line(ann.stdout()) + "\n" == saved_record(["ann", "eve", "fay"])
  })
}
