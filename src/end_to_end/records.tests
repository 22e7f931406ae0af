// Every party gets the record, however late it wakes and whatever holds it up.
import server/scenarios { CommandResult, start_command }
import ./helpers/commands { accepted, arrive, finish, meet, with_desk }
import ./helpers/faults { fail_writes, hold_lock }
import ./helpers/printed { expect_session, has_record, last_line, refusal, sessions, told }
import ./helpers/scenes { each_offer_lacking_only_ann }

test "a slow party still receives the record of a session that is over" with scenarios {
  with_desk(() => {
    bob = arrive("interpreter bob -l asl")
    bob.signal(:stop)
    ann = arrive("caller ann -l asl")
    ann.signal(:stop)
    bob.signal(:cont)
    expect bob.wait_for_exit(1s) == 0
    expect meet(each("end 1", "cancel bob")) == CommandResult {}
    ann.signal(:cont)
    expect_session([ann, bob], "ann", "bob")
  })
}

test "a waiter prints the record that it confirmed, however late it wakes" with scenarios {
  with_desk(() => {
    people = ["caller ann --minutes 90", "interpreter bob", "interpreter dan", "interpreter eve"]
    waiters = people.map(person => arrive("{person} -l asl --ask"))
    for process in waiters { process.signal(:stop) }
    _ = arrive("interpreter fay -l asl")
    accepted(["confirm ann 1", "confirm bob 1", "confirm dan 1", "relieve bob", "relieve dan"])
    accepted(["confirm ann 2", "confirm dan 2", "confirm eve 2"])
    accepted(["confirm ann 3", "confirm eve 3", "end 3"][..each(0..=3)])
    for process in waiters { process.signal(:cont) }
    expect_session(waiters[..3], "ann", "bob dan")
    expect_session(waiters[3..], "ann", "eve dan")
    expect told(waiters[0]) == "offer 1, session 1" and told(waiters[3]) == "session 2"
  })
}

test "a party that died after confirming can ask for the record" with scenarios {
  with_desk(() => {
    ann = arrive("caller ann -l asl --ask")
    bob = arrive("interpreter bob -l asl")
    expect meet("record bob") == refusal("bob isn't in a session")
    bob.signal(:stop)
    expect meet("confirm ann 1") == CommandResult {}
    bob.signal(:kill)
    expect ann.wait_for_exit(1s) == 0
    expect meet("record bob") == CommandResult { stdout: last_line(ann.stdout()) + "\n" }
  })
}

test "whatever keeps a party from a turn, it has a record exactly if its session has started"
    with scenarios {
  with_desk(() => {
    (role, other_role) = each(("caller", "interpreter"), ("interpreter", "caller"))
    party = arrive("{role} ann -l asl{each("", " --ask")}")
    partner = arrive("{other_role} bob -l asl --ask")
    bystander = arrive("caller cat -l bsl")
    expect meet("confirm ann 1") == CommandResult {}
    scenarios.wait(1s)
    party.signal(:stop)

    steps = ["confirm bob 1", each("end 1", "cancel bob")]
    steps_taken = each(0..=2)
    for step in steps[..steps_taken] { expect meet(step) == CommandResult {} }
    scenarios.wait(1s)
    bystander.signal(:kill)  // So the next turn has something to save.

    lock = if each(true, false) { some(hold_lock()) } else { none }
    if lock is none { fail_writes(:full_disk) }

    // The signal comes either before the party tries for a turn, or after.
    if each(true, false) {
      party.signal(:cont)
      scenarios.wait(1s)
    }

    party.signal(:term)
    party.signal(:cont)
    finish(party)
    if steps_taken == 0 {
      expect party.exit_code() != 0 and not has_record(party)
    } else {
      expect party.exit_code() == 0 and has_record(party)
      expect last_line(party.stdout()) == last_line(partner.stdout())
    }
  })
}

test "wherever the last confirmation is frozen, all have the record once the session is saved"
    with scenarios {
  set_time_limit(120s)
  run_as_written()
  with_desk(() => {
    (id, parties) = each_offer_lacking_only_ann()
    confirm = start_command("desk confirm ann {id}")
    delay = each(0..=30) * 2ms
    scenarios.wait(delay)
    confirm.signal(:stop)
    scenarios.wait(1s)
    if delay == 60ms { expect confirm.exit_code() == 0 }  // So no moment was left out.

    have_records = parties.map(party => party.exit_code() == 0 and has_record(party))
    has_started = sessions().any(line => line.starts_with("session {id}:"))
    expect have_records == parties.map(_ => has_started)
  })
}
