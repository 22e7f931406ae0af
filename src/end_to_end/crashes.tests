// Kills, power cuts and disk faults.
import json
import server/scenarios { CommandResult, start_command }
import ./helpers/commands { arrive, finish, meet, rush, with_desk }
import ./helpers/faults { at_each_operation }
import ./helpers/printed {
  expect_session, has_record, headings, record_of, saved_record, sessions, told, with_minutes,
}
import ./helpers/scenes { Handshake, first_session, lacking_only_ann }

test "a record outlasts a power cut, wherever the process that saved it was killed" with scenarios {
  with_desk(() => {
    ann = arrive("caller ann -l asl --ask")
    bob = arrive("interpreter bob -l asl")
    confirm = start_command("desk confirm ann 1")
    at_each_operation(() => finish(confirm), () => confirm.signal(:kill))
    scenarios.wait(1s)
    expect ann.exit_code() == bob.exit_code()
    scenarios.power_loss()
    expect meet("record bob").stdout == bob.stdout()
  })
}

test "a session that a command has reported outlasts a power cut, though no party has its record"
    with scenarios {
  with_desk(() => {
    ann = arrive("caller ann -l asl --ask")
    bob = arrive("interpreter bob -l asl")
    for party in [ann, bob] { party.signal(:stop) }  // So neither of them syncs the folder.
    confirm = start_command("desk confirm ann 1")
    at_each_operation(() => finish(confirm), () => confirm.signal(:kill))
    finish(confirm)

    command = each("status", "confirm ann 1", "caller ann -l asl", "length ann 90")
    told = meet(command)
    scenarios.power_loss()
    is_confirmed = command == "confirm ann 1" and told == CommandResult {}
    is_reported = is_confirmed or (told.stdout + told.stderr).contains("session 1")
    expect (meet("record ann").exit_code == 0) or not is_reported
  })
}

test "a leaver who is told to go stays relieved after a power cut, wherever the turn was killed"
    with scenarios {
  set_time_limit(120s)
  with_desk(() => {
    Handshake { ann, eve, third: bob, .. } = lacking_only_ann(:relief)
    for party in [ann, eve] { party.signal(:stop) }  // So neither of them syncs the folder.
    confirm = start_command("desk confirm ann 2")
    at_each_operation(() => finish(confirm), () => confirm.signal(:kill))
    scenarios.wait(1s)
    scenarios.power_loss()
    is_relieved = bob.stdout().contains("relieved")
    expect sessions()
      == [if is_relieved { "session 2: ann with eve" } else { "session 1: ann with bob" }]
  })
}

test "in a rush, whatever fails, each record that's printed is every party's only one"
    with scenarios {
  set_time_limit(120s)
  with_desk(() => {
    processes = simulate(() => {
      rush(["caller ann --minutes 90", "interpreter bob", "interpreter dan", "caller cat"])
    })

    scenarios.power_loss()
    for process in processes {
      printed = process.stdout()
      if process.exit_code() == 0 { expect not printed.is_empty() }
      if printed.is_empty() { continue }
      record = json.parse(printed)
      var parties = record.at("interpreters").decode<List<Text>>()
      expect parties.size == if record.at("minutes").int() == 90 { 2 } else { 1 }
      parties.push(record.at("caller").text())
      for party in parties {
        expect meet("record {party}") == CommandResult { stdout: printed }
      }
    }

    // Nothing that was left behind gets in the way of the next people.
    expect_session(rush(["caller fay", "interpreter gus"]), "fay", "gus")
  })
}

test "in a rush of answers and cancels, whatever fails, each one that's accepted stands"
    with scenarios {
  set_time_limit(120s)
  with_desk(() => {
    // Offer 1 lacks only Ann's confirmation. Cat would get Bob if it fell through.
    ann = arrive("caller ann -l asl --minutes 90 --ask")
    bob = arrive("interpreter bob -l asl")
    dan = arrive("interpreter dan -l asl --ask")
    cat = arrive("caller cat -l asl -x dan")
    expect meet("confirm dan 1") == CommandResult {}

    objection = each("decline dan 1", "cancel dan")
    is_objection_first = each(false, true)
    (yes, no) = simulate(() => {
      early = if is_objection_first { start_command("desk {objection}") } else { none }
      started = (start_command("desk confirm ann 1"), early else start_command("desk {objection}"))
      scenarios.wait(2s)
      started
    })

    scenarios.power_loss()
    for party in [ann, bob, dan, cat] { expect party.exit_code() != 0 or has_record(party) }
    is_standing = saved_record(["ann", "dan"]) != ""
    report = meet("status").stdout
    was_canceled = report.contains("place kept for ann,")
    expect report.contains("place kept for bob,") == was_canceled

    if objection == "decline dan 1" { expect not was_canceled }
    if no.exit_code() == 0 { expect not is_standing }
    if yes.exit_code() == 0 { expect is_standing or was_canceled }
    if yes.exit_code() == 4 { expect not is_standing and not was_canceled }

    if is_standing {
      saved = saved_record(["ann", "bob", "dan"])
      expect (record_of([ann, bob, dan]) else saved) == saved and not has_record(cat)
    } else if was_canceled {
      expect record_of([ann, bob, dan])?.contains(`"id":1,`) != false and not has_record(cat)
    } else {
      saved = saved_record(["cat", "bob"])
      expect (record_of([cat, bob]) else saved) == saved and record_of([ann, dan]) is none
    }

    // Nothing that was left behind gets in the way of the next people.
    expect_session(rush(["caller fay", "interpreter gus"]), "fay", "gus")
  })
}

test "whatever fails in a handover, the caller has an interpreter, and what anyone was told stands"
    with scenarios {
  set_time_limit(120s)
  with_desk(() => {
    Handshake { ann, eve, third: bob, .. } = lacking_only_ann(:relief)
    confirm = simulate(() => arrive("confirm ann 2"))
    scenarios.power_loss()
    if sessions() == ["session 2: ann with eve"] {
      saved = saved_record(["ann", "eve"])
      for party in [ann, eve] {
        if told(party).contains("session 2") { expect party.stdout().ends_with(saved) }
      }
    } else {
      expect sessions() == ["session 1: ann with bob"] and headings().size == 1
      expect confirm.exit_code() != 0 and told(bob) == "session 1"
      expect not has_record(eve) and not told(ann).contains("session 2")
    }
  })
}

test "whatever fails as a length is corrected, the session goes on, and one that's accepted stands"
    with scenarios {
  set_time_limit(120s)
  with_desk(() => {
    first_session(["caller ann", "interpreter bob"])
    first = saved_record(["ann"])
    tries = simulate(() => [arrive("length ann 45"), arrive("length ann 45")])
    scenarios.power_loss()
    saved = saved_record(["ann", "bob"])
    expect saved == with_minutes(first, 30, 45)
      or (saved == first and tries.all(process => process.exit_code() != 0))
  })
}
