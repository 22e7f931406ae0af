// What happens when the disk is full or failing.
import io
import unix { SignalKind }
import server/scenarios { CommandResult, HostProcess, write_file }
import ./helpers/commands { accepted, arrive, meet, with_desk }
import ./helpers/faults { WriteFailure, at_each_operation, fail_writes }
import ./helpers/printed { expect_session, lengths, told }
import ./helpers/scenes { first_session, long_session }

// Returns Ann and Cy, once Ann's partner has died at a time when she can't save that.
fn bereaved_in_trouble() -> (HostProcess, HostProcess) {
  ann = arrive("caller ann -l asl --ask")
  bob = arrive("interpreter bob -l asl --ask")
  cy = arrive("caller cy -l asl --ask")
  fail_writes(each(WriteFailure.all))
  bob.signal(:kill)
  expect ann.wait_for_exit(3s) is none and ann.stderr().lines().size == 1
  (ann, cy)
}

test "a caller who can't write when her partner dies keeps her place" with scenarios {
  with_desk(() => {
    (ann, cy) = bereaved_in_trouble()
    expect meet("interpreter dan -l asl").exit_code == 1 and meet("cancel cy").exit_code == 1
    fail_writes(none)
    dan = arrive("interpreter dan -l asl")
    scenarios.wait(500ms)
    [_, closed, offer] = ann.stdout().lines() else panic("three lines in {ann.stdout()}")
    expect closed == `{"type":"offer_closed","id":1}`
    expect offer.starts_with(`{"type":"offer","id":2,"caller":"ann","interpreters":["dan"],`)
    expect cy.stdout() + cy.stderr() == ""

    // The next spell of trouble is reported too.
    fail_writes(:full_disk)
    dan.signal(:kill)
    expect ann.wait_for_exit(10s) is none and ann.stderr().lines().size == 2
  })
}

test "a signal ends a waiter that can't write" with scenarios {
  with_desk(() => {
    (ann, cy) = bereaved_in_trouble()
    ann.signal(:term)
    expect ann.wait_for_exit(5s) == 143
    fail_writes(none)
    _ = arrive("interpreter dan -l asl")
    expect cy.stdout().starts_with(`{"type":"offer","id":2,"caller":"cy","interpreters":["dan"],`)
  })
}

test "a waiter that can't write still gives up if its folder is gone or its board is damaged"
    with scenarios {
  with_desk(() => {
    (ann, _) = bereaved_in_trouble()
    ann.signal(:stop)
    fail_writes(none)
    if each(true, false) {
      scenarios.main_host().run_function(() => io.rename("desk", "moved"))
    } else {
      write_file("desk/board.json", "[")
    }

    ann.signal(:cont)
    expect ann.wait_for_exit(2s) == 1
  })
}

// Returns Ann and Bob, who are about to confirm their offer, and Cy, who is next in line.
fn offered_unseen() -> (List<HostProcess>, HostProcess) {
  ann = arrive("caller ann -l asl --answer-within 2s")
  _ = arrive("interpreter dan -l asl --ask")
  parties: List<HostProcess> = [ann, arrive("interpreter bob -l asl --answer-within 2s")]
  for party in parties { party.signal(:stop) }
  expect meet("cancel dan") == CommandResult {}
  (parties, arrive("caller cy -l asl"))
}

fn expect_ann_first(parties: [HostProcess], cy: HostProcess) {
  scenarios.wait(1s)
  expect_session(parties, "ann", "bob")
  expect cy.exit_code() is none and cy.stdout() == ""
  for party in parties { expect party.stderr().lines().size <= 1 }
}

test "wherever writes begin to fail in a handshake, and past its deadline, the caller is still first"
    with scenarios {
  set_time_limit(120s)
  run_as_written()
  with_desk(() => {
    (parties, cy) = offered_unseen()
    failure = each(WriteFailure.all)
    for party in parties { party.signal(:cont) }
    at_each_operation(() => scenarios.wait(1s), () => fail_writes(failure))
    scenarios.wait(3.3s)
    fail_writes(none)
    expect_ann_first(parties, cy)
  })
}

test "a confirmation that couldn't be saved comes before a lapse that couldn't, whoever is quicker"
    with scenarios {
  set_time_limit(120s)
  run_as_written()
  with_desk(() => {
    (parties, cy) = offered_unseen()
    parties[1].signal(:cont)
    scenarios.wait(500ms)
    fail_writes(:full_disk)
    parties[0].signal(:cont)
    scenarios.wait(3.2s)
    expect parties.all(party => party.stderr().lines().size == 1)
    fail_writes(none)

    // Ann's process is held up for a moment, at any time before she has tried again.
    scenarios.wait(each(0..200) * 5ms)
    parties[0].signal(:stop)
    scenarios.wait(20ms)
    parties[0].signal(:cont)
    expect_ann_first(parties, cy)
  })
}

test "whichever one change to the disk fails in a handshake, the caller is still first"
    with scenarios {
  set_time_limit(120s)
  with_desk(() => {
    (parties, cy) = offered_unseen()
    failing = each(0..=60)
    host = scenarios.main_host()
    host.edit_disk(disk => { disk.failing_changes = [failing] })
    for party in parties { party.signal(:cont) }
    scenarios.wait(1s)
    expect_ann_first(parties, cy)

    // So no change was left out.
    if failing == 60 {
      expect not host.edit_disk(disk => disk.failing_changes.is_empty())
    }
  })
}

test "the next interpreter sits out a failure to write that the newcomer is gone" with scenarios {
  with_desk(() => {
    long_session()
    eve = arrive("interpreter eve -l asl --ask")
    fay = arrive("interpreter fay -l asl")
    accepted(["relieve bob"])
    fail_writes(each(WriteFailure.all))
    for command in ["stay bob", "relieve dan"] { expect meet(command).exit_code == 1 }
    eve.signal(each(SignalKind.kill, SignalKind.stop))
    expect fay.wait_for_exit(35s) is none and fay.stderr().lines().size == 1
    fail_writes(none)
    scenarios.wait(1s)
    expect_session([fay], "ann", "fay dan")
  })
}

test "a follower sits out a failure to write, and its lapse comes after an unsaved confirmation"
    with scenarios {
  with_desk(() => {
    long_session()
    ann = arrive("follow ann")
    eve = arrive("interpreter eve -l asl")
    eve.signal(:stop)
    accepted(["relieve bob"])
    fail_writes(each(WriteFailure.all))
    expect meet("follow dan").exit_code == 1
    eve.signal(:cont)
    expect ann.wait_for_exit(35s) is none and ann.stderr().lines().size == 1
    fail_writes(none)
    scenarios.wait(2s)
    expect told(ann) == "session 1, session 2" and told(eve) == "session 2"
  })
}

test "a length that can't be saved changes nothing" with scenarios {
  with_desk(() => {
    first_session(["caller ann", "interpreter bob"])
    (cy, dan) = (arrive("caller cy -l asl"), arrive("interpreter dan -l asl --ask"))
    fail_writes(each(WriteFailure.all))
    for who in ["ann", "cy"] { expect meet("length {who} 45").exit_code == 1 }
    fail_writes(none)
    accepted(["confirm dan 2"])
    expect_session([cy, dan], "cy", "dan")
    expect lengths(cy) == [30] and lengths(arrive("record ann")) == [30]
  })
}
