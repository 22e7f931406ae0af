// No slow sync counts against an offer.
import json
import server/scenarios { HostProcess, start_command }
import ./helpers/commands { accepted, arrive, finish, meet, with_desk }
import ./helpers/faults { at_each_operation, hold_lock }
import ./helpers/printed { expect_session, told }
import ./helpers/scenes { first_session }

// Posts with 3 seconds to answer, and doesn't wait.
fn post_briskly(person: Str) -> HostProcess {
  start_command("desk {person} -l asl --answer-within 3s")
}

fn arrive_briskly(person: Str) -> HostProcess { arrive("{person} -l asl --answer-within 3s") }

// Makes a sync take 5 seconds if it begins at one moment, and tries each moment of a handshake.
fn slow_one_sync() {
  scenarios.wait(each(0..40) * 2ms)
  scenarios.set_disk_fault(:slow(5s), optional: true)
  scenarios.wait(2ms)
  scenarios.set_disk_fault(:ok)
}

test "a slow sync doesn't give a caller's interpreter to a later caller" with scenarios {
  run_as_written()
  with_desk(() => {
    bob = arrive_briskly("interpreter bob")
    ann = post_briskly("caller ann")
    slow_one_sync()
    scenarios.wait(1.3s)
    cy = post_briskly("caller cy")
    expect cy.wait_for_exit(5s) is none
    expect_session([ann, bob], "ann", "bob")
    expect told(ann) == "session 1"
  })
}

test "someone whose post is slow to save still has time to answer" with scenarios {
  run_as_written()
  with_desk(() => {
    ann = arrive_briskly("caller ann")
    bob = post_briskly("interpreter bob --ask")
    slow_one_sync()
    expect scenarios.becomes_true(6s, () => told(bob) != "")
    scenarios.wait(1s)
    accepted(["confirm bob 1"])
    expect_session([ann, bob], "ann", "bob")
    expect told(bob) == "offer 1, session 1"
  })
}

type Occasion = own_post | other_post | cancel | request | post_for_request | waking

// Brings about an offer that needs only Dan's answer. Returns his process, and doesn't wait.
fn offer_to_dan(occasion: Occasion) -> HostProcess {
  if occasion is :request | :post_for_request {
    first_session(["caller ann --answer-within 3s", "interpreter bob"])
  } else if occasion is :own_post | :cancel {
    _ = arrive_briskly("caller ann")
  }

  if occasion is :post_for_request { accepted(["relieve bob"]) }
  if occasion is :cancel { _ = arrive("interpreter bob -l asl --ask") }
  if occasion is :own_post | :post_for_request { return post_briskly("interpreter dan --ask") }

  dan = arrive_briskly("interpreter dan --ask")
  match occasion {
    :cancel => _ = start_command("desk cancel bob")
    :request => _ = start_command("desk relieve bob")
    :waking => {
      bystander = arrive("caller cat -l bsl")
      dan.signal(:stop)
      _ = post_briskly("caller ann")
      scenarios.wait(100ms)
      bystander.signal(:kill)  // So a turn of Dan's would have something to save.
      dan.signal(:cont)
    }
    else => _ = post_briskly("caller ann")
  }

  dan
}

test "however an offer comes about and whichever sync is slow, only a silent party loses it"
    with scenarios {
  set_time_limit(120s)
  run_as_written()
  with_desk(() => {
    dan = offer_to_dan(each(Occasion.all))
    slow_one_sync()
    expect scenarios.becomes_true(6s, () => told(dan) != "")
    id = json.parse(dan.stdout().lines()[0]).at("id").int()
    if each(true, false) {
      scenarios.wait(2s)
      accepted(["confirm dan {id}"])
      expect told(dan) == "offer {id}, session {id}"
    } else {
      scenarios.wait(9s)
      expect told(dan) == "offer {id}, offer_closed {id}, offer_missed {id}"
    }
  })
}

test "an offer's time runs from the end of its save, even for a party who saw it sooner"
    with scenarios {
  run_as_written()
  with_desk(() => {
    id = each(1, 2)
    if id == 2 {
      first_session(["caller ann --ask --answer-within 3s", "interpreter bob"])
      accepted(["relieve bob"])
    }

    ann = if id == 1 { arrive_briskly("caller ann --ask") } else { arrive("follow ann") }
    scenarios.set_disk_fault(:slow(5s))
    _ = post_briskly("interpreter dan --ask")
    expect scenarios.becomes_true(6s, () => told(ann).ends_with("offer {id}"))
    _ = hold_lock()
    scenarios.set_disk_fault(:ok)

    (delay, exit_code) = each((2.5s, 0), (3.5s, 4))
    scenarios.wait(delay)
    expect meet("status").stdout.contains("didn't answer") == (exit_code == 4)
    expect meet("confirm ann {id}").exit_code == exit_code
  })
}

test "the first offer succeeds, though every sync outlasts the time to answer" with scenarios {
  with_desk(() => {
    parties = [arrive_briskly("caller ann --minutes 90"), arrive_briskly("interpreter bob")]
    scenarios.set_disk_fault(:slow(5s))
    dan = post_briskly("interpreter dan")
    scenarios.wait(1m)
    for party in parties[..] + [dan] { expect told(party) == "session 1" }
  })
}

test "an offer of relief gets its full time once it's saved, however slow that was" with scenarios {
  set_time_limit(120s)
  with_desk(() => {
    first_session(["caller ann", "interpreter bob"])
    eve = arrive("interpreter eve -l asl --ask")
    relieve = start_command("desk relieve bob")
    was_saved = at_each_operation(
      () => finish(relieve),
      () => {
        scenarios.wait(5s)
        scenarios.read_file("desk/board.json")?.contains(`"handover"`) == true
      },
    )

    scenarios.wait(if was_saved { 24s } else { 29s })
    accepted(["confirm eve 2"])
  })
}
