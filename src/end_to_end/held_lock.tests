// What happens while another process holds the folder's lock.
import io
import json
import random
import server/scenarios { CommandResult, HostProcess, run_command, start_command, write_file }
import /src/status
import ./helpers/commands { accepted, arrive, meet, with_desk }
import ./helpers/faults { hold_lock, ring_every_bell }
import ./helpers/printed {
  expect_over, expect_session, has_record, headings, last_line, lengths, record_of, saved_record,
  sessions, told,
}
import ./helpers/scenes {
  Handshake, each_offer_lacking_only_ann, first_session, lacking_only_ann, long_session,
}

test "those who post while the lock is held are queued in order, and have waited since they posted"
    with scenarios {
  with_desk(() => {
    lock = hold_lock()
    scenarios.wait(500ms)
    callers = [1, 2, 3, 4, 5].map(number => arrive("caller c{number} -l asl"))
    bob = arrive("interpreter bob -l asl")
    scenarios.wait(500ms)
    _ = take lock

    expect_session([callers[0], bob], "c1", "bob")
    expect headings()
      == [2, 3, 4, 5].map(number => "caller c{number} (asl; 30 min) has waited 0m {7 - number}s")
  })
}

test "those who are frozen or killed while they wait for the lock are passed" with scenarios {
  with_desk(() => {
    lock = hold_lock()
    fay = arrive("caller fay -l bsl")
    gus = arrive("caller gus -l bsl")
    parties = [arrive("caller ann -l asl"), arrive("interpreter bob -l asl")]
    fay.signal(:stop)
    gus.signal(:kill)
    scenarios.wait(each(0s, 1.5s))
    _ = take lock

    expect parties[0].wait_for_exit(2s) == 0
    expect_session(parties, "ann", "bob")
    fay.signal(:cont)
    expect_session([fay, arrive("interpreter dan -l bsl")], "fay", "dan")
  })
}

test "someone who has waited long for the lock says so once, and a signal takes them out of line"
    with scenarios {
  run_as_written()
  with_desk(() => {
    lock = hold_lock()
    ann = arrive("caller ann -l asl")
    scenarios.wait(25s)
    expect ann.stderr().lines().size == 1 and ann.stderr().starts_with("waiting for the lock on ")
    ann.signal(:term)
    expect ann.wait_for_exit(1s) == 143
    _ = take lock
    expect start_command("desk end 1").wait_for_exit(200ms) == 4
  })
}

test "relieve, stay and follow take effect in order, though the lock is held" with scenarios {
  with_desk(() => {
    long_session()
    lock = hold_lock()
    commands = [
      "relieve bob", "relieve dan", "stay bob", "follow dan", "stay bob", "end 1", "follow ann",
    ]
    sent = commands.map(command => arrive(command))
    _ = take lock
    expect sent.map(process => process.wait_for_exit(2s) else -1) == [0, 0, 0, 0, 4, 0, 4]
    expect told(sent[3]) == "session 1, session_over 1"
  })
}

test "new lengths take effect in order, though the lock is held" with scenarios {
  with_desk(() => {
    first_session(["caller ann", "interpreter bob"])
    lock = hold_lock()
    commands = [
      "length ann 40", "record ann", "length ann 50", "length ann 45", "record bob", "end 1",
      "length ann 55",
    ]
    sent = commands.map(command => arrive(command))
    _ = take lock
    expect sent.map(process => process.wait_for_exit(2s) else -1) == [0, 0, 0, 0, 0, 0, 4]
    expect sent.flat_map(process => lengths(process)) == [40, 45]
  })
}

// Returns a post or a command. Only commands answer offers, and a post gives an hour to answer.
fn any_command(edit rng: random.Rng) -> Text {
  people = ["ann", "bob", "cat", "dan"]
  who = people[rng.below(people.size)]
  id = 1 + rng.below(2)
  match rng.below(12) {
    0 | 1 => "caller {who} -l asl --ask --answer-within 1h"
    2 | 3 => "interpreter {who} -l asl --ask --answer-within 1h"
    4 | 5 | 6 => "confirm {people[rng.below(2)]} {id}"
    7 => "decline {who} {id}"
    8 => "resume {who}"
    9 => "cancel {who}"
    10 => "record {who}"
    else => "end {id}"
  }
}

fn without_waits(report: Str) -> Text {
  report.lines().map(line => line.cut_text(" has waited ").0).join("\n")
}

test "whatever is sent a second apart has the same effect in a busy folder as in an idle one"
    with scenarios {
  set_time_limit(120s)
  run_as_written()
  with_desk(() => {
    write_file("idle/.keep", "")
    var rng = random.new(each(0..40)), pairs = List<(HostProcess, HostProcess)>()

    // Offer 1 lapses in a gap between two of the commands, with a second to spare on each side.
    gap = rng.below(8)
    var lock: io.Lock? = none
    for at in -2..8 {
      if at == 0 { lock = hold_lock() }
      if at == gap { scenarios.wait(1s) }
      command = match at {
        -2 => "caller ann -l asl --ask --answer-within {gap + 1}s"
        -1 => "interpreter bob -l asl --ask --answer-within 1s"
        else => any_command(edit rng)
      }

      pairs.push((start_command("idle {command}"), start_command("desk {command}")))
      scenarios.wait(500ms)
      scenarios.move_clock((rng.below(3) - 1) * 1h)
      scenarios.wait(500ms)
    }

    lock = none
    scenarios.wait(1s)

    // If Ann and Bob get a second offer, it opens later in the busy folder, and so lapses later.
    if pairs[..2].any(((idle, _)) => idle.stdout().contains(`"offer_missed","id":2`)) { return }
    for (idle, busy) in pairs {
      expect (busy.words(), busy.exit_code(), busy.stderr())
        == (busy.words(), idle.exit_code(), idle.stderr())
    }

    expect without_waits(meet("status").stdout) == without_waits(run_command("idle status").stdout)
  })
}

test "an answer counts if it was sent in time, though the lock is held past the deadline"
    with scenarios {
  with_desk(() => {
    ann = arrive("caller ann -l asl --answer-within 3s")
    bob = start_command("desk interpreter bob -l asl --ask --answer-within 3s")
    scenarios.wait(500ms)
    lock = hold_lock()
    is_in_time = each(true, false)
    scenarios.wait(if is_in_time { 1s } else { 4s })
    confirm = start_command("desk confirm bob 1")
    scenarios.wait((if is_in_time { 4.5s } else { 1.5s }) + each(0..8) * 8ms)
    _ = take lock

    if is_in_time {
      expect confirm.wait_for_exit(1s) == 0
      expect_session([ann, bob], "ann", "bob")
    } else {
      expect confirm.wait_for_exit(1s) == 4 and bob.wait_for_exit(1s) is none
      expect last_line(bob.stdout()) == `{"type":"offer_missed","id":1}`
    }
  })
}

test "an answer for a frozen newcomer counts if it was sent in time, though the lock is held"
    with scenarios {
  with_desk(() => {
    long_session()
    arrive("interpreter eve -l asl --ask").signal(:stop)
    _ = arrive("interpreter fay -l asl")
    accepted(["relieve bob"])
    scenarios.wait(27s)
    lock = hold_lock()
    (delay, exit_code, outcome) = each((1s, 0, "2: ann with eve"), (3s, 4, "3: ann with fay"))
    scenarios.wait(delay)
    confirm = start_command("desk confirm eve 2")
    scenarios.wait(3s)
    _ = take lock
    scenarios.wait(2s)
    expect confirm.exit_code() == exit_code and sessions() == ["session {outcome}, dan"]
  })
}

test "a person is shown their offer in time to answer, though the lock is held" with scenarios {
  with_desk(() => {
    ann = arrive("caller ann -l asl --ask --answer-within 5s")
    ann.signal(:stop)  // So the lock is taken before she can look.
    bob = arrive("interpreter bob -l asl --answer-within 5s")
    lock = hold_lock()
    ann.signal(:cont)
    scenarios.wait(1s)
    expect ann.stdout().starts_with(`{"type":"offer","id":1,`)
    _ = arrive("confirm ann 1")
    scenarios.wait(6s)
    _ = take lock
    expect_session([ann, bob], "ann", "bob")
  })
}

test "a lapse keeps its place in line, though its party was already waiting for an earlier turn"
    with scenarios {
  with_desk(() => {
    ann = arrive("caller ann -l asl --answer-within 3s")
    ann.signal(:stop)
    bob = arrive("interpreter bob -l asl --ask --answer-within 3s")
    bob.signal(:stop)  // So only Ann can time the offer.
    lock = hold_lock()
    ann.signal(:cont)
    scenarios.wait(4.5s)
    confirm = arrive("confirm bob 1")
    scenarios.wait(3s + each(0..8) * 25ms)
    _ = take lock
    expect confirm.wait_for_exit(1s) == 4
    expect_session([ann, arrive("interpreter dan -l asl")], "ann", "dan")
  })
}

test "the supervisor is told when a process sits on the folder's lock" with scenarios {
  with_desk(() => {
    _lock = hold_lock()
    expect meet("status") == CommandResult { stdout: status.lock_warning + "nobody is waiting\n" }
  })
}

test "the supervisor isn't told that matching has stopped when the folder is only busy"
    with scenarios {
  with_desk(() => {
    expect_session([arrive("caller ann -l asl"), arrive("interpreter bob -l asl")], "ann", "bob")
    matched = scenarios.read_file("desk/board.json") else panic("a session is saved")
    scenarios.remove_file("desk/board.json")

    // In a rush, one turn follows another so closely that the lock is never seen free.
    _lock = hold_lock()
    supervisor = arrive("status")
    write_file("desk/board.json", matched)
    expect supervisor.wait_for_exit(5s) == 0
    expect supervisor.stdout() == "nobody is waiting\nsession 1: ann with bob\n"
  })
}

test "a party to a first match prints its record, though the lock is held" with scenarios {
  with_desk(() => {
    (ann, bob) = (arrive("caller ann -l asl --ask"), arrive("interpreter bob -l asl"))
    bob.signal(:stop)
    accepted(["confirm ann 1"])
    _lock = hold_lock()
    bob.signal(:cont)
    expect_session([ann, bob], "ann", "bob")
  })
}

test "a newcomer is told to come when the leaver is told to go, though the lock is held"
    with scenarios {
  with_desk(() => {
    Handshake { eve, third: bob, .. } = lacking_only_ann(:relief)
    eve.signal(:stop)
    expect meet("confirm ann 2") == CommandResult {}
    _lock = hold_lock()
    eve.signal(:cont)
    expect_session([eve], "ann", "eve")
    expect told(eve) == "session 2" and eve.stdout().contains(`"replaces":1`)
    expect_over(bob, 1, "relieved")
  })
}

test "a signal doesn't lose the record, though the folder's lock can't be had" with scenarios {
  with_desk(() => {
    ann = arrive("caller ann -l asl --ask")
    bob = arrive("interpreter bob -l asl")
    bob.signal(:stop)
    expect meet("confirm ann 1") == CommandResult {}
    expect ann.wait_for_exit(1s) == 0

    _lock = hold_lock()
    bob.signal(:term)
    bob.signal(:cont)
    scenarios.wait(5s)
    expect_session([ann, bob], "ann", "bob")
  })
}

test "whatever a party is in line for, it leaves with its record when its session starts"
    with scenarios {
  with_desk(() => {
    (id, parties) = each_offer_lacking_only_ann()
    lock = hold_lock()
    confirm = arrive("confirm ann {id}")
    if each(false, true) { ring_every_bell() }
    if each(false, true) { parties[0].signal(:term) }
    scenarios.wait(500ms)

    for party in parties { party.signal(:stop) }  // So only the confirmation gets a turn.
    _ = take lock
    expect confirm.wait_for_exit(1s) == 0
    _lock = hold_lock()
    for party in parties { party.signal(:cont) }
    for party in parties { expect party.wait_for_exit(1s) == 0 and has_record(party) }
    expect record_of(parties)?.contains("\"id\":{id},") == true
  })
}

test "a new follower shows an offer in time to answer it, though the lock is held" with scenarios {
  with_desk(() => {
    first_session(["caller ann --ask --answer-within 5s", "interpreter bob --answer-within 5s"])
    eve = arrive("interpreter eve -l asl --answer-within 5s")
    accepted(["relieve bob"])
    lock = hold_lock()
    ann = arrive("follow ann")
    expect told(ann) == "session 1, offer 2"

    scenarios.wait(1.5s)
    confirm = start_command("desk confirm ann 2")
    scenarios.wait(4.5s)
    _ = take lock
    expect confirm.wait_for_exit(1s) == 0
    expect_session([eve], "ann", "eve")
    accepted(["end 2"])
    expect_over(ann, 2, "ended")
    expect told(ann) == "session 1, offer 2, session 2, session_over 2"
    expect ann.stdout().contains(eve.stdout())
  })
}

test "a new follower prints the old length, while a new one waits for the lock" with scenarios {
  with_desk(() => {
    first_session(["caller ann", "interpreter bob"])
    lock = hold_lock()
    (correction, ann) = (arrive("length ann 50"), arrive("follow ann"))
    expect told(ann) == "session 1" and lengths(ann) == [30]
    _ = take lock
    expect correction.wait_for_exit(1s) == 0 and lengths(arrive("record ann")) == [50]
    accepted(["end 1"])
    expect_over(ann, 1, "ended")
    expect told(ann) == "session 1, session_over 1"
  })
}

test "whatever is done while a follower is in line, it prints what one that had its turn does"
    with scenarios {
  set_time_limit(120s)
  run_as_written()
  with_desk(() => {
    first_session(["caller ann --minutes 90 --ask", "interpreter bob", "interpreter dan"])
    free = ["eve", "fay", "gus", "hal"].map(who => arrive("interpreter {who} -l asl"))
    settled = arrive("follow ann")
    lock = hold_lock()
    late = arrive("follow ann")
    _ = take lock

    // It's frozen whenever the lock is free, so it never gets its turn.
    var rng = random.new(each(0..20))
    for _ in 0..8 {
      late.signal(:stop)
      latest = json.parse(last_line(settled.stdout()))
      id = latest.at("id").int()
      team = json.parse(saved_record(["ann"])).at("interpreters").decode<List<Text>>()
      match if latest.at("type").text() == "offer" { rng.below(4) } else { -1 } {
        0 | 1 => accepted(["confirm ann {id}"])
        2 => accepted(["decline ann {id}"])
        3 => free[id - 2].signal(:kill)
        else => accepted(["relieve {team[rng.below(2)]}"])
      }

      scenarios.wait(3s)
      held = hold_lock()
      late.signal(:cont)
      scenarios.wait(2s)
      expect late.stdout() == settled.stdout()
      _ = take held
    }

    accepted(["cancel ann"])
    expect late.exit_code() == 0 and late.stdout() == settled.stdout()
  })
}

test "a follower that's passed in line catches up, but never with another appointment"
    with scenarios {
  with_desk(() => {
    first_session(["caller ann --minutes 90 --ask", "interpreter bob", "interpreter dan"])
    eve = arrive("interpreter eve -l asl")
    _ = arrive("interpreter fay -l asl")
    accepted(["relieve bob", "relieve dan"])
    lock = hold_lock()
    ann = arrive("follow ann")
    ann.signal(:stop)
    _ = take lock

    // Session 2 is forgotten once Eve has its record.
    is_remembered = each(true, false)
    if is_remembered { eve.signal(:stop) }
    accepted(["confirm ann 2", "confirm ann 3", "length ann 100"])
    steps = ["end 3", "caller ann -l asl", "interpreter bob -l asl"][..each(0, 1, 3)]
    for step in steps { _ = arrive(step) }
    ann.signal(:cont)

    if steps.is_empty() {
      expect ann.wait_for_exit(2s) is none
      expect told(ann)
        == "session 1, offer 2, {if is_remembered { "session 2, " } else { "" }}session 3"
    } else {
      expect ann.wait_for_exit(2s) == 4 and told(ann) == "session 1, offer 2"
    }
  })
}
