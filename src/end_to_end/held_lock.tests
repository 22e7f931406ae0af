// What happens while another process holds the folder's lock.
import io
import random
import server/scenarios { HostProcess, run_command, start_command, write_file }
import ./helpers/commands { accepted, arrive, meet, with_desk }
import ./helpers/faults { hold_lock }
import ./helpers/printed { expect_session, headings, last_line, lengths, sessions, told }
import ./helpers/scenes { first_session, long_session }

test "those who post while the lock is held are queued in order, and have waited since they posted"
    with scenarios {
  with_desk(() => {
    lock = hold_lock()
    scenarios.wait(500ms)
    callers = [1, 2, 3, 4, 5].map(number => arrive("caller c{number} -l asl"))
    bob = arrive("interpreter bob -l asl")
    scenarios.wait(500ms)
    _ = take lock

    expect_session([callers[0], bob], "c1", "bob")
    expect headings()
      == [2, 3, 4, 5].map(number => "caller c{number} (asl; 30 min) has waited 0m {7 - number}s")
  })
}

test "those who are frozen or killed while they wait for the lock are passed" with scenarios {
  with_desk(() => {
    lock = hold_lock()
    fay = arrive("caller fay -l bsl")
    gus = arrive("caller gus -l bsl")
    parties = [arrive("caller ann -l asl"), arrive("interpreter bob -l asl")]
    fay.signal(:stop)
    gus.signal(:kill)
    scenarios.wait(each(0s, 1.5s))
    _ = take lock

    expect parties[0].wait_for_exit(2s) == 0
    expect_session(parties, "ann", "bob")
    fay.signal(:cont)
    expect_session([fay, arrive("interpreter dan -l bsl")], "fay", "dan")
  })
}

test "someone who has waited long for the lock says so once, and a signal takes them out of line"
    with scenarios {
  run_as_written()
  with_desk(() => {
    lock = hold_lock()
    ann = arrive("caller ann -l asl")
    scenarios.wait(25s)
    expect ann.stderr().lines().size == 1 and ann.stderr().starts_with("waiting for the lock on ")
    ann.signal(:term)
    expect ann.wait_for_exit(1s) == 143
    _ = take lock
    expect start_command("desk end 1").wait_for_exit(200ms) == 4
  })
}

test "relieve, stay and follow take effect in order, though the lock is held" with scenarios {
  with_desk(() => {
    long_session()
    lock = hold_lock()
    commands = [
      "relieve bob", "relieve dan", "stay bob", "follow dan", "stay bob", "end 1", "follow ann",
    ]
    sent = commands.map(command => arrive(command))
    _ = take lock
    expect sent.map(process => process.wait_for_exit(2s) else -1) == [0, 0, 0, 0, 4, 0, 4]
    expect told(sent[3]) == "session 1, session_over 1"
  })
}

test "new lengths take effect in order, though the lock is held" with scenarios {
  with_desk(() => {
    first_session(["caller ann", "interpreter bob"])
    lock = hold_lock()
    commands = [
      "length ann 40", "record ann", "length ann 50", "length ann 45", "record bob", "end 1",
      "length ann 55",
    ]
    sent = commands.map(command => arrive(command))
    _ = take lock
    expect sent.map(process => process.wait_for_exit(2s) else -1) == [0, 0, 0, 0, 0, 0, 4]
    expect sent.flat_map(process => lengths(process)) == [40, 45]
  })
}

// Returns a post or a command. Only commands answer offers, and a post gives an hour to answer.
fn any_command(edit rng: random.Rng) -> Text {
  people = ["ann", "bob", "cat", "dan"]
  who = people[rng.below(people.size)]
  id = 1 + rng.below(2)
  match rng.below(12) {
    0 | 1 => "caller {who} -l asl --ask --answer-within 1h"
    2 | 3 => "interpreter {who} -l asl --ask --answer-within 1h"
    4 | 5 | 6 => "confirm {people[rng.below(2)]} {id}"
    7 => "decline {who} {id}"
    8 => "resume {who}"
    9 => "cancel {who}"
    10 => "record {who}"
    else => "end {id}"
  }
}

fn without_waits(report: Str) -> Text {
  report.lines().map(line => line.cut_text(" has waited ").0).join("\n")
}

test "whatever is sent a second apart has the same effect in a busy folder as in an idle one"
    with scenarios {
  set_time_limit(120s)
  run_as_written()
  with_desk(() => {
    write_file("idle/.keep", "")
    var rng = random.new(each(0..40)), pairs = List<(HostProcess, HostProcess)>()

    // Offer 1 lapses in a gap between two of the commands, with a second to spare on each side.
    gap = rng.below(8)
    var lock: io.Lock? = none
    for at in -2..8 {
      if at == 0 { lock = hold_lock() }
      if at == gap { scenarios.wait(1s) }
      command = match at {
        -2 => "caller ann -l asl --ask --answer-within {gap + 1}s"
        -1 => "interpreter bob -l asl --ask --answer-within 1s"
        else => any_command(edit rng)
      }

      pairs.push((start_command("idle {command}"), start_command("desk {command}")))
      scenarios.wait(500ms)
      scenarios.move_clock((rng.below(3) - 1) * 1h)
      scenarios.wait(500ms)
    }

    lock = none
    scenarios.wait(1s)

    // If Ann and Bob get a second offer, it opens later in the busy folder, and so lapses later.
    if pairs[..2].any(((idle, _)) => idle.stdout().contains(`"offer_missed","id":2`)) { return }
    for (idle, busy) in pairs {
      expect (busy.words(), busy.exit_code(), busy.stderr())
        == (busy.words(), idle.exit_code(), idle.stderr())
    }

    expect without_waits(meet("status").stdout) == without_waits(run_command("idle status").stdout)
  })
}

test "an answer counts if it was sent in time, though the lock is held past the deadline"
    with scenarios {
  with_desk(() => {
    ann = arrive("caller ann -l asl --answer-within 3s")
    bob = start_command("desk interpreter bob -l asl --ask --answer-within 3s")
    scenarios.wait(500ms)
    lock = hold_lock()
    is_in_time = each(true, false)
    scenarios.wait(if is_in_time { 1s } else { 4s })
    confirm = start_command("desk confirm bob 1")
    scenarios.wait((if is_in_time { 4.5s } else { 1.5s }) + each(0..8) * 8ms)
    _ = take lock

    if is_in_time {
      expect confirm.wait_for_exit(1s) == 0
      expect_session([ann, bob], "ann", "bob")
    } else {
      expect confirm.wait_for_exit(1s) == 4 and bob.wait_for_exit(1s) is none
      expect last_line(bob.stdout()) == `{"type":"offer_missed","id":1}`
    }
  })
}

test "an answer for a frozen newcomer counts if it was sent in time, though the lock is held"
    with scenarios {
  with_desk(() => {
    long_session()
    arrive("interpreter eve -l asl --ask").signal(:stop)
    _ = arrive("interpreter fay -l asl")
    accepted(["relieve bob"])
    scenarios.wait(27s)
    lock = hold_lock()
    (delay, exit_code, outcome) = each((1s, 0, "2: ann with eve"), (3s, 4, "3: ann with fay"))
    scenarios.wait(delay)
    confirm = start_command("desk confirm eve 2")
    scenarios.wait(3s)
    _ = take lock
    scenarios.wait(2s)
    expect confirm.exit_code() == exit_code and sessions() == ["session {outcome}, dan"]
  })
}

test "a person is shown their offer in time to answer, though the lock is held" with scenarios {
  with_desk(() => {
    ann = arrive("caller ann -l asl --ask --answer-within 5s")
    ann.signal(:stop)  // So the lock is taken before she can look.
    bob = arrive("interpreter bob -l asl --answer-within 5s")
    lock = hold_lock()
    ann.signal(:cont)
    scenarios.wait(1s)
    expect ann.stdout().starts_with(`{"type":"offer","id":1,`)
    _ = arrive("confirm ann 1")
    scenarios.wait(6s)
    _ = take lock
    expect_session([ann, bob], "ann", "bob")
  })
}

test "a lapse keeps its place in line, though its party was already waiting for an earlier turn"
    with scenarios {
  with_desk(() => {
    ann = arrive("caller ann -l asl --answer-within 3s")
    ann.signal(:stop)
    bob = arrive("interpreter bob -l asl --ask --answer-within 3s")
    bob.signal(:stop)  // So only Ann can time the offer.
    lock = hold_lock()
    ann.signal(:cont)
    scenarios.wait(4.5s)
    confirm = arrive("confirm bob 1")
    scenarios.wait(3s + each(0..8) * 25ms)
    _ = take lock
    expect confirm.wait_for_exit(1s) == 4
    expect_session([ann, arrive("interpreter dan -l asl")], "ann", "dan")
  })
}
