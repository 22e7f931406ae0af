// The supervisor's report.
import server/scenarios { run_command }
import ./helpers/commands { accepted, arrive, meet, with_desk }
import ./helpers/printed { expect_session, sessions, told }
import ./helpers/scenes { first_session }

test "the supervisor sees who is waiting, and nobody who is dead" with scenarios {
  with_desk(() => {
    ann = arrive("caller ann -l bsl")
    _ = arrive("interpreter bob -l asl")
    expect meet("status").stdout.contains("  language bsl isn't covered: bob\n")
    ann.signal(:kill)
    scenarios.wait(1s)
    expect not meet("status").stdout.contains("ann")
    expect run_command("typo status").exit_code == 1
  })
}

test "the supervisor sees that the interpreters for a long appointment are in conflict"
    with scenarios {
  with_desk(() => {
    ann = arrive("caller ann -l asl --minutes 90")
    bob = arrive("interpreter bob -l asl -x dan")
    _ = arrive("interpreter dan -l asl")
    expect meet("status").stdout.starts_with("""
      caller ann (asl; 90 min) has waited 0m 3s
        needs two interpreters with no conflict between them
        free and suitable: bob, dan
        in conflict with each other: bob, dan
      interpreter bob
      """)
    expect_session([ann, bob, arrive("interpreter eve -l asl")], "ann", "bob eve")
    expect told(ann) == "session 1"
  })
}

test "the supervisor sees why a request for relief isn't served" with scenarios {
  with_desk(() => {
    first_session([
      "caller ann -s medical --minutes 90 -x jose",
      "interpreter bob -s medical -x gus",
      "interpreter dan -s medical -x eve",
    ])

    accepted(["relieve bob"])
    for person in ["José -s medical", "eve -s medical", "fay"] {
      expect arrive("interpreter {person} -l asl").exit_code() is none
    }

    expect meet("status").stdout.ends_with("""
      session 1: ann with bob, dan
        bob has waited 0m 4s for relief
          needs an interpreter
          conflict of interest: josé, eve
          specialty medical isn't covered: fay

      """)
    _ = arrive("interpreter gus -l asl -s medical")
    expect sessions() == ["session 2: ann with gus, dan"]
  })
}

test "the supervisor sees different conflicts for a long appointment and a request for relief"
    with scenarios {
  with_desk(() => {
    first_session(["caller ann", "interpreter bob"])
    for person in ["dan -x ann,eve", "eve -x ann", "fay -x cy,ann"] {
      _ = arrive("interpreter {person} -l asl")
    }

    accepted(["relieve bob"])
    _ = arrive("caller cy -l asl --minutes 90")
    report = meet("status").stdout
    expect report.starts_with("""
      caller cy (asl; 90 min) has waited 0m 1s
        needs two interpreters with no conflict between them
        in a session: bob
        free and suitable: dan, eve
        in conflict with each other: dan, eve
        conflict of interest: fay
      interpreter dan
      """)
    expect report.ends_with("""
        bob has waited 0m 2s for relief
          needs an interpreter
          conflict of interest: dan, eve, fay

      """)
  })
}
