// Who is matched with whom.
import server/scenarios
import ./helpers/commands { arrive, meet, with_desk }
import ./helpers/printed { expect_session, refusal, told }

test "a caller and an interpreter receive the same record, whoever comes first" with scenarios {
  with_desk(() => {
    var commands = [
      "caller Ann -l ASL,Spanish -s medical -x dan",
      "interpreter bob -l spanish -l asl -s legal,medical",
    ]
    if each(true, false) { commands.reverse() }
    parties = commands.map(command => arrive(command))
    expect_session(parties, "ann", "bob")
    expect parties[0].stdout()
      .ends_with(`"languages":["asl","spanish"],"specialties":["medical"],"minutes":30}` + "\n")
    expect meet("interpreter bob -l asl") == refusal("bob is still in session 1")
  })
}

test "a record has the caller's languages and specialties once each, in the order typed"
    with scenarios {
  with_desk(() => {
    ann = arrive("caller ann -l BSL,asl -l ASL -s Legal,legal")
    expect_session([ann, arrive("interpreter bob -l asl,bsl -s legal")], "ann", "bob")
    expect told(ann) == "session 1"
    expect ann.stdout().contains(`"languages":["bsl","asl"],"specialties":["legal"]`)
  })
}

test "a long appointment waits for two, and a short one behind it goes ahead" with scenarios {
  with_desk(() => {
    ann = arrive("caller ann -l asl --minutes 90")
    bob = arrive("interpreter bob -l asl")
    expect_session([arrive("caller cat -l asl"), bob], "cat", "bob")
    dan = arrive("interpreter dan -l asl")
    expect ann.exit_code() is none
    expect_session([ann, dan, arrive("interpreter eve -l asl")], "ann", "dan eve")
  })
}

test "an interpreter who lacks a language or a specialty is left waiting" with scenarios {
  with_desk(() => {
    bob = arrive("interpreter bob {each("-l asl,bsl -s legal", "-l asl -s legal,medical")}")
    ann = arrive("caller ann -l asl -l bsl -s legal -s medical")
    expect_session([ann, arrive("interpreter dan -l bsl,asl -s medical,legal")], "ann", "dan")
    expect bob.exit_code() is none
  })
}

test "a conflict holds however its name was typed" with scenarios {
  with_desk(() => {
    ann = arrive("caller ann -l asl -x {each("Dan,BOB", "bob\u{200b}")}")
    bob = arrive("interpreter Bob -l asl")
    expect ann.wait_for_exit(1h) is none and bob.exit_code() is none
  })
}

test "a name from another keyboard is the same person" with scenarios {
  with_desk(() => {
    (typed, posted) = each(
      ("O\u{2019}Brien", "O'Brien"),
      ("Mary\u{2011}Jo", "Mary-Jo"),
      ("ｂｏｂ", "bob"),
      ("IŞIK", "Işık"),
    )

    ann = arrive("caller ann -l asl -x {typed}")
    _ = arrive("interpreter \"{posted}\" -l asl")
    expect ann.wait_for_exit(1h) is none
    expect meet("interpreter {typed} -l asl").stderr.ends_with(" is already waiting\n")
  })
}

test "an exclusion ignores accents, though they make two people" with scenarios {
  with_desk(() => {
    ann = arrive("caller ann -l asl -x jose")
    accented = arrive("interpreter José -l asl")
    plain = arrive("interpreter jose -l asl")
    expect [ann, accented, plain].all(process => process.exit_code() is none)
    expect meet("status").stdout.contains("  conflict of interest: josé, jose\n")
    expect_session([arrive("caller cy -l asl"), accented], "cy", "josé")
  })
}

test "an exclusion between two interpreters ignores accents too" with scenarios {
  with_desk(() => {
    ann = arrive("caller ann -l asl --minutes 90")
    bob = arrive("interpreter bob -l asl -x RENÉE")
    _ = arrive("interpreter renee -l asl")
    expect ann.exit_code() is none
    expect_session([ann, bob, arrive("interpreter dan -l asl")], "ann", "bob dan")
  })
}
