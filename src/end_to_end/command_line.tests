// What's refused before anything is posted.
import server/scenarios { CommandResult, run_command, write_file }
import ./helpers/commands { arrive, meet, with_desk }

test "a wrong command line, a missing folder and a damaged board are reported" with scenarios {
  with_desk(() => {
    for wrong in ["ann", "ann,cat -l asl", "ann -l asl,", "ann -l asl --minutes 0"] {
      expect meet("caller {wrong}").exit_code == 2
    }

    expect run_command("typo caller ann -l asl")
      == CommandResult { exit_code: 1, stderr: "meet: typo/: no such file or folder\n" }
    write_file("desk/board.json", "[")
    damaged = meet("caller ann -l asl")
    expect damaged.exit_code == 1 and damaged.stderr.starts_with("meet: board.json is damaged: ")
  })
}

test "an interpreter has no length, and nobody has less than a second to answer" with scenarios {
  with_desk(() => {
    (post, message) = each(
      ("interpreter bob --minutes 30", "unknown option --minutes"),
      ("interpreter bob --answer-within 500ms", "--answer-within must be at least 1s"),
      ("caller ann --answer-within 500ms", "--answer-within must be at least 1s"),
    )

    expect meet("{post} -l asl")
      == CommandResult { exit_code: 2, stderr: "meet: {message} (see --help)\n" }
    expect meet("status").stdout == "nobody is waiting\n"
  })
}

test "an exclusion that's written as -x=NAME isn't ignored" with scenarios {
  with_desk(() => {
    _ = arrive("interpreter bob -l asl")
    expect meet("caller ann -l asl -x=bob").exit_code == 2
  })
}

test "however an option is joined to its names, they're either refused or posted" with scenarios {
  with_desk(() => {
    (short, long) = each(("-l", "--language"), ("-s", "--specialty"), ("-x", "--exclude"))
    joint = each(" ", "=", " =", "==", "\"= \"")
    option = each("{short}", "{short}{joint}", "{long}{joint}")
    process = arrive("{each("caller", "interpreter")} ann -l asl {option}one,two")
    if process.exit_code() is some(code) {
      expect code == 2 and option.contains("=") and option != "{long}="
    } else {
      expect scenarios.read_file("desk/board.json")?.contains(`"one","two"]`) == true
    }
  })
}

test "a list that's written with a semicolon is refused, and nothing is posted" with scenarios {
  with_desk(() => {
    process = arrive(
      each(
        "caller ann -l asl -x \"dan;eve\"",
        "caller ann -l \"asl；bsl\"",
        "interpreter \"dan؛eve\" -l asl",
      )
    )

    expect process.exit_code() == 2 and meet("status").stdout == "nobody is waiting\n"
  })
}

test "every kind of semicolon is refused wherever a name is typed" with scenarios {
  with_desk(() => {
    for mark in ";\u{37e}\u{61b}\u{1364}\u{204f}\u{2e35}\u{a6f6}\u{fe14}\u{fe54}\u{ff1b}".chars {
      typed = "\"dan{mark}eve\""
      var commands: List<Text> = ["confirm {typed} 1", "decline {typed} 1", "length {typed} 1"]
      for command in ["resume", "cancel", "record", "relieve", "stay", "follow"] {
        commands.push("{command} {typed}")
      }

      for role in ["caller", "interpreter"] {
        commands.push("{role} {typed} -l asl")
        for option in ["-l", "-s", "-x"] { commands.push("{role} ann -l asl {option} bob,{typed}") }
      }

      for command in commands {
        expect (command, arrive(command).exit_code()) == (command, some(2))
      }
    }
  })
}
