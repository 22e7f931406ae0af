// Boards that earlier versions saved.
import server/scenarios { CommandResult, write_file }
import ./helpers/commands { accepted, arrive, meet, with_desk }
import ./helpers/printed { expect_session, refusal, saved_record, sessions, with_minutes }
import ./helpers/scenes { board_before_relief, first_session }

test "someone whom an earlier version spelled differently is still in their session"
    with scenarios {
  with_desk(() => {
    expect_session([arrive("caller ann -l asl"), arrive("interpreter bob -l asl")], "ann", "bob")
    saved = scenarios.read_file("desk/board.json") else panic("a session is saved")
    write_file("desk/board.json", saved.replace(`"bob"`, "\"bob\u{200b}\""))

    _ = arrive("caller cat -l asl")
    expect meet("interpreter bob\u{200b} -l asl") == refusal("bob is still in session 1")
    expect meet("cancel bob") == CommandResult {}
  })
}

// The version that didn't ignore accents saved this. Ann has excluded jose.
const board_with_accents: [u8] = embed "../golden/board_with_accents.json"

test "sessions that an earlier version saved stand, though they'd be refused today" with scenarios {
  with_desk(() => {
    write_file("desk/board.json", board_with_accents)
    expect meet("status").stdout
      == "nobody is waiting\nsession 1: ann with josé\nsession 2: a;b with bob\n"
    expect meet("record ann").stdout
      == `{"type":"session","id":1,"started":"2027-01-08T00:27:13.556045Z","caller":"ann",`
        + `"interpreters":["josé"],"languages":["asl"],"specialties":[],"minutes":30}`
        + "\n"
    for id in [1, 2] { expect meet("end {id}") == CommandResult {} }
  })
}

test "a session that an earlier version shouldn't have started can be corrected" with scenarios {
  with_desk(() => {
    write_file("desk/board.json", board_with_accents)
    first = saved_record(["ann"])
    accepted(["length ann 60"])
    expect saved_record(["ann", "josé"]) == with_minutes(first, 30, 60)
  })
}

test "a colleague whom an earlier version shouldn't have matched is relieved first" with scenarios {
  with_desk(() => {
    first_session(["caller ann --minutes 90 -x gus", "interpreter josé", "interpreter bob"])
    saved = scenarios.read_file("desk/board.json") else panic("a session is saved")
    write_file("desk/board.json", saved.replace(`"gus"`, `"jose"`))
    accepted(["relieve bob"])
    for who in ["eve", "fay"] { _ = arrive("interpreter {who} -l asl") }
    expect meet("status").stdout.ends_with("and has to be relieved first\n")
    accepted(["relieve josé"])
    expect sessions() == ["session 3: ann with eve, fay"]
  })
}

test "a caller who posted through an earlier version has to confirm a handover" with scenarios {
  with_desk(() => {
    write_file("desk/board.json", board_before_relief)
    for command in ["relieve ann", "relieve zed", "stay bob", "follow zed"] {
      expect meet(command).exit_code == 4
    }

    accepted(["relieve bob", "relieve bob"])
    eve = arrive("interpreter eve -l asl")
    expect meet("status").stdout.contains("  offer 2, ann with eve, isn't confirmed by ann\n")
    expect meet("caller ann -l asl") == refusal("ann is still in session 1")
    accepted(["confirm ann 2"])
    expect_session([eve], "ann", "eve")
    expect meet("status").stdout == "nobody is waiting\nsession 2: ann with eve\n"
  })
}

// The version before `length` saved this, with one handover done and another on offer.
const board_before_length: [u8] = embed "../golden/board_before_length.json"

test "a session that an earlier version handed over can be corrected" with scenarios {
  with_desk(() => {
    write_file("desk/board.json", board_before_length)
    first = saved_record(["ann"])
    accepted(["length ann 45"])
    expect saved_record(["ann", "eve", "dan"]) == with_minutes(first, 90, 45)
  })
}
