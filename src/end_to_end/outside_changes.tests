// What others do to the folder: removing it, replacing it or keeping their files in it.
import io
import server/scenarios { HostProcess, write_file }
import ./helpers/commands { accepted, arrive, meet, with_desk }
import ./helpers/faults { hold_lock, ring_every_bell }
import ./helpers/printed { expect_session, last_line }
import ./helpers/scenes { board_before_relief, first_session, long_session }

type Loss =
  | folder_moved
  | folder_replaced
  | folder_copied
  | folder_emptied
  | board_removed
  | board_replaced
  | waiters_moved

fn lose(loss: Loss) {
  scenarios.main_host().run_function(() => match loss {
    :folder_replaced => {
      io.rename("desk", "desk.old")
      io.make_folders("desk")
    }
    :folder_moved => io.rename("desk", "desk.old")
    :folder_copied => {
      io.rename("desk", "desk.old")
      for id in io.list_names("desk.old/waiters") { io.make_folders("desk/waiters/{id}") }
      io.copy_file("desk.old/board.json", "desk/board.json")
    }
    :folder_emptied => for name in io.list_names("desk") { io.remove_tree("desk/{name}") }
    :board_replaced => io.save("desk/board.json", board_before_relief)
    :board_removed => io.remove("desk/board.json")
    :waiters_moved => io.rename("desk/waiters", "desk/moved")
  })
}

fn expect_lost(process: HostProcess) {
  expect process.wait_for_exit(11s) == 1
  expect last_line(process.stderr()) == "meet: the place was lost with the folder or the board"
}

test "a waiter whose folder or board is removed doesn't wait forever" with scenarios {
  with_desk(() => {
    ann = arrive("caller ann -l asl")
    lose(each(Loss.folder_replaced, Loss.board_removed, Loss.waiters_moved))
    if each(true, false) { _ = arrive("caller cy -l asl") }
    expect_lost(ann)
    expect ann.stdout() == ""
  })
}

test "a follower whose board or folder is removed doesn't wait forever" with scenarios {
  with_desk(() => {
    long_session()
    ann = arrive("follow ann")
    if each(true, false) {
      scenarios.remove_file("desk/board.json")
      _ = arrive("caller cat -l asl")
    } else {
      scenarios.main_host().run_function(() => io.rename("desk/waiters", "desk/moved"))
    }

    expect ann.wait_for_exit(11s) == 1
  })
}

test "a follower and a waiter each say in their own words that the board is gone" with scenarios {
  with_desk(() => {
    first_session(["caller ann", "interpreter bob"])
    (bob, cy) = (arrive("follow bob"), arrive("caller cy -l asl"))
    lose(:board_removed)
    expect_lost(cy)
    expect bob.wait_for_exit(4s) == 1
    expect bob.stderr() == "meet: the folder no longer knows this follower\n"
  })
}

test "however a place is lost and whatever its process was doing, it says so in time"
    with scenarios {
  run_as_written()
  with_desk(() => {
    first_session(["caller gus", "interpreter hal"])
    following = arrive("follow gus")

    // Ann misses an offer, Cat has one with Bob, and Fay has none.
    people = [
      "caller ann --ask --answer-within 1s",
      "interpreter bob --answer-within 1s",
      "caller cat --ask",
      "caller fay",
    ]
    waiters = people.map(person => arrive("{person} -l asl"))
    (is_in_line, is_held) = each((false, false), (false, true), (true, true))
    old_lock = if is_held { some(hold_lock()) } else { none }
    if is_in_line { ring_every_bell() }
    scenarios.wait(1s)

    loss = each(Loss.all)
    lose(loss)
    _new_lock = if is_held and loss is :folder_replaced | :folder_copied {
      some(hold_lock())
    } else {
      none
    }

    if old_lock is none and each(true, false) { _ = arrive("caller cy -l bsl") }
    scenarios.wait(11s)
    expect following.exit_code() == 1 and waiters.all(process => process.exit_code() == 1)
    for process in waiters { expect_lost(process) }
  })
}

test "files that the program didn't make stay, and commands work as usual" with scenarios {
  with_desk(() => {
    theirs = [
      "desk/line/2027-01-08.log",
      "desk/line/555-0100.txt",
      "desk/line/1",
      "desk/waiters/d41d8cd98f00b204e9800998ecf8427e/cv.txt",
    ]
    for path in theirs { write_file(path, "mine") }
    expect meet("record zed").exit_code == 4
    expect_session([arrive("caller ann -l asl"), arrive("interpreter bob -l asl")], "ann", "bob")
    accepted(["end 1"])
    for path in theirs { expect scenarios.read_file(path) == "mine" }
  })
}
