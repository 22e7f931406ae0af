import file_details
import system { Disks, FakeDisk }
import tasks
import unix { FakeWatch }
import ./folder { enter_as, new_folder }
import ./samples { caller, interpreter, name }
import ./uptime

with Fs, Disk, Disks, FileInfo, FileControl = FakeDisk.new(), Watch = FakeWatch.new()

test "an offer wakes only its parties" {
  desk = new_folder()
  ann = enter_as(desk, caller("ann"))
  cat = enter_as(desk, caller("cat"))
  bob = enter_as(desk, interpreter("bob"))
  expect ann.was_rung() and not cat.was_rung()
  expect desk.load().standings().get(bob.id) == :offered(1)
}

test "the next turn clears away a dead waiter, and nothing else" {
  desk = new_folder()
  _ = enter_as(desk, caller("ann"))
  io.save("desk/waiters/notes.txt", "mine")
  bob = enter_as(desk, interpreter("bob"))
  expect desk.load().waiting.keys() == [name("bob")]
  expect io.list_names("desk/waiters") == ["{bob.id}", "notes.txt"]
}

type Thing = empty_file | text | empty_folder | full_folder | link | link_out

fn make(path: Path, thing: Thing) {
  match thing {
    :empty_file => io.save(path, "")
    :text => io.save(path, "mine")
    :empty_folder => io.make_folders(path)
    :full_folder => {
      io.make_folders(path)
      io.save("{path}/cv.txt", "")
    }
    :link => file_details.make_symlink(each("../other", "../other/bell"), path)
    :link_out => file_details.make_symlink("/tmp", path)
  }
}

fn all_but_the_board() -> List<Text> {
  io.walk("desk", _ => true).map(entry => entry.name).filter(name => name != "board.json")
}

test "a turn removes only what's empty and has exactly the name of a leftover of its kind" {
  (ticket, id) = ("line/0000000000000001-0123456789abcdef", "d41d8cd98f00b204e9800998ecf8427e")
  own_files: List<Text> = [ticket, "waiters/{id}/bell", "waiters/{id}/nudge", "waiters/{id}/clock"]
  near_misses: List<Text> = [
    "line/1",
    "line/2027-01-08.log",
    "line/1-0123456789abcdef",
    "line/99999999999999999999-0123456789abcdef",
    "{ticket}.txt",
    "{ticket}00",
    ticket.replace("f", "F"),
    ticket.replace("f", "g"),
    "waiters/{id}00",
    "waiters/{id.upper_ascii()}",
    "waiters/{id}/bell.txt",
  ]

  desk = new_folder()
  name = each(own_files + near_misses + ["waiters/{id}"])
  thing = each(Thing.all)
  for parent in ["other", name.cut_last('/').0] { io.make_folders(inside_desk(parent)) }
  io.save("desk/other/bell", "")
  make(inside_desk(name), thing)
  before = all_but_the_board()

  _ = tasks.sleep(2s)
  _ = take_turn(desk, _ => {})
  _ = preview(desk)
  is_leftover = if name == "waiters/{id}" {
    thing is :empty_folder
  } else {
    thing is :empty_file and own_files.has(name)
  }

  expect all_but_the_board()
    == before.filter(path => not is_leftover or (path != name and path != "waiters/{id}"))
}

fn inside_desk(name: Str) -> Path {
  Folder { top: "desk" }.top.inside(name) else panic("it's a plain path")
}

test "a dead waiter doesn't seem alive while someone else is looking at it too" {
  desk = new_folder()
  id = copy enter_as(desk, caller("ann")).id
  _other_probe = io.lock("desk/waiters/{id}/", shared: true)
  expect preview(desk).waiting.is_empty()
}

test "a disk error in someone else's turn doesn't cost a live waiter their place" {
  desk = new_folder()
  ann = enter_as(desk, caller("ann"))
  simulate(only: [:error], () => {
    _ = take_turn(desk, _ => {}) catch io.Error(_) { return }
  })

  expect take_turn(desk, _ => {}).standings().get(ann.id) == :without_offer
}

test "the folder is held only if it can't be had, and no turn changes the board meanwhile" {
  desk = new_folder()
  _ann = enter_as(desk, caller("ann"))
  lock = if each(true, false) { some(io.lock("desk/")) } else { none }
  turn_after = each(10ms, 1s, 1990ms, 3s)
  is_change = each(true, false)
  (is_held, _) = tasks.all(
    () => desk.is_held_for(2s),
    () => {
      _ = tasks.sleep(turn_after)
      change_locked(desk, uptime.now(), (edit board) => if is_change { board.cancel(name("ann")) })
    },
  )

  expect is_held == (lock is not none and not (is_change and turn_after < 2s))
}

test "a waiter that can't get a watch still hears its bell" {
  desk = new_folder()
  Watch.open.answer_next(:failed(:too_many))
  var ann = enter_as(desk, caller("ann"))
  began = Clock.monotonic()
  _ = tasks.all(
    () => ann.wait([], uptime.now() + 1h),
    () => {
      _ = tasks.sleep(1s)
      enter_as(desk, interpreter("bob"))
    },
  )

  expect 1s <= Clock.monotonic() - began < 1.5s
}
