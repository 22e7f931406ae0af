import file_details
import system { Disks, FakeDisk }
import tasks
import unix { FakeWatch }
import ./posts { Profile }
import ./samples { caller, interpreter, name, noon }

with Fs, Disk, Disks, FileInfo, FileControl = FakeDisk.new(), Watch = FakeWatch.new()

fn new_folder() -> Folder {
  io.make_folders("desk")
  Folder { top: "desk" }
}

fn Folder.arrive(self, profile: Profile) -> Presence {
  (own, _) = @enter(profile)
  own
}

test "an offer wakes only its parties" {
  desk = new_folder()
  ann = desk.arrive(caller("ann"))
  cat = desk.arrive(caller("cat"))
  bob = desk.arrive(interpreter("bob"))
  expect ann.was_rung() and not cat.was_rung()
  expect desk.load().standings().get(bob.id) == :offered(1)
}

test "the next turn clears away a dead waiter, and nothing else" {
  desk = new_folder()
  _ = desk.arrive(caller("ann"))
  io.save("desk/waiters/notes.txt", "mine")
  bob = desk.arrive(interpreter("bob"))
  expect desk.load().waiting.keys() == [name("bob")]
  expect io.list_names("desk/waiters") == ["{bob.id}", "notes.txt"]
}

type Thing = empty_file | text | empty_folder | full_folder | link | link_out

fn make(path: Path, thing: Thing) {
  match thing {
    :empty_file => io.save(path, "")
    :text => io.save(path, "mine")
    :empty_folder => io.make_folders(path)
    :full_folder => {
      io.make_folders(path)
      io.save("{path}/cv.txt", "")
    }
    :link => file_details.make_symlink(each("../other", "../other/bell"), path)
    :link_out => file_details.make_symlink("/tmp", path)
  }
}

fn all_but_the_board() -> List<Text> {
  io.walk("desk", _ => true).map(entry => entry.name).filter(name => name != "board.json")
}

test "a turn removes only what's empty and has exactly the name of a leftover of its kind" {
  (ticket, id) = ("line/0000000000000001-0123456789abcdef", "d41d8cd98f00b204e9800998ecf8427e")
  own_files: List<Text> = [ticket, "waiters/{id}/bell", "waiters/{id}/nudge", "waiters/{id}/clock"]
  near_misses: List<Text> = [
    "line/1",
    "line/2027-01-08.log",
    "line/1-0123456789abcdef",
    "line/99999999999999999999-0123456789abcdef",
    "{ticket}.txt",
    "{ticket}00",
    ticket.replace("f", "F"),
    ticket.replace("f", "g"),
    "waiters/{id}00",
    "waiters/{id.upper_ascii()}",
    "waiters/{id}/bell.txt",
  ]

  desk = new_folder()
  name = each(own_files + near_misses + ["waiters/{id}"])
  thing = each(Thing.all)
  for parent in ["other", name.cut_last('/').0] { io.make_folders(inside_desk(parent)) }
  io.save("desk/other/bell", "")
  make(inside_desk(name), thing)
  before = all_but_the_board()

  _ = tasks.sleep(2s)
  _ = desk.take_turn(_ => {})
  _ = desk.look()
  is_leftover = if name == "waiters/{id}" {
    thing is :empty_folder
  } else {
    thing is :empty_file and own_files.has(name)
  }

  expect all_but_the_board()
    == before.filter(path => not is_leftover or (path != name and path != "waiters/{id}"))
}

fn inside_desk(name: Str) -> Path {
  Folder { top: "desk" }.top.inside(name) else panic("it's a plain path")
}

test "a dead waiter doesn't seem alive while someone else is looking at it too" {
  desk = new_folder()
  id = copy desk.arrive(caller("ann")).id
  _other_probe = io.lock("desk/waiters/{id}/", shared: true)
  expect desk.look().waiting.is_empty()
}

test "a disk error in someone else's turn doesn't cost a live waiter their place" {
  desk = new_folder()
  ann = desk.arrive(caller("ann"))
  simulate(only: [:error], () => {
    _ = desk.take_turn(_ => {}) catch io.Error(_) { return }
  })

  expect desk.take_turn(_ => {}).standings().get(ann.id) == :queued
}

test "a board that is unreadable or breaks a rule is refused, and isn't overwritten" {
  desk = new_folder()
  _ann = desk.arrive(caller("ann"))
  _bob = desk.arrive(interpreter("bob"))
  good = io.read_text("desk/board.json")
  bad = each("", good.first_bytes(50), good.replace(`"exclusions":[]`, `"exclusions":["bob"]`))
  io.save("desk/board.json", bad)
  expect desk.arrive(caller("cat")) fails Damaged { .. }
  expect io.read_text("desk/board.json") == bad
}

// The first version of the program saved this, with something in each part of it.
const first_board: [u8] = embed "golden/board.json"

test "a board that the first version saved is still read" {
  desk = new_folder()
  io.save("desk/board.json", first_board)
  seen = desk.load()
  expect seen.standings().values().count(standing => standing == :offered(3)) == 2
  expect seen.session_of(name("cat"))?.id == 2 and seen.find(1).is_session()
  expect seen.kept_places.keys() == [name("ann")]
}

test "someone who posted through an earlier version is taken to answer in person" {
  desk = new_folder()
  io.save("desk/board.json", first_board)
  expect desk.load().find(2).parties.posts().all(post => post.profile.asks)
}

test "a saved name means what it would if it were typed today, wherever it is on the board" {
  desk = new_folder()
  board = first_board
    .replace(`"exclusions":[]`, `"exclusions":["gus"]`)
    .replace(`"declined":[]`, `"declined":["ida"]`)
    .replace(`"specialties":[]`, `"specialties":["legal"]`)
  io.save("desk/board.json", board)
  expected = desk.load()

  word = each("ann", "bob", "cat", "dan", "eve", "fay", "gus", "ida", "asl", "legal")
  spelling = each("{word}\u{200b}", "\u{feff}{word}", "{word.upper_ascii()}", " {word}")
  io.save("desk/board.json", board.replace("\"{word}\"", "\"{spelling}\""))
  expect desk.load() == expected
}

test "a saved name that can't be typed any more doesn't stop the board from being read" {
  desk = new_folder()
  listed = "bob\u{ff0c}dan"
  io.save(
    "desk/board.json",
    first_board.replace(`"exclusions":[]`, "\"exclusions\":[\"{listed}\"]"),
  )
  expect desk.load().waiting[name("fay")].profile.exclusions.map(who => "{who}") == [listed]
}

test "a board that has two spellings of one name is read, and each can be canceled in turn" {
  desk = new_folder()
  io.save("desk/board.json", first_board.replace(`"ann"`, "\"cat\u{200b}\""))
  for _ in 0..2 {
    _ = desk.take_turn((edit board) => board.cancel(name("cat")))
  }

  expect desk.load().kept_places.keys() == [name("dan")] and desk.load().matches.is_empty()
}

test "an offer that an earlier version made against an exclusion can't become a session" {
  desk = new_folder()
  ann = desk.arrive(caller("ann", exclusions: "gus"))
  _accented = desk.arrive(interpreter("josé"))
  _ = desk.take_turn((edit board) => board.confirm(name("ann"), 1, noon))
  io.save("desk/board.json", io.read_text("desk/board.json").replace(`"gus"`, `"jose"`))

  expect desk.look().matches.is_empty()
  expect desk.take_turn(
    (edit board) => board.confirm(name("josé"), 1, noon)
  ) fails board.Refusal.no_offer(_, 1)
  _dan = desk.arrive(interpreter("dan"))
  expect desk.load().standings().get(ann.id) == :offered(2)
}

test "a board whose next place or id would overflow is refused" {
  desk = new_folder()
  count = each("last_place", "last_id")
  io.save("desk/board.json", "\{\"{count}\":{Int.max_value()}}")
  expect desk.arrive(caller("ann")) fails Damaged { reason: "its last place or id is too large" }
}

test "a board whose parts disagree is refused" {
  desk = new_folder()
  (good, bad) = each(
    (`"kept_places":{"ann"`, `"kept_places":{"fay"`),  // She's waiting.
    (`"kept_places":{"ann"`, `"kept_places":{"cat"`),  // She's in a session.
    (`"confirmed":["ann","bob"]`, `"confirmed":["ann"]`),
    (`"confirmed":["fay"]`, `"confirmed":["fay","eve"],"started":"2027-01-07T21:00:00Z"`),
  )

  io.save("desk/board.json", first_board.replace(good, bad))
  expect desk.load() fails Damaged { .. }
}

test "the folder is held only if it can't be had, and no turn changes the board meanwhile" {
  desk = new_folder()
  _ann = desk.arrive(caller("ann"))
  lock = if each(true, false) { some(io.lock("desk/")) } else { none }
  turn_after = each(10ms, 1s, 1990ms, 3s)
  is_change = each(true, false)
  (is_held, _) = tasks.all(
    () => desk.is_held_for(2s),
    () => {
      _ = tasks.sleep(turn_after)
      desk.change_locked(line.now(), (edit board) => if is_change { board.cancel(name("ann")) })
    },
  )

  expect is_held == (lock is not none and not (is_change and turn_after < 2s))
}

test "a waiter that can't get a watch still hears its bell" {
  desk = new_folder()
  Watch.open.answer_next(:failed(:too_many))
  var ann = desk.arrive(caller("ann"))
  began = Clock.monotonic()
  _ = tasks.all(
    () => ann.wait([], line.now() + 1h),
    () => {
      _ = tasks.sleep(1s)
      desk.arrive(interpreter("bob"))
    },
  )

  expect 1s <= Clock.monotonic() - began < 1.5s
}
