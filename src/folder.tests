import system { Disks, FakeDisk }
import unix { FakeWatch }
import ./posts { Profile }
import ./presence { Presence }
import ./samples { caller, interpreter, name, noon }
import ./turns

with Fs, Disk, Disks, FileInfo, FileControl = FakeDisk.new(), Watch = FakeWatch.new()

pub fn new_folder() -> Folder {
  io.make_folders("desk")
  Folder { top: "desk" }
}

pub fn enter_as(desk: Folder, profile: Profile) -> Presence {
  (own, _) = turns.enter(desk, profile)
  own
}

test "a board that is unreadable or breaks a rule is refused, and isn't overwritten" {
  desk = new_folder()
  _ann = enter_as(desk, caller("ann"))
  _bob = enter_as(desk, interpreter("bob"))
  good = io.read_text("desk/board.json")
  bad = each("", good.first_bytes(50), good.replace(`"exclusions":[]`, `"exclusions":["bob"]`))
  io.save("desk/board.json", bad)
  expect enter_as(desk, caller("cat")) fails Damaged { .. }
  expect io.read_text("desk/board.json") == bad
}

// The first version of the program saved this, with something in each part of it.
const first_board: [u8] = embed "golden/board.json"

test "a board that the first version saved is still read" {
  desk = new_folder()
  io.save("desk/board.json", first_board)
  seen = desk.load()
  expect seen.standings().values().count(standing => standing == :offered(3)) == 2
  expect seen.session_of(name("cat"))?.id == 2 and seen.find(1).is_session()
  expect seen.kept_places.keys() == [name("ann")]
}

test "someone who posted through an earlier version is taken to answer in person" {
  desk = new_folder()
  io.save("desk/board.json", first_board)
  expect desk.load().find(2).parties.posts().all(post => post.profile.asks)
}

test "a saved name means what it would if it were typed today, wherever it is on the board" {
  desk = new_folder()
  board = first_board
    .replace(`"exclusions":[]`, `"exclusions":["gus"]`)
    .replace(`"declined":[]`, `"declined":["ida"]`)
    .replace(`"specialties":[]`, `"specialties":["legal"]`)
  io.save("desk/board.json", board)
  expected = desk.load()

  word = each("ann", "bob", "cat", "dan", "eve", "fay", "gus", "ida", "asl", "legal")
  spelling = each("{word}\u{200b}", "\u{feff}{word}", "{word.upper_ascii()}", " {word}")
  io.save("desk/board.json", board.replace("\"{word}\"", "\"{spelling}\""))
  expect desk.load() == expected
}

test "a saved name that can't be typed any more doesn't stop the board from being read" {
  desk = new_folder()
  listed = "bob\u{ff0c}dan"
  io.save(
    "desk/board.json",
    first_board.replace(`"exclusions":[]`, "\"exclusions\":[\"{listed}\"]"),
  )
  expect desk.load().waiting[name("fay")].profile.exclusions.map(who => "{who}") == [listed]
}

test "a board that has two spellings of one name is read, and each can be canceled in turn" {
  desk = new_folder()
  io.save("desk/board.json", first_board.replace(`"ann"`, "\"cat\u{200b}\""))
  for _ in 0..2 {
    _ = turns.take_turn(desk, (edit board) => board.cancel(name("cat")))
  }

  expect desk.load().kept_places.keys() == [name("dan")] and desk.load().matches.is_empty()
}

test "an offer that an earlier version made against an exclusion can't become a session" {
  desk = new_folder()
  ann = enter_as(desk, caller("ann", exclusions: "gus"))
  _accented = enter_as(desk, interpreter("josé"))
  _ = turns.take_turn(desk, (edit board) => board.confirm(name("ann"), 1, noon))
  io.save("desk/board.json", io.read_text("desk/board.json").replace(`"gus"`, `"jose"`))

  expect turns.preview(desk).matches.is_empty()
  expect turns.take_turn(
    desk,
    (edit board) => board.confirm(name("josé"), 1, noon),
  ) fails board.Refusal.no_offer(_, 1)
  _dan = enter_as(desk, interpreter("dan"))
  expect desk.load().standings().get(ann.id) == :offered(2)
}

test "a board whose next place or id would overflow is refused" {
  desk = new_folder()
  count = each("last_place", "last_id")
  io.save("desk/board.json", "\{\"{count}\":{Int.max_value()}}")
  expect enter_as(desk, caller("ann")) fails Damaged { reason: "its last place or id is too large" }
}

test "a board whose parts disagree is refused" {
  desk = new_folder()
  (good, bad) = each(
    (`"kept_places":{"ann"`, `"kept_places":{"fay"`),  // She's waiting.
    (`"kept_places":{"ann"`, `"kept_places":{"cat"`),  // She's in a session.
    (`"confirmed":["ann","bob"]`, `"confirmed":["ann"]`),
    (`"confirmed":["fay"]`, `"confirmed":["fay","eve"],"started":"2027-01-07T21:00:00Z"`),
  )

  io.save("desk/board.json", first_board.replace(good, bad))
  expect desk.load() fails Damaged { .. }
}
