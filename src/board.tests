import unicode
import ./names
import ./samples { arrive, board_with, caller, interpreter, name, noon, waiter }

fn Board.summary(self) -> Text {
  @matches
    .map((id, found) => {
      kind = if found.is_session() { "session" } else { "offer" }
      "{kind} {id}: {names.join(found.parties.posts().map(post => post.name()))}"
    })
    .join("; ")
}

test "a match is real only when every party has confirmed" {
  var board = board_with([caller("ann", minutes: 90), interpreter("bob"), interpreter("dan")])
  for who in ["bob", "ann", "ann"] { board.confirm(name(who), 1, noon) }
  expect board.summary() == "offer 1: ann, bob, dan"
  board.confirm(name("dan"), 1, noon)
  expect board.summary() == "session 1: ann, bob, dan" and board.waiting.is_empty()

  board.confirm(name("dan"), 1, noon + 1m)
  expect board.matches.get(1)?.started == noon
}

test "someone who has an offer isn't given another, and can't confirm anyone else's" {
  var board = board_with([caller("ann"), caller("cat"), interpreter("bob"), interpreter("dan")])
  expect board.summary() == "offer 1: ann, bob; offer 2: cat, dan"
  expect board.confirm(name("ann"), each(2, 3), noon) fails :no_offer(_, _)
}

test "a name can't be posted twice, in either role" {
  var board = board_with([caller("ann"), interpreter("bob")])
  again = each(caller("Bob"), interpreter("bob"))
  expect arrive(edit board, [again]) fails :already_waiting(_)
  for who in ["ann", "bob"] { board.confirm(name(who), 1, noon) }
  expect arrive(edit board, [again]) fails :in_session(_, 1)
}

test "a caller whose interpreter cancels or dies is still ahead of later callers" {
  var board = board_with([caller("ann"), interpreter("bob"), caller("cat")])
  board.confirm(name("bob"), 1, noon)
  if each(true, false) {
    board.withdraw(name("bob"))
  } else {
    board.drop_dead(Set.of([waiter("ann"), waiter("cat")]))
  }

  expect board.confirm(name("ann"), 1, noon) fails :no_offer(_, 1)
  arrive(edit board, [interpreter("dan")])
  expect board.summary() == "offer 2: ann, dan"
}

test "a confirmation doesn't carry over to the next offer" {
  var board = board_with([caller("ann"), interpreter("bob"), interpreter("dan")])
  board.confirm(name("ann"), 1, noon)
  board.withdraw(name("bob"))
  board.make_offers()
  board.confirm(name("dan"), 2, noon)
  expect board.summary() == "offer 2: ann, dan"
}

test "a session outlives the processes that made it" {
  var board = board_with([caller("ann"), interpreter("bob")])
  for who in ["ann", "bob"] { board.confirm(name(who), 1, noon) }
  board.drop_dead(Set())
  expect board.summary() == "session 1: ann, bob"
}

test "an offer can't be ended as a session" {
  var board = board_with([caller("ann"), interpreter("bob")])
  expect board.end_session(1) fails :no_session(1)
}

test "a kept place is lost by canceling it, or by posting in the other role" {
  var board = board_with([caller("ann"), interpreter("bob")])
  for who in ["ann", "bob"] { board.confirm(name(who), 1, noon) }
  board.cancel(name("bob"))
  expect board.kept_places.keys() == [name("ann")]
  if each(true, false) {
    board.cancel(name("ann"))
    arrive(edit board, [caller("ann")])
  } else {
    arrive(edit board, [interpreter("ann")])
  }

  expect board.waiting[name("ann")].place == 3 and board.kept_places.is_empty()
}

// Returns each way to accent a letter, with the plain letter: every mark, and every letter that
// Unicode composes from them. U+0345 is left out, since ignoring case has made it a letter.
fn accented_letters() -> List<(Text, Text)> {
  codes = List.filled_by(0x70, at => 0x300 + at).filter(code => code != 0x345)
  marks = codes.filter_map(code => Char.of(u32(code)))
  var letters: List<(Text, Text)> = marks.map(mark => ("e{mark}", "e"))
  for code in 0xc0..0x2000 {
    letter = Char.of(u32(code)) else panic("surrogates come later")
    parts = unicode.nfd("{letter}").char_list()
    if unicode.is_letter(parts[0]) and parts.size > 1 and parts[1..].all(part => marks.has(part)) {
      letters.push(("{letter}", "{parts[0]}"))
    }
  }

  letters
}

test "whichever party excludes whichever other, no accent on either name gets them an offer" {
  (objector, excluded) = each((0, 1), (1, 0), (0, 2), (2, 0), (1, 2), (2, 1))
  for (accented, plain) in accented_letters() {
    for (typed, posted) in [(accented, plain), (plain, accented), (accented, "{plain}\u{323}")] {
      var people = [caller("ann", minutes: 90), interpreter("bob"), interpreter("dan")]
      people[excluded].name = name("x{posted}y")
      expect board_with(people).matches.size == 1
      people[objector].exclusions = [name("x{typed}y")]
      expect (typed, posted, board_with(people).summary()) == (typed, posted, "")
    }
  }
}
