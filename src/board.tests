import ./names
import ./samples { caller, interpreter, name }

const noon = Moment.from_seconds(43_200)

// The people arrive in this order, and offers are made after each, as they are in a turn.
fn board_with(people: [Profile]) -> Board {
  var board = Board.new()
  for profile in people {
    board.join(profile)
    board.make_offers()
  }

  board
}

fn Board.summary(self) -> Text {
  @matches
    .map((id, found) => {
      kind = if found.is_session() { "session" } else { "offer" }
      "{kind} {id}: {names.join(found.parties.posts().map(post => post.name()))}"
    })
    .join("; ")
}

test "a match is real only when every party has confirmed" {
  var board = board_with([caller("ann", minutes: 90), interpreter("bob"), interpreter("dan")])
  for who in ["bob", "ann", "ann"] { board.confirm(name(who), 1, noon) }
  expect board.summary() == "offer 1: ann, bob, dan"
  board.confirm(name("dan"), 1, noon)
  expect board.summary() == "session 1: ann, bob, dan" and board.waiting.is_empty()

  board.confirm(name("dan"), 1, noon + 1m)
  expect board.matches.get(1)?.started == noon
}

test "someone who has an offer isn't given another, and can't confirm anyone else's" {
  var board = board_with([caller("ann"), caller("cat"), interpreter("bob"), interpreter("dan")])
  expect board.summary() == "offer 1: ann, bob; offer 2: cat, dan"
  expect board.confirm(name("ann"), each(2, 3), noon) fails :no_offer(_, _)
}

test "a name can't be posted twice, in either role" {
  var board = board_with([caller("ann"), interpreter("bob")])
  again = each(caller("Bob"), interpreter("bob"))
  expect board.join(again) fails :already_waiting(_)
  for who in ["ann", "bob"] { board.confirm(name(who), 1, noon) }
  expect board.join(again) fails :in_session(_, 1)
}
