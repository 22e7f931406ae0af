// Processes take turns at the folder's board.json, under a lock on the folder itself, in the order
// in which their changes were sent. Each turn replaces the whole file, so one that is cut short by
// a crash changes nothing.
import io
import json
import ./board { Board, Match }
import ./deadlines { Deadlines }
import ./folder { Folder }
import ./line { Ticket }
import ./names { Name }
import ./posts { Profile }
import ./presence { Presence }
import ./waking
import ./uptime { Uptime }

// Posts a profile, which stands for as long as the Presence is kept. Returns the board too.
pub fn enter(desk: Folder, profile: Profile) -> (Presence, Board) {
  sent = uptime.now()
  _lock = line.wait_for_lock(desk.top, sent, () => {})
  own = Presence.open(desk.top)
  since = Clock.now() - (uptime.now() - sent)
  seen = change_locked(desk, sent, (edit board) => board.join(profile, own.id, since))

  // The post has rung its own bell, which only calls for another turn if there's an offer to
  // answer. A needless turn is better than losing a post that's been saved.
  if seen.match_of(profile.name) is none {
    own.clear_bell() catch io.Error(_) {}
  }

  (own, seen)
}

// Makes one change, and the offers that it allows. Returns the board as it then stands.
pub fn take_turn<E>(desk: Folder, change: fn(edit Board) fails E) -> Board {
  wait_for_turn(desk, uptime.now(), () => {}).make(change)
}

// The lock is let go first, and then any ticket that was put back for a retry.
pub type Turn { desk: Folder, sent: Uptime, lock: io.Lock, ticket: Ticket? = none }

// Returns the turn that's due to a change that was sent then. Calls `meanwhile` as it waits.
pub fn wait_for_turn<E>(desk: Folder, sent: Uptime, meanwhile: fn() fails E) -> Turn {
  Turn { desk, sent, lock: line.wait_for_lock(desk.top, sent, meanwhile) }
}

// Ends a wait for a turn, when another process has settled what the turn was for.
data Forestalled {}

// Does the same, but leaves the line and returns none as soon as `is_needless` returns true. A
// retry of a turn that failed takes up its old place first.
pub fn wait_unless<E>(
  take desk: Folder,
  sent: Uptime,
  is_retry: Bool,
  is_needless: fn() -> Bool fails E,
) -> Turn? {
  ticket = if is_retry { some(line.rejoin(desk.top, sent)) } else { none }
  lock = line.wait_for_lock(desk.top, sent, () => {
    if is_needless() { fail Forestalled {} }
  }) catch Forestalled(_) {
    return none
  }

  Turn { desk, sent, lock, ticket }
}

pub fn Turn.make<E>(take self, change: fn(edit Board) fails E) -> Board {
  change_locked(@desk, @sent, change)
}

// Starts a trail, which is kept up for as long as the Presence is kept. Returns the board too.
pub fn Turn.follow(take self, name: Name, printed: Match?) -> (Presence, Board) {
  own = Presence.open(@desk.top)
  seen = deadlines.keep_offer_open(@desk, name, () => {
    change_locked(@desk, @sent, (edit board) => board.follow(name, own.id, printed))
  })

  (own, seen)
}

fn change_locked<E>(desk: Folder, sent: Uptime, change: fn(edit Board) fails E) -> Board {
  // Whatever the change was, no turn ends with a caller whom the free interpreters could serve.
  claim if succeeds { board.nobody_can_be_served(result.free()) }
  claim if succeeds { board.nobody_can_be_relieved(result, result.free()) }

  alive = presence.sweep(desk.top)
  before = desk.load()
  var after = copy before
  after.drop_dead(alive)
  after.drop_conflicts()
  Deadlines.saved_on(after, desk).lapse_overdue(edit after, sent)
  change(edit after)
  after.make_offers()

  // The bells come first, so that a crash can't save a change and leave its waiters asleep. They
  // answer by taking a turn, which can't come too early.
  for id in waking.to_ring(before, after, alive) { presence.ring(desk.top, id) }
  for id in waking.to_nudge(before, after) { presence.nudge(desk.top, id) }
  if after != before { io.save(desk.board_file(), json.encode(after)) }

  // The change stands even if this save fails, and then the next turn sets the deadline.
  if after.set_deadlines(uptime.now()) {
    io.save(desk.board_file(), json.encode(after)) catch io.Error(_) {}
  }

  // This comes last, so that however slow the saves were, they count against nobody.
  for id, offer in after.matches {
    if not before.matches.has(id) { deadlines.start_clock(desk, offer) }
  }

  after
}

// Returns the board as a turn would find it, without the dead or overdue offers of relief. It
// changes nothing and takes no turn, so it works even while a frozen process holds the lock.
pub fn preview(desk: Folder) -> Board {
  var seen = desk.load()
  seen.drop_dead(presence.all_alive(desk.top))
  seen.drop_conflicts()
  Deadlines.saved_on(seen, desk).lapse_overdue(edit seen, uptime.now())
  seen
}
