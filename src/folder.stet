// The shared folder. Processes take turns at its board.json, under a lock on the folder itself,
// in the order in which their changes were sent. Each turn replaces the whole file, so one that is
// cut short by a crash changes nothing.
import io
import json
import ./board { Board, Match }
import ./deadlines { Deadlines }
import ./line { Uptime }
import ./names { Name }
import ./posts { Profile, WaiterId }
import ./presence { Presence }
import ./respelling { respelled }
import ./waking

pub type Folder { pub top: Path }

pub data Damaged { reason: Text }

fn Folder.board_file(self) -> Path { "{@top}/board.json" }

// Posts a profile, which stands for as long as the Presence is kept. Returns the board too.
pub fn Folder.enter(self, profile: Profile) -> (Presence, Board) {
  sent = line.now()
  _lock = line.wait_for_lock(@top, sent, () => {})
  own = Presence.open(@top)
  since = Clock.now() - (line.now() - sent)
  seen = @change_locked(sent, (edit board) => board.join(profile, own.id, since))

  // The post has rung its own bell, which only calls for another turn if there's an offer to
  // answer. A needless turn is better than losing a post that's been saved.
  if seen.match_of(profile.name) is none {
    own.clear_bell() catch io.Error(_) {}
  }

  (own, seen)
}

// Makes one change, and the offers that it allows. Returns the board as it then stands.
pub fn Folder.take_turn<E>(self, change: fn(edit Board) fails E) -> Board {
  @wait_for_turn(line.now(), () => {}).make(change)
}

pub type Turn { desk: Folder, sent: Uptime, lock: io.Lock }

// Returns the turn that's due to a change that was sent then. Calls `meanwhile` as it waits.
pub fn Folder.wait_for_turn<E>(self, sent: Uptime, meanwhile: fn() fails E) -> Turn {
  Turn { desk: self, sent, lock: line.wait_for_lock(@top, sent, meanwhile) }
}

pub fn Turn.make<E>(take self, change: fn(edit Board) fails E) -> Board {
  @desk.change_locked(@sent, change)
}

// Starts a trail, which is kept up for as long as the Presence is kept. Returns the board too.
pub fn Turn.follow(take self, name: Name, printed: Match?) -> (Presence, Board) {
  own = Presence.open(@desk.top)
  seen = deadlines.keep_offer_open(@desk, name, () => {
    @desk.change_locked(@sent, (edit board) => board.follow(name, own.id, printed))
  })

  (own, seen)
}

fn Folder.change_locked<E>(self, sent: Uptime, change: fn(edit Board) fails E) -> Board {
  // Whatever the change was, no turn ends with a caller whom the free interpreters could serve.
  claim if succeeds { board.nobody_can_be_served(result.free()) }
  claim if succeeds { board.nobody_can_be_relieved(result, result.free()) }

  alive = presence.sweep(@top)
  before = @load()
  var after = copy before
  after.drop_dead(alive)
  after.drop_conflicts()
  Deadlines.saved_on(after, self).lapse_overdue(edit after, sent)
  change(edit after)
  after.make_offers()

  // The bells come first, so that a crash can't save a change and leave its waiters asleep. They
  // answer by taking a turn, which can't come too early.
  for id in waking.to_ring(before, after, alive) { presence.ring(@top, id) }
  for id in waking.to_nudge(before, after) { presence.nudge(@top, id) }
  if after != before { io.save(@board_file(), json.encode(after)) }

  // The change stands even if this save fails, and then the next turn sets the deadline.
  if after.set_deadlines(line.now()) {
    io.save(@board_file(), json.encode(after)) catch io.Error(_) {}
  }

  // This comes last, so that however slow the saves were, they count against nobody.
  for id, offer in after.matches {
    if not before.matches.has(id) { deadlines.start_clock(self, offer) }
  }

  after
}

// Whoever saved the board last may have been killed between its rename and its sync. So what a turn
// has seen isn't sure to outlast a power cut until this returns.
pub fn Folder.make_durable(self) { io.sync(@top) }

// Returns the board without the dead or overdue offers of relief. It changes nothing and needs no
// turn, so it works even while a frozen process holds the lock.
pub fn Folder.look(self) -> Board {
  var seen = @load()
  seen.drop_dead(presence.all_alive(@top))
  seen.drop_conflicts()
  Deadlines.saved_on(seen, self).lapse_overdue(edit seen, line.now())
  seen
}

// Returns true if no turn could be had for this long, and nobody else's changed the board. In a
// rush, the lock may never be seen free, though nobody keeps it. Fails if the folder is missing.
pub fn Folder.is_held_for(self, time: Duration) -> Bool {
  before = @load()
  _probe = io.lock("{@top}/", time, shared: true) catch io.Error { reason: :busy, .. } {
    return @load() == before
  }

  false
}

// Tells one saved board from the next, without reading it.
pub fn Folder.version(self) -> io.Stat? { io.stat(@board_file()) }

// Returns false if a process isn't on the board. A crowd couldn't afford to decode it for that.
pub fn Folder.mentions(self, id: WaiterId) -> Bool {
  saved = io.read(@board_file()) catch io.Error { reason: :missing, .. } { return false }
  saved.contains("{id}")
}

// Returns the board as the last turn saved it. It needs no turn.
pub fn Folder.load(self) -> Board {
  saved = io.read(@board_file()) catch io.Error { reason: :missing, .. } {
    if not io.exists(@top) { fail io.error("{@top}/", :missing) }
    return Board.new()
  }

  seen = json.decode_saved<Board>(saved) catch e { fail Damaged { reason: "{e}" } }
  if seen.has_impossible_count() { fail Damaged { reason: "its last place or id is too large" } }
  respelled(seen)
}
