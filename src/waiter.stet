// One caller's or interpreter's process, from its post to its session.
import io
import tasks
import ./board { Board, Match, Standing, has_waiter, is_real }
import ./folder { Folder }
import ./line { Ticket }
import ./lookout { Lookout, Wake }
import ./messages
import ./next_save { NextSave }
import ./posts { Profile }
import ./presence { Forgotten, Presence }
import ./trouble { Trouble }
import ./turns
import ./uptime { Uptime }

// How long a waiter may take to exit after a signal, and how much of that it may wait for a turn.
// The rest is for printing a record.
pub const grace = 5s
const time_to_withdraw = 3s

// If a whole crowd read the board at each nudge, it would slow the handover that it's watching. So
// only the first few interpreters are prompt. The rest still notice a death within 2 seconds.
const prompt_watchers = 10
const delay_for_the_rest = 1s

// Nobody canceled the wait, but the folder no longer has its post.
pub data PlaceLost {}

// Gives a turn up before it saves. An offer or a record that this process has yet to print mustn't
// wait for a save that's only for others.
data MustPrintFirst {}

type Waiter {
  desk: Folder,
  profile: Profile,
  own: Presence,
  standing: Standing = :without_offer,
  lookout: Lookout,
  // When this process last woke, or began to wait.
  woke: Uptime,
  // Holds the lapse's place in line, if the deadline passes while an earlier turn is waiting.
  lapse_ticket: Ticket? = none,
  save_after_bell: NextSave,
  trouble: Trouble = Trouble.new(),
}

// Returns the session, or none if the wait or the task was canceled first.
pub fn wait_for_session(desk: Folder, profile: Profile) -> Match? {
  claim if succeeds and result is some(session) { is_real(session) }

  (own, seen) = turns.enter(desk, profile) catch e {
    if tasks.is_canceled() { return none }
    fail e
  }

  var waiter = Waiter {
    desk,
    profile,
    own,
    lookout: Lookout.new(desk),
    woke: uptime.now(),
    save_after_bell: NextSave.new(desk),
  }

  waiter.run(seen) catch e {
    // A cancel that comes during a turn makes it fail, whether or not it was saved.
    if tasks.is_canceled() { return as_cleanup(() => waiter.leave()) }
    if e is Forgotten(_) | io.Error { reason: :missing | :not_folder, .. } { fail PlaceLost {} }
    fail e
  }
}

// Waits, and starts again after each failure that may pass.
fn Waiter.run(edit self, take seen: Board) -> Match? {
  claim if succeeds and result is some(session) {
    is_real(session) and has_waiter(session, @own.id)
  }

  // A wait ends without a session only after a signal, or if the board says that it was canceled.
  claim if succeeds and result is none {
    Board.was_canceled(waiter: old @own.id) returned true or Waiter.leave called
  }

  loop {
    return @wait(seen) catch e {
      @lapse_ticket = none  // It would hold up the others, and this process's own withdrawal.

      // The partners may have the record already, and reading it needs no turn.
      if @session_on(@desk.load()) is some(session) { return session }
      io.Error(error) = e else fail e
      @trouble.sit_out(error)
      seen = @desk.load()
      continue
    }
  }
}

// Follows this process's standing from one board to the next, until the wait is over.
fn Waiter.wait(edit self, take seen: Board) -> Match? {
  claim if succeeds and result is some(session) {
    is_real(session) and has_waiter(session, @own.id)
  }

  claim if succeeds and result is none {
    Board.was_canceled(waiter: old @own.id) returned true or Waiter.leave called
  }

  loop {
    if seen.was_canceled(@own.id) { return none }
    standing = seen.standings().get(@own.id) else fail Forgotten {}
    @move_to(standing, seen)
    if standing is :matched(id) { return seen.find(id) }

    // In a spell of trouble, the turn that failed is still owed.
    if not @trouble.is_ongoing and @sleep(seen) is :news {
      seen = @desk.load()
    } else if tasks.is_canceled() {
      return as_cleanup(() => @leave())
    } else {
      seen = @take_turn() else @desk.load()
    }
  }
}

fn Waiter.sleep(edit self, seen: Board) -> Wake {
  wake = @lookout.wait(edit @own, @delay_for_news(seen))
  @woke = uptime.now()
  wake
}

fn Waiter.delay_for_news(self, seen: Board) -> Duration {
  if @standing is not :without_offer { return 0s }
  own = seen.waiting[@profile.name]
  ahead = seen.waiting.count((_, post) => not post.is_caller() and post.place < own.place)
  if ahead < prompt_watchers { 0s } else { delay_for_the_rest }
}

// A turn counts as sent when this process woke for it, however often it's tried, and a lapse as
// sent at the deadline. So a confirmation that couldn't be saved still comes before the lapse.
// Returns none if the turn proved needless, or was given up.
fn Waiter.take_turn(edit self) -> Board? {
  sent = min(@woke, @lookout.deadline() else @woke)
  is_for_others = @standing is :without_offer and @lookout.is_due()
  turn = turns.wait_unless(@desk, sent, @trouble.is_ongoing, () => {
    @keep_up()
    @standing is :matched(_) or (is_for_others and @has_nothing_to_do())
  }) else return none

  // Nobody else can ring during this turn, so no ring is lost.
  @own.clear_bell()
  @own.clear_nudge()
  @save_after_bell.stop_awaiting()
  seen = turn.make((edit board) => @respond(edit board, sent)) catch MustPrintFirst(_) {
    return none
  }

  @trouble.end()
  seen
}

fn Waiter.has_nothing_to_do(self) -> Bool {
  @standing is :without_offer and not @save_after_bell.is_awaited() and not @lookout.is_due()
}

// Shows and times offers during a wait for a turn, which may outlast them.
fn Waiter.keep_up(edit self) {
  if @has_news() or @lookout.has_news(@own) {
    seen = @desk.load()
    if seen.standings().get(@own.id) is some(standing) { @move_to(standing, seen) }
  }

  @drop_stale_ticket()
  if @lapse_ticket is some(ticket) {
    ticket.renew()
  } else if @lookout.deadline() is some(end) and uptime.now() >= end {
    @lapse_ticket = Ticket.new(@desk.top, end)
  }
}

fn Waiter.drop_stale_ticket(edit self) {
  if @lapse_ticket is some(ticket) and @lookout.deadline() != ticket.sent { @lapse_ticket = none }
}

// Returns true if the bell calls for the board to be read again.
fn Waiter.has_news(edit self) -> Bool {
  if not @own.was_rung() { return @save_after_bell.has_come() }
  @own.clear_bell()
  @save_after_bell.start_awaiting()
  true
}

fn Waiter.move_to(edit self, standing: Standing, seen: Board) {
  claim if succeeds { @standing == standing }

  if standing != @standing and @profile.asks {
    io.write_stdout(messages.offer_news(@standing, standing, seen))
  }

  @standing = standing
  offers: List<Match> = match standing {
    :offered(id) => [seen.find(id)]
    :without_offer => seen.offers_ahead_of(@profile.name)
    :away(_) | :matched(_) => []
  }

  @lookout.watch(offers, seen)
  @drop_stale_ticket()
}

// Withdraws the post. If the last confirmation got there first, the partners have been promised the
// session, so it's returned after all. If no turn can be had, exiting withdraws the post too.
fn Waiter.leave(edit self) -> Match? {
  claim if succeeds and result is some(session) {
    is_real(session) and has_waiter(session, @own.id)
  }

  seen = tasks.limit_waits(time_to_withdraw, () => @withdraw()) catch io.Error(_) {
    turns.preview(@desk)
  }

  @session_on(seen)
}

fn Waiter.withdraw(edit self) -> Board {
  turn = turns.wait_unless(@desk, uptime.now(), false, () => {
    @has_news() and @session_on(@desk.load()) is not none
  }) else return @desk.load()

  turn.make((edit board) => {
    if board.standings().get(@own.id) is some(standing) and standing is not :matched(_) {
      board.withdraw(@profile.name)
    }
  })
}

fn Waiter.session_on(self, seen: Board) -> Match? {
  claim if result is some(session) { is_real(session) and has_waiter(session, @own.id) }

  if seen.standings().get(@own.id) is some(:matched(id)) { seen.find(id) } else { none }
}

fn Waiter.respond(self, edit board: Board, sent: Uptime) {
  // A process answers only for its own person, and never for one who asked to answer in person.
  claim before Board.confirm(_, name, _, _) { name == @profile.name and not @profile.asks }

  standing = board.standings().get(@own.id) else return

  is_unseen_offer = standing is :offered(_) and standing != @standing and @profile.asks
  if is_unseen_offer or standing is :matched(_) { fail MustPrintFirst {} }

  match standing {
    :offered(id) => if not @profile.asks { board.confirm(@profile.name, id, Clock.now()) }
    // A process that answers for itself was only frozen, and evidently isn't any more.
    :away(_) => if not @profile.asks { board.resume(@profile.name) }
    :without_offer | :matched(_) => {}
  }

  @lookout.deadlines.lapse_overdue(edit board, sent)
}
