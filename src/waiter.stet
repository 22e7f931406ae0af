// One caller's or interpreter's process, from its post to its session.
import io
import tasks
import ./board { Board, Match, Standing }
import ./folder { Folder }
import ./messages
import ./posts { Profile, WaiterId }
import ./presence { Presence }

type Waiter {
  desk: Folder,
  profile: Profile,
  // Whether offers are printed for a person to answer. Otherwise the process confirms them itself.
  asks: Bool,
  own: Presence,
  standing: Standing = :queued,
}

// Returns the session, or none if the post was withdrawn or the task was canceled first.
pub fn wait_for_session(desk: Folder, profile: Profile, asks: Bool) -> Match? {
  var waiter = Waiter { desk, profile, asks, own: desk.enter() }
  waiter.run() catch e {
    // A cancel that comes during a turn makes it fail, whether or not it was saved.
    if not tasks.is_canceled() { fail e }
    as_cleanup(() => waiter.leave())
  }
}

fn Waiter.run(edit self) -> Match? {
  var seen = @desk.take_turn((edit board) => board.join(@profile, @own.id))
  loop {
    @move_to(try seen.standings().get(@own.id), seen)
    match @standing {
      :matched(id) => return seen.find(id)
      :offered(id) => @own.wait(waiters_in(seen.find(id)))
      :queued => @own.wait([])
    }

    if tasks.is_canceled() { return as_cleanup(() => @leave()) }

    // Clearing the bell after the turn could lose a ring.
    @own.clear_bell()
    seen = @desk.take_turn((edit board) => @respond(edit board))
  }
}

fn Waiter.move_to(edit self, standing: Standing, seen: Board) {
  if standing == @standing { return }
  if @asks {
    if @standing is :offered(id) and standing != :matched(id) {
      io.write_stdout(messages.offer_closed(id))
    }

    if standing is :offered(id) { io.write_stdout(messages.offer(seen.find(id))) }
  }

  @standing = standing
}

// Withdraws the post. If the last confirmation got there first, the partners have been promised the
// session, so it's returned after all.
fn Waiter.leave(self) -> Match? {
  seen = @desk.take_turn((edit board) => {
    if board.standings().get(@own.id) is some(standing) and standing is not :matched(_) {
      board.withdraw(@profile.name)
    }
  })

  if seen.standings().get(@own.id) is some(:matched(id)) { seen.find(id) } else { none }
}

fn waiters_in(offer: Match) -> List<WaiterId> { offer.parties.posts().map(post => post.waiter) }

fn Waiter.respond(self, edit board: Board) {
  if not @asks and board.standings().get(@own.id) is some(:offered(id)) {
    board.confirm(@profile.name, id, Clock.now())
  }
}
