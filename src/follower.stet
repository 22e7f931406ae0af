// A process that reports on one person's appointment. It may be frozen at any moment, so after its
// first turn it takes the folder's lock only to lapse an offer that nobody else has.
import io
import tasks
import ./board { Board, Match, Standing }
import ./deadlines
import ./folder { Folder }
import ./lookout { Lookout }
import ./messages
import ./names { Name }
import ./output
import ./presence { Forgotten, Presence }
import ./trails { Trail }
import ./trouble { Trouble }
import ./turns
import ./uptime { Uptime }

// How long the waiters are given to close an offer whose newcomer is dead, or whose time is up.
const head_start = 300ms

// Nobody nudges a follower before its first turn, so it has to keep reading the board. If a crowd
// did that with a large one, it would slow the line. So each rests for many times as long as it
// read.
const rest_per_read = 100
const longest_rest = 1s

type Follower {
  desk: Folder,
  name: Name,
  lookout: Lookout,
  // The last record that it has printed.
  printed: Match? = none,
  standing: Standing = :without_offer,
  // An offer whose newcomer has died. It's on the board until the next turn, but it's as good as
  // closed.
  dead_offer: Int? = none,
  trouble: Trouble = Trouble.new(),
}

// The version of the board that was last read from the line, and when to read another.
data Glance { version: io.Stat? = none, next: Uptime = 0s }

// Returns when the person's part is over.
pub fn follow(desk: Folder, name: Name) {
  var follower = Follower { desk, name, lookout: Lookout.new(desk) }, glance = Glance {}
  turn = turns.wait_for_turn(desk, uptime.now(), () => {
    follower.keep_up(edit glance) catch io.Error(error) { follower.trouble.sit_out(error) }
  })

  (own, seen) = turn.follow(name, follower.printed)
  follower.run(own, seen)
}

// Reports during the wait for the first turn, which may outlast an offer.
fn Follower.keep_up(edit self, edit glance: Glance) {
  began = uptime.now()
  if began < glance.next { return }
  version = @desk.version()
  if version == glance.version and not @lookout.has_dead_waiter() { return }
  seen = @desk.load()
  glance = Glance { next: began + min((uptime.now() - began) * rest_per_read, longest_rest) }

  // A command that's ahead in line may yet start the session.
  if @printed is not none or seen.session_of(@name) is not none {
    trail = seen.trail_since(@name, @printed)
    offer = @watch_offer(trail, seen)

    // If the board has changed, the newcomer may have left with the record.
    if @lookout.has_dead_waiter() and @desk.version() == version { @dead_offer = offer }
    @report(trail, seen)
  }

  glance.version = version
}

fn Follower.run(edit self, take own: Presence, take seen: Board) {
  loop {
    trail = seen.followers.get(own.id) else fail Forgotten {}
    {
      @report(trail, seen)
      if trail.ending is not none { return }
      @wait(edit own, trail, seen)
    } catch io.Error(error) {
      @trouble.sit_out(error)
    }

    seen = @desk.load()
  }
}

// Watches the session's open offer, if it has one, and returns its id.
fn Follower.watch_offer(edit self, trail: Trail, seen: Board) -> Int? {
  if seen.offer_for(trail.latest) is some(offer) and offer.id != @dead_offer {
    @lookout.watch([offer], seen)
    return offer.id
  }

  @lookout.watch([], seen)
  none
}

// Prints what's new. If a line fails, the next call goes on from that line.
fn Follower.report(edit self, trail: Trail, seen: Board) {
  var standing = seen.standing_on(trail)
  if standing is :offered(id) and id == @dead_offer { standing = :without_offer }

  // An offer that fell through did so before any record that's still to be printed.
  if @standing is :offered(id) and standing != @standing {
    // Its own record may have been forgotten while this process was in line.
    was_taken =
      trail.sessions().any(later => later == id or seen.record(later).handover?.replaces == id)
    @move_to(if was_taken { :matched(id) } else { :without_offer }, trail, seen)
  }

  for id in trail.sessions() {
    if @printed is some(last) and id <= last.id { continue }

    // The first is the record as it stands, and each later one is what its newcomer was given.
    session = seen.record(id)
    @print_record(if @printed is none { session } else { session.as_started() })
    @printed = session
  }

  @move_to(standing, trail, seen)
  if trail.ending is some(why) { output.print_ending(@desk, trail.latest, why) }
}

// An offer stays open while the disk holds the record up, but not while its reader does.
fn Follower.print_record(self, session: Match) {
  proved require board.is_real(session)

  record = deadlines.keep_offer_open(@desk, @name, () => output.durable_record(@desk, session))
  io.write_stdout(record)
}

fn Follower.move_to(edit self, standing: Standing, trail: Trail, seen: Board) {
  if standing == @standing { return }
  parties = seen.record(trail.latest).parties.posts()
  if parties.any(post => post.name() == trail.name and post.profile.asks) {
    io.write_stdout(messages.offer_news(@standing, standing, seen))
  }

  @standing = standing
}

// Returns when the board should be read again.
fn Follower.wait(edit self, edit own: Presence, trail: Trail, seen: Board) {
  offer = @watch_offer(trail, seen)
  if @lookout.deadline() is some(end) and uptime.now() >= end + head_start {
    @lapse(own, end)
    return
  }

  match @lookout.wait(edit own) {
    :news => {}
    :called => own.clear_bell()
    :due => {
      _ = tasks.sleep(head_start)
      if @lookout.has_dead_waiter() { @dead_offer = offer }
    }
  }

  @trouble.end()
}

// Lapses the offer, unless there's news of it before this process has its turn.
fn Follower.lapse(edit self, own: Presence, deadline: Uptime) {
  turn = turns.wait_unless(@desk, deadline, @trouble.is_ongoing, () => @lookout.has_news(own))
    else return
  _ = turn.make((edit board) => @lookout.deadlines.lapse_overdue(edit board, deadline))
  @trouble.end()
}
