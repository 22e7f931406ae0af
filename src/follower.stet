// A process that reports on one person's appointment. It may be frozen at any moment, so after its
// first turn it takes the folder's lock only to lapse an offer that nobody else has.
import io
import tasks
import ./board { Board, Match, Standing }
import ./folder { Folder }
import ./line { Uptime }
import ./lookout { Forestalled, Lookout }
import ./names { Name }
import ./output
import ./presence { Presence }
import ./trails { Trail }
import ./trouble { Trouble }
import ./waiter

// How long the waiters are given to close an offer whose newcomer is dead, or whose time is up.
const head_start = 300ms

// The board, or this process's own folder, has been removed.
pub data Forgotten {}

type Follower {
  desk: Folder,
  own: Presence,
  lookout: Lookout,
  records_printed: Size = 0,
  standing: Standing = :queued,
  // An offer whose newcomer has died. It's on the board until the next turn, but it's as good as
  // closed.
  dead_offer: Int? = none,
  trouble: Trouble = Trouble.new(),
}

// Returns when the person's part is over.
pub fn follow(desk: Folder, name: Name) {
  (own, seen) = desk.follow(name)
  var follower = Follower { desk, own, lookout: Lookout.new(desk) }
  follower.run(seen)
}

fn Follower.run(edit self, take seen: Board) {
  loop {
    trail = seen.followers.get(@own.id) else fail Forgotten {}
    {
      @report(trail, seen)
      if trail.ending is not none { return }
      @wait(trail, seen)
    } catch io.Error(error) {
      @trouble.sit_out(error)
    }

    seen = @desk.load()
  }
}

fn Follower.open_offer(self, trail: Trail, seen: Board) -> Match? {
  offer = try seen.offer_for(trail.latest)
  if offer.id == @dead_offer { none } else { offer }
}

// Prints what's new. If a line fails, the next call goes on from that line.
fn Follower.report(edit self, trail: Trail, seen: Board) {
  var standing = seen.standing_on(trail)
  if standing is :offered(id) and id == @dead_offer { standing = :queued }

  // An offer that fell through did so before any record that's still to be printed.
  if @standing is :offered(id) and standing != @standing {
    @move_to(if trail.has(id) { :matched(id) } else { :queued }, trail, seen)
  }

  for id in trail.sessions()[@records_printed..] {
    // The first is the record as it stands, and each later one is what its newcomer was given.
    session = seen.record(id)
    output.print_record(@desk, if @records_printed == 0 { session } else { session.as_started() })
    @records_printed += 1
  }

  @move_to(standing, trail, seen)
  if trail.ending is some(why) { output.print_ending(@desk, trail.latest, why) }
}

fn Follower.move_to(edit self, standing: Standing, trail: Trail, seen: Board) {
  if standing == @standing { return }
  parties = seen.record(trail.latest).parties.posts()
  if parties.any(post => post.name() == trail.name and post.profile.asks) {
    io.write_stdout(waiter.news(@standing, standing, seen))
  }

  @standing = standing
}

// Returns when the board should be read again.
fn Follower.wait(edit self, trail: Trail, seen: Board) {
  offer = @open_offer(trail, seen)
  @lookout.watch(if offer is some(open) { [open] } else { [] }, seen)
  if @lookout.deadline() is some(end) and line.now() >= end + head_start {
    @lapse(end) catch Forestalled(_) { return }
  } else {
    match @lookout.wait(edit @own) {
      :news => {}
      :called => {
        if not presence.is_alive(@desk.top, @own.id) { fail Forgotten {} }
        @own.clear_bell()
      }
      :due => {
        _ = tasks.sleep(head_start)
        if @lookout.has_lost_newcomer() { @dead_offer = offer?.id }
      }
    }
  }

  @trouble.end()
}

fn Follower.lapse(edit self, deadline: Uptime) {
  _ticket = if @trouble.is_ongoing { some(line.rejoin(@desk.top, deadline)) } else { none }
  desk = copy @desk
  turn = desk.wait_for_turn(deadline, () => if @lookout.has_news(@own) { fail Forestalled {} })
  _ = turn.make((edit board) => @lookout.lapse_overdue(edit board, deadline))
}
