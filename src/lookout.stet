// Watches offers on behalf of one process, for a waiter's death and for the end of their time.
// It also notices when the process's own place is lost.
//
// An offer of relief has no process but its newcomer's, so others have to watch it. They learn of
// it by a nudge, which costs no turn, since there may be a crowd of them.
import tasks
import ./board { Board, Match }
import ./deadlines { Deadlines }
import ./folder { Folder }
import ./next_save { NextSave }
import ./posts { WaiterId }
import ./presence { Forgotten, Presence }
import ./uptime { Uptime }

const usual_time_to_save = 50ms

// How often to check that the folder still knows this process, as nobody may be left to ring it.
const check_interval = 10s

pub type Lookout {
  desk: Folder,
  offers: List<Match> = [],
  pub readonly deadlines: Deadlines,
  // The processes of those whom the offers would take from the queue.
  waiters: List<WaiterId> = [],
  save_after_nudge: NextSave,
  next_check: Uptime,
}

// `called` means that the bell rang or the task was canceled.
pub type Wake = called | news | due

pub fn Lookout.new(desk: Folder) -> Lookout {
  Lookout {
    desk,
    deadlines: Deadlines.new(desk),
    save_after_nudge: NextSave.new(desk),
    next_check: uptime.now() + check_interval,
  }
}

// Watches just these offers.
pub fn Lookout.watch(edit self, offers: [Match], seen: Board) {
  @offers = offers
  @deadlines.track(offers, seen)
  @waiters = offers.flat_map(offer => offer.posts_from_queue()).map(post => post.waiter)
}

pub fn Lookout.deadline(self) -> Uptime? { @offers.map(offer => @deadlines.of(offer)).min() }

pub fn Lookout.has_dead_waiter(self) -> Bool {
  @waiters.any(id => not presence.is_alive(@desk.top, id))
}

// Returns true if a turn would close one of the offers.
pub fn Lookout.is_due(self) -> Bool {
  (@deadline() is some(end) and uptime.now() >= end) or @has_dead_waiter()
}

// Leaves a nudge unanswered for `delay`.
pub fn Lookout.wait(edit self, edit own: Presence, delay: Duration = 0s) -> Wake {
  loop {
    until = if @save_after_nudge.is_awaited() {
      uptime.now() + presence.poll_interval
    } else {
      @deadline()
    }

    if own.wait(@waiters, min(until else @next_check, @next_check), delay) { return :called }
    if @has_news(own) { return :news }
    if @is_due() { return :due }
  }
}

fn Lookout.check_place(edit self, own: Presence) {
  if uptime.now() < @next_check { return }
  if not presence.is_alive(@desk.top, own.id) or not @desk.mentions(own.id) { fail Forgotten {} }
  @next_check = uptime.now() + check_interval
}

// Returns true if a nudge calls for the board to be read again.
pub fn Lookout.has_news(edit self, own: Presence) -> Bool {
  @check_place(own)
  was_nudged = own.was_nudged()
  if was_nudged {
    own.clear_nudge()
    @save_after_nudge.start_awaiting()
    _ = tasks.sleep(usual_time_to_save)  // So that one look will usually do.
  }

  @save_after_nudge.has_come() or was_nudged
}
