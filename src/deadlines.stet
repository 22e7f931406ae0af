// When an offer lapses. That's at the later of two times, both of them in time since boot.
//
// The first is its earliest deadline.
// - For an offer of relief, that's saved in Board.deadlines by the turn that makes it, since there
//   may be no process to time it. Any turn lapses it.
// - For any other, or until that has been saved, each process that watches the offer counts from
//   when it first saw it. Only such a process lapses it.
//
// The second is the time to answer after its clock was last started. The clock is a file in one
// party's folder, which takes no sync, so it can be started once a slow save has ended. That's done
// by the turn that makes the offer, and by a follower that the disk keeps from showing it.
import io
import tasks
import ./board { Board, Match }
import ./folder { Folder }
import ./names { Name }
import ./posts { WaiterId }
import ./presence
import ./uptime { Uptime }

const slow_save = 500ms

// The offers that one process or one turn is timing.
pub type Deadlines { desk: Folder, earliest: Map<Int, Uptime> = Map() }

pub fn Deadlines.new(desk: Folder) -> Deadlines { Deadlines { desk } }

pub fn Deadlines.saved_on(seen: Board, desk: Folder) -> Deadlines {
  var saved = Deadlines.new(desk)
  for id, earliest in seen.deadlines { saved.earliest[id] = earliest }
  saved
}

// Times just these offers. One that was being timed already keeps its earliest deadline.
pub fn Deadlines.track(edit self, offers: [Match], seen: Board) {
  now = uptime.now()
  @earliest = Map.of(
    offers,
    offer => (
      offer.id,
      @earliest.get(offer.id) else seen.deadlines.get(offer.id) else (now + offer.time_to_answer()),
    ),
  )
}

// The clock can only put a deadline off, so it isn't read until the earliest one has come.
pub fn Deadlines.of(self, offer: Match) -> Uptime {
  earliest = @earliest[offer.id]
  if uptime.now() < earliest { return earliest }
  started = presence.clock_started(@desk.top, timekeeper(offer)) else return earliest
  max(earliest, started + offer.time_to_answer())
}

pub fn Deadlines.lapse_overdue(self, edit seen: Board, now: Uptime) {
  for id, _ in @earliest {
    offer = seen.matches.get(id) else continue
    if not offer.is_session() and now >= @of(offer) { seen.lapse(id) }
  }
}

// Gives an offer its whole time from now. If the disk won't take that, its deadline stands.
pub fn start_clock(desk: Folder, offer: Match) {
  presence.start_clock(desk.top, timekeeper(offer)) catch io.Error(_) {}
}

fn timekeeper(offer: Match) -> WaiterId { offer.posts_from_queue()[0].waiter }

// A follower can't show an offer while it waits for the disk. So while that's slow, this keeps
// restarting any offer that its person has to answer. One that's frozen stops doing so.
pub fn keep_offer_open<T, E>(desk: Folder, name: Name, saving: fn() -> T fails E) -> T {
  tasks.cancel_when(saving, () => {
    while tasks.sleep(slow_save) is :woke {
      restart_offer_to(desk, name) catch _ {}
    }
  })
}

fn restart_offer_to(desk: Folder, name: Name) {
  for offer in desk.load().relief_offers() {
    if offer.unconfirmed().any(post => post.name() == name) { start_clock(desk, offer) }
  }
}
