// The line for the shared folder's lock, which by itself would be given in any order.
//
// A process that can't have the lock at once puts a ticket in line/, named after the time when its
// post or command was sent, and lets every earlier ticket go first. It renews the ticket as it
// waits, so one that hasn't been renewed belongs to a process that's frozen or dead, and is passed.
// Only the lock keeps turns apart, so trouble with a ticket can't do more than change their order.
import file_details
import io
import tasks
import ./marks
import ./uptime { Uptime }

const time_digits = 16
const tag_bytes = 8

const renewal_interval = 200ms
const ticket_life = 1500ms
const long_wait = 10s
const time_to_rejoin = 50ms

// Each turn takes at least this long, so those who are far back needn't look often.
const shortest_turn = 2ms

// An empty file, which needs no room on a full disk.
pub unique type Ticket { top: Path, name: Text, pub readonly sent: Uptime }
  cleanup discard(top, name)

fn file_of(top: Path, name: Str) -> Path { "{top}/line/{name}" }

pub fn Ticket.new(top: Path, sent: Uptime) -> Ticket {
  ticket = Ticket {
    top,
    name: "{sent.micros().zero_pad(time_digits)}-{marks.random_tag(tag_bytes)}",
    sent,
  }

  ticket.renew()
  ticket
}

// Puts the ticket back too, if it has been passed. If the disk won't take it, its owner still lets
// the earlier ones go first, and the turn finds out whether anything had to be written.
pub fn Ticket.renew(self) {
  @write() catch io.Error(_) {}
}

fn Ticket.write(self) {
  file = file_of(@top, @name)
  if not io.exists(file) {
    make_line(@top)
    _ = io.open_to_write(file, durable: false)
  }

  uptime.stamp(file)
}

// Unlike io.make_folders, this can't bring back a shared folder that has been removed.
fn make_line(top: Path) {
  file_details.make_folder("{top}/line", 0o777, durable: false) catch e {
    if e.reason is not :exists { fail e }
  }
}

// A ticket that's left behind only runs out.
fn discard(top: Path, name: Str) {
  io.remove(file_of(top, name), durable: false) catch io.Error(_) {}
}

// Takes up an old place in line, and leaves time for those who do so at the same moment.
pub fn rejoin(top: Path, sent: Uptime) -> Ticket {
  ticket = Ticket.new(top, sent)
  _ = tasks.sleep(time_to_rejoin)
  ticket
}

// Returns the folder's lock, once everything that was sent earlier has had it. Calls `meanwhile`
// several times a second until then.
pub fn wait_for_lock<E>(top: Path, sent: Uptime, meanwhile: fn() fails E) -> io.Lock {
  var ahead = still_waiting(top, earlier_tickets(top, sent))
  if ahead.is_empty() and try_lock(top, 0s) is some(lock) { return lock }

  ticket = Ticket.new(top, sent)
  began = uptime.now()
  var renewed = began
  loop {
    if not ahead.is_empty() {
      _ = tasks.sleep(min(ahead.size * shortest_turn, renewal_interval))
    } else if try_lock(top, renewal_interval) is some(lock) {
      return lock
    }

    if tasks.is_canceled() { fail io.error(top, :canceled) }
    woke = uptime.now()
    if woke - renewed >= renewal_interval {
      ticket.renew()
      if renewed < began + long_wait <= woke { report_long_wait(top) }
      renewed = woke
      meanwhile()
    }

    // A crowd can't afford to list the line each time that it looks.
    ahead = still_waiting(top, ahead)
    if ahead.is_empty() { ahead = still_waiting(top, earlier_tickets(top, sent)) }
  }
}

fn try_lock(top: Path, wait: Duration) -> io.Lock? {
  io.lock("{top}/", wait) catch io.Error { reason: :busy, .. } { return none }
}

fn report_long_wait(top: Path) {
  io.print_error(
    "waiting for the lock on {top}/: end the run that has it, if `status` gives a warning"
  )
}

data Entry { name: Text, sent: Uptime }

fn entry_named(name: Str) -> Entry? {
  (time, tag) = name.cut('-')
  if time.size != time_digits or not marks.is_tag(try tag, tag_bytes) { return none }
  Entry { name, sent: (try time.parse_digits(10)) * 1us }
}

// Returns them with the earliest last. Those from the future are from before a reboot, and are
// included so that they're cleared away.
fn earlier_tickets(top: Path, sent: Uptime) -> List<Entry> {
  names = io.list_names("{top}/line") catch io.Error { reason: :missing | :not_folder, .. } { [] }
  listed = uptime.now()
  names
    .filter_map(name => entry_named(name))
    .filter(entry => entry.sent < sent or entry.sent > listed)
    .reversed()
}

// Drops tickets from the head of the line, until it comes to one whose owner is waiting.
fn still_waiting(top: Path, take line: List<Entry>) -> List<Entry> {
  while line.last() is some(first) {
    if marks.empty_file(file_of(top, first.name)) is some(file) {
      if is_recent(first.sent) or is_recent(uptime.stamp_in(file.modified)) { break }
      discard(top, first.name)
    }

    _ = line.pop()
  }

  line
}

fn is_recent(time: Uptime) -> Bool { 0s <= uptime.now() - time < ticket_life }
