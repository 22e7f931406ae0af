// How waiting processes see and wake each other. Each has a folder of its own in waiters/, which it
// keeps locked. The kernel drops that lock however the process ends, so a folder that can be locked
// belongs to a dead one. To wake a process, another one puts a file, the bell, in its folder. A
// nudge is a second such file, which only asks it to read the board, and not to take a turn.
// A third is the clock of the process's offer, which deadlines.stet explains.
import file_details
import file_watch
import io
import tasks
import ./marks
import ./posts { WaiterId }
import ./uptime { Uptime }

const id_bytes = 16

// How often to look for a partner's death during an offer, which the kernel doesn't announce.
pub const poll_interval = 200ms

// The board, or this process's own folder, has been removed or replaced.
pub data Forgotten {}

pub type Presence {
  top: Path,
  pub readonly id: WaiterId,
  lock: io.Lock,
  // There's no watch if the user has run out of them, often at 128. The bell is then polled.
  watch: file_watch.TreeWatch?,
}

fn folder_of(top: Path, id: WaiterId) -> Path { "{top}/waiters/{id}" }
fn bell_of(top: Path, id: WaiterId) -> Path { "{folder_of(top, id)}/bell" }
fn nudge_of(top: Path, id: WaiterId) -> Path { "{folder_of(top, id)}/nudge" }
fn clock_of(top: Path, id: WaiterId) -> Path { "{folder_of(top, id)}/clock" }

// The caller has to hold the shared folder's lock, or a sweep could come between the making of this
// folder and its locking.
pub fn Presence.open(top: Path) -> Presence {
  id = WaiterId(marks.random_tag(id_bytes))
  own = folder_of(top, id)
  io.make_folders(own, durable: false)
  Presence { top, id, lock: io.lock("{own}/"), watch: try_watch(own) }
}

fn try_watch(own: Path) -> file_watch.TreeWatch? {
  file_watch.watch_tree(own, []) catch _ { return none }
}

// Returns true when the bell rings or the task is canceled. Returns false when one of the partners
// dies, the deadline passes or a nudge has waited for `delay`.
pub fn Presence.wait(
  edit self,
  partners: [WaiterId],
  deadline: Uptime,
  delay: Duration = 0s,
) -> Bool {
  var nudged: Uptime? = none
  while not tasks.is_canceled() {
    if @was_rung() { return true }
    if not io.exists(folder_of(@top, @id)) { fail Forgotten {} }
    if uptime.now() >= deadline { return false }
    if nudged is none and @was_nudged() { nudged = uptime.now() }
    if nudged is some(time) {
      if uptime.now() >= time + delay { return false }
    } else if partners.any(partner => not is_alive(@top, partner)) {
      return false
    }

    is_idle = partners.is_empty() and nudged is none
    @pause(if is_idle { deadline - uptime.now() } else { poll_interval })
  }

  true
}

fn Presence.pause(edit self, longest: Duration) {
  if edit @watch is some(watch) {
    _ = tasks.limit_waits(longest, () => watch.next())
  } else {
    _ = tasks.sleep(min(longest, poll_interval))
  }
}

pub fn Presence.was_rung(self) -> Bool { io.exists(bell_of(@top, @id)) }
pub fn Presence.clear_bell(self) { io.remove(bell_of(@top, @id), durable: false) }

pub fn ring(top: Path, id: WaiterId) { _ = io.open_to_write(bell_of(top, id), durable: false) }

pub fn Presence.was_nudged(self) -> Bool { io.exists(nudge_of(@top, @id)) }
pub fn Presence.clear_nudge(self) { io.remove(nudge_of(@top, @id), durable: false) }

pub fn nudge(top: Path, id: WaiterId) { _ = io.open_to_write(nudge_of(top, id), durable: false) }

pub fn start_clock(top: Path, id: WaiterId) {
  _ = io.open_to_write(clock_of(top, id), durable: false)
  uptime.stamp(clock_of(top, id))
}

pub fn clock_started(top: Path, id: WaiterId) -> Uptime? {
  file = try io.stat(clock_of(top, id))
  started = uptime.stamp_in(file.modified)
  if started <= uptime.now() { started } else { none }
}

// The probe is a shared lock, so that two probes can't take each other for the owner.
pub fn is_alive(top: Path, id: WaiterId) -> Bool {
  _probe = io.lock("{folder_of(top, id)}/", 0s, shared: true) catch e {
    if e.reason is :busy { return true }
    if e.reason is :missing or not has_folder(top, id) { return false }
    fail e
  }

  false
}

fn has_folder(top: Path, id: WaiterId) -> Bool {
  file_details.metadata(folder_of(top, id), follow: false)?.kind == :folder
}

// Leaves out anything in waiters/ that isn't named like a process's folder.
fn list(top: Path) -> List<WaiterId> {
  names = io.list_names("{top}/waiters") catch io.Error { reason: :missing, .. } { [] }
  names.filter(name => marks.is_tag(name, id_bytes)).map(name => WaiterId(name))
}

pub fn all_alive(top: Path) -> Set<WaiterId> { Set.of(list(top).filter(id => is_alive(top, id))) }

// Removes the folders of dead processes, and returns the live ones. The caller has to hold the
// shared folder's lock.
pub fn sweep(top: Path) -> Set<WaiterId> {
  alive = all_alive(top)
  for id in list(top) {
    if not alive.has(id) {
      clear_away(top, id) catch io.Error(_) {}  // What's left behind holds nobody up.
    }
  }

  alive
}

fn clear_away(top: Path, id: WaiterId) {
  if not has_folder(top, id) { return }
  for file in [bell_of(top, id), nudge_of(top, id), clock_of(top, id)] {
    if marks.empty_file(file) is not none { io.remove(file, durable: false) }
  }

  _ = io.remove_folder_if_empty(folder_of(top, id), durable: false)
}
