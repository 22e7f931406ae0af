// Things that go wrong, and ways to try them at every moment.
import io
import sim
import server/scenarios { start_command, write_file }
import ./commands { arrive, finish }

pub fn hold_lock() -> io.Lock { scenarios.main_host().run_function(() => io.lock("desk/")) }

// A turn that's killed before it saves leaves bells like these.
pub fn ring_every_bell() {
  for id in scenarios.main_host().run_function(() => io.list_names("desk/waiters")) {
    write_file("desk/waiters/{id}/bell", "")
  }
}

pub type WriteFailure = full_disk | size_limit | failing_disk

pub fn fail_writes(failure: WriteFailure?) {
  scenarios.main_host().edit_disk(disk => {
    disk.free_bytes = if failure == :full_disk { 0 } else { 1_000_000_000 }
    disk.max_file_size = if failure == :size_limit { 0 } else { 1 << 30 }
    disk.write_errors_one_in = if failure == :failing_disk { 1 } else { 0 }
  })
}

// A handshake makes fewer file operations than this.
const last_operation = 300

// Calls `meanwhile` before each file operation that's made `during` something, and last after it.
pub fn at_each_operation<T>(during: concurrent fn(), meanwhile: concurrent fn() -> T) -> T {
  operation = each(1..=last_operation)
  (_, outcome) = sim.pause_at_file_operation(operation, 1m, () => during(), _ => meanwhile())
  if operation == last_operation { expect outcome is none }  // So no operation was left out.
  take outcome else meanwhile()
}

// Starts either command at each point of the other. Returns their exit codes, in the order given.
pub fn race(one: Str, other: Str) -> (Int?, Int?) {
  is_swapped = each(false, true)
  first = start_command("desk {if is_swapped { other } else { one }}")
  second =
    at_each_operation(() => finish(first), () => arrive(if is_swapped { one } else { other }))
  codes = (first.wait_for_exit(1m), second.wait_for_exit(1m))
  scenarios.wait(1s)
  if is_swapped { (codes.1, codes.0) } else { codes }
}
