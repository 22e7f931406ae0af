// Sitting out a failure to write, as on a full disk, which may well pass.
import io
import tasks
import ./uptime

const retry_interval = 1s

// A spell of trouble lasts from a failure until `end` is called.
pub type Trouble { pub readonly is_ongoing: Bool = false }

pub fn Trouble.new() -> Trouble { Trouble {} }

// A folder that's gone and a reader that has left won't be back.
fn may_pass(error: io.Error) -> Bool { error.reason is not (:missing | :not_folder | :closed) }

// Returns when it's time to try again. Fails with the error if that's no use, or after a cancel.
pub fn Trouble.sit_out(edit self, error: io.Error) {
  if tasks.is_canceled() or not may_pass(error) { fail error }
  if not @is_ongoing {
    io.print_error("meet: {error.unquoted()}, so trying again every second")
  }

  @is_ongoing = true

  // Everyone tries again at the same moment, so that the line can put them in order.
  now = uptime.now()
  _ = tasks.sleep(now.round_down(retry_interval) + retry_interval - now)
  if tasks.is_canceled() { fail error }
}

pub fn Trouble.end(edit self) { @is_ongoing = false }
