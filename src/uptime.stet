// The time since the machine started. All processes agree on it, whatever is done to the date.
import file_details
import system { FileTime }

pub type Uptime = Duration

pub fn now() -> Uptime { Clock.monotonic_micros() * 1us }

// Keeps the present Uptime as a file's modification time, which needs neither room nor a sync.
pub fn stamp(file: Path) {
  time = FileTime.from_nanos(now().micros() * 1000)
  file_details.set_times(file, time, time)
}

// A file that hasn't been stamped yet has the date, which reads as far in the future.
pub fn stamp_in(modified: FileTime) -> Uptime { modified.moment() - Moment.from_seconds(0) }
