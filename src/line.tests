import system { Disks, FakeDisk }
import ./uptime

with Fs, Disk, Disks, FileInfo, FileControl = FakeDisk.new()

// Returns how long it took to get the lock.
fn time_to_lock() -> Duration {
  sent = uptime.now()
  _ = wait_for_lock("desk", sent, () => {})
  uptime.now() - sent
}

test "however many are frozen in line, they hold up the rest by 2 seconds at most, and only once" {
  io.make_folders("desk")
  _frozen = List.filled_by(each(1, 20), _ => Ticket.new("desk", uptime.now()))
  _ = tasks.sleep(1ms)
  expect 1s < time_to_lock() < 2s
  expect time_to_lock() < 50ms and io.list_names("desk/line").is_empty()
}

test "a ticket from before a reboot is cleared away, and anything else is left alone" {
  io.make_folders("desk/line")
  io.save("desk/line/notes.txt", "mine")
  io.save("desk/line/{(uptime.now() + 1h).micros().zero_pad(16)}-0123456789abcdef", "")
  expect time_to_lock() < 50ms and io.list_names("desk/line") == ["notes.txt"]
}

test "someone whose ticket can't be written still gets the lock" {
  io.make_folders("desk")
  io.save("desk/line", "")
  var lock = some(io.lock("desk/"))
  (_, waited) = tasks.all(
    () => {
      _ = tasks.sleep(1s)
      lock = none
    },
    () => time_to_lock(),
  )

  expect 1s <= waited < 1.2s
}
