// A process that reports on one person's appointment. It may be frozen at any moment, so after its
// first turn it keeps away from the folder's lock.
import io
import ./board { Board }
import ./folder { Folder }
import ./lookout { Lookout }
import ./names { Name }
import ./output
import ./presence { Presence }
import ./trails { Trail }
import ./trouble { Trouble }

// The board, or this process's own folder, has been removed.
pub data Forgotten {}

type Follower {
  desk: Folder,
  own: Presence,
  lookout: Lookout,
  records_printed: Size = 0,
  trouble: Trouble = Trouble.new(),
}

// Returns when the person's part is over.
pub fn follow(desk: Folder, name: Name) {
  (own, seen) = desk.follow(name)
  var follower = Follower { desk, own, lookout: Lookout.new(desk) }
  follower.run(seen)
}

fn Follower.run(edit self, take seen: Board) {
  loop {
    trail = seen.followers.get(@own.id) else fail Forgotten {}
    {
      @report(trail, seen)
      if trail.ending is not none { return }
      @wait()
    } catch io.Error(error) {
      @trouble.sit_out(error)
    }

    seen = @desk.load()
  }
}

// Prints what's new. If a line fails, the next call goes on from that line.
fn Follower.report(edit self, trail: Trail, seen: Board) {
  for id in trail.sessions()[@records_printed..] {
    output.print_record(@desk, seen.record(id))
    @records_printed += 1
  }

  if trail.ending is some(why) { output.print_ending(@desk, trail.latest, why) }
}

fn Follower.wait(edit self) {
  if @lookout.wait(edit @own) is :called {
    if not presence.is_alive(@desk.top, @own.id) { fail Forgotten {} }
    @own.clear_bell()
  }

  @trouble.end()
}
