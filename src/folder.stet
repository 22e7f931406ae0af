// The shared folder, and what can be learned from its board.json without a turn.
import io
import json
import ./board { Board }
import ./posts { WaiterId }
import ./respelling { respelled }

pub type Folder { pub top: Path }

pub data Damaged { reason: Text }

pub fn Folder.board_file(self) -> Path { "{@top}/board.json" }

// Whoever saved the board last may have been killed between its rename and its sync. So what a turn
// has seen isn't sure to outlast a power cut until this returns.
pub fn Folder.make_durable(self) { io.sync(@top) }

// Returns true if no turn could be had for this long, and nobody else's changed the board. In a
// rush, the lock may never be seen free, though nobody keeps it. Fails if the folder is missing.
pub fn Folder.is_held_for(self, time: Duration) -> Bool {
  before = @load()
  _probe = io.lock("{@top}/", time, shared: true) catch io.Error { reason: :busy, .. } {
    return @load() == before
  }

  false
}

// Tells one saved board from the next, without reading it.
pub fn Folder.version(self) -> io.Stat? { io.stat(@board_file()) }

// Returns false if a process isn't on the board. A crowd couldn't afford to decode it for that.
pub fn Folder.mentions(self, id: WaiterId) -> Bool {
  saved = io.read(@board_file()) catch io.Error { reason: :missing, .. } { return false }
  saved.contains("{id}")
}

// Returns the board as the last turn saved it.
pub fn Folder.load(self) -> Board {
  saved = io.read(@board_file()) catch io.Error { reason: :missing, .. } {
    if not io.exists(@top) { fail io.error("{@top}/", :missing) }
    return Board.new()
  }

  seen = json.decode_saved<Board>(saved) catch e { fail Damaged { reason: "{e}" } }
  if seen.has_impossible_count() { fail Damaged { reason: "its last place or id is too large" } }
  respelled(seen)
}
