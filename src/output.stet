// Prints what people act on, once it's sure to outlast a power cut.
import io
import ./board { Match }
import ./folder { Folder }
import ./messages
import ./trails { Ending }

// Returns the line to print for a session, once that's safe on disk.
pub fn durable_record(desk: Folder, session: Match) -> Text {
  proved require board.is_real(session)
  claim before messages.session(_) { io.sync returned _ }
  claim if succeeds { io.sync returned _ }

  desk.make_durable()
  messages.session(session)
}

pub fn print_record(desk: Folder, session: Match) {
  proved require board.is_real(session)
  claim before io.write_stdout(_) { io.sync returned _ }

  io.write_stdout(durable_record(desk, session))
}

pub fn print_ending(desk: Folder, session: Int, why: Ending) {
  claim before io.write_stdout(_) { io.sync returned _ }

  desk.make_durable()
  io.write_stdout(messages.session_over(session, why))
}
