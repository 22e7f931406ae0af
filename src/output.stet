// Prints what people act on, once it's sure to outlast a power cut.
import io
import ./board { Match }
import ./deadlines
import ./folder { Folder }
import ./messages
import ./names { Name }
import ./trails { Ending }

// `followed` is someone whose offers can't be shown until this record has been.
pub fn print_record(desk: Folder, session: Match, followed: Name? = none) {
  proved require board.is_real(session)
  claim before io.write_stdout(_) { io.sync returned _ }

  if followed is some(name) {
    deadlines.keep_offer_open(desk, name, () => desk.make_durable())
  } else {
    desk.make_durable()
  }

  io.write_stdout(messages.session(session))
}

pub fn print_ending(desk: Folder, session: Int, why: Ending) {
  claim before io.write_stdout(_) { io.sync returned _ }

  desk.make_durable()
  io.write_stdout(messages.session_over(session, why))
}
