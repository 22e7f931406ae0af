// A turn rings and nudges before it saves. So a process that hears either has to look at the board
// at once, and again after the next save, which may be the one with the news.
import io
import ./folder { Folder }

// `last` is the version of the board to look past, while a save is awaited.
pub type NextSave { desk: Folder, last: io.Stat? = none }

pub fn NextSave.new(desk: Folder) -> NextSave { NextSave { desk } }

pub fn NextSave.start_awaiting(edit self) { @last = @desk.version() }
pub fn NextSave.stop_awaiting(edit self) { @last = none }
pub fn NextSave.is_awaited(self) -> Bool { @last is not none }

// Returns true just once, when the save that's awaited has been made.
pub fn NextSave.has_come(edit self) -> Bool {
  if not @is_awaited() or @last == @desk.version() { return false }
  @stop_awaiting()
  true
}
