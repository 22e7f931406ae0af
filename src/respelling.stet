// Brings the names on a saved board up to date.
import json
import ./board { Board }
import ./names { Name }

// Gives each name the spelling that it would get if it were typed today, which an earlier version
// may not have saved. A name is left alone if it can no longer be typed, or for as long as its new
// spelling would break one of the board's rules, as when both spellings are in sessions.
pub fn respelled(take seen: Board) -> Board {
  for saved in seen.names() {
    current = Name.read("{saved}") else continue
    if current == saved { continue }
    proposed = json.encode(seen).replace(json.encode(saved), json.encode(current))
    seen = json.decode_saved<Board>(proposed) catch _ { continue }
  }

  seen
}
