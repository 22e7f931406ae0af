// Tells what this program leaves in line/ and waiters/ from other people's files. Its own are
// empty, and have names of an exact form.
import codec
import file_details
import unix { Metadata }

pub fn random_tag(bytes: Size) -> Text { codec.hex(Random.bytes(bytes)) }

pub fn is_tag(text: Str, bytes: Size) -> Bool {
  text.size == 2 * bytes and text.bytes.all(digit => digit is '0'..='9' | 'a'..='f')
}

// Returns none for anything but an empty file, even for a link to one.
pub fn empty_file(path: Path) -> Metadata? {
  found = try file_details.metadata(path, follow: false)
  if found.kind is :file and found.size == 0 { found } else { none }
}
