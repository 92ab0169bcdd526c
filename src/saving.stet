// The guard that keeps a map or a listing from being saved over a song's list.
import io
import unicode
import ./reader

// This goes by what the file holds, since a list that comes through a pipe has no name to compare.
// The list that was read counts even if it has no sections.
pub fn would_overwrite(list: [u8], out: Path?) -> Bool {
  path = out else return false
  if io.stat(path)?.kind != :file { return false }
  held = io.read(path)
  held == list or is_list(held)
}

// Whether a file is meant as a list, even one that would be refused.
fn is_list(file: [u8]) -> Bool {
  reader.with_plain_breaks(as_text(file)).lines().any(line => {
    line.cut(':') is (heading, some(_)) and unicode.trim(heading).equals_no_case_ascii("section")
  })
}

// Some editors save as UTF-16, with a byte order mark. The command can't read such a list, but
// it's still someone's work.
fn as_text(file: [u8]) -> Text {
  match file {
    [0xff, 0xfe, ..] => Text.from_utf16(file.chunks(2).filter_map(pair => pair.le16(0)))
    [0xfe, 0xff, ..] => Text.from_utf16(file.chunks(2).filter_map(pair => pair.be16(0)))
    else => file.utf8_lossy()
  }
}
