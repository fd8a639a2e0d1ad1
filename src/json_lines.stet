// Reads a file that has a JSON object on each line. A bad line doesn't hold up the others.
import json { Json }
import ./documents { Id }
import ./salvage

pub data JsonLine { number: Int, text: [u8] }

// `ids` are the documents that the line can still be seen to name. They may have been sent before.
pub data Unreadable { line: Int, reason: Text, ids: List<Id> }

// Whether the file has a line with this number that isn't blank.
pub spec fn has_line(input: [u8], number: Int) -> Bool {
  lines = (input.strip_prefix("\u{feff}") else input).parts('\n')
  1 <= number <= lines.size and not lines[number - 1].trim().is_empty()
}

// The lines that aren't blank, in order.
pub fn split(input: [u8]) -> List<JsonLine> {
  claim every wanted: Int {
    result.count(line => line.number == wanted) == if has_line(input, wanted) { 1 } else { 0 }
  }

  spec all = (input.strip_prefix("\u{feff}") else input).parts('\n')
  var lines = List<JsonLine>(), number = 0
  for text in (input.strip_prefix("\u{feff}") else input).split('\n') {
    invariant 0 <= number <= all.size and _rest.remaining() == all[number..]
    invariant every wanted: Int {
      lines.count(line => line.number == wanted)
        == if wanted <= number and has_line(input, wanted) { 1 } else { 0 }
    }

    number += 1
    if not text.trim().is_empty() { lines.push(JsonLine { number, text }) }
  }

  lines
}

pub fn JsonLine.decode<T: Json + Owned>(self) -> T {
  json.decode_strict<T>(@text) catch e {
    reason = "{e}".replace("line 1: ", "")  // The decoder takes each line for a whole file.
    fail Unreadable { line: @number, reason, ids: salvage.ids_in(@text) }
  }
}
