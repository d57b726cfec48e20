// The lines of an input file, and what's wrong with them.

pub data Source {
  name: Text,
  lines: List<List<u8>>,
  // The file isn't empty, and doesn't end with a line break.
  ends_mid_line: Bool = false,
}

pub data Place { file: Text, line_number: Int }

pub Place is Shown {
  fn text(self) -> Text { "{@file}:{@line_number}" }
}

pub fn Source.place(self, index: Int) -> Place { Place { file: @name, line_number: index + 1 } }

// Why a line can't be used.
pub data Invalid { reason: Text }

pub data Problem { place: Place, reason: Text, has_unknown_platform: Bool = false }

pub Problem is Shown {
  fn text(self) -> Text { "{@place}: {@reason}" }
}

// A tab counts as a blank. In UTF-8, the controls from U+0080 to U+009F start with the byte 0xc2.
pub fn has_control_character(text: [u8]) -> Bool {
  for at, byte in text {
    if (byte < ' ' and byte != '\t') or byte == 0x7f { return true }
    if byte == 0xc2 and text.get(at + 1) is some(0x80..=0x9f) { return true }
  }

  false
}

// Returns none for a blank line or a comment.
pub fn content(line: [u8]) -> [u8]? {
  // This covers comments too, since a file whose lines end in a bare CR would be one long comment.
  if has_control_character(line) { fail Invalid { reason: "the line has a control character" } }

  trimmed = line.trim()
  if trimmed.is_empty() or trimmed.starts_with("#") { return none }
  trimmed
}

pub fn decode(line: [u8]) -> Str {
  line.utf8() else fail Invalid { reason: "the line isn't UTF-8" }
}

// Calls `handle` with the index and text of each line that says something. Returns a problem for
// each that's invalid.
pub fn Source.each_line(self, handle: fn(Int, Str) fails Invalid) -> List<Problem> {
  var problems = List<Problem>()
  for index, line in @lines {
    {
      if content(line) is some(bytes) { handle(index, decode(bytes)) }
    } catch e {
      problems.push(Problem { place: @place(index), reason: e.reason })
    }
  }

  problems
}
