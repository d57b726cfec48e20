import ./helpers { source }

const pad = "030000005e0400008e02000014010000"
const revised = "030000005e0400008e02000015010000"

// Returns the merged list, and then its problems.
fn merged(lines: [Text]) -> List<Text> {
  (catalog, problems) = merge([source(lines)])
  catalog.entries().map(entry => entry.line(none)) + problems.map(problem => "{problem}")
}

test "an amendment changes only what it names" {
  (pairs, expected) = each(
    ("a:b5", "Pad,b:b1,leftx:a0,+lefty:b2,-lefty:b3,a:b5,type:old,"),
    ("b:,y:", "Pad,a:b0,a:b9,leftx:a0,+lefty:b2,-lefty:b3,type:old,"),
    ("lefty:a1~", "Pad,a:b0,a:b9,b:b1,leftx:a0,lefty:a1~,type:old,"),
    ("-lefty:b4", "Pad,a:b0,a:b9,b:b1,leftx:a0,+lefty:b2,-lefty:b4,type:old,"),
    ("+leftx:b4,-leftx:", "Pad,a:b0,a:b9,b:b1,+lefty:b2,-lefty:b3,+leftx:b4,type:old,"),
    ("+leftx:b4,leftx:a2", "Pad,a:b0,a:b9,b:b1,+lefty:b2,-lefty:b3,+leftx:b4,leftx:a2,type:old,"),
    ("+rightx:b4", "Pad,a:b0,a:b9,b:b1,leftx:a0,+lefty:b2,-lefty:b3,+rightx:b4,type:old,"),
    ("name:New,type:,face:abxy", "New,a:b0,a:b9,b:b1,leftx:a0,+lefty:b2,-lefty:b3,face:abxy,"),
  )
  entry = "{pad},Pad,a:b0,a:b9,b:b1,leftx:a0,+lefty:b2,-lefty:b3,type:old"
  expect merged([entry, "+{pad},{pairs}"]) == ["{pad},{expected}"]
}

test "an amendment to half of a whole stick is a problem, which shows all that's in the way" {
  (pairs, in_the_way, cure) = each(
    ("+leftx:b4", "leftx:a0,leftx:a2~", "leftx:"),
    ("+leftx:b4,+leftx:b5,lefty:", "leftx:a0,leftx:a2~", "leftx:"),
    ("name:New,-lefty:", "lefty:a1", "lefty:"),
    ("+leftx:b4,-lefty:b5", "leftx:a0,leftx:a2~,lefty:a1", "leftx:,lefty:"),
  )
  entry = "{pad},Pad,leftx:a0,leftx:a2~,lefty:a1,+lefty:b2,"
  expect merged([entry, "+{pad},{pairs}"]) == [
    entry,
    "list:2: `{in_the_way}` binds the whole axis. Name both halves, or add `{cure}` to unbind it",
  ]
  expect merged([entry, "+{pad},{pairs},{cure}"]).size == 1
}

test "a removal leaves other revisions, and an entry that comes back has its old place" {
  lines: List<Text> = ["{pad},Pad,a:b0", "{revised},Revised,a:b1", "-{pad}"]
  expect merged(lines) == ["{revised},Revised,a:b1,"]
  expect merged([lines[0], lines[1], lines[2], "{pad},Back"])
    == ["{pad},Back,", "{revised},Revised,a:b1,"]
}

test "a correction to a missing entry is a problem" {
  expect merged(["{pad},Pad", "+{revised},a:b0", "-{pad}", "-{pad}", "+{pad},a:b0"]) == [
    "list:2: {revised} has no entry to amend",
    "list:4: {pad} has no entry to remove",
    "list:5: {pad} has no entry to amend",
  ]
}

test "a selector that covers only removed entries is a problem" {
  expect merged(["{pad},Pad", "-vendor:045E", "-model:{revised}", "+vendor:045e,a:b0"]) == [
    "list:3: model:{revised} has no entry to remove",
    "list:4: vendor:045e has no entry to amend",
  ]
}

test "a selector's line is refused once, for the first entry in the way" {
  lines: List<Text> = ["{revised},Revised,leftx:a1,", "{pad},Pad,leftx:a0,"]
  cure = "binds the whole axis. Name both halves, or add `leftx:` to unbind it"
  expect merged(lines + ["+model:{pad},+leftx:b4"])
    == lines + ["list:3: {revised}: `leftx:a1` {cure}"]
}

test "entries for two checksums are kept apart, however they're written" {
  checked = "0300b9815e0400008e02000014010000"
  expect merged(["{pad},Plain", "{pad},Checked,crc:81b9", "+{checked},a:b0"])
    == ["{pad},Plain,", "{checked},Checked,a:b0,"]
}

// Changes one byte of a list that has every part of the format, or cuts the list there.
test "whatever is made of a damaged list reads back the same" (position: u16, new_byte: u8?) {
  var text = concat([
    "{pad},Pad: é,a:b0,dpup:h0.1,+leftx:-a2~,crc:81b9,hint:!A:=1,\n# Fixes\n",
    "{revised},Revised,a:b0\n+{revised},a:,b:b1,name:New\nxinput,XInput\n-xinput",
  ])
  at = Int(position) % text.size
  if new_byte is some(byte) { text[at] = byte } else { text.truncate(at) }

  (catalog, _) = merge([Source { name: "list", lines: text.split('\n').map(line => copy line) }])
  for entry in catalog.entries() { expect Change.parse(entry.line(none)) == :put(entry) }
}

// These are the pieces that could make a name or a value read differently the second time.
table Piece | text: Str {
  word      | "Pad"
  accent    | "é"
  blank     | " "
  tab       | "\t"
  colon     | ":"
  comma     | ","
  comment   | "#"
  control   | "a"
  input     | "b0"
  platform  | "platform"
  name      | "name"
  crc       | "crc"
}

fn awkward_texts() -> List<Text> {
  Piece.all.flat_map(a => Piece.all.flat_map(b => Piece.all.map(c => "{a.text}{b.text}{c.text}")))
}

test "whatever name or value is accepted means the same in the written list" {
  for text in awkward_texts() {
    for line in ["{pad},{text}", "+{pad},name:{text}", "+{pad},hint:{text}"] {
      (first, _) = merge([source(["{pad},Pad,a:b0", line])], "Linux")
      (second, problems) =
        merge([source(first.entries().map(entry => entry.line("Linux")))], "Linux")
      expect problems.is_empty() and second.entries() == first.entries()
    }
  }
}

test "whatever --platform is accepted can be read from the written list" {
  for text in awkward_texts() {
    platform = platforms.Platform.of(text) else continue
    line = "{pad},Pad,a:b0,platform:{platform},"
    (catalog, problems) = merge([source([line])])
    expect problems.is_empty()
    expect catalog.entries().map(entry => catalog.line(entry)) == [line]
  }
}
