// The lists and layouts that this folder's tests generate, and how they're written out. The choices
// are few, so that lines often name the same device, control or input.

pub table Pad    | bus: Str | vendor: Str | product: Str | revision: Str | is_checked: Bool {
  first          | "03"     | "045e"      | "8e02"       | "1001"        | false
  second         | "03"     | "045e"      | "8e02"       | "1401"        | false
  third          | "03"     | "045e"      | "8e02"       | "2001"        | false
  first_checked  | "03"     | "045e"      | "8e02"       | "1001"        | true
  second_checked | "03"     | "045e"      | "8e02"       | "1401"        | true
  rival          | "03"     | "045e"      | "8f02"       | "1401"        | false
  wireless       | "05"     | "045e"      | "8e02"       | "1401"        | false
  clone          | "03"     | "5e04"      | "8e02"       | "1401"        | false
}

fn id_with(pad: Pad, checksum: Str) -> Text {
  vendor = "{pad.vendor[2..]}{pad.vendor[..2]}"
  "{pad.bus}00{checksum}{vendor}0000{pad.product}0000{pad.revision}0000"
}

pub fn id(pad: Pad) -> Text {
  id_with(pad, if pad.is_checked { "b981" } else { "0000" })
}

pub type Group = model(Pad) | vendor(Pad)

pub fn Group.selector(self) -> Text {
  match self {
    :model(pad) => "model:{id(pad)}"
    :vendor(pad) => "vendor:{pad.vendor}"
  }
}

pub type Aim = one(Pad) | group(Group)

pub fn Aim.selector(self) -> Text {
  match self {
    :one(pad) => id(pad)
    :group(group) => group.selector()
  }
}

// An amendment to one slot replaces another of its control if they cover a common letter.
pub table Slot   | sign: Str | control: Str  | covers: Str {
  a              | ""        | "a"           | "pn"
  b              | ""        | "b"           | "pn"
  x              | ""        | "x"           | "pn"
  trigger        | ""        | "lefttrigger" | "pn"
  left           | ""        | "leftx"       | "pn"
  left_positive  | "+"       | "leftx"       | "p"
  left_negative  | "-"       | "leftx"       | "n"
  right_negative | "-"       | "rightx"      | "n"
}

// Two wires compete if they cover a common letter.
pub table Wire | text: Str | covers: Str {
  button       | "b0"      | "b"
  up           | "h0.1"    | "u"
  right        | "h0.2"    | "r"
  diagonal     | "h0.3"    | "ur"
  axis         | "a0"      | "pn"
  inverted     | "a0~"     | "pn"
  positive     | "+a0"     | "p"
  negative     | "-a0~"    | "n"
  other_axis   | "a1"      | "o"
}

pub table Extra | key: Str | is_condition: Bool {
  hint          | "hint"   | true
  from_sdk      | "sdk>="  | true
  to_sdk        | "sdk<="  | true
  face          | "face"   | false
}

pub table Value | text: Str {
  empty         | ""
  word          | "abxy"
  condition     | "!A:=1"
}

pub table Exchange | first: Str | second: Str {
  a_b              | "a"        | "b"
  x_b              | "x"        | "b"
  a_trigger        | "a"        | "lefttrigger"
  sticks           | "leftx"    | "rightx"
}

// A `for` line and its swaps. It's `for all` if none is chosen.
pub data Block { chosen: List<Aim> = [], excepted: List<Aim> = [], swaps: List<Exchange> }

pub fn swaps_text(swaps: [Exchange]) -> Text {
  swaps.map(each => "swap {each.first} {each.second}\n").join("")
}

pub fn block_text(block: Block) -> Text {
  var words: List<Text> = ["for"] + block.chosen.map(aim => aim.selector())
  if block.chosen.is_empty() { words.push("all") }
  if not block.excepted.is_empty() { words.push("except") }
  words += block.excepted.map(aim => aim.selector())
  "{words.join(" ")}\n{swaps_text(block.swaps)}"
}

pub data Fields {
  pairs: List<(Slot, Wire?)>,
  // They're written in this order, and only the first for each key.
  extras: List<(Extra, Value)>,
  is_renamed: Bool,
  // Whether a checksum is written as a pair, and not in the identifier.
  has_crc_pair: Bool,
}

// Names that have one key are one platform.
pub table Name | text: Str            | key: Str   | is_usual: Bool {
  linux        | "Linux"              | "linux"    | true
  shouted      | "LINUX"              | "linux"    | true
  quiet        | "linux"              | "linux"    | true
  windows      | "windows"            | "windows"  | true
  mac          | "MAC OS X"           | "mac"      | true
  android      | "Android"            | "android"  | true
  ios          | "IOS"                | "ios"      | true
  typo         | "Linx"               | "typo"     | false
  remark       | "Linux # our kernel" | "remark"   | false
  accented     | "système"            | "accented" | false
  half_shouted | "SYSTèME"            | "accented" | false
  all_shouted  | "SYSTÈME"            | "other"    | false
}

pub fn platform_pair(spelling: Str?) -> Text {
  if spelling is some(text) { "platform:{text}," } else { "" }
}

pub fn platform_pairs(names: [Name]) -> Text {
  names.map(name => platform_pair(name.text)).join("")
}

pub type Damage = garbled_entry | garbled_amendment | latin1
pub type Action = put(Pad, Fields) | amend(Aim, Fields) | remove(Aim) | damaged(Pad, Damage)

// The drawn lists are built for Linux, so a line for Windows is left out.
pub type LinuxOrWindows = Name where it.key == "linux" or it.key == "windows"

pub data Line { action: Action, platform: LinuxOrWindows? = none }

pub fn Line.is_foreign(self) -> Bool { @platform is some(name) and name.key != "linux" }

// A list of these needs no `-p`.
pub type LinuxLine = Line where not it.is_foreign()

pub fn passed_on(fields: Fields) -> List<(Extra, Value)> {
  fields.extras.group_by(extra => extra.0).map((_, given) => given[0])
}

fn fields_text(pad: Pad, fields: Fields, name: Str) -> Text {
  start = if pad.is_checked and fields.has_crc_pair {
    "{id_with(pad, "0000")},{name}crc:81b9,"
  } else {
    "{id(pad)},{name}"
  }

  start + pairs_text(fields)
}

fn pairs_text(fields: Fields) -> Text {
  var text = ""
  for (extra, value) in passed_on(fields) { text.add("{extra.key}:{value.text},") }
  for (slot, wire) in fields.pairs { text.add("{slot.sign}{slot.control}:{wire?.text else ""},") }
  if fields.is_renamed { text.add("name:Pad: №2,") }
  text
}

fn action_bytes(action: Action) -> List<u8> {
  match action {
    :put(pad, fields) => concat([fields_text(pad, fields, "{pad.name},")])
    :amend(:one(pad), fields) => concat(["+{fields_text(pad, fields, "")}"])
    :amend(aim, fields) => concat(["+{aim.selector()},{pairs_text(fields)}"])
    :remove(aim) => concat(["-{aim.selector()},"])
    :damaged(pad, :garbled_entry) => concat(["{id(pad)},Pad,oops,"])
    :damaged(pad, :garbled_amendment) => concat(["+{id(pad)},a:b9,oops,"])
    :damaged(pad, :latin1) => concat(["{id(pad)},Man", [0xe9], "tte,"])
  }
}

pub fn line_bytes(line: Line) -> List<u8> {
  concat([action_bytes(line.action), "{platform_pair(line.platform?.text)}\n"])
}

pub fn list_bytes(lines: [Line]) -> List<u8> { lines.flat_map(line_bytes) }

// No drawn line or selector reaches `xinput`, so a test can count on this entry whatever is drawn.
pub fn spare_entry(platform: Name?) -> Text { "xinput,Spare,{platform_pair(platform?.text)}\n" }

pub const remove_spare = "-xinput\n"

// `-p` is refused if the lists name only other platforms. These lines name it, and leave no entry.
pub fn just_naming(platform: Name) -> Text { spare_entry(platform) + remove_spare }
