// Compares the whole program with a plain model that works on words. The choices are few, so that
// lines often name the same device, control or input.
import server/scenarios { CommandResult, read_file, run_command, write_file }
import ./main

table Pad        | bus: Str | vendor: Str | product: Str | revision: Str | is_checked: Bool {
  first          | "03"     | "045e"      | "8e02"       | "1001"        | false
  second         | "03"     | "045e"      | "8e02"       | "1401"        | false
  third          | "03"     | "045e"      | "8e02"       | "2001"        | false
  first_checked  | "03"     | "045e"      | "8e02"       | "1001"        | true
  second_checked | "03"     | "045e"      | "8e02"       | "1401"        | true
  rival          | "03"     | "045e"      | "8f02"       | "1401"        | false
  wireless       | "05"     | "045e"      | "8e02"       | "1401"        | false
  clone          | "03"     | "5e04"      | "8e02"       | "1401"        | false
}

fn id_with(pad: Pad, checksum: Str) -> Text {
  vendor = "{pad.vendor[2..]}{pad.vendor[..2]}"
  "{pad.bus}00{checksum}{vendor}0000{pad.product}0000{pad.revision}0000"
}

fn id(pad: Pad) -> Text {
  id_with(pad, if pad.is_checked { "b981" } else { "0000" })
}

fn is_one_model(a: Pad, b: Pad) -> Bool {
  (a.bus, a.vendor, a.product) == (b.bus, b.vendor, b.product)
}

type Group = model(Pad) | vendor(Pad)

fn Group.has(self, pad: Pad) -> Bool {
  match self {
    :model(other) => is_one_model(pad, other)
    :vendor(other) => pad.vendor == other.vendor
  }
}

fn Group.selector(self) -> Text {
  match self {
    :model(pad) => "model:{id(pad)}"
    :vendor(pad) => "vendor:{pad.vendor}"
  }
}

type Aim = one(Pad) | group(Group)

fn Aim.has(self, pad: Pad) -> Bool {
  match self {
    :one(other) => pad == other
    :group(group) => group.has(pad)
  }
}

fn Aim.selector(self) -> Text {
  match self {
    :one(pad) => id(pad)
    :group(group) => group.selector()
  }
}

// An amendment to one slot replaces another of its control if they cover a common letter.
table Slot       | sign: Str | control: Str  | covers: Str {
  a              | ""        | "a"           | "pn"
  b              | ""        | "b"           | "pn"
  x              | ""        | "x"           | "pn"
  trigger        | ""        | "lefttrigger" | "pn"
  left           | ""        | "leftx"       | "pn"
  left_positive  | "+"       | "leftx"       | "p"
  left_negative  | "-"       | "leftx"       | "n"
  right_negative | "-"       | "rightx"      | "n"
}

// Two wires compete if they cover a common letter.
table Wire   | text: Str | covers: Str {
  button     | "b0"      | "b"
  up         | "h0.1"    | "u"
  right      | "h0.2"    | "r"
  diagonal   | "h0.3"    | "ur"
  axis       | "a0"      | "pn"
  inverted   | "a0~"     | "pn"
  positive   | "+a0"     | "p"
  negative   | "-a0~"    | "n"
  other_axis | "a1"      | "o"
}

table Extra | key: Str | is_condition: Bool {
  hint      | "hint"   | true
  from_sdk  | "sdk>="  | true
  to_sdk    | "sdk<="  | true
  face      | "face"   | false
}

table Value | text: Str {
  empty     | ""
  word      | "abxy"
  condition | "!A:=1"
}

table Exchange | first: Str | second: Str {
  a_b          | "a"        | "b"
  x_b          | "x"        | "b"
  a_trigger    | "a"        | "lefttrigger"
  sticks       | "leftx"    | "rightx"
}

// A `for` line and its swaps. It's `for all` if none is chosen.
data Block { chosen: List<Aim> = [], excepted: List<Aim> = [], swaps: List<Exchange> }

fn swaps_text(swaps: [Exchange]) -> Text {
  swaps.map(each => "swap {each.first} {each.second}\n").join("")
}

fn block_text(block: Block) -> Text {
  var words: List<Text> = ["for"] + block.chosen.map(aim => aim.selector())
  if block.chosen.is_empty() { words.push("all") }
  if not block.excepted.is_empty() { words.push("except") }
  words += block.excepted.map(aim => aim.selector())
  "{words.join(" ")}\n{swaps_text(block.swaps)}"
}

fn swaps_of(pad: Pad, layout: [Block]) -> List<Exchange> {
  layout
    .filter(block => block.chosen.is_empty() or block.chosen.any(aim => aim.has(pad)))
    .filter(block => block.excepted.all(aim => not aim.has(pad)))
    .flat_map(block => block.swaps)
}

data Fields {
  pairs: List<(Slot, Wire?)>,
  // They're written in this order, and only the first for each key.
  extras: List<(Extra, Value)>,
  is_renamed: Bool,
  // Whether a checksum is written as a pair, and not in the identifier.
  has_crc_pair: Bool,
}

// Names that have one key are one platform.
table Name     | text: Str            | key: Str   | is_usual: Bool {
  linux        | "Linux"              | "linux"    | true
  shouted      | "LINUX"              | "linux"    | true
  quiet        | "linux"              | "linux"    | true
  windows      | "windows"            | "windows"  | true
  mac          | "MAC OS X"           | "mac"      | true
  android      | "Android"            | "android"  | true
  ios          | "IOS"                | "ios"      | true
  typo         | "Linx"               | "typo"     | false
  remark       | "Linux # our kernel" | "remark"   | false
  accented     | "système"            | "accented" | false
  half_shouted | "SYSTèME"            | "accented" | false
  all_shouted  | "SYSTÈME"            | "other"    | false
}

fn platform_pair(spelling: Str?) -> Text {
  if spelling is some(text) { "platform:{text}," } else { "" }
}

fn platform_pairs(names: [Name]) -> Text { names.map(name => platform_pair(name.text)).join("") }

type Damage = garbled_entry | garbled_amendment | latin1
type Action = put(Pad, Fields) | amend(Aim, Fields) | remove(Aim) | damaged(Pad, Damage)

// The drawn lists are built for Linux, so a line for Windows is left out.
type LinuxOrWindows = Name where it.key == "linux" or it.key == "windows"

data Line { action: Action, platform: LinuxOrWindows? = none }

fn Line.is_foreign(self) -> Bool { @platform is some(name) and name.key != "linux" }

// A list of these needs no `-p`.
type LinuxLine = Line where not it.is_foreign()

fn passed_on(fields: Fields) -> List<(Extra, Value)> {
  fields.extras.group_by(extra => extra.0).map((_, given) => given[0])
}

fn fields_text(pad: Pad, fields: Fields, name: Str) -> Text {
  start = if pad.is_checked and fields.has_crc_pair {
    "{id_with(pad, "0000")},{name}crc:81b9,"
  } else {
    "{id(pad)},{name}"
  }

  start + pairs_text(fields)
}

fn pairs_text(fields: Fields) -> Text {
  var text = ""
  for (extra, value) in passed_on(fields) { text.add("{extra.key}:{value.text},") }
  for (slot, wire) in fields.pairs { text.add("{slot.sign}{slot.control}:{wire?.text else ""},") }
  if fields.is_renamed { text.add("name:Pad: №2,") }
  text
}

fn action_bytes(action: Action) -> List<u8> {
  match action {
    :put(pad, fields) => concat([fields_text(pad, fields, "{pad.name},")])
    :amend(:one(pad), fields) => concat(["+{fields_text(pad, fields, "")}"])
    :amend(aim, fields) => concat(["+{aim.selector()},{pairs_text(fields)}"])
    :remove(aim) => concat(["-{aim.selector()},"])
    :damaged(pad, :garbled_entry) => concat(["{id(pad)},Pad,oops,"])
    :damaged(pad, :garbled_amendment) => concat(["+{id(pad)},a:b9,oops,"])
    :damaged(pad, :latin1) => concat(["{id(pad)},Man", [0xe9], "tte,"])
  }
}

fn line_bytes(line: Line) -> List<u8> {
  concat([action_bytes(line.action), "{platform_pair(line.platform?.text)}\n"])
}

fn list_bytes(lines: [Line]) -> List<u8> { lines.flat_map(line_bytes) }

// No drawn line or selector reaches `xinput`, so a test can count on this entry whatever is drawn.
fn spare_entry(platform: Name?) -> Text { "xinput,Spare,{platform_pair(platform?.text)}\n" }

const remove_spare = "-xinput\n"

// `-p` is refused if the lists name only other platforms. These lines name it, and leave no entry.
fn just_naming(platform: Name) -> Text { spare_entry(platform) + remove_spare }

data Row {
  pad: Pad,
  name: Text,
  pairs: List<(Slot, Wire)> = [],
  extras: List<(Extra, Value)> = [],
  last_changed: Text = "",
}

fn Row.conditions(self) -> Set<(Extra, Value)> {
  Set.of(@extras.filter(extra => extra.0.is_condition))
}

fn share_a_letter(a: Str, b: Str) -> Bool { a.bytes.any(letter => b.has(letter)) }

// Only leftx can be bound whole here.
fn Row.refuses(self, fields: Fields) -> Bool {
  named = Set.of(fields.pairs.map(pair => pair.0))
  @pairs.any(pair => pair.0 == :left)
    and named.has(:left_positive) != named.has(:left_negative)
    and not named.has(:left)
}

fn Row.fill(edit self, fields: Fields, place: Str) {
  @last_changed = place
  if fields.is_renamed { @name = "Pad: №2" }
  for (named, _) in fields.pairs {
    @pairs.retain(
      ((slot, _)) => slot.control != named.control or not share_a_letter(slot.covers, named.covers)
    )
  }

  for (slot, wire) in fields.pairs {
    if wire is some(given) { @pairs.push_unique((slot, given)) }
  }

  for extra in passed_on(fields) {
    if @extras.find_where(each => each.0 == extra.0) is some(at) {
      @extras[at] = extra
    } else {
      @extras.push(extra)
    }
  }

  @extras.retain(extra => extra.1 != :empty)
}

// `rows` has a place for each pad.
fn is_valid(action: Action, rows: [Row?]) -> Bool {
  listed = rows.filter_map(row => row)
  match action {
    :put(_, _) => true
    :amend(aim, fields) =>
      reaches(aim, listed) and not listed.any(row => aim.has(row.pad) and row.refuses(fields))
    :remove(aim) => reaches(aim, listed)
    :damaged(_, _) => false
  }
}

data Layered {
  // In the order of their first lines.
  rows: List<Row>,
  invalid_places: List<Text>,
  condition_warnings: List<Text>,
  // One for each valid line that names the platform.
  spellings: List<Name>,
}

fn layered(files: [(Str, List<Line>)]) -> Layered {
  var rows = List<Row?>.filled(Pad.all.size, none), order = List<Pad>(), spellings = List<Name>()
  var invalid_places = List<Text>(), warnings = List<(Pad, Text)>()
  for (file, lines) in files {
    for index, line in lines {
      place = "{file}:{index + 1}"
      if line.is_foreign() { continue }
      if not is_valid(line.action, rows) {
        invalid_places.push("{place}:")
        continue
      }

      if line.platform is some(name) { spellings.push(name) }
      match line.action {
        :put(pad, fields) => {
          var row = Row { pad, name: pad.name }
          row.fill(fields, place)
          if rows[Int(pad)] is some(lost)
              and not row.conditions().is_empty()
              and lost.conditions() != row.conditions() {
            from = lost.last_changed
            warnings.push(
              (pad, "{place}: replaces the entry from {from}, which has other conditions")
            )
          }

          rows[Int(pad)] = row
          order.push_unique(pad)
        }
        :amend(aim, fields) => for edit each in rows {
          if edit each is some(row) and aim.has(row.pad) { row.fill(fields, place) }
        }
        :remove(aim) => for pad in Pad.all {
          if aim.has(pad) { rows[Int(pad)] = none }
        }
        :damaged(_, _) => {}
      }
    }
  }

  warnings.retain(((pad, _)) => rows[Int(pad)] is some(row) and not row.conditions().is_empty())
  Layered {
    rows: order.filter_map(pad => rows[Int(pad)]),
    invalid_places,
    condition_warnings: warnings.map(warning => warning.1),
    spellings,
  }
}

fn commonest(spellings: [Name]) -> Name? {
  in_byte_order: List<Name> = [:shouted, :linux, :quiet]
  var chosen: Name? = none, most = 0
  for name in in_byte_order {
    count = spellings.count(other => other == name)
    if count > most {
      chosen = name
      most = count
    }
  }

  chosen
}

fn pair_text(pair: (Slot, Wire), swaps: [Exchange]) -> Text {
  var control = pair.0.control
  for exchange in swaps {
    if control == exchange.first {
      control = exchange.second
    } else if control == exchange.second {
      control = exchange.first
    }
  }

  "{pair.0.sign}{control}:{pair.1.text}"
}

fn row_text(row: Row, layout: [Block], platform: Name?) -> Text {
  pairs = row.pairs.map(pair => "{pair_text(pair, swaps_of(row.pad, layout))},").join("")
  extras = row.extras.map(((extra, value)) => "{extra.key}:{value.text},").join("")
  "{id(row.pad)},{row.name},{pairs}{extras}{platform_pair(platform?.text)}"
}

fn rows_text(rows: [Row], layout: [Block], platform: Name?) -> Text {
  rows.map(row => "{row_text(row, layout, platform)}\n").join("")
}

fn expected_conflicts(rows: [Row], layout: [Block]) -> List<Text> {
  var found = List<Text>()
  for row in rows {
    swaps = swaps_of(row.pad, layout)
    for i, a in row.pairs {
      for b in row.pairs[i + 1..] {
        if not share_a_letter(a.1.covers, b.1.covers) { continue }
        pairs = "{pair_text(a, swaps)} and {pair_text(b, swaps)}"
        found.push("{row.name} ({id(row.pad)}): {pairs} compete for one input")
      }
    }
  }

  found.sorted()
}

fn without_place(line: Str) -> Text { line.cut(' ').1 else panic("the line has no place") }

// Searches the list once for each kind of match, from the best to the worst.
fn received(rows: [Row], pad: Pad) -> (Row, Text)? {
  searches = [
    (true, pad.is_checked, "an exact match"),
    (true, false, "the same revision, for any checksum"),
    (false, pad.is_checked, "a match that ignores the revision"),
    (false, false, "a match that ignores the revision, for any checksum"),
  ]
  for (needs_revision, is_checked, how) in searches {
    for row in rows {
      if not is_one_model(row.pad, pad) or row.pad.is_checked != is_checked { continue }
      if row.pad.revision == pad.revision or not needs_revision { return (row, how) }
    }
  }

  none
}

// Every pad here has a vendor, and `Pad.all` has each model's revisions from the lowest.
fn sorted_rows(rows: [Row]) -> List<Row> {
  models = Set.of(rows.map(row => (row.pad.vendor, lsusb(row.pad.product), row.pad.bus))).keys()
  var sorted = List<Row>()
  for model in models.sorted() {
    for is_checked in [false, true] {
      family = rows.filter(row => {
        (row.pad.vendor, lsusb(row.pad.product), row.pad.bus) == model
          and row.pad.is_checked == is_checked
      })

      sorted.extend(family.first_items(1))
      for pad in Pad.all {
        sorted += family.filter(row => row.pad == pad and pad != family[0].pad)
      }
    }
  }

  sorted
}

fn lsusb(word: Str) -> Text { "{word[2..]}{word[..2]}" }

fn reaches(aim: Aim, rows: [Row]) -> Bool { rows.any(row => aim.has(row.pad)) }

fn expected_layout_problems(blocks: [Block], rows: [Row]) -> List<Text> {
  var problems = List<Text>(), line_number = 1
  for block in blocks {
    for aim in block.chosen + block.excepted {
      if not reaches(aim, rows) {
        problems.push("drawn:{line_number}: {aim.selector()} covers no entry")
      }
    }

    line_number += 1 + block.swaps.size
  }

  problems
}

// All that's drawn for a run.
data Inputs {
  community: List<Line>,
  fixes: List<Line>,
  // The layout has these swaps, and then these blocks.
  in_file: List<Exchange>,
  blocks: List<Block>,
  in_options: List<Exchange>,
}

// The arguments that name a run's files, and what the model makes of them.
data Run { arguments: Text, merged: Layered, layout: List<Block>, platform: Name? }

fn Run.skipping(self) -> Text { "{@arguments} --skip-invalid" }

fn Run.text_of(self, rows: [Row]) -> Text { rows_text(rows, @layout, @platform) }

const lists = "base undo community fixes -p Linux"

fn with_inputs(inputs: Inputs, scene: fn(Run)) {
  merged = layered([("community", inputs.community), ("fixes", inputs.fixes)])

  // Selectors that cover nothing have a test of their own, since they stop everything else.
  blocks = inputs.blocks.map(block => Block {
    ..block,
    chosen: block.chosen.filter(aim => reaches(aim, merged.rows)),
    excepted: block.excepted.filter(aim => reaches(aim, merged.rows)),
  })

  swaps = inputs.in_options.map(each => " --swap {each.first}={each.second}").join("")
  run = Run {
    arguments: "{lists} --layout layout{swaps}",
    merged,
    layout: [Block { swaps: inputs.in_file }] + blocks + [Block { swaps: inputs.in_options }],
    platform: commonest(merged.spellings + [:linux]),
  }

  scenarios.run(main.main, autostart: false, () => {
    // A build needs a base that has an entry. The model only sees that in the platform's spelling.
    write_file("base", spare_entry(:linux))
    write_file("undo", remove_spare)
    write_file("community", list_bytes(inputs.community))
    write_file("fixes", list_bytes(inputs.fixes))
    write_file("layout", swaps_text(inputs.in_file) + blocks.map(block_text).join(""))
    scene(run)
  })
}

fn lines_where(text: Str, is_wanted: fn(Str) -> Bool) -> List<Text> {
  text.lines().filter(is_wanted).map(line => "{line}")
}

test "build writes the model's list, sorted or not" (inputs: Inputs) with scenarios {
  with_inputs(inputs, run => {
    rows = run.merged.rows
    built = run_command("build {run.skipping()}")
    expect built.exit_code == if rows.is_empty() { 2 } else { 0 }
    expect built.stdout == run.text_of(rows)
    expect lines_where(built.stderr, line => line.contains("conditions"))
      == run.merged.condition_warnings
    expect run_command("build {run.skipping()} --sort")
      == CommandResult { ..built, stdout: run.text_of(sorted_rows(rows)) }
  })
}

test "build saves only if the model has an entry and no invalid line" (inputs: Inputs)
    with scenarios {
  with_inputs(inputs, run => {
    Layered { rows, invalid_places, .. } = run.merged
    write_file("out", "last list\n")
    saved = run_command("build {run.arguments} -o out")
    expect (saved.exit_code, read_file("out"))
      == if invalid_places.is_empty() and not rows.is_empty() {
        (0, run.text_of(rows))
      } else {
        (2, "last list\n")
      }
  })
}

test "check reports the model's conflicts and invalid lines" (inputs: Inputs) with scenarios {
  with_inputs(inputs, run => {
    checked = run_command("check {run.skipping()}")
    conflicts = expected_conflicts(run.merged.rows, run.layout)
    expect checked.stdout.lines().map(without_place).sorted() == conflicts
    expect checked.exit_code == if conflicts.is_empty() { 0 } else { 1 }
    places = checked.stderr.lines().map(line => "{line.cut(' ').0}")
    expect places.filter(place => place != "padlist:") == run.merged.invalid_places

    // A build warns of the same conflicts.
    built = run_command("build {run.skipping()}")
    expect built.stderr.lines().filter(line => line.ends_with("one input"))
      == checked.stdout.lines()
  })
}

test "show prints the rows that the model covers" (inputs: Inputs, aim: Aim) with scenarios {
  with_inputs(inputs, run => {
    covered = run.merged.rows.filter(row => aim.has(row.pad))
    shown = run_command("show {aim.selector()} {run.skipping()}")
    expect shown.stdout == run.text_of(covered)
    expect shown.exit_code == if covered.is_empty() { 1 } else { 0 }
  })
}

test "a layout's selector is reported if it covers no row" (inputs: Inputs) with scenarios {
  with_inputs(inputs, run => {
    write_file("drawn", inputs.blocks.map(block_text).join(""))
    checked = run_command("check {lists} --layout drawn --skip-invalid")
    problems = expected_layout_problems(inputs.blocks, run.merged.rows)
    expect lines_where(checked.stderr, line => line.starts_with("drawn:")) == problems
    expect (checked.exit_code == 2) == not problems.is_empty()
  })
}

// `layout` is the one that `arguments` name, whose swaps the explanation has to list.
fn expect_explanation(run: Run, pad: Pad, arguments: Str, layout: [Block]) {
  explained = run_command("explain {id(pad)} {arguments}")
  lines = explained.stdout.lines()
  if received(run.merged.rows, pad) is some((row, how)) {
    expect (explained.exit_code, lines[0]) == (0, "{id(pad)} receives {row.name}: {how}")
    expect lines.has("  {row_text(row, run.layout, run.platform)}")
    expect lines_where(explained.stdout, line => line.starts_with("  swapped"))
      == swaps_of(row.pad, layout).map(each => "  swapped {each.first}={each.second}")
  } else {
    expect (explained.exit_code, lines[0]) == (1, "{id(pad)} receives no entry")
  }
}

test "explain names the row that the model chooses" (inputs: Inputs, pad: Pad) with scenarios {
  with_inputs(inputs, run => expect_explanation(run, pad, run.skipping(), run.layout))
}

const samples = "b0=1\nh0=1\nh0=2\na0=0 a1=0\na0=20000\na0=-20000\nb0=1 h0=3 a0=-9 a1=9\n"

test "a built list gives the same answers as its sources, sorted or not" (inputs: Inputs, pad: Pad)
    with scenarios {
  with_inputs(inputs, run => {
    translated = run_command("translate {id(pad)} {run.skipping()}", input: samples).stdout
    for build in ["build", "build --sort"] {
      built = run_command("{build} {run.skipping()}").stdout
      write_file("built", built)
      expect run_command("{build} built").stdout == built
      expect_explanation(run, pad, "built", layout: [])
      expect run_command("translate {id(pad)} built", input: samples).stdout == translated
    }
  })
}

test "a selector's line acts as if it were written out, or else changes nothing" (
  entries: List<(Pad, Fields)>,
  group: Group,
  amendment: Fields?,
  later: List<Line>,
  pad: Pad,
) with scenarios {
  community =
    entries.map(((listed, fields)) => Line { action: :put(listed, fields), platform: :linux })
  rows = layered([("community", community)]).rows
  covered = rows.filter(row => group.has(row.pad))
  (aimed_action, written_out): (Action, List<Action>) = if amendment is some(fields) {
    is_refused = covered.any(row => row.refuses(fields))
    (
      :amend(:group(group), fields),
      if is_refused { [] } else { covered.map(row => Action.amend(:one(row.pad), fields)) },
    )
  } else {
    (:remove(:group(group)), covered.map(row => Action.remove(:one(row.pad))))
  }

  scenarios.run(main.main, autostart: false, () => {
    // With the spare entry, no build is refused for being empty.
    write_file("community", concat([spare_entry(:linux), list_bytes(community)]))
    write_file("aimed", line_bytes(Line { action: aimed_action }))
    write_file("written", written_out.flat_map(action => line_bytes(Line { action })))
    write_file("later", list_bytes(later))
    aimed = run_command("build community aimed later -p Linux --skip-invalid")
    written = run_command("build community written later -p Linux --skip-invalid")
    expect (aimed.exit_code, aimed.stdout) == (0, written.stdout)

    strict = run_command("build community aimed")
    expect strict.exit_code == if written_out.is_empty() { 2 } else { 0 }
    expect run_command("show {id(pad)} community aimed --skip-invalid").stdout
      == run_command(
        "show {id(pad)} community {if group.has(pad) { "written" } else { "" }}"
      ).stdout
  })
}

test "a download is built only if it ends with a line and has an entry of its own" (
  community: List<Line>,
  fixes: List<Line>,
  position: u16,
) with scenarios {
  lines = community.map(line_bytes)
  whole = lines.flatten()
  size = each(whole.size, Int(position) % (whole.size + 1))
  download = whole[..size]
  arrived = community[..download.count(byte => byte == '\n')]
  base_rows = layered([("community", copy arrived)]).rows
  Layered { rows, spellings, .. } = layered([("community", copy arrived), ("fixes", fixes)])
  refusal: Str? = if size != lines[..arrived.size].sum(line => line.size) {
    "community: the base doesn't end with a line break"
  } else if base_rows.is_empty() {
    "community: the base has no entries"
  } else if rows.is_empty() {
    "the list to be written has no entries"
  } else {
    none
  }

  scenarios.run(main.main, autostart: false, () => {
    write_file("community", download)
    write_file("fixes", list_bytes(fixes))
    write_file("linux", just_naming(:linux))
    write_file("out", "last list\n")
    built = run_command("build community fixes linux -p Linux --skip-invalid -o out")
    if refusal is some(message) {
      expect (built.exit_code, read_file("out")) == (2, "last list\n")
      expect built.stderr.contains(message)
    } else {
      expect (built.exit_code, read_file("out"))
        == (0, rows_text(rows, [], commonest(spellings + [:linux])))
    }
  })
}

// A control character is refused in a line for any platform. Some of them start with 0xc2.
type Printable = u8 where it >= 0x20 and it != 0x7f and it != 0xc2

type Scrap = bytes(List<Printable>) | binding | identifier | platform

fn scrap_bytes(scrap: Scrap) -> List<u8> {
  match scrap {
    :bytes(bytes) => concat([",", bytes.map(byte => u8(byte))])
    :binding => concat([",a:b9"])
    :identifier => concat([",{id(:second)}"])
    :platform => concat([", platform : WINDOWS"])
  }
}

test "a line for another platform is counted once, whatever else it holds" (
  before: List<Scrap>,
  after: List<Scrap>,
) with scenarios {
  sign = each("", "+", "-")
  scenarios.run(main.main, autostart: false, () => {
    own = "{id(:first)},Pad,a:b0,platform:Linux,\n"
    foreign = concat([
      "{sign}{id(:first)}",
      before.flat_map(scrap_bytes),
      ",platform:Windows",
      after.flat_map(scrap_bytes),
    ])

    // The spare entry comes first, so that the scraps can't change how the count is labeled.
    write_file("list", concat([spare_entry(:windows), own, foreign, "\n"]))
    built = run_command("build list -p Linux")
    drawn = (before + after).filter(scrap => scrap is :bytes(_)).flat_map(scrap_bytes)
    if not drawn.contains("platform") {
      expect built == CommandResult { stdout: own, stderr: "padlist: left out windows (2 lines)\n" }
    } else if not foreign.lower_ascii().contains("linux") {
      // The bytes may name more platforms, which have counts of their own.
      expect (built.exit_code, built.stdout) == (0, own)
      expect built.stderr.starts_with("padlist: left out windows (2 lines)")
    }
  })
}

test "a correction is applied or reported, unless it's for another known platform" (
  in_base: List<Name>,
  in_fixes: List<(Name, Name?)>,
  wanted: Name,
) with scenarios {
  // Each correction has an entry of its own to amend.
  ids = List.filled_by(in_fixes.size, n => "0300000001000000{n.hex(4)}000000000000")
  var base = just_naming(wanted)
  for listed in ids { base.add("{listed},Pad\n") }

  // A base's line names its platform even if it's invalid.
  for name in in_base { base.add("xinput,Pad,oops,{platform_pairs([name])}\n") }

  var fixes = "", built = "", reported = List<Text>()
  var left_out = in_base.count(name => name.key != wanted.key)
  for index, (first, second) in in_fixes {
    names: List<Name> = if second is some(name) { [first, name] } else { [first] }
    fixes.add("+{ids[index]},a:b0,{platform_pairs(names)}\n")
    are_known = names.all(name => {
      name.is_usual or (in_base + [wanted]).any(other => other.key == name.key)
    })

    is_own = names.any(name => name.key == wanted.key)
    is_applied = is_own and names.size == 1
    built.add("{ids[index]},Pad,{if is_applied { "a:b0," } else { "" }}\n")
    if not are_known or (is_own and not is_applied) { reported.push("fixes:{index + 1}:") }
    if are_known {
      left_out += Set.of(names.map(name => name.key)).count(key => key != wanted.key)
    }
  }

  scenarios.run(main.main, autostart: false, () => {
    write_file("base", base)
    write_file("fixes", fixes)
    ended = run_command("show vendor:0001 base fixes --skip-invalid -p '{wanted.text}'")
    expect ended.stdout.lines().map(line => "{line.cut_text("platform:").0}\n").join("") == built

    messages = ended.stderr.lines()
    places = messages.map(line => "{line.cut(' ').0}")
    expect places.filter(place => place.starts_with("fixes:")) == reported
    counts = messages
      .filter(line => line.starts_with("padlist: left out"))
      .flat_map(line => line.split('(').filter_map(part => part.cut(' ').0.to_int()))
    expect counts.sum() == left_out
  })
}

test "skipping the invalid lines builds the same list as deleting them" (drawn: List<LinuxLine>)
    with scenarios {
  options = each("", " -p linux")
  exit_code: u8 = if layered([("all", drawn)]).rows.is_empty() { 2 } else { 0 }
  scenarios.run(main.main, autostart: false, () => {
    lines = drawn.map(line => line_bytes(line))
    write_file("all", lines.flatten())
    skipping = run_command("build all --skip-invalid{options}")

    var valid = List<u8>()
    for index, line in lines {
      is_skipped = skipping.stderr.lines().any(message => {
        message.starts_with("all:{index + 1}: ")
          and not message.ends_with("compete for one input")
          and not message.ends_with("which has other conditions")
      })

      if not is_skipped { valid.extend(line) }
    }

    write_file("valid", valid)
    deleting = run_command("build valid{options}")
    expect (skipping.exit_code, deleting.exit_code) == (exit_code, exit_code)
    expect skipping.stdout == deleting.stdout
  })
}

test "the platform is spelled as most valid lines have it, wherever they are" (
  community: List<LinuxLine>,
  fixes: List<LinuxLine>,
  is_asked_for: Bool,
) with scenarios {
  spellings = layered([("community", community), ("fixes", fixes)]).spellings
  asked_for: Str? = if is_asked_for { "LiNuX" } else { none }
  pair = platform_pair(commonest(spellings)?.text else asked_for)
  scenarios.run(main.main, autostart: false, () => {
    // The spare entry names no platform, and gives every command a line to print.
    write_file("community", concat([spare_entry(none), list_bytes(community)]))
    write_file("fixes", list_bytes(fixes))
    inputs = "community fixes --skip-invalid {if is_asked_for { "-p LiNuX" } else { "" }}"
    for command in ["build", "build --sort", "show xinput", "explain xinput"] {
      lines = run_command("{command} {inputs}").stdout.lines().map(line => "{line.trim()}")
      expect lines.has("xinput,Spare,{pair}")
      if command.starts_with("build") {
        expect lines.all(line => line.ends_with(pair))
        write_file("built", lines.map(line => "{line}\n").join(""))
        expect run_command("{command} built").stdout == read_file("built")
      }
    }
  })
}
