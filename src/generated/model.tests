// A plain model of the program. It works on the drawn values and not on text, and shares no code
// with the program.
import ./drawn {
  Action, Aim, Block, Exchange, Extra, Fields, Line, Name, Pad, Slot, Value, Wire, id, passed_on,
  platform_pair,
}

fn is_one_model(a: Pad, b: Pad) -> Bool {
  (a.bus, a.vendor, a.product) == (b.bus, b.vendor, b.product)
}

pub fn covers(aim: Aim, pad: Pad) -> Bool {
  match aim {
    :one(other) => pad == other
    :group(:model(other)) => is_one_model(pad, other)
    :group(:vendor(other)) => pad.vendor == other.vendor
  }
}

pub fn swaps_of(pad: Pad, layout: [Block]) -> List<Exchange> {
  layout
    .filter(block => block.chosen.is_empty() or block.chosen.any(aim => covers(aim, pad)))
    .filter(block => block.excepted.all(aim => not covers(aim, pad)))
    .flat_map(block => block.swaps)
}

pub data Row {
  pad: Pad,
  name: Text,
  pairs: List<(Slot, Wire)> = [],
  extras: List<(Extra, Value)> = [],
  last_changed: Text = "",
}

fn Row.conditions(self) -> Set<(Extra, Value)> {
  Set.of(@extras.filter(extra => extra.0.is_condition))
}

fn share_a_letter(a: Str, b: Str) -> Bool { a.bytes.any(letter => b.has(letter)) }

// Only leftx can be bound whole here.
pub fn Row.refuses(self, fields: Fields) -> Bool {
  named = Set.of(fields.pairs.map(pair => pair.0))
  @pairs.any(pair => pair.0 == :left)
    and named.has(:left_positive) != named.has(:left_negative)
    and not named.has(:left)
}

fn Row.fill(edit self, fields: Fields, place: Str) {
  @last_changed = place
  if fields.is_renamed { @name = "Pad: №2" }
  for (named, _) in fields.pairs {
    @pairs.retain(
      ((slot, _)) => slot.control != named.control or not share_a_letter(slot.covers, named.covers)
    )
  }

  for (slot, wire) in fields.pairs {
    if wire is some(given) { @pairs.push_unique((slot, given)) }
  }

  for extra in passed_on(fields) {
    if @extras.find_where(each => each.0 == extra.0) is some(at) {
      @extras[at] = extra
    } else {
      @extras.push(extra)
    }
  }

  @extras.retain(extra => extra.1 != :empty)
}

// `rows` has a place for each pad.
fn is_valid(action: Action, rows: [Row?]) -> Bool {
  listed = rows.filter_map(row => row)
  match action {
    :put(_, _) => true
    :amend(aim, fields) =>
      reaches(aim, listed) and not listed.any(row => covers(aim, row.pad) and row.refuses(fields))
    :remove(aim) => reaches(aim, listed)
    :damaged(_, _) => false
  }
}

pub data Layered {
  // In the order of their first lines.
  rows: List<Row>,
  invalid_places: List<Text>,
  condition_warnings: List<Text>,
  // One for each valid line that names the platform.
  spellings: List<Name>,
}

pub fn layered(files: [(Str, List<Line>)]) -> Layered {
  var rows = List<Row?>.filled(Pad.all.size, none), order = List<Pad>(), spellings = List<Name>()
  var invalid_places = List<Text>(), warnings = List<(Pad, Text)>()
  for (file, lines) in files {
    for index, line in lines {
      place = "{file}:{index + 1}"
      if line.is_foreign() { continue }
      if not is_valid(line.action, rows) {
        invalid_places.push("{place}:")
        continue
      }

      if line.platform is some(name) { spellings.push(name) }
      match line.action {
        :put(pad, fields) => {
          var row = Row { pad, name: pad.name }
          row.fill(fields, place)
          if rows[Int(pad)] is some(lost)
              and not row.conditions().is_empty()
              and lost.conditions() != row.conditions() {
            from = lost.last_changed
            warnings.push(
              (pad, "{place}: replaces the entry from {from}, which has other conditions")
            )
          }

          rows[Int(pad)] = row
          order.push_unique(pad)
        }
        :amend(aim, fields) => for edit each in rows {
          if edit each is some(row) and covers(aim, row.pad) { row.fill(fields, place) }
        }
        :remove(aim) => for pad in Pad.all {
          if covers(aim, pad) { rows[Int(pad)] = none }
        }
        :damaged(_, _) => {}
      }
    }
  }

  warnings.retain(((pad, _)) => rows[Int(pad)] is some(row) and not row.conditions().is_empty())
  Layered {
    rows: order.filter_map(pad => rows[Int(pad)]),
    invalid_places,
    condition_warnings: warnings.map(warning => warning.1),
    spellings,
  }
}

pub fn commonest(spellings: [Name]) -> Name? {
  in_byte_order: List<Name> = [:shouted, :linux, :quiet]
  var chosen: Name? = none, most = 0
  for name in in_byte_order {
    count = spellings.count(other => other == name)
    if count > most {
      chosen = name
      most = count
    }
  }

  chosen
}

fn pair_text(pair: (Slot, Wire), swaps: [Exchange]) -> Text {
  var control = pair.0.control
  for exchange in swaps {
    if control == exchange.first {
      control = exchange.second
    } else if control == exchange.second {
      control = exchange.first
    }
  }

  "{pair.0.sign}{control}:{pair.1.text}"
}

pub fn row_text(row: Row, layout: [Block], platform: Name?) -> Text {
  pairs = row.pairs.map(pair => "{pair_text(pair, swaps_of(row.pad, layout))},").join("")
  extras = row.extras.map(((extra, value)) => "{extra.key}:{value.text},").join("")
  "{id(row.pad)},{row.name},{pairs}{extras}{platform_pair(platform?.text)}"
}

pub fn rows_text(rows: [Row], layout: [Block], platform: Name?) -> Text {
  rows.map(row => "{row_text(row, layout, platform)}\n").join("")
}

pub fn expected_conflicts(rows: [Row], layout: [Block]) -> List<Text> {
  var found = List<Text>()
  for row in rows {
    swaps = swaps_of(row.pad, layout)
    for i, a in row.pairs {
      for b in row.pairs[i + 1..] {
        if not share_a_letter(a.1.covers, b.1.covers) { continue }
        pairs = "{pair_text(a, swaps)} and {pair_text(b, swaps)}"
        found.push("{row.name} ({id(row.pad)}): {pairs} compete for one input")
      }
    }
  }

  found.sorted()
}

pub fn without_place(line: Str) -> Text { line.cut(' ').1 else panic("the line has no place") }

// Searches the list once for each kind of match, from the best to the worst.
pub fn received(rows: [Row], pad: Pad) -> (Row, Text)? {
  searches = [
    (true, pad.is_checked, "an exact match"),
    (true, false, "the same revision, for any checksum"),
    (false, pad.is_checked, "a match that ignores the revision"),
    (false, false, "a match that ignores the revision, for any checksum"),
  ]
  for (needs_revision, is_checked, how) in searches {
    for row in rows {
      if not is_one_model(row.pad, pad) or row.pad.is_checked != is_checked { continue }
      if row.pad.revision == pad.revision or not needs_revision { return (row, how) }
    }
  }

  none
}

// Every pad here has a vendor, and `Pad.all` has each model's revisions from the lowest.
pub fn sorted_rows(rows: [Row]) -> List<Row> {
  models = Set.of(rows.map(row => (row.pad.vendor, lsusb(row.pad.product), row.pad.bus))).keys()
  var sorted = List<Row>()
  for model in models.sorted() {
    for is_checked in [false, true] {
      family = rows.filter(row => {
        (row.pad.vendor, lsusb(row.pad.product), row.pad.bus) == model
          and row.pad.is_checked == is_checked
      })

      sorted.extend(family.first_items(1))
      for pad in Pad.all {
        sorted += family.filter(row => row.pad == pad and pad != family[0].pad)
      }
    }
  }

  sorted
}

fn lsusb(word: Str) -> Text { "{word[2..]}{word[..2]}" }

pub fn reaches(aim: Aim, rows: [Row]) -> Bool { rows.any(row => covers(aim, row.pad)) }

pub fn expected_layout_problems(blocks: [Block], rows: [Row]) -> List<Text> {
  var problems = List<Text>(), line_number = 1
  for block in blocks {
    for aim in block.chosen + block.excepted {
      if not reaches(aim, rows) {
        problems.push("drawn:{line_number}: {aim.selector()} covers no entry")
      }
    }

    line_number += 1 + block.swaps.size
  }

  problems
}
