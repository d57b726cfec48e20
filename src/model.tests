// Compares the whole program with a plain model that works on words. The choices are few, so that
// lines often name the same device, control or input.
import server/scenarios { run_command, write_file }
import ./main

table Pad | id: Str                            | product: Int {
  first   | "030000005e0400008e02000010010000" | 1
  second  | "030000005e0400008e02000014010000" | 1
  third   | "030000005e0400008e02000020010000" | 1
  rival   | "030000005e0400008f02000014010000" | 2
}

type Face = a | b | x

// Two wires compete if they cover a common letter.
table Wire | text: Str | covers: Str {
  button   | "b0"      | "b"
  up       | "h0.1"    | "u"
  right    | "h0.2"    | "r"
  diagonal | "h0.3"    | "ur"
  axis     | "a0"      | "pn"
  positive | "+a0"     | "p"
  negative | "-a0~"    | "n"
}

type Pairs = List<(Face, Wire)>
type Line = put(Pad, Pairs) | rebind(Pad, Face, Wire?) | remove(Pad) | foreign(Pad)

fn pair_text(pair: (Face, Wire)) -> Text { "{pair.0.name}:{pair.1.text}" }

fn entry_text(pad: Pad, pairs: Pairs) -> Text {
  "{pad.id},{pad.name},{pairs.map(pair => "{pair_text(pair)},").join("")}platform:Linux,\n"
}

fn line_text(line: Line) -> Text {
  match line {
    :put(pad, pairs) => entry_text(pad, pairs)
    :rebind(pad, face, wire) => "+{pad.id},{face.name}:{wire?.text else ""}\n"
    :remove(pad) => "-{pad.id}\n"
    :foreign(pad) => "{pad.id},Foreign,a:b9,platform:Windows,\n"
  }
}

// Returns what's bound on one pad, after all the lines and with a and b exchanged.
fn final_pairs(lines: [Line], pad: Pad) -> Pairs? {
  var current: Pairs? = none
  for line in lines {
    match line {
      :put(named, pairs) if named == pad => current = Set.of(pairs).keys()
      :remove(named) if named == pad => current = none
      :rebind(named, face, wire) if named == pad => if edit current is some(pairs) {
        pairs.retain(pair => pair.0 != face)
        if wire is some(given) { pairs.push((face, given)) }
      }
      else => {}
    }
  }

  (try current).map(
    ((face, wire)) => (
      match face {
        :a => Face.b
        :b => :a
        :x => :x
      },
      wire,
    )
  )
}

fn final_list(lines: [Line]) -> List<(Pad, Pairs)> {
  var pads = List<Pad>()
  for line in lines {
    if line is :put(pad, _) { pads.push_unique(pad) }
  }

  pads.filter_map(pad => (pad, try final_pairs(lines, pad)))
}

fn expected_conflicts(list: [(Pad, Pairs)]) -> List<Text> {
  var found = List<Text>()
  for (pad, pairs) in list {
    for i, a in pairs {
      for b in pairs[i + 1..] {
        if not a.1.covers.bytes.any(letter => b.1.covers.has(letter)) { continue }
        found.push("{pad.name}: {pair_text(a)} and {pair_text(b)} compete for one input")
      }
    }
  }

  found.sorted()
}

fn without_place(line: Str) -> Text { line.cut(' ').1 else panic("the line has no place") }

fn expected_verdict(list: [(Pad, Pairs)], pad: Pad) -> Text {
  if list.any(entry => entry.0 == pad) { return "{pad.id} receives {pad.name}: an exact match" }
  entry =
    list.first_where(each => each.0.product == pad.product) else return "{pad.id} receives no entry"
  "{pad.id} receives {entry.0.name}: a match that ignores the revision"
}

test "matches a plain model" (community: List<Line>, fixes: List<Line>, pad: Pad) with scenarios {
  list = final_list(community + fixes)
  scenarios.run(main.main, autostart: false, () => {
    // The first line makes sure that some line is for Linux.
    write_file("community", "-xinput,platform:Linux\n" + community.map(line_text).join(""))
    write_file("fixes", fixes.map(line_text).join(""))
    inputs = "community fixes -p Linux --swap a=b --skip-invalid"

    built = run_command("build {inputs}")
    expect built.exit_code == 0
    expect built.stdout == list.map(((named, pairs)) => entry_text(named, pairs)).join("")

    checked = run_command("check {inputs}")
    expect checked.stdout.lines().map(without_place).sorted() == expected_conflicts(list)

    // The built list gives the same answers as its sources.
    write_file("built", built.stdout)
    expect run_command("build built").stdout == built.stdout
    for arguments in [inputs, "built"] {
      explained = run_command("explain {pad.id} {arguments}")
      expect explained.stdout.lines()[0] == expected_verdict(list, pad)
    }
  })
}
