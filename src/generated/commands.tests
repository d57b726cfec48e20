// Compares each command with the plain model, on generated lists and layouts.
import server/scenarios { CommandResult, read_file, run_command, write_file }
import ../main
import ./drawn {
  Aim, Block, Exchange, Line, Name, Pad, block_text, id, list_bytes, remove_spare, spare_entry,
  swaps_text,
}
import ./model {
  Layered, Row, commonest, covers, expected_conflicts, expected_layout_problems, layered, reaches,
  received, row_text, rows_text, sorted_rows, swaps_of, without_place,
}

// All that's drawn for a run.
data Inputs {
  community: List<Line>,
  fixes: List<Line>,
  // The layout has these swaps, and then these blocks.
  in_file: List<Exchange>,
  blocks: List<Block>,
  in_options: List<Exchange>,
}

// The arguments that name a run's files, and what the model makes of them.
data Run { arguments: Text, merged: Layered, layout: List<Block>, platform: Name? }

fn Run.skipping(self) -> Text { "{@arguments} --skip-invalid" }

fn Run.text_of(self, rows: [Row]) -> Text { rows_text(rows, @layout, @platform) }

const lists = "base undo community fixes -p Linux"

fn with_inputs(inputs: Inputs, scene: fn(Run)) {
  merged = layered([("community", inputs.community), ("fixes", inputs.fixes)])

  // Selectors that cover nothing have a test of their own, since they stop everything else.
  blocks = inputs.blocks.map(block => Block {
    ..block,
    chosen: block.chosen.filter(aim => reaches(aim, merged.rows)),
    excepted: block.excepted.filter(aim => reaches(aim, merged.rows)),
  })

  swaps = inputs.in_options.map(each => " --swap {each.first}={each.second}").join("")
  run = Run {
    arguments: "{lists} --layout layout{swaps}",
    merged,
    layout: [Block { swaps: inputs.in_file }] + blocks + [Block { swaps: inputs.in_options }],
    platform: commonest(merged.spellings + [:linux]),
  }

  scenarios.run(main.main, autostart: false, () => {
    // A build needs a base that has an entry. The model only sees that in the platform's spelling.
    write_file("base", spare_entry(:linux))
    write_file("undo", remove_spare)
    write_file("community", list_bytes(inputs.community))
    write_file("fixes", list_bytes(inputs.fixes))
    write_file("layout", swaps_text(inputs.in_file) + blocks.map(block_text).join(""))
    scene(run)
  })
}

fn lines_where(text: Str, is_wanted: fn(Str) -> Bool) -> List<Text> {
  text.lines().filter(is_wanted).map(line => "{line}")
}

test "build writes the model's list, sorted or not" (inputs: Inputs) with scenarios {
  with_inputs(inputs, run => {
    rows = run.merged.rows
    built = run_command("build {run.skipping()}")
    expect built.exit_code == if rows.is_empty() { 2 } else { 0 }
    expect built.stdout == run.text_of(rows)
    expect lines_where(built.stderr, line => line.contains("conditions"))
      == run.merged.condition_warnings
    expect run_command("build {run.skipping()} --sort")
      == CommandResult { ..built, stdout: run.text_of(sorted_rows(rows)) }
  })
}

test "build saves only if the model has an entry and no invalid line" (inputs: Inputs)
    with scenarios {
  with_inputs(inputs, run => {
    Layered { rows, invalid_places, .. } = run.merged
    write_file("out", "last list\n")
    saved = run_command("build {run.arguments} -o out")
    expect (saved.exit_code, read_file("out"))
      == if invalid_places.is_empty() and not rows.is_empty() {
        (0, run.text_of(rows))
      } else {
        (2, "last list\n")
      }
  })
}

test "check reports the model's conflicts and invalid lines" (inputs: Inputs) with scenarios {
  with_inputs(inputs, run => {
    checked = run_command("check {run.skipping()}")
    conflicts = expected_conflicts(run.merged.rows, run.layout)
    expect checked.stdout.lines().map(without_place).sorted() == conflicts
    expect checked.exit_code == if conflicts.is_empty() { 0 } else { 1 }
    places = checked.stderr.lines().map(line => "{line.cut(' ').0}")
    expect places.filter(place => place != "padlist:") == run.merged.invalid_places

    // A build warns of the same conflicts.
    built = run_command("build {run.skipping()}")
    expect built.stderr.lines().filter(line => line.ends_with("one input"))
      == checked.stdout.lines()
  })
}

test "show prints the rows that the model covers" (inputs: Inputs, aim: Aim) with scenarios {
  with_inputs(inputs, run => {
    covered = run.merged.rows.filter(row => covers(aim, row.pad))
    shown = run_command("show {aim.selector()} {run.skipping()}")
    expect shown.stdout == run.text_of(covered)
    expect shown.exit_code == if covered.is_empty() { 1 } else { 0 }
  })
}

test "a layout's selector is reported if it covers no row" (inputs: Inputs) with scenarios {
  with_inputs(inputs, run => {
    write_file("drawn", inputs.blocks.map(block_text).join(""))
    checked = run_command("check {lists} --layout drawn --skip-invalid")
    problems = expected_layout_problems(inputs.blocks, run.merged.rows)
    expect lines_where(checked.stderr, line => line.starts_with("drawn:")) == problems
    expect (checked.exit_code == 2) == not problems.is_empty()
  })
}

// `layout` is the one that `arguments` name, whose swaps the explanation has to list.
fn expect_explanation(run: Run, pad: Pad, arguments: Str, layout: [Block]) {
  explained = run_command("explain {id(pad)} {arguments}")
  lines = explained.stdout.lines()
  if received(run.merged.rows, pad) is some((row, how)) {
    expect (explained.exit_code, lines[0]) == (0, "{id(pad)} receives {row.name}: {how}")
    expect lines.has("  {row_text(row, run.layout, run.platform)}")
    expect lines_where(explained.stdout, line => line.starts_with("  swapped"))
      == swaps_of(row.pad, layout).map(each => "  swapped {each.first}={each.second}")
  } else {
    expect (explained.exit_code, lines[0]) == (1, "{id(pad)} receives no entry")
  }
}

test "explain names the row that the model chooses" (inputs: Inputs, pad: Pad) with scenarios {
  with_inputs(inputs, run => expect_explanation(run, pad, run.skipping(), run.layout))
}

const samples = "b0=1\nh0=1\nh0=2\na0=0 a1=0\na0=20000\na0=-20000\nb0=1 h0=3 a0=-9 a1=9\n"

test "a built list gives the same answers as its sources, sorted or not" (inputs: Inputs, pad: Pad)
    with scenarios {
  with_inputs(inputs, run => {
    translated = run_command("translate {id(pad)} {run.skipping()}", input: samples).stdout
    for build in ["build", "build --sort"] {
      built = run_command("{build} {run.skipping()}").stdout
      write_file("built", built)
      expect run_command("{build} built").stdout == built
      expect_explanation(run, pad, "built", layout: [])
      expect run_command("translate {id(pad)} built", input: samples).stdout == translated
    }
  })
}
