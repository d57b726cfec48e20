// Rules about selectors, downloads and invalid lines, tried on generated lists.
import server/scenarios { read_file, run_command, write_file }
import ../main
import ./drawn {
  Action, Fields, Group, Line, LinuxLine, Pad, id, just_naming, line_bytes, list_bytes, spare_entry,
}
import ./model { Layered, commonest, covers, layered, rows_text }

test "a selector's line acts as if it were written out, or else changes nothing" (
  entries: List<(Pad, Fields)>,
  group: Group,
  amendment: Fields?,
  later: List<Line>,
  pad: Pad,
) with scenarios {
  community =
    entries.map(((listed, fields)) => Line { action: :put(listed, fields), platform: :linux })
  rows = layered([("community", community)]).rows
  covered = rows.filter(row => covers(:group(group), row.pad))
  (aimed_action, written_out): (Action, List<Action>) = if amendment is some(fields) {
    is_refused = covered.any(row => row.refuses(fields))
    (
      :amend(:group(group), fields),
      if is_refused { [] } else { covered.map(row => Action.amend(:one(row.pad), fields)) },
    )
  } else {
    (:remove(:group(group)), covered.map(row => Action.remove(:one(row.pad))))
  }

  scenarios.run(main.main, autostart: false, () => {
    // With the spare entry, no build is refused for being empty.
    write_file("community", concat([spare_entry(:linux), list_bytes(community)]))
    write_file("aimed", line_bytes(Line { action: aimed_action }))
    write_file("written", written_out.flat_map(action => line_bytes(Line { action })))
    write_file("later", list_bytes(later))
    aimed = run_command("build community aimed later -p Linux --skip-invalid")
    written = run_command("build community written later -p Linux --skip-invalid")
    expect (aimed.exit_code, aimed.stdout) == (0, written.stdout)

    strict = run_command("build community aimed")
    expect strict.exit_code == if written_out.is_empty() { 2 } else { 0 }
    expect run_command("show {id(pad)} community aimed --skip-invalid").stdout
      == run_command(
        "show {id(pad)} community {if covers(:group(group), pad) { "written" } else { "" }}"
      ).stdout
  })
}

test "a download is built only if it ends with a line and has an entry of its own" (
  community: List<Line>,
  fixes: List<Line>,
  position: u16,
) with scenarios {
  lines = community.map(line_bytes)
  whole = lines.flatten()
  size = each(whole.size, Int(position) % (whole.size + 1))
  download = whole[..size]
  arrived = community[..download.count(byte => byte == '\n')]
  base_rows = layered([("community", copy arrived)]).rows
  Layered { rows, spellings, .. } = layered([("community", copy arrived), ("fixes", fixes)])
  refusal: Str? = if size != lines[..arrived.size].sum(line => line.size) {
    "community: the base doesn't end with a line break"
  } else if base_rows.is_empty() {
    "community: the base has no entries"
  } else if rows.is_empty() {
    "the list to be written has no entries"
  } else {
    none
  }

  scenarios.run(main.main, autostart: false, () => {
    write_file("community", download)
    write_file("fixes", list_bytes(fixes))
    write_file("linux", just_naming(:linux))
    write_file("out", "last list\n")
    built = run_command("build community fixes linux -p Linux --skip-invalid -o out")
    if refusal is some(message) {
      expect (built.exit_code, read_file("out")) == (2, "last list\n")
      expect built.stderr.contains(message)
    } else {
      expect (built.exit_code, read_file("out"))
        == (0, rows_text(rows, [], commonest(spellings + [:linux])))
    }
  })
}

test "skipping the invalid lines builds the same list as deleting them" (drawn: List<LinuxLine>)
    with scenarios {
  options = each("", " -p linux")
  exit_code: u8 = if layered([("all", drawn)]).rows.is_empty() { 2 } else { 0 }
  scenarios.run(main.main, autostart: false, () => {
    lines = drawn.map(line => line_bytes(line))
    write_file("all", lines.flatten())
    skipping = run_command("build all --skip-invalid{options}")

    var valid = List<u8>()
    for index, line in lines {
      is_skipped = skipping.stderr.lines().any(message => {
        message.starts_with("all:{index + 1}: ")
          and not message.ends_with("compete for one input")
          and not message.ends_with("which has other conditions")
      })

      if not is_skipped { valid.extend(line) }
    }

    write_file("valid", valid)
    deleting = run_command("build valid{options}")
    expect (skipping.exit_code, deleting.exit_code) == (exit_code, exit_code)
    expect skipping.stdout == deleting.stdout
  })
}
