// What `build --sort` changes, and what it leaves alone.
import server/scenarios { CommandResult, read_file, run_command, write_file }
import ./pads {
  checked_xbox, generic, handheld, latest_xbox, moga, newer_xbox, older_wireless_xbox, older_xbox,
  ps4, retro, sn30, switch_pro, twin, xbox, xbox_in_older_form, xbox_one, xbox_series,
}
import ./setup { all_but_build, list_of, refused, with_tool }

test "--sort goes by vendor, on standard output and in a file" with scenarios {
  with_tool(() => {
    shuffled = list_of([sn30, switch_pro, xbox, ps4, generic])
    sorted = list_of([generic, xbox, ps4, switch_pro, sn30])
    write_file("pads", shuffled)
    expect run_command("build pads") == CommandResult { stdout: shuffled }
    expect run_command("build pads --sort") == CommandResult { stdout: sorted }
    expect run_command("build pads --sort -o out") == CommandResult {}
    expect read_file("out") == sorted
    expect run_command("build out --sort") == CommandResult { stdout: sorted }
  })
}

test "--sort then goes by product and bus, whatever the checksum" with scenarios {
  with_tool(() => {
    write_file("pads", list_of([xbox_series, xbox_one, older_wireless_xbox, checked_xbox]))
    expect run_command("build --sort pads") == CommandResult {
      stdout: list_of([checked_xbox, older_wireless_xbox, xbox_one, xbox_series]),
    }
  })
}

test "--sort puts the entries that have no vendor last, in text order" with scenarios {
  with_tool(() => {
    write_file("pads", list_of(["xinput", xbox_in_older_form.upper_ascii(), sn30, moga, xbox]))
    expect run_command("build pads --sort")
      == CommandResult { stdout: list_of([xbox, sn30, moga, xbox_in_older_form, "xinput"]) }

    // It's the text in the built list that counts, with its checksum and in lower case. So these
    // identifiers are written out.
    write_file(
      "pads",
      """
        B0000000616263640000000000000000,Shouted
        a0000000616263640000000000000000,Quiet
        05000000616263640000000000000000,Checked,crc:0001
        05000000717273740000000000000000,Unchecked

        """,
    )
    expect run_command("build pads --sort") == CommandResult {
      stdout: """
        05000000717273740000000000000000,Unchecked,
        05000100616263640000000000000000,Checked,
        a0000000616263640000000000000000,Quiet,
        b0000000616263640000000000000000,Shouted,

        """,
    }
  })
}

test "--sort comes after the corrections and the layout" with scenarios {
  foreign = "{twin},Twin,a:b0,b:b1,platform:Windows,\n"
  with_tool(() => {
    write_file("pads", list_of([switch_pro]) + foreign + list_of([xbox, generic]))
    write_file("patch", "{handheld},Handheld,a:b0,b:b1\n-vendor:0079\n+vendor:045e,guide:b8\n")
    write_file("layout", "for all except vendor:057e\nswap a b\n")
    expect run_command("build pads patch --layout layout -p Linux --sort") == CommandResult {
      stdout: """
        {handheld},Handheld,b:b0,a:b1,platform:Linux,
        {xbox},Pad,b:b0,a:b1,guide:b8,platform:Linux,
        {switch_pro},Pad,a:b0,b:b1,platform:Linux,

        """,
      stderr: "padlist: left out Windows (1 line)\n",
    }
  })
}

test "a device whose revision isn't listed receives the same entry from a sorted list"
    with scenarios {
  first = "{xbox},First,a:b0,b:b1,platform:Linux,\n"
  with_tool(() => {
    write_file("pads", first + list_of([newer_xbox, older_xbox]))
    expect run_command("build pads --sort -o out") == CommandResult {}
    expect read_file("out") == first + list_of([older_xbox, newer_xbox])
    expect run_command("explain {latest_xbox} {each("pads", "out")}").stdout.lines()[0]
      == "{latest_xbox} receives First: a match that ignores the revision"

    // The first that's left after the corrections is the one that counts.
    write_file("patch", "-{xbox}\n")
    expect run_command("build pads patch --sort").stdout == list_of([newer_xbox, older_xbox])
  })
}

test "--sort leaves the warnings in their order" with scenarios {
  clashing = "{retro},Retro Pad,back:b8,guide:b8,platform:Linux,\n"
  with_tool(() => {
    write_file("pads", list_of([xbox]) + clashing + list_of([generic]))
    sorted = list_of([generic]) + clashing + list_of([xbox])
    warning = "pads:2: Retro Pad ({retro}): back:b8 and guide:b8 compete for one input\n"
    expect run_command("build pads --sort") == CommandResult { stdout: sorted, stderr: warning }

    write_file("patch", "+{xbox},x:b0\n")
    expect run_command("build pads patch --sort").stderr
      == "patch:1: Pad ({xbox}): a:b0 and x:b0 compete for one input\n{warning}"
  })
}

test "only a build takes --sort" with scenarios {
  command = each(all_but_build)
  with_tool(() => {
    expect run_command("{command} community --sort")
      == refused("padlist: unknown option --sort (see --help)\n")
  })
}
