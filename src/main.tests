// These tests run the real main on a simulated machine.
import server/scenarios {
  CommandResult, check_all_or_nothing, check_concurrent, read_file, run_command, start_command,
  write_file,
}
import ./end_to_end/pads {
  checked_xbox, generic, handheld, lookalike, newer_xbox, older_xbox, switch_pro, unlisted_xbox,
  wireless_pro, wireless_xbox, xbox,
}
import ./end_to_end/setup { every_command, last_list, merged, refused, stopped_by_one, with_tool }

test "the layout comes after the corrections, and --swap after the layout" with scenarios {
  with_tool(() => {
    write_file("patch", "+{xbox},a:b9\n")
    write_file("layout", "swap a b\n")
    expect run_command("build fixes patch --swap b=x --layout layout")
      == CommandResult { stdout: "{xbox},Fixed Pad,a:b1,x:b9,\n" }
    expect run_command("build fixes --layout layout -o layout")
      == refused("padlist: --out would overwrite the input layout\n")
  })
}

test "swaps above the first `for` and in --swap reach every entry" with scenarios {
  with_tool(() => {
    write_file(
      "pads",
      """
        {xbox},Xbox,a:b0,b:b1,x:b2,y:b3,start:b7,platform:Linux,
        {switch_pro},Switch Pro,a:b0,b:b1,x:b2,y:b3,start:b9,platform:Linux,
        {generic},Generic,a:b0,b:b1,x:b2,y:b3,platform:Linux,

        """,
    )
    write_file("own", "{handheld},Handheld,a:b0,b:b1,x:b2,y:b3,platform:Linux,\n")
    write_file(
      "layout",
      """
        swap start back
        for {handheld} vendor:045e
        swap x y
        for all except vendor:057e
        swap a b

        """,
    )
    expect run_command("build pads own --layout layout --swap back=guide") == CommandResult {
      stdout: """
        {xbox},Xbox,b:b0,a:b1,y:b2,x:b3,guide:b7,platform:Linux,
        {switch_pro},Switch Pro,a:b0,b:b1,x:b2,y:b3,guide:b9,platform:Linux,
        {generic},Generic,b:b0,a:b1,x:b2,y:b3,platform:Linux,
        {handheld},Handheld,b:b0,a:b1,y:b2,x:b3,platform:Linux,

        """,
    }
  })
}

test "an entry gets a swap once, however many selectors cover it" with scenarios {
  with_tool(() => {
    write_file(
      "pads",
      """
        {older_xbox},Old,a:b0,b:b1,x:b2,y:b3,platform:Linux,
        {xbox},New,a:b0,b:b1,x:b2,y:b3,platform:Linux,
        {wireless_xbox},Wireless,a:b0,b:b1,x:b2,y:b3,platform:Linux,

        """,
    )
    write_file(
      "layout",
      """
        for vendor:045E model:{unlisted_xbox} {older_xbox}
        swap a b
        for {wireless_xbox}
        for model:{older_xbox} except {xbox}
        swap b x

        """,
    )
    expect run_command("build pads --layout layout") == CommandResult {
      stdout: """
        {older_xbox},Old,x:b0,a:b1,b:b2,y:b3,platform:Linux,
        {xbox},New,b:b0,a:b1,x:b2,y:b3,platform:Linux,
        {wireless_xbox},Wireless,b:b0,a:b1,x:b2,y:b3,platform:Linux,

        """,
    }
  })
}

test "a device that receives another revision's entry gets that entry's swaps" with scenarios {
  with_tool(() => {
    write_file(
      "pads",
      """
        {older_xbox},Old,a:b0,b:b1,x:b2,y:b3,lefty:a1,platform:Linux,
        {xbox},New,a:b0,b:b1,x:b2,y:b3,lefty:a1,platform:Linux,

        """,
    )
    write_file("patch", "+model:{xbox},lefty:a1~\n")
    write_file("layout", "for {xbox}\nswap x y\nfor {older_xbox}\nswap a b\n")
    expect run_command("explain {unlisted_xbox} pads patch --layout layout") == CommandResult {
      stdout: """
        {unlisted_xbox} receives Old: a match that ignores the revision
          added at pads:1
          amended at patch:1
          swapped a=b
          {older_xbox},Old,b:b0,a:b1,x:b2,y:b3,lefty:a1~,platform:Linux,
        not {xbox} (New, patch:1): as good a match, but later in the list

        """,
    }
  })
}

test "the same swap twice restores the list, in one run or in two" with scenarios {
  with_tool(() => {
    expect run_command("build community fixes --swap a=b --swap b=a").stdout == merged
    expect run_command("build community fixes --swap a=b -o out") == CommandResult {}
    expect read_file("out") != merged
    expect run_command("build out --swap a=b").stdout == merged
  })
}

test "an option that takes one value is refused a second, and nothing is saved" with scenarios {
  (command, option) = each(
    ("build fixes --layout first --layout second", "--layout"),
    ("--layout first build fixes --layout second", "--layout"),
    ("build fixes --layout first --layout second -o first", "--layout"),
    ("build fixes -o first --out second", "--out"),
    ("build fixes -p Windows --platform Linux", "--platform"),
    ("translate {xbox} fixes --samples first --samples second", "--samples"),
  )
  with_tool(() => {
    write_file("first", "swap a b\n")
    write_file("second", "swap x y\n")
    expect run_command(command) == refused("padlist: {option} was given twice (see --help)\n")
    expect (read_file("first"), read_file("second")) == ("swap a b\n", "swap x y\n")
  })
}

test "an invalid swap always stops the run" with scenarios {
  with_tool(() => {
    rule = "two different controls, both stick axes or both buttons or triggers"
    write_file("layout", "swap a leftx\n")
    expect run_command("build fixes --layout layout --skip-invalid") == refused("""
      layout:1: expected a line like `swap a b`, with {rule}
      padlist: stopped by an invalid layout

      """)
    expect run_command("build fixes --swap a=q")
      == refused("padlist: --swap has to be like a=b, with {rule} (see --help)\n")
  })
}

test "a layout that's malformed or aimed at nothing stops every command" with scenarios {
  command = each(every_command)
  (aim, reason) = each(
    ("all except vendor:057e", "vendor:057e covers no entry"),
    ("{xbox} vendor:057E", "vendor:057E covers no entry"),
    ("{older_xbox}", "{older_xbox} covers no entry"),
    ("model:045e", "`model:045e` isn't a selector like ID, model:ID or vendor:057e"),
  )
  with_tool(() => {
    write_file(
      "pads",
      """
        {xbox},Xbox,a:b0,b:b1,x:b2,y:b3,platform:Linux,
        {switch_pro},Switch Pro,a:b0,b:b1,x:b2,y:b3,platform:Linux,

        """,
    )
    write_file("patch", "-model:{switch_pro}\n")
    write_file("layout", "# A is on the right.\nfor {aim}\n{each("swap a b\n", "")}")
    expect run_command("{command} pads patch --layout layout --skip-invalid")
      == refused("layout:2: {reason}\npadlist: stopped by an invalid layout\n")
    expect read_file("out") == last_list
  })
}

test "a selector that covers nothing is reported after the line that may be why" with scenarios {
  with_tool(() => {
    write_file("own", "xinput,Handheld,q:b0\n")
    write_file("layout", "for xinput model:xinput\n")
    expect run_command("build community own --layout layout") == refused("""
      own:1: `q` isn't a control
      layout:1: xinput covers no entry
      layout:1: model:xinput covers no entry
      {stopped_by_one}
      """)
  })
}

test "a `for` needn't apply to any entry, if each of its selectors covers one" with scenarios {
  with_tool(() => {
    write_file("layout", "for {xbox} except vendor:045e\nswap a b\n")
    expect run_command("build community fixes --layout layout") == CommandResult { stdout: merged }

    write_file("empty", "")
    write_file("layout", "for all\nswap a b\n")
    expect run_command("check empty --layout layout") == CommandResult {}
  })
}

test "an explanation has the entry's history, and the entries that lost" with scenarios {
  with_tool(() => {
    write_file("first", "{older_xbox},Older,a:b0\n{checked_xbox},Checked,a:b0\n")
    write_file("patch", "+{xbox},guide:b1\n")
    expect run_command("explain {xbox} first community fixes patch --swap a=b") == CommandResult {
      stdout: """
        {xbox} receives Fixed Pad: an exact match
          added at community:3
          replaced at fixes:1
          amended at patch:1
          swapped a=b
          {xbox},Fixed Pad,b:b3,a:b1,guide:b1,
          conflict: a:b1 and guide:b1 compete for one input
        not {older_xbox} (Older, first:1): only a match that ignores the revision
        not {checked_xbox} (Checked, first:2): only for a device with its checksum

        """,
    }

    write_file("patch", "-{checked_xbox}\n")
    expect run_command("explain {newer_xbox} first community patch") == CommandResult {
      stdout: """
        {newer_xbox} receives Older: a match that ignores the revision
          added at first:1
          {older_xbox},Older,a:b0,
        not {xbox} (Pad, community:3): as good a match, but later in the list
        not {checked_xbox}: removed at patch:1

        """,
    }
  })
}

test "an entry that comes back is added again, and other models' removals aren't shown"
    with scenarios {
  with_tool(() => {
    write_file("patch", "-{generic}\n-{xbox}\n")
    expect run_command("explain {xbox} community patch fixes").stdout == """
      {xbox} receives Fixed Pad: an exact match
        added at community:3
        removed at patch:2
        added at fixes:1
        {xbox},Fixed Pad,a:b3,b:b1,

      """
  })
}

test "a device that receives nothing" with scenarios {
  with_tool(() => {
    expect run_command("explain {generic} fixes")
      == CommandResult { exit_code: 1, stdout: "{generic} receives no entry\n" }
    expect run_command("explain 045e:028e fixes")
      == refused("padlist: DEVICE has to be a device identifier of 32 hex digits (see --help)\n")
  })
}

const switch_pads = """
  {wireless_pro},Wireless Pro,a:b0,b:b1,platform:Linux,
  {xbox},Xbox,a:b0,b:b1,platform:Linux,
  {lookalike},Named,a:b0,b:b1,platform:Linux,
  {switch_pro},Switch Pro,a:b0,b:b1,platform:Linux,

  """

test "show prints the covered entries as they would be built" with scenarios {
  with_tool(() => {
    write_file("pads", switch_pads)
    expect run_command("show vendor:057E pads --swap a=b") == CommandResult {
      stdout: """
        {wireless_pro},Wireless Pro,b:b0,a:b1,platform:Linux,
        {switch_pro},Switch Pro,b:b0,a:b1,platform:Linux,

        """,
    }

    write_file("layout", "for model:{switch_pro}\nswap a b\n")
    expect run_command("show vendor:057E pads --layout layout") == CommandResult {
      stdout: """
        {wireless_pro},Wireless Pro,a:b0,b:b1,platform:Linux,
        {switch_pro},Switch Pro,b:b0,a:b1,platform:Linux,

        """,
    }

    expect run_command("show vendor:0079 pads") == CommandResult { exit_code: 1 }
    expect run_command("show vendor:57e pads")
      == refused("padlist: SELECTOR has to be like ID, model:ID or vendor:057e (see --help)\n")
  })
}

test "show makes none of a build's refusals or warnings" with scenarios {
  with_tool(() => {
    write_file("empty", "")
    expect run_command("show {xbox} empty") == CommandResult { exit_code: 1 }

    write_file("cut", "{xbox},Pad,hint:A\n{xbox},Pad\u{202e},a:b0,b:b0,hint:B")
    expect run_command("show {xbox} cut")
      == CommandResult { stdout: "{xbox},Pad\u{fffd},a:b0,b:b0,hint:B,\n" }
  })
}

test "samples are translated by the entry that the device receives" with scenarios {
  with_tool(() => {
    input = "b2=1   a1=-32768\n# centered\na1=0\nb7=1\n"
    expected = CommandResult {
      stdout: """
        {generic} receives Stick: an exact match
        b2=1 a1=-32768 -> b=1 dpup=1
        a1=0 -> at rest
        b7=1 -> at rest

        """,
    }

    expect run_command("translate {generic} community --swap a=b", input: input) == expected
    write_file("samples", input)
    expect run_command("translate {generic} community --swap a=b --samples samples") == expected
    expect run_command("translate {generic} fixes --samples samples")
      == CommandResult { exit_code: 1, stdout: "{generic} receives no entry\n" }
  })
}

test "an invalid sample is reported, and the others are translated" with scenarios {
  with_tool(() => {
    write_file("samples", "b0=2\nb0=1\n")
    expect run_command("translate {xbox} community --samples samples") == CommandResult {
      exit_code: 2,
      stdout: "{xbox} receives Pad: an exact match\nb0=1 -> a=1\n",
      stderr: "samples:1: `b0=2` isn't a reading: b0=0 or 1, h0=0 to 15, a0=-32768 to 32767\n",
    }
  })
}

test "files that can't be used" with scenarios {
  with_tool(() => {
    expect run_command("build missing") == refused("padlist: missing: no such file or folder\n")
    expect run_command("build community fixes -o ./fixes")
      == refused("padlist: --out would overwrite the input fixes\n")
    expect run_command("build community fixes -o community")
      == refused("padlist: --out would overwrite the input community\n")
    expect run_command("build community -o nowhere/out") == CommandResult {
      exit_code: 3,
      stderr: "padlist: the output was lost: nowhere/out: no such file or folder\n",
    }

    expect run_command("build").exit_code == 2
  })
}

test "whatever fails, the saved list is the old one or the new one" with scenarios {
  with_tool(() => check_all_or_nothing("build community fixes -o out"))
}

test "a build that can't save leaves the last list, or says that it hasn't" with scenarios {
  with_tool(() => {
    var ended = CommandResult {}
    simulate(only: [:error], () => { ended = run_command("build community fixes -o out") })
    if ended.exit_code == 0 or ended.stderr.contains("the new list is in place") {
      expect read_file("out") == merged
    } else if ended.exit_code == 2 or ended.stderr.contains("the output was lost") {
      expect read_file("out") == last_list
    } else {
      // It also couldn't read the file back, or couldn't write its message.
      expect ended.exit_code == 3
      expect ended.stderr == "" or ended.stderr.contains("may not have been saved")
      expect read_file("out") == merged or read_file("out") == last_list
    }
  })
}

test "a sync that fails once the list is replaced is reported as that" with scenarios {
  with_tool(() => {
    var ended = CommandResult {}
    simulate(replay: "error(Disk.sync_yielding, 2, failed(other))", () => {
      ended = run_command("build community fixes -o out")
    })

    expect ended == CommandResult {
      exit_code: 3,
      stderr: "padlist: the new list is in place, but may not last: out: the system reported an error\n",
    }
  })
}

test "two builds at once act as if one ran after the other" with scenarios {
  with_tool(() => check_concurrent("build community -o out", "build fixes -o out"))
}

test "a reader that goes away ends the tool with 141" with scenarios {
  with_tool(() => {
    process = start_command("build community")
    process.close_output()
    expect process.wait_for_exit(1m) == 141
  })
}
