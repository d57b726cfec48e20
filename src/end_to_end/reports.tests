// What `explain`, `show` and `translate` print.
import server/scenarios { CommandResult, run_command, write_file }
import ./pads {
  checked_xbox, generic, lookalike, newer_xbox, older_checked_xbox, older_xbox, renamed_xbox,
  switch_pro, unlisted_xbox, wireless_pro, xbox,
}
import ./setup { refused, with_tool }

test "an explanation has the entry's history, and the entries that lost" with scenarios {
  with_tool(() => {
    write_file("first", "{older_xbox},Older,a:b0\n{checked_xbox},Checked,a:b0\n")
    write_file("patch", "+{xbox},guide:b1\n")
    expect run_command("explain {xbox} first community fixes patch --swap a=b") == CommandResult {
      stdout: """
        {xbox} receives Fixed Pad: an exact match
          added at community:3
          replaced at fixes:1
          amended at patch:1
          swapped a=b
          {xbox},Fixed Pad,b:b3,a:b1,guide:b1,
          conflict: a:b1 and guide:b1 compete for one input
        not {older_xbox} (Older, first:1): only a match that ignores the revision
        not {checked_xbox} (Checked, first:2): only for a device with its checksum

        """,
    }

    write_file("patch", "-{checked_xbox}\n")
    expect run_command("explain {newer_xbox} first community patch") == CommandResult {
      stdout: """
        {newer_xbox} receives Older: a match that ignores the revision
          added at first:1
          {older_xbox},Older,a:b0,
        not {xbox} (Pad, community:3): as good a match, but later in the list
        not {checked_xbox}: removed at patch:1

        """,
    }
  })
}

test "an entry that comes back is added again, and other models' removals aren't shown"
    with scenarios {
  with_tool(() => {
    write_file("patch", "-{generic}\n-{xbox}\n")
    expect run_command("explain {xbox} community patch fixes").stdout == """
      {xbox} receives Fixed Pad: an exact match
        added at community:3
        removed at patch:2
        added at fixes:1
        {xbox},Fixed Pad,a:b3,b:b1,

      """
  })
}

test "an explanation says which checksums lost, and which were removed" with scenarios {
  with_tool(() => {
    write_file(
      "pads",
      """
        {older_checked_xbox},Checked Old,a:b2,
        {xbox},Plain New,a:b0,
        {xbox},Other Name,a:b3,crc:1234,
        {checked_xbox},Exact,a:b4,

        """,
    )
    write_file("patch", "-{xbox},crc:81b9\n")
    expect run_command("explain {checked_xbox} pads patch") == CommandResult {
      stdout: """
        {checked_xbox} receives Plain New: the same revision, for any checksum
          added at pads:2
          {xbox},Plain New,a:b0,
        not {older_checked_xbox} (Checked Old, pads:1): only a match that ignores the revision
        not {renamed_xbox} (Other Name, pads:3): only for a device with its checksum
        not {checked_xbox}: removed at patch:1

        """,
    }
  })
}

test "a device that receives nothing" with scenarios {
  with_tool(() => {
    expect run_command("explain {generic} fixes")
      == CommandResult { exit_code: 1, stdout: "{generic} receives no entry\n" }
    expect run_command("explain 045e:028e fixes")
      == refused("padlist: DEVICE has to be a device identifier of 32 hex digits (see --help)\n")
  })
}

const switch_pads = """
  {wireless_pro},Wireless Pro,a:b0,b:b1,platform:Linux,
  {xbox},Xbox,a:b0,b:b1,platform:Linux,
  {lookalike},Named,a:b0,b:b1,platform:Linux,
  {switch_pro},Switch Pro,a:b0,b:b1,platform:Linux,

  """

test "show prints the covered entries as they would be built" with scenarios {
  with_tool(() => {
    write_file("pads", switch_pads)
    expect run_command("show vendor:057E pads --swap a=b") == CommandResult {
      stdout: """
        {wireless_pro},Wireless Pro,b:b0,a:b1,platform:Linux,
        {switch_pro},Switch Pro,b:b0,a:b1,platform:Linux,

        """,
    }

    write_file("layout", "for model:{switch_pro}\nswap a b\n")
    expect run_command("show vendor:057E pads --layout layout") == CommandResult {
      stdout: """
        {wireless_pro},Wireless Pro,a:b0,b:b1,platform:Linux,
        {switch_pro},Switch Pro,b:b0,a:b1,platform:Linux,

        """,
    }

    expect run_command("show vendor:0079 pads") == CommandResult { exit_code: 1 }
    expect run_command("show vendor:57e pads")
      == refused("padlist: SELECTOR has to be like ID, model:ID or vendor:057e (see --help)\n")
  })
}

test "show makes none of a build's refusals or warnings" with scenarios {
  with_tool(() => {
    write_file("empty", "")
    expect run_command("show {xbox} empty") == CommandResult { exit_code: 1 }

    write_file("cut", "{xbox},Pad,hint:A\n{xbox},Pad\u{202e},a:b0,b:b0,hint:B")
    expect run_command("show {xbox} cut")
      == CommandResult { stdout: "{xbox},Pad\u{fffd},a:b0,b:b0,hint:B,\n" }
  })
}

test "samples are translated by the entry that the device receives" with scenarios {
  with_tool(() => {
    input = "b2=1   a1=-32768\n# centered\na1=0\nb7=1\n"
    expected = CommandResult {
      stdout: """
        {generic} receives Stick: an exact match
        b2=1 a1=-32768 -> b=1 dpup=1
        a1=0 -> at rest
        b7=1 -> at rest

        """,
    }

    expect run_command("translate {generic} community --swap a=b", input: input) == expected
    write_file("samples", input)
    expect run_command("translate {generic} community --swap a=b --samples samples") == expected
    expect run_command("translate {generic} fixes --samples samples")
      == CommandResult { exit_code: 1, stdout: "{generic} receives no entry\n" }
  })
}

const every_kind_of_input = "{xbox},Xbox,a:b0,b:b1,dpup:h0.1,dpright:h0.2,leftx:a0,lefty:a1~,lefttrigger:a2,x:+a3,y:-a3,platform:Linux,\n"

test "each kind of input is translated, by another revision's entry too" with scenarios {
  with_tool(() => {
    write_file("pads", every_kind_of_input)
    input = "b0=1 h0=3\na0=-32768 a1=-32768\n# centered\na0=0 a1=0\na2=0 a3=16384\na3=16383\n"
    expect run_command("translate {unlisted_xbox} pads --swap a=b", input: input) == CommandResult {
      stdout: """
        {unlisted_xbox} receives Xbox: a match that ignores the revision
        b0=1 h0=3 -> b=1 dpup=1 dpright=1
        a0=-32768 a1=-32768 -> leftx=-32768 lefty=32767
        a0=0 a1=0 -> at rest
        a2=0 a3=16384 -> x=1 lefttrigger=16383
        a3=16383 -> at rest

        """,
    }
  })
}

test "an invalid sample is reported, and the others are translated" with scenarios {
  with_tool(() => {
    write_file("samples", "b0=2\nb0=1\n")
    expect run_command("translate {xbox} community --samples samples") == CommandResult {
      exit_code: 2,
      stdout: "{xbox} receives Pad: an exact match\nb0=1 -> a=1\n",
      stderr: "samples:1: `b0=2` isn't a reading: b0=0 or 1, h0=0 to 15, a0=-32768 to 32767\n",
    }
  })
}

test "the samples on both sides of an invalid one are translated" with scenarios {
  with_tool(() => {
    write_file("pads", every_kind_of_input)
    write_file("samples", "b1=1\nb0=2\na1=12000\n")
    expect run_command("translate {xbox} pads --samples samples") == CommandResult {
      exit_code: 2,
      stdout: "{xbox} receives Xbox: an exact match\nb1=1 -> b=1\na1=12000 -> lefty=-12000\n",
      stderr: "samples:2: `b0=2` isn't a reading: b0=0 or 1, h0=0 to 15, a0=-32768 to 32767\n",
    }
  })
}
