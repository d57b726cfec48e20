// Reading lists, and what happens to their invalid lines.
import server/scenarios { CommandResult, read_file, run_command, write_file }
import ./pads { generic, older_xbox, switch_pro, xbox }
import ./setup { fixes, last_list, linux_pads, merged, refused, stopped_by_one, with_tool }

test "a later line replaces an earlier one, in its place" with scenarios {
  with_tool(() => {
    expect run_command("build community fixes") == CommandResult { stdout: merged }
    expect run_command("build community fixes -o out") == CommandResult {}
    expect read_file("out") == merged
  })
}

test "a byte-order mark, CR LF and a comment in Latin-1 are accepted" with scenarios {
  with_tool(() => {
    write_file("dos", concat([[0xef, 0xbb, 0xbf], "{xbox},Pad,a:b0\r\n# Jos", [0xe9], "\r\n"]))
    expect run_command("build dos") == CommandResult { stdout: "{xbox},Pad,a:b0,\n" }
  })
}

test "invalid lines are all reported, and stop the build unless they're skipped" with scenarios {
  with_tool(() => {
    write_file("bad", concat(["{xbox},Pad,q:b0\n{xbox},Jos", [0xe9], "\n# Old Mac\r{xbox},Pad\n"]))
    problems = """
      bad:1: `q` isn't a control
      bad:2: the line isn't UTF-8
      bad:3: the line has a control character

      """
    expect run_command("build community fixes bad -o out")
      == refused("{problems}padlist: stopped by 3 invalid lines (see --skip-invalid)\n")
    expect read_file("out") == last_list
    expect run_command("build community fixes bad --skip-invalid")
      == CommandResult { stdout: merged, stderr: problems }
  })
}

fn missing_comma(place: Str, text: Str) -> Text {
  "{place}: `{text}` ends like a binding, so a comma may be missing\n"
}

test "a missing comma before a binding stops the build" with scenarios {
  (line, text) = each(
    ("{older_xbox},Pad a:b1,b:b0", "Pad a:b1"),
    ("{older_xbox},Pada:b1,b:b0", "Pada:b1"),
    ("+{older_xbox},type:xbox360 a:b1", "xbox360 a:b1"),
    ("+{older_xbox},crc:81b9 a:b1", "81b9 a:b1"),
  )
  with_tool(() => {
    write_file("pads", linux_pads)
    write_file("patch", "{line}\n")
    expect run_command("build pads patch")
      == refused("{missing_comma("patch:1", text)}{stopped_by_one}")
  })
}

test "a missing comma is found in every list, and other colons are allowed" with scenarios {
  with_tool(() => {
    switch = "{switch_pro},Switch Proa:b0,b:b1,platform:Linux,\n"
    write_file("pads", linux_pads + switch)
    write_file(
      "patch",
      """
        +{older_xbox},type:xbox360 dpup:h0.1,b:b1
        +vendor:045e,name:Stick lefty:-a1~
        +{generic},name:Arcade: Stick b1,hint:USE_LABELS:=1

        """,
    )
    expect run_command("build pads patch --skip-invalid") == CommandResult {
      stdout: """
        {older_xbox},Xbox,a:b0,back:b8,platform:Linux,
        {generic},Arcade: Stick b1,a:b2,hint:USE_LABELS:=1,platform:Linux,

        """,
      stderr: [
        missing_comma("pads:3", "Switch Proa:b0"),
        missing_comma("patch:1", "xbox360 dpup:h0.1"),
        missing_comma("patch:2", "Stick lefty:-a1~"),
      ].join(""),
    }
  })
}

test "a missing comma after a correction's platform is reported as that" with scenarios {
  with_tool(() => {
    write_file("pads", linux_pads)
    write_file("patch", "+{older_xbox},platform:Linux a:b1\n")
    expect run_command("build pads patch -p Linux")
      == refused("{missing_comma("patch:1", "Linux a:b1")}{stopped_by_one}")
  })
}

test "a control character never reaches a built list" with scenarios {
  control = each("\u{1b}", "\u{7f}", "\u{9b}")
  with_tool(() => {
    write_file("sly", "{xbox},Pad{control}2J,a:b0\n{generic},Stick,hint:{control}\n")
    expect run_command("build fixes sly --skip-invalid") == CommandResult {
      stdout: fixes,
      stderr: "sly:1: the line has a control character\nsly:2: the line has a control character\n",
    }

    expect run_command("build fixes -p Linux{control}")
      == refused("padlist: --platform: has to be one name, such as Linux (see --help)\n")
  })
}

test "a name can't control the terminal through a report" with scenarios {
  with_tool(() => {
    write_file("sly", "{xbox},Pad\u{202e}2J,a:b0,b:b0\n")
    expect run_command("check sly").stdout
      == "sly:1: Pad\u{fffd}2J ({xbox}): a:b0 and b:b0 compete for one input\n"

    write_file("sly", "{xbox},Pad,\u{202e}q:b0\n")
    expect run_command("check sly --skip-invalid").stderr == "sly:1: `\u{fffd}q` isn't a control\n"
  })
}
