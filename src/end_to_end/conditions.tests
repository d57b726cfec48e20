// The warning that a line has replaced an entry which had other conditions.
import server/scenarios { CommandResult, run_command, write_file }
import ./pads { generic, xbox }
import ./setup { all_but_build, replaces, with_tool }

const two_sdks =
  "{xbox},Pad,a:b0,sdk>=:29,platform:Android,\n{xbox},Pad,a:b1,sdk<=:28,platform:Android,\n"

test "a line for another condition wins, with a warning in a build" with scenarios {
  with_tool(() => {
    write_file("sdks", two_sdks)
    write_file("empty", "")
    expect run_command("build sdks empty") == CommandResult {
      stdout: "{xbox},Pad,a:b1,sdk<=:28,platform:Android,\n",
      stderr: "sdks:2: replaces the entry from sdks:1, which has other conditions\n",
    }

    for command in all_but_build {
      ended = run_command("{command} sdks")
      expect (ended.exit_code, ended.stderr) == (0, "")
    }
  })
}

test "only a line with a condition warns, and only if the conditions differ" with scenarios {
  (first, second, is_warned) = each(
    ("a:b0", "hint:A", true),
    ("hint:A", "hint:B", true),
    ("sdk>=:29", "sdk<=:29", true),
    ("hint:A,sdk>=:29", "hint:A", true),
    ("hint:A,sdk>=:29,sdk<=:33", "sdk<=:33,sdk>=:29,a:b0,hint:A", false),
    ("hint:A,type:xbox", "hint:A,face:abxy,sdk>=:", false),
    ("a:b0", "hint:,type:xbox", false),
    ("hint:A", "a:b0", false),
  )
  with_tool(() => {
    write_file("list", "{xbox},First,{first}\n{xbox},Second,{second}\n")
    expect run_command("build list").stderr
      == if is_warned { replaces("list:2", "list:1") } else { "" }
  })
}

test "warnings of conditions are in the lines' order, and name the last change" with scenarios {
  with_tool(() => {
    write_file(
      "patch",
      "{generic},Stick,hint:A\n+{xbox},b:b7\n{xbox},Pad,hint:A\n{generic},Stick,hint:B\n",
    )
    expect run_command("build community patch").stderr
      == [
        replaces("patch:1", "community:4"),
        replaces("patch:3", "patch:2"),
        replaces("patch:4", "patch:1"),
      ].join("")
  })
}

test "a warning of conditions is settled by how the device ends up" with scenarios {
  (patch, is_settled) = each(
    ("-{xbox}", true),
    ("+{xbox},sdk<=:", true),
    ("{xbox},Pad,a:b0", true),
    ("+{xbox},sdk<=:33", false),
    ("{xbox},Pad,a:b2,sdk<=:28", false),
    ("-{xbox}\n{xbox},Pad,hint:A", false),
  )
  with_tool(() => {
    write_file("sdks", "{two_sdks}{generic},Stick,hint:A\n")
    write_file("patch", patch)
    built = run_command("build sdks patch")
    expect (built.exit_code, built.stderr)
      == (0, if is_settled { "" } else { replaces("sdks:2", "sdks:1") })
  })
}
