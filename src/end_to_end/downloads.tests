// A base whose download has failed mustn't replace the last list.
import server/scenarios { CommandResult, read_file, run_command, write_file }
import ./pads { generic, switch_pro, xbox }
import ./setup {
  all_but_build, fixes, last_list, list_of, merged, refused, stopped_by_one, with_tool,
}

const cut_short = "download: the base doesn't end with a line break, so it may be cut short\n"
const no_entries = "download: the base has no entries\n"
const unusable = "padlist: stopped by an unusable base\n"

// The build is refused whether it prints or saves, and even with --skip-invalid.
fn expect_refusal(arguments: Str, stderr: Str) {
  expect run_command("build {arguments} --skip-invalid") == refused(stderr)
  expect run_command("build {arguments} --skip-invalid -o out") == refused(stderr)
  expect read_file("out") == last_list
}

test "an empty download or an error page doesn't replace the last list" with scenarios {
  (download, problems) = each(
    ("", ""),
    ("# Community list\n", ""),
    ("{xbox},Pad,a:b0\n-{xbox}\n", ""),
    (
      "<html>503 Service Unavailable</html>\n",
      "download:1: expected a device identifier, a name and bindings\n",
    ),
  )
  with_tool(() => {
    write_file("download", download)
    expect_refusal(each("download", "download fixes"), "{no_entries}{problems}{unusable}")
  })
}

test "a download that's cut in an Android line doesn't replace the Linux entry" with scenarios {
  with_tool(() => {
    linux = "{xbox},Pad,a:b0,leftx:a0,lefty:a1~,platform:Linux,\n"
    write_file("download", "{linux}{xbox},Android Pad,a:b1,leftx:a0")
    expect_refusal("download fixes -p Linux", "{cut_short}{unusable}")
  })
}

test "a base that has no entries and no line break is refused for the line break" with scenarios {
  download = each("# Community li", " ", "\u{feff}")
  with_tool(() => {
    write_file("download", download)
    expect_refusal("download fixes", "{cut_short}{unusable}")
  })
}

test "the base itself needs an entry for the run's platform" with scenarios {
  with_tool(() => {
    write_file("download", "{xbox},Pad,a:b0,platform:Windows,\n")
    write_file("own", "{generic},Handheld,a:b1,platform:Linux,\n")
    expect_refusal(
      "download own -p Linux",
      """
        download: the base has no entries for Linux
        padlist: left out Windows (1 line)
        {unusable}
        """,
    )
  })
}

test "an unusable base is reported even if something else stops the build" with scenarios {
  with_tool(() => {
    write_file("download", "{xbox},Pad,a:b0\n{generic},Stick,lef")
    expect run_command("build download") == refused("""
      {cut_short}download:2: `lef` isn't a pair such as a:b0
      {stopped_by_one}
      """)

    write_file("download", "{xbox},Pad,a:b0,platform:Windows,\n")
    expect run_command("build download -p Linux") == refused("""
      download: the base has no entries for Linux
      padlist: --platform has to choose one of: Windows (1 line)

      """)
  })
}

test "corrections that remove every entry don't replace the last list" with scenarios {
  with_tool(() => {
    write_file("patch", "-{xbox}\n-{generic}\n")
    expect_refusal("community patch", "padlist: the list to be written has no entries\n")
  })
}

test "a later list may be empty or lack its last line break" with scenarios {
  with_tool(() => {
    write_file("empty", "")
    write_file("patch", fixes.trim())
    expect run_command("build community empty patch") == CommandResult { stdout: merged }
  })
}

test "only a build refuses a base" with scenarios {
  with_tool(() => {
    write_file("empty", "")
    nothing = CommandResult { exit_code: 1, stdout: "{xbox} receives no entry\n" }
    expect run_command("check empty") == CommandResult {}
    expect run_command("explain {xbox} empty empty") == nothing
    expect run_command("translate {xbox} empty") == nothing

    write_file("cut", fixes.trim())
    for command in all_but_build {
      ended = run_command("{command} cut")
      expect (ended.exit_code, ended.stderr) == (0, "")
    }
  })
}

test "--sort doesn't let a cut download through" with scenarios {
  with_tool(() => {
    write_file("download", list_of([switch_pro]) + "{xbox},Xbox,a:b0,b")
    invalid = "download:2: `b` isn't a pair such as a:b0\n"
    expect run_command("build download --sort") == refused("{cut_short}{invalid}{stopped_by_one}")
    expect_refusal("download --sort", "{cut_short}{invalid}{unusable}")
  })
}
