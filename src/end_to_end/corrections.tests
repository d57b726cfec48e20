// Corrections to half of a stick, and corrections that have a selector.
import server/scenarios { CommandResult, read_file, run_command, write_file }
import ./pads { checked_xbox, generic, older_xbox, unlisted_xbox, wireless_xbox, xbox }
import ./setup { every_command, last_list, refused, replaces, stopped_by_one, with_tool }

const whole_sticks = "{xbox},Pad,a:b0,leftx:a0,lefty:a1~,platform:Linux,\n"

test "correcting half of a whole stick stops every command" with scenarios {
  command = each(every_command)
  with_tool(() => {
    write_file("sticks", whole_sticks)
    write_file("patch", "+{xbox},+leftx:b4\n")
    expect run_command("{command} sticks patch") == refused("""
      patch:1: `leftx:a0` binds the whole axis. Name both halves, or add `leftx:` to unbind it
      {stopped_by_one}
      """)
    expect read_file("out") == last_list
  })
}

test "no pair is applied from a skipped line that unbinds half of a whole stick" with scenarios {
  with_tool(() => {
    write_file("sticks", whole_sticks)
    write_file("patch", "+{xbox},b:b1,-lefty:\n")
    expect run_command("build sticks patch --skip-invalid") == CommandResult {
      stdout: whole_sticks,
      stderr: "patch:1: `lefty:a1~` binds the whole axis. Name both halves, or add `lefty:` to unbind it\n",
    }
  })
}

test "a line that names both halves or the whole axis can split a stick" with scenarios {
  with_tool(() => {
    write_file("sticks", whole_sticks)
    write_file("patch", "+{xbox},+leftx:b4,-leftx:-a0\n+{xbox},+lefty:b5,lefty:\n+{xbox},-lefty:b6")
    expect run_command("build sticks patch") == CommandResult {
      stdout: "{xbox},Pad,a:b0,+leftx:b4,-leftx:-a0,+lefty:b5,-lefty:b6,platform:Linux,\n",
    }
  })
}

test "a correction reaches each covered entry that exists at that point" with scenarios {
  with_tool(() => {
    write_file(
      "pads",
      """
        {older_xbox},Old,lefty:a1,a:b0,platform:Linux,
        {generic},Generic,a:b2,platform:Linux,
        {checked_xbox},Checked,lefty:a1,a:b0,platform:Linux,
        {wireless_xbox},Wireless,lefty:a1,a:b0,platform:Linux,

        """,
    )
    write_file(
      "patch",
      """
        +model:{unlisted_xbox},lefty:a1~
        -vendor:0079
        +{older_xbox},lefty:a4
        {xbox},New,lefty:a1,a:b0

        """,
    )
    expect run_command("build pads patch") == CommandResult {
      stdout: """
        {older_xbox},Old,a:b0,lefty:a4,platform:Linux,
        {checked_xbox},Checked,a:b0,lefty:a1~,platform:Linux,
        {wireless_xbox},Wireless,lefty:a1,a:b0,platform:Linux,
        {xbox},New,lefty:a1,a:b0,platform:Linux,

        """,
    }
  })
}

test "a skipped line that one covered entry refuses changes none of them" with scenarios {
  with_tool(() => {
    pads = """
      {older_xbox},Old,a:b0,+leftx:+a0,-leftx:-a0,platform:Linux,
      {xbox},New,a:b0,leftx:a0,platform:Linux,

      """
    write_file("pads", pads)
    write_file("patch", "+model:{older_xbox},a:b5,+leftx:b4\n")
    expect run_command("build pads patch --skip-invalid") == CommandResult {
      stdout: pads,
      stderr: "patch:1: {xbox}: `leftx:a0` binds the whole axis. Name both halves, or add `leftx:` to unbind it\n",
    }
  })
}

test "a selector's line is the last change of each entry that it covers" with scenarios {
  with_tool(() => {
    write_file(
      "pads",
      """
        {older_xbox},Old,a:b0,back:b8,platform:Linux,
        {xbox},New,a:b0,back:b6,platform:Linux,
        {generic},Generic,a:b0,back:b8,platform:Linux,

        """,
    )
    write_file("patch", "+vendor:045e,guide:b8\n+vendor:5e04,guide:\n")
    expect run_command("check pads patch --skip-invalid") == CommandResult {
      exit_code: 1,
      stdout: "patch:1: Old ({older_xbox}): back:b8 and guide:b8 compete for one input\n",
      stderr: "patch:2: vendor:5e04 has no entry to amend\n",
    }

    write_file("patch", "+vendor:045e,b:b1\n{xbox},New,hint:A\n")
    expect run_command("build pads patch").stderr == replaces("patch:2", "patch:1")

    // The second removal doesn't cover the entry that's already gone.
    write_file("patch", "-{older_xbox}\n-model:{older_xbox}\n")
    expect run_command("explain {xbox} pads patch").stdout == """
      {xbox} receives no entry
      not {older_xbox}: removed at patch:1
      not {xbox}: removed at patch:2

      """
  })
}
