// Bindings that compete for one input.
import server/scenarios { CommandResult, run_command, write_file }
import ./pads { checked_xbox, generic, older_xbox, retro, xbox }
import ./setup { with_tool }

test "conflicts fail a check, and are warnings in a build" with scenarios {
  with_tool(() => {
    expect run_command("check community") == CommandResult {}

    write_file("patch", "# Add a stick\n+{generic},lefty:a1~\n")
    found = """
      patch:2: Stick ({generic}): dpup:-a1 and lefty:a1~ compete for one input
      patch:2: Stick ({generic}): dpdown:+a1 and lefty:a1~ compete for one input

      """
    expect run_command("check community patch") == CommandResult { exit_code: 1, stdout: found }
    expect run_command("build community patch -o out") == CommandResult { stderr: found }

    write_file("cure", "+{generic},dpup:h0.1,dpdown:h0.4\n")
    expect run_command("check community patch cure") == CommandResult {}
  })
}

test "a conflict gives its entry's identifier as the built list has it" with scenarios {
  with_tool(() => {
    write_file(
      "pads",
      """
        {older_xbox.upper_ascii()},Xbox,a:b0,back:b8,platform:Linux,
        {xbox},Xbox,a:b0,back:b8,crc:81b9,platform:Linux,
        xinput,XInput,a:b0,b:b0,platform:Linux,

        """,
    )
    write_file("patch", "+vendor:045e,guide:b8\n")
    found = """
      patch:1: Xbox ({older_xbox}): back:b8 and guide:b8 compete for one input
      patch:1: Xbox ({checked_xbox}): back:b8 and guide:b8 compete for one input
      pads:3: XInput (xinput): a:b0 and b:b0 compete for one input

      """
    expect run_command("check pads patch") == CommandResult { exit_code: 1, stdout: found }
    expect run_command("build pads patch -o out") == CommandResult { stderr: found }
  })
}

test "a diagonal and half an axis can compete, and controls are named as swapped" with scenarios {
  with_tool(() => {
    write_file(
      "pads",
      "{retro},Retro,dpup:-a1,dpdown:+a1~,a:h0.1,b:h0.4,x:h0.3,leftx:a0,lefttrigger:+a0,\n",
    )
    expect run_command("check pads --swap a=y") == CommandResult {
      exit_code: 1,
      stdout: """
        pads:1: Retro ({retro}): y:h0.1 and x:h0.3 compete for one input
        pads:1: Retro ({retro}): leftx:a0 and lefttrigger:+a0 compete for one input

        """,
    }
  })
}
