// How the platform is spelled in the entries that are written.
import server/scenarios { CommandResult, run_command, write_file }
import ./pads { generic, older_xbox, switch_pro, xbox }
import ./setup { list_of, with_tool }

test "one oddly spelled line doesn't respell the list, wherever it is" with scenarios {
  odd = list_of([switch_pro]).replace("Linux", "LINUX")
  usual = list_of([xbox, generic])
  with_tool(() => {
    write_file("pads", each(odd + usual, usual + odd))
    expect run_command("build pads -p Linux --sort")
      == CommandResult { stdout: list_of([generic, xbox, switch_pro]) }
  })
}

test "of equally common spellings, the first in byte order is used" with scenarios {
  quiet = list_of([generic]).replace("Linux", "linux")
  usual = list_of([xbox])
  with_tool(() => {
    write_file("pads", each(quiet + usual, usual + quiet))
    expect run_command("build pads --sort {each("", "-p Linux", "-p linux")}")
      == CommandResult { stdout: list_of([generic, xbox]) }
  })
}

test "a correction counts once for its spelling, and an invalid line not at all" with scenarios {
  with_tool(() => {
    write_file(
      "pads",
      """
        {older_xbox},Old,a:b0,platform:linux,
        {xbox},New,a:b0,platform:Linux,
        {generic},Generic,a:q2,platform:linux,
        {switch_pro},Switch Pro,a:b1,platform:Linux,

        """,
    )
    write_file("patch", "+vendor:045e,b:b1,platform:linux\n")
    expect run_command("show vendor:045e pads patch -p LINUX --skip-invalid") == CommandResult {
      stdout: "{older_xbox},Old,a:b0,b:b1,platform:Linux,\n{xbox},New,a:b0,b:b1,platform:Linux,\n",
      stderr: "pads:3: `q2` isn't an input such as b0, h0.1, a2, +a2 or a2~\n",
    }
  })
}
