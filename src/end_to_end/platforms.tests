// Which platform a run is for, and the lines that name another.
import server/scenarios { CommandResult, read_file, run_command, write_file }
import ./pads { generic, older_xbox, switch_pro, xbox }
import ./setup { every_command, fixes, last_list, linux_pads, refused, stopped_by_one, with_tool }

test "a list is built for one platform" with scenarios {
  with_tool(() => {
    write_file(
      "all",
      """
        {xbox},Pad,a:b0,platform:Linux,
        {xbox},Pad,a:b7,oops,platform:Mac OS X,
        {generic},Stick,platform:linux,a:b2,

        """,
    )
    write_file("patch", "+{xbox},b:b1\n-{generic},platform:Mac OS X\n")
    expect run_command("build all patch -p LINUX") == CommandResult {
      stdout: "{xbox},Pad,a:b0,b:b1,platform:Linux,\n{generic},Stick,a:b2,platform:Linux,\n",
      stderr: "padlist: left out Mac OS X (2 lines)\n",
    }

    choose = "padlist: --platform has to choose one of: Linux (2 lines), Mac OS X (1 line)\n"
    expect run_command("build all") == refused(choose)
    expect run_command("build all -p Linx")
      == refused("all: the base has no entries for Linx\n{choose}")
    expect run_command("build fixes -p Linux,a:b0").exit_code == 2
  })
}

test "a name in Latin-1 only matters on its own platform" with scenarios {
  with_tool(() => {
    windows = concat(["{generic},Man", [0xe9], "tte,a:b2,platform:Windows,\n"])
    write_file("all", concat(["{xbox},Pad,a:b0,platform:Linux,\n", windows]))
    expect run_command("build all -p Linux") == CommandResult {
      stdout: "{xbox},Pad,a:b0,platform:Linux,\n",
      stderr: "padlist: left out Windows (1 line)\n",
    }

    expect run_command("build all -p Windows") == refused("""
      all: the base has no entries for Windows
      padlist: left out Linux (1 line)
      all:2: the line isn't UTF-8
      {stopped_by_one}
      """)
  })
}

test "a line that names no platform is given the list's" with scenarios {
  with_tool(() => {
    write_file("linux", "{xbox},Pad,a:b0,platform:Linux,\n")
    expected = CommandResult { stdout: "{xbox},Fixed Pad,a:b3,b:b1,platform:Linux,\n" }
    expect run_command("build linux fixes") == expected
    expect run_command("build fixes -p Linux") == expected
  })
}

test "a line that's skipped doesn't give the list its platform" with scenarios {
  with_tool(() => {
    write_file("pasted", "{generic},Stick,q:b0,platform:Windows,\n")
    expect run_command("build fixes pasted --skip-invalid")
      == CommandResult { stdout: fixes, stderr: "pasted:1: `q` isn't a control\n" }
  })
}

fn unknown_platform(place: Str, name: Str) -> Text {
  "{place}: `{name}` isn't a platform of the base or --platform, or Windows, Mac OS X, Linux, Android or iOS\n"
}

test "a correction's mistyped platform stops every command" with scenarios {
  command = each(every_command)
  name = each("Linux # our kernel", "Linx")
  with_tool(() => {
    write_file("pads", linux_pads)
    write_file("patch", "+{older_xbox},a:b5,platform:{name}\n")
    expect run_command("{command} pads patch -p Linux")
      == refused("{unknown_platform("patch:1", name)}{stopped_by_one}")
    expect read_file("out") == last_list
  })
}

test "a mistyped platform is skipped like any invalid line, and labels no entry" with scenarios {
  (option, label) = each(("", ""), ("-p Linux", "platform:Linux,"))
  with_tool(() => {
    write_file("pads", "{older_xbox},Xbox,a:b0,back:b8,\n{generic},Generic,a:b2,\n")
    write_file("patch", "+{generic},b:b1\n+{older_xbox},a:b5,platform:Linx\n")
    expect run_command("build pads patch --skip-invalid {option}") == CommandResult {
      stdout: "{older_xbox},Xbox,a:b0,back:b8,{label}\n{generic},Generic,a:b2,b:b1,{label}\n",
      stderr: unknown_platform("patch:2", "Linx"),
    }
  })
}

test "a correction for a platform of the base, or a usual one, is left out" with scenarios {
  with_tool(() => {
    haiku = "{switch_pro},Switch Pro a:b0,b:b1,platform:Haiku,\n"
    write_file("pads", linux_pads + haiku)
    write_file(
      "patch",
      """
        +{older_xbox},a:b5,platform:haiku
        +{older_xbox},a:b6,platform:mac os x
        -{generic},platform:Android
        +{older_xbox},b:b1,platform:Linux

        """,
    )
    expect run_command("build pads patch -p Linux") == CommandResult {
      stdout: "{older_xbox},Xbox,a:b0,back:b8,b:b1,platform:Linux,\n{generic},Generic,a:b2,platform:Linux,\n",
      stderr: "padlist: left out Haiku (2 lines), mac os x (1 line), Android (1 line)\n",
    }
  })
}

test "a mistyped platform is reported even if it makes the lists name several" with scenarios {
  with_tool(() => {
    write_file("pads", linux_pads)
    write_file("patch", "+{older_xbox},a:b5,platform:Linx\n")
    choose = "padlist: --platform has to choose one of: Linux (2 lines), Linx (1 line)\n"
    expect run_command("build pads patch {each("", "--skip-invalid")}")
      == refused("{unknown_platform("patch:1", "Linx")}{choose}")
  })
}
