// Swaps, and the `for` lines that aim them.
import server/scenarios { CommandResult, read_file, run_command, write_file }
import ./pads {
  generic, handheld, older_xbox, retro, switch_pro, unlisted_xbox, wireless_xbox, xbox,
}
import ./setup { every_command, last_list, merged, refused, stopped_by_one, with_tool }

test "the layout comes after the corrections, and --swap after the layout" with scenarios {
  with_tool(() => {
    write_file("patch", "+{xbox},a:b9\n")
    write_file("layout", "swap a b\n")
    expect run_command("build fixes patch --swap b=x --layout layout")
      == CommandResult { stdout: "{xbox},Fixed Pad,a:b1,x:b9,\n" }
    expect run_command("build fixes --layout layout -o layout")
      == refused("padlist: --out would overwrite the input layout\n")
  })
}

test "swaps above the first `for` and in --swap reach every entry" with scenarios {
  with_tool(() => {
    write_file(
      "pads",
      """
        {xbox},Xbox,a:b0,b:b1,x:b2,y:b3,start:b7,platform:Linux,
        {switch_pro},Switch Pro,a:b0,b:b1,x:b2,y:b3,start:b9,platform:Linux,
        {generic},Generic,a:b0,b:b1,x:b2,y:b3,platform:Linux,

        """,
    )
    write_file("own", "{handheld},Handheld,a:b0,b:b1,x:b2,y:b3,platform:Linux,\n")
    write_file(
      "layout",
      """
        swap start back
        for {handheld} vendor:045e
        swap x y
        for all except vendor:057e
        swap a b

        """,
    )
    expect run_command("build pads own --layout layout --swap back=guide") == CommandResult {
      stdout: """
        {xbox},Xbox,b:b0,a:b1,y:b2,x:b3,guide:b7,platform:Linux,
        {switch_pro},Switch Pro,a:b0,b:b1,x:b2,y:b3,guide:b9,platform:Linux,
        {generic},Generic,b:b0,a:b1,x:b2,y:b3,platform:Linux,
        {handheld},Handheld,b:b0,a:b1,y:b2,x:b3,platform:Linux,

        """,
    }
  })
}

test "an entry gets a swap once, however many selectors cover it" with scenarios {
  with_tool(() => {
    write_file(
      "pads",
      """
        {older_xbox},Old,a:b0,b:b1,x:b2,y:b3,platform:Linux,
        {xbox},New,a:b0,b:b1,x:b2,y:b3,platform:Linux,
        {wireless_xbox},Wireless,a:b0,b:b1,x:b2,y:b3,platform:Linux,

        """,
    )
    write_file(
      "layout",
      """
        for vendor:045E model:{unlisted_xbox} {older_xbox}
        swap a b
        for {wireless_xbox}
        for model:{older_xbox} except {xbox}
        swap b x

        """,
    )
    expect run_command("build pads --layout layout") == CommandResult {
      stdout: """
        {older_xbox},Old,x:b0,a:b1,b:b2,y:b3,platform:Linux,
        {xbox},New,b:b0,a:b1,x:b2,y:b3,platform:Linux,
        {wireless_xbox},Wireless,b:b0,a:b1,x:b2,y:b3,platform:Linux,

        """,
    }
  })
}

test "a device that receives another revision's entry gets that entry's swaps" with scenarios {
  with_tool(() => {
    write_file(
      "pads",
      """
        {older_xbox},Old,a:b0,b:b1,x:b2,y:b3,lefty:a1,platform:Linux,
        {xbox},New,a:b0,b:b1,x:b2,y:b3,lefty:a1,platform:Linux,

        """,
    )
    write_file("patch", "+model:{xbox},lefty:a1~\n")
    write_file("layout", "for {xbox}\nswap x y\nfor {older_xbox}\nswap a b\n")
    expect run_command("explain {unlisted_xbox} pads patch --layout layout") == CommandResult {
      stdout: """
        {unlisted_xbox} receives Old: a match that ignores the revision
          added at pads:1
          amended at patch:1
          swapped a=b
          {older_xbox},Old,b:b0,a:b1,x:b2,y:b3,lefty:a1~,platform:Linux,
        not {xbox} (New, patch:1): as good a match, but later in the list

        """,
    }
  })
}

test "the same swap twice restores the list, in one run or in two" with scenarios {
  with_tool(() => {
    expect run_command("build community fixes --swap a=b --swap b=a").stdout == merged
    expect run_command("build community fixes --swap a=b -o out") == CommandResult {}
    expect read_file("out") != merged
    expect run_command("build out --swap a=b").stdout == merged
  })
}

test "a second build undoes swaps of sticks, halves and repeated controls" with scenarios {
  pads = """
    {xbox},Xbox,a:b0,b:b1,leftx:a0,rightx:a3~,platform:Linux,
    {retro},Retro,a:b2,a:h0.1,+leftx:b4,-leftx:b5,platform:Linux,

    """
  with_tool(() => {
    write_file("pads", pads)
    expect run_command("build pads --swap a=b --swap leftx=rightx -o out") == CommandResult {}
    expect run_command("build out --swap b=a --swap leftx=rightx") == CommandResult { stdout: pads }
  })
}

test "an invalid swap always stops the run" with scenarios {
  with_tool(() => {
    rule = "two different controls, both stick axes or both buttons or triggers"
    write_file("layout", "swap a leftx\n")
    expect run_command("build fixes --layout layout --skip-invalid") == refused("""
      layout:1: expected a line like `swap a b`, with {rule}
      padlist: stopped by an invalid layout

      """)
    expect run_command("build fixes --swap a=q")
      == refused("padlist: --swap has to be like a=b, with {rule} (see --help)\n")
  })
}

test "a layout that's malformed or aimed at nothing stops every command" with scenarios {
  command = each(every_command)
  (aim, reason) = each(
    ("all except vendor:057e", "vendor:057e covers no entry"),
    ("{xbox} vendor:057E", "vendor:057E covers no entry"),
    ("{older_xbox}", "{older_xbox} covers no entry"),
    ("model:045e", "`model:045e` isn't a selector like ID, model:ID or vendor:057e"),
  )
  with_tool(() => {
    write_file(
      "pads",
      """
        {xbox},Xbox,a:b0,b:b1,x:b2,y:b3,platform:Linux,
        {switch_pro},Switch Pro,a:b0,b:b1,x:b2,y:b3,platform:Linux,

        """,
    )
    write_file("patch", "-model:{switch_pro}\n")
    write_file("layout", "# A is on the right.\nfor {aim}\n{each("swap a b\n", "")}")
    expect run_command("{command} pads patch --layout layout --skip-invalid")
      == refused("layout:2: {reason}\npadlist: stopped by an invalid layout\n")
    expect read_file("out") == last_list
  })
}

test "a selector that covers nothing is reported after the line that may be why" with scenarios {
  with_tool(() => {
    write_file("own", "xinput,Handheld,q:b0\n")
    write_file("layout", "for xinput model:xinput\n")
    expect run_command("build community own --layout layout") == refused("""
      own:1: `q` isn't a control
      layout:1: xinput covers no entry
      layout:1: model:xinput covers no entry
      {stopped_by_one}
      """)
  })
}

test "a `for` needn't apply to any entry, if each of its selectors covers one" with scenarios {
  with_tool(() => {
    write_file("layout", "for {xbox} except vendor:045e\nswap a b\n")
    expect run_command("build community fixes --layout layout") == CommandResult { stdout: merged }

    write_file("empty", "")
    write_file("layout", "for all\nswap a b\n")
    expect run_command("check empty --layout layout") == CommandResult {}
  })
}
