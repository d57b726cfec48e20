// Command lines that are refused.
import server/scenarios { read_file, run_command, write_file }
import ./pads { xbox }
import ./setup { refused, with_tool }

test "an option that takes one value is refused a second, and nothing is saved" with scenarios {
  (command, option) = each(
    ("build fixes --layout first --layout second", "--layout"),
    ("--layout first build fixes --layout second", "--layout"),
    ("build fixes --layout first --layout second -o first", "--layout"),
    ("build fixes -o first --out second", "--out"),
    ("build fixes -p Windows --platform Linux", "--platform"),
    ("translate {xbox} fixes --samples first --samples second", "--samples"),
  )
  with_tool(() => {
    write_file("first", "swap a b\n")
    write_file("second", "swap x y\n")
    expect run_command(command) == refused("padlist: {option} was given twice (see --help)\n")
    expect (read_file("first"), read_file("second")) == ("swap a b\n", "swap x y\n")
  })
}
