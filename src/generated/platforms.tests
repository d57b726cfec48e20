// Rules about platforms, tried on generated lists.
import server/scenarios { CommandResult, read_file, run_command, write_file }
import ../main
import ./drawn {
  LinuxLine, Name, Pad, id, just_naming, list_bytes, platform_pair, platform_pairs, spare_entry,
}
import ./model { commonest, layered }

// A control character is refused in a line for any platform. Some of them start with 0xc2.
type Printable = u8 where it >= 0x20 and it != 0x7f and it != 0xc2

type Scrap = bytes(List<Printable>) | binding | identifier | platform

fn scrap_bytes(scrap: Scrap) -> List<u8> {
  match scrap {
    :bytes(bytes) => concat([",", bytes.map(byte => u8(byte))])
    :binding => concat([",a:b9"])
    :identifier => concat([",{id(:second)}"])
    :platform => concat([", platform : WINDOWS"])
  }
}

test "a line for another platform is counted once, whatever else it holds" (
  before: List<Scrap>,
  after: List<Scrap>,
) with scenarios {
  sign = each("", "+", "-")
  scenarios.run(main.main, autostart: false, () => {
    own = "{id(:first)},Pad,a:b0,platform:Linux,\n"
    foreign = concat([
      "{sign}{id(:first)}",
      before.flat_map(scrap_bytes),
      ",platform:Windows",
      after.flat_map(scrap_bytes),
    ])

    // The spare entry comes first, so that the scraps can't change how the count is labeled.
    write_file("list", concat([spare_entry(:windows), own, foreign, "\n"]))
    built = run_command("build list -p Linux")
    drawn = (before + after).filter(scrap => scrap is :bytes(_)).flat_map(scrap_bytes)
    if not drawn.contains("platform") {
      expect built == CommandResult { stdout: own, stderr: "padlist: left out windows (2 lines)\n" }
    } else if not foreign.lower_ascii().contains("linux") {
      // The bytes may name more platforms, which have counts of their own.
      expect (built.exit_code, built.stdout) == (0, own)
      expect built.stderr.starts_with("padlist: left out windows (2 lines)")
    }
  })
}

test "a correction is applied or reported, unless it's for another known platform" (
  in_base: List<Name>,
  in_fixes: List<(Name, Name?)>,
  wanted: Name,
) with scenarios {
  // Each correction has an entry of its own to amend.
  ids = List.filled_by(in_fixes.size, n => "0300000001000000{n.hex(4)}000000000000")
  var base = just_naming(wanted)
  for listed in ids { base.add("{listed},Pad\n") }

  // A base's line names its platform even if it's invalid.
  for name in in_base { base.add("xinput,Pad,oops,{platform_pairs([name])}\n") }

  var fixes = "", built = "", reported = List<Text>()
  var left_out = in_base.count(name => name.key != wanted.key)
  for index, (first, second) in in_fixes {
    names: List<Name> = if second is some(name) { [first, name] } else { [first] }
    fixes.add("+{ids[index]},a:b0,{platform_pairs(names)}\n")
    are_known = names.all(name => {
      name.is_usual or (in_base + [wanted]).any(other => other.key == name.key)
    })

    is_own = names.any(name => name.key == wanted.key)
    is_applied = is_own and names.size == 1
    built.add("{ids[index]},Pad,{if is_applied { "a:b0," } else { "" }}\n")
    if not are_known or (is_own and not is_applied) { reported.push("fixes:{index + 1}:") }
    if are_known {
      left_out += Set.of(names.map(name => name.key)).count(key => key != wanted.key)
    }
  }

  scenarios.run(main.main, autostart: false, () => {
    write_file("base", base)
    write_file("fixes", fixes)
    ended = run_command("show vendor:0001 base fixes --skip-invalid -p '{wanted.text}'")
    expect ended.stdout.lines().map(line => "{line.cut_text("platform:").0}\n").join("") == built

    messages = ended.stderr.lines()
    places = messages.map(line => "{line.cut(' ').0}")
    expect places.filter(place => place.starts_with("fixes:")) == reported
    counts = messages
      .filter(line => line.starts_with("padlist: left out"))
      .flat_map(line => line.split('(').filter_map(part => part.cut(' ').0.to_int()))
    expect counts.sum() == left_out
  })
}

test "the platform is spelled as most valid lines have it, wherever they are" (
  community: List<LinuxLine>,
  fixes: List<LinuxLine>,
  is_asked_for: Bool,
) with scenarios {
  spellings = layered([("community", community), ("fixes", fixes)]).spellings
  asked_for: Str? = if is_asked_for { "LiNuX" } else { none }
  pair = platform_pair(commonest(spellings)?.text else asked_for)
  scenarios.run(main.main, autostart: false, () => {
    // The spare entry names no platform, and gives every command a line to print.
    write_file("community", concat([spare_entry(none), list_bytes(community)]))
    write_file("fixes", list_bytes(fixes))
    inputs = "community fixes --skip-invalid {if is_asked_for { "-p LiNuX" } else { "" }}"
    for command in ["build", "build --sort", "show xinput", "explain xinput"] {
      lines = run_command("{command} {inputs}").stdout.lines().map(line => "{line.trim()}")
      expect lines.has("xinput,Spare,{pair}")
      if command.starts_with("build") {
        expect lines.all(line => line.ends_with(pair))
        write_file("built", lines.map(line => "{line}\n").join(""))
        expect run_command("{command} built").stdout == read_file("built")
      }
    }
  })
}
