// Whether the line, as the base's only one, is for this platform.
fn is_for(line: [u8], platform: Str) -> Bool {
  Scope([Source { name: "base", lines: [line] }], platform).includes(names_in_content(line))
}

test "a line is for the platform that it names, or for all if it names none" {
  (pairs, is_for_linux) = each(
    ("a:b0", true),
    ("platform:", true),
    ("platform: ,a:b0", true),
    (" platform : linux ", true),
    (" platform : Windows ", false),
    ("platform:Linux 2", false),
    ("hint:platform:Windows", true),
    // This has to reach the parser, which reports that the pair is given twice.
    ("platform:Windows,platform:Linux", true),
  )
  expect is_for("xinput,Pad,{pairs}", "Linux") == is_for_linux
}

test "a line whose platform isn't UTF-8 reaches the parser, which reports it" {
  expect is_for(concat(["xinput,Pad,platform:Lin", [0xfc], "x"]), "Linux")
}

test "a line counts once for each platform that it names" {
  line = concat(["xinput,Pad,platform:iOS,platform:Windows,platform:IOS"])
  expect tally([Source { name: "list", lines: [line] }], _ => true).map(each => "{each}")
    == ["iOS (1 line)", "Windows (1 line)"]
}

test "a platform's name has to read back from a line" {
  expect is_one_name("Mac OS X")
  expect not is_one_name(
    each("", " Linux", "Linux ", "Li\tnux", "Linux,a:b0", "Linux a:b0", "Linux\n")
  )
}
