// Returns the lines that are handled, and then the problems.
fn read_all(lines: [List<u8>]) -> List<Text> {
  var handled = List<Text>()
  problems = Source { name: "list", lines }.each_line((_, line) => {
    if line == "bad" { fail Invalid { reason: "it's bad" } }
    handled.push(line)
  })

  handled + problems.map(problem => "{problem}")
}

test "each line is handled, reported or only a comment" {
  lines = [" first\t", "", "bad", "\t# note", "last"].map(line => copy line.bytes)
  expect read_all(lines) == ["first", "last", "list:3: it's bad"]
}

test "every control character but a tab is refused, wherever it is, and nothing else is" {
  for code in 0..0x3000 {
    char = Char.of(u32(code)) else panic("not a character")
    is_control = code is 0..=8 | 10..=0x1f | 0x7f..=0x9f
    for line in ["{char}Pad", "P{char}ad", "Pad{char}", "# {char}"] {
      is_refused = read_all([copy line.bytes]) == ["list:1: the line has a control character"]
      expect is_refused == is_control
    }
  }
}

test "a comment may have the quotation marks of Windows-1252" {
  expect read_all([concat(["# ", [0x93], "Pad", [0x94, 0xc2]])]).is_empty()
}
