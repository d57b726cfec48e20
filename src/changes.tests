const id = "030000005e0400008e02000014010000"

fn parse_whole(line: Str) -> Entry {
  :put(entry) = Change.parse(line) else panic("not a whole entry")
  entry
}

fn rewritten(line: Str) -> Text { parse_whole(line).line(none) }

test "a tidy line is written as it was read" {
  line = "{id},Pad: №1,b:b1,a:b0,a:h0.1,+leftx:-a2~,hint:!LABELS:=1,sdk>=:29,"
  expect rewritten(line) == line
}

test "blanks, empty pairs and repeated bindings are left out" {
  expect rewritten("{id.upper_ascii()} , My Pad , a : b00,,guide:,a:b0,type:")
    == "{id},My Pad,a:b0,"
}

test "a crc pair moves into the identifier" {
  expect rewritten("{id},Pad,crc:81b9,a:b0") == "0300b9815e0400008e02000014010000,Pad,a:b0,"
}

test "a line that can't be understood is refused with the reason" {
  (line, reason) = each(
    ("{id}", "expected a device identifier, a name and bindings"),
    ("{id},,a:b0", "expected a device identifier, a name and bindings"),
    ("{id},a:b0,b:b1", "expected a device identifier, a name and bindings"),
    ("{id},a : b0", "expected a device identifier, a name and bindings"),
    ("0300,Pad,a:b0", "`0300` isn't a device identifier of 32 hex digits"),
    ("-045e:028e", "`045e:028e` isn't a device identifier of 32 hex digits"),
    ("{id},Pad,Pro,a:b0", "`Pro` isn't a pair such as a:b0"),
    ("{id},Pad,lefttriger:a2", "`lefttriger` isn't a control"),
    ("{id},Pad,a:0", "`0` isn't an input such as b0, h0.1, a2, +a2 or a2~"),
    ("{id},Pad,type:x,type:y", "`type` is given twice"),
    ("+{id},name:,name:Pad", "`name` is given twice"),
    ("+{id},crc:81b9,crc:81b9", "`crc` is given twice"),
    ("{id},Pad,platform:,platform:Linux", "`platform` is given twice"),
    ("{id},Pad,crc:12345", "`crc:12345` isn't a checksum that fits {id}"),
    ("+{id},Pad,a:b0", "`Pad` isn't a pair such as a:b0"),
    ("+{id},name:", "the name is empty"),
    ("+{id},name:a:x", "the name `a:x` looks like a pair"),
    ("+{id},name:a:b0", "`a:b0` ends like a binding, so a comma may be missing"),
    ("-{id},guide:", "a removal takes the whole entry. To unbind a control, write +ID,guide:"),
    ("+vendor:45e,a:b0", "`vendor:45e` isn't a selector like ID, model:ID or vendor:057e"),
    ("model:{id},Pad,a:b0", "a full line needs one identifier, and not model:{id}"),
    ("vendor:045e,Pad,a:b0", "a full line needs one identifier, and not vendor:045e"),
    ("+model:{id},crc:81b9,a:b0", "`crc:81b9` needs one identifier, and not model:{id}"),
    ("-vendor:045e,crc:0000", "`crc:0000` needs one identifier, and not vendor:045e"),
    ("-vendor:045e,crc:", "`crc:` needs one identifier, and not vendor:045e"),
    // A pair's fault comes before the selector's, and the selector's before the name's.
    ("+0300,name:,q:b0", "`q` isn't a control"),
    ("+0300,name:", "`0300` isn't a device identifier of 32 hex digits"),
  )
  expect Change.parse(line) fails Invalid { reason }
}

test "a removal can't have a name or a pair to pass on, but can have a checksum" {
  expect Change.parse("-{id},{each("name:Pad", "type:x")}") fails Invalid { .. }
  expect Change.parse("-{id},crc:81b9") == Change.parse("-0300b9815e0400008e02000014010000")
}

test "a name or a value is kept unless it ends in a colon and a whole input" {
  text = each("b1", "Pad: b1", "Pad:b1 Pro", "Pad:b1:", "Pad:B1", "Pad:b", "Pad:h0", "Pad:b1~")
  line = "{id},{text},hint:{text},"
  expect rewritten(line) == line
}

test "each pair that's passed on is kept" {
  line = "{id},Pad,hint:A,sdk>=:29,sdk<=:33,type:xbox,face:abxy,"
  expect rewritten(line) == line
}

test "any bindings read back in their order" (bindings: List<Binding>) {
  entry = Entry { ..parse_whole("{id},Pad"), bindings: Set.of(bindings).keys() }
  expect parse_whole(entry.line(none)) == entry
}

// Each of these can come just before a binding.
table Lead | text: Str {
  name     | "name:Arcade: Stick b1"
  bound    | "x:b2"
  unbound  | "guide:"
  hint     | "hint:USE_LABELS:=1"
  no_hint  | "hint:"
  from_sdk | "sdk>=:29"
  to_sdk   | "sdk<=:33"
  kind     | "type:b1"
  face     | "face:abxy"
  checksum | "crc:81b9"
  platform | "platform:Linux"
}

test "a line is refused if any binding has lost the comma before it" (
  lead: Lead,
  binding: Binding,
  later: List<Binding>,
) {
  start = each("{id},Pad", "{id},Arcade: Stick b1", "{id},Pad,{lead.text}", "+{id},{lead.text}")
  end = "{binding},{later.map(other => "{other}").join(",")}"
  expect Change.parse("{start},{end}") is :put(_) | :amend(_, _)
  expect Change.parse("{start}{each("", " ", "\t", ";")}{end}") fails Invalid { .. }
}
