const pad = "030000005e0400008e02000014010000"

table Listed | id: Str {
  own        | "030000005e0400008e02000014010000"
  revised    | "030000005e0400008e02000010010000"
  checked    | "0300b9815e0400008e02000014010000"
  wireless   | "050000005e0400008e02000014010000"
  driven     | "030000005e0400008e02000014016800"
  sibling    | "030000005e0400008f02000014010000"
  mirrored   | "03000000045e00008e02000014010000"
  named      | "050000005e0467612032204849440000"
  older      | "5e0400005e0400008e02000014010000"
  xinput     | "xinput"
}

fn covered(text: Str) -> List<Listed> {
  selector = Selector.parse(text) else panic("not a selector")
  Listed.all.filter(listed => Device.parse(listed.id) is some(device) and selector.covers(device))
}

test "an identifier covers just its own entry" {
  listed = each(Listed.all)
  expect covered(listed.id.upper_ascii()) == [listed]
}

test "a model covers every revision and checksum, on one bus" {
  id = each(pad, "0300FFFF5E0400008E02000099990000")
  expect covered("model:{id}") == [:own, :revised, :checked]
  expect covered("model:xinput") == [:xinput]
}

test "a vendor covers identifiers of the usual form, on any bus" {
  expect covered(each("vendor:045e", "vendor:045E"))
    == [:own, :revised, :checked, :wireless, :driven, :sibling]
  expect covered("vendor:5e04") == [:mirrored]
  expect covered("vendor:0000") == []
}

test "a malformed selector is refused" {
  digits = each("", "45e", "0045e", "00045e", "+45e", "0x5e", " 45e", "045g", "04é")
  expect Selector.parse("vendor:{digits}") is none
  for text in ["", "all", "045e", "model:", "model:045e", "model:model:{pad}", "VENDOR:045e"] {
    expect Selector.parse(text) is none
  }
}

test "a vendor reads back as it's shown" (number: u16) {
  expect Selector.parse("{Selector.vendor(number)}") == :vendor(number)
}
