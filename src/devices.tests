import ./helpers { device }

test "an identifier has a model, a checksum and a revision" {
  expect device("0300B9815E0400008E02000014010000") == Device {
    id: "0300b9815e0400008e02000014010000",
    model: "030000005e0400008e02000000000000",
    checksum: 0x81b9,
    revision: 0x0114,
    vendor: 0x045e,
    product: 0x028e,
  }
}

test "the letters of a name aren't taken for a revision" {
  expect device("0500cdab4d6f6761203220484944ab00").model == "050000004d6f6761203220484944ab00"
}

test "an identifier of an older form is all model" {
  id = each("5e048e02000000000000504944564944", "5e040000000000008e02000001000000", "xinput")
  expect device(id) == Device { id, model: id }
  expect device(id).with_checksum(1) is none
  expect device(id).with_checksum(0) == device(id)
}

test "a malformed identifier is refused" {
  expect Device.parse(each("", "0300", "0".repeat(31), "0".repeat(34), "g".repeat(32))) is none
}

test "a checksum can be added, and not replaced" {
  checked = device("0300b9815e0400008e02000014010000")
  expect device("030000005e0400008e02000014010000").with_checksum(0x81b9) == checked
  expect checked.with_checksum(0x81b9) == checked
  expect checked.with_checksum(0x1234) is none
}

test "two identifiers differ in their model, checksum or revision" (
  words: Words,
  at: u8,
  word: u16,
) {
  var changed = words
  changed[at % 8] = word
  a = from_words(words)
  b = from_words(changed)
  expect ((a.model, a.checksum, a.revision) == (b.model, b.checksum, b.revision)) == (a.id == b.id)
  expect Device.parse(a.id) == a
}
