// A device identifier is `xinput`, or eight little-endian 16-bit words in hex. It's usually
//
//     bus  checksum  vendor  0  product  0  revision  driver
//
// A device that has no vendor number has its name from the third word on, and so has no revision.
// Older identifiers don't start with a bus, and have no checksum either.
import codec

pub type Device {
  // The whole identifier, in lower case.
  pub readonly id: Text,
  // The identifier with zeros for its checksum and revision.
  pub readonly model: Text,
  // The checksum of the device's name, or 0 if it isn't given.
  pub readonly checksum: u16 = 0,
  pub readonly revision: u16 = 0,
  // Only an identifier of the usual form has these.
  pub readonly vendor: u16? = none,
  pub readonly product: u16? = none,
}
  claim is_split(@id, @model, @checksum, @revision)
  claim @vendor == vendor_in(@id)
  claim @product == product_in(@id)

spec fn is_split(id: [u8], model: [u8], checksum: Int, revision: Int) -> Bool {
  opaque
  if id == "xinput" { return model == id and checksum == 0 and revision == 0 }
  bytes = codec.hex_decoded(id) else return false
  bytes.size == 16
    and id == codec.hex_of(bytes)
    and model == codec.hex_of(model_bytes(bytes))
    and checksum == (if is_on_bus(bytes) { bytes[2] + 256 * bytes[3] } else { 0 })
    and revision == (if is_usual(bytes) { bytes[12] + 256 * bytes[13] } else { 0 })
}

spec fn vendor_in(id: [u8]) -> Int? {
  opaque
  bytes = try codec.hex_decoded(id)
  if is_usual(bytes) { bytes[4] + 256 * bytes[5] } else { none }
}

spec fn product_in(id: [u8]) -> Int? {
  opaque
  bytes = try codec.hex_decoded(id)
  if is_usual(bytes) { bytes[8] + 256 * bytes[9] } else { none }
}

// These describe the diagram above in bytes, and share nothing with the code that reads it.
spec fn is_on_bus(id: [u8]) -> Bool { id.size == 16 and id[1] == 0 and id[0] is 0..=0x1f | 0xff }

spec fn is_usual(id: [u8]) -> Bool {
  is_on_bus(id) and id[6] == 0 and id[7] == 0 and id[10] == 0 and id[11] == 0
}

spec fn model_bytes(id: [u8]) -> [u8] {
  unchecked = if is_on_bus(id) { id.with_item_at(2, 0).with_item_at(3, 0) } else { id }
  if is_usual(id) { unchecked.with_item_at(12, 0).with_item_at(13, 0) } else { unchecked }
}

pub Device is Shown {
  fn text(self) -> Text { @id }
}

pub Device is FromText {
  misfit = "has to be a device identifier of 32 hex digits"

  fn read(text: Str) -> Device? { Device.parse(text) }
}

type Words = [u16; 8]

const checksum_at = 1
const vendor_at = 2
const product_at = 4
const revision_at = 6

spec fn spells(text: [u8], words: Words) -> Bool {
  codec.hex_decoded(text) is some(bytes)
    and bytes.size == 16
    and every at in 0..8 { words[at] == bytes[2 * at] + 256 * bytes[2 * at + 1] }
}

fn parse_words(text: Str) -> Words? {
  claim if result is some(words) { spells(text, words) }

  bytes = try codec.from_hex(text)
  if bytes.size != 16 { return none }
  var words: Words = [0; 8]
  for at in 0..8 { words[at] = try bytes.le16(2 * at) }
  words
}

fn words_text(words: Words) -> Text {
  claim spells(result, words)

  var bytes = List<u8>()
  for word in words { bytes.put_le16(word) }
  codec.hex(bytes)
}

// Bus numbers are below the printable characters, apart from the virtual bus.
fn starts_with_bus(words: Words) -> Bool { words[0] < 0x20 or words[0] == 0xff }

fn has_usual_form(words: Words) -> Bool {
  starts_with_bus(words) and words[3] == 0 and words[5] == 0
}

fn from_words(words: Words) -> Device {
  var model = words
  checksum = if starts_with_bus(words) { replace(edit model[checksum_at], 0) } else { 0 }
  revision = if has_usual_form(words) { replace(edit model[revision_at], 0) } else { 0 }
  vendor: u16? = if has_usual_form(words) { words[vendor_at] } else { none }
  product: u16? = if has_usual_form(words) { words[product_at] } else { none }
  Device { id: words_text(words), model: words_text(model), checksum, revision, vendor, product }
}

pub fn Device.parse(text: Str) -> Device? {
  claim (result is not none)
    == (text.equals_no_case_ascii("xinput") or (text.size == 32 and codec.is_hex(text)))
  claim if result is some(device) { codec.hex_decoded(device.id) == codec.hex_decoded(text) }

  if text.equals_no_case_ascii("xinput") { return Device { id: "xinput", model: "xinput" } }
  from_words(try parse_words(text))
}

// Returns none if the identifier has no place for a checksum, or already has another one.
pub fn Device.with_checksum(self, checksum: u16) -> Device? {
  claim if result is some(checked) {
    checked.checksum == checksum and checked.model == @model and checked.revision == @revision
  }

  if checksum == @checksum { return self }
  var words = try parse_words(@id)
  if @checksum != 0 or not starts_with_bus(words) { return none }
  words[checksum_at] = checksum
  from_words(words)
}

// Whatever else is ignored, devices of one model have the same bus, vendor, product and driver.
pub proof fn model_keeps_the_product(a: Device, b: Device) {
  require a.model == b.model

  claim (a.id == "xinput") == (b.id == "xinput")
  claim if codec.hex_decoded(a.id) is some(x) and codec.hex_decoded(b.id) is some(y) {
    every at in 0..16 { at is 2 | 3 | 12 | 13 or x[at] == y[at] }
  }

  same_model_bytes(a, b)
}

// Revisions of one model stay together when they're sorted by vendor and product.
pub proof fn model_keeps_the_numbers(a: Device, b: Device) {
  require a.model == b.model

  claim a.vendor == b.vendor and a.product == b.product
  claim (a.vendor is none) == (a.product is none)
  claim if a.vendor is none { a.revision == b.revision }

  model_keeps_the_product(a, b)
}

// So a match in all three is an exact match.
pub proof fn split_loses_nothing(a: Device, b: Device) {
  require a.model == b.model, a.checksum == b.checksum, a.revision == b.revision

  claim a == b

  same_model_bytes(a, b)
  if codec.hex_decoded(a.id) is some(x) and codec.hex_decoded(b.id) is some(y) {
    prove x[2] == y[2] and x[3] == y[3]
    prove x[12] == y[12] and x[13] == y[13]
  }
}

proof fn same_model_bytes(a: Device, b: Device) {
  require a.model == b.model

  claim (a.id == "xinput") == (b.id == "xinput")
  claim if codec.hex_decoded(a.id) is some(x) and codec.hex_decoded(b.id) is some(y) {
    x.size == 16 and y.size == 16 and model_bytes(x) == model_bytes(y)
  }

  // Both models read back from their hex, so the same text means the same bytes.
  if codec.hex_decoded(a.id) is some(x) and codec.hex_decoded(b.id) is some(y) {
    codec.hex_round_trip(model_bytes(x))
    codec.hex_round_trip(model_bytes(y))
  }
}

pub proof fn an_identifier_reads_back(device: Device) { claim Device.parse(device.id) == device }
