// A device identifier is `xinput`, or eight little-endian 16-bit words in hex. It's usually
//
//     bus  checksum  vendor  0  product  0  revision  driver
//
// A device that has no vendor number has its name from the third word on, and so has no revision.
// Older identifiers don't start with a bus, and have no checksum either.
import codec

pub type Device {
  // The whole identifier, in lower case.
  pub readonly id: Text,
  // The identifier with zeros for its checksum and revision.
  pub readonly model: Text,
  // The checksum of the device's name, or 0 if it isn't given.
  pub readonly checksum: u16 = 0,
  pub readonly revision: u16 = 0,
}

pub Device is Shown {
  fn text(self) -> Text { @id }
}

pub Device is FromText {
  misfit = "has to be a device identifier of 32 hex digits"

  fn read(text: Str) -> Device? { Device.parse(text) }
}

type Words = [u16; 8]

const checksum_at = 1
const revision_at = 6

fn parse_words(text: Str) -> Words? {
  bytes = try codec.from_hex(text)
  if bytes.size != 16 { return none }
  var words: Words = [0; 8]
  for at in 0..8 { words[at] = try bytes.le16(2 * at) }
  words
}

fn words_text(words: Words) -> Text {
  var bytes = List<u8>()
  for word in words { bytes.put_le16(word) }
  codec.hex(bytes)
}

// Bus numbers are below the printable characters, apart from the virtual bus.
fn starts_with_bus(words: Words) -> Bool { words[0] < 0x20 or words[0] == 0xff }

fn has_revision(words: Words) -> Bool { starts_with_bus(words) and words[3] == 0 and words[5] == 0 }

fn from_words(words: Words) -> Device {
  var model = words
  checksum = if starts_with_bus(words) { replace(edit model[checksum_at], 0) } else { 0 }
  revision = if has_revision(words) { replace(edit model[revision_at], 0) } else { 0 }
  Device { id: words_text(words), model: words_text(model), checksum, revision }
}

pub fn Device.parse(text: Str) -> Device? {
  if text.equals_no_case_ascii("xinput") { return Device { id: "xinput", model: "xinput" } }
  from_words(try parse_words(text))
}

// Returns none if the identifier has no place for a checksum, or already has another one.
pub fn Device.with_checksum(self, checksum: u16) -> Device? {
  if checksum == @checksum { return self }
  var words = try parse_words(@id)
  if @checksum != 0 or not starts_with_bus(words) { return none }
  words[checksum_at] = checksum
  from_words(words)
}
