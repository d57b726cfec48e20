// A selector covers entries by their identifiers:
//
//     ID             the entry with just that identifier
//     model:ID       each entry of that model, whatever its revision and checksum
//     vendor:057e    each entry of that vendor, on any bus
import codec
import ./devices { Device }
import ./sources { Invalid }

pub type Selector = exact(Device) | model(Device) | vendor(u16)

const model_prefix = "model:"
const vendor_prefix = "vendor:"
const forms = "ID, {model_prefix}ID or {vendor_prefix}057e"

pub fn Selector.covers(self, listed: Device) -> Bool {
  match self {
    :exact(device) => listed == device
    :model(device) => listed.model == device.model
    :vendor(number) => listed.vendor == number
  }
}

pub fn Selector.parse(text: Str) -> Selector? {
  if text.strip_prefix(model_prefix) is some(id) { return :model(try Device.parse(id)) }
  if text.strip_prefix(vendor_prefix) is some(digits) {
    // It's written as lsusb prints it, with the high byte first.
    if digits.size != 4 { return none }
    return :vendor(try codec.from_hex(digits)?.be16(0))
  }

  :exact(try Device.parse(text))
}

// The text was meant as more than an identifier, whether or not the rest of it can be read.
pub fn has_a_prefix(text: Str) -> Bool {
  text.starts_with(model_prefix) or text.starts_with(vendor_prefix)
}

pub fn malformed(text: Str) -> Invalid {
  Invalid { reason: "`{text}` isn't a selector like {forms}" }
}

pub Selector is Shown {
  fn text(self) -> Text {
    match self {
      :exact(device) => "{device}"
      :model(device) => "{model_prefix}{device}"
      :vendor(number) => "{vendor_prefix}{number.hex(4)}"
    }
  }
}

pub Selector is FromText {
  misfit = "has to be like {forms}"

  fn read(text: Str) -> Selector? { Selector.parse(text) }
}
