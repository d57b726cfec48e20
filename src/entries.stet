// One line of a list: `ID,Name,a:b0,leftx:a0,…`.
import ./bindings { Binding, Input, Target }
import ./devices { Device }
import ./sources { Invalid }

pub data Entry {
  device: Device,
  name: Text,
  // In the order that they were written, which decides between two bindings of one control.
  bindings: List<Binding>,
  // Pairs that are passed on as they are, by their key.
  extras: Map<Text, Text> = Map(),
}

const extra_keys: List<Text> = ["hint", "sdk>=", "sdk<=", "type", "face", "platform"]

// What the pairs of a line say.
data Pairs { bindings: List<Binding>, others: Map<Text, Text> }

fn is_key(key: Str) -> Bool {
  Target.parse(key) is not none or key == "crc" or extra_keys.has(key)
}

fn parse_pairs(fields: [Str]) -> Pairs {
  var bindings = Set<Binding>(), others = Map<Text, Text>()
  for field in fields {
    if field.is_empty() { continue }
    (before, some(after)) = field.cut(':')
      else fail Invalid { reason: "`{field}` isn't a pair such as a:b0" }
    key = before.trim()
    value = after.trim()
    if not is_key(key) { fail Invalid { reason: "`{key}` isn't a control" } }

    if Target.parse(key) is some(target) {
      if value.is_empty() { continue }
      input = Input.parse(value)
        else fail Invalid { reason: "`{value}` isn't an input such as b0, h0.1, a2, +a2 or a2~" }
      bindings.add(Binding { target, input })
    } else {
      if others.has(key) { fail Invalid { reason: "`{key}` is given twice" } }
      others[key] = value
    }
  }

  Pairs { bindings: bindings.keys(), others }
}

// A `crc` pair is another way to write the checksum that's part of an identifier.
fn parse_device(id: Str, crc: Text?) -> Device {
  device = Device.parse(id)
    else fail Invalid { reason: "`{id}` isn't a device identifier of 32 hex digits" }
  digits = crc else return device
  if digits.parse_digits(16) is some(number) and u16.of(number) is some(checksum) {
    if device.with_checksum(checksum) is some(checked) { return checked }
  }

  fail Invalid { reason: "`crc:{digits}` isn't a checksum that fits {device}" }
}

// Without this test, a line that has no name would lose its first binding.
fn is_name(text: Str) -> Bool {
  (key, value) = text.cut(':')
  not text.is_empty() and (value is none or not is_key(key.trim()))
}

pub fn Entry.parse(line: Str) -> Entry {
  fields = line.split(',').map(field => field.trim())
  if fields.size < 2 or not is_name(fields[1]) {
    fail Invalid { reason: "expected a device identifier, a name and bindings" }
  }

  pairs = parse_pairs(fields[2..])
  device = parse_device(fields[0], pairs.others.get("crc"))
  var extras = pairs.others
  extras.retain((key, value) => key != "crc" and not value.is_empty())
  Entry { device, name: fields[1], bindings: pairs.bindings, extras }
}

pub fn Entry.line(self) -> Text {
  var line = "{@device},{@name},"
  for binding in @bindings { line.add("{binding},") }
  for key, value in @extras { line.add("{key}:{value},") }
  line
}
