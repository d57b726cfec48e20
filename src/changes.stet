// Each line of a list asks for one change:
//
//     ID,Name,a:b0,leftx:a0,…    gives a device this entry
//     +ID,a:b1,guide:,name:Pad   amends its entry
//     -ID                        removes its entry
//
// The last two may have any selector in place of the identifier.
import ./bindings { Binding, Input, Target, refuse_swallowed_binding }
import ./devices { Device }
import ./entries { Amendment, Entry }
import ./selectors { Selector }
import ./sources { Invalid }

pub type Change = put(Entry) | amend(Selector, Amendment) | remove(Selector)

pub spec fn Change.is_aimed_at(self, device: Device) -> Bool {
  match self {
    :put(entry) => entry.device == device
    :amend(selector, _) | :remove(selector) => selector.covers(device)
  }
}

const extra_keys: List<Text> = entries.condition_keys + ["type", "face"]

fn is_key(key: Str) -> Bool {
  Target.parse(key) is not none or key is "crc" | "name" | "platform" or extra_keys.has(key)
}

// Reads the pairs of any kind of line, as an amendment to the entries that it selects.
fn parse_pairs(id: Str, fields: [Str]) -> (Selector, Amendment) {
  // Otherwise a new binding would come after the old one, and lose to it.
  claim if succeeds {
    every binding in result.1.bindings { result.1.targets.has(binding.target) }
  }

  var targets = Set<Target>(), bindings = Set<Binding>(), others = Map<Text, Text>()
  for field in fields {
    invariant every binding in bindings { targets.has(binding.target) }

    if field.is_empty() { continue }
    (before, some(after)) = field.cut(':')
      else fail Invalid { reason: "`{field}` isn't a pair such as a:b0" }
    key = before.trim()
    value = after.trim()
    if not is_key(key) { fail Invalid { reason: "`{key}` isn't a control" } }

    if Target.parse(key) is some(target) {
      targets.add(target)
      if value.is_empty() { continue }
      input = Input.parse(value)
        else fail Invalid { reason: "`{value}` isn't an input such as b0, h0.1, a2, +a2 or a2~" }
      bindings.add(Binding { target, input })
    } else {
      refuse_swallowed_binding(value)
      if others.has(key) { fail Invalid { reason: "`{key}` is given twice" } }
      others[key] = value
    }
  }

  selector = parse_selector(id, others.get("crc"))
  name: Text? = others.get("name")
  if name == "" { fail Invalid { reason: "the name is empty" } }
  if name is some(text) and not is_name(text) {
    fail Invalid { reason: "the name `{text}` looks like a pair" }
  }

  others.retain((key, _) => extra_keys.has(key))
  (selector, Amendment { name, targets: targets.keys(), bindings: bindings.keys(), extras: others })
}

// A `crc` pair is another way to write the checksum that's part of an identifier.
fn parse_selector(id: Str, crc: Text?) -> Selector {
  selector = Selector.parse(id) else {
    if id.starts_with("model:") or id.starts_with("vendor:") { fail selectors.malformed(id) }

    fail Invalid { reason: "`{id}` isn't a device identifier of 32 hex digits" }
  }

  digits = crc else return selector
  :exact(device) = selector
    else fail Invalid { reason: "`crc:{digits}` needs one identifier, and not {selector}" }
  if digits.parse_digits(16) is some(number) and u16.of(number) is some(checksum) {
    if device.with_checksum(checksum) is some(checked) { return :exact(checked) }
  }

  fail Invalid { reason: "`crc:{digits}` isn't a checksum that fits {device}" }
}

// Without this test, a line that has no name would lose its first binding.
fn is_name(text: Str) -> Bool {
  (key, value) = text.cut(':')
  not text.is_empty() and (value is none or not is_key(key.trim()))
}

fn parse_entry(fields: [Str]) -> Entry {
  if fields.size < 2 or not is_name(fields[1]) {
    fail Invalid { reason: "expected a device identifier, a name and bindings" }
  }

  refuse_swallowed_binding(fields[1])
  (selector, pairs) = parse_pairs(fields[0], fields[2..])
  :exact(device) = selector
    else fail Invalid { reason: "a full line needs one identifier, and not {selector}" }
  Entry { device, name: fields[1], bindings: [] }.amended(pairs)
}

fn parse_removal(id: Str, fields: [Str]) -> Selector {
  (selector, pairs) = parse_pairs(id, fields)
  if pairs.name is not none or not pairs.targets.is_empty() or not pairs.extras.is_empty() {
    fail Invalid {
      reason: "a removal takes the whole entry. To unbind a control, write +ID,guide:",
    }
  }

  selector
}

pub fn Change.parse(line: Str) -> Change {
  fields = line.split(',').map(field => field.trim())
  if fields[0].strip_prefix("+") is some(id) {
    (selector, amendment) = parse_pairs(id, fields[1..])
    return :amend(selector, amendment)
  }

  if fields[0].strip_prefix("-") is some(id) { return :remove(parse_removal(id, fields[1..])) }
  :put(parse_entry(fields))
}
