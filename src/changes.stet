// Each line of a list asks for one change:
//
//     ID,Name,a:b0,leftx:a0,…    gives a device this entry
//     +ID,a:b1,guide:,name:Pad   amends its entry
//     -ID                        removes its entry
//
// The last two may have any selector in place of the identifier.
import ./bindings { Binding, Input, Target, refuse_swallowed_binding }
import ./devices { Device }
import ./entries { Amendment, Entry }
import ./selectors { Selector }
import ./sources { Invalid }

pub type Change = put(Entry) | amend(Selector, Amendment) | remove(Selector)

pub spec fn Change.is_aimed_at(self, device: Device) -> Bool {
  match self {
    :put(entry) => entry.device == device
    :amend(selector, _) | :remove(selector) => selector.covers(device)
  }
}

const extra_keys: List<Text> = entries.condition_keys + ["type", "face"]

type PairKind = binding(Target) | name | crc | platform | extra

fn kind_of(key: Str) -> PairKind? {
  if Target.parse(key) is some(target) { return :binding(target) }
  match key {
    "name" => :name
    "crc" => :crc
    "platform" => :platform
    else => if extra_keys.has(key) { :extra } else { none }
  }
}

// The pairs of any kind of line.
data Pairs {
  // Every target that's named, including those that are bound to nothing.
  targets: Set<Target> = Set(),
  bindings: Set<Binding> = Set(),
  name: Text? = none,
  crc: Text? = none,
  // It's only kept to notice a second one. platforms.stet reads it, before the line is parsed.
  platform: Text? = none,
  extras: Map<Text, Text> = Map(),
}

fn parse_input(text: Str) -> Input {
  Input.parse(text)
    else fail Invalid { reason: "`{text}` isn't an input such as b0, h0.1, a2, +a2 or a2~" }
}

// The value of a pair that isn't a binding. A line may give each of those only once.
fn parse_value(key: Str, value: Str, earlier: Text?) -> Text {
  refuse_swallowed_binding(value)
  if earlier is not none { fail Invalid { reason: "`{key}` is given twice" } }
  value
}

fn parse_pairs(fields: [Str]) -> Pairs {
  claim if succeeds {
    every binding in result.bindings { result.targets.has(binding.target) }
  }

  var pairs = Pairs {}
  for field in fields {
    invariant every binding in pairs.bindings { pairs.targets.has(binding.target) }

    if field.is_empty() { continue }
    (before, some(after)) = field.cut(':')
      else fail Invalid { reason: "`{field}` isn't a pair such as a:b0" }
    key = before.trim()
    value = after.trim()
    kind = kind_of(key) else fail Invalid { reason: "`{key}` isn't a control" }
    match kind {
      :binding(target) => {
        pairs.targets.add(target)
        if not value.is_empty() {
          pairs.bindings.add(Binding { target, input: parse_input(value) })
        }
      }
      :name => pairs.name = parse_value(key, value, pairs.name)
      :crc => pairs.crc = parse_value(key, value, pairs.crc)
      :platform => pairs.platform = parse_value(key, value, pairs.platform)
      :extra => pairs.extras[key] = parse_value(key, value, pairs.extras.get(key))
    }
  }

  pairs
}

// A `crc` pair is another way to write the checksum that's part of an identifier.
fn parse_selector(id: Str, crc: Text?) -> Selector {
  selector = Selector.parse(id) else {
    if selectors.has_a_prefix(id) { fail selectors.malformed(id) }
    fail Invalid { reason: "`{id}` isn't a device identifier of 32 hex digits" }
  }

  digits = crc else return selector
  :exact(device) = selector
    else fail Invalid { reason: "`crc:{digits}` needs one identifier, and not {selector}" }
  if digits.parse_digits(16) is some(number) and u16.of(number) is some(checksum) {
    if device.with_checksum(checksum) is some(checked) { return :exact(checked) }
  }

  fail Invalid { reason: "`crc:{digits}` isn't a checksum that fits {device}" }
}

// Without this test, a line that has no name would lose its first binding.
fn is_name(text: Str) -> Bool {
  (key, value) = text.cut(':')
  not text.is_empty() and (value is none or kind_of(key.trim()) is none)
}

// Reads any kind of line as an amendment to the entries that it selects.
fn parse_amendment(id: Str, fields: [Str]) -> (Selector, Amendment) {
  // Otherwise a new binding would come after the old one, and lose to it.
  claim if succeeds {
    every binding in result.1.bindings { result.1.targets.has(binding.target) }
  }

  Pairs { targets, bindings, name, crc, extras, .. } = parse_pairs(fields)
  selector = parse_selector(id, crc)
  if name == "" { fail Invalid { reason: "the name is empty" } }
  if name is some(text) and not is_name(text) {
    fail Invalid { reason: "the name `{text}` looks like a pair" }
  }

  (selector, Amendment { name, targets: targets.keys(), bindings: bindings.keys(), extras })
}

fn parse_entry(fields: [Str]) -> Entry {
  if fields.size < 2 or not is_name(fields[1]) {
    fail Invalid { reason: "expected a device identifier, a name and bindings" }
  }

  refuse_swallowed_binding(fields[1])
  (selector, given) = parse_amendment(fields[0], fields[2..])
  :exact(device) = selector
    else fail Invalid { reason: "a full line needs one identifier, and not {selector}" }
  Entry { device, name: fields[1], bindings: [] }.amended(given)
}

fn parse_removal(id: Str, fields: [Str]) -> Selector {
  (selector, given) = parse_amendment(id, fields)
  if given.name is not none or not given.targets.is_empty() or not given.extras.is_empty() {
    fail Invalid {
      reason: "a removal takes the whole entry. To unbind a control, write +ID,guide:",
    }
  }

  selector
}

pub fn Change.parse(line: Str) -> Change {
  fields = line.split(',').map(field => field.trim())
  if fields[0].strip_prefix("+") is some(id) {
    (selector, amendment) = parse_amendment(id, fields[1..])
    return :amend(selector, amendment)
  }

  if fields[0].strip_prefix("-") is some(id) { return :remove(parse_removal(id, fields[1..])) }
  :put(parse_entry(fields))
}
