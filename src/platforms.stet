// A list can cover several platforms, which number a device's inputs differently. Each run is for
// one of them. A line that names no platform is for all.
import ./sources { Source }

pub type Platform = Text where is_one_name(it), "has to be one name, such as Linux"

// The name is written into each entry, which has to be readable again.
fn is_one_name(text: Str) -> Bool {
  not text.is_empty()
    and text == text.trim()
    and not text.has(',')
    and not text.has('\t')
    and not sources.has_control_character(text)
}

// This doesn't decode or parse the rest, since a mistake for another platform doesn't matter.
pub fn named_in(line: [u8]) -> List<Text> {
  var names = List<Text>()
  for field in line.split(',') {
    (key, some(value)) = field.cut(':') else continue
    if key.trim() != "platform" { continue }
    name = value.trim().utf8() else continue
    if not name.is_empty() { names.push(name) }
  }

  names
}

// A comment names none, and nor does a line that has a control character.
pub spec fn platforms_of(line: [u8]) -> [Text] {
  bytes = (sources.content(line) catch _ { none }) else return []
  named_in(bytes)
}

// It's the one that was asked for, one that the base names or one of the five usual ones.
pub spec fn is_real(name: Str, base: Source, wanted: Text?) -> Bool {
  key = name.lower_ascii()
  key is "windows" | "mac os x" | "linux" | "android" | "ios"
    or (wanted is some(given) and given.lower_ascii() == key)
    or any line in base.lines {
      any other in platforms_of(line) { other.lower_ascii() == key }
    }
}

pub fn is_for(line: [u8], platform: Text?) -> Bool {
  wanted = platform else return true
  names = named_in(line)
  names.is_empty() or names.any(name => name.equals_no_case_ascii(wanted))
}

// A platform as it's first spelled, and how many lines name it.
pub data Tally { name: Text, lines: Int }

pub Tally is Shown {
  fn text(self) -> Text { "{@name} ({@lines.with_noun("line", "lines")})" }
}

fn tally(lists: [Source]) -> List<Tally> {
  var tallies = Map<Text, Tally>()
  for list in lists {
    for line in list.lines {
      // The merge reports the problems.
      bytes = (sources.content(line) catch _ { none }) else continue
      var counted = Set<Text>()
      for name in named_in(bytes) {
        key = name.lower_ascii()
        edit found = tallies.get_or_insert(key, Tally { name, lines: 0 })
        if counted.add(key) { found.lines += 1 }
      }
    }
  }

  tallies.values()
}

// The lists name several platforms, or only others than the one that was asked for.
pub data Unclear { platforms: List<Tally> }

// If no platform is asked for, the lists may only name one, and so nothing is left out.
pub fn left_out(lists: [Source], wanted: Platform?) -> List<Tally> {
  platforms = tally(lists)
  name = wanted else {
    if platforms.size > 1 { fail Unclear { platforms } }
    return []
  }

  others = platforms.filter(each => not each.name.equals_no_case_ascii(name))
  if not others.is_empty() and others.size == platforms.size { fail Unclear { platforms } }
  others
}
