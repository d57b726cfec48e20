// A list can cover several platforms, which number a device's inputs differently. Each run is for
// one of them. A line that names no platform is for all.
import ./bindings
import ./sources { Source }

pub type Platform = Text where is_one_name(it), "has to be one name, such as Linux"

// The name is written into each entry, which has to be readable again.
fn is_one_name(text: Str) -> Bool {
  not text.is_empty()
    and text == text.trim()
    and not text.has(',')
    and not text.has('\t')
    and not sources.has_control_character(text)
    and not bindings.ends_like_a_binding(text)
}

// The platforms that are named in what `sources.content` gives for a line. This doesn't decode or
// parse the rest, since a mistake for another platform doesn't matter.
pub fn names_in_content(line: [u8]) -> List<Text> {
  var names = List<Text>()

  // The pair is usually a line's last, and the fields before it needn't be taken apart.
  at = line.find_bytes("platform") else return names
  start = line[..at].find_last(',') else 0
  for field in line[start..].split(',') {
    (key, some(value)) = field.cut(':') else continue
    if key.trim() != "platform" { continue }
    name = value.trim().utf8() else continue
    if not name.is_empty() { names.push(name) }
  }

  names
}

// The same for a line as it is in its file. The merge reports a line that can't be read.
fn names_in_line(line: [u8]) -> List<Text> {
  claim result == specified_names_in_line(line)

  bytes = (sources.content(line) catch _ { none }) else return []
  names_in_content(bytes)
}

// What `names_in_line` has to give. A comment names none, and nor does a line that has a control
// character.
pub spec fn specified_names_in_line(line: [u8]) -> [Text] {
  bytes = (sources.content(line) catch _ { none }) else return []
  names_in_content(bytes)
}

spec fn has_key(names: [Text], key: Text) -> Bool {
  any name in names { name.lower_ascii() == key }
}

// It's the one that was asked for, one that the base names or one of the five usual ones.
pub spec fn is_known(name: Str, base: Source, wanted: Text?) -> Bool {
  key = name.lower_ascii()
  key is "windows" | "mac os x" | "linux" | "android" | "ios"
    or (wanted is some(given) and given.lower_ascii() == key)
    or any line in base.lines { has_key(specified_names_in_line(line), key) }
}

// The platforms that these lines name, in lower case.
fn keys_in(lines: [List<u8>]) -> Set<Text> {
  claim every key: Text {
    result.has(key) == any line in lines { has_key(specified_names_in_line(line), key) }
  }

  var keys = Set<Text>()
  for at, line in lines {
    invariant every key: Text {
      keys.has(key) == any done in lines[..at] { has_key(specified_names_in_line(done), key) }
    }

    keys.extend(names_in_line(line).map(name => name.lower_ascii()))
  }

  keys
}

const usual: List<Text> = ["Windows", "Mac OS X", "Linux", "Android", "iOS"]
const usual_keys: List<Text> = usual.map(name => name.lower_ascii())
const usual_in_words: Text = "{usual[..usual.size - 1].join(", ")} or {usual[usual.size - 1]}"

// Which platform a run is for, and which others its lines may name.
pub type Scope {
  pub readonly wanted: Text?,
  // These are in lower case. They include all that the base names, so only a later list's line can
  // name another.
  known: Set<Text>,
}

pub fn Scope.new(lists: [Source], wanted: Text?) -> Scope {
  claim result.wanted == wanted
  claim if lists.first() is some(base) {
    every name: Text { result.knows(name) == is_known(name, base, wanted) }
  }

  var known = if lists.first() is some(base) { keys_in(base.lines) } else { Set<Text>() }
  known.extend(usual_keys)
  if wanted is some(name) { known.add(name.lower_ascii()) }
  Scope { wanted, known }
}

pub fn Scope.knows(self, name: Str) -> Bool { @known.has(name.lower_ascii()) }

pub fn Scope.knows_all(self, names: [Text]) -> Bool { names.all(name => @knows(name)) }

// A platform that the scope doesn't know. It's probably mistyped, so its line is invalid.
pub data Unknown { name: Text }

// The likeliest cause.
pub fn Unknown.reason(self) -> Text {
  if bindings.ends_like_a_binding(@name) {
    bindings.missing_comma(@name)
  } else {
    "`{@name}` isn't a platform of the base or --platform, or {usual_in_words}"
  }
}

pub fn Scope.refuse_unknown(self, names: [Text]) {
  claim succeeds == @knows_all(names)

  if names.first_where(each => not @knows(each)) is some(name) { fail Unknown { name } }
}

// Whether a line that names these platforms is for this run.
pub fn Scope.includes(self, names: [Text]) -> Bool {
  wanted = @wanted else return true
  names.is_empty() or names.any(name => name.equals_no_case_ascii(wanted))
}

// The spelling that has the most lines. Of equally common ones, it's the first in byte order.
pub fn commonest(spellings: Map<Text, Int>) -> Text? {
  claim (result is none) == spellings.is_empty()
  claim if result is some(chosen) {
    spellings.get(chosen) is some(most) and every spelling, lines in spellings {
      lines < most or (lines == most and chosen <= spelling)
    }
  }

  spellings.entry_list().min_by(each => (-each.value, each.key[..]))?.key
}

// A platform as it's first spelled, and how many lines name it.
pub data Tally { name: Text, lines: Int }

pub Tally is Shown {
  fn text(self) -> Text { "{@name} ({@lines.with_noun("line", "lines")})" }
}

pub fn listed(tallies: [Tally]) -> Text { tallies.map(each => "{each}").join(", ") }

fn tally(lists: [Source], is_counted: fn([Text]) -> Bool) -> List<Tally> {
  var tallies = Map<Text, Tally>()
  for list in lists {
    for line in list.lines {
      names = names_in_line(line)
      if not is_counted(names) { continue }
      var counted = Set<Text>()
      for name in names {
        key = name.lower_ascii()
        edit found = tallies.get_or_insert(key, Tally { name, lines: 0 })
        if counted.add(key) { found.lines += 1 }
      }
    }
  }

  tallies.values()
}

// The platforms that the run has to choose among. Once one is asked for, a line that names an
// unknown platform is only invalid, and isn't another platform's.
pub fn Scope.candidates(self, lists: [Source]) -> List<Tally> {
  tally(lists, names => @wanted is none or @knows_all(names))
}

fn Scope.leaves_out(self, candidate: Tally) -> Bool {
  @wanted is some(name) and not candidate.name.equals_no_case_ascii(name)
}

pub fn Scope.left_out(self, candidates: [Tally]) -> List<Tally> {
  candidates.filter(candidate => @leaves_out(candidate))
}

// The lists name several platforms and none was asked for, or they name only others than that one.
pub fn Scope.is_unclear(self, candidates: [Tally]) -> Bool {
  if @wanted is none { return candidates.size > 1 }
  not candidates.is_empty() and candidates.all(candidate => @leaves_out(candidate))
}
