// A handheld's own layout is a sequence of swaps, so it can move a binding but never lose one.
// A `for` line aims the swaps below it at some of the entries.
import ./bindings { Binding, Control, Target }
import ./devices { Device }
import ./selectors { Selector }
import ./sources { Invalid, Place, Problem, Source }

// A stick's axis may be bound in halves, which no other control could take over.
fn can_swap(first: Control, second: Control) -> Bool {
  first != second and (first.kind == :stick) == (second.kind == :stick)
}

pub data Swap { first: Control, second: Control } where can_swap(first, second)

const swap_rule = "two different controls, both stick axes or both buttons or triggers"

fn parse_swap(first_name: Str, second_name: Str) -> Swap? {
  first = try Control.from_name(first_name)
  second = try Control.from_name(second_name)
  if not can_swap(first, second) { return none }
  Swap { first, second }
}

pub Swap is Shown {
  fn text(self) -> Text { "{@first.name}={@second.name}" }
}

pub Swap is FromText {
  misfit = "has to be like a=b, with {swap_rule}"

  fn read(text: Str) -> Swap? {
    (first, second) = text.cut('=')
    parse_swap(first, try second)
  }
}

// A selector in a `for` line, with what a message needs to point to it.
pub data Mention { selector: Selector, spelling: Text, place: Place }

// A `for` line, and the swaps that it governs.
pub data Section {
  // It's none for `all`.
  chosen: List<Mention>? = none,
  excepted: List<Mention> = [],
  swaps: List<Swap> = [],
}

pub fn Section.mentions(self) -> List<Mention> {
  claim every mention: Mention {
    result.has(mention)
      == (@excepted.has(mention) or (@chosen is some(chosen) and chosen.has(mention)))
  }

  (@chosen else []) + @excepted
}

fn malformed_for() -> Invalid {
  Invalid {
    reason: "expected `for`, then `all` or selectors, and optionally `except` and selectors",
  }
}

fn parse_selectors(words: [Str], place: Place) -> List<Mention> {
  if words.is_empty() { fail malformed_for() }
  words.map(word => {
    if word is "all" | "except" { fail malformed_for() }
    selector = Selector.parse(word) else fail selectors.malformed(word)
    Mention { selector, spelling: word, place }
  })
}

// Reads the words after `for`.
fn parse_section(words: [Str], place: Place) -> Section {
  var section = Section {}
  end = words.find("except") else words.size
  if words[..end] is not ["all"] { section.chosen = parse_selectors(words[..end], place) }
  if end < words.size { section.excepted = parse_selectors(words[end + 1..], place) }
  section
}

// Each line of a layout file is like `swap a b` or `for all except vendor:057e`.
pub fn parse(source: Source) -> (List<Section>, List<Problem>) {
  // The swaps above the first `for` apply to every entry.
  var layout: List<Section> = [Section {}]
  problems = source.each_line((index, line) => {
    words = line.words().list()
    if words is ["for", ..] {
      layout.push(parse_section(words[1..], source.place(index)))
    } else if words is ["swap", first, second] and parse_swap(first, second) is some(found) {
      layout[layout.size - 1].swaps.push(found)
    } else {
      fail Invalid { reason: "expected a line like `swap a b`, with {swap_rule}" }
    }
  })

  (layout, problems)
}

fn Section.applies_to(self, device: Device) -> Bool {
  is_chosen = @chosen?.any(mention => mention.selector.covers(device)) else true
  is_chosen and not @excepted.any(mention => mention.selector.covers(device))
}

// One of its selectors covers the device, or it's for all, and none of its exceptions does.
pub spec fn Section.is_aimed_at(self, device: Device) -> Bool {
  (if @chosen is some(chosen) {
    any mention in chosen { mention.selector.covers(device) }
  }) and every mention in @excepted { not mention.selector.covers(device) }
}

// The swaps that the device's own entry gets, in order.
pub fn swaps_for(layout: [Section], device: Device) -> List<Swap> {
  claim result
    == layout.flat_map(section => if section.is_aimed_at(device) { section.swaps } else { [] })

  var swaps = List<Swap>()
  for section in layout {
    if section.applies_to(device) { swaps.extend(section.swaps) }
  }

  swaps
}

fn Swap.moved(self, binding: Binding) -> Binding {
  Target { control, part } = binding.target
  other = if control == @first { @second } else if control == @second { @first } else { control }
  Binding { target: Target { control: other, part }, input: binding.input }
}

pub fn Swap.apply(self, bindings: [Binding]) -> List<Binding> {
  claim result.size == bindings.size
  claim every at, before in bindings {
    result[at].input == before.input and result[at].target.part == before.target.part
  }

  claim every at, before in bindings {
    (before.target.control == @first) == (result[at].target.control == @second)
      and (before.target.control == @second) == (result[at].target.control == @first)
  }

  claim every at, before in bindings {
    before.target.control == @first or before.target.control == @second or result[at] == before
  }

  bindings.map(binding => @moved(binding))
}

// The control that gets the bindings of `control` under a layout.
spec fn destination(control: Control, layout: [Swap]) -> Control {
  last = layout.last() else return control
  before = destination(control, layout[..layout.size - 1])
  if before == last.first {
    last.second
  } else if before == last.second {
    last.first
  } else {
    before
  }
}

pub spec fn is_composed(composed: [Binding], bindings: [Binding], layout: [Swap]) -> Bool {
  composed.size == bindings.size and every at, before in bindings {
    composed[at].input == before.input
      and composed[at].target.part == before.target.part
      and composed[at].target.control == destination(before.target.control, layout)
  }
}

// Each swap acts on what the ones before it left.
pub fn compose(bindings: [Binding], layout: [Swap]) -> List<Binding> {
  claim is_composed(result, bindings, layout)

  var composed = copy bindings
  for exchange in layout { composed = exchange.apply(composed) }

  composed
}

pub proof fn swapping_twice_restores(bindings: [Binding], exchange: Swap) {
  claim exchange.apply(exchange.apply(bindings)) == bindings
  claim compose(bindings, [exchange, exchange]) == bindings
}

// That holds in the middle of a layout too, and whichever way round the second swap is written.
pub proof fn a_repeated_swap_cancels(before: [Swap], exchange: Swap, again: Swap, after: [Swap]) {
  require again == exchange or (again.first == exchange.second and again.second == exchange.first)

  claim every control: Control {
    destination(control, before + [exchange, again] + after) == destination(control, before + after)
  }
}

// A section that isn't aimed at an entry might as well not be there.
pub proof fn other_sections_change_nothing(
  before: [Section],
  section: Section,
  after: [Section],
  device: Device,
) {
  require not section.is_aimed_at(device), before.size + after.size < Size.max_items()

  claim swaps_for(before + [section] + after, device) == swaps_for(before + after, device)
}
