// The entries that are left once each list has been layered over the ones before it.
import ./changes { Change }
import ./devices { Device }
import ./entries { Amendment, Entry }
import ./layouts { Section, swaps_for }
import ./layering {
  after_change, after_lines, after_lists, base_has_an_entry, change_in, has_an_invalid_line,
  is_invalid, is_reported, is_unreadable,
}
import ./matching { Match, suits }
import ./platforms { Scope, Unknown }
import ./selectors { Selector }
import ./sources { Invalid, Place, Problem, Source }

pub type Action = added | replaced | amended | removed
pub data Event { action: Action, place: Place }

// A removed entry keeps its slot, for the sake of its history.
data Slot { entry: Entry? = none, history: List<Event> = [] }

// The line at `place` has a condition, and replaced an entry that had other conditions or none.
pub data Displacement { device: Device, place: Place, earlier: Place }

pub type Catalog {
  // Lines for any other platform are left out.
  pub readonly scope: Scope,
  // How many of the lines that were applied spell the platform in each way.
  spellings: Map<Text, Int> = Map(),
  // It's applied to entries on their way out, so that corrections are in the lists' own terms.
  pub readonly layout: List<Section>,
  // Whether the first list, by itself, left any device with an entry.
  pub readonly base_has_entries: Bool = false,
  // In the order in which the devices were first listed.
  slots: Map<Device, Slot> = Map(),
  // In the order of the lines.
  displacements: List<Displacement> = [],
}
  claim every device, slot in @slots {
    if slot.entry is some(entry) { entry.device == device }
  }

// The platform that each written entry has.
pub fn Catalog.written_platform(self) -> Text? {
  platforms.commonest(@spellings) else @scope.wanted
}

// The device's own entry, before the layout.
pub fn Catalog.entry(self, device: Device) -> read Entry? { try @slots.get(device)?.entry }

// Called once the first list has been applied.
fn Catalog.end_base(edit self) {
  claim @base_has_entries == any device: Device { @entry(device) is not none }
  claim identical(@scope, old @scope) and @layout == old @layout
  claim every device: Device { identical(@entry(device), (old self).entry(device)) }

  @base_has_entries = @slots.any((_, slot) => slot.entry is not none)
}

fn Catalog.would_displace(self, whole: Entry) -> Bool {
  earlier = @entry(whole.device) else return false
  conditions = whole.conditions()
  not conditions.is_empty() and conditions != earlier.conditions()
}

// The devices that the selector covers and that have an entry, in the order of the written list.
fn Catalog.covered(self, selector: Selector) -> List<Device> {
  claim every device: Device {
    result.has(device) == (selector.covers(device) and @entry(device) is not none)
  }

  // Most corrections are for one identifier, which needs no search.
  if selector is :exact(device) {
    return if @entry(device) is none { [] } else { [device] }
  }

  @slots.filter_map((device, slot) => {
    if selector.covers(device) and slot.entry is not none { device } else { none }
  })
}

// The change is a correction that covers no entry, or that would split a stick of one.
spec fn Catalog.refuses(self, change: Change) -> Bool {
  change is not :put(_)
    and (not (any device: Device { change.is_aimed_at(device) and @entry(device) is not none })
      or any device: Device { layering.is_in_the_way(@entry(device), change, device) })
}

fn Catalog.record(edit self, device: Device, take entry: Entry?, take event: Event) {
  proved require if entry is some(given) { given.device == device }
  claim identical(@scope, old @scope) and @layout == old @layout
  claim every other: Device {
    identical(@entry(other), if other == device { entry } else { (old self).entry(other) })
  }

  edit slot = @slots.get_or_insert(device, Slot {})
  slot.entry = entry
  slot.history.push(event)
}

fn Catalog.put(edit self, entry: Entry, place: Place) {
  device = entry.device
  if @would_displace(entry) {
    @displacements.push(Displacement { device, place, earlier: @last_change(device) })
  }

  action: Action = if @entry(device) is none { :added } else { :replaced }
  @record(device, entry, Event { action, place })
}

// The entry of each covered device, as the amendment would leave it.
fn Catalog.preview_amendment(self, selector: Selector, amendment: Amendment) -> List<Entry> {
  claim fails == @refuses(:amend(selector, amendment))
  claim if succeeds {
    every entry in result {
      selector.covers(entry.device)
        and @entry(entry.device) is some(earlier)
        and identical(entry, earlier.amended(amendment))
    }
  }

  claim if succeeds {
    every device: Device {
      if selector.covers(device) and @entry(device) is not none {
        any entry in result { entry.device == device }
      }
    }
  }

  covered = @covered(selector)
  if covered.is_empty() { fail Invalid { reason: "{selector} has no entry to amend" } }
  covered.map(device => {
    earlier = @entry(device) else panic("a covered device has an entry")
    earlier.amended(amendment) catch e {
      fail if selector is :exact(_) { e } else { Invalid { reason: "{device}: {e.reason}" } }
    }
  })
}

fn Catalog.amend(edit self, selector: Selector, amendment: Amendment, place: Place) {
  spec change = Change.amend(selector, amendment)
  claim fails == (old self).refuses(change)
  claim if fails { identical(self, old self) }
  claim identical(@scope, old @scope) and @layout == old @layout
  claim if succeeds {
    every device: Device {
      identical(@entry(device), after_change((old self).entry(device), change, device))
    }
  }

  // No entry is changed until all of them have accepted the amendment.
  amended = @preview_amendment(selector, amendment)
  for at, entry in amended {
    invariant every device: Device {
      before = (old self).entry(device)
      is_done = any i in 0..at { amended[i].device == device }
      identical(@entry(device), if is_done { after_change(before, change, device) } else { before })
    }

    @record(entry.device, entry, Event { action: :amended, place })
  }
}

fn Catalog.remove(edit self, selector: Selector, place: Place) {
  claim fails == (old self).refuses(:remove(selector))
  claim if fails { identical(self, old self) }
  claim identical(@scope, old @scope) and @layout == old @layout
  claim every device: Device {
    identical(@entry(device), if selector.covers(device) { none } else { (old self).entry(device) })
  }

  covered = @covered(selector)
  if covered.is_empty() { fail Invalid { reason: "{selector} has no entry to remove" } }
  for at, device in covered {
    invariant every other: Device {
      identical(
        @entry(other),
        if covered[..at].has(other) { none } else { (old self).entry(other) },
      )
    }

    @record(device, none, Event { action: :removed, place })
  }
}

// A correction that covers no entry fails, since its selector is probably mistyped.
fn Catalog.apply(edit self, change: Change, place: Place) {
  claim fails == (old self).refuses(change)
  claim if fails { identical(self, old self) }
  claim identical(@scope, old @scope) and @layout == old @layout
  claim if succeeds {
    every device: Device {
      identical(@entry(device), after_change((old self).entry(device), change, device))
    }
  }

  claim every other: Device {
    change.is_aimed_at(other) or identical(@entry(other), (old self).entry(other))
  }

  match change {
    :put(entry) => @put(entry, place)
    :amend(selector, amendment) => @amend(selector, amendment, place)
    :remove(selector) => @remove(selector, place)
  }
}

// Whether `listed` is its device's merged entry, with its swaps applied and nothing else changed.
pub spec fn Catalog.is_laid_out(self, listed: Entry) -> Bool {
  @entry(listed.device) is some(entry)
    and listed.name == entry.name
    and identical(listed.extras, entry.extras)
    and layouts.is_composed(listed.bindings, entry.bindings, swaps_for(@layout, listed.device))
}

pub fn Catalog.entries(self) -> List<Entry> {
  claim every listed in result { @is_laid_out(listed) }

  // An entry that no swap is aimed at is listed just as it was merged.
  claim every listed in result {
    if @layout.all(section => section.swaps.is_empty() or not section.is_aimed_at(listed.device)) {
      identical(@entry(listed.device), listed)
    }
  }

  // Each device that has an entry is listed, and only once.
  claim every device: Device {
    if @entry(device) is not none {
      any listed in result { listed.device == device }
    }
  }

  claim every j in 0..result.size {
    every i in 0..j { result[i].device != result[j].device }
  }

  @slots.filter_map((_, slot) => {
    entry = try slot.entry
    Entry { ..entry, bindings: layouts.compose(entry.bindings, swaps_for(@layout, entry.device)) }
  })
}

fn Catalog.has_entry_for(self, selector: Selector) -> Bool {
  claim result == any device: Device { selector.covers(device) and @entry(device) is not none }

  not @covered(selector).is_empty()
}

// A selector of the layout that covers no entry is probably mistyped.
pub fn Catalog.layout_problems(self) -> List<Problem> {
  claim result.is_empty() == every section in @layout {
    every mention in section.mentions() { @has_entry_for(mention.selector) }
  }

  var problems = List<Problem>()
  for section in @layout {
    for mention in section.mentions() {
      if not @has_entry_for(mention.selector) {
        problems.push(Problem {
          place: mention.place,
          reason: "{mention.spelling} covers no entry",
        })
      }
    }
  }

  problems
}

// The entry that a device receives.
pub fn Catalog.choose(self, device: Device) -> Match? {
  claim if result is some(chosen) {
    @is_laid_out(chosen.entry) and suits(chosen.entry.device, device)
  }

  // A device that has an entry of its own receives it.
  claim if @entry(device) is not none {
    result is some(chosen) and chosen.entry.device == device and chosen.fit == :exact
  }

  // It receives something if any entry suits it, and its own revision if that one does.
  claim every listed: Device {
    if @entry(listed) is not none and suits(listed, device) {
      result is some(chosen)
        and (listed.revision != device.revision or chosen.entry.device.revision == device.revision)
    }
  }

  // Ties go by the order of the written list.
  claim identical(result, matching.choose(@entries(), device))

  matching.choose(@entries(), device)
}

// The devices whose entries were removed for good.
pub fn Catalog.removed(self) -> List<Device> {
  @slots.keys().filter(device => @entry(device) is none)
}

pub fn Catalog.history(self, device: Device) -> List<Event> { @slots.get(device)?.history else [] }

pub fn Catalog.last_change(self, device: Device) -> Place {
  event = @slots.get(device)?.history.last() else panic("every entry came from a line")
  event.place
}

// A maker settles a displacement by removing the device, or by leaving it with no condition.
pub fn Catalog.unsettled_displacements(self) -> List<Displacement> {
  @displacements.filter(displacement => {
    @entry(displacement.device) is some(entry) and not entry.conditions().is_empty()
  })
}

fn Catalog.add_line(edit self, line: [u8], place: Place) {
  spec change = change_in(line, old @scope)
  claim identical(@scope, old @scope) and @layout == old @layout
  claim fails
    == (is_unreadable(line, old @scope) or (change is some(asked) and (old self).refuses(asked)))
  claim if fails { identical(self, old self) }
  claim if succeeds {
    every device: Device {
      identical(@entry(device), after_change((old self).entry(device), change, device))
    }
  }

  bytes = sources.content(line) else return
  names = platforms.names_in_content(bytes)
  @scope.refuse_unknown(names)
  if not @scope.includes(names) { return }
  @apply(Change.parse(sources.decode(bytes)), place)
  if names.first() is some(spelling) { @spellings.increment(spelling) }
}

// A line that has a problem changes nothing.
pub fn merge(
  lists: [Source],
  platform: Text? = none,
  layout: [Section] = [],
) -> (Catalog, List<Problem>) {
  spec scope = Scope(lists, platform)
  claim identical(result.0.scope, scope) and result.0.layout == layout
  claim result.0.base_has_entries == base_has_an_entry(lists, scope)
  claim every device: Device {
    identical(result.0.entry(device), after_lists(lists, scope, device))
  }

  // Every invalid line is reported with its place, and there's no problem without one.
  claim every n, list in lists {
    every index in 0..list.lines.size {
      if is_invalid(lists[..n], list.lines, index, scope) { is_reported(list, index, result.1) }
    }
  }

  claim result.1.is_empty() or has_an_invalid_line(lists, scope)

  // A line is never just left out, unless its platform is a known one.
  claim every n, list in lists {
    every index, line in list.lines {
      if layering.has_an_unknown_platform(line, lists[0], platform) {
        is_reported(list, index, result.1)
      }
    }
  } by {
    layering.an_unknown_platform_is_invalid(lists, platform, scope, n, index)
  }

  var catalog = Catalog { scope: Scope(lists, platform), layout }, problems = List<Problem>()
  for n, list in lists {
    invariant catalog.base_has_entries == (n > 0 and base_has_an_entry(lists, scope))
    invariant every device: Device {
      identical(catalog.entry(device), after_lists(lists[..n], scope, device))
    }

    for index, line in list.lines {
      invariant problems.is_empty() or has_an_invalid_line(lists, scope)
      invariant every device: Device {
        identical(
          catalog.entry(device),
          after_lines(lists[..n], list.lines[..index], scope, device),
        )
      }

      // The earlier lists' invalid lines stay reported, and so do this list's.
      invariant every m in 0..n {
        every i in 0..lists[m].lines.size {
          if is_invalid(lists[..m], lists[m].lines, i, scope) { is_reported(lists[m], i, problems) }
        }
      }

      invariant every i in 0..index {
        if is_invalid(lists[..n], list.lines, i, scope) { is_reported(list, i, problems) }
      }

      // The catalog is at this point in the lists, so it refuses just the invalid lines.
      prove if change_in(line, scope) is some(change) {
        catalog.refuses(change)
          == layering.is_refused(change, lists[..n], list.lines[..index], scope)
      }

      place = list.place(index)
      catalog.add_line(line, place) catch e {
        problems.push(match e {
          Invalid(invalid) => Problem { place, reason: invalid.reason }
          Unknown(unknown) => Problem {
            place,
            reason: unknown.reason(),
            has_unknown_platform: true,
          }
        })
      }
    }

    if n == 0 { catalog.end_base() }
  }

  (catalog, problems)
}
