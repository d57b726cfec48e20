// The entries that are left once each list has been layered over the ones before it.
import ./changes { Change }
import ./devices { Device }
import ./displacements { Displacement }
import ./entries { Entry }
import ./layouts { Section, swaps_for }
import ./layering {
  after_change, after_lines, after_lists, base_has_an_entry, change_in, has_an_invalid_line,
  is_invalid, is_reported, is_unreadable,
}
import ./ledger { Ledger }
import ./matching { Match, suits }
import ./platforms { Scope, Unknown }
import ./sources { Invalid, Place, Problem, Source }

pub type Catalog {
  // Lines for any other platform were left out.
  pub readonly scope: Scope,
  // The platform that each written entry has, in the spelling that it's written in.
  pub readonly platform: Text?,
  // It's applied to entries on their way out, so that corrections are in the lists' own terms.
  pub readonly layout: List<Section>,
  // Whether the first list, by itself, left any device with an entry.
  pub readonly base_has_entries: Bool,
  // The entries, before the layout.
  pub readonly ledger: Ledger,
  // In the order of the lines.
  displacements: List<Displacement>,
}

// The entry as it's written or shown.
pub fn Catalog.line(self, entry: Entry) -> Text {
  // The claims of `build` and `show` go through this method, so it has to keep the platform.
  claim result == entry.line(@platform)

  entry.line(@platform)
}

// Whether `listed` is its device's merged entry, with its swaps applied and nothing else changed.
pub spec fn Catalog.is_laid_out(self, listed: Entry) -> Bool {
  @ledger.entry(listed.device) is some(entry)
    and listed.name == entry.name
    and identical(listed.extras, entry.extras)
    and layouts.is_composed(listed.bindings, entry.bindings, swaps_for(@layout, listed.device))
}

pub fn Catalog.entries(self) -> List<Entry> {
  claim every listed in result { @is_laid_out(listed) }

  // An entry that no swap is aimed at is listed just as it was merged.
  claim every listed in result {
    if @layout.all(section => section.swaps.is_empty() or not section.is_aimed_at(listed.device)) {
      identical(@ledger.entry(listed.device), listed)
    }
  }

  // Each device that has an entry is listed, and only once.
  claim every device: Device {
    if @ledger.entry(device) is not none {
      any listed in result { listed.device == device }
    }
  }

  claim every j in 0..result.size {
    every i in 0..j { result[i].device != result[j].device }
  }

  @ledger.slots.filter_map((_, slot) => {
    entry = try slot.entry
    Entry { ..entry, bindings: layouts.compose(entry.bindings, swaps_for(@layout, entry.device)) }
  })
}

// A selector of the layout that covers no entry is probably mistyped.
pub fn Catalog.layout_problems(self) -> List<Problem> {
  claim result.is_empty() == every section in @layout {
    every mention in section.mentions() { @ledger.has_entry_for(mention.selector) }
  }

  var problems = List<Problem>()
  for section in @layout {
    for mention in section.mentions() {
      if not @ledger.has_entry_for(mention.selector) {
        problems.push(Problem {
          place: mention.place,
          reason: "{mention.spelling} covers no entry",
        })
      }
    }
  }

  problems
}

// The entry that a device receives.
pub fn Catalog.choose(self, device: Device) -> Match? {
  claim if result is some(chosen) {
    @is_laid_out(chosen.entry) and suits(chosen.entry.device, device)
  }

  // A device that has an entry of its own receives it.
  claim if @ledger.entry(device) is not none {
    result is some(chosen) and chosen.entry.device == device and chosen.fit == :exact
  }

  // It receives something if any entry suits it, and its own revision if that one does.
  claim every listed: Device {
    if @ledger.entry(listed) is not none and suits(listed, device) {
      result is some(chosen)
        and (listed.revision != device.revision or chosen.entry.device.revision == device.revision)
    }
  }

  // Ties go by the order of the written list.
  claim identical(result, matching.choose(@entries(), device))

  matching.choose(@entries(), device)
}

pub fn Catalog.unsettled_displacements(self) -> List<Displacement> {
  @displacements.filter(displacement => not displacement.is_settled(@ledger))
}

// What a merge has gathered from the lines so far.
data Draft {
  ledger: Ledger = Ledger(),
  displacements: List<Displacement> = [],
  // How many of the lines that were applied spell the platform in each way.
  spellings: Map<Text, Int> = Map(),
}

fn Draft.add_line(edit self, line: [u8], place: Place, scope: Scope) {
  spec change = change_in(line, scope)
  claim fails
    == (is_unreadable(line, scope) or (change is some(asked) and (old @ledger).refuses(asked)))
  claim if fails { identical(self, old self) }
  claim if succeeds {
    every device: Device {
      identical(@ledger.entry(device), after_change((old @ledger).entry(device), change, device))
    }
  }

  bytes = sources.content(line) else return
  names = platforms.names_in_content(bytes)
  scope.refuse_unknown(names)
  if not scope.includes(names) { return }
  parsed = Change.parse(sources.decode(bytes))
  if parsed is :put(entry) and displacements.caused_by(entry, place, @ledger) is some(found) {
    @displacements.push(found)
  }

  @ledger.apply(parsed, place)
  if names.first() is some(spelling) { @spellings.increment(spelling) }
}

// A line that has a problem changes nothing.
pub fn merge(
  lists: [Source],
  platform: Text? = none,
  layout: [Section] = [],
) -> (Catalog, List<Problem>) {
  spec scope = Scope(lists, platform)
  claim identical(result.0.scope, scope) and result.0.layout == layout
  claim result.0.base_has_entries == base_has_an_entry(lists, scope)
  claim every device: Device {
    identical(result.0.ledger.entry(device), after_lists(lists, scope, device))
  }

  // Every invalid line is reported with its place, and there's no problem without one.
  claim every n, list in lists {
    every index in 0..list.lines.size {
      if is_invalid(lists[..n], list.lines, index, scope) { is_reported(list, index, result.1) }
    }
  }

  claim result.1.is_empty() or has_an_invalid_line(lists, scope)

  // A line is never just left out, unless its platform is a known one.
  claim every n, list in lists {
    every index, line in list.lines {
      if layering.has_an_unknown_platform(line, lists[0], platform) {
        is_reported(list, index, result.1)
      }
    }
  } by {
    layering.an_unknown_platform_is_invalid(lists, platform, scope, n, index)
  }

  run_scope = Scope(lists, platform)
  var draft = Draft {}, base_has_entries = false, problems = List<Problem>()
  for n, list in lists {
    invariant base_has_entries == (n > 0 and base_has_an_entry(lists, scope))
    invariant every device: Device {
      identical(draft.ledger.entry(device), after_lists(lists[..n], scope, device))
    }

    for index, line in list.lines {
      invariant problems.is_empty() or has_an_invalid_line(lists, scope)
      invariant every device: Device {
        identical(
          draft.ledger.entry(device),
          after_lines(lists[..n], list.lines[..index], scope, device),
        )
      }

      // The earlier lists' invalid lines stay reported, and so do this list's.
      invariant every m in 0..n {
        every i in 0..lists[m].lines.size {
          if is_invalid(lists[..m], lists[m].lines, i, scope) { is_reported(lists[m], i, problems) }
        }
      }

      invariant every i in 0..index {
        if is_invalid(lists[..n], list.lines, i, scope) { is_reported(list, i, problems) }
      }

      // The draft is at this point in the lists, so it refuses just the invalid lines.
      prove if change_in(line, scope) is some(change) {
        draft.ledger.refuses(change)
          == layering.is_refused(change, lists[..n], list.lines[..index], scope)
      }

      place = list.place(index)
      draft.add_line(line, place, run_scope) catch e {
        // Without this step, the prover searches for a long time.
        prove is_invalid(lists[..n], list.lines, index, scope)

        problems.push(match e {
          Invalid(invalid) => Problem { place, reason: invalid.reason }
          Unknown(unknown) => Problem {
            place,
            reason: unknown.reason(),
            has_unknown_platform: true,
          }
        })
      }
    }

    if n == 0 { base_has_entries = draft.ledger.has_entries() }
  }

  catalog = Catalog {
    scope: run_scope,
    platform: platforms.commonest(draft.spellings) else platform,
    layout,
    base_has_entries,
    ledger: take draft.ledger,
    displacements: take draft.displacements,
  }

  (catalog, problems)
}
