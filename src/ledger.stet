// Each device's entry, as the changes so far have left it. The layout plays no part here.
import ./changes { Change }
import ./devices { Device }
import ./entries { Amendment, Entry }
import ./history { Action, Event, History }
import ./layering { after_change }
import ./selectors { Selector }
import ./sources { Invalid, Place }

// A removed entry keeps its slot, for the sake of its history.
pub data Slot { entry: Entry? = none, history: History = History() }

pub type Ledger {
  // In the order in which the devices were first listed.
  pub readonly slots: Map<Device, Slot>,
}
  claim every device, slot in @slots {
    if slot.entry is some(entry) { entry.device == device }
  }

pub fn Ledger.new() -> Ledger { Ledger { slots: Map() } }

// The device's own entry.
pub fn Ledger.entry(self, device: Device) -> read Entry? { try @slots.get(device)?.entry }

// The device has to have had an entry at some point.
pub fn Ledger.history(self, device: Device) -> read History {
  slot = @slots.get(device) else panic("every entry came from a line")
  slot.history
}

// The devices whose entries were removed for good.
pub fn Ledger.removed(self) -> List<Device> {
  @slots.keys().filter(device => @entry(device) is none)
}

pub fn Ledger.has_entries(self) -> Bool {
  claim result == any device: Device { @entry(device) is not none }

  @slots.any((_, slot) => slot.entry is not none)
}

// The devices that the selector covers and that have an entry, in the order of the written list.
fn Ledger.covered(self, selector: Selector) -> List<Device> {
  claim every device: Device {
    result.has(device) == (selector.covers(device) and @entry(device) is not none)
  }

  // Most corrections are for one identifier, which needs no search.
  if selector is :exact(device) {
    return if @entry(device) is none { [] } else { [device] }
  }

  @slots.filter_map((device, slot) => {
    if selector.covers(device) and slot.entry is not none { device } else { none }
  })
}

pub fn Ledger.has_entry_for(self, selector: Selector) -> Bool {
  claim result == any device: Device { selector.covers(device) and @entry(device) is not none }

  not @covered(selector).is_empty()
}

// The change is a correction that covers no entry, or that would split a stick of one.
pub spec fn Ledger.refuses(self, change: Change) -> Bool {
  change is not :put(_)
    and (not (any device: Device { change.is_aimed_at(device) and @entry(device) is not none })
      or any device: Device { layering.is_in_the_way(@entry(device), change, device) })
}

fn Ledger.record(edit self, device: Device, take entry: Entry?, take event: Event) {
  proved require if entry is some(given) { given.device == device }
  claim every other: Device {
    identical(@entry(other), if other == device { entry } else { (old self).entry(other) })
  }

  edit slot = @slots.get_or_insert(device, Slot {})
  slot.entry = entry
  slot.history.add(event)
}

fn Ledger.put(edit self, entry: Entry, place: Place) {
  action: Action = if @entry(entry.device) is none { :added } else { :replaced }
  @record(entry.device, entry, Event { action, place })
}

// The entry of each covered device, as the amendment would leave it.
fn Ledger.preview_amendment(self, selector: Selector, amendment: Amendment) -> List<Entry> {
  claim fails == @refuses(:amend(selector, amendment))
  claim if succeeds {
    every entry in result {
      selector.covers(entry.device)
        and @entry(entry.device) is some(earlier)
        and identical(entry, earlier.amended(amendment))
    }
  }

  claim if succeeds {
    every device: Device {
      if selector.covers(device) and @entry(device) is not none {
        any entry in result { entry.device == device }
      }
    }
  }

  covered = @covered(selector)
  if covered.is_empty() { fail Invalid { reason: "{selector} has no entry to amend" } }
  covered.map(device => {
    earlier = @entry(device) else panic("a covered device has an entry")
    earlier.amended(amendment) catch e {
      fail if selector is :exact(_) { e } else { Invalid { reason: "{device}: {e.reason}" } }
    }
  })
}

fn Ledger.amend(edit self, selector: Selector, amendment: Amendment, place: Place) {
  spec change = Change.amend(selector, amendment)
  claim fails == (old self).refuses(change)
  claim if fails { identical(self, old self) }
  claim if succeeds {
    every device: Device {
      identical(@entry(device), after_change((old self).entry(device), change, device))
    }
  }

  // No entry is changed until all of them have accepted the amendment.
  amended = @preview_amendment(selector, amendment)
  for at, entry in amended {
    invariant every device: Device {
      before = (old self).entry(device)
      is_done = any i in 0..at { amended[i].device == device }
      identical(@entry(device), if is_done { after_change(before, change, device) } else { before })
    }

    @record(entry.device, entry, Event { action: :amended, place })
  }
}

fn Ledger.remove(edit self, selector: Selector, place: Place) {
  claim fails == (old self).refuses(:remove(selector))
  claim if fails { identical(self, old self) }
  claim every device: Device {
    identical(@entry(device), if selector.covers(device) { none } else { (old self).entry(device) })
  }

  covered = @covered(selector)
  if covered.is_empty() { fail Invalid { reason: "{selector} has no entry to remove" } }
  for at, device in covered {
    invariant every other: Device {
      identical(
        @entry(other),
        if covered[..at].has(other) { none } else { (old self).entry(other) },
      )
    }

    @record(device, none, Event { action: :removed, place })
  }
}

// A correction that covers no entry fails, since its selector is probably mistyped.
pub fn Ledger.apply(edit self, change: Change, place: Place) {
  claim fails == (old self).refuses(change)
  claim if fails { identical(self, old self) }
  claim if succeeds {
    every device: Device {
      identical(@entry(device), after_change((old self).entry(device), change, device))
    }
  }

  claim every other: Device {
    change.is_aimed_at(other) or identical(@entry(other), (old self).entry(other))
  }

  match change {
    :put(entry) => @put(entry, place)
    :amend(selector, amendment) => @amend(selector, amendment, place)
    :remove(selector) => @remove(selector, place)
  }
}
