// Which entry a device receives.
import ./devices { Device }
import ./entries { Entry }

// The ways in which an entry can suit a device, best first.
pub table Fit                | description: Str {
  exact                      | "an exact match"
  no_checksum                | "the same revision, for any checksum"
  other_revision             | "a match that ignores the revision"
  other_revision_no_checksum | "a match that ignores the revision, for any checksum"
}

// An entry that gives a checksum is only for devices that have it.
pub fn fit(listed: Device, device: Device) -> Fit? {
  claim (result is not none) == suits(listed, device)
  claim if result is some(found) { Int(found) == distance(listed, device) } by {
    if listed.model == device.model and distance(listed, device) == 0 {
      devices.split_loses_nothing(listed, device)
    }
  }

  if listed == device { return :exact }
  if listed.model != device.model { return none }
  if listed.checksum != 0 and listed.checksum != device.checksum { return none }
  if listed.revision == device.revision { return :no_checksum }
  if listed.checksum == device.checksum { :other_revision } else { :other_revision_no_checksum }
}

pub data Match { entry: Entry, fit: Fit }

pub spec fn suits(listed: Device, device: Device) -> Bool {
  listed.model == device.model and (listed.checksum == 0 or listed.checksum == device.checksum)
}

// The wrong revision counts for more than a missing checksum.
spec fn distance(listed: Device, device: Device) -> Int {
  (if listed.revision == device.revision { 0 } else { 2 })
    + (if listed.checksum == device.checksum { 0 } else { 1 })
}

spec fn is_first_closest(chosen: Entry, entries: [Entry], device: Device) -> Bool {
  least = distance(chosen.device, device)
  any at in 0..entries.size {
    identical(entries[at], chosen) and every i, other in entries {
      if suits(other.device, device) {
        if i < at {
          least < distance(other.device, device)
        } else {
          least <= distance(other.device, device)
        }
      }
    }
  }
}

// Of the entries that fit equally well, the first wins.
pub fn choose(entries: [Entry], device: Device) -> Match? {
  claim (result is not none) == any entry in entries { suits(entry.device, device) }
  claim if result is some(chosen) {
    entries.has(chosen.entry) and suits(chosen.entry.device, device)
  }

  // An exact match wins, wherever it is in the list.
  claim every entry in entries {
    if entry.device == device { result is some(chosen) and chosen.entry.device == device }
  }

  // The revision is never ignored if the right one is there, with or without a checksum.
  claim every entry in entries {
    if suits(entry.device, device) and entry.device.revision == device.revision {
      result is some(chosen) and chosen.entry.device.revision == device.revision
    }
  }

  // It's the first of the closest entries, and the fit that's reported is its own.
  claim if result is some(chosen) {
    fit(chosen.entry.device, device) == chosen.fit
      and is_first_closest(chosen.entry, entries, device)
  }

  var best: Match? = none
  for entry in entries {
    // The fit that's kept is the kept entry's own, so comparing fits compares entries.
    invariant if best is some(so_far) { fit(so_far.entry.device, device) == so_far.fit }

    found = fit(entry.device, device) else continue
    if best is some(earlier) and Int(earlier.fit) <= Int(found) { continue }
    best = Match { entry, fit: found }
  }

  best
}
