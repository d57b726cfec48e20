// What the commands say about a catalog.
import ./catalog { Catalog }
import ./conflicts { Conflict }
import ./devices { Device }
import ./entries { Entry }
import ./layouts
import ./matching { Match }
import ./sources { Place }

pub fn displacement_lines(catalog: Catalog) -> List<Text> {
  catalog.unsettled_displacements().map(each => {
    "{each.place}: replaces the entry from {each.earlier}, which has other conditions"
  })
}

fn last_change(catalog: Catalog, device: Device) -> Place {
  catalog.ledger.history(device).last_change()
}

// The line starts with the last place that changed the entry.
fn conflict_line(catalog: Catalog, entry: Entry, conflict: Conflict) -> Text {
  "{last_change(catalog, entry.device)}: {entry.name} ({entry.device}): {conflict}"
}

pub fn conflict_lines(catalog: Catalog) -> List<Text> {
  // There's a line for each conflict of each entry, and no other.
  claim every entry in catalog.entries() {
    every conflict in conflicts.find(entry.bindings) {
      result.has(conflict_line(catalog, entry, conflict))
    }
  }

  claim every line in result {
    any entry in catalog.entries() {
      any conflict in conflicts.find(entry.bindings) {
        line == conflict_line(catalog, entry, conflict)
      }
    }
  }

  claim result.is_empty()
    == every entry in catalog.entries() { conflicts.are_apart(entry.bindings) }

  var lines = List<Text>()
  for entry in catalog.entries() {
    for conflict in conflicts.find(entry.bindings) {
      lines.push(conflict_line(catalog, entry, conflict))
    }
  }

  lines
}

pub fn verdict(device: Device, chosen: Match?) -> Text {
  found = chosen else return "{device} receives no entry"
  "{device} receives {found.entry.name}: {found.fit.description}"
}

fn describe_choice(catalog: Catalog, chosen: Match) -> List<Text> {
  var lines = List<Text>()
  for event in catalog.ledger.history(chosen.entry.device).events {
    lines.push("  {event.action.name} at {event.place}")
  }

  for exchange in layouts.swaps_for(catalog.layout, chosen.entry.device) {
    lines.push("  swapped {exchange}")
  }

  lines.push("  {catalog.line(chosen.entry)}")
  for conflict in conflicts.find(chosen.entry.bindings) { lines.push("  conflict: {conflict}") }
  lines
}

fn why_passed_over(listed: Device, device: Device, chosen: Match?) -> Text {
  fit = matching.fit(listed, device) else return "only for a device with its checksum"
  if chosen?.fit == fit {
    "as good a match, but later in the list"
  } else {
    "only {fit.description}"
  }
}

// Says what the device receives, and why it doesn't receive the other entries for its model.
pub fn explanation(catalog: Catalog, device: Device, chosen: Match?) -> List<Text> {
  var lines: List<Text> = [verdict(device, chosen)]
  if chosen is some(found) { lines += describe_choice(catalog, found) }

  for entry in catalog.entries() {
    listed = entry.device
    if listed.model != device.model or listed == chosen?.entry.device { continue }
    reason = why_passed_over(listed, device, chosen)
    lines.push("not {listed} ({entry.name}, {last_change(catalog, listed)}): {reason}")
  }

  for listed in catalog.ledger.removed() {
    if listed.model != device.model { continue }
    lines.push("not {listed}: removed at {last_change(catalog, listed)}")
  }

  lines
}
