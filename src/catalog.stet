// The entries that are left once each list has been layered over the ones before it.
import ./devices { Device }
import ./entries { Entry }
import ./sources { Problem, Source }

pub type Catalog {
  // In the order in which the devices were first listed.
  by_device: Map<Device, Entry> = Map(),
}

fn Catalog.put(edit self, take entry: Entry) {
  device = entry.device
  @by_device[device] = entry
}

pub fn Catalog.entries(self) -> List<Entry> { @by_device.values() }

// A line that has a problem changes nothing.
pub fn merge(lists: [Source]) -> (Catalog, List<Problem>) {
  var catalog = Catalog {}, problems = List<Problem>()
  for list in lists {
    problems += list.each_line((line, _) => catalog.put(Entry.parse(line)))
  }

  (catalog, problems)
}
