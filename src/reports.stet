// What the commands say about a catalog.
import ./catalog { Catalog }
import ./conflicts

// Each line starts with the last place that changed the entry.
pub fn conflict_lines(catalog: Catalog) -> List<Text> {
  var lines = List<Text>()
  for entry in catalog.entries() {
    event = catalog.history(entry.device).last() else panic("every entry came from a line")
    for conflict in conflicts.find(entry.bindings) {
      lines.push("{event.place}: {entry.name}: {conflict}")
    }
  }

  lines
}
