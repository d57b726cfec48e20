// What the lines have done to one device's entry.
import ./sources { Place }

pub type Action = added | replaced | amended | removed
pub data Event { action: Action, place: Place }

pub type History {
  // In the order of the lines.
  pub readonly events: List<Event>,
}

pub fn History.new() -> History { History { events: [] } }

pub fn History.add(edit self, take event: Event) { @events.push(event) }

pub fn History.last_change(self) -> Place {
  event = @events.last() else panic("every entry came from a line")
  event.place
}
