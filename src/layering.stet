// What it means to layer lists, for one device at a time. `catalog.merge` is proved to follow this.
import ./changes { Change }
import ./devices { Device }
import ./entries { Entry }
import ./platforms
import ./sources { Problem, Source }

// What a line asks for. It's none for a comment, an unreadable line or one for another platform.
pub spec fn change_in(line: [u8], platform: Text?) -> Change? {
  opaque
  text = try (sources.content(line) catch _ { none })
  if not platforms.is_for(text, platform) { return none }
  Change.parse(text) catch _ { none }
}

pub spec fn after_change(before: Entry?, change: Change?, device: Device) -> Entry? {
  opaque
  match change {
    some(:put(entry)) if entry.device == device => entry
    some(:amend(amendment)) if amendment.device == device => (try before).amended(amendment)
    some(:remove(removed)) if removed == device => none
    else => before
  }
}

// The device's entry after the earlier lists, and then these lines.
pub spec fn after_lines(
  earlier: [Source],
  lines: [List<u8>],
  platform: Text?,
  device: Device,
) -> Entry? {
  decreases (earlier.size, lines.size + 1)

  last = lines.last() else return after_lists(earlier, platform, device)
  before = after_lines(earlier, lines[..lines.size - 1], platform, device)
  after_change(before, change_in(last, platform), device)
}

pub spec fn after_lists(lists: [Source], platform: Text?, device: Device) -> Entry? {
  decreases (lists.size, 0)

  last = lists.last() else return none
  after_lines(lists[..lists.size - 1], last.lines, platform, device)
}

pub spec fn is_unreadable(line: [u8], platform: Text?) -> Bool {
  opaque
  text = (sources.content(line) catch _ { return true }) else return false
  platforms.is_for(text, platform) and Change.parse(text) fails _
}

// The line can't be read, or it corrects an entry that isn't there at that point.
pub spec fn is_invalid(earlier: [Source], lines: [List<u8>], index: Int, platform: Text?) -> Bool {
  opaque
  line = lines.get(index) else return false
  change = change_in(line, platform) else return is_unreadable(line, platform)
  change is not :put(_) and after_lines(earlier, lines[..index], platform, change.device()) is none
}

pub spec fn is_reported(list: Source, index: Int, problems: [Problem]) -> Bool {
  any problem in problems {
    problem.place.file == list.name and problem.place.line_number == index + 1
  }
}
