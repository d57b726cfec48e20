// What it means to layer lists, for one device at a time. `catalog.merge` is proved to follow this.
import ./changes { Change }
import ./devices { Device }
import ./entries { Entry, splits_a_stick }
import ./platforms
import ./sources { Problem, Source }

// What a line asks for. It's none for a comment, an unreadable line or one for another platform.
pub spec fn change_in(line: [u8], platform: Text?) -> Change? {
  opaque
  bytes = try (sources.content(line) catch _ { none })
  if not platforms.is_for(bytes, platform) { return none }
  Change.parse(sources.decode(bytes)) catch _ { none }
}

// The change corrects an entry that isn't there, or just half of a stick that's bound whole.
pub spec fn is_refused(change: Change, before: Entry?) -> Bool {
  entry = before else return change is not :put(_)
  change is :amend(amendment) and splits_a_stick(amendment, entry)
}

pub spec fn after_change(before: Entry?, change: Change?, device: Device) -> Entry? {
  opaque
  match change {
    some(:put(entry)) if entry.device == device => entry
    some(:amend(amendment)) if amendment.device == device => {
      entry = try before
      entry.amended(amendment) catch _ { entry }
    }
    some(:remove(removed)) if removed == device => none
    else => before
  }
}

// The device's entry after the earlier lists, and then these lines.
pub spec fn after_lines(
  earlier: [Source],
  lines: [List<u8>],
  platform: Text?,
  device: Device,
) -> Entry? {
  decreases (earlier.size, lines.size + 1)

  last = lines.last() else return after_lists(earlier, platform, device)
  before = after_lines(earlier, lines[..lines.size - 1], platform, device)
  after_change(before, change_in(last, platform), device)
}

pub spec fn after_lists(lists: [Source], platform: Text?, device: Device) -> Entry? {
  decreases (lists.size, 0)

  last = lists.last() else return none
  after_lines(lists[..lists.size - 1], last.lines, platform, device)
}

// The first list is the base.
pub spec fn base_has_an_entry(lists: [Source], platform: Text?) -> Bool {
  not lists.is_empty()
    and any device: Device { after_lists(lists[..1], platform, device) is not none }
}

pub spec fn is_unreadable(line: [u8], platform: Text?) -> Bool {
  opaque
  bytes = (sources.content(line) catch _ { return true }) else return false
  if not platforms.is_for(bytes, platform) { return false }
  text = sources.decode(bytes) catch _ { return true }
  Change.parse(text) fails _
}

// The line can't be read, or what it asks is refused at that point.
pub spec fn is_invalid(earlier: [Source], lines: [List<u8>], index: Int, platform: Text?) -> Bool {
  opaque
  line = lines.get(index) else return false
  change = change_in(line, platform) else return is_unreadable(line, platform)
  is_refused(change, after_lines(earlier, lines[..index], platform, change.device()))
}

pub spec fn is_reported(list: Source, index: Int, problems: [Problem]) -> Bool {
  any problem in problems {
    problem.place.file == list.name and problem.place.line_number == index + 1
  }
}

spec fn leaves_alone(lines: [List<u8>], platform: Text?, device: Device) -> Bool {
  every line in lines {
    if change_in(line, platform) is some(change) { change.device() != device }
  }
}

// The last line that names a device has its way unless it's refused, whatever else the lists hold.
pub proof fn the_last_line_wins(
  lists: [Source],
  n: Int,
  index: Int,
  platform: Text?,
  change: Change,
) {
  require 0 <= n < lists.size, 0 <= index < lists[n].lines.size
  require identical(change_in(lists[n].lines[index], platform), change)
  require leaves_alone(lists[n].lines[index + 1..], platform, change.device())
  require every later in lists[n + 1..] { leaves_alone(later.lines, platform, change.device()) }

  spec before = after_lines(lists[..n], lists[n].lines[..index], platform, change.device())
  spec merged = after_lists(lists, platform, change.device())
  claim if change is :put(entry) { identical(merged, entry) }
  claim if change is :remove(_) { merged is none }
  claim if change is :amend(amendment)
      and before is some(entry)
      and not is_refused(change, before) {
    identical(merged, entry.amended(amendment))
  }

  other_lists_change_nothing(lists, n + 1, platform, change.device())
  other_lines_change_nothing(lists[..n], lists[n].lines, index + 1, platform, change.device())
}

// A device that the corrections don't name keeps what the first lists gave it.
pub proof fn other_lists_change_nothing(
  lists: [Source],
  count: Int,
  platform: Text?,
  device: Device,
) {
  require 0 <= count <= lists.size
  require every later in lists[count..] { leaves_alone(later.lines, platform, device) }

  claim identical(
    after_lists(lists, platform, device),
    after_lists(lists[..count], platform, device),
  )

  if count < lists.size {
    earlier = lists[..lists.size - 1]
    other_lists_change_nothing(earlier, count, platform, device)
    other_lines_change_nothing(earlier, lists[lists.size - 1].lines, 0, platform, device)
  }
}

proof fn other_lines_change_nothing(
  earlier: [Source],
  lines: [List<u8>],
  count: Int,
  platform: Text?,
  device: Device,
) {
  require 0 <= count <= lines.size, leaves_alone(lines[count..], platform, device)

  claim identical(
    after_lines(earlier, lines, platform, device),
    after_lines(earlier, lines[..count], platform, device),
  )

  if count < lines.size {
    other_lines_change_nothing(earlier, lines[..lines.size - 1], count, platform, device)
  }
}
