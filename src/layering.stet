// What it means to layer lists, for one device at a time. `catalog.merge` is proved to follow this.
import ./changes { Change }
import ./devices { Device }
import ./entries { Amendment, Entry, splits_a_stick }
import ./platforms { Scope, names_in_content }
import ./selectors { Selector }
import ./sources { Problem, Source }

// What a line asks for. It's none for a comment, an unreadable line or one for another platform.
pub spec fn change_in(line: [u8], scope: Scope) -> Change? {
  opaque
  bytes = try (sources.content(line) catch _ { none })
  names = names_in_content(bytes)
  if not scope.knows_all(names) or not scope.includes(names) { return none }
  Change.parse(sources.decode(bytes)) catch _ { none }
}

// The change is aimed at the device's entry, and names just half of a stick that's bound whole.
pub spec fn is_in_the_way(before: Entry?, change: Change, device: Device) -> Bool {
  change.is_aimed_at(device)
    and before is some(entry)
    and change is :amend(_, amendment)
    and splits_a_stick(amendment, entry)
}

// After the earlier lists and these lines, the change is a correction that covers no entry, or that
// any one entry is in the way of.
pub spec fn is_refused(change: Change, earlier: [Source], lines: [List<u8>], scope: Scope) -> Bool {
  decreases (earlier.size, 2 * lines.size + 2)

  covers_an_entry = any device: Device {
    change.is_aimed_at(device) and after_lines(earlier, lines, scope, device) is not none
  }

  is_blocked = any device: Device {
    is_in_the_way(after_lines(earlier, lines, scope, device), change, device)
  }

  change is not :put(_) and (not covers_an_entry or is_blocked)
}

// What a change that isn't refused makes of one device's entry. Which selector aimed it there makes
// no difference.
pub spec fn after_change(before: Entry?, change: Change?, device: Device) -> Entry? {
  opaque
  asked = change else return before
  if not asked.is_aimed_at(device) { return before }
  match asked {
    :put(entry) => entry
    :amend(_, amendment) => {
      entry = try before
      entry.amended(amendment) catch _ { entry }
    }
    :remove(_) => none
  }
}

// The device's entry after the earlier lists, and then these lines.
pub spec fn after_lines(
  earlier: [Source],
  lines: [List<u8>],
  scope: Scope,
  device: Device,
) -> Entry? {
  decreases (earlier.size, 2 * lines.size + 1)

  last = lines.last() else return after_lists(earlier, scope, device)
  before = after_lines(earlier, lines[..lines.size - 1], scope, device)
  change = change_in(last, scope)
  if change is some(asked) and is_refused(asked, earlier, lines[..lines.size - 1], scope) {
    return before
  }

  after_change(before, change, device)
}

pub spec fn after_lists(lists: [Source], scope: Scope, device: Device) -> Entry? {
  decreases (lists.size, 0)

  last = lists.last() else return none
  after_lines(lists[..lists.size - 1], last.lines, scope, device)
}

// The first list is the base.
pub spec fn base_has_an_entry(lists: [Source], scope: Scope) -> Bool {
  not lists.is_empty() and any device: Device { after_lists(lists[..1], scope, device) is not none }
}

pub spec fn is_unreadable(line: [u8], scope: Scope) -> Bool {
  opaque
  bytes = (sources.content(line) catch _ { return true }) else return false
  names = names_in_content(bytes)
  if not scope.knows_all(names) { return true }
  if not scope.includes(names) { return false }
  text = sources.decode(bytes) catch _ { return true }
  Change.parse(text) fails _
}

// The line can't be read, or what it asks is refused at that point.
pub spec fn is_invalid(earlier: [Source], lines: [List<u8>], index: Int, scope: Scope) -> Bool {
  opaque
  line = lines.get(index) else return false
  change = change_in(line, scope) else return is_unreadable(line, scope)
  is_refused(change, earlier, lines[..index], scope)
}

pub spec fn has_an_invalid_line(lists: [Source], scope: Scope) -> Bool {
  any n, list in lists {
    any index in 0..list.lines.size { is_invalid(lists[..n], list.lines, index, scope) }
  }
}

pub spec fn is_reported(list: Source, index: Int, problems: [Problem]) -> Bool {
  any problem in problems {
    problem.place.file == list.name and problem.place.line_number == index + 1
  }
}

// Its platform may be mistyped, so the line may have been meant for this run.
pub spec fn has_an_unknown_platform(line: [u8], base: Source, wanted: Text?) -> Bool {
  any name in platforms.specified_names_in_line(line) { not platforms.is_known(name, base, wanted) }
}

pub proof fn an_unknown_platform_is_invalid(
  lists: [Source],
  wanted: Text?,
  scope: Scope,
  n: Int,
  index: Int,
) {
  require 0 <= n < lists.size, 0 <= index < lists[n].lines.size
  require every name: Text {
    scope.knows(name) == platforms.is_known(name, lists[0], wanted)
  }

  claim if has_an_unknown_platform(lists[n].lines[index], lists[0], wanted) {
    is_invalid(lists[..n], lists[n].lines, index, scope)
  }
}

spec fn leaves_alone(lines: [List<u8>], scope: Scope, device: Device) -> Bool {
  every line in lines {
    if change_in(line, scope) is some(change) { not change.is_aimed_at(device) }
  }
}

// To each entry that it covers, a correction does what it would do if it had that identifier.
pub proof fn a_selector_acts_as_written_out(
  selector: Selector,
  amendment: Amendment,
  device: Device,
  before: Entry?,
) {
  require selector.covers(device)

  claim identical(
    after_change(before, :amend(selector, amendment), device),
    after_change(before, :amend(:exact(device), amendment), device),
  )

  claim identical(
    after_change(before, :remove(selector), device),
    after_change(before, :remove(:exact(device)), device),
  )

  claim is_in_the_way(before, :amend(selector, amendment), device)
    == is_in_the_way(before, :amend(:exact(device), amendment), device)
}

// The last line that's aimed at a device has its way unless it's refused, whatever else the lists
// hold.
pub proof fn the_last_line_wins(
  lists: [Source],
  n: Int,
  index: Int,
  scope: Scope,
  change: Change,
  device: Device,
) {
  require 0 <= n < lists.size, 0 <= index < lists[n].lines.size
  require identical(change_in(lists[n].lines[index], scope), change), change.is_aimed_at(device)
  require leaves_alone(lists[n].lines[index + 1..], scope, device)
  require every later in lists[n + 1..] { leaves_alone(later.lines, scope, device) }

  spec before = after_lines(lists[..n], lists[n].lines[..index], scope, device)
  spec merged = after_lists(lists, scope, device)
  claim if change is :put(entry) { identical(merged, entry) }
  claim if change is :remove(_) { merged is none }
  claim if change is :amend(_, amendment)
      and before is some(entry)
      and not is_refused(change, lists[..n], lists[n].lines[..index], scope) {
    identical(merged, entry.amended(amendment))
  }

  other_lists_change_nothing(lists, n + 1, scope, device)
  other_lines_change_nothing(lists[..n], lists[n].lines, index + 1, scope, device)
}

// A device that the corrections aren't aimed at keeps what the first lists gave it.
pub proof fn other_lists_change_nothing(lists: [Source], count: Int, scope: Scope, device: Device) {
  require 0 <= count <= lists.size
  require every later in lists[count..] { leaves_alone(later.lines, scope, device) }

  claim identical(after_lists(lists, scope, device), after_lists(lists[..count], scope, device))

  if count < lists.size {
    earlier = lists[..lists.size - 1]
    other_lists_change_nothing(earlier, count, scope, device)
    other_lines_change_nothing(earlier, lists[lists.size - 1].lines, 0, scope, device)
  }
}

proof fn other_lines_change_nothing(
  earlier: [Source],
  lines: [List<u8>],
  count: Int,
  scope: Scope,
  device: Device,
) {
  require 0 <= count <= lines.size, leaves_alone(lines[count..], scope, device)

  claim identical(
    after_lines(earlier, lines, scope, device),
    after_lines(earlier, lines[..count], scope, device),
  )

  if count < lines.size {
    other_lines_change_nothing(earlier, lines[..lines.size - 1], count, scope, device)
  }
}
