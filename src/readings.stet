// Translates raw readings to the values of logical controls. A button is 0 or 1, a trigger is from
// 0 to 32767, and a stick's axis is from -32768 to 32767. A control at rest is 0.
import ./bindings { Binding, Control, Input, Target }
import ./conflicts

const lowest = -32768
const highest = 32767

pub type Level = Int where lowest <= it <= highest
pub type HatState = u8 where it <= 15

pub type Reading =
  | button(index: u64, is_pressed: Bool)
  | hat(index: u64, directions: HatState)
  | axis(index: u64, level: Level)

// How far an input has moved through its range.
type Span = Int where 1 <= it <= highest - lowest
data Travel { moved: Int, span: Span } where 0 <= moved <= span

const full_travel = Travel { moved: 1, span: 1 }

// The range is one longer below 0, so this exchanges the ends and leaves the center where it is.
fn mirrored(level: Level) -> Level {
  if level == lowest { highest } else if level == highest { lowest } else { -level }
}

fn half_travel(distance: Int, span: Span, is_inverted: Bool) -> Travel? {
  require distance <= span

  if distance < 0 { return none }
  Travel { moved: if is_inverted { span - distance } else { distance }, span }
}

// Returns none if the reading doesn't involve the input. The center belongs to both halves.
fn travel(input: Input, reading: Reading) -> Travel? {
  match (input, reading) {
    (:button(i), :button(j, true)) if i == j => full_travel
    (:hat(i, wanted), :hat(j, held)) if i == j and (wanted & held) != 0 => full_travel
    (:axis(i, part, is_inverted), :axis(j, level)) if i == j => match part {
      :whole => {
        position = if is_inverted { mirrored(level) } else { level }
        Travel { moved: position - lowest, span: highest - lowest }
      }
      :positive => half_travel(level, highest, is_inverted)
      :negative => half_travel(-level, -lowest, is_inverted)
    }
    else => none
  }
}

fn scaled(target: Target, by: Travel) -> Level {
  Travel { moved, span } = by
  match (target.control.kind, target.part) {
    (:button, _) => if 2 * moved >= span { 1 } else { 0 }
    (:trigger, _) | (:stick, :positive) => moved * highest / span
    (:stick, :negative) => moved * lowest / span
    (:stick, :whole) => lowest + moved * (highest - lowest) / span
  }
}

spec fn is_in_range(control: Control, value: Int) -> Bool {
  match control.kind {
    :button => 0 <= value <= 1
    :trigger => 0 <= value <= 32767
    :stick => -32768 <= value <= 32767
  }
}

// An axis at 0, a button that's up, or a hat that points nowhere.
spec fn is_centered(reading: Reading) -> Bool {
  reading is :axis(_, 0) | :button(_, false) | :hat(_, 0)
}

// A whole axis and a whole stick have 0 in the middle. A half, a trigger and a button start at it,
// and an inverted half ends at it. So this says whether both sides have their 0 in the same place.
spec fn keeps_center(binding: Binding) -> Bool {
  is_whole_stick = binding.target.control.kind == :stick and binding.target.part == :whole
  match binding.input {
    :button(_) | :hat(_, _) => true
    :axis(_, :whole, _) => is_whole_stick
    :axis(_, _, is_inverted) => not is_whole_stick and not is_inverted
  }
}

pub fn value(binding: Binding, reading: Reading) -> Level {
  claim is_in_range(binding.target.control, result)

  // Half of a stick never moves into the other half.
  claim if binding.target.part == :positive { result >= 0 }
  claim if binding.target.part == :negative { result <= 0 }

  // These are all the bindings that leave their control at rest when the input is centered.
  claim if keeps_center(binding) and is_centered(reading) { result == 0 }
  claim if binding.input is :axis(i, _, _) and reading == :axis(i, 0) and result == 0 {
    keeps_center(binding)
  }

  // A whole axis reaches a whole stick unchanged, or mirrored about the center.
  claim if binding.input is :axis(i, :whole, is_inverted)
      and reading is :axis(j, level)
      and i == j
      and binding.target.control.kind == :stick
      and binding.target.part == :whole {
    if not is_inverted { result == level } else if -32767 <= level <= 32766 { result == -level }
  }

  moved = travel(binding.input, reading) else return 0
  scaled(binding.target, moved)
}

spec fn is_of(reading: Reading, input: Input) -> Bool {
  match (reading, input) {
    (:button(i, _), :button(j)) | (:hat(i, _), :hat(j, _)) | (:axis(i, _), :axis(j, _, _)) => i == j
    else => false
  }
}

// Of a control's bindings, the first that isn't at rest gives its value.
pub fn control_value(control: Control, bindings: [Binding], sample: [Reading]) -> Level {
  claim is_in_range(control, result)

  // A centered stick stays centered, whatever the inputs that it isn't bound to are doing.
  claim if every binding in bindings {
    if binding.target.control == control {
      keeps_center(binding)
        and every reading in sample { is_centered(reading) or not is_of(reading, binding.input) }
    }
  } {
    result == 0
  }

  claim if result == 0 {
    every binding in bindings {
      if binding.target.control == control {
        every reading in sample { value(binding, reading) == 0 }
      }
    }
  } else {
    any binding in bindings {
      binding.target.control == control
        and any reading in sample { value(binding, reading) == result }
    }
  }

  for binding in bindings {
    if binding.target.control != control { continue }
    for reading in sample {
      found = value(binding, reading)
      if found != 0 { return found }
    }
  }

  0
}

// A stick that's bound half by half to one axis follows it just as if it were bound whole.
pub proof fn halves_make_a_whole(stick: Control, index: u64, level: Level) {
  require stick.kind == :stick

  spec positive = Binding {
    target: Target { control: stick, part: :positive },
    input: :axis(index, :positive, false),
  }

  spec negative = Binding {
    target: Target { control: stick, part: :negative },
    input: :axis(index, :negative, false),
  }

  claim control_value(stick, [positive, negative], [:axis(index, level)]) == level
  claim control_value(stick, [negative, positive], [:axis(index, level)]) == level
}

// Whether a reading is one press or one push: a button, one direction of a hat, or an axis that's
// off its center.
spec fn is_one_gesture(reading: Reading) -> Bool {
  match reading {
    :button(_, _) => true
    :hat(_, held) => held is 1 | 2 | 4 | 8
    :axis(_, level) => level != 0
  }
}

// If one gesture moves two bindings, they count as competing.
pub proof fn no_conflict_is_missed(a: Binding, b: Binding, reading: Reading) {
  require is_one_gesture(reading)

  claim if value(a, reading) != 0 and value(b, reading) != 0 { conflicts.compete(a.input, b.input) }
}

// The gesture to try on two inputs that compete.
spec fn shared_gesture(a: Input, b: Input) -> Reading {
  match (a, b) {
    (:button(index), _) => :button(index, true)
    (:hat(index, first), :hat(_, second)) if (first & second & 8) != 0 => :hat(index, 8)
    (:hat(index, first), :hat(_, second)) if (first & second & 4) != 0 => :hat(index, 4)
    (:hat(index, first), :hat(_, second)) if (first & second & 2) != 0 => :hat(index, 2)
    (:hat(index, _), _) => :hat(index, 1)
    (:axis(index, :negative, _), _) | (:axis(index, _, _), :axis(_, :negative, _)) =>
      :axis(index, -16384)
    (:axis(index, _, _), _) => :axis(index, 16384)
  }
}

// If two inputs count as competing, one gesture would move a trigger that's bound to either.
pub proof fn no_conflict_is_made_up(a: Input, b: Input) {
  require conflicts.compete(a, b)

  spec reading = shared_gesture(a, b)
  spec target = Target { control: :lefttrigger }
  claim is_one_gesture(reading)
  claim value(Binding { target, input: a }, reading) != 0
  claim value(Binding { target, input: b }, reading) != 0
}
