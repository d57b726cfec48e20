// A sample is a line of raw readings that were taken together, such as `b0=1 h0=4 a1=-32768`.
import ./bindings { Binding, Control }
import ./readings { HatState, Level, Reading }
import ./sources { Invalid, Problem, Source }

fn parse_reading(word: Str) -> Reading? {
  (input, some(digits)) = word.cut('=') else return none
  number = try digits.to_int()
  index = try (try input.slice(1, input.size)).to_u64()
  match input[0] {
    'b' if number is 0 | 1 => :button(index, number == 1)
    'h' => :hat(index, try HatState.of(number))
    'a' => :axis(index, try Level.of(number))
    else => none
  }
}

fn input_name(reading: Reading) -> Text {
  match reading {
    :button(index, _) => "b{index}"
    :hat(index, _) => "h{index}"
    :axis(index, _) => "a{index}"
  }
}

fn parse_sample(line: Str) -> List<Reading> {
  var sample = Map<Text, Reading>()
  for word in line.words() {
    reading = parse_reading(word) else fail Invalid {
      reason: "`{word}` isn't a reading: b0=0 or 1, h0=0 to 15, a0=-32768 to 32767",
    }

    name = input_name(reading)
    if sample.has(name) { fail Invalid { reason: "`{name}` is read twice" } }
    sample[name] = reading
  }

  sample.values()
}

// Lists the controls that aren't at rest.
fn describe(bindings: [Binding], sample: [Reading]) -> Text {
  var moved = List<Text>()
  for control in Control.all {
    value = readings.control_value(control, bindings, sample)
    if value != 0 { moved.push("{control.name}={value}") }
  }

  if moved.is_empty() { "at rest" } else { moved.join(" ") }
}

// Returns a line for each valid sample, and a problem for each of the others.
pub fn translate(bindings: [Binding], samples: Source) -> (List<Text>, List<Problem>) {
  var lines = List<Text>()
  problems = samples.each_line((_, line) => {
    lines.push("{line.words().list().join(" ")} -> {describe(bindings, parse_sample(line))}")
  })

  (lines, problems)
}
