import ./bindings { Target }

test "each kind of reading is read" {
  expect parse_sample("b2=1\tb3=0  h0=15 a2=-32768 a3=32767")
    == [:button(2, true), :button(3, false), :hat(0, 15), :axis(2, -32768), :axis(3, 32767)]
}

test "a malformed reading is refused" {
  word = each("b0", "=1", "b=1", "é0=1", "c0=1", "+a0=1", "b0=2", "h0=16", "h0=-1", "a0=32768")
  expect parse_reading(word) is none
}

test "an input can't have two readings in a sample" {
  expect parse_sample("a1=5 b1=1 a01=6") fails Invalid { reason: "`a1` is read twice" }
}

test "a stick that's bound in halves is shown on both sides of its center" {
  halves = [
    Binding {
      target: Target { control: :leftx, part: :positive },
      input: :axis(0, :positive, false),
    },
    Binding {
      target: Target { control: :leftx, part: :negative },
      input: :axis(0, :negative, false),
    },
  ]
  (line, shown) = each(("a0=-1", "leftx=-1"), ("a0=0", "at rest"), ("a0=1", "leftx=1"))
  expect describe(halves, parse_sample(line)) == shown
}
