fn binding(pair: Str) -> Binding {
  (left, some(right)) = pair.cut(':') else panic("not a pair")
  Binding {
    target: Target.parse(left) else panic("not a target"),
    input: Input.parse(right) else panic("not an input"),
  }
}

test "an axis at each end, halfway and at its center" {
  (pair, expected) = each(
    ("leftx:a0", [-32768, -16384, 0, 16384, 32767]),
    ("leftx:a0~", [32767, 16384, 0, -16384, -32768]),
    ("leftx:+a0", [0, 0, -32768, 0, 32767]),
    ("+leftx:-a0", [32767, 16383, 0, 0, 0]),
    ("-leftx:+a0", [0, 0, 0, -16384, -32768]),
    ("lefttrigger:a0", [0, 8191, 16383, 24575, 32767]),
    ("lefttrigger:a0~", [32767, 24575, 16383, 8191, 0]),
    ("lefttrigger:+a0~", [0, 0, 32767, 16383, 0]),
    ("lefttrigger:-a0~", [0, 16383, 32767, 0, 0]),
    ("dpup:-a0", [1, 1, 0, 0, 0]),
    ("dpdown:+a0", [0, 0, 0, 1, 1]),
    ("a:a0", [0, 0, 1, 1, 1]),
    ("leftx:a1", [0, 0, 0, 0, 0]),
  )
  levels = [-32768, -16384, 0, 16384, 32767]
  expect levels.map(level => Int(value(binding(pair), :axis(0, level)))) == expected
}

test "what each way of binding an axis to a stick gives when the axis reads 0" {
  (target, expected) = each(
    ("leftx", [0, 0, -32768, -32768, 32767, 32767]),
    ("+leftx", [16383, 16383, 0, 0, 32767, 32767]),
    ("-leftx", [-16384, -16384, 0, 0, -32768, -32768]),
  )
  inputs = ["a0", "a0~", "+a0", "-a0", "+a0~", "-a0~"]
  expect inputs.map(input => Int(value(binding("{target}:{input}"), :axis(0, 0)))) == expected
}

test "a stick whose halves are crossed is mirrored, and stays centered" {
  crossed = [binding("+leftx:-a0"), binding("-leftx:+a0")]
  (level, expected) = each((-32768, 32767), (-100, 99), (0, 0), (100, -100), (32767, -32768))
  expect control_value(:leftx, crossed, [:axis(1, 9000), :axis(0, level)]) == expected
}

test "a half axis presses a button from halfway" {
  expect value(binding("dpup:-a0"), :axis(0, -16383)) == 0
  expect value(binding("dpdown:+a0"), :axis(0, 16383)) == 0
}

test "a button or a hat moves a control all the way" {
  (target, full) = each(("a", 1), ("lefttrigger", 32767), ("-lefty", -32768), ("lefty", 32767))
  expect value(binding("{target}:b3"), :button(3, true)) == full
  expect value(binding("{target}:b3"), each(:button(3, false), :button(4, true))) == 0
  expect value(binding("{target}:h0.1"), :hat(0, each(1, 3, 9))) == full
  expect value(binding("{target}:h0.1"), each(:hat(0, 0), :hat(0, 4), :hat(1, 1))) == 0
}

test "a binding to two directions of a hat is pressed by either" {
  expect value(binding("a:h0.3"), :hat(0, each(1, 2, 3, 6))) == 1
  expect value(binding("a:h0.3"), :hat(0, each(0, 4, 12))) == 0
}

test "the first binding that isn't at rest gives a control its value" {
  halves = [binding("-leftx:b0"), binding("+leftx:b1")]
  expect control_value(:leftx, halves, [:button(0, false), :button(1, true)]) == 32767
  expect control_value(:leftx, halves, [:button(1, true), :button(0, true)]) == -32768
  expect control_value(:lefty, halves, [:button(0, true)]) == 0
}
