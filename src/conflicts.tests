fn input(text: Str) -> Input { Input.parse(text) else panic("not an input") }

test "inputs that compete" {
  (a, b) = each(
    ("b1", "b1"),
    ("h0.1", "h0.1"),
    ("h0.3", "h0.2"),
    ("a1", "a1~"),
    ("+a1", "a1"),
    ("a1~", "-a1"),
    ("+a1", "+a1~"),
  )
  expect compete(input(a), input(b))
}

test "inputs that don't" {
  (a, b) = each(
    ("b1", "b2"),
    ("b1", "a1"),
    ("b0", "h0.1"),
    ("h0.1", "h0.4"),
    ("h0.1", "h1.1"),
    ("a1", "a2"),
    ("+a1", "-a1"),
    ("+a1~", "-a1"),
    ("+a1~", "-a1~"),
  )
  expect not compete(input(a), input(b))
}
