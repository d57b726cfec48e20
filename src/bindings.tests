test "each kind of input is read" {
  expect Input.parse("b12") == :button(12)
  expect Input.parse("h0.4") == :hat(0, 4)
  expect Input.parse("a3") == :axis(3, :whole, false)
  expect Input.parse("a3~") == :axis(3, :whole, true)
  expect Input.parse("+a3") == :axis(3, :positive, false)
  expect Input.parse("-a3~") == :axis(3, :negative, true)
}

test "a malformed input is refused" {
  text = each(
    "",
    "b",
    "b-1",
    "b+1",
    "b1~",
    "+b1",
    "b99999999999999999999",
    "h0",
    "h0.",
    "h0.0",
    "h0.16",
    "h0.257",
    "-h0.1",
    "a",
    "a~",
    "a1~~",
    "+-a1",
    "a 1",
    "c1",
  )
  expect Input.parse(text) is none
}

test "only a stick has halves" {
  expect Target.parse("-lefty") == Target { control: :lefty, part: :negative }
  expect Target.parse(each("+a", "-lefttrigger", "lefttriger", "")) is none
}

test "every control has its name and its kind" {
  buttons = """
    a b x y back guide start leftstick rightstick leftshoulder rightshoulder
    dpup dpdown dpleft dpright misc1 misc2 misc3 misc4 misc5 misc6
    paddle1 paddle2 paddle3 paddle4 touchpad
    """
  (kind, names): (Kind, Str) = each(
    (:button, buttons),
    (:trigger, "lefttrigger righttrigger"),
    (:stick, "leftx lefty rightx righty"),
  )
  expect Control.all.filter(control => control.kind == kind).map(control => control.name)
    == names.words().list()
}

test "both sides of a binding read back as they're written" (binding: Binding) {
  expect Target.parse("{binding.target}") == binding.target
  expect Input.parse("{binding.input}") == binding.input
}
