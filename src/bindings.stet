// A binding, such as `lefty:a1~`, ties a logical control to a physical input.
import ./sources { Invalid }

pub type Kind = button | trigger | stick

// The cases are spelled as they are in a list.
pub table Control | kind: Kind {
  a               | :button
  b               | :button
  x               | :button
  y               | :button
  back            | :button
  guide           | :button
  start           | :button
  leftstick       | :button
  rightstick      | :button
  leftshoulder    | :button
  rightshoulder   | :button
  dpup            | :button
  dpdown          | :button
  dpleft          | :button
  dpright         | :button
  misc1           | :button
  misc2           | :button
  misc3           | :button
  misc4           | :button
  misc5           | :button
  misc6           | :button
  paddle1         | :button
  paddle2         | :button
  paddle3         | :button
  paddle4         | :button
  touchpad        | :button
  leftx           | :stick
  lefty           | :stick
  rightx          | :stick
  righty          | :stick
  lefttrigger     | :trigger
  righttrigger    | :trigger
}

// How much of an axis is meant.
pub table Part | prefix: Str {
  whole        | ""
  positive     | "+"
  negative     | "-"
}

pub fn Part.overlaps(self, other: Part) -> Bool {
  self == :whole or other == :whole or self == other
}

// The left side of a binding. Only a stick has halves.
pub data Target { control: Control, part: Part = :whole }
  where part == :whole or control.kind == :stick

pub fn Target.overlaps(self, other: Target) -> Bool {
  @control == other.control and @part.overlaps(other.part)
}

// The directions of a hat (a directional pad), as a sum of 1 up, 2 right, 4 down and 8 left.
pub type Directions = u8 where 1 <= it <= 15

// The right side of a binding. Inverting a half reverses it, and doesn't make it the other half.
pub type Input =
  | button(index: u64)
  | hat(index: u64, directions: Directions)
  | axis(index: u64, part: Part, is_inverted: Bool)

pub data Binding { target: Target, input: Input }

fn cut_part(text: Str) -> (Part, Str) {
  if text.strip_prefix("+") is some(rest) { return (:positive, rest) }
  if text.strip_prefix("-") is some(rest) { return (:negative, rest) }
  (:whole, text)
}

pub fn Target.parse(text: Str) -> Target? {
  (part, name) = cut_part(text)
  control = try Control.from_name(name)
  if part != :whole and control.kind != :stick { return none }
  Target { control, part }
}

pub fn Input.parse(text: Str) -> Input? {
  if text.strip_prefix("b") is some(digits) { return :button(try digits.to_u64()) }
  if text.strip_prefix("h") is some(rest) {
    (digits, some(mask)) = rest.cut('.') else return none
    return :hat(try digits.to_u64(), try Directions.of(try mask.to_u64()))
  }

  (part, axis) = cut_part(text)
  number = try axis.strip_prefix("a")
  digits = number.strip_suffix("~") else number
  :axis(try digits.to_u64(), part, number.ends_with("~"))
}

// A name or a value that ends like this has probably swallowed a binding.
pub fn ends_like_a_binding(text: Str) -> Bool {
  text.cut_last(':').1 is some(end) and Input.parse(end) is not none
}

pub fn missing_comma(text: Str) -> Text {
  "`{text}` ends like a binding, so a comma may be missing"
}

pub fn refuse_swallowed_binding(text: Str) {
  if ends_like_a_binding(text) { fail Invalid { reason: missing_comma(text) } }
}

pub Target is Shown {
  fn text(self) -> Text { "{@part.prefix}{@control.name}" }
}

pub Input is Shown {
  fn text(self) -> Text {
    match self {
      :button(index) => "b{index}"
      :hat(index, directions) => "h{index}.{directions}"
      :axis(index, part, is_inverted) => "{part.prefix}a{index}{if is_inverted { "~" } else { "" }}"
    }
  }
}

pub Binding is Shown {
  fn text(self) -> Text { "{@target}:{@input}" }
}

pub proof fn a_target_reads_back(target: Target) { claim Target.parse("{target}") == target }

pub proof fn an_input_reads_back(input: Input) { claim Input.parse("{input}") == input }
