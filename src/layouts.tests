import ./changes { Change }
import ./helpers { source }

fn composed(pairs: Str, layout: [Text]) -> Text {
  :put(entry) = Change.parse("xinput,Pad,{pairs}") else panic("not a whole entry")
  (sections, problems) = parse(source(layout, "layout"))
  expect problems.is_empty()
  compose(entry.bindings, swaps_for(sections, entry.device)).map(binding => "{binding}").join(",")
}

test "a swap exchanges two controls, even if one is unbound" {
  expect composed("a:b0,b:b1,x:b2", ["swap a b"]) == "b:b0,a:b1,x:b2"
  expect composed("a:b0,a:h0.1", ["swap a lefttrigger"]) == "lefttrigger:b0,lefttrigger:h0.1"
  expect composed("+leftx:b0,-leftx:b1,rightx:a2~", ["swap leftx rightx"])
    == "+rightx:b0,-rightx:b1,leftx:a2~"
}

test "swaps are applied in order" {
  expect composed("a:b0,b:b1,x:b2", ["swap a b", "# then", " swap\tb  x"]) == "x:b0,a:b1,b:b2"
}

test "a swap that makes no sense is a problem" {
  line = each("swap a a", "swap a leftx", "swap a q", "swap a", "swap a b x", "a b")
  expect parse(source([line], "layout")).1.size == 1
}

test "a `for` governs the swaps up to the next, once for each entry" {
  (aim, expected) = each(
    ("all", "x:b0,a:b1"),
    ("xinput model:xinput XINPUT", "x:b0,a:b1"),
    ("vendor:045e\txinput  except vendor:057e", "x:b0,a:b1"),
    ("vendor:045e", "a:b0,x:b1"),
    ("all except vendor:045e xinput", "a:b0,x:b1"),
    ("xinput except xinput", "a:b0,x:b1"),
  )
  expect composed("a:b0,b:b1", ["for {aim}", "swap a b", "for all", "swap b x"]) == expected
}

test "a malformed `for` is a problem" {
  form = "expected `for`, then `all` or selectors, and optionally `except` and selectors"
  (line, reason) = each(
    ("for", form),
    ("for except xinput", form),
    ("for all except", form),
    ("for all xinput", form),
    ("for xinput all", form),
    ("for xinput except all", form),
    ("for all except xinput except xinput", form),
    ("for ALL", "`ALL` isn't a selector like ID, model:ID or vendor:057e"),
    ("for all except vendor:57e", "`vendor:57e` isn't a selector like ID, model:ID or vendor:057e"),
  )
  expect parse(source([line], "layout")).1.map(problem => "{problem}") == ["layout:1: {reason}"]
}

test "a layout is undone by its swaps in reverse" (bindings: List<Binding>, layout: List<Swap>) {
  expect compose(bindings, layout + layout.reversed()) == bindings
}
