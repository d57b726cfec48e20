import ./changes { Change }

fn source(text: Str) -> Source {
  Source { name: "layout", lines: text.lines().map(line => copy line.bytes) }
}

fn composed(pairs: Str, layout: Str) -> Text {
  :put(entry) = Change.parse("xinput,Pad,{pairs}") else panic("not a whole entry")
  (swaps, problems) = parse(source(layout))
  expect problems.is_empty()
  compose(entry.bindings, swaps).map(binding => "{binding}").join(",")
}

test "a swap exchanges two controls, even if one is unbound" {
  expect composed("a:b0,b:b1,x:b2", "swap a b") == "b:b0,a:b1,x:b2"
  expect composed("a:b0,a:h0.1", "swap a lefttrigger") == "lefttrigger:b0,lefttrigger:h0.1"
  expect composed("+leftx:b0,-leftx:b1,rightx:a2~", "swap leftx rightx")
    == "+rightx:b0,-rightx:b1,leftx:a2~"
}

test "swaps are applied in order" {
  expect composed("a:b0,b:b1,x:b2", "swap a b\n# then\n swap\tb  x") == "x:b0,a:b1,b:b2"
}

test "a swap that makes no sense is a problem" {
  line = each("swap a a", "swap a leftx", "swap a q", "swap a", "swap a b x", "a b")
  expect parse(source(line)).1.size == 1
}

test "a layout is undone by its swaps in reverse" (bindings: List<Binding>, layout: List<Swap>) {
  expect compose(bindings, layout + layout.reversed()) == bindings
}
