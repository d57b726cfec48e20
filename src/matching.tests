fn pad(checksum: Str, revision: Str, product: Str = "8e02") -> Device {
  Device.parse("0300{checksum}5e040000{product}0000{revision}0000") else panic("not an identifier")
}

fn chosen(listed: [Device], device: Device) -> (Device, Fit)? {
  entries = listed.map(each => Entry { device: each, name: "Pad", bindings: [] })
  choose(entries, device).map(found => (found.entry.device, found.fit))
}

test "each fit beats the worse ones, in either order" {
  ranked: List<(Device, Fit)> = [
    (pad("b981", "1401"), :exact),
    (pad("0000", "1401"), :no_checksum),
    (pad("b981", "1001"), :other_revision),
    (pad("0000", "1001"), :other_revision_no_checksum),
  ]
  best = each(0..4)
  listed = ranked[best..].map(pair => pair.0)
  expect chosen(listed, pad("b981", "1401")) == ranked[best]
  expect chosen(listed.reversed(), pad("b981", "1401")) == ranked[best]
}

test "among other revisions, the first in the list wins" {
  listed = [pad("0000", "0009"), pad("0000", "1301"), pad("0000", "0000")]
  expect chosen(listed, pad("0000", "1401")) == (listed[0], :other_revision)
}

test "another product or checksum never matches" {
  listed = [pad("0000", "1401", product: "8f02"), pad("1111", "1401")]
  expect chosen(listed, pad(each("0000", "b981"), "1401")) is none
  expect chosen([], pad("0000", "1401")) is none
}
