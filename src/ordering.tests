import ./helpers { device }
import ./matching

fn entries_for(ids: [Text]) -> List<Entry> {
  ids.map(id => Entry { device: device(id), name: "Pad", bindings: [] })
}

fn sorted_ids(ids: [Text]) -> List<Text> { sorted(entries_for(ids)).map(entry => entry.device.id) }

// No two of these are of one family.
const in_order: List<Text> = [
  "03000000000000000000000000000000",  // Vendor 0000 is still a vendor.
  "03000000790000000600000010010000",
  "030000005e0400008e02000014010000",
  "0300ff005e0400008e02000010010000",  // The checksum is a number, and comes before the revision.
  "030000015e0400008e02000001000000",
  "030000005e0400008e02000000006800",  // The last two bytes are text, and come before the checksum.
  "030000005e0400008e02000000007200",
  "030000005e0400008e02000000007201",
  "050000005e0400008e02000000000000",
  "ff0000005e0400008e02000000000000",
  "030000005e040000120b000000000000",
  "030000004c050000c405000000000000",
  "03000000ffff0000ffff000000000000",
  // From here on there's no vendor, so a checksum is just text.
  "00000000616263640000000000000000",
  "050000014d6f6761203220484944ab00",
  "0500ff00416f6761203220484944ab00",
  "5e048e02000000000000504944564944",
  "ffffffffffffffffffffffffffffffff",
  "xinput",
]

test "the whole order, whichever entry starts the list and in either direction" {
  start = each(0..in_order.size)
  rotated = in_order[start..] + in_order[..start]
  expect sorted_ids(each(rotated, rotated.reversed())) == in_order
}

expect sorted([]).is_empty()

fn pad(revision: Str, checksum: Str = "0000") -> Text {
  "0300{checksum}5e0400008e020000{revision}0000"
}

test "the first revision stays first, and the others follow from the lowest" {
  expect sorted_ids([pad("1401"), pad("0002"), pad("ff00"), pad("1001")])
    == [pad("1401"), pad("ff00"), pad("1001"), pad("0002")]
}

test "each checksum has its own first revision" {
  expect sorted_ids([pad("0900", "b981"), pad("0500"), pad("0500", "b981"), pad("0100")])
    == [pad("0500"), pad("0100"), pad("0900", "b981"), pad("0500", "b981")]
}

// The choices are few, so that families are large. A filler of 01 leaves no vendor.
type Choice = Int where 0 <= it <= 2
data Drawn { has_filler: Bool, is_wireless: Bool, checksum: Choice, revision: Choice }

fn Drawn.id(self) -> Text {
  words = ["0000", "ff00", "0001"]
  bus = if @is_wireless { "05" } else { "03" }
  "{bus}00{words[@checksum]}5e040{Int(@has_filler)}008e020000{words[@revision]}0000"
}

test "sorting changes no device's entry, and sorting again changes nothing" (
  listed: List<Drawn>,
  asking: List<Drawn>,
) {
  entries = entries_for(Set.of(listed.map(drawn => drawn.id())).keys())
  once = sorted(entries)
  expect sorted(once) == once
  for drawn in asking {
    expect matching.choose(once, device(drawn.id())) == matching.choose(entries, device(drawn.id()))
  }
}

test "a reshuffle that leaves each family's first in place gives the same list" (
  listed: List<Drawn>,
) {
  ids = Set.of(listed.map(drawn => drawn.id())).keys()
  firsts = ids.group_by(id => family(device(id))).map((_, members) => members[0])
  others = ids.filter(id => not firsts.has(id))
  expect sorted_ids(firsts.reversed() + others.reversed()) == sorted_ids(ids)
}
