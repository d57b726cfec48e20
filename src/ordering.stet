// The order of a sorted list. It depends on the order of the sources only where matching does.
import ./devices { Device }
import ./entries { Entry }

// The entries of one family differ only in their revisions. A device whose own revision isn't
// listed receives the first of them, which is the family's fallback.
type Family = (Text, u16)

fn family(device: Device) -> Family { (device.model, device.checksum) }

// Returns the revision of each family's fallback.
fn fallbacks(entries: [Entry]) -> Map<Family, u16> {
  var revisions = Map<Family, u16>()
  for entry in entries {
    _ = revisions.get_or_insert(family(entry.device), entry.device.revision)
  }

  revisions
}

// Ranks are compared a field at a time, and the lower comes first.
data Rank {
  lacks_vendor: Bool = false,
  vendor: u16 = 0,
  product: u16 = 0,
  // The model, which starts with the bus, or the whole identifier if there's no vendor.
  text: Text,
  checksum: u16 = 0,
  follows_fallback: Bool = false,
  revision: u16 = 0,
}

Rank is Ordered

fn rank(device: Device, is_fallback: Bool) -> Rank {
  (some(vendor), some(product)) = (device.vendor, device.product)
    else return Rank { lacks_vendor: true, text: device.id }
  Rank {
    vendor,
    product,
    text: device.model,
    checksum: device.checksum,
    follows_fallback: not is_fallback,
    revision: device.revision,
  }
}

pub fn sorted(take entries: List<Entry>) -> List<Entry> {
  revisions = fallbacks(entries)
  entries.sort_by(entry => {
    rank(entry.device, revisions.get(family(entry.device)) == entry.device.revision)
  })

  entries
}
