// The order of a sorted list. It depends on the order of the sources only where matching does.
import ./devices { Device }
import ./entries { Entry }
import ./matching { Match }

// The entries of one family differ only in their revisions. A device whose own revision isn't
// listed receives the first of them, which is the family's fallback.
type Family = (Text, u16)

fn family(device: Device) -> Family { (device.model, device.checksum) }

spec fn first_revision(entries: [Entry], wanted: Family) -> u16? {
  entries.first_where(entry => family(entry.device) == wanted)?.device.revision
}

// Returns the revision of each family's fallback.
fn fallbacks(entries: [Entry]) -> Map<Family, u16> {
  claim every wanted: Family { result.get(wanted) == first_revision(entries, wanted) }

  var revisions = Map<Family, u16>()
  for entry in entries {
    _ = revisions.get_or_insert(family(entry.device), entry.device.revision)
  }

  revisions
}

// Ranks are compared a field at a time, and the lower comes first.
data Rank {
  lacks_vendor: Bool = false,
  vendor: u16 = 0,
  product: u16 = 0,
  // The model, which starts with the bus, or the whole identifier if there's no vendor.
  text: Text,
  checksum: u16 = 0,
  follows_fallback: Bool = false,
  revision: u16 = 0,
}

Rank is Ordered

fn rank(device: Device, is_fallback: Bool) -> Rank {
  (some(vendor), some(product)) = (device.vendor, device.product)
    else return Rank { lacks_vendor: true, text: device.id }
  Rank {
    vendor,
    product,
    text: device.model,
    checksum: device.checksum,
    follows_fallback: not is_fallback,
    revision: device.revision,
  }
}

spec fn may_precede(a: Device, b: Device) -> Bool {
  match (a.vendor, b.vendor) {
    (some(x), some(y)) => (x, a.product else 0) <= (y, b.product else 0)
    (some(_), none) => true
    (none, some(_)) => false
    (none, none) => a.id <= b.id
  }
}

spec fn rank_in(entries: [Entry], device: Device) -> Rank {
  rank(device, first_revision(entries, family(device)) == device.revision)
}

spec fn is_ranked(after: [Entry], before: [Entry]) -> Bool {
  every j in 0..after.size {
    every i in 0..j {
      rank_in(before, after[i].device) <= rank_in(before, after[j].device)
    }
  }
}

pub fn sorted(take entries: List<Entry>) -> List<Entry> {
  claim is_permutation(result, old entries)
  claim is_ranked(result, old entries)
  claim every j in 0..result.size {
    every i in 0..j { may_precede(result[i].device, result[j].device) }
  }

  revisions = fallbacks(entries)
  entries.sort_by(entry => {
    rank(entry.device, revisions.get(family(entry.device)) == entry.device.revision)
  })

  entries
}

// `Catalog.entries` is proved to be like this.
spec fn has_each_device_once(entries: [Entry]) -> Bool {
  every j in 0..entries.size {
    every i in 0..j { entries[i].device != entries[j].device }
  }
}

spec fn have_the_same_fallbacks(a: [Entry], b: [Entry]) -> Bool {
  every wanted: Family { first_revision(a, wanted) == first_revision(b, wanted) }
}

proof fn keeps_the_fallback(after: [Entry], before: [Entry], wanted: Family) {
  require is_permutation(after, before), is_ranked(after, before)

  claim first_revision(after, wanted) == first_revision(before, wanted)

  if before.find_where(entry => family(entry.device) == wanted) is some(at) {
    fallback = before[at]
    if after.find_where(entry => family(entry.device) == wanted) is some(i) {
      devices.model_keeps_the_numbers(after[i].device, fallback.device)
      prove rank_in(before, after[i].device) <= rank_in(before, fallback.device)
    }
  }
}

proof fn ranks_differ(a: Device, b: Device, a_is_fallback: Bool, b_is_fallback: Bool) {
  require a != b

  claim rank(a, a_is_fallback) != rank(b, b_is_fallback)

  if a.model == b.model and a.checksum == b.checksum and a.revision == b.revision {
    devices.split_loses_nothing(a, b)
  }
}

// So a diff shows a reshuffle only if it has changed a fallback.
pub proof fn a_reshuffle_changes_nothing(a: List<Entry>, b: List<Entry>) {
  require is_permutation(a, b), has_each_device_once(b), have_the_same_fallbacks(a, b)

  claim identical(sorted(a), sorted(b))

  x = sorted(a)
  y = sorted(b)
  prove is_ranked(x, b)
  prove every i in 1..y.size { rank_in(b, y[i - 1].device) < rank_in(b, y[i].device) } by {
    ranks_differ(
      y[i - 1].device,
      y[i].device,
      first_revision(b, family(y[i - 1].device)) == y[i - 1].device.revision,
      first_revision(b, family(y[i].device)) == y[i].device.revision,
    )
  }

  permutation_sorted(x, y, (p, q) => rank_in(b, p.device) < rank_in(b, q.device))
}

pub proof fn sorting_again_changes_nothing(entries: List<Entry>) {
  require has_each_device_once(entries)

  claim identical(sorted(sorted(entries)), sorted(entries))

  once = sorted(entries)
  prove every wanted: Family {
    first_revision(once, wanted) == first_revision(entries, wanted)
  } by {
    keeps_the_fallback(once, entries, wanted)
  }

  a_reshuffle_changes_nothing(once, entries)
}

proof fn another_revision_is_the_fallback(entries: [Entry], device: Device, chosen: Match) {
  require identical(matching.choose(entries, device), chosen)

  claim chosen.entry.device.revision == device.revision
    or first_revision(entries, family(chosen.entry.device)) == chosen.entry.device.revision
}

pub proof fn sorting_changes_no_match(entries: List<Entry>, device: Device) {
  require has_each_device_once(entries)

  claim identical(matching.choose(sorted(entries), device), matching.choose(entries, device))

  once = sorted(entries)
  if matching.choose(once, device) is some(a) and matching.choose(entries, device) is some(b) {
    // Both are as close as any entry is, so only their revisions could differ.
    prove family(a.entry.device) == family(b.entry.device)
    another_revision_is_the_fallback(once, device, a)
    another_revision_is_the_fallback(entries, device, b)
    keeps_the_fallback(once, entries, family(a.entry.device))
    devices.split_loses_nothing(a.entry.device, b.entry.device)
  }
}
