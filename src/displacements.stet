// A device has one entry, so a line for some conditions can displace the line for others.
import ./devices { Device }
import ./entries { Entry }
import ./ledger { Ledger }
import ./sources { Place }

// The line at `place` has a condition, and replaced an entry that had other conditions or none.
pub data Displacement { device: Device, place: Place, earlier: Place }

// `whole` is the entry that the line at `place` is about to put in the ledger.
pub fn caused_by(whole: Entry, place: Place, ledger: Ledger) -> Displacement? {
  earlier = try ledger.entry(whole.device)
  conditions = whole.conditions()
  if conditions.is_empty() or conditions == earlier.conditions() { return none }
  Displacement { device: whole.device, place, earlier: ledger.history(whole.device).last_change() }
}

// A maker settles a displacement by removing the device, or by leaving it with no condition.
pub fn Displacement.is_settled(self, ledger: Ledger) -> Bool {
  entry = ledger.entry(@device) else return true
  entry.conditions().is_empty()
}
