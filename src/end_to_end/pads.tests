// The identifiers of the pads that the end-to-end tests use.

// These are one model, and differ only in their revision or checksum.
pub const xbox = "030000005e0400008e02000014010000"
pub const older_xbox = "030000005e0400008e02000010010000"
pub const newer_xbox = "030000005e0400008e02000020010000"
pub const checked_xbox = "0300b9815e0400008e02000014010000"
pub const older_checked_xbox = "0300b9815e0400008e02000010010000"
pub const renamed_xbox = "030034125e0400008e02000014010000"

// So are these, whose revisions no list has.
pub const unlisted_xbox = "030000005e0400008e02000015010000"
pub const latest_xbox = "030000005e0400008e02000099090000"

// These have the same vendor (045e), but another bus or product.
pub const wireless_xbox = "050000005e0400008e02000014010000"
pub const older_wireless_xbox = "050000005e0400008e02000000010000"
pub const xbox_one = "030000005e040000ea02000001030000"
pub const xbox_series = "030000005e040000120b000005050000"

// These are in the order of their vendors.
pub const handheld = "19000000010000000100000001010000"      // 0001
pub const generic = "03000000790000000600000010010000"       // 0079
pub const retro = "03000000790000001100000010010000"         // 0079
pub const ps4 = "050000004c050000c405000000810000"           // 054c
pub const switch_pro = "030000007e0500000920000011810000"    // 057e
pub const wireless_pro = "050000007e0500000920000001800000"  // 057e
pub const twin = "03000000100800000100000000000000"          // 0810
pub const sn30 = "03000000c82d00000161000011010000"          // 2dc8

// These have no vendor. The first two are made from names, and one starts like vendor 057e's.
pub const moga = "050000004d6f6761203220484944ab00"
pub const lookalike = "050000007e0567612032204849440000"
pub const xbox_in_older_form = "5e048e02000000000000504944564944"
