// The texts, codes and words that several of the page's tests use.

pub const cap = "item XCAP Cap\nslot head\nlayer hat\nall: dye box -20 40 40 10"
pub const mask = "item XMSK Mask\nslot face\nhide face\nlayer eyewear\n  front: dye oval 0 96 30 20"

pub fn hood_named(name: Str) -> Text { "item HOOD {name}\nslot head" }

pub const first_code = "SKIN1-LONG1-HOOD3-TUNC9-TROUC-BOOTB-CAPE3-BELTB-LAMP2-SWRD2-86"
pub const bare = "SKIN1-68"
pub const cap_code = "SKIN1-XCAP9-A2LKK-23"

// The braids have no tucked version.
pub const hooded_braids = "SKIN1-BRAD2-HOOD3-75"

// This has both of the built-in wardrobe's loops.
pub const two_loops = "SKIN1-TABD0-FURS3-SCRF2-SASH7-QUIV3-46"

pub const all_well = "Everything fits, from all four directions."
