// An item's name in share codes, such as HOOD. It's never changed or reused.
pub type Tag = Text
  where it.size == 4 and it.bytes.all(c => c is 'A'..='Z'), "must be four capitals"

pub const body_tag: Tag = "BODY"

// An artist's tag starts with this, and no built-in one does, so the two can never clash.
pub const artists_initial = "X"

pub fn is_artists_tag(tag: Tag) -> Bool { tag.starts_with(artists_initial) }
