// The most photographs that one review may have.
pub const max_photos = 4
