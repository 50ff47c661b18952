// A picture, as a post refers to it.

pub const max_bytes = 5_000_000

// The SHA-256 of a picture's bytes, in hex. So the same bytes are the same picture, whatever their
// file was called, and an id never comes to stand for other bytes.
pub type PictureId = Text
  where it.size == 64, "Wait for this picture to upload, or remove it."
