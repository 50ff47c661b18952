// A picture, as a post refers to it.

pub const max_bytes = 5_000_000
pub const max_pictures = 10

// The SHA-256 of a picture's bytes, in hex. So the same bytes are the same picture, whatever their
// file was called, and an id never comes to stand for other bytes.
pub type PictureId = Text where it.size == 64, "Wait for this picture to upload, or remove it."

// For people who can't see the picture. It's empty if there's none.
pub type Description = Text where it.char_count() <= 300, "Use up to 300 characters."

pub data Picture { id: PictureId, description: Description = "" }

pub type Pictures = List<Picture>
  where it.size <= max_pictures, "A post can have up to 10 pictures."

pub fn pictures_text(count: Int) -> Text { count.with_noun("picture", "pictures") }
