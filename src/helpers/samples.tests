// Posts and pictures for tests to send.
import time
import ../../share/content { Content, Kind }

pub fn content_for(title: Str, kind: Kind = :tip, day: Str = "2027-03-10") -> Content {
  planned = time.Date.parse(day) else panic("not a date")
  Content { title, body: "All about {title}.", kind, channel: :instagram, day: planned }
}

// A is a wide JPEG, and B and C are different tall PNGs.
pub const file_a: [u8] = embed "../samples/wide.jpg"
pub const file_b: [u8] = embed "../samples/tall.png"
pub const file_c: [u8] = embed "../samples/other_tall.png"

// B, with enough after its end to make this size.
pub fn padded(size: Int, filler: u8 = 0) -> List<u8> {
  concat([file_b, List.filled(size - file_b.size, filler)])
}
