// Telling whether two posts say the same thing.
import sha256
import unicode

// Texts have the same one if they differ only in case and white space. It's a hash, since it goes
// in an index, whose keys aren't private.
pub type Fingerprint = [u8; 32]

pub fn fingerprint(text: Str) -> Fingerprint {
  sha256.sha256(with_plain_i(unicode.name_key(unicode.words(text).join(""))))
}

const dot_above = '\u{307}'

// Turkish pairs I with ı, and İ with i, so all four count as one letter. In a key, İ is an i with a
// dot above, which another accent may come before.
fn with_plain_i(key: Str) -> Text {
  var plain = "", is_on_i = false
  for c in unicode.nfd(key.replace("ı", "i")).chars {
    if unicode.mark_category(c) is none { is_on_i = c == 'i' }
    if not (is_on_i and c == dot_above) { plain.push_char(c) }
  }

  plain
}
