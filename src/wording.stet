// Telling whether two posts say the same thing.
import sha256
import unicode

// Texts have the same one if they differ only in case and white space. It's a hash, since it goes
// in an index, whose keys aren't private.
pub type Fingerprint = [u8; 32]

pub fn fingerprint(text: Str) -> Fingerprint {
  sha256.sha256(unicode.name_key(unicode.words(text).join("")))
}
