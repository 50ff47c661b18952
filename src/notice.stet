// A mail about a post or a client, as it's saved until it has gone.
import json { Json }

// The mail links to the screen at /SECTION/ID. If it says that silence will clear a post,
// `silent_version` is the version that it's about.
pub data Notice { subject: Text, text: Text, section: Text, id: Text, silent_version: Int? = none }

pub Notice is Json { is_saved = true }
