// Says when two subjects' ids are alike, which means that one is probably the other retyped.

import unicode

// Drops the white space at both ends of an id, and takes A to Z as a to z.
pub fn folded(id: Str) -> Text {
  // White space is whatever makes a subject blank, which is more than `unicode.trim` drops.
  unicode.trim_where(id, c => "{c}".is_blank()).lower_ascii()
}

pub spec fn are_alike(one: Str, other: Str) -> Bool { folded(one) == folded(other) }
