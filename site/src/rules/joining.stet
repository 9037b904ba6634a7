// Lemmas for the claims that a description or a script leaves nothing out.

pub proof fn joining_keeps_each_part(parts: [Text], separator: Str) {
  claim every part in parts { parts.join(separator).contains(part) }

  if parts.size > 1 { joining_keeps_each_part(parts[..parts.size - 1], separator) }
}

pub proof fn a_part_of_a_part_is_kept(whole: [u8], part: [u8], phrase: [u8]) {
  require whole.contains(part) and part.contains(phrase)
  claim whole.contains(phrase)
}

pub proof fn surrounding_keeps(before: [u8], part: [u8], after: [u8]) {
  claim (before + part + after).contains(part)
}
