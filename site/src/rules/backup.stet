// A whole study as a file.
import json
import ./study { Study }

pub fn write(whole: Study) -> Text { json.encode(whole) }

// Decoding tests the claims on Study. A loop of parents breaks none of those, but would hide its
// codes from the tree.
pub fn read(text: Str) -> Study? {
  found = try json.try_decode<Study>(text)
  if found.codebook.outline().size == found.codebook.codes.size { found } else { none }
}
