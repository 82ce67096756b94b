// A whole study as a file.
import json
import ./study { Study }

pub fn write(whole: Study) -> Text { json.encode(whole) }

// Decoding tests the claims on Study and Codebook, and refuses a file that breaks one.
pub fn read(text: Str) -> Study? { json.try_decode<Study>(text) }
