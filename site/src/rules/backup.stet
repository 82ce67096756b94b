// A whole study as a file.
import json
import ./study { Study }

pub fn write(whole: Study) -> Text { json.encode(whole) }

pub fn read(text: Str) -> Study? { Study.from_json(text) }
