// A whole study as text, which is the same in a backup and in the browser's storage.
import json { Json }
import ./codebook { Codebook }
import ./coding { Codings }
import ./names { Interviews }
import ./study { Study }

pub fn write(whole: Study) -> Text { json.encode(whole) }

// Decoding tests a type's claims, and refuses text that breaks one. Only spellings are mended.
pub fn read(text: Str) -> Study? {
  json.try_decode<Study>(text) else (try json.try_decode<LooseStudy>(text)).mended()
}

// A study that may spell one person's name in several ways, as earlier versions of the page could.
type LooseStudy {
  title: Text,
  interviews: Interviews,
  codebook: Codebook,
  codings: Codings,
  next_interview: Int,
}
  claim every id, _ in @interviews { Int(id) < @next_interview }
  claim every passage, _ in @codings { @interviews.has(passage.interview) }
  claim every _, coding in @codings {
    every code in coding.codes { @codebook.codes.has(code) }
  }

LooseStudy is Json

fn LooseStudy.mended(self) -> Study {
  claim identical(result.codebook, @codebook) and identical(result.codings, @codings)
  claim every id, was in @interviews {
    result.interviews.get(id) is some(now)
      and now.turns == was.turns
      and names.are_same_roles(now.roles, was.roles)
  }

  interviews = names.with_first_spellings(@interviews)
  Study.from_parts(@title, interviews, @codebook, @codings, @next_interview)
}
