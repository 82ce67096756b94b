// Where the researcher is. It's kept in the address, so that Back and a reload both work.
import router
import ../rules/codebook { CodeId }
import ../rules/interview { InterviewId }
import ./desk

pub table Screen | label: Str {
  transcripts    | "Transcripts"
  themes         | "Themes"
  overlaps       | "Overlaps"
  participants   | "Participants"
}

pub live screen = Screen.from_name(router.query("screen") else "") else :transcripts

// The first interview or code stands in for one that has gone.
pub live interview_id: InterviewId? =
  desk.current.interviews.keys().min_by(id => Int(id) != number("interview"))

pub live code_id: CodeId? = desk.codebook.outline().min_by(id => Int(id) != number("code"))

fn number(name: Str) -> Int { router.query(name)?.to_int() else 0 }

fn go(screen: Screen, interview_number: Int, code_number: Int) {
  if (screen, interview_number, code_number) == (@screen, number("interview"), number("code")) {
    return
  }

  router.push("?screen={screen.name}&interview={interview_number}&code={code_number}")
}

pub fn show(screen: Screen) { go(screen, number("interview"), number("code")) }

pub fn show_interview(id: InterviewId) { go(:transcripts, Int(id), number("code")) }

pub fn show_code(id: CodeId) { go(:themes, number("interview"), Int(id)) }
