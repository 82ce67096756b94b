// A participant is known by name, so a new name in just one place would make them two people.
import ./interview { InterviewId }
import ./names { Rename, Roles }
import ./study { Study }

// What the researcher has said about the new names so far.
pub data Answers { everywhere: List<Rename> = [], only_here: List<Rename> = [] }

// The next new name to ask about, before these roles are saved.
pub fn next_question(within: Study, id: InterviewId, roles: Roles, answers: Answers) -> Rename? {
  _ = (within, id, roles, answers)
  none
}

pub fn save(edit within: Study, id: InterviewId, title: Str, roles: Roles, answers: Answers) {
  _ = answers
  within.describe_interview(id, title, roles)
}
