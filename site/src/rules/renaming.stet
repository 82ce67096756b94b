// A participant is known by name, so a new name in just one place would make them two people.
import ./interview { InterviewId }
import ./names { Rename, Roles }
import ./study { Study }
import ./typed_name

// What the researcher has decided about the new names so far.
pub data Decisions { everywhere: List<Rename> = [], only_here: List<Rename> = [] }

// The next new name to ask about, before these roles are saved.
pub fn next_question(
  within: Study,
  id: InterviewId,
  roles: Roles,
  decisions: Decisions,
) -> Rename? {
  saved = (try within.interviews.get(id)).roles
  kept = unchanged(saved, roles)
  for speaker, was in saved {
    (:participant(from), some(:participant(to))) = (was, roles.get(speaker)) else continue
    rename = Rename { from, to: typed_name.tidy(to) }
    is_elsewhere = within.known_spelling(from, id) is not none or names.includes(kept, from)
    is_decided = decisions.only_here.has(rename) or decisions.everywhere.any(it => it.from == from)
    if not kept.has(speaker) and is_elsewhere and not is_decided { return rename }
  }

  none
}

// A label that the researcher has changed keeps what she typed, so two people can swap names.
pub fn save(edit within: Study, id: InterviewId, title: Str, roles: Roles, decisions: Decisions) {
  var chosen = copy roles
  for speaker, role in unchanged(within.interviews[id].roles, roles) {
    chosen[speaker] = names.renamed(role, decisions.everywhere)
  }

  within.rename_participants(decisions.everywhere)
  within.describe_interview(id, title, chosen)
}

// The participants who keep their names. Another spelling isn't a new name.
fn unchanged(saved: Roles, roles: Roles) -> Roles {
  roles.filter((speaker, role) => {
    (some(:participant(was)), :participant(now)) = (saved.get(speaker), role) else return false
    names.person(was) == names.person(now)
  })
}
