// Participants are counted by name, so a study keeps to one spelling of each.
import ./interview { Interview, InterviewId, Role }
import ./typed_name { tidy }

pub type Interviews = Map<InterviewId, Interview>
pub type Roles = Map<Text, Role>

pub data Rename { from: Text, to: Text }

// It's never none. Being optional spares each proof from showing that the key fits in memory.
pub type Person = Text?

pub fn person(name: Str) -> Person {
  claim never panics
  claim terminates

  typed_name.key(name)
}

pub spec fn are_spelled_one_way(interviews: Interviews) -> Bool {
  every _, first in interviews {
    every _, second in interviews { agree(first.roles, second.roles) }
  }
}

spec fn agree(first: Roles, second: Roles) -> Bool {
  every _, a in first {
    every _, b in second { a == b or not is_same_role(a, b) }
  }
}

// Whether they're the same but for spelling.
spec fn is_same_role(first: Role, second: Role) -> Bool {
  if first is :participant(a) and second is :participant(b) {
    person(a) == person(b)
  } else {
    first == second
  }
}

// How a person's name is first spelled.
pub fn spelling(interviews: Interviews, wanted: Person, apart_from: InterviewId?) -> Text? {
  claim if result is some(name) {
    person(name) == wanted
      and any id, interview in interviews { id != apart_from and has_name(interview.roles, name) }
  } else {
    every id, interview in interviews {
      id == apart_from or not has_person(interview.roles, wanted)
    }
  }

  for id, interview in interviews {
    if id != apart_from and spelling_in(interview.roles, wanted) is some(name) { return name }
  }

  none
}

fn spelling_in(roles: Roles, wanted: Person) -> Text? {
  claim if result is some(name) {
    person(name) == wanted and has_name(roles, name)
  } else {
    not has_person(roles, wanted)
  }

  for _, role in roles {
    if role is :participant(name) and person(name) == wanted { return name }
  }

  none
}

pub fn includes(roles: Roles, name: Str) -> Bool { spelling_in(roles, person(name)) is not none }

pub spec fn has_name(roles: Roles, name: Text) -> Bool {
  any _, role in roles { role == :participant(name) }
}

spec fn has_person(roles: Roles, wanted: Person) -> Bool {
  any _, role in roles { role is :participant(name) and person(name) == wanted }
}

// They have the same speakers, in roles that are the same but for spelling.
pub spec fn are_same_roles(first: Roles, second: Roles) -> Bool {
  (every speaker, _ in first { second.has(speaker) })
    and every speaker, role in second { first.get(speaker) is some(it) and is_same_role(it, role) }
}

pub fn tidied(take roles: Roles) -> Roles {
  claim every speaker: Text {
    if (old roles).get(speaker) is some(:participant(name)) {
      result.get(speaker) == :participant(tidy(name))
    } else {
      result.get(speaker) == (old roles).get(speaker)
    }
  }

  for _, edit role in roles {
    if role is :participant(name) { role = :participant(tidy(name)) }
  }

  roles
}

// The roles to save for the interview `id`. A name is spelled as it is in another interview, or
// else as it first is in this one.
pub fn with_known_spellings(chosen: Roles, interviews: Interviews, id: InterviewId) -> Roles {
  proved require are_spelled_one_way(interviews)
  claim are_same_roles(result, chosen) and agree(result, result)
  claim every other, interview in interviews { other == id or agree(result, interview.roles) }

  respelled(chosen, interviews, id)
}

pub fn with_first_spellings(interviews: Interviews) -> Interviews {
  claim are_spelled_one_way(result)
  claim every id, _ in result { interviews.has(id) }
  claim every id, was in interviews {
    result.get(id) is some(now)
      and now.title == was.title
      and now.turns == was.turns
      and are_same_roles(now.roles, was.roles)
  }

  var mended = copy interviews
  for _, edit interview in mended {
    interview.roles = respelled(interview.roles, interviews, none)
  }

  mended
}

fn respelled(chosen: Roles, interviews: Interviews, apart_from: InterviewId?) -> Roles {
  claim are_same_roles(result, chosen)
  claim every speaker, role in chosen {
    result.get(speaker) == role_to_save(role, chosen, interviews, apart_from)
  }

  var roles = copy chosen
  for _, edit role in roles { role = role_to_save(role, chosen, interviews, apart_from) }
  roles
}

fn role_to_save(
  role: Role,
  among: Roles,
  interviews: Interviews,
  apart_from: InterviewId?,
) -> Role {
  :participant(name) = role else return role
  wanted = person(name)
  :participant(spelling(interviews, wanted, apart_from) else spelling_in(among, wanted) else name)
}

spec fn is_renamed(was: Role, now: Role, renames: [Rename]) -> Bool {
  (:participant(before), :participant(after)) = (was, now) else return was == now
  if any it in renames { person(it.from) == person(before) } {
    any it in renames {
      person(it.from) == person(before) and person(it.to) == person(after)
    }
  } else {
    person(after) == person(before)
  }
}

pub fn renamed(role: Role, renames: [Rename]) -> Role {
  claim is_renamed(role, result, renames)

  :participant(name) = role else return role
  for it in renames {
    if person(it.from) == person(name) { return :participant(it.to) }
  }

  role
}

// Only the participants' names differ.
pub spec fn are_renamed(before: Interviews, after: Interviews, renames: [Rename]) -> Bool {
  (every id, _ in after { before.has(id) }) and every id, was in before {
    after.get(id) is some(now)
      and now.title == was.title
      and now.turns == was.turns
      and has_new_names(was.roles, now.roles, renames)
  }
}

spec fn has_new_names(before: Roles, after: Roles, renames: [Rename]) -> Bool {
  (every speaker, _ in after { before.has(speaker) }) and every speaker, was in before {
    after.get(speaker) is some(now) and is_renamed(was, now, renames)
  }
}

// A new name that somebody already has keeps their spelling.
pub fn with_new_names(interviews: Interviews, renames: [Rename]) -> Interviews {
  claim are_renamed(interviews, result, renames) and are_spelled_one_way(result)

  var changed = copy interviews
  for _, edit interview in changed {
    interview.roles = renamed_roles(interview.roles, renames, interviews)
  }

  with_first_spellings(changed)
}

fn renamed_roles(roles: Roles, renames: [Rename], interviews: Interviews) -> Roles {
  claim has_new_names(roles, result, renames)

  var changed = copy roles
  for _, edit role in changed { role = renamed(role, renames) }
  respelled(changed, interviews, none)
}

type Label = (InterviewId, Text)

spec fn who(interviews: Interviews, label: Label) -> Text? {
  if interviews.get(label.0)?.roles.get(label.1) is some(:participant(name)) { name } else { none }
}

// The counts only ask which speakers are participants, and which of those are one person.
pub proof fn an_unused_name_neither_joins_nor_parts_people(
  before: Interviews,
  after: Interviews,
  rename: Rename,
  a: Label,
  b: Label,
) {
  require are_spelled_one_way(before) and are_spelled_one_way(after)
  require are_renamed(before, after, [rename])
  require every _, interview in before { not has_person(interview.roles, person(rename.to)) }
  claim (who(after, a) is none) == (who(before, a) is none)
  claim (who(after, a) == who(after, b)) == (who(before, a) == who(before, b))

  renames_label(before, after, rename, a)
  renames_label(before, after, rename, b)
}

proof fn renames_label(before: Interviews, after: Interviews, rename: Rename, label: Label) {
  require are_renamed(before, after, [rename])
  claim if who(before, label) is some(was) {
    who(after, label) is some(now)
      and person(now)
        == if person(was) == person(rename.from) { person(rename.to) } else { person(was) }
  } else {
    who(after, label) is none
  }
}
