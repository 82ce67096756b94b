// Says what each speaker of a transcript counts as.
import ../rules/interview { Interview, InterviewId, Role, guess_name }
import ../state/desk

table Kind    | label: Str {
  interviewer | "Interviewer"
  participant | "Participant"
  left_out    | "Not counted"
}

table kind_of(role: Role) -> Kind {
  :interviewer    => :interviewer
  :participant(_) => :participant
  :left_out       => :left_out
}

pub data RoleChange { speaker: Text, role: Role }

// `id` is none for an interview that hasn't been added yet.
pub view RolesField(id: InterviewId?, draft: Interview, on.change: RoleChange) {
  <fieldset>
    <legend>"Who is who? Only participants’ words are counted and quoted."</legend>
    <ul class="speakers">
      for speaker, role in draft.roles {
        <li>
          <Sample draft={draft} speaker={speaker}/>
          <select
            aria-label="Role of {speaker}"
            value={kind_of(role)}
            on.change={on.change(RoleChange { speaker, role: role_for(value, speaker, draft) })}
          >
            for kind in Kind.all { <option value={kind.name}>{kind.label}</option> }
          </select>
          if role is :participant(name) {
            <input
              aria-label="Name of {speaker}"
              placeholder="Name or pseudonym"
              value={name}
              on.input={on.change(RoleChange { speaker, role: :participant(value) })}
            />
            if desk.current.known_spelling(name, id) is some(known) {
              <small class="warning same-person">
                "Counted as the same person as the {known} you already have. If they aren’t, change the name."
              </small>
            }
          }
        </li>
      }
    </ul>
  </fieldset>
}

fn role_for(kind: Kind, speaker: Str, draft: Interview) -> Role {
  match kind {
    :interviewer => :interviewer
    :participant => :participant(guess_name(speaker, draft.title, draft.participants().is_empty()))
    :left_out => :left_out
  }
}

view Sample(draft: Interview, speaker: Str) {
  said = draft.turns.filter(turn => turn.speaker == speaker)

  <div class="sample">
    <span><strong>{speaker}</strong>" · {said.size.with_noun("turn", "turns")}"</span>
    if said.first() is some(first) { <small>{first.text.first_bytes(200)}</small> }
  </div>
}
