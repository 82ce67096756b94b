// Changes a study's titles, names and memos all at once. turn_edits.stet changes what was said.
import ./codebook { Code, CodeId, Memo }
import ./interview { Interview, InterviewId, Role }
import ./names { Interviews, Person, Roles, person }
import ./passage { Passage }
import ./study { Study }
import ./transcript { Turn }

// Every text that a study holds, but for its turns. A participant is one field, however many
// interviews they're in.
pub type Field =
  | study_title
  | participant(Text)
  | title(InterviewId)
  | label(InterviewId, Text)
  | passage_memo(Passage)
  | code_name(CodeId)
  | code_memo(CodeId, Int)
  | memo_origin(CodeId, Int)

pub type Texts = Map<Field, Text>

pub fn texts_of(within: Study) -> Texts {
  var found = participants_of(within.interviews)
  found[:study_title] = within.title
  for id, interview in within.interviews {
    found[:title(id)] = interview.title
    for field, label in labels_of(id, interview) { found[field] = label }
  }

  for id, code in within.codebook.codes {
    found[:code_name(id)] = code.name
    for index, memo in code.memos {
      found[:code_memo(id, index)] = memo.text
      if memo.origin is some(origin) { found[:memo_origin(id, index)] = origin }
    }
  }

  for passage in within.codings.keys().sorted_by(it => it.order()) {
    found[:passage_memo(passage)] = within.codings[passage].memo
  }

  found
}

// Even one whose turns have all been given away is still named in a backup.
spec fn is_participant(interviews: Interviews, name: Text) -> Bool {
  any _, interview in interviews { names.has_name(interview.roles, name) }
}

spec fn is_listed(role: Role, texts: Texts) -> Bool {
  if role is :participant(name) { texts.get(:participant(name)) == name } else { true }
}

fn participants_of(interviews: Interviews) -> Texts {
  claim every name: Text {
    if is_participant(interviews, name) { result.get(:participant(name)) == name }
  }

  var found = Texts()
  for _, interview in interviews {
    invariant every id, it in interviews {
      _rest.has(id) or every _, role in it.roles { is_listed(role, found) }
    }

    spec earlier = found
    for _, role in interview.roles {
      invariant every it: Role {
        if is_listed(it, earlier) { is_listed(it, found) }
      }

      invariant every label, it in interview.roles { _rest.has(label) or is_listed(it, found) }

      if role is :participant(name) { found[:participant(name)] = name }
    }
  }

  found
}

// In a backup that was edited by hand, a turn's speaker may have no role.
spec fn is_label(interview: Interview, label: Text) -> Bool {
  interview.roles.has(label) or any turn in interview.turns { turn.speaker == label }
}

fn labels_of(id: InterviewId, interview: Interview) -> Texts {
  claim every label: Text {
    if is_label(interview, label) { result.get(:label(id, label)) == label }
  }

  var found = Texts()
  for label, _ in interview.roles { found[:label(id, label)] = label }
  for turn in interview.turns { found[:label(id, turn.speaker)] = turn.speaker }
  found
}

// The new text of each field that changes.
pub data FieldEdits { texts: Texts = Map() }

pub fn FieldEdits.text(self, field: Field, was: Str) -> Text { @texts.get(field) else was }

// Two fields of one kind, which now read `first` and `second`, would have the same name.
pub data NameClash { key field: Field, first: Text, second: Text }

pub spec fn FieldEdits.keeps_people_apart(self, interviews: Interviews) -> Bool {
  every a: Text {
    every b: Text {
      if a != b and is_participant(interviews, a) and is_participant(interviews, b) {
        person(@name(a)) != person(@name(b))
      }
    }
  }
}

spec fn FieldEdits.keeps_labels_apart(self, id: InterviewId, interview: Interview) -> Bool {
  every a: Text {
    every b: Text {
      if a != b and is_label(interview, a) and is_label(interview, b) {
        @label(id, a) != @label(id, b)
      }
    }
  }
}

pub fn FieldEdits.clashes(self, within: Study) -> List<NameClash> {
  claim if result.is_empty() { @keeps_people_apart(within.interviews) }
  claim if result.is_empty() {
    every id, interview in within.interviews { @keeps_labels_apart(id, interview) }
  }

  var found = @clashes_among(participants_of(within.interviews))
  for id, interview in within.interviews { found.append(@clashes_among(labels_of(id, interview))) }
  codes = Map.of_pairs(within.codebook.codes.map((id, code) => (Field.code_name(id), code.name)))
  found + @clashes_among(codes)
}

// Two that are alike already don't clash unless one of them changes.
fn FieldEdits.clashes_among(self, named: Texts) -> List<NameClash> {
  claim if result.is_empty() {
    every a, first in named {
      every b, second in named {
        if a != b and @texts.has(a) { person(@text(a, first)) != person(@text(b, second)) }
      }
    }
  }

  var found = List<NameClash>(), holders = Map<Person, Field>()
  for field, was in named {
    invariant every it, text in named {
      if found.is_empty() and not _rest.has(it) {
        holders.get(person(@text(it, text))) is some(first)
          and (first == it or not (@texts.has(first) or @texts.has(it)))
      }
    }

    holder = holders.get_or_insert(person(@text(field, was)), field)
    if holder != field and (@texts.has(holder) or @texts.has(field)) {
      found.push(NameClash { field, first: named[holder], second: was })
    }
  }

  found
}

fn FieldEdits.label(self, id: InterviewId, was: Str) -> Text { @text(:label(id, was), was) }

fn FieldEdits.name(self, was: Str) -> Text { @text(:participant(was), was) }

fn FieldEdits.role(self, was: Role) -> Role {
  // Nobody becomes a participant, or stops being one.
  claim was is :participant(_) or result == was
  claim if was is :participant(name) { result == :participant(@name(name)) }

  if was is :participant(name) { :participant(@name(name)) } else { was }
}

// Each turn's speaker has the same role, under any new name.
pub spec fn FieldEdits.keeps_who_spoke(self, was: Interview, now: Interview) -> Bool {
  now.turns.size == was.turns.size and every turn, said in was.turns {
    now.roles.get(now.turns[turn].speaker) == was.roles.get(said.speaker).map(it => @role(it))
  }
}

pub fn FieldEdits.interview(self, id: InterviewId, was: Interview) -> Interview {
  proved require @keeps_labels_apart(id, was)
  claim @keeps_who_spoke(was, result)
  claim every turn, said in was.turns { result.turns[turn].text == said.text }
  claim every _, now in result.roles {
    any _, role in was.roles { now == @role(role) }
  }

  var roles = Roles()
  for label, role in was.roles {
    invariant every it: Text {
      if is_label(was, it) {
        if was.roles.get(it) is some(had) and not _rest.has(it) {
          roles.get(@label(id, it)) == @role(had)
        } else {
          not roles.has(@label(id, it))
        }
      }
    }

    roles[@label(id, label)] = @role(role)
  }

  Interview {
    title: @text(:title(id), was.title),
    turns: was.turns.map(turn => Turn { ..turn, speaker: @label(id, turn.speaker) }),
    roles,
  }
}

// The code has the same parent and the same memos, but for the text of those that change.
pub spec fn FieldEdits.keeps_code(self, id: CodeId, was: Code, now: Code) -> Bool {
  now.parent == was.parent and now.memos.size == was.memos.size and every index, memo in was.memos {
    now.memos[index].text == @text(:code_memo(id, index), memo.text)
  }
}

pub fn FieldEdits.code(self, id: CodeId, was: Code) -> Code {
  claim @keeps_code(id, was, result)

  var memos = List<Memo>()
  for index, memo in was.memos {
    memos.push(Memo {
      text: @text(:code_memo(id, index), memo.text),
      origin: memo.origin.map(origin => @text(:memo_origin(id, index), origin)),
    })
  }

  Code { ..was, name: @text(:code_name(id), was.name), memos }
}
