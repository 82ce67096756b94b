// Changes a study's titles, names and memos all at once.
import ./codebook { Code, CodeId, Memo }
import ./interview { Interview, InterviewId, Role }
import ./names { Interviews, Person, Roles, person }
import ./passage { Passage }
import ./study { Study }
import ./transcript { Turn }

// Every text that a study holds, but for its turns. A participant is one field, however many
// interviews they're in.
pub type Field =
  | study_title
  | participant(Text)
  | title(InterviewId)
  | label(InterviewId, Text)
  | passage_memo(Passage)
  | code_name(CodeId)
  | code_memo(CodeId, Int)
  | memo_origin(CodeId, Int)

pub type Texts = Map<Field, Text>

pub fn texts_of(within: Study) -> Texts {
  var found = participants_of(within.interviews)
  found[:study_title] = within.title
  for id, interview in within.interviews {
    found[:title(id)] = interview.title
    for field, label in labels_of(id, interview) { found[field] = label }
  }

  for id, code in within.codebook.codes {
    found[:code_name(id)] = code.name
    for index, memo in code.memos {
      found[:code_memo(id, index)] = memo.text
      if memo.origin is some(origin) { found[:memo_origin(id, index)] = origin }
    }
  }

  for passage in within.codings.keys().sorted_by(it => it.order()) {
    found[:passage_memo(passage)] = within.codings[passage].memo
  }

  found
}

// Even one whose turns have all been given away is still named in a backup.
fn participants_of(interviews: Interviews) -> Texts {
  var found = Texts()
  for _, interview in interviews {
    for _, role in interview.roles {
      if role is :participant(name) { found[:participant(name)] = name }
    }
  }

  found
}

// In a backup that was edited by hand, a turn's speaker may have no role.
fn labels_of(id: InterviewId, interview: Interview) -> Texts {
  var found = Texts()
  for label, _ in interview.roles { found[:label(id, label)] = label }
  for turn in interview.turns { found[:label(id, turn.speaker)] = turn.speaker }
  found
}

// The new text of each field that changes.
pub data Rewording { texts: Texts = Map() }

pub fn Rewording.text(self, field: Field, was: Str) -> Text { @texts.get(field) else was }

// Two fields of one kind, which now read `first` and `second`, would have the same name.
pub data Clash { key field: Field, first: Text, second: Text }

pub fn Rewording.clashes(self, within: Study) -> List<Clash> {
  var found = @clashes_among(participants_of(within.interviews))
  for id, interview in within.interviews { found.append(@clashes_among(labels_of(id, interview))) }
  codes = Map.of_pairs(within.codebook.codes.map((id, code) => (Field.code_name(id), code.name)))
  found + @clashes_among(codes)
}

// Two that are alike already don't clash unless one of them changes.
fn Rewording.clashes_among(self, named: Texts) -> List<Clash> {
  var found = List<Clash>(), holders = Map<Person, Field>()
  for field, was in named {
    holder = holders.get_or_insert(person(@text(field, was)), field)
    if holder != field and (@texts.has(holder) or @texts.has(field)) {
      found.push(Clash { field, first: named[holder], second: was })
    }
  }

  found
}

fn Rewording.label(self, id: InterviewId, was: Str) -> Text { @text(:label(id, was), was) }

fn Rewording.role(self, was: Role) -> Role {
  if was is :participant(name) { :participant(@text(:participant(name), name)) } else { was }
}

pub fn Rewording.interview(self, id: InterviewId, was: Interview) -> Interview {
  var roles = Roles()
  for label, role in was.roles { roles[@label(id, label)] = @role(role) }
  Interview {
    title: @text(:title(id), was.title),
    turns: was.turns.map(turn => Turn { ..turn, speaker: @label(id, turn.speaker) }),
    roles,
  }
}

pub fn Rewording.code(self, id: CodeId, was: Code) -> Code {
  var memos = List<Memo>()
  for index, memo in was.memos {
    memos.push(Memo {
      text: @text(:code_memo(id, index), memo.text),
      origin: memo.origin.map(origin => @text(:memo_origin(id, index), origin)),
    })
  }

  Code { ..was, name: @text(:code_name(id), was.name), memos }
}
