// A study is all of a researcher's work. Only the methods here can change one.
import json { Json }
import unicode
import ./codebook { CodeId, Codebook, Color, Memo }
import ./coding { Coding, Codings }
import ./dividing
import ./field_edits { FieldEdits }
import ./interview { Interview, InterviewId, Role }
import ./merged_tree
import ./names { Interviews, Rename }
import ./passage { Passage, Point }
import ./turn_edits { Effects, TurnEdits }

pub type Study {
  pub title: Text,
  pub readonly interviews: Map<InterviewId, Interview>,
  pub readonly codebook: Codebook,
  pub readonly codings: Codings,
  next_interview: Int,
}
  claim every id, _ in @interviews { Int(id) < @next_interview }
  // No passage points at an interview or a code that has gone.
  claim every passage, _ in @codings { @interviews.has(passage.interview) }
  claim every _, coding in @codings {
    every code in coding.codes { @codebook.codes.has(code) }
  }
  // Nobody goes by two spellings, and so is counted twice.
  // allow(slow-guard): reading a study compares each two speakers, and it has only dozens.
  claim names.are_spelled_one_way(@interviews)

pub Study is Json

pub fn Study.new(title: Str) -> Study {
  Study { title, interviews: Map(), codebook: Codebook(), codings: Map(), next_interview: 1 }
}

// Puts together a study that was saved.
pub fn Study.from_parts(
  title: Str,
  take interviews: Interviews,
  take codebook: Codebook,
  take codings: Codings,
  next_interview: Int,
) -> Study {
  proved require every id, _ in interviews { Int(id) < next_interview }
  proved require every passage, _ in codings { interviews.has(passage.interview) }
  proved require every _, coding in codings {
    every code in coding.codes { codebook.codes.has(code) }
  }

  proved require names.are_spelled_one_way(interviews)

  Study { title, interviews, codebook, codings, next_interview }
}

pub fn Study.has_code(self, passage: Passage, code: CodeId) -> Bool {
  @codings.get(passage) is some(coding) and coding.codes.has(code)
}

spec fn Study.has_code_at(self, id: InterviewId, turn: Int, offset: Int, code: CodeId) -> Bool {
  any passage, coding in @codings {
    passage.interview == id and passage.covers(turn, offset) and coding.codes.has(code)
  }
}

spec fn Study.has_code_in(self, id: InterviewId, turn: Int, code: CodeId) -> Bool {
  any passage, coding in @codings {
    coding.codes.has(code)
      and passage.interview == id
      and passage.reaches(@interviews[id].turns, turn)
  }
}

// Each code has words in just the turns that it did.
pub spec fn Study.codes_the_same_turns(self, before: Study) -> Bool {
  every id: InterviewId {
    every turn: Int {
      every code: CodeId {
        @has_code_in(id, turn, code) == before.has_code_in(id, turn, code)
      }
    }
  }
}

// Whether the passage counts toward a theme, by that code or by one under it.
pub spec fn Study.falls_under(self, passage: Passage, theme: CodeId) -> Bool {
  any code: CodeId {
    @has_code(passage, code) and @codebook.is_within(code, theme)
  }
}

// The passages that have this very code, and not just one of its children, in reading order.
pub fn Study.passages_with(self, code: CodeId) -> List<Passage> {
  @codings.keys().filter(passage => @has_code(passage, code)).sorted_by(passage => passage.order())
}

pub fn Study.participants(self) -> List<Text> {
  // The table has one column for each participant who speaks.
  claim result.all_distinct(name => name)
  claim every name: Text {
    result.has(name) == any _, interview in @interviews { interview.has_words_of(name) }
  }

  var found = Set<Text>()
  for _, interview in @interviews { found.extend(interview.participants()) }
  found.into_list()
}

// How another interview spells this person's name, if they're in one.
pub fn Study.known_spelling(self, name: Str, apart_from: InterviewId?) -> Text? {
  names.spelling(@interviews, names.person(name), apart_from)
}

// Numbers aren't used twice, since a nameless participant is called after the title.
pub fn Study.next_title(self) -> Text { "Interview {@next_interview}" }

pub fn Study.add_interview(edit self, take interview: Interview) -> InterviewId {
  claim @interviews.get(result) is some(added)
    and added.turns == (old interview).turns
    and names.are_same_roles(added.roles, names.tidied((old interview).roles))
  claim every id, was in old @interviews { id != result and @interviews.get(id) == was }
  claim identical(@codings, old @codings) and identical(@codebook, old @codebook)

  id = InterviewId(@next_interview)
  interview.roles = names.with_known_spellings(names.tidied(interview.roles), @interviews, id)
  @interviews[id] = interview
  @next_interview += 1
  id
}

pub fn Study.describe_interview(edit self, id: InterviewId, title: Str, roles: Map<Text, Role>) {
  claim @interviews[id].turns == (old @interviews)[id].turns
    and names.are_same_roles(@interviews[id].roles, names.tidied(roles))
  claim every other, was in old @interviews { other == id or @interviews.get(other) == was }
  claim identical(@codings, old @codings) and identical(@codebook, old @codebook)

  known = names.with_known_spellings(names.tidied(roles), @interviews, id)
  @interviews[id].title = title
  @interviews[id].roles = known
}

pub fn Study.rename_participants(edit self, renames: [Rename]) {
  claim names.are_renamed(old @interviews, @interviews, renames)
  claim identical(@codings, old @codings) and identical(@codebook, old @codebook)

  @interviews = names.with_new_names(@interviews, renames)
}

// Corrects a turn that the transcript gave to the wrong speaker.
pub fn Study.set_speaker(edit self, id: InterviewId, turn: Int, speaker: Str) {
  // No words change, so every passage still covers the same ones.
  claim every index, was in (old @interviews)[id].turns {
    now = @interviews[id].turns[index]
    now.text == was.text and now.speaker == if index == turn { speaker } else { was.speaker }
  }

  claim identical(@codings, old @codings) and identical(@codebook, old @codebook)

  @interviews[id].turns[turn].speaker = speaker
}

// Corrects who said some words of one turn. A speaker who's new to the interview is an interviewer.
pub fn Study.give_words(edit self, words: Passage, speaker: Str) {
  spec had = old @interviews[words.interview]
  claim if old dividing.around(words, @interviews[words.interview].turns, @codings) is some(made) {
    made.has_divided(had.turns, @interviews[words.interview].turns, speaker)
      and made.has_moved(old @codings, @codings)
      and @interviews[words.interview].roles.get(speaker)
        == (had.roles.get(speaker) else :interviewer)
  } else {
    identical(self, old self)
  }

  claim every label, role in had.roles { @interviews[words.interview].roles.get(label) == role }
  claim every other, was in old @interviews {
    other == words.interview or @interviews.get(other) == was
  }

  claim identical(@codebook, old @codebook)

  id = words.interview
  division = dividing.around(words, @interviews[id].turns, @codings) else return
  @codings = division.moved_codings(@codings)
  @interviews[id].turns = division.divided(@interviews[id].turns, speaker)
  if not @interviews[id].roles.has(speaker) { @interviews[id].roles[speaker] = :interviewer }
}

pub fn Study.effects_of(self, changes: TurnEdits) -> Effects {
  changes.effects(@interviews, @codings)
}

// A turn or a passage would be left with no words.
pub data NoWords {}

// Changes the words of some turns.
pub fn Study.edit_turns(edit self, changes: TurnEdits) {
  claim if fails {
    identical(self, old self)
  } else {
    changes.keeps_the_rest(old @interviews, @interviews)
  }

  // No code or memo is lost.
  claim identical(@codebook, old @codebook)
  claim every passage, was in old @codings {
    any place, now in @codings { place.interview == passage.interview and now.holds(was) }
  }

  // Every word that's kept has just the codes that it had.
  claim if succeeds {
    every id: InterviewId {
      every was: Point {
        if changes.kept_at(@interviews, id, was) is some(at) {
          every code: CodeId {
            @has_code_at(id, was.turn, at, code)
              == (old self).has_code_at(id, was.turn, was.offset, code)
          }
        }
      }
    }
  }

  claim if changes.only_replaces()
      and (every passage, _ in old @codings { passage.runs_forward() }) {
    @codes_the_same_turns(old self)
  }

  if @effects_of(changes).is_refused() { fail NoWords {} }
  edited = changes.edited(@interviews)
  places = changes.places(@codings, edited)
  prove every passage, _ in @codings {
    if changes.only_replaces() and passage.runs_forward() {
      every turn: Int {
        places[passage].reaches(edited[passage.interview].turns, turn)
          == passage.reaches(@interviews[passage.interview].turns, turn)
      }
    }
  }

  @codings = turn_edits.gathered(@codings, places)
  @interviews = edited
}

// Changes titles, names and memos. It fails with the first clash, if there is one.
pub fn Study.edit_fields(edit self, changes: FieldEdits) {
  claim if fails { identical(self, old self) } else { changes.keeps_people_apart(old @interviews) }
  claim if succeeds {
    every id, was in old @interviews {
      @interviews.get(id) is some(now)
        and changes.keeps_who_spoke(was, now)
        and every turn, said in was.turns { now.turns[turn].text == said.text }
    }
  }

  // No code or memo is lost, and every passage has just the codes that it had.
  claim if succeeds {
    every id, was in old @codebook.codes {
      @codebook.codes.get(id) is some(now) and changes.keeps_code(id, was, now)
    }
  }

  claim if succeeds {
    every passage, was in old @codings {
      @codings.get(passage)?.memo == changes.text(:passage_memo(passage), was.memo)
    }
  }

  claim every passage: Passage {
    every code: CodeId {
      @has_code(passage, code) == (old self).has_code(passage, code)
    }
  }

  claim every passage, _ in @codings { (old @codings).has(passage) }
  claim @codes_the_same_turns(old self)

  if changes.clashes(self).first() is some(clash) { fail clash }
  @title = changes.text(:study_title, @title)
  for id, edit interview in @interviews { interview = changes.interview(id, interview) }
  for passage, edit coding in @codings {
    coding.memo = changes.text(:passage_memo(passage), coding.memo)
  }

  @codebook.edit_fields(changes)
}

pub fn Study.remove_interview(edit self, id: InterviewId) {
  // The other interviews keep their passages.
  claim every other: InterviewId {
    @interviews.has(other) == (other != id and (old @interviews).has(other))
  }

  claim every passage, was in old @codings {
    passage.interview == id or @codings.get(passage) == was
  }

  @codings.retain((passage, _) => passage.interview != id)
  @interviews.retain((other, _) => other != id)
}

// A passage is forgotten once it has neither a code nor a memo.
pub fn Study.set_coding(edit self, passage: Passage, take coding: Coding) {
  require @interviews.has(passage.interview)
  require every code in coding.codes { @codebook.codes.has(code) }

  claim if (old coding).is_empty() {
    not @codings.has(passage)
  } else {
    @codings.get(passage) == old coding
  }

  // Coding a passage changes no other, even one that it overlaps.
  claim every other: Passage {
    other == passage or @codings.get(other) == (old @codings).get(other)
  }

  if coding.is_empty() { @codings.swap_remove(passage) } else { @codings[passage] = coding }
}

pub fn Study.coding_of(self, passage: Passage) -> Coding { @codings.get(passage) else Coding {} }

pub fn Study.set_code(edit self, passage: Passage, code: CodeId, is_on: Bool) {
  // Just that code of that passage changes, and no memo does.
  claim every it: Passage {
    @coding_of(it).memo == (old self).coding_of(it).memo and every other: CodeId {
      @has_code(it, other)
        == if it == passage and other == code { is_on } else { (old self).has_code(it, other) }
    }
  }

  var coding = @coding_of(passage)
  if is_on { coding.codes.add(code) } else { coding.codes.swap_remove(code) }

  // allow(slow-guard): a passage has only a few codes.
  @set_coding(passage, coding)
}

pub fn Study.set_memo(edit self, passage: Passage, memo: Str) {
  claim memo.is_blank() or @coding_of(passage).memo == memo
  claim every it: Passage {
    (it == passage or @coding_of(it).memo == (old self).coding_of(it).memo)
      and every code: CodeId { @has_code(it, code) == (old self).has_code(it, code) }
  }

  // allow(slow-guard): a passage has only a few codes.
  @set_coding(passage, Coding {
    ..@coding_of(passage),
    memo: if memo.is_blank() { "" } else { memo },
  })
}

spec fn edits_only_the_tree(before: Study, after: Study) -> Bool {
  identical(after.codings, before.codings) and identical(after.interviews, before.interviews)
}

pub fn Study.add_code(edit self, name: Str, parent: CodeId? = none) -> CodeId {
  claim edits_only_the_tree(old self, self)
  claim every id, code in old @codebook.codes { @codebook.codes.get(id) == code }

  @codebook.add(name, parent: parent)
}

// Returns the last code of a path such as "Money > Rent", and makes those that are missing.
pub fn Study.find_or_add_code(edit self, path: Str) -> CodeId? {
  claim edits_only_the_tree(old self, self)
  claim every id, code in old @codebook.codes { @codebook.codes.get(id) == code }

  route = @codebook.route(path)
  var last = route.known
  for name in route.missing {
    last = @add_code(name, parent: last) catch _ { panic("a route's missing names are free") }
  }

  last
}

// Every passage has the memo that it had, and so has every code but one.
spec fn keeps_memos(before: Study, after: Study, apart_from: CodeId?) -> Bool {
  edits_only_the_tree(before, after) and every id, was in before.codebook.codes {
    id == apart_from or after.codebook.codes.get(id)?.memos == was.memos
  }
}

pub fn Study.rename_code(edit self, id: CodeId, name: Str) {
  claim keeps_memos(old self, self, none)

  @codebook.rename(id, name)
}

pub fn Study.recolor_code(edit self, id: CodeId, color: Color) {
  claim keeps_memos(old self, self, none)

  @codebook.recolor(id, color)
}

pub fn Study.write_memo(edit self, id: CodeId, index: Int, text: Str) {
  spec had = old @codebook.codes[id].memos
  claim keeps_memos(old self, self, id)
  claim if had.get(index) is some(was) {
    @codebook.codes[id].memos == had[..index] + [Memo { ..was, text }] + had[index + 1..]
  } else {
    @codebook.codes[id].memos == had + [Memo { text }]
  }

  @codebook.write_memo(id, index, text)
}

pub fn Study.remove_memo(edit self, id: CodeId, index: Int) {
  spec had = old @codebook.codes[id].memos
  claim keeps_memos(old self, self, id)
  claim @codebook.codes[id].memos == had[..index] + had[index + 1..]

  @codebook.remove_memo(id, index)
}

pub fn Study.move_code(edit self, id: CodeId, parent: CodeId?, before: CodeId? = none) {
  claim keeps_memos(old self, self, none)

  _ = @codebook.move(id, parent, before: before)
}

// A passage that has a memo outlasts its last code.
pub fn Study.remove_code(edit self, id: CodeId) {
  claim every passage, was in old @codings {
    (was.memo.is_empty() or @codings.get(passage)?.memo == was.memo) and every code: CodeId {
      @has_code(passage, code) == (code != id and was.codes.has(code))
    }
  }

  claim every other, was in old @codebook.codes {
    other == id or @codebook.codes.get(other)?.memos == was.memos
  }

  for _, edit coding in @codings { coding.codes.swap_remove(id) }
  @codings.retain((_, coding) => not coding.is_empty())
  @codebook.remove(id)
}

pub fn Study.merge_codes(edit self, source: CodeId, target: CodeId) {
  require source != target and @codebook.codes.has(source) and @codebook.codes.has(target)

  // Every passage is still there, with its memo.
  claim every passage, was in old @codings { @codings.get(passage)?.memo == was.memo }

  // The target has just the passages that either code had, and other codes keep theirs.
  claim every passage: Passage {
    @has_code(passage, target) == old (@has_code(passage, source) or @has_code(passage, target))
  }

  claim every passage: Passage {
    every code: CodeId {
      code == source
        or code == target
        or @has_code(passage, code) == (old self).has_code(passage, code)
    }
  }

  // The target has the memos of both, and other codes keep theirs.
  claim @codebook.codes[target].memos.map(memo => memo.text)
    == (old @codebook.codes[target].memos + old @codebook.codes[source].memos).map(
      memo => memo.text
    )
  claim every id, was in old @codebook.codes {
    id == source or id == target or @codebook.codes.get(id)?.memos == was.memos
  }

  // Each code keeps its name, and has the parent that it should.
  claim every id, code in @codebook.codes {
    code.name == (old @codebook.codes)[id].name
      and code.parent == merged_tree.parent_after(old @codebook.codes, source, target, id)
  }

  // With the codes under them, too, the target has just what either had.
  claim every passage: Passage {
    @falls_under(passage, target)
      == old (@falls_under(passage, source) or @falls_under(passage, target))
  }

  // A theme that held neither code, or both, has just the passages that it had.
  claim every theme: CodeId {
    if theme != source
        and theme != target
        and old (@codebook.is_within(source, theme) == @codebook.is_within(target, theme)) {
      every passage: Passage {
        @falls_under(passage, theme) == (old self).falls_under(passage, theme)
      }
    }
  }

  // No theme loses what it had from a code outside the two.
  claim every id: CodeId {
    if not old (@codebook.is_within(id, source) or @codebook.is_within(id, target)) {
      every theme: CodeId {
        theme == source or @codebook.is_within(id, theme) == (old @codebook).is_within(id, theme)
      }
    }
  }

  claim not @codebook.codes.has(source) and identical(@interviews, old @interviews)

  for _, edit coding in @codings { coding.swap(source, target) }
  @codebook.merge(source, target)
  proof merged_tree.has_those_branches(old @codebook.codes, @codebook.codes, source, target, target)
  prove every theme: CodeId {
    if theme != source {
      merged_tree.has_right_branch(old @codebook.codes, @codebook.codes, source, target, theme)
    }
  } by {
    merged_tree.has_those_branches(old @codebook.codes, @codebook.codes, source, target, theme)
  }
}

// Moves some of a code's passages to a new code, which is one pile of a split.
pub fn Study.split_off(
  edit self,
  source: CodeId,
  pile: [Passage],
  name: Str,
  parent: CodeId?,
) -> CodeId {
  claim if fails { identical(self, old self) }
  claim every passage, was in old @codings { @codings.get(passage)?.memo == was.memo }

  // Each of the source's passages ends up with exactly one of the two codes.
  claim if succeeds {
    every passage, was in old @codings {
      @has_code(passage, result) == (was.codes.has(source) and pile.has(passage))
        and @has_code(passage, source) == (was.codes.has(source) and not pile.has(passage))
    }
  }

  // Every passage keeps its other codes.
  claim every passage, was in old @codings {
    every code in was.codes { code == source or @has_code(passage, code) }
  }

  // It gains no other, and nothing else changes but for the new code.
  claim every passage: Passage {
    @codings.has(passage) == (old @codings).has(passage) and every code, _ in old @codebook.codes {
      if @has_code(passage, code) { (old self).has_code(passage, code) }
    }
  }

  claim identical(@interviews, old @interviews)
  claim every id, code in old @codebook.codes { @codebook.codes.get(id) == code }
  claim if succeeds {
    @codebook.codes.get(result) is some(code)
      and code.name == unicode.trim(name)
      and code.parent == parent
      and every id, _ in @codebook.codes { (id == result) != (old @codebook.codes).has(id) }
  }

  added = @add_code(name, parent: parent)
  recode(edit @codings, pile, source, added)
  added
}

fn recode(edit codings: Codings, pile: [Passage], from: CodeId, to: CodeId) {
  claim every passage: Passage { codings.has(passage) == (old codings).has(passage) }
  claim every passage, was in old codings { codings[passage].memo == was.memo }
  claim every passage, was in old codings {
    every code: CodeId {
      is_moved = was.codes.has(from) and pile.has(passage)
      codings[passage].codes.has(code)
        == if is_moved {
          code == to or (code != from and was.codes.has(code))
        } else {
          was.codes.has(code)
        }
    }
  }

  for passage, edit coding in codings {
    if pile.has(passage) { coding.swap(from, to) }
  }
}
