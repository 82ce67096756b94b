// An interview is its turns, and what each of its speakers counts as.
import json { Json }
import unicode
import ./reading/brackets
import ./reading/labels { no_speaker }
import ./transcript { Turn }
import ./typed_name

pub type InterviewId = distinct Int

// A participant is known by name, so someone who's interviewed twice is still one person. Headers
// and passers-by are `left_out`.
pub type Role = interviewer | participant(Text) | left_out

pub data Interview { title: Text, turns: List<Turn>, roles: Map<Text, Role> }
pub Interview is Json

// Whose evidence a speaker's words are, if they're anyone's.
pub fn Interview.participant(self, speaker: Str) -> Text? {
  claim every name: Text {
    (result == name) == (@roles.get(speaker) == :participant(name))
  }

  if @roles.get(speaker) is some(:participant(name)) { name } else { none }
}

// What the page calls a speaker.
pub fn Interview.name_of(self, speaker: Str) -> Text { @participant(speaker) else speaker }

// A participant's label is added if another speaker's name reads alike.
pub fn Interview.distinct_name_of(self, speaker: Str) -> Text {
  name = @participant(speaker) else return speaker
  alike = @roles.count((other, _) => typed_name.key(@name_of(other)) == typed_name.key(name))
  if alike > 1 { "{name} ({speaker})" } else { name }
}

pub spec fn Interview.has_words_of(self, name: Text) -> Bool {
  any turn in @turns { @roles.get(turn.speaker) == :participant(name) }
}

pub fn Interview.participants(self) -> List<Text> {
  claim every name: Text { result.has(name) == @has_words_of(name) }

  Set.of(@turns.filter_map(turn => @participant(turn.speaker))).into_list()
}

// What has to be put right before the interview can be saved.
pub fn Interview.problem(self) -> Text? {
  names = @participants()
  if @title.is_blank() { return "Give the interview a title." }
  if names.is_empty() { return "Choose at least one participant." }
  if names.any(name => unicode.trim(name).is_empty()) { return "Give each participant a name." }
  none
}

// A label that nobody has, if the interview has no interviewer yet.
pub fn Interview.new_interviewer(self) -> Text? {
  if @roles.any((_, role) => role == :interviewer) { return none }
  var label = "Interviewer", number = 1
  while @roles.any((speaker, _) => typed_name.key(speaker) == typed_name.key(label)) {
    number += 1
    label = "Interviewer {number}"
  }

  label
}

const nameless_labels: List<Text> = [
  "participant", "p", "respondent", "r", "interviewee", "a", "answer",
]

const word_ends = ascii_set(" 0123456789")

// A first guess, for the researcher to correct. "Sam (Laughs)" gets Sam's role, but stays a speaker
// of its own in case it's someone else. "Sam?" may be anyone, and so isn't counted.
pub fn guess_roles(title: Str, turns: [Turn]) -> Map<Text, Role> {
  placed = turns.filter(turn => not labels.is_guess(turn.speaker))
  speakers = speakers_of(placed)
  usual = Map.of(speakers, speaker => (speaker, usual_label(speaker, speakers)))
  guessed =
    guess_distinct_roles(title, placed.map(turn => Turn { ..turn, speaker: usual[turn.speaker] }))
  var roles = Map.of(turns, turn => (turn.speaker, Role.left_out))
  for speaker in speakers { roles[speaker] = guessed[usual[speaker]] }
  roles
}

fn speakers_of(turns: [Turn]) -> List<Text> { Set.of(turns.map(turn => turn.speaker)).into_list() }

fn usual_label(speaker: Str, speakers: [Text]) -> Text {
  plain = labels.undecorated(speaker)
  if plain == speaker { return speaker }
  if not labels.has_interviewer_title(speaker)
      and speakers.first_where(other => unicode.equals_no_case(other, plain)) is some(found) {
    return found
  }

  unmarked = brackets.with_plain_notes(speaker)
  speakers.first_where(it => unicode.equals_no_case(brackets.with_plain_notes(it), unmarked))
    else speaker
}

fn guess_distinct_roles(title: Str, turns: [Turn]) -> Map<Text, Role> {
  speakers = speakers_of(turns)
  regulars = find_regulars(speakers, turns)
  var interviewers = speakers.filter(speaker => sounds_like_interviewer(speaker, turns))
  if regulars.size > 1 and not regulars.any(speaker => interviewers.has(speaker)) {
    interviewers.push(regulars[0])
  }

  answering = regulars.filter(speaker => not interviewers.has(speaker))
  var roles = Map.of(speakers, speaker => (speaker, Role.left_out))
  for speaker in interviewers { roles[speaker] = :interviewer }
  for speaker in answering {
    roles[speaker] = :participant(guess_name(speaker, title, answering.size == 1))
  }

  roles
}

// A label that comes just once in a real conversation is likelier a header, such as "Date", or a
// stray colon in a question, than a person. So is one that ends in a small word, if the others
// don't.
fn find_regulars(speakers: [Text], turns: [Turn]) -> List<Text> {
  labeled = speakers.filter(speaker => speaker != no_speaker)
  recurring = labeled.filter(speaker => turns.count(turn => turn.speaker == speaker) > 1)
  named = recurring.filter(speaker => not labels.ends_in_small_word(speaker))
  if named.size > 1 { return named }
  if recurring.size > 1 { recurring } else { labeled }
}

fn sounds_like_interviewer(speaker: Str, turns: [Turn]) -> Bool {
  said = turns.filter(turn => turn.speaker == speaker)
  questions = said.count(turn => turn.text.ends_with("?") or turn.text.ends_with("？"))
  label = speaker.lower_ascii()
  first_word = label.first_bytes(label.find_in(word_ends) else label.size)
  labels.of_interviewers.has(first_word)
    or labels.has_interviewer_title(speaker)
    or questions * 2 > said.size
}

// Every transcript may call its participant "P" or "Speaker 2", and they mustn't all be counted as
// one person.
pub fn guess_name(speaker: Str, title: Str, is_alone: Bool) -> Text {
  label = speaker.lower_ascii()
  if not (nameless_labels.has(label) or label.starts_with("speaker")) { return speaker }
  if is_alone { title } else { "{title} ({speaker})" }
}
