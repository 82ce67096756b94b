import ./interview { Interview, Role, guess_roles }

fn read_back(pasted: Str) -> Text {
  parse(pasted).map(turn => "{turn.speaker}={turn.text}").join("|")
}

test "each way of writing a label gives the same turns" {
  pasted = each(
    "Sam: Why?\nAna: Rent.",
    "Sam:Why?\r\n\r\n  Ana:\tRent.  \r\n",
    "Sam: Why?\rAna\u{a0}: Rent.",
    "Sam:\nWhy?\n\nAna:\nRent.",
    "**Sam:** Why?\n**Ana**: Rent.",
    "[00:01:02] Sam: Why?\n1:09 Ana: Rent.",
    "Sam (01:02): Why?\nAna [01:09]: Rent.",
    "Sam  0:03\nWhy?\n\nAna  0:09\nRent.",
    "Sam：Why?\nAna：Rent.",
    "WEBVTT\n\n1\n00:01.0 --> 00:02.0\n<v Sam>Why?</v>\n\n2\n00:02.0 --> 00:03.0\nAna: Rent.",
  )
  expect read_back(pasted) == "Sam=Why?|Ana=Rent."
}

test read_back {
  ""                                       => ""
  "Ana:\n\n"                               => ""
  "Ana:\n42."                              => "Ana=42."
  "Just some prose."                       => "Unlabeled=Just some prose."
  "Third visit\nAna: Yes."                 => "Unlabeled=Third visit|Ana=Yes."
  "Ana: It was\nlate.\n\nVery late."       => "Ana=It was late.\nVery late."
  "Ana: One.\nANA: Two."                   => "Ana=One. Two."
  "Ana: Well.\nThe thing is: rent."        => "Ana=Well. The thing is: rent."
  "Ana: Well.\nI left at 6:30\nhttps://example.com" => "Ana=Well. I left at 6:30 https://example.com"
  "Ana: Yes.\ninterviewer: Why?"           => "Ana=Yes.|interviewer=Why?"
  "Ana: Yes.\nDr. van Dijk: Why?"          => "Ana=Yes.|Dr. van Dijk=Why?"
  "Sam: Why?\nAna: Rent. Sam: Only that? Ana: Yes." => "Sam=Why?|Ana=Rent.|Sam=Only that?|Ana=Yes."
  "Sam: Why?\nAna: Rent.\nSam\nOnly that?" => "Sam=Why?|Ana=Rent.|Sam=Only that?"
  "Sam: When?\nAna: At\n6:30. Sam: Oh."    => "Sam=When?|Ana=At 6:30.|Sam=Oh."
  "I1: Why?\nP1: Rent.\nI1:20 pounds?"     => "I1=Why?|P1=Rent.|I1=20 pounds?"
  "00:01.0 --> 00:02.0\nAna: I said\nno.\n00:02.0 --> 00:03.0\nSam: Oh." => "Ana=I said no.|Sam=Oh."
}

test "the interviewer is still found when one of their labels is irregular" {
  label = each("Sam (laughing):", "Sam [softly]:", "12 Sam:", "3. Sam:", "Sam -", "Sam —", "Sam;")
  expect read_back("Sam: Why?\nAna: Rent.\n{label} Tell me this: how?")
    == "Sam=Why?|Ana=Rent.|Sam=Tell me this: how?"
}

test "a remark in brackets is its own speaker's" {
  pasted = each("Ana: Rent [Sam: so unfair] and bills.", "Ana:\nRent (SAM: so\nunfair) and bills.")
  expect read_back("Sam: Why?\n{pasted}") == "Sam=Why?|Ana=Rent|Sam=so unfair|Ana=and bills."
}

fn after_question(answer: Str) -> Text {
  read_back("Sam: Why?\nBo: Well.\nAna: {answer}").replace("Sam=Why?|Bo=Well.|", "")
}

test after_question {
  "Late (Sam: at\n6:30.)"                => "Ana=Late|Sam=at 6:30."
  "Rent [Sam: so [laughs] unfair] too."  => "Ana=Rent|Sam=so [laughs] unfair|Ana=too."
  "Rent (Sam (laughing): unfair) too."   => "Ana=Rent|Sam=unfair|Ana=too."
  "Rent [Sam: sad :( yes] too."          => "Ana=Rent|Sam=sad :( yes|Ana=too."
  "Rent\n[sighs] and [Sam: unfair] so."  => "Ana=Rent [sighs] and|Sam=unfair|Ana=so."
  "Rent. [Bo: Yes. Sam: Good.] More."    => "Ana=Rent.|Bo=Yes.|Sam=Good.|Ana=More."
  "Rent. [Bo: Yes.\nSam: Good.] More."   => "Ana=Rent.|Bo=Yes.|Sam=Good.|Ana=More."
  "Rent [Sam: unfair\nAna: Yes [sighs]." => "Ana=Rent|Sam=unfair|Ana=Yes [sighs]."
  "Rent [Int: unfair] [Note: a call]."   => "Ana=Rent|Int=unfair|Ana=[Note: a call]."
}

test "other brackets are left alone" {
  words = "You (Sam) know [laughs] it (note: all of it."
  expect read_back("Sam: Why?\nAna: {words}") == "Sam=Why?|Ana={words}"
}

type Speaker = interviewer | ana | bo

test "every word stays with its speaker" (script: List<(Speaker, u8)>) {
  pasted = script.map(((speaker, n)) => "{speaker.name}: word{n}").join("\n")
  said =
    parse(pasted).flat_map(turn => turn.text.words().list().map(word => "{turn.speaker}: {word}"))
  expect said.join("\n") == pasted
}

test "no text gives an empty turn" (pasted: Text) {
  expect parse(pasted).all(turn => not turn.text.is_empty())
}

test "a time that's spoken stays in its turn, wherever the line breaks" {
  words = each(
    "I left at\n6:30.",
    "I left at\n6:30\nand walked.",
    "I stayed\nuntil 6:30\nand walked.",
    "I stayed.\nAround 6:30,\nI walked.",
    "I left\nat 6:30: the bus came.",
    "\n6:30",
    "\nAround 6:30",
  )
  expect read_back("Sam: When?\nAna: {words}\nSam: Oh.")
    == "Sam=When?|Ana={words.trim().replace("\n", " ")}|Sam=Oh."
}

test "a time stamp isn't speech" {
  pasted = each(
    "0:03\nSam: Why?\n0:09\nAna: Rent.\n0:12",
    "Sam:\n0:03\nWhy?\nAna:\n0:09\nRent.",
    "Sam 0:03: Why?\nAna 0:09: Rent.",
  )
  expect read_back(pasted) == "Sam=Why?|Ana=Rent."
}

test "headings count in a transcript that has no capitals or full stops" {
  expect read_back("sam 0:03\nwhy\nana 0:09\nrent") == "sam=why|ana=rent"
}

// A missed label is the worse mistake, and the researcher is shown each speaker that was found.
test "speech that can't be told from a label gets a speaker of its own" {
  expect read_back("Ana: Just one\nthing: rent.") == "Ana=Just one|thing=rent."
  expect read_back("Ana: I left.\nAround 6:30\nit rained.")
    == "Ana=I left.|Around=Around 6:30 it rained."
}

// What a turn is made of. A line can break at each "~", and "#" is a number that comes only once.
table Phrase      | pattern: Str {
  word            | "word#"
  sentence        | "It was~late#."
  question        | "Why~so#?"
  ends_in_time    | "we# left at~6:30."
  has_time        | "we# left at~6:30~or so"
  has_deadline    | "we# stayed~until 6:30~or so"
  opens_with_time | "Around 6:30,~we# left"
  time_and_colon  | "we# left~at 6:30: no~bus"
  colon           | "the thing# is:~rent"
  ratio           | "about~2:1~odds#"
  address         | "see~https://example.com/#"
  aside           | "[laughs~softly#]"
  parenthesis     | "(the~old (cold#)~flat)"
  unheard         | "so# [inaudible 00:12:03]"
  dash            | "I - I~mean#"
  accents         | "café#~房租"
}

table Gap      | text: Str {
  space        | " "
  line         | "\n"
  windows_line | " \r\n"
  paragraph    | "\n\n"
}

table LabelStyle | pattern: Str {
  plain          | "#: "
  own_line       | "#:\n"
  bold           | "**#:** "
  stamped        | "[00:01:02] #: "
  timed          | "# (01:02): "
  annotated      | "# (laughing): "
  full_width     | "#："
  voice          | "<v #>"
}

// What comes between two turns. The `mark` ends a sentence of the first.
table Seam       | mark: Str | gap: Str {
  line           | ""        | "\n"
  soft_line      | ""        | "\u{b}"
  page           | ""        | "\u{c}"
  line_separator | ""        | "\u{2028}"
  full_stop      | "."       | " "
  no_space       | "?"       | ""
  quotation      | ".’"      | " "
  cut_off        | "-"       | " "
  aside          | " (ha)"   | " "
  ideographic    | "。"      | ""
}

table RemarkStyle | opening: Str    | closing: Str {
  square          | "[#: "          | "]"
  round           | "(#: "          | ")"
  wrapped         | "[#:\n"         | "]"
  annotated       | "(# (softly): " | ")"
  curly           | "\{#: "         | "}"
  angled          | "<#: "          | ">"
}

// A piece that has a `remark` is in brackets, and was said by that speaker.
data Piece { phrase: Phrase, breaks: [Bool; 4], gap: Gap, remark: (Speaker, RemarkStyle)? }
data DrawnTurn { speaker: Speaker, style: LabelStyle, first: Piece, rest: List<Piece> }

fn Piece.written(self, number: Int) -> Text {
  var text = ""
  for at, part in @phrase.pattern.replace("#", "{number}").split('~').list() {
    if at > 0 {
      text.add(if @breaks[at % 4] { "\n" } else { " " })
    }

    text.add(part)
  }

  text
}

fn credited(speaker: Str, text: Str) -> List<Text> {
  text.words().list().map(word => "{speaker}: {word}")
}

test "every word of a long turn stays with its speaker, in order" (script: List<DrawnTurn>) {
  // A remark is only recognized if its speaker has a turn somewhere.
  var said = Speaker.all.map(speaker => "{speaker.name}: Hello."), pasted = said.join("\n")
  for turn in script {
    pasted.add("\n{turn.style.pattern.replace("#", turn.speaker.name)}")
    for piece in [turn.first] + turn.rest {
      text = piece.written(said.size)
      if piece.remark is some((speaker, style)) {
        pasted.add("{style.opening.replace("#", speaker.name)}{text}{style.closing}")
        said.append(credited(speaker.name, text))
      } else {
        pasted.add(text)
        said.append(credited(turn.speaker.name, text))
      }

      pasted.add(piece.gap.text)
    }
  }

  expect parse(pasted).flat_map(turn => credited(turn.speaker, turn.text)) == said
}

test "a question that runs on from an answer isn't part of it" {
  pasted = each(
    "**Sam:** Why?\n**Ana:** Rent. **Sam:** Lonely?",
    "Sam (01:02): Why?\nAna (01:09): Rent. Sam (01:12): Lonely?",
    "Sam: Why?\nAna: Rent.Sam: Lonely?",
    "Sam: Why?\nAna: Rent.\u{2028}Sam: Lonely?",
  )
  expect read_back(pasted) == "Sam=Why?|Ana=Rent.|Sam=Lonely?"
}

test "a full stop inside a label or a word doesn't start a turn" {
  expect read_back("Dr. Lee: Lonely?\nLee: No.") == "Dr. Lee=Lonely?|Lee=No."
  expect read_back("Q: In the U.S.A: why?\nA: Rent.") == "Q=In the U.S.A: why?|A=Rent."
  expect read_back("Q: Which? a: rent?\nA: Yes.") == "Q=Which? a: rent?|A=Yes."
}

test "a label is found in any style and case, however the turn before it ends" (
  script: List<(Speaker, LabelStyle, Bool, Seam)>,
) {
  var said = Speaker.all.map(speaker => "{speaker.name}: Hello."), pasted = said.join("\n") + "\n"
  for number, (speaker, style, is_capitals, seam) in script {
    label: Text = if is_capitals { speaker.name.upper_ascii() } else { speaker.name }
    text = "It was word{number}{seam.mark}"
    pasted.add("{style.pattern.replace("#", label)}{text}{seam.gap}")
    said.append(credited(speaker.name, text))
  }

  expect parse(pasted).flat_map(turn => credited(turn.speaker, turn.text)) == said
}

test "an interviewer is found whose label is long, or comes just once" {
  sam = "Dr. Sam Lee (Research Fellow, UCL)"
  expect read_back("{sam}: Why?\nAna: Rent.\n{sam}: Lonely?")
    == "{sam}=Why?|Ana=Rent.|{sam}=Lonely?"
  expect after_question("Rent.\nSecond interviewer: Lonely?")
    == "Ana=Rent.|Second interviewer=Lonely?"
  expect after_question("Rent. No. Interviewer: Lonely?") == "Ana=Rent. No.|Interviewer=Lonely?"
  expect after_question("Rent (Interviewer: oh?) too.") == "Ana=Rent|Interviewer=oh?|Ana=too."
  expect after_question("Rent.\n<v.loud Sam>Lonely?</v>") == "Ana=Rent.|Sam=Lonely?"
}

test "a long clause, or one about an interviewer, isn't a label" {
  words = each("So then I went to see Dr Smith: no luck.", "I told the researcher: no.")
  expect after_question("Well.\n{words}") == "Ana=Well. {words}"
}

table NamePart | text: Str {
  first        | "Samuel"
  title        | "Dr. Lee"
  nickname     | "\"Sam\""
  particle     | "Jan van"
  surname      | "Lee,"
  team         | "(Research Team)"
  job          | "| Lead"
}

test "a speaker of two turns is found, whatever their name" (
  parts: [NamePart?; 5],
  style: LabelStyle,
) {
  name = (parts.filter_map(part => part.map(it => "{it.text}")) + ["Jones"]).join(" ")
  (theirs, hers) = (style.pattern.replace("#", name), style.pattern.replace("#", "Ana"))
  expect read_back("{theirs}Why?\n{hers}Rent.\n{theirs}Oh.") == "{name}=Why?|Ana=Rent.|{name}=Oh."
}

test "someone who's labeled as an interviewer needs no other turn" {
  label = each("Interviewer", "INTERVIEWER 2", "Second interviewer", "Co-moderator")
  (turn, remark) = (each(LabelStyle.all), each(RemarkStyle.all))
  written = each(
    "\n{turn.pattern}Oh?\nAna:",
    " {turn.pattern}Oh? Ana:",
    " {remark.opening}Oh?{remark.closing}",
  )
  expect after_question("Rent.{written.replace("#", label)} Yes.")
    == "Ana=Rent.|{label}=Oh?|Ana=Yes."
}

test "a question's own punctuation doesn't hand it to a participant" {
  expect after_question("Rent (Bo: me too\nSam: Are you a) lonely or b) tired?")
    == "Ana=Rent|Bo=me too|Sam=Are you a) lonely or b) tired?"
}

test "a question can start with the name of whoever is asked" {
  expect read_back("Ana 0:03\nHello.\n\nSam 0:09\nAna - are you lonely?")
    == "Ana=Hello.|Sam=Ana - are you lonely?"
}

test "an arrow between two spoken times isn't a caption's" {
  expect after_question("I work\n22:00 --> 06:00 most nights.")
    == "Ana=I work 22:00 --> 06:00 most nights."
}

// Speech that looks like part of a transcript's layout.
table Lookalike | text: Str {
  letters       | "Is it a) rent or B) bills?"
  numbers       | "Is it 10) rent or ii) bills?"
  smile         | "Good :) or good ;-)"
  more_than     | "Is it > half?"
  dash          | "ana - is it rent?"
  long_dash     | "bo — is it rent?"
  semicolon     | "ana; is it rent?"
  arrow         | "22:00 --> 06:00 most nights?"
  cyrillic      | "Вопрос вот в чём: почему?"
}

test "a labeled turn is all its speaker's, whatever was left open before it" {
  (style, words) = (each(LabelStyle.all), each(Lookalike.all).text)
  unclosed = each(RemarkStyle.all).opening.replace("#", "bo")
  pasted = "bo: Hello.\nana: Rent {unclosed}Yes.\n{style.pattern.replace("#", "Sam")}{words}"
  expect read_back(pasted) == "bo=Hello.|ana=Rent|bo=Yes.|Sam={words}"
}

test "an interviewer's remark doesn't need the title that their turns have" {
  expect read_back("Sam (interviewer): Why?\nAna: Rent [Sam: unfair] too.")
    == "Sam (interviewer)=Why?|Ana=Rent|Sam (interviewer)=unfair|Ana=too."
}

test "a time in an unusual form doesn't hide a label" {
  expect after_question("Rent.\nSam (10:32 AM): Lonely?") == "Ana=Rent.|Sam=Lonely?"
}

test "a known speaker is found, whatever is in brackets beside their name" {
  sam = each("Sam", "Sam (interviewer)", "Sam [Moderator]")
  note = each("(01:02)", "[00:01:02]", "(10:32 AM)", "[00:01 - 00:05]")
  label = each("Sam{note}", "Sam {note}", "{note}Sam")

  // An ordinary label is a speaker of its own, since it may be another Sam's.
  found = if label is "Sam (01:02)" | "Sam [00:01:02]" { "Sam" } else { sam }
  expect read_back("{sam}: Why?\nAna: Rent.\n{label}: Oh?") == "{sam}=Why?|Ana=Rent.|{found}=Oh?"
}

test "a label that can't be seen doesn't make one of every blank line" {
  expect read_back("\u{200b}:\nAna: One.\n\nTwo.") == "Unlabeled=\u{200b}:|Ana=One.\nTwo."
}

// What follows a name. Brackets that `say` the same aren't different.
table Note | text: Str         | says: Str      | is_small: Bool {
  mother   | " (mother)"       | "mother"       | true
  father   | " (father)"       | "father"       | true
  phrase   | " [birth mother]" | "birth mother" | true
  capitals | " (Father)"       | "father"       | false
  nothing  | ""                | ""             | false
}

table Stamp | text: Str {
  nothing   | ""
  minutes   | " (00:0#)"
  clock     | " (10:3# AM)"
}

type Position = own_line | after_sentence | remark
type Three = Size where it < 3

test "brackets tell speakers apart just if they differ, and the name never comes without one" (
  notes: [Note; 3],
  script: List<(Three, Position, Stamp)>,
) {
  are_apart = Set.of(notes.map(it => it.says)).size > 1 and not notes.has(:nothing)
  labels = notes.map(it => if are_apart or not it.is_small { "Parent{it.text}" } else { "Parent" })
  var pasted = "", said = List<Text>()
  for style in [each(LabelStyle.all), LabelStyle.plain] {
    for who, note in notes {
      pasted.add("\nSam: Why?\n{style.pattern.replace("#", "Parent{note.text}")}Yes.")
      said += ["Sam: Why?", "{labels[who]}: Yes."]
    }
  }

  for number, (who, position, stamp) in script {
    // A time on the clock hides a capitalized aside, such as "(Laughs)".
    time = if stamp == :clock and not (are_apart or notes[who].is_small) { "" } else { stamp.text }
    label = "Parent{notes[who].text}{time.replace("#", "{number % 10}")}"
    pasted.add(match position {
      :own_line => "\nSam: Why?\n{label}: word{number}"
      :after_sentence => "\nSam: Why? {label}: word{number}"
      :remark => "\nSam: Why? \{{label}: word{number}}"
    })

    said += ["Sam: Why?", "{labels[who]}: word{number}"]
  }

  turns = parse(pasted)
  expect turns.flat_map(turn => credited(turn.speaker, turn.text)).join("|").lower_ascii()
    == said.join("|").lower_ascii()
}

test "a time in an unusual form doesn't hide a label after a sentence" {
  expect after_question("Rent. (Ha) Sam (10:32 AM): Lonely?") == "Ana=Rent. (Ha)|Sam=Lonely?"
}

test "a time inside the brackets neither hides a label nor tells speakers apart" {
  pasted = "Jo (mother, 0:03): I do.\nJo (father, 0:09): Not me.\nJo (mother, 0:12): No."
  expect read_back(pasted) == "Jo (mother)=I do.|Jo (father)=Not me.|Jo (mother)=No."
  expect read_back(pasted.replace("father", "mother")) == "Jo=I do. Not me. No."
}

test "two people who are told apart are two participants, whatever they say" {
  notes = Note.all.filter(it => it != :nothing)
  (one, other) = (each(notes), each(notes))
  if one.says == other.says { return }
  words = each(
    "I do.",
    "I'm the only\nparent\nwho pays.",
    "It's the\nparent - teacher evening.",
    "Late.\nParent 6:30\nor so.",
  )
  turns = parse("Sam: Who?\nParent{one.text}: {words}\nParent{other.text}: Not me.\n".repeat(2))
  visit = Interview { title: "Visit", roles: guess_roles("Visit", turns), turns }
  expect visit.participants() == ["Parent{one.text}", "Parent{other.text}"]
  expect turns[1].text == words.replace("\n", " ")
}

// Each word, with what its speaker counts as.
fn with_roles(pasted: Str) -> List<(Role, Text)> {
  turns = parse(pasted)
  roles = guess_roles("Visit", turns)
  turns.flat_map(turn => turn.text.words().list().map(word => (roles[turn.speaker], "{word}")))
}

fn Position.written(self, label: Str, words: Str) -> Text {
  match self {
    :own_line => "\n{label}: {words}"
    :after_sentence => " {label}: {words}"
    :remark => " [{label}: {words}]"
  }
}

table Exclamation | text: Str {
  nothing         | ""
  question        | "?"
  shout           | "!"
  both            | "?!"
}

test "a ? or a ! in a label's brackets doesn't change whose its words are" (
  script: List<(Speaker, Note, Exclamation, Position)>,
) {
  var plain = "interviewer: Go on.\nana: Yes.\nbo (mother): Yes.\n".repeat(2), marked = copy plain
  for number, (speaker, note, mark, position) in script {
    label = "{speaker.name}{note.text}"
    with_mark = label.replace(")", "{mark.text})").replace("]", "{mark.text}]")
    plain.add("\nQ: Go on." + position.written(label, "word{number}."))
    marked.add("\nQ: Go on." + position.written(with_mark, "word{number}."))
  }

  expect "{with_roles(marked)}".replace("?", "").replace("!", "") == "{with_roles(plain)}"
}

test "a label that ends in ? is a speaker of its own, who isn't counted" {
  name = each("Sam", "Ana", "Interviewer", "Parent", "Parent (mother)", "Ana (Laughs)")
  written = each(
    "\n{each(LabelStyle.all).pattern.replace("#", "{name}?")}Oh?",
    each(Position.all).written("{name}?", "Oh?"),
  )
  cast = ["Interviewer", "Sam", "Parent (mother)", "Parent (father)", "Ana (Laughs)", "Ana"]
  opening = cast.map(label => "\n{label}: Yes.").join("")
  pasted = "{opening}{written}".repeat(3)
  expect parse(pasted).count(it => it == Turn { speaker: "{name}?", text: "Oh?" }) == 3
  expect with_roles(pasted)
    == (with_roles(opening.repeat(3))[..cast.size] + [(Role.left_out, "Oh?")]).repeat(3)
}

test "a question that's only a name isn't a label" {
  words = each(
    "Sam?",
    "Sam!",
    "Sam? - no.",
    "Sam?; no.",
    "When? 6:30",
    "Really? [00:12:03]",
    "Is it the rent?: no.",
  )
  expect read_back("Sam: Who?\nSam?: Who?\nAna: Well.\n{words}")
    == "Sam=Who?|Sam?=Who?|Ana=Well. {words}"
}

test "a range of times before a label is dropped" {
  pasted = """
    [00:00:01 - 00:00:04] Interviewer: Why?
    [00:00:05 - 00:00:09] Ana: Rent.
    [00:00:10 - 00:00:14] Interviewer: And?
    [00:00:15 - 00:00:19] Ana: Bills.
    """
  expect read_back(pasted) == "Interviewer=Why?|Ana=Rent.|Interviewer=And?|Ana=Bills."
  expect guess_roles("Visit", parse(pasted))["Ana"] == :participant("Ana")
}

// One time, and then each way of writing a range.
const time_patterns: List<Text> = [
  "#", "# - #", "#-#", "# – #", "#–#", "# — #", "# --> #", "# -> #", "# to #", "# #",
]

test "the times before a label are dropped, however they're written" {
  time = each("0:05", "00:00:05", "00:05.250", "00:00:05,250")
  pattern = each(time_patterns)
  stamp =
    each(pattern, "[{pattern}]", "({pattern})", pattern.replace("#", "[#]")).replace("#", time)
  layout = each("\n{stamp} #: ", "\n{stamp} #:\n", "\n{stamp}\n#: ", "\n{stamp} **#:** ")
  (sam, ana) = (layout.replace("#", "Sam"), layout.replace("#", "Ana"))
  expect read_back("{sam}Why?{ana}Rent.{sam}And? {stamp} Ana: Bills.")
    == "Sam=Why?|Ana=Rent.|Sam=And?|Ana=Bills."
}

test "a range of times that's spoken stays in its turn" {
  range = each(time_patterns[1..].filter(it => it != "# --> #")).replace("#", "9:00")
  words = each(
    "I work\n#",
    "I work\n#\nor so.",
    "Long.\n#\nor so.",
    "\n#",
    "Long.\n#.",
    "Long.\n# or so.",
  ).replace("#", range)
  expect after_question("{words}\nSam: Oh.") == "Ana={words.trim().replace("\n", " ")}|Sam=Oh."
}

test "a transcript that isn't captions keeps their markup as typed" {
  words = each("I typed &amp; by mistake.", "It's <i>high</i>.", "Well.\n\nNOTE this.")
  expect after_question(words) == "Ana={words.replace("\n\n", "\n")}"
}

test "a wrapped line that ends in a time stays whole, but a transcript's headings don't" {
  pasted = "Sam: When do you start?\nAna: It depends.\nUsually 6:30\nbut it can be earlier.\nSam: And?\nAna: That is all."
  expect read_back(pasted)
    == "Sam=When do you start?|Ana=It depends.|Usually=Usually 6:30 but it can be earlier.|Sam=And?|Ana=That is all."
  expect read_back(
    "Sam Lee 0:03\nWhy?\nAna Ruiz 0:09\nRent.\nSam Lee 0:20\nAnd?\nAna Ruiz 0:25\nBills."
  ) == "Sam Lee=Why?|Ana Ruiz=Rent.|Sam Lee=And?|Ana Ruiz=Bills."
}

// Lines of an answer that have the form of a label with a time.
table SpokenTime | text: Str {
  usually        | "Usually 6:30\nbut it varies."
  last           | "Sometimes 7:15"
  name           | "Sam 8:00\nand Bo later."
  seconds        | "Finished 1:02:33\nor so."
  bracketed      | "Mondays (9:45)\nas a rule."
  colon          | "Around 5:00: no bus."
  new_sentence   | "Maybe 4:00\nI think."
}

test "where no label has a time, no word of an answer is lost" (answers: List<List<SpokenTime>>) {
  var pasted = "", said = List<Text>()
  for number, lines in answers {
    // One name can't have a time and then a new sentence twice, since headings do that.
    answer = Set.of(lines).keys().map(it => it.text.replace("Maybe", "Maybe{number}")).join("\n")
    pasted.add("Sam: When?\nAna: It depends.\n{answer}\n")
    said += "When? It depends. {answer}".words().list().map(word => "{word}")
  }

  expect parse(pasted).flat_map(turn => turn.text.words().list().map(word => "{word}")) == said
}

test "a spoken time that comes again, under another, isn't a heading" {
  answer = "Usually 6:30\nor so.\nSam: And?\nAna: Well.\nMaybe 4:00\nI think.\nUsually 6:30\nor so."
  expect after_question("Well.\n{answer}").count("=Usually 6:30 or so.") == 2
}

test "a label keeps no time if it has a colon, and its speaker has another" {
  expect read_back("Sam: Why?\nAna 0:09: Rent.\nSam: And?\nAna: Bills.")
    == "Sam=Why?|Ana=Rent.|Sam=And?|Ana=Bills."
}

test "a guess at a speaker can be a heading" {
  expect read_back("Ana 0:03\nRent.\nP? 0:09\nBills.") == "Ana=Rent.|P?=Bills."
}

test "where other labels have times, a heading isn't speech" {
  header = each("", "Date: 3 May\nPlace: Leeds\n")
  sam = each(
    "Sam 0:03\n",
    "Sam 00:00:03\n",
    "Sam (0:03): ",
    "**Sam (0:03):**\n",
    "[0:03 - 0:05] Sam: ",
    "Sam: ",
  )
  rounds = if sam == "Sam: " { 2 } else { each(1, 2) }
  expect read_back(header + "{sam}Why?\nAna 0:09\nRent.\n".repeat(rounds))
    .ends_with("Sam=Why?|Ana=Rent.|".repeat(rounds).trim_suffix("|"))
}
