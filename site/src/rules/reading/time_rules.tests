// Whether a time is speech, a stamp or a heading.
import ../interview { guess_roles }
import ../transcript { parse }
import ./samples { after_question, read_back }

// A time by itself, or beside a label.

test "a time stamp isn't speech" {
  pasted = each(
    "0:03\nSam: Why?\n0:09\nAna: Rent.\n0:12",
    "Sam:\n0:03\nWhy?\nAna:\n0:09\nRent.",
    "Sam 0:03: Why?\nAna 0:09: Rent.",
  )
  expect read_back(pasted) == "Sam=Why?|Ana=Rent."
}

test "a range of times before a label is dropped" {
  pasted = """
    [00:00:01 - 00:00:04] Interviewer: Why?
    [00:00:05 - 00:00:09] Ana: Rent.
    [00:00:10 - 00:00:14] Interviewer: And?
    [00:00:15 - 00:00:19] Ana: Bills.
    """
  expect read_back(pasted) == "Interviewer=Why?|Ana=Rent.|Interviewer=And?|Ana=Bills."
  expect guess_roles("Visit", parse(pasted))["Ana"] == :participant("Ana")
}

// One time, and then each way of writing a range.
const time_patterns: List<Text> = [
  "#", "# - #", "#-#", "# – #", "#–#", "# — #", "# --> #", "# -> #", "# to #", "# #",
]

test "the times before a label are dropped, however they're written" {
  time = each("0:05", "00:00:05", "00:05.250", "00:00:05,250")
  pattern = each(time_patterns)
  stamp =
    each(pattern, "[{pattern}]", "({pattern})", pattern.replace("#", "[#]")).replace("#", time)
  layout = each("\n{stamp} #: ", "\n{stamp} #:\n", "\n{stamp}\n#: ", "\n{stamp} **#:** ")
  (sam, ana) = (layout.replace("#", "Sam"), layout.replace("#", "Ana"))
  expect read_back("{sam}Why?{ana}Rent.{sam}And? {stamp} Ana: Bills.")
    == "Sam=Why?|Ana=Rent.|Sam=And?|Ana=Bills."
}

test "a time in an unusual form doesn't hide a label" {
  expect after_question("Rent.\nSam (10:32 AM): Lonely?") == "Ana=Rent.|Sam=Lonely?"
}

// A time that was spoken.

test read_back {
  "Ana: Well.\nI left at 6:30\nhttps://example.com" => "Ana=Well. I left at 6:30 https://example.com"
  "Sam: When?\nAna: At\n6:30. Sam: Oh."             => "Sam=When?|Ana=At 6:30.|Sam=Oh."
}

test "a time that's spoken stays in its turn, wherever the line breaks" {
  words = each(
    "I left at\n6:30.",
    "I left at\n6:30\nand walked.",
    "I stayed\nuntil 6:30\nand walked.",
    "I stayed.\nAround 6:30,\nI walked.",
    "I left\nat 6:30: the bus came.",
    "\n6:30",
    "\nAround 6:30",
  )
  expect read_back("Sam: When?\nAna: {words}\nSam: Oh.")
    == "Sam=When?|Ana={words.trim().replace("\n", " ")}|Sam=Oh."
}

test "a range of times that's spoken stays in its turn" {
  range = each(time_patterns[1..].filter(it => it != "# --> #")).replace("#", "9:00")
  words = each(
    "I work\n#",
    "I work\n#\nor so.",
    "Long.\n#\nor so.",
    "\n#",
    "Long.\n#.",
    "Long.\n# or so.",
  ).replace("#", range)
  expect after_question("{words}\nSam: Oh.") == "Ana={words.trim().replace("\n", " ")}|Sam=Oh."
}

test "an arrow between two spoken times isn't a caption's" {
  expect after_question("I work\n22:00 --> 06:00 most nights.")
    == "Ana=I work 22:00 --> 06:00 most nights."
}

// A line such as "Usually 6:30", which is speech or a heading.

test "a wrapped line that ends in a time stays whole, but a transcript's headings don't" {
  pasted = "Sam: When do you start?\nAna: It depends.\nUsually 6:30\nbut it can be earlier.\nSam: And?\nAna: That is all."
  expect read_back(pasted)
    == "Sam=When do you start?|Ana=It depends.|Usually=Usually 6:30 but it can be earlier.|Sam=And?|Ana=That is all."
  expect read_back(
    "Sam Lee 0:03\nWhy?\nAna Ruiz 0:09\nRent.\nSam Lee 0:20\nAnd?\nAna Ruiz 0:25\nBills."
  ) == "Sam Lee=Why?|Ana Ruiz=Rent.|Sam Lee=And?|Ana Ruiz=Bills."
}

// Lines of an answer that have the form of a label with a time.
table SpokenTime | text: Str {
  usually        | "Usually 6:30\nbut it varies."
  last           | "Sometimes 7:15"
  name           | "Sam 8:00\nand Bo later."
  seconds        | "Finished 1:02:33\nor so."
  bracketed      | "Mondays (9:45)\nas a rule."
  colon          | "Around 5:00: no bus."
  new_sentence   | "Maybe 4:00\nI think."
}

test "where no label has a time, no word of an answer is lost" (answers: List<List<SpokenTime>>) {
  var pasted = "", said = List<Text>()
  for number, lines in answers {
    // One name can't have a time and then a new sentence twice, since headings do that.
    answer = Set.of(lines).keys().map(it => it.text.replace("Maybe", "Maybe{number}")).join("\n")
    pasted.add("Sam: When?\nAna: It depends.\n{answer}\n")
    said += "When? It depends. {answer}".words().list().map(word => "{word}")
  }

  expect parse(pasted).flat_map(turn => turn.text.words().list().map(word => "{word}")) == said
}

test "a spoken time that comes again, under another, isn't a heading" {
  answer = "Usually 6:30\nor so.\nSam: And?\nAna: Well.\nMaybe 4:00\nI think.\nUsually 6:30\nor so."
  expect after_question("Well.\n{answer}").count("=Usually 6:30 or so.") == 2
}

test "where other labels have times, a heading isn't speech" {
  header = each("", "Date: 3 May\nPlace: Leeds\n")
  sam = each(
    "Sam 0:03\n",
    "Sam 00:00:03\n",
    "Sam (0:03): ",
    "**Sam (0:03):**\n",
    "[0:03 - 0:05] Sam: ",
    "Sam: ",
  )
  rounds = if sam == "Sam: " { 2 } else { each(1, 2) }
  expect read_back(header + "{sam}Why?\nAna 0:09\nRent.\n".repeat(rounds))
    .ends_with("Sam=Why?|Ana=Rent.|".repeat(rounds).trim_suffix("|"))
}

test "headings count in a transcript that has no capitals or full stops" {
  expect read_back("sam 0:03\nwhy\nana 0:09\nrent") == "sam=why|ana=rent"
}

test "a label keeps no time if it has a colon, and its speaker has another" {
  expect read_back("Sam: Why?\nAna 0:09: Rent.\nSam: And?\nAna: Bills.")
    == "Sam=Why?|Ana=Rent.|Sam=And?|Ana=Bills."
}

test "a guess at a speaker can be a heading" {
  expect read_back("Ana 0:03\nRent.\nP? 0:09\nBills.") == "Ana=Rent.|P?=Bills."
}
