// The exports of a drawn study, against a plain model that shares no code with them. The study has
// two interviews of six turns, each turn has two words, and no two words are the same.
import ./backup
import ./interview { Interview, InterviewId, Role }
import ./passage { Passage, Point }
import ./transcript { Turn }

const turns_each = 6
const theme_count = 4

table Speaker | counts_as: Str {
  sam         | ""
  header      | ""
  ana         | "Ana"
  ana_again   | "Ana"
  bo          | "Bo"
}

type Word = Size where it < turns_each * 2
type Theme = Size where it < theme_count

// A passage, by its first and last words.
data Stretch { is_second: Bool, first: Word, last: Word } where first <= last

// A theme's parent only counts if it's an earlier theme.
data Model {
  speakers: [Speaker; turns_each * 2],
  parents: [Theme; theme_count],
  tags: List<(Stretch, Theme)>,
}

data Said { stretch: Stretch, name: Text, words: Text }

fn word_at(interview: Int, word: Int) -> Text { "w{interview}{word.zero_pad(2)}" }

fn Model.study(self) -> Study {
  var study = Study("Drawn"), roles = Map<Text, Role>()
  roles["sam"] = :interviewer
  roles["header"] = :left_out
  roles["ana"] = :participant("Ana")
  roles["ana_again"] = :participant("ANA")
  roles["bo"] = :participant("Bo")
  for number in 0..2 {
    turns = List.filled_by(turns_each, turn => Turn {
      speaker: @speakers[number * turns_each + turn].name,
      text: "{word_at(number, turn * 2)} {word_at(number, turn * 2 + 1)}",
    })

    _ = study.add_interview(Interview { title: "Visit {number}", turns, roles })
  }

  for theme, parent in @parents {
    _ = study.add_code("T{theme}", parent: if parent < theme { id_of(parent) } else { none })
  }

  for (stretch, theme) in @tags { study.set_code(stretch.passage(), id_of(theme), true) }
  study
}

fn id_of(theme: Int) -> CodeId { CodeId(theme + 1) }

fn Stretch.passage(self) -> Passage {
  Passage {
    interview: InterviewId(Int(@is_second) + 1),
    start: Point { turn: @first / 2, offset: @first % 2 * 5 },
    end: Point { turn: @last / 2, offset: @last % 2 * 5 + 4 },
  }
}

fn Model.path(self, theme: Int) -> Text {
  if @parents[theme] < theme { "{@path(@parents[theme])} › T{theme}" } else { "T{theme}" }
}

fn Model.quotes(self, themes: [Int]) -> List<Said> {
  tagged = @tags.filter(((_, code)) => themes.any(theme => @path(code).contains("T{theme}")))
  stretches = Set.of(tagged.map(tag => tag.0)).into_list()
  stretches.sorted_by(it => (it.is_second, it.first, it.last)).flat_map(it => @said_in(it))
}

fn Model.who_said(self, stretch: Stretch, word: Int) -> Text {
  @speakers[Int(stretch.is_second) * turns_each + word / 2].counts_as
}

fn Model.said_in(self, stretch: Stretch) -> List<Said> {
  var by_name = Map<Text, Text>()
  for word in stretch.first..=stretch.last {
    name = @who_said(stretch, word)
    if name.is_empty() { continue }
    edit words = by_name.get_or_insert(name, "")
    if not words.is_empty() {
      words.add(if @who_said(stretch, word - 1) == name { " " } else { " […] " })
    }

    words.add(word_at(Int(stretch.is_second), word))
  }

  by_name.map((name, words) => Said { stretch, name, words })
}

fn Said.source(self) -> Text { "Visit {Int(@stretch.is_second)}" }

fn people(quotes: [Said]) -> Int { Set.of(quotes.map(quote => quote.name)).size }

fn Model.everyone(self) -> List<Text> {
  Set.of(@speakers.map(it => "{it.counts_as}")).into_list().filter(name => not name.is_empty())
}

test "a theme's Markdown has just what its participants said" (model: Model, theme: Theme) {
  quotes = model.quotes([theme])
  lines = markdown(model.study(), [id_of(theme)]).lines().filter(line => line.size > 1)
  expect lines[1] == "## {model.path(theme)}"
  expect lines[2].starts_with("Raised by {people(quotes)} of {model.everyone().size} ")
  expect lines[3..].join("\n")
    == quotes.map(it => "> {it.words}\n> — {it.name} ({it.source()})").join("\n")
}

test "a spreadsheet has each quote once, however many of its themes are asked for" (
  model: Model,
  first: Theme,
  second: Theme,
) {
  rows = csv.rows(quotes_csv(model.study(), [id_of(first), id_of(second)]), ',')
  expect rows[1..].map(row => row[..3].join("|"))
    == model.quotes([first, second]).map(it => "{it.name}|{it.source()}|{it.words}")
}

test "the counts have a row for each theme and a column for each person, after a backup too" (
  model: Model,
) {
  var expected = List<Text>()
  for theme in 0..theme_count {
    quotes = model.quotes([theme])
    squares = model.everyone().map(name => "|{quotes.count(it => it.name == name)}")
    expected.push("{model.path(theme)}|{people(quotes)}|{quotes.size}{squares.join("")}")
  }

  rows = csv.rows(counts_csv(try backup.read(backup.write(model.study()))), ',')
  expect rows[0][3..] == model.everyone()
  expect rows[1..].map(row => row.join("|")).sorted() == expected.sorted()
}

// Lines that Markdown would restyle or hide, each with the mark that makes it do so.
table Hazard | line: Str     | mark: Str {
  quote      | "> why"       | ">"
  indented   | "    > why"   | ">"
  bullet     | "- 5"         | "-"
  plus       | "+ 5"         | "+"
  year       | "1999. Then"  | "."
  item       | "2) rent"     | ")"
  underline  | "="           | "="
  fence      | "~~~"         | "~"
  struck     | "a ~5~ish"    | "~"
  entity     | "a &copy; b"  | "&"
  definition | "[sighs]: no" | ":"
  row        | "| rent"      | "|"
  heading    | "# 1"         | "#"
  emphasis   | "*sighs*"     | "*"
  tag        | "<laughs>"    | "<"
  link       | "[a](b)"      | "("
}

test "every line of a quote or a memo is exported as plain text" (
  first: Hazard,
  rest: List<Hazard>,
) {
  hazards = [first] + rest
  text = hazards.map(it => "{it.line}").join("\n")
  var study = Study("Marks")
  turns: List<Turn> = [Turn { speaker: "Di", text }]
  roles = Map.of(turns, turn => (turn.speaker, Role.participant("Di")))
  interview = study.add_interview(Interview { title: "Visit", turns, roles })
  whole = Passage {
    interview,
    start: Point { turn: 0, offset: 0 },
    end: Point { turn: 0, offset: text.size },
  }

  theme = study.add_code("Theme")
  study.set_code(whole, theme, true)
  study.set_memo(whole, text)
  study.write_memo(theme, 0, text)

  written = markdown(study, [theme])
    .lines()
    .map(line => "{(line.strip_prefix(">") else line.strip_prefix("*Memo:*") else line).trim()}")
    .filter(line => not line.is_empty())
  plain = hazards.map(it => it.line.trim().replace(it.mark, "\\{it.mark}"))
  expect written[3..] == plain + plain + ["— Di (Visit)"] + plain
}
