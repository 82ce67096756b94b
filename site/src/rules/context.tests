import ./fixture { between, homes_study, paste }
import ./interview { InterviewId, Role }
import ./passage { Passage, Point }
import ./search
import ./transcript { Turn }

const visit = InterviewId(1)

// The passage's quotes, each with bars around the original words.
fn marked(study: Study, passage: Passage) -> List<Text> {
  excerpts = evidence.excerpts_of(study.interviews[passage.interview], passage, Set())
  evidence.quotes(excerpts).map(quote => {
    added = around(study, quote)
    "{quote.participant}: {added.before}|{quote.text}|{added.after}"
  })
}

fn at_home(from: Str, to: Str) -> Text {
  study = homes_study()
  marked(study, between(study, visit, from, to)).join("\n")
}

test at_home {
  "it keeps", "rising."  => "Ana: The flat is damp. The rent is high, and |it keeps rising.| I work Sundays now."
  "is damp.", "The rent" => "Ana: We moved in May. The flat |is damp. The rent| is high, and it keeps rising. I work Sundays now."
  "Nobody", "sleeps."    => "Ana: I work Sundays now. |Nobody sleeps.| My son coughs!"
  "My son", "My son"     => "Ana: Nobody sleeps. |My son| coughs! Is it the walls?"
  "may leave.", "leave." => "Ana: Is it the walls? We |may leave.|"
  "moved", "moved"       => "Ana: We |moved| in May. The flat is damp."
  "home like?", "We"     => "Ana: |We| moved in May. The flat is damp."
}

test "context stops at the interviewer's turn, and at another participant's" {
  var study = Study("Pairs")
  both = paste(
    edit study,
    "A couple",
    "I: Why?\nDi: The cost.\nEd: Our time.\nDi: That too.\nI: And?\nEd: No.",
  )
  expect marked(study, between(study, both, "Our", "Our")) == ["Ed: |Our| time."]
  expect marked(study, between(study, both, "cost", "That"))
    == ["Di: The |cost. […] That| too.", "Ed: |Our time.|"]
}

test "an offset inside a character, as in a damaged backup, loses and repeats nothing" {
  var study = Study("Damaged")
  _ = paste(edit study, "Di", "I: Where?\nDi: Far. Café née Zoë. Éire. Yes.")
  (start, end) = (Point { turn: 1, offset: 9 }, Point { turn: 1, offset: 23 })
  expect marked(study, Passage { interview: visit, start, end })
    == ["Di: Far. Caf|é née Zoë. |Éire."]
}

// The rest is a plain model, which numbers the sentences of a drawn interview as it writes them.
table Speaker | counts_as: Str {
  ana         | "Ana"
  ana_again   | "Ana"
  sam         | ""
  header      | ""
  bo          | "Bo"
}

// What follows a word.
table Ending | mark: Str | gap: Str | ends_sentence: Bool | ends_turn: Bool {
  space      | ""        | " "      | false               | false
  comma      | ","       | "  "     | false               | false
  decimal    | ".5"      | " "      | false               | false
  quoted     | ".”"      | " "      | false               | false
  stop       | "."       | " "      | true                | false
  question   | "?"       | "  "     | true                | false
  shout      | "!"       | " "      | true                | false
  line       | ""        | "\n"     | true                | false
  paragraph  | "."       | " \n \n" | true                | false
  turn       | "."       | " "      | true                | true
  cut_off    | ""        | " "      | true                | true
}

// A speaker only counts if the word starts a turn.
type Drawn = List<(Speaker, Ending)> where it.size <= 10

data Word { text: Text, gap: Text, name: Text, sentence: Int, start: Point, end: Point }

fn written(drawn: Drawn) -> (Study, List<Word>) {
  var turns = List<Turn>(), words = List<Word>(), sentence = 0, name = ""
  for index, (speaker, ending) in drawn {
    if index == 0 or drawn[index - 1].1.ends_turn {
      turns.push(Turn { speaker: speaker.name, text: "" })
      name = speaker.counts_as
    } else {
      turns[turns.size - 1].text.add(words[index - 1].gap)
    }

    (turn, text) = (turns.size - 1, "né{index}x{ending.mark}")
    start = Point { turn, offset: turns[turn].text.size }
    turns[turn].text.add(text)
    end = Point { turn, offset: turns[turn].text.size }
    words.push(Word { text, gap: ending.gap, name, sentence, start, end })
    if ending.ends_sentence { sentence += 1 }
  }

  var study = Study("Drawn"), roles = Map<Text, Role>()
  roles["ana"] = :participant("Ana")
  roles["ana_again"] = :participant("ANA")
  roles["sam"] = :interviewer
  roles["header"] = :left_out
  roles["bo"] = :participant("Bo")
  _ = study.add_interview(Interview { title: "Visit", turns, roles })
  (study, words)
}

fn modeled(words: [Word], first: Int, last: Int) -> Context {
  var added = Context {}
  for index, word in words {
    if word.name != words[first].name { continue }
    if index < first and word.sentence >= words[first].sentence - 1 {
      added.before.add("{word.text}{word.gap}")
    }

    if index > last and word.sentence <= words[last].sentence + 1 {
      added.after.add("{words[index - 1].gap}{word.text}")
    }
  }

  added
}

test "every selection of a drawn interview is widened as the model says" (drawn: Drawn) {
  (study, words) = written(drawn)
  for from in 0..words.size {
    for to in from..words.size {
      passage = Passage { interview: visit, start: words[from].start, end: words[to].end }
      for quote in evidence.quotes(evidence.excerpts_of(study.interviews[visit], passage, Set())) {
        selected = words[from..=to]
        first = from + try selected.find_where(word => word.name == quote.participant)
        last = from + try selected.find_last_where(word => word.name == quote.participant)
        added = modeled(words, first, last)
        expect around(study, quote) == added
        expect widened(study, quote)
          == Quote { ..quote, text: added.before + quote.text + added.after }
      }
    }
  }
}

test "spacing at a quote's ends takes in no further sentence" {
  expect at_home(" The rent", "rising. ")
    == "Ana: The flat is damp.| The rent is high, and it keeps rising. |I work Sundays now."
}

test "the search ends sentences where the model does" (drawn: Drawn) {
  (study, words) = written(drawn)
  for word in words.filter(it => not it.name.is_empty()) {
    whole = words.filter(it => it.sentence == word.sentence).map(it => "{it.text}{it.gap}").join("")
    expect search.sentences_with(study, word.text).map(it => "{it.text.trim()}") == [whole.trim()]
  }
}
