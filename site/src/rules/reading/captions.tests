// Writes drawn words as captions, and reads them back.
import ../transcript { Turn }
import ./samples { after_question, read_back }

table Markup | written: Str                      | meant: Str {
  word       | "rent"                            | "rent"
  italic     | "<i>so high</i>"                  | "so high"
  in_word    | "un<B><u>fair</u></B>."           | "unfair."
  spaced     | "<c.loud.red> no </c>"            | "no"
  colored    | `<font color="#ff0">red</font>`   | "red"
  foreign    | "<lang fr>café</lang>"            | "café"
  timed      | "a<00:00:01.250> b"               | "a b"
  ampersand  | "gas &amp; light"                 | "gas & light"
  brackets   | "1 &lt; 2&nbsp;&gt; 0"            | "1 < 2 > 0"
  twice      | "&amp;lt; &amp;amp;"              | "&lt; &amp;"
  about_tags | "&lt;v Bo&gt;&lt;i&gt;&lt;/v&gt;" | "<v Bo><i></v>"
  aside      | "<laughs> <I mean> 1 < 2"         | "<laughs> <I mean> 1 < 2"
  note       | "NOTE this"                       | "NOTE this"
}

table Voice | opening: Str | closing: Str {
  closed    | "<v #>"      | "</v>"
  open      | "<v.loud #>" | ""
  late      | "<v #>\n"    | "\n</v>"
  styled    | "<i><v #>"   | "</v></i>"
  colon     | "<b>#:</b> " | ""
}

table Comment | text: Str {
  nothing     | ""
  one_line    | "NOTE she seems tired\n\n"
  block       | "NOTE\nQ: ask again\nlater\n\n"
}

type Speaker = q | ana

data Cue {
  speaker: Speaker,
  voice: Voice,
  first: Markup,
  rest: List<(Bool, Markup)>,
  after: Comment,
}

const cue_time = "00:01.000 --> 00:02.000"

test "captions give just the words that were said, each to its speaker" (cues: List<Cue>) {
  var pasted = each("WEBVTT\n\n", "\u{feff}WEBVTT\n\nSTYLE\n::cue \{\ncolor: red }\n\n", "")
  var said = List<Turn>()
  for cue in cues {
    speaker = cue.speaker.name
    var written = cue.voice.opening.replace("#", speaker) + cue.first.written
    var meant: Text = cue.first.meant
    for (wraps, it) in cue.rest {
      written.add("{if wraps { "\n" } else { " " }}{it.written}")
      meant.add(" {it.meant}")
    }

    pasted.add("{cue_time}\n{written}{cue.voice.closing}\n\n{cue.after.text}")
    if said.last()?.speaker == speaker {
      said[said.size - 1].text.add(" {meant}")
    } else {
      said.push(Turn { speaker, text: meant })
    }
  }

  // A label that has a line to itself starts a new paragraph.
  found = transcript.parse(pasted).map(it => Turn { ..it, text: it.text.replace("\n", " ") })
  expect found == said
}

fn read_cue(cue: Str) -> Text {
  turns = transcript.parse("1\n{cue_time}\n<v Sam>Why?</v>\n\n2\n{cue_time}\n{cue}")
  turns[1..].map(turn => "{turn.speaker}={turn.text}").join("|")
}

test read_cue {
  "<v Ana>I live with\nSam</v>"          => "Ana=I live with Sam"
  "<v Ana>Late.\n6:30</v>"               => "Ana=Late. 6:30"
  "<v Ana>It depends.\nUsually 6:30</v>" => "Ana=It depends. Usually 6:30"
  "<v Ana>Rent\nSam: Only that?</v>"     => "Ana=Rent|Sam=Only that?"
  "<v A>Yes,\nrent.</v><v Q>Why?</v>"    => "A=Yes, rent.|Q=Why?"
  "<v Jo &amp; Bo>Rent.</v>"             => "Jo & Bo=Rent."
  "Jo &amp; Bo:&nbsp;Rent."              => "Jo & Bo=Rent."
  "<v Ana>Rent &lt;Sam: oh?&gt; too."    => "Ana=Rent|Sam=oh?|Ana=too."
}

test read_back {
  "00:01.0 --> 00:02.0\nAna: I said\nno.\n00:02.0 --> 00:03.0\nSam: Oh." => "Ana=I said no.|Sam=Oh."
}

test "a transcript that isn't captions keeps their markup as typed" {
  words = each("I typed &amp; by mistake.", "It's <i>high</i>.", "Well.\n\nNOTE this.")
  expect after_question(words) == "Ana={words.replace("\n\n", "\n")}"
}
