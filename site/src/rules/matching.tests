import ./splice { Splice }

// The text, with each match in angle brackets.
fn marked(text: Str, phrase: Str) -> Text {
  var finder = Finder(phrase)
  splice.applied(text, finder.find_all(text)
    .map(it => Splice { start: it.start, end: it.end, text: "<{it.cut_from(text)}>" }))
}

test marked {
  "Ana’s rent, said ANA to Anabel.", "ana" => "<Ana>’s rent, said <ANA> to Anabel."
  "Anaʼs, Diana, Ana2, (Ana)", " Ana "     => "<Ana>ʼs, Diana, Ana2, (<Ana>)"
  "At St Mary’s with Pérez.", "st mary's"  => "At <St Mary’s> with Pérez."
  "Pérez, Pe\u{301}rez", "Perez"           => "Pérez, Pe\u{301}rez"
  "Pérez, Pe\u{301}rez", "PÉREZ"           => "<Pérez>, <Pe\u{301}rez>"
  "Jose\u{301}", "Jose"                    => "Jose\u{301}"
  "Mill\n\nRoad, MillRoad", "mill  road"   => "<Mill\n\nRoad>, MillRoad"
  "A\u{ad}na, Ana\u{ad}bel", "Ana"         => "<A\u{ad}na>, Ana\u{ad}bel"
  "ha ha ha", "ha ha"                      => "<ha ha> ha"
  "aha ha ha", "ha ha"                     => "aha <ha ha>"
  "Ο ΝΊΚΟΣ", "Νίκος"                       => "Ο <ΝΊΚΟΣ>"
  "❤\u{fe0f}Ana", "Ana"                    => "❤\u{fe0f}<Ana>"
  "我住在北京。北京2008", "北京"           => "我住在<北京>。<北京>2008"
  "我叫Ana吧、マネージャーAna", "ana"      => "我叫<Ana>吧、マネージャー<Ana>"
  "ผมชื่อสมชายครับ", "สมชาย"                  => "ผมชื่อ<สมชาย>ครับ"
  "A blank", " \u{200b}"                   => "A blank"
}

type Kind = letter | unspaced | sign | space | unseen

table Glyph  | text: Str  | kind: Kind {
  small      | "a"        | :letter
  capital    | "A"        | :letter
  accented   | "á"        | :letter
  combined   | "A\u{301}" | :letter
  sharp      | "ß"        | :letter
  plain_s    | "s"        | :letter
  digit      | "2"        | :letter
  chinese    | "京"       | :unspaced
  straight   | "'"        | :sign
  curled     | "ʼ"        | :sign
  space      | " "        | :space
  line       | "\n"       | :space
  zero_width | "\u{200b}" | :unseen
}

fn spelled(glyphs: [Glyph]) -> Text { glyphs.map(it => it.text).join("") }

fn is_match(glyphs: [Glyph], first: Int, last: Int, phrase: Str) -> Bool {
  before = glyphs[..first].last_where(it => it.kind != :unseen)?.kind
  after = glyphs[last + 1..].first_where(it => it.kind != :unseen)?.kind
  typed_name.key(spelled(glyphs[first..last + 1])) == typed_name.key(phrase)
    and [(glyphs[first].kind, before), (glyphs[last].kind, after)].all(
      ((edge, neighbor)) => edge == :unspaced or (edge is :letter | :sign and neighbor != :letter)
    )
}

type Phrase = List<Glyph> where it.size <= 3
type Parts = List<Glyph?> where it.size <= 12

// A part that's none stands for the phrase.
test "the matches are those that comparing every stretch as a name finds" (
  phrase: Phrase,
  parts: Parts,
) {
  var glyphs = List<Glyph>()
  for part in parts {
    if part is some(glyph) { glyphs.push(glyph) } else { glyphs.extend(phrase) }
  }

  var expected = "", first = 0
  while first < glyphs.size {
    ends = List.filled_by(glyphs.size - first, more => first + more)
    if ends.first_where(it => is_match(glyphs, first, it, spelled(phrase))) is some(last) {
      expected.add("<{spelled(glyphs[first..last + 1])}>")
      first = last + 1
    } else {
      expected.add(glyphs[first].text)
      first += 1
    }
  }

  expect marked(spelled(glyphs), spelled(phrase)) == expected
}
