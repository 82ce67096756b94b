// The strongest pairs, and the answers in which the chosen pair meets.
import ../rules/marking { Mark }
import ../rules/overlap { Answer, Pair }
import ../state/desk
import ../state/pairs
import ./code_chip { CodeChip }
import ./marked_text { Underlined }
import ./quote_card { SourceLink }

const listed_pairs = 5

pub view PairDetails() {
  <h2>"Most widely shared"</h2>
  if pairs.ranked.is_empty() {
    <p class="muted">
      "No two themes meet yet. They will once passages with different codes overlap."
    </p>
  }
  <ol class="ranking">
    for pair in pairs.ranked[..min(listed_pairs, pairs.ranked.size)] key pair {
      <li>
        <button class="plain" aria-pressed={pair == pairs.chosen} on.click={pairs.choose(pair)}>
          <PairName pair={pair}/>
          <small>{pairs.strengths[pair].participants.size.with_noun("person", "people")}</small>
        </button>
      </li>
    }
  </ol>
  if pairs.chosen is some(pair) { <Meetings pair={pair}/> }
}

view PairName(pair: Pair) {
  <span><CodeChip id={pair.first}/>" + "<CodeChip id={pair.second}/></span>
}

view Meetings(pair: Pair) {
  strength = pairs.strengths.get(pair) else return
  people = strength.participants.size.with_noun("participant", "participants")

  <h3><PairName pair={pair}/></h3>
  <p class="muted strength">
    "Together in {strength.answers.with_noun("answer", "answers")}, from {people}."
  </p>
  for answer in pairs.answers if answer.joins(pair.first, pair.second, pairs.closeness) {
    <Meeting answer={answer} pair={pair}/>
  }
}

// The coded words of one answer, underlined in their themes' colors.
view Meeting(answer: Answer, pair: Pair) {
  said = desk.current.interviews.get(answer.interview)?.turns.get(answer.turn) else return
  marks = marks_for(answer, pair)

  <figure class="quote">
    <blockquote>
      for run in marking.runs(said.text, marks) {
        if run.stripes.is_empty() and not run.text.is_blank() {
          " … "
        } else {
          <Underlined text={run.text} stripes={run.stripes}/>
        }
      }
    </blockquote>
    <figcaption>
      <strong>{answer.participant}</strong>
      if marks.first() is some(first) { <SourceLink to={first.passage}/> }
    </figcaption>
  </figure>
}

fn marks_for(answer: Answer, pair: Pair) -> List<Mark> {
  var marks = List<Mark>()
  for theme in [pair.first, pair.second] {
    for excerpt in answer.excerpts {
      if not excerpt.themes.has(theme) { continue }
      marks.push(Mark {
        passage: excerpt.passage,
        span: excerpt.span,
        color: desk.codebook.color(theme),
      })
    }
  }

  marks
}
