import avatar { Avatar }
import icons { Icon }
import ../rules/context { Context }
import ../rules/evidence { Quote }
import ../rules/passage { Passage }
import ../state/desk
import ../state/editing
import ./code_chip { CodeChip }

pub view QuotesByParticipant(quotes: [Quote], with_context: Bool = false) {
  for name in Set.of(quotes.map(quote => quote.participant)) {
    <section class="speaker-quotes">
      <h4><Avatar name={name} aria-hidden="true"/><span class="who">{name}</span></h4>
      for quote in quotes if quote.participant == name {
        <QuoteCard quote={quote} with_context={with_context}/>
      }
    </section>
  }
}

view QuoteCard(quote: Quote, with_context: Bool) {
  coding = desk.current.coding_of(quote.passage)
  added = if with_context { context.around(desk.current, quote) } else { Context {} }

  <figure class="quote">
    <blockquote>
      if not added.before.is_empty() { <span class="context">{added.before}</span> }
      {quote.text}
      if not added.after.is_empty() { <span class="context">{added.after}</span> }
    </blockquote>
    if not coding.memo.is_empty() {
      <p class="memo"><Icon name={icons.sticky_note}/>" {coding.memo}"</p>
    }
    <figcaption>
      for code in coding.codes { <CodeChip id={code}/> }
      <SourceLink to={quote.passage}/>
    </figcaption>
  </figure>
}

pub view SourceLink(to: Passage) {
  source = desk.current.interviews.get(to.interview) else return

  <button
    class="link source"
    data-tip="Read it in the transcript"
    on.click={editing.show_in_transcript(to)}
  >
    {source.title} <Icon name={icons.arrow_up_right}/>
  </button>
}
