// Lays out the underlines of one turn, so that passages which overlap can all be seen.
import ./codebook { Color }
import ./passage { Passage, Span }

// One underline. It has no color if its passage has no code.
pub data Mark { passage: Passage, span: Span, color: Color? }

// A mark keeps one lane for its whole length, and lane 0 is nearest to the words.
pub data Stripe { mark: Mark, lane: Int }

// A stretch of the turn in which no mark starts or ends.
pub data Run { key start: Size, text: Text, stripes: List<Stripe> }

pub fn runs(text: Str, marks: [Mark]) -> List<Run> {
  stripes = assign_lanes(marks)
  var edges: List<Size> = [0, text.size]
  for mark in marks { edges.extend([mark.span.start, mark.span.end]) }
  edges.sort()

  var found = List<Run>()
  for at in 1..edges.size {
    if edges[at - 1] == edges[at] { continue }
    span = Span { start: edges[at - 1], end: edges[at] }
    under = stripes.filter(stripe => stripe.mark.span.overlaps(span))
    found.push(Run { start: span.start, text: span.cut_from(text), stripes: under })
  }

  found
}

fn assign_lanes(marks: [Mark]) -> List<Stripe> {
  // No underline shares its lane with one that it overlaps.
  claim every later, a in result {
    every b in result[..later] { a.lane != b.lane or not a.mark.span.overlaps(b.mark.span) }
  }

  var stripes = List<Stripe>()
  for mark in marks {
    var lane = 0
    while stripes.any(other => other.lane == lane and other.mark.span.overlaps(mark.span)) {
      lane += 1
    }

    stripes.push(Stripe { mark, lane })
  }

  stripes
}

// The mark that a click on the run means. It's the shortest, since a longer one can be clicked
// somewhere else.
pub fn Run.innermost(self) -> Mark? {
  @stripes.min_by(stripe => stripe.mark.span.end - stripe.mark.span.start)?.mark
}
