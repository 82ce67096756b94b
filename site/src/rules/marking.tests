import ./interview { InterviewId }
import ./passage { Point }

fn mark(start: Size, end: Size) -> Mark {
  passage = Passage {
    interview: InterviewId(1),
    start: Point { turn: 0, offset: start },
    end: Point { turn: 0, offset: end },
  }

  Mark { passage, span: Span { start, end }, color: :blue }
}

test "overlapping marks get their own lanes, and a free lane is used again" {
  laid_out = runs("abcdefgh", [mark(1, 4), mark(3, 7), mark(5, 6)])
  expect laid_out.map(run => "{run.text}{run.stripes.map(stripe => "{stripe.lane}").join("")}")
    == ["a", "bc0", "d01", "e1", "f10", "g1", "h"]
  expect laid_out[4].innermost() == mark(5, 6)
}

test "the runs spell out the whole turn" (spans: List<(u8, u8)>) {
  text = "Le café était fermé 🏠 hier."
  marks = spans.map(((start, size)) => mark(start % 20, start % 20 + size % 12 + 1))
  expect runs(text, marks).map(run => run.text).join("") == text
}
