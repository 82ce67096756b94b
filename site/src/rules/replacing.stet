// Replaces a phrase across a study.
import unicode
import ./field_edits { Field, FieldEdits }
import ./interview { InterviewId }
import ./matching { Finder }
import ./passage { Span }
import ./splice { Splice }
import ./study { Study }
import ./turn_edits { TurnEdits }
import ./typed_name

const context_bytes = 60

pub type Place = turn(InterviewId, Int) | field(Field)

// A participant or a label is one match, however many spans it has. `shown` has the words around
// the spans and the words in them, by turns.
pub data Match { place: Place, spans: List<Span>, shown: List<Text> }

// Names, titles and memos come first, since the turns' matches could bury them.
pub fn matches(within: Study, phrase: Str) -> List<Match> {
  var finder = Finder(phrase), found = List<Match>()
  for field, text in field_edits.texts_of(within) {
    found.append(matches_at(:field(field), text, finder.find_all(text)))
  }

  for id, interview in within.interviews {
    for turn, said in interview.turns {
      found.append(matches_at(:turn(id, turn), said.text, finder.find_all(said.text)))
    }
  }

  found
}

fn matches_at(place: Place, text: Str, spans: [Span]) -> List<Match> {
  if place is :field(:participant(_) | :label(_, _)) and not spans.is_empty() {
    return [Match { place, spans, shown: in_context(text, spans) }]
  }

  spans.map(span => Match { place, spans: [span], shown: in_context(text, [span]) })
}

fn in_context(text: Str, spans: [Span]) -> List<Text> {
  var shown: List<Text> = [last_words(text[..spans[0].start])]
  for at, span in spans {
    shown.push(span.cut_from(text))
    shown.push(
      if spans.get(at + 1) is some(next) {
        text[span.end..next.start]
      } else {
        first_words(text[span.end..])
      }
    )
  }

  shown
}

fn first_words(text: Str) -> Text {
  near = text.first_bytes(context_bytes)
  if near.size == text.size { return text }
  whole = near.cut_last(' ').0
  "{if whole.is_blank() { near } else { whole }}…"
}

fn last_words(text: Str) -> Text {
  near = text.last_bytes(context_bytes)
  if near.size == text.size { return text }
  whole = near.cut(' ').1 else near
  "…{if whole.is_blank() { near } else { whole }}"
}

pub data Plan { turns: TurnEdits = TurnEdits {}, fields: FieldEdits = FieldEdits {} }

// The ticked matches are some of this study's, in the order that they were found.
pub fn Plan.new(within: Study, ticked: [Match], replacement: Str) -> Plan {
  claim replacement.is_empty() or result.turns.only_replaces()

  var by_place = Map<Place, List<Splice>>()
  for it in ticked {
    invariant replacement.is_empty()
      or every _, splices in by_place { splice.only_replace(splices) }

    added = it.spans.map(span => Splice { start: span.start, end: span.end, text: replacement })
    by_place.get_or_insert(it.place, []).append(added)
  }

  texts = field_edits.texts_of(within)
  var plan = Plan {}
  for place, splices in by_place {
    match place {
      :turn(id, turn) => plan.turns.splices[(id, turn)] = splices
      :field(it) => plan.fields.texts[it] = tidied(it, splice.applied(texts[it], splices))
    }
  }

  plan
}

// A name or a title is saved as it would be from its own dialog.
fn tidied(field: Field, text: Str) -> Text {
  match field {
    :participant(_) | :label(_, _) => typed_name.tidy(text)
    :study_title | :title(_) | :code_name(_) | :memo_origin(_, _) => unicode.trim(text)
    :passage_memo(_) | :code_memo(_, _) => text
  }
}

// The memos change first, while their passages are still where they were found.
pub fn replace_in(edit within: Study, plan: Plan) {
  // A theme's participants depend only on who spoke each turn, the tree, and each code's turns.
  claim if succeeds {
    plan.fields.keeps_people_apart(old within.interviews)
      and every id, was in old within.interviews {
        within.interviews.get(id) is some(now) and plan.fields.keeps_who_spoke(was, now)
      }
  }

  claim if succeeds {
    every id, was in old within.codebook.codes {
      within.codebook.codes.get(id) is some(now) and now.parent == was.parent
    }
  }

  claim if plan.turns.only_replaces()
      and (every passage, _ in old within.codings { passage.runs_forward() }) {
    within.codes_the_same_turns(old within)
  }

  within.edit_fields(plan.fields)
  within.edit_turns(plan.turns)
}
