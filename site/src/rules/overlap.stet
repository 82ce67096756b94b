// Finds the themes that occur together. They're counted in answers, which are participants' turns,
// so coding one answer in many small pieces doesn't make a pair look stronger.
import ./codebook { CodeId, Codebook }
import ./evidence { Excerpt }
import ./interview { InterviewId }

pub table Closeness | label: Str {
  same_words        | "On the same words"
  same_answer       | "In the same answer"
}

pub data Answer {
  key interview: InterviewId,
  key turn: Int,
  participant: Text,
  excerpts: List<Excerpt>,
}

spec fn is_answer_in(answer: Answer, evidence: [Excerpt]) -> Bool {
  answer.excerpts.first()?.participant == answer.participant
    and identical(
      answer.excerpts[..],
      evidence.filter(it => it.passage.interview == answer.interview and it.turn == answer.turn),
    )
}

pub fn answers(evidence: [Excerpt]) -> List<Answer> {
  // There's one answer for each turn that has evidence, and it has just that turn's excerpts.
  claim result.all_distinct(answer => (answer.interview, answer.turn))
  claim every answer in result { is_answer_in(answer, evidence) }
  claim every excerpt in evidence {
    any answer in result {
      answer.interview == excerpt.passage.interview and answer.turn == excerpt.turn
    }
  }

  var by_turn = Map<(InterviewId, Int), Answer>()
  for at, excerpt in evidence {
    invariant every place, answer in by_turn {
      place == (answer.interview, answer.turn) and is_answer_in(answer, evidence[..at])
    }

    invariant every it in evidence[..at] { by_turn.has((it.passage.interview, it.turn)) }

    (interview, turn) = (excerpt.passage.interview, excerpt.turn)
    blank = Answer { interview, turn, participant: excerpt.participant, excerpts: [] }
    by_turn.get_or_insert((interview, turn), blank).excerpts.push(excerpt)
  }

  by_turn.values().sorted_by(answer => (Int(answer.interview), answer.turn))
}

pub fn Answer.joins(self, first: CodeId, second: CodeId, closeness: Closeness) -> Bool {
  claim result == any a in @excerpts {
    any b in @excerpts {
      shares_words = max(a.span.start, b.span.start) < min(a.span.end, b.span.end)
      a.themes.has(first) and b.themes.has(second) and (closeness == :same_answer or shares_words)
    }
  }

  @excerpts.any(
    a => a.themes.has(first)
      and @excerpts.any(
        b => b.themes.has(second) and (closeness == :same_answer or a.span.overlaps(b.span))
      )
  )
}

pub proof fn joins_either_way(answer: Answer, first: CodeId, second: CodeId, closeness: Closeness) {
  claim answer.joins(first, second, closeness) == answer.joins(second, first, closeness)
}

// Two themes, in either order.
pub data Pair { first: CodeId, second: CodeId }

pub fn Pair.new(a: CodeId, b: CodeId) -> Pair {
  claim Int(result.first) == min(Int(a), Int(b)) and Int(result.second) == max(Int(a), Int(b))

  if Int(a) <= Int(b) { Pair { first: a, second: b } } else { Pair { first: b, second: a } }
}

// A code always occurs with the themes above it, so such a pair says nothing.
pub fn Pair.is_nested(self, codebook: Codebook) -> Bool {
  codebook.is_within(@first, @second) or codebook.is_within(@second, @first)
}

pub data Strength { answers: Int = 0, participants: Set<Text> = Set() }

spec fn meets_in(answer: Answer, pair: Pair, closeness: Closeness) -> Bool {
  Int(pair.first) <= Int(pair.second) and answer.joins(pair.first, pair.second, closeness)
}

// Each answer in which the pair meets counts once, for whoever gave it.
spec fn is_strength_of(
  strength: Strength?,
  pair: Pair,
  coded: [Answer],
  closeness: Closeness,
) -> Bool {
  meetings = coded.count(answer => meets_in(answer, pair, closeness))
  found = strength else return meetings == 0
  meetings > 0 and found.answers == meetings and every name: Text {
    found.participants.has(name) == any answer in coded {
      answer.participant == name and meets_in(answer, pair, closeness)
    }
  }
}

// Has only the pairs that do occur together.
pub fn strengths(codebook: Codebook, coded: [Answer], closeness: Closeness) -> Map<Pair, Strength> {
  claim every pair: Pair {
    if codebook.is_within(pair.first, pair.second) or codebook.is_within(pair.second, pair.first) {
      not result.has(pair)
    } else {
      is_strength_of(result.get(pair), pair, coded, closeness)
    }
  }

  var found = Map<Pair, Strength>()
  for at, answer in coded {
    invariant every pair: Pair {
      is_strength_of(found.get(pair), pair, coded[..at], closeness)
    }

    count_answer(edit found, answer, closeness)
  }

  found.retain((pair, _) => not pair.is_nested(codebook))
  found
}

fn count_answer(edit found: Map<Pair, Strength>, answer: Answer, closeness: Closeness) {
  claim every pair: Pair {
    is_counted(
      (old found).get(pair),
      found.get(pair),
      answer.participant,
      meets_in(answer, pair, closeness),
    )
  }

  possible = answer.possible_pairs()
  for pair in possible {
    invariant every it: Pair {
      is_counted(
        (old found).get(it),
        found.get(it),
        answer.participant,
        meets_in(answer, it, closeness) and not _rest.has(it),
      )
    }

    if not answer.joins(pair.first, pair.second, closeness) { continue }
    edit strength = found.get_or_insert(pair, Strength {})
    strength.answers += 1
    strength.participants.add(answer.participant)
  }
}

// A pair that meets has one more answer, from this participant, and any other is as it was.
spec fn is_counted(before: Strength?, after: Strength?, participant: Text, meets: Bool) -> Bool {
  if not meets { return identical(after, before) }
  now = after else return false
  now.answers == (before?.answers else 0) + 1 and every name: Text {
    now.participants.has(name)
      == (name == participant or (before is some(was) and was.participants.has(name)))
  }
}

fn Answer.possible_pairs(self) -> Set<Pair> {
  claim every pair: Pair { result.has(pair) == meets_in(self, pair, :same_answer) }

  var themes = Set<CodeId>(), pairs = Set<Pair>()
  for excerpt in @excerpts { themes.add_all(excerpt.themes) }
  prove every theme: CodeId {
    themes.has(theme) == any excerpt in @excerpts { excerpt.themes.has(theme) }
  }

  for first in themes {
    invariant every it in pairs { is_among(it, themes) }
    invariant every it: Pair {
      if is_among(it, themes) and not _rest.has(it.first) { pairs.has(it) }
    }

    for second in themes { pairs.add(Pair(first, second)) }
  }

  pairs
}

spec fn is_among(pair: Pair, themes: Set<CodeId>) -> Bool {
  Int(pair.first) <= Int(pair.second) and themes.has(pair.first) and themes.has(pair.second)
}
