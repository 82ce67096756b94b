// Finds the themes that occur together. They're counted in answers, which are participants' turns,
// so coding one answer in many small pieces doesn't make a pair look stronger.
import ./codebook { CodeId, Codebook }
import ./evidence { Excerpt }
import ./interview { InterviewId }

pub table Closeness | label: Str {
  same_words        | "On the same words"
  same_answer       | "In the same answer"
}

pub data Answer {
  key interview: InterviewId,
  key turn: Int,
  participant: Text,
  excerpts: List<Excerpt>,
}

pub fn answers(evidence: [Excerpt]) -> List<Answer> {
  var by_turn = Map<(InterviewId, Int), Answer>()
  for excerpt in evidence {
    (interview, turn) = (excerpt.passage.interview, excerpt.turn)
    blank = Answer { interview, turn, participant: excerpt.participant, excerpts: [] }
    by_turn.get_or_insert((interview, turn), blank).excerpts.push(excerpt)
  }

  by_turn.values().sorted_by(answer => (Int(answer.interview), answer.turn))
}

pub fn Answer.joins(self, first: CodeId, second: CodeId, closeness: Closeness) -> Bool {
  @excerpts.any(
    a => a.themes.has(first)
      and @excerpts.any(
        b => b.themes.has(second) and (closeness == :same_answer or a.span.overlaps(b.span))
      )
  )
}

pub proof fn joins_either_way(answer: Answer, first: CodeId, second: CodeId, closeness: Closeness) {
  claim answer.joins(first, second, closeness) == answer.joins(second, first, closeness)
}

// Two themes, in either order.
pub data Pair { first: CodeId, second: CodeId }

pub fn Pair.new(a: CodeId, b: CodeId) -> Pair {
  if Int(a) <= Int(b) { Pair { first: a, second: b } } else { Pair { first: b, second: a } }
}

// A code always occurs with the themes above it, so such a pair says nothing.
pub fn Pair.is_nested(self, codebook: Codebook) -> Bool {
  codebook.is_within(@first, @second) or codebook.is_within(@second, @first)
}

pub data Strength { answers: Int = 0, participants: Set<Text> = Set() }

// Has only the pairs that do occur together.
pub fn strengths(codebook: Codebook, coded: [Answer], closeness: Closeness) -> Map<Pair, Strength> {
  var found = Map<Pair, Strength>()
  for answer in coded {
    for pair in answer.possible_pairs() {
      if not answer.joins(pair.first, pair.second, closeness) { continue }
      edit strength = found.get_or_insert(pair, Strength {})
      strength.answers += 1
      strength.participants.add(answer.participant)
    }
  }

  found.retain((pair, _) => not pair.is_nested(codebook))
  found
}

fn Answer.possible_pairs(self) -> Set<Pair> {
  var themes = Set<CodeId>(), pairs = Set<Pair>()
  for excerpt in @excerpts { themes.add_all(excerpt.themes) }
  for first in themes {
    for second in themes { pairs.add(Pair(first, second)) }
  }

  pairs
}
