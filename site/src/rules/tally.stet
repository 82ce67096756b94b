// Counts a theme by participant.
import ./codebook { CodeId }
import ./evidence { Excerpt }

pub data Tally { participants: Int, quotes: Int, by_participant: Map<Text, Int> }

pub fn Tally.new(excerpts: [Excerpt], theme: CodeId) -> Tally {
  quotes = evidence.quotes_for(excerpts, theme)
  var by_participant = Map<Text, Int>()
  for quote in quotes { by_participant.increment(quote.participant) }
  Tally {
    participants: evidence.participants(excerpts, theme).size,
    quotes: quotes.size,
    by_participant,
  }
}

pub fn Tally.quotes_from(self, name: Str) -> Int { @by_participant.get(name) else 0 }
