// Counts a theme by participant.
import ./codebook { CodeId }
import ./evidence { Excerpt }

pub data Tally { participants: Int, quotes: Int, by_participant: Map<Text, Int> }

pub fn Tally.new(excerpts: [Excerpt], theme: CodeId) -> Tally {
  // The figures count the quotes that the page shows.
  spec shown = evidence.quotes_for(excerpts, theme)
  claim result.quotes == shown.size
  claim every name: Text {
    result.quotes_from(name) == shown.count(quote => quote.participant == name)
  }

  claim result.participants == evidence.participants(excerpts, theme).size

  // A row adds up, and has a square for each person who's counted and nobody else.
  claim result.by_participant.values().sum() == result.quotes
  claim every name: Text {
    result.by_participant.has(name) == evidence.participants(excerpts, theme).has(name)
  }

  quotes = evidence.quotes_for(excerpts, theme)
  var by_participant = Map<Text, Int>()
  for at, quote in quotes {
    invariant every name: Text {
      by_participant.has(name) == any it in quotes[..at] { it.participant == name }
    }

    by_participant.increment(quote.participant)
  }

  Tally {
    participants: evidence.participants(excerpts, theme).size,
    quotes: quotes.size,
    by_participant,
  }
}

pub fn Tally.quotes_from(self, name: Str) -> Int { @by_participant.get(name) else 0 }
