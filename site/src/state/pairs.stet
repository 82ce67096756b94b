// The pairs of themes that the Overlaps screen shows.
import ../rules/overlap { Closeness, Pair }
import ./desk

pub var closeness = Closeness.same_words
pub var is_main_only = false
var clicked: Pair? = none

pub live themes = if @is_main_only { desk.codebook.children(none) } else { desk.codebook.outline() }
pub live answers = overlap.answers(desk.excerpts)

live all_strengths = overlap.strengths(desk.codebook, @answers, @closeness)

pub live strengths =
  @all_strengths.filter((pair, _) => @themes.has(pair.first) and @themes.has(pair.second))

pub live most_answers = @strengths.map((_, strength) => strength.answers).max() else 0

pub live ranked = @strengths.keys().sorted_by(pair => rank(pair))
pub live chosen = @ranked.min_by(pair => pair != @clicked)

// A pair that many people raised comes before one that a few people kept raising. Of two that tie,
// the one that's deeper in the tree says more.
fn rank(pair: Pair) -> (Int, Int, Int) {
  depth = desk.codebook.lineage(pair.first).size + desk.codebook.lineage(pair.second).size
  (-@strengths[pair].participants.size, -@strengths[pair].answers, -depth)
}

pub fn set_closeness(closeness: Closeness) { @closeness = closeness }

pub fn set_main_only(is_main_only: Bool) { @is_main_only = is_main_only }

pub fn choose(pair: Pair) { @clicked = pair }
