// Reads the browser's selection as a passage of the transcript that's showing.
import browser
import page
import ../rules/bookmark { Bookmark }
import ../rules/passage { Passage, Point }
import ../rules/snapping
import ./desk
import ./editing
import ./place

var bookmark: Bookmark? = none

pub live selected = @bookmark?.passage_in(desk.current)

// A mouse's selection is coded as soon as it's made, but a finger or the keys may go on adjusting
// theirs, and so are offered a button.
var is_mouse_down = false

pub fn listen() {
  @bookmark = none
  document.on_selectionchange(_ => {
    @bookmark = if @is_mouse_down { none } else { read().map(it => Bookmark(it, desk.current)) }
  })

  document.on_pointercancel(_ => @is_mouse_down = false)
  document.on_pointerup(_ => if @is_mouse_down { release_mouse() })
}

pub fn press_mouse() {
  release_mouse.stop()
  @is_mouse_down = true
}

// The wait lets a double click become a triple one, and lets a click clear an old selection.
action release_mouse() {
  restart if running

  await sleep(180ms)
  @is_mouse_down = false
  if read() is some(passage) { begin_coding(passage) }
}

pub fn begin_coding(passage: Passage) {
  document.get_selection()?.remove_all_ranges()
  @bookmark = none
  editing.begin(passage)
}

// A passage that's reached from another screen may be anywhere in a long transcript.
pub fn scroll_to_open_passage() {
  line = document.query_selector("#open-line") else return
  box = line.get_bounding_client_rect()
  top = max(page.rect(".reader")?.y else 0.0, 0.0)
  if box.top < top or box.bottom > F64(Window.size().1) { line.scroll_into_view(block: :center) }
}

pub fn is_empty() -> Bool { document.get_selection()?.is_collapsed else true }

// A selection may start or end on a speaker's name or in the margin, so this goes by the runs of
// words that it touches.
fn read() -> Passage? {
  interview = try place.interview_id
  selection = try document.get_selection()
  if selection.is_collapsed { return none }
  (first, last) = (selection.get_range_at(0), selection.get_range_at(selection.range_count - 1))
  runs = document.query_selector_all(".reader .run")
  first_run = try runs.first_where(run => first.intersects_node(run))
  last_run = try runs.last_where(run => last.intersects_node(run))
  start = try point_in(first_run, first.start_container, first.start_offset)
  end = try point_in(last_run, last.end_container, last.end_offset)
  snapping.to_whole_words(
    Passage { interview, start, end },
    desk.current.interviews[interview].turns,
  )
}

// The point of the run that's nearest to a place in the document. The browser's offsets aren't in
// bytes, so this measures the text that comes before the place.
fn point_in(run: Element, node: Node, offset: Int) -> Point? {
  before = Range()
  before.select_node_contents(run)
  if before.compare_point(node, offset) <= 0 { before.set_end(node, offset) }
  start = try number(run, "data-start")
  Point { turn: try number(run, "data-turn"), offset: start + before.to_string().size }
}

fn number(element: Element, attribute: Str) -> Size? {
  Size.of(try element.get_attribute(attribute)?.to_int())
}
