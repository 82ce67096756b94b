// The name above a turn. Its menu is also the way to code without a pointer.
import icons { Icon }
import widgets/menus
import ../rules/bookmark { Bookmark }
import ../rules/interview { Interview, InterviewId }
import ../rules/passage { Passage, Point }
import ../state/desk
import ../state/editing

pub view SpeakerMenu(id: InterviewId, within: Interview, turn: Size) {
  said = within.turns.get(turn) else return
  name = within.name_of(said.speaker)
  whole = Passage {
    interview: id,
    start: Point { turn, offset: 0 },
    end: Point { turn, offset: said.text.size },
  }

  <menus.Menu class="plain speaker" aria-label="{name}, turn {turn + 1}">
    view label() { {name} <Icon name={icons.chevron_down}/> }
    <menus.MenuItem on.click={editing.begin(whole)}>"Code this whole turn"</menus.MenuItem>
    <hr/>
    for speaker, _ in within.roles {
      <menus.RadioItem checked={speaker == said.speaker} on.click={give_turn(whole, speaker)}>
        "Said by {within.distinct_name_of(speaker)}"
      </menus.RadioItem>
    }
  </menus.Menu>
}

fn give_turn(whole: Passage, speaker: Str) {
  held = Bookmark(whole, desk.current)
  desk.change_at(held, (edit study, it) => study.set_speaker(it.interview, it.start.turn, speaker))
}
