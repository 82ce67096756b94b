// Gives the open passage's words to someone else, if they're all in one turn.
import icons { Icon }
import widgets/menus
import ../rules/interview { Interview }
import ../rules/passage { Passage }
import ../state/editing

pub view GiveMenu(within: Interview, open: Passage) {
  said = within.turns.get(open.start.turn) else return
  others = within.roles.keys().filter(speaker => speaker != said.speaker)
  newcomer = within.new_interviewer()

  if open.end.turn != open.start.turn or (others.is_empty() and newcomer is none) { return }

  <menus.Menu class="small">
    view label() { <Icon name={icons.speech}/> "Give to another speaker" }
    for speaker in others {
      <menus.MenuItem on.click={editing.give_to(speaker)}>
        "Said by {within.distinct_name_of(speaker)}"
      </menus.MenuItem>
    }
    if newcomer is some(speaker) {
      <menus.MenuItem on.click={editing.give_to(speaker)}>
        "Said by a new interviewer"
      </menus.MenuItem>
    }
  </menus.Menu>
}
