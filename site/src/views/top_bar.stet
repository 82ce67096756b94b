import icons { Icon }
import widgets/tabs
import ../state/desk
import ../state/place { Screen }
import ./study_menu { StudyMenu }

pub view TopBar() {
  <header class="top-bar">
    <h1>"Interview Coding Desk"</h1>
    <tabs.Tabs
      id="screens"
      aria-label="Screens"
      items={Screen.all}
      selected={place.screen}
      on.select={place.show(value)}
    >
      view label(screen) { {screen.label} }
    </tabs.Tabs>
    <div class="row tools">
      <button
        class="ghost icon"
        aria-label="Undo"
        data-tip="Undo"
        disabled={not desk.can_undo}
        on.click={desk.step_back()}
      >
        <Icon name={icons.undo_2}/>
      </button>
      <button
        class="ghost icon"
        aria-label="Redo"
        data-tip="Redo"
        disabled={not desk.can_redo}
        on.click={desk.step_forward()}
      >
        <Icon name={icons.redo_2}/>
      </button>
      <StudyMenu/>
    </div>
  </header>
}
