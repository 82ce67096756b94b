// Replaces a phrase across the study, once the researcher has seen its matches.
import widgets/dialog
import widgets/toasts
import ../rules/field_edits { NameClash }
import ../rules/replacing { Match, Plan }
import ../rules/study { Study }
import ../rules/typed_name
import ../state/desk
import ./effects_notice { EffectsNotice }
import ./match_table { MatchTable }

pub view ReplaceDialog(on.close) {
  var phrase = ""
  var replacement = ""
  var unticked = Set<Match>()

  // The matches don't follow the study, or one that she hadn't seen could slip in, already ticked.
  var sought = ""
  var searched = desk.current
  live matches = replacing.matches(@searched, @sought)
  live has_searched = not is_blank(@phrase) and @phrase == @sought
  live is_listed = @has_searched and @searched == desk.current

  live ticked = @matches.filter(it => not @unticked.has(it))
  live plan = if is_blank(@replacement) { Plan {} } else { Plan(@searched, @ticked, @replacement) }
  live clashes = @plan.fields.clashes(@searched)
  live effects = @searched.effects_of(@plan.turns)
  live can_replace =
    @is_listed and @plan != Plan {} and @clashes.is_empty() and not @effects.is_refused()

  fn find() {
    if @phrase != @sought { @unticked.clear() }
    desk.catch_up()
    (@searched, @sought) = (desk.current, @phrase)
  }

  fn save() {
    desk.catch_up()
    if desk.current != @searched { return }
    desk.change((edit study) => replacing.replace_in(edit study, @plan)) catch _ {
      panic("its clashes and effects were checked")
    }

    toasts.show("Replaced {@ticked.size.with_noun("match", "matches")}.", kind: :success)
    on.close()
  }

  <dialog.AlertDialog class="roomy" aria-label="Replace a phrase" on.close={on.close()}>
    <h2>"Replace across the study"</h2>
    <form on.submit={find()}>
      <div class="phrases">
        <label>"Phrase" <input value={edit @phrase} autofocus/></label>
        <label>"Replacement" <input value={edit @replacement}/></label>
        <button disabled={is_blank(@phrase)}>"Find matches"</button>
      </div>
    </form>
    <div class="stack" role="status">
      if @is_listed and not @matches.is_empty() {
        if is_blank(@replacement) {
          <p class="alert warning">"Type a replacement, such as “[removed]”."</p>
        }
        for clash in @clashes { <p class="alert danger">{described(clash, @searched)}</p> }
        <EffectsNotice effects={@effects}/>
      } else if @has_searched and not @is_listed {
        <p class="alert warning">
          "The study has changed, so nothing was replaced. Find the matches again."
        </p>
      }
    </div>
    // The buttons come first, so that the keys needn't pass every match to reach them.
    <div class="row">
      <strong class="count" role="status">
        if @is_listed and @matches.is_empty() {
          "No matches."
        } else if @is_listed {
          "{@matches.size.with_noun("match", "matches")}, {@ticked.size.with_commas()} ticked."
        }
      </strong>
      <button on.click={on.close()}>"Cancel"</button>
      <button class="primary" disabled={not @can_replace} on.click={save()}>
        "Replace ticked"
      </button>
    </div>
    if @is_listed and not @matches.is_empty() {
      <MatchTable within={@searched} matches={@matches} unticked={edit @unticked}/>
    }
  </dialog.AlertDialog>
}

fn is_blank(typed: Str) -> Bool { typed_name.key(typed).is_empty() }

fn described(clash: NameClash, within: Study) -> Text {
  kind = match clash.field {
    :participant(_) => "The participants"
    :label(id, _) => "In “{within.interviews[id].title}”, the labels"
    else => "The codes"
  }

  "{kind} “{clash.first}” and “{clash.second}” would have the same name. Untick that match, or change the replacement."
}
