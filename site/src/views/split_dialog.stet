// A table on which to sort a code's passages into piles. The first pile keeps the old code.
import icons { Icon }
import router
import extra/sortable
import widgets/dialog
import widgets/toasts
import ../rules/codebook { CodeId }
import ../rules/evidence { Quote }
import ../rules/passage { Passage }
import ../rules/splitting { Pile }
import ../state/desk

pub view SplitDialog(source: CodeId, name: Str, on.close) {
  live cards = desk.current.passages_with(source)
  var piles: List<Pile> = [Pile { name, passages: @cards }, Pile {}, Pile {}]
  var is_nested = true
  live labels = List.filled_by(@piles.size, index => pile_label(index, @piles[index]))
  live lists = @piles.map(pile => pile.passages)
  live board = sortable.board(
    @lists,
    card => card,
    card => spoken_name(card),
    on.move: move(value.id, value.to.list, value.to.index),
  )
  live problem = splitting.problem(desk.codebook, @piles[1..])
  live has_begun = @piles[1..].any(pile => not pile.passages.is_empty())

  task guard_piles {
    run while @has_begun

    await router.ask_before_leaving("Discard these piles?")
  }

  // A passage moves when another tab divides a turn, and its card then goes back to the first pile.
  task follow_other_tabs {
    restart on @cards

    for edit pile in @piles { pile.passages.retain(card => @cards.has(card)) }
    unsorted = @cards.filter(card => not @piles.any(pile => pile.passages.has(card)))
    @piles[0].passages.append(unsorted)
  }

  fn move(card: Passage, to: Int, position: Int) {
    for edit pile in @piles { pile.passages.retain(other => other != card) }
    @piles[to].passages.insert(position, card)
  }

  fn split() {
    _ = desk.change(
      (edit study) => splitting.split(edit study, source, @piles[1..], @is_nested)
    ) catch _ {
      panic("the piles' names were checked")
    }

    toasts.show("Split “{name}”.", kind: :success)
    on.close()
  }

  action cancel() {
    skip if running

    if @has_begun
        and not await dialog.confirm(
          "Discard these piles?",
          accept: "Discard",
          decline: "Keep sorting",
        ) {
      return
    }

    await on.close()
  }

  <dialog.AlertDialog class="sorting-table" aria-label="Split {name}" on.close={cancel()}>
    <div class="heading">
      <hgroup>
        <h2>"Split “{name}”"</h2>
        <p>
          "Drag its passages into piles, or use each card’s buttons. Every new pile becomes a code."
        </p>
      </hgroup>
      <button on.click={@piles.push(Pile {})}><Icon name={icons.plus}/>"Add a pile"</button>
    </div>
    <div class="piles">
      for index, pile in @piles key index {
        <section class="pile">
          <PileHeading index={index} name={edit @piles[index].name} size={pile.passages.size}/>
          <sortable.Column board={@board} index={index} label={@labels[index]} class="cards">
            view row(card) {
              <Card card={card} pile={index} labels={@labels} on.send={move(card, value, 0)}/>
            }
          </sortable.Column>
        </section>
      }
    </div>
    <footer>
      <label class="aside">
        <input type="checkbox" checked={edit @is_nested}/>"Keep the new codes inside “{name}”"
      </label>
      <span class="muted problem" role="status">{@problem else ""}</span>
      <button on.click={cancel()}>"Cancel"</button>
      <button class="primary" disabled={@problem is not none} on.click={split()}>
        "Split code"
      </button>
    </footer>
  </dialog.AlertDialog>
}

view PileHeading(index: Int, edit name: Text, size: Int) {
  <div class="pile-heading">
    if index == 0 {
      <strong>"Stays in “{@name}”"</strong>
    } else {
      <input
        aria-label="Name of pile {index}"
        placeholder="Name pile {index}"
        autofocus={index == 1}
        value={edit @name}
      />
    }
    <span class="badge">{size}</span>
  </div>
}

view Card(card: Passage, pile: Int, labels: [Text], on.send: Int) {
  live quotes = quotes_in(card)

  <div class="passage-card">
    for quote in @quotes {
      <p><span>{quote.text}</span>" "<small>"— {quote.participant}"</small></p>
    }
    if @quotes.is_empty() { <p class="muted">{spoken_name(card)}</p> }
    <div class="row senders">
      for other, label in labels if other != pile key other {
        <button class="small" on.click={on.send(other)}>{label}</button>
      }
    </div>
  </div>
}

fn pile_label(index: Int, pile: Pile) -> Text {
  if pile.name.is_blank() { "Pile {index}" } else { pile.name }
}

fn quotes_in(card: Passage) -> List<Quote> {
  evidence.quotes(desk.excerpts.filter(excerpt => excerpt.passage == card))
}

fn spoken_name(card: Passage) -> Text {
  quotes = quotes_in(card)
  quotes.first()?.text.first_bytes(60) else "A passage with no participant’s words"
}
