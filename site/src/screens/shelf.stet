// The printed copies in stock, and the slip that belongs in each.
import icons { Icon }
import widgets/dialog
import ../forms/edition_select { EditionSelect }
import ../parts/wording { EntryView, MissingWording }
import ../rules/catalog { EditionId }
import ../rules/correction { CorrectionId }
import ../rules/describe
import ../rules/entry { Entry }
import ../rules/outbox
import ../rules/shelf { Copies }
import ../rules/slips
import ../rules/trace
import ../state

pub view ShelfScreen() {
  live stocked = state.catalog.editions.keys().filter(id => state.book.shelf(id).copies() > 0)
  live others = state.catalog.editions.keys().filter(id => not @stocked.has(id))

  <header>
    <hgroup>
      <h1>"The shelf"</h1>
      <p>"A buyer who gets a copy with its slip inside needs no notice of what the slip says."</p>
    </hgroup>
  </header>
  if @stocked.is_empty() {
    <p class="empty">"There are no printed copies on the shelf."</p>
  }
  <ul class="piles">
    for edition in @stocked key edition { <Pile edition={edition}/> }
  </ul>
  if not @others.is_empty() { <StockForm editions={@others}/> }
}

view Pile(edition: EditionId) {
  // The sheet stays as it was at the press, since that's what Done records.
  var printing: List<Entry>? = none
  live name = state.catalog.edition(edition).name()
  live copies = state.book.shelf(edition).copies()
  live slip = slips.slip_for(state.book, edition)
  live entries = entry.on_slip(state.book, edition, @slip)
  live to_open = slips.copies_to_open(state.book, edition)
  live was_printed = state.book.outbox.slips.has(edition)
  live is_print_stale = outbox.is_print_stale(state.book, edition)

  fn print() {
    @printing = @entries
    state.note_departure(outbox.of_slip(state.book, edition))
  }

  <li class="card pile">
    <div class="stack">
      <h2>{@name}</h2>
      <label class="copies">
        "Copies"
        <input
          inputmode="numeric"
          aria-label="Copies of {@name}"
          value={@copies}
          on.change={recount(edition, value)}
        />
      </label>
      <p class="job" class.due={@to_open > 0}>
        {describe.shelf_job(state.book.shelf(edition), @slip)}
      </p>
      if @is_print_stale {
        <p class="alert warning changed">
          "The slips that you last printed are out of date. Done records those, and not what's needed now."
        </p>
      }
      <HeldBack edition={edition}/>
      <MissingWording entries={@entries}/>
      <div class="row">
        if not @slip.is_empty() {
          <button aria-label="Print slips for {@name}" on.click={print()}>
            <Icon name={icons.printer}/>"Print slips"
          </button>
        }
        if @to_open > 0 or @is_print_stale {
          // The key keeps a double click from recording the slip that's shown as well.
          <button
            key={@was_printed}
            class="primary"
            aria-label="Done for {@name}"
            on.click={mark_done(edition, @slip)}
          >
            <Icon name={icons.check}/>"Done"
          </button>
        }
      </div>
    </div>
    if not @slip.is_empty() { <Slip name={@name} entries={@entries}/> }
    if @printing is some(printed) {
      <Sheet name={@name} entries={printed} count={max(@to_open, 1)} on.close={@printing = none}/>
    }
  </li>
}

table to_check(found: trace.Standing) -> Str? {
  :unchecked      => "this translation"
  :sizes_unknown  => "its sizes"
  :source_unknown => "its chart"
  else            => none
}

// A slip leaves out a correction that its edition hasn't been checked for.
view HeldBack(edition: EditionId) {
  for id, correction in state.book.corrections key id {
    if not correction.is_withdrawn()
        and to_check(trace.standing(state.catalog, correction, edition)) is some(what) {
      <p class="alert warning held-back">
        <span>
          "Check {what} for "
          <a href="#corrections/{Int(id)}">"No. {id}"</a>
          " before you sell it."
        </span>
      </p>
    }
  }
}

view Slip(name: Str, entries: [Entry]) {
  <div class="slip">
    <p class="slip-title"><strong>"Errata"</strong>" {name}"</p>
    for it in entries { <EntryView entry={it} names_copies={false}/> }
    if not state.book.designer.is_empty() {
      <p class="signed">"With apologies, {state.book.designer}"</p>
    }
  </div>
}

// An open dialog is printed in place of the page.
view Sheet(name: Str, entries: [Entry], count: Int, on.close) {
  <dialog.Dialog class="slip-sheet" aria-label="Slips for {name}" on.close={on.close()}>
    <div class="row sheet-tools">
      <h2>{count.with_noun("slip", "slips")}</h2>
      <button class="end" on.click={on.close()}>"Close"</button>
      <button class="primary" autofocus on.click={Window.print()}>
        <Icon name={icons.printer}/>"Print"
      </button>
    </div>
    <div class="sheet">
      for _ in 0..count { <Slip name={name} entries={entries}/> }
    </div>
  </dialog.Dialog>
}

view StockForm(editions: [EditionId]) {
  var chosen: EditionId? = none
  var copies: Copies? = none

  fn submit() {
    recount(@chosen else return, @copies else return)
    (@chosen, @copies) = (none, none)
  }

  <section>
    <h2>"Shelve another edition"</h2>
    <form class="row stock" on.submit={submit()}>
      <EditionSelect chosen={edit @chosen} editions={editions}/>
      <label class="copies">
        "How many" <input required inputmode="numeric" value={edit @copies}/>
      </label>
      <button>"Add to the shelf"</button>
    </form>
  </section>
}

fn recount(edition: EditionId, copies: Copies) {
  done = "Counted {copies.with_noun("copy", "copies")} of {state.catalog.edition(edition).name()}."
  state.attempt(done, book => slips.recount(edit book, edition, copies))
}

fn mark_done(edition: EditionId, slip: [CorrectionId]) {
  done = "Recorded the slips in {state.catalog.edition(edition).name()}."
  state.attempt(done, book => outbox.mark_slips(edit book, edition, slip))
}
