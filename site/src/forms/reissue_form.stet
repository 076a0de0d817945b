// Adds a corrected edition of each title whose latest one has a correction's mistake.
import locale
import ../rules/book { Book, refuse_if_changed }
import ../rules/catalog { Edition, EditionId }
import ../rules/correction { Correction, CorrectionId }
import ../rules/reissuing { Reissue }
import ../state
import ./form_dialog { FormDialog, Tick, toggle }

// What the form opened on. It doesn't follow another tab, or a title could come in unseen and
// ticked.
data Offer { correction: Correction, editions: Map<EditionId, Edition> }

fn offer(book: Book, correction: Correction) -> Offer {
  listed = reissuing.candidates(book.catalog, correction)
  Offer { correction, editions: Map.of(listed, id => (id, copy book.catalog.edition(id))) }
}

pub view ReissueForm(id: CorrectionId, correction: Correction, on.close) {
  var opened = offer(state.book, correction)
  var offered = Reissue.offered(state.catalog, correction, state.today())
  var language = state.catalog.edition(correction.origin).language
  var draft = @offered

  <FormDialog
    title="Reissue for No. {id}"
    accept="Save editions"
    save={() => save(id, @opened, @draft)}
    on.close={on.close()}
  >
    <div class="pair">
      <label>
        "Which edition" <input autofocus placeholder="revised" value={edit @draft.label}/>
      </label>
      <label>"Published" <input type="date" required value={edit @draft.published}/></label>
    </div>
    <fieldset class="titles">
      <legend>"Titles whose latest edition has this mistake"</legend>
      for source, latest in @opened.editions key source {
        <Tick is_on={@draft.ticked.has(source)} on.toggle={toggle(edit @draft.ticked, source)}>
          <span class="title">{latest.title}</span>
          <small class="muted">
            " {latest.language} · from {latest.label}, {locale.date(latest.published)}"
          </small>
        </Tick>
      }
      if @offered.ticked.size < @opened.editions.size {
        <p class="alert unticked">
          "Titles that aren't in {@language} start unticked, since fixing the {@language} doesn't fix them. Tick one only if you've corrected it too."
        </p>
      }
      <small class="muted">
        "Each new edition is right for No. {id}. Any other mistake that it inherits stays."
      </small>
    </fieldset>
  </FormDialog>
}

fn save(id: CorrectionId, opened: Offer, draft: Reissue) {
  added = draft.ticked.size.with_noun("corrected edition", "corrected editions")
  state.change("Added {added}.", book => {
    refuse_if_changed(some(copy opened), book.corrections.get(id).map(it => offer(book, it)))
    draft.save(edit book, id)
  })
}
