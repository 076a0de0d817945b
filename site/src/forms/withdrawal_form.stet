// Withdraws a correction that turned out to be wrong.
import unicode
import ../rules/correcting
import ../rules/correction { Correction, CorrectionId, Withdrawal }
import ../rules/trace { Standing }
import ../rules/withdrawing
import ../state
import ./form_dialog { FormDialog }

pub view WithdrawalForm(id: CorrectionId, correction: Correction, on.close) {
  var reason = ""
  var changes_back = true
  var today = state.today()
  live told = state.book.buyers.count((_, buyer) => buyer.was_given(id))
  live reversal = withdrawing.reversal(state.catalog, id, correction, @today)

  fn save() {
    withdrawal = Withdrawal { date: state.today(), reason: unicode.trim(@reason) }
    withdraw(id, withdrawal, @changes_back and @reversal is not none)
  }

  <FormDialog
    title="Withdraw No. {id}"
    accept="Withdraw it"
    save={() => save()}
    on.close={on.close()}
  >
    <p class="outcome">
      "It comes off every notice and slip. "
      if @told == 0 {
        "No buyer has been told of it."
      } else {
        "A follow-up is drafted for the {@told.with_noun("buyer who was", "buyers who were")} told."
      }
    </p>
    <label>"Why, for the follow-up" <textarea autofocus value={edit @reason}></textarea></label>
    if @reversal is not none {
      (fixed, unchecked) = (names(correction, :fixed), names(correction, :unchecked))
      <div class="alert warning stack reversal">
        if not fixed.is_empty() { <p>"The change was printed in {fixed}."</p> }
        if not unchecked.is_empty() {
          <p>"It may be in {unchecked}. To change it back, cancel and check that first."</p>
        }
        <label>
          <input type="checkbox" checked={edit @changes_back}/>
          "Record a correction that changes it back"
        </label>
      </div>
    }
  </FormDialog>
}

fn names(correction: Correction, standing: Standing) -> Text {
  editions = trace.editions_that_are(state.catalog, correction, standing)
  editions.map(id => state.catalog.edition(id).name()).join("; ")
}

fn withdraw(id: CorrectionId, withdrawal: Withdrawal, changes_back: Bool) {
  if changes_back {
    done = "Withdrew No. {id}, and recorded No. {correcting.next_id(state.book)}."
    state.change(done, book => withdrawing.withdraw_and_reverse(edit book, id, withdrawal))
  } else {
    state.change("Withdrew No. {id}.", book => withdrawing.withdraw(edit book, id, withdrawal))
  }
}
