// Records many sales of one edition at once.
import time { Date }
import uploads
import ../rules/book { Refusal }
import ../rules/catalog { EditionId }
import ../rules/describe
import ../rules/sales
import ../rules/sales_list { SalesList }
import ../state
import ./edition_select { EditionSelect }
import ./form_dialog { FormDialog }

const most_shown = 5

pub view ImportForm(on.close) {
  var edition: EditionId? = none
  var text = ""
  var today = state.today()
  var problem: Text? = none

  fn save() {
    sold = @edition else fail Refusal { reason: "Choose the edition." }
    found = sales_list.read(state.book, @text, sold, @today).sales
    if found.is_empty() {
      fail Refusal { reason: "There are no new sales in that list." }
    }

    state.change(
      "Recorded {found.size.with_noun("sale", "sales")}.",
      book => sales.record_all(edit book, found),
    )

    on.close()
  }

  action open(file: File) {
    restart if running

    if await Files.read_text(file) is some(contents) {
      (@text, @problem) = (contents, none)
    } else {
      @problem = "That file isn't UTF-8 text. Save it as CSV UTF-8, or paste its rows."
    }
  }

  <FormDialog
    title="Import sales"
    accept="Record these sales"
    problem={@problem}
    on.submit={save() catch refusal { @problem = refusal.reason }}
    on.close={on.close()}
  >
    <EditionSelect chosen={edit @edition} editions={state.catalog.editions.keys()}/>
    <label>
      "Its buyers, one to a row"
      <textarea
        class="rows"
        placeholder="Ann Ure, ann@example.com, 2026-03-09"
        value={edit @text}
      ></textarea>
    </label>
    <div class="row">
      <uploads.FileButton
        accept=".csv,.tsv,.txt"
        multiple={false}
        on.files={for file in value { open(file) }}
      >
        "Open a CSV file"
      </uploads.FileButton>
      <small class="muted">"A row with no date like 2026-03-09 is dated today."</small>
    </div>
    if @edition is some(sold)
        and not @text.is_blank()
        and preview(@text, sold, @today) is some(list) {
      <Preview list={list}/>
    }
  </FormDialog>
}

// Saving says why a list can't be read, so a half-typed one needn't.
fn preview(text: Str, edition: EditionId, today: Date) -> SalesList? {
  sales_list.read(state.book, text, edition, today) catch _ { none }
}

view Preview(list: SalesList) {
  <div class="alert stack preview" role="status">
    <p>
      <strong>{list.sales.size.with_noun("new sale", "new sales")}</strong>
      if not list.sales.is_empty() { ": {first_few(list.sales.map(sale => sale.name))}" }
    </p>
    if list.repeats > 0 {
      <p>"Skipping {list.repeats.with_noun("row", "rows")} for a buyer who already has it."</p>
    }
    if not list.unread.is_empty() {
      <p class="danger">
        "There's no email address, or more than one, in row {first_few(list.unread.map(row => "{row}"))}. "
        "If a row has several, head the right column “Buyer email”."
      </p>
    }
  </div>
}

fn first_few(items: [Text]) -> Text {
  if items.size <= most_shown { return describe.listed(items) }
  "{items[..most_shown].join(", ")} and {items.size - most_shown} more"
}
