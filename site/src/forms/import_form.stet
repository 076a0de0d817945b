// Records many sales at once, from one edition's list or a shop's whole export.
import time { Date }
import uploads
import widgets/tabs
import ../rules/book { Refusal }
import ../rules/catalog { EditionId }
import ../rules/describe
import ../rules/sales
import ../rules/sales_list { SalesList }
import ../state
import ./edition_select { EditionSelect }
import ./form_dialog { ReportingDialog }
import ./shop_export { shop_export }
import ./shop_preview { ShopPreview }
import ./shop_questions { ColumnChoices, Picks, Products, Refunds, Statuses }

const most_shown = 5

table Kind | tab: Str                | field: Str                    | example: Str                           | hint: Str {
  list     | "One edition"           | "Its buyers, one to a row"    | "Ann Ure, ann@example.com, 2026-03-09" | "A row with no date like 2026-03-09 is dated today."
  shop     | "A shop's whole export" | "The export, with its header" | "Date, Product, Email, Status"         | "Or paste it above. Yarn and refunds can stay in."
}

pub view ImportForm(on.close) {
  var kind = Kind.list
  var edition: EditionId? = none
  var text = ""
  var today = state.today()
  var problem: Text? = none
  live shop = shop_export(if @kind == :shop { @text } else { "" }, on.answer: @problem = none)
  live list = if @kind == :list and @edition is some(sold) and not @text.is_blank() {
    preview(@text, sold, @today)
  } else {
    none
  }

  fn save_list() {
    sold = @edition else fail Refusal { reason: "Choose the edition." }
    found = sales_list.read(state.book, @text, sold, @today).sales
    if found.is_empty() {
      fail Refusal { reason: "There are no new sales in that list." }
    }

    state.change(
      "Recorded {found.size.with_noun("sale", "sales")}.",
      book => sales.record_all(edit book, found),
    )
  }

  action open(file: File) {
    restart if running

    if await Files.read_text(file) is some(contents) {
      (@text, @problem) = (contents, none)
    } else {
      @problem = "That file isn't UTF-8 text. Save it as CSV UTF-8, or paste its rows."
    }
  }

  <ReportingDialog
    title="Import sales"
    accept="Record these sales"
    save={() => if @kind == :shop { @shop.save() } else { save_list() }}
    problem={edit @problem}
    on.close={on.close()}
  >
    <tabs.Tabs
      id="import"
      aria-label="What to import"
      items={Kind.all}
      selected={@kind}
      on.select={(@kind, @problem) = (value, none)}
    >
      view label(kind) { {kind.tab} }
    </tabs.Tabs>
    <tabs.Panel id="import" class="stack import">
      if @kind == :list {
        <EditionSelect chosen={edit @edition} editions={state.catalog.editions.keys()}/>
      }
      <label>
        {@kind.field}
        <textarea class="rows" placeholder={@kind.example} value={edit @text}></textarea>
      </label>
      <div class="row">
        <uploads.FileButton
          accept=".csv,.tsv,.txt"
          multiple={false}
          on.files={for file in value { open(file) }}
        >
          "Open a CSV file"
        </uploads.FileButton>
        <small class="muted">{@kind.hint}</small>
      </div>
      if @kind == :shop {
        <ShopSteps shop={@shop}/>
      } else if @list is some(list) {
        <Preview list={list}/>
      }
    </tabs.Panel>
    view summary() {
      if @list is some(list) {
        <Totals new_sales={list.sales.size} left_out={list.unread.size}/>
      } else if @shop.has_preview {
        <Totals
          new_sales={@shop.counts.new_sales}
          left_out={@shop.counts.left_out}
          struck={@shop.struck}
        />
      }
    }
  </ReportingDialog>
}

// The preview may be far below, so these go beside the button that records it.
view Totals(new_sales: Int, left_out: Int, struck: Int = 0) {
  <ul class="totals" aria-label="What this will record">
    <li class="badge">{new_sales.with_noun("new sale", "new sales")}</li>
    if left_out > 0 {
      <li class="badge danger">"{left_out.with_noun("row", "rows")} left out"</li>
    }
    if struck > 0 {
      <li class="badge warning">"{struck.with_noun("sale", "sales")} to strike out"</li>
    }
  </ul>
}

// Each step shows once those that it depends on are answered.
view ShopSteps(shop: shop_export) {
  if shop.file_problem is some(reason) { <p class="alert danger">{reason}</p> }
  if shop.file.rows.is_empty() { return }

  <ColumnChoices shop={shop}/>
  if not shop.columns.has_required() {
    <p class="alert warning">"Choose the columns for email, product and date, to go on."</p>
    return
  }

  <Products shop={shop}/>
  <Statuses shop={shop}/>
  if not shop.has_preview {
    <p class="alert warning">
      "Say above whether the day or the month comes first, to see the preview."
    </p>
    return
  }

  <Picks shop={shop}/>
  <Refunds shop={shop}/>
  <ShopPreview shop={shop}/>
}

// Saving says why a list can't be read, so a half-typed one needn't.
fn preview(text: Str, edition: EditionId, today: Date) -> SalesList? {
  sales_list.read(state.book, text, edition, today) catch _ { none }
}

view Preview(list: SalesList) {
  <div class="alert stack preview" role="status">
    <p>
      <strong>{list.sales.size.with_noun("new sale", "new sales")}</strong>
      if not list.sales.is_empty() { ": {first_few(list.sales.map(sale => sale.name))}" }
    </p>
    if list.repeats > 0 {
      <p>"Skipping {list.repeats.with_noun("row", "rows")} for a buyer who already has it."</p>
    }
    if not list.unread.is_empty() {
      <p class="danger">
        "There's no email address, or more than one, in row {first_few(list.unread.map(row => "{row}"))}. "
        "If a row has several, head the right column “Buyer email”."
      </p>
    }
  </div>
}

fn first_few(items: [Text]) -> Text {
  if items.size <= most_shown { return describe.listed(items) }
  "{items[..most_shown].join(", ")} and {items.size - most_shown} more"
}
