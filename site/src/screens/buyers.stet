// Everyone who has bought something.
import email { Email }
import fields
import icons { Icon }
import extra/data_table { DataTable }
import ../forms/import_form { ImportForm }
import ../forms/sale_form { SaleForm }
import ../rules/buyer { Buyer }
import ../rules/describe
import ../rules/notices
import ../state

data BuyerRow { name: Text, email: Text, editions: Text, owed: Text }
BuyerRow is fields.Fields

fn buyer_row(email: Email, buyer: Buyer) -> BuyerRow {
  editions = Set.of(buyer.purchases.map(bought => bought.edition))
  BuyerRow {
    name: buyer.name,
    email: "{email}",
    editions: editions.map(id => state.catalog.edition(id).name()).join("; "),
    owed: describe.news(notices.owed(state.book, buyer)),
  }
}

const columns = [
  data_table.column("name", "Buyer"),
  data_table.column("email", "Email", cell_class: "wide-only"),
  data_table.column("editions", "Owns", cell_class: "wrap"),
  data_table.column("owed", "To be told", cell_class: "wrap"),
]

pub view Buyers() {
  var is_selling = false
  var is_importing = false
  live rows = state.book.buyers.map((email, buyer) => buyer_row(email, buyer))
  live table = data_table.table(@rows, row => row.email, columns, default_sort: "name")

  <header>
    <hgroup>
      <h1>"Buyers"</h1>
      <p>"Each email address is one person, however many times they buy."</p>
    </hgroup>
    if not state.catalog.editions.is_empty() {
      <div class="row">
        <button on.click={@is_importing = true}><Icon name={icons.upload}/>"Import sales"</button>
        <button class="primary" on.click={@is_selling = true}>
          <Icon name={icons.plus}/>"Record a sale"
        </button>
      </div>
    }
  </header>
  if state.catalog.editions.is_empty() {
    <p class="empty">
      <span>
        "There's nothing to sell yet. "
        <a href="#patterns">"Add a pattern and an edition"</a>
        " first."
      </span>
    </p>
  } else {
    <DataTable table={@table} label="Buyers" empty="No sales have been recorded yet.">
      view cell(row, field) {
        match field {
          "name" => <a href="#buyers/{row.email}">{row.name}</a>
          "owed" if not row.owed.is_empty() => <a class="danger" href="#notices/{row.email}">
            {row.owed}
          </a>
          else => "{@table.cell_text(row, field)}"
        }
      }
    </DataTable>
  }
  if @is_importing { <ImportForm on.close={@is_importing = false}/> }
  if @is_selling { <SaleForm on.close={@is_selling = false}/> }
}
