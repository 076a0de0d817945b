// What importing a shop's export would do.
import fields
import icons { Icon }
import extra/data_table
import ../state
import ./shop_export { shop_export }
import ./shop_questions { Pages }

pub view ShopPreview(shop: shop_export) {
  (counts, struck) = (shop.counts, shop.struck)

  <section class="stack">
    <h3>"Preview of {shop.file.rows.size.with_noun("row", "rows")}"</h3>
    <div class="alert stack preview" role="status">
      <p><strong>{counts.new_sales.with_noun("new sale", "new sales")}</strong></p>
      if counts.new_sales > 0 {
        <ul>
          for at, (name, count) in shop.preview.by_edition key at {
            <li>"{count.with_commas()} of {name}"</li>
          }
        </ul>
      }
      <p>{counts.repeats.with_noun("repeat", "repeats")}</p>
      <p>"{counts.not_patterns.with_commas()} not a pattern"</p>
      <p>"{counts.not_sales.with_commas()} not a sale"</p>
      <p class.danger={counts.left_out > 0}>"{counts.left_out.with_commas()} left out"</p>
      if struck > 0 {
        <p class="struck">
          <strong>"{struck.with_noun("sale", "sales")} in your book will be struck out."</strong>
        </p>
      }
    </div>
  </section>
  if counts.left_out > 0 { <LeftOut shop={shop}/> }
}

data LeftOutRow { reason: Text, cells: Text }
LeftOutRow is fields.Fields

const columns = [
  data_table.column("reason", "Row and reason", sortable: false),
  data_table.column("cells", "It says", sortable: false, cell_class: "wrap"),
]

view LeftOut(shop: shop_export) {
  live reasons = Map.of_pairs(shop.preview.left_out())
  live rows = shop.file.rows.filter_map(row => LeftOutRow {
    reason: "Row {row.number}: {(try @reasons.get(row.number)).label}",
    cells: row.cells.filter(cell => not cell.is_blank()).join(", "),
  })

  live table = data_table.table(@rows, row => row.reason, columns)

  fn download() {
    text = shop.file.extract(Set.of(@reasons.keys()))
    Files.download(Files.from_bytes("left-out-{state.today()}.csv", "text/csv", text.bytes))
  }

  <section class="stack left-out">
    <h3>"Left out"</h3>
    <data_table.Table table={@table} label="Rows left out">
      view cell(row, field) {
        if field == "cells" { <span class="muted cells">{row.cells}</span> } else { {row.reason} }
      }
    </data_table.Table>
    <Pages table={@table} label="rows left out"/>
    <div class="row">
      <button type="button" on.click={download()}>
        <Icon name={icons.download}/>"Download these rows"
      </button>
      <small class="muted">"They come with the header, to mend and import again."</small>
    </div>
  </section>
}
