// What the designer is asked about a shop's export.
import fields
import locale
import extra/data_table
import ../rules/buyer { Format }
import ../rules/catalog { EditionId }
import ../rules/product { Link, Target }
import ../rules/shop_date { DateOrder }
import ../rules/shop_file { Columns }
import ../rules/shop_import { Product, Question }
import ../rules/title { titles }
import ../state
import ./form_dialog { Tick }
import ./shop_export { shop_export }

pub view ColumnChoices(shop: shop_export) {
  (header, now) = (shop.file.header, shop.columns)

  <section class="stack">
    <h3>"Columns"</h3>
    <div class="choices">
      <Column
        label="Email"
        header={header}
        at={now.email}
        on.choose={shop.choose_columns(Columns { ..now, email: value })}
      />
      <Column
        label="Product"
        header={header}
        at={now.product}
        on.choose={shop.choose_columns(Columns { ..now, product: value })}
      />
      <Column
        label="Date"
        header={header}
        at={now.date}
        on.choose={shop.choose_columns(Columns { ..now, date: value })}
      />
      <Column
        label="Status"
        is_optional
        header={header}
        at={now.status}
        on.choose={shop.choose_columns(Columns { ..now, status: value })}
      />
      <Column
        label="Whole or first name"
        is_optional
        header={header}
        at={now.name}
        on.choose={shop.choose_columns(Columns { ..now, name: value })}
      />
      <Column
        label="Last name"
        is_optional
        header={header}
        at={now.last_name}
        on.choose={shop.choose_columns(Columns { ..now, last_name: value })}
      />
    </div>
    if shop.needs_date_order {
      <label>
        "Which comes first in its dates?"
        <select
          class.unanswered={shop.answers.date_order is none}
          value={shop.answers.date_order}
          on.change={shop.choose_date_order(value)}
        >
          <option value="">"Choose…"</option>
          for order in DateOrder.all { <option value={order.name}>{order.label}</option> }
        </select>
      </label>
    }
  </section>
}

view Column(label: Str, is_optional: Bool = false, header: [Text], at: Int?, on.choose: Int?) {
  <label>
    {label}
    <select
      class.unanswered={at is none and not is_optional}
      value={at}
      on.change={on.choose(value)}
    >
      <option value="">
        if is_optional { "None" } else { "Choose…" }
      </option>
      for index, heading in header key index {
        <option value="{index}">
          if heading.is_blank() { "Column {index + 1}" } else { {heading} }
        </option>
      }
    </select>
  </label>
}

// A long table is in pages, and a short one needs no buttons for them.
pub view Pages<T: fields.Fields + Owned + Copy>(table: data_table.table<T>, label: Str) {
  if table.records.size > data_table.Query {}.page_size {
    <data_table.Footer table={table} label="Pages of {label}"/>
  }
}

data ProductRow { at: Int, name: Text }
ProductRow is fields.Fields

const product_columns = [
  data_table.column("name", "Product", sortable: false, cell_class: "wrap"),
  data_table.column("target", "Linked to", has_data: false),
  data_table.column("format", "Sold as", has_data: false),
]

pub view Products(shop: shop_export) {
  live products = shop.preview.products
  live rows =
    List.filled_by(@products.size, at => ProductRow { at, name: @products[at].label.shown })
  live table = data_table.table(@rows, row => row.name, product_columns)

  <section class="stack products">
    <h3>"Products"</h3>
    <p class="muted">
      "Link one to a title, and each row's date decides its edition. The book remembers these links."
    </p>
    <data_table.Table table={@table} label="Products" empty="No row names a product.">
      view cell(row, field) {
        if @products.get(row.at) is some(it) {
          match field {
            "name" => <span>
              "{it.label.shown} " <small class="muted">{it.rows.with_noun("row", "rows")}</small>
            </span>
            "target" => <TargetChoice sold={it} on.link={shop.link(it.label.id, value)}/>
            else => <FormatChoice sold={it} on.link={shop.link(it.label.id, value)}/>
          }
        }
      }
    </data_table.Table>
    <Pages table={@table} label="products"/>
  </section>
}

view TargetChoice(sold: Product, on.link: Link) {
  live by_title = titles(state.catalog).map((title, first) => {
    edition = state.catalog.edition(first)
    (Target.title(title), "{edition.title} ({edition.language})")
  })

  live editions = state.catalog.editions.map((id, edition) => (Target.edition(id), edition.name()))
  live targets = [Target.not_a_pattern] + (@by_title + @editions).map(((target, _)) => target)

  <select
    aria-label="Link for {sold.label.shown}"
    class="target"
    class.unanswered={sold.link.target is none}
    value={if sold.link.target is some(target) { "{target}" } else { "" }}
    on.change={on.link(Link { ..sold.link, target: @targets.first_where(it => "{it}" == value) })}
  >
    <option value="">"Choose…"</option>
    <option value="{Target.not_a_pattern}">"Not a pattern"</option>
    for (heading, group) in [("A title, by date", @by_title), ("One edition", @editions)]
        key heading {
      <optgroup label={heading}>
        for (target, name) in group key "{target}" { <option value="{target}">{name}</option> }
      </optgroup>
    }
  </select>
}

view FormatChoice(sold: Product, on.link: Link) {
  if sold.link.target is some(:title(_) | :edition(_)) {
    <select
      aria-label="Format of {sold.label.shown}"
      value={sold.link.format}
      on.change={on.link(Link { ..sold.link, format: value })}
    >
      for format in Format.all { <option value={format.name}>{format.label}</option> }
    </select>
  }
}

pub view Statuses(shop: shop_export) {
  if not shop.preview.statuses.is_empty() {
    <section class="stack statuses">
      <h3>"Statuses that count as sales"</h3>
      <div class="ticks">
        for status in shop.preview.statuses key status.label.id {
          name = if status.label.id.is_empty() { "No status" } else { status.label.shown }
          <Tick
            aria-label={name}
            is_on={status.is_ticked}
            on.toggle={shop.tick_status(status.label.id, not status.is_ticked)}
          >
            "{name} " <small class="muted">{status.rows.with_noun("row", "rows")}</small>
          </Tick>
        }
      </div>
    </section>
  }
}

data PickRow { at: Int, sale: Text }
PickRow is fields.Fields

const pick_columns = [
  data_table.column("sale", "Sale", sortable: false, cell_class: "wrap"),
  data_table.column("edition", "Edition", has_data: false),
]

pub view Picks(shop: shop_export) {
  live questions = shop.preview.questions
  live rows = List.filled_by(@questions.size, at => {
    Question { row, product: name, order } = @questions[at]
    PickRow {
      at,
      sale: "Row {row}: {order.name} bought {name} on {locale.date(order.occasion.date)}",
    }
  })

  live table = data_table.table(@rows, row => row.sale, pick_columns)

  if not @questions.is_empty() {
    <section class="stack picks">
      <h3>"Editions to pick"</h3>
      <p class="muted">
        "These are dated before the first edition, or on the day a later one came out. Or they're printed, and the shelf has only an earlier edition than their date gives."
      </p>
      <data_table.Table table={@table} label="Editions to pick">
        view cell(row, field) {
          if field == "edition" and @questions.get(row.at) is some(question) {
            <EditionChoice question={question} on.pick={shop.pick(question.row, value)}/>
          } else {
            "{@table.cell_text(row, field)}"
          }
        }
      </data_table.Table>
      <Pages table={@table} label="editions to pick"/>
    </section>
  }
}

view EditionChoice(question: Question, on.pick: EditionId?) {
  <select
    aria-label="Edition for row {question.row}"
    class.unanswered={question.order.edition is none}
    value={question.order.edition}
    on.change={on.pick(value)}
  >
    <option value="">"Leave it out"</option>
    for id in question.order.covers key id {
      edition = state.catalog.editions.get(id) else continue
      <option value="{id}">"{edition.label}, {locale.date(edition.published)}"</option>
    }
  </select>
}

pub view Refunds(shop: shop_export) {
  if not shop.preview.offers.is_empty() {
    <section class="stack refunds">
      <h3>"Strike out refunded sales?"</h3>
      <p class="muted">
        "These are in your book, but the file doesn't count them as sales. Only those that you tick are struck out."
      </p>
      for offer in shop.preview.offers key "{offer.sale}" {
        bought = offer.sale.purchase
        <Tick is_on={offer.is_ticked} on.toggle={shop.toggle_strike(offer.sale)}>
          "{offer.buyer}: {offer.edition} "
          <small class="muted">
            "{offer.sale.email}, {bought.format.label}, {locale.date(bought.date)}"
            if not bought.slip.is_empty() { ", with its slip" }
            if offer.sale.alike > 1 { " ({offer.sale.nth} of {offer.sale.alike})" }
          </small>
        </Tick>
      }
    </section>
  }
}
