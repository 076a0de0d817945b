// One correction: what it says, where it has spread, and whom it concerns.
import fields
import locale
import extra/data_table
import ../parts/wording { Change }
import ../rules/correction { Correction, CorrectionId }
import ../rules/describe
import ../rules/tally
import ../state
import ./trace_view { TraceView }

pub view CorrectionPage(id: CorrectionId, correction: Correction) {
  <header>
    <hgroup>
      <p class="eyebrow">
        <a href="#corrections">"Corrections"</a>" · No. {id} · {locale.date(correction.recorded)}"
      </p>
      <h1>{describe.heading(state.catalog, correction)}</h1>
      <p class="scope">
        {describe.sizes(state.catalog, correction, correction.sizes)}
        if correction.part is :chart(_) { ". The chart is in {pattern_names(correction)}." }
      </p>
    </hgroup>
  </header>
  if correction.withdrawal is some(withdrawal) {
    <p class="alert warning">"Withdrawn on {locale.date(withdrawal.date)}. {withdrawal.reason}"</p>
  }
  <div class="columns">
    <div class="card stack">
      <Change wording={correction.wording} is_withdrawn={correction.is_withdrawn()}/>
    </div>
    for language, wording in correction.translations key language {
      <div class="card stack">
        <p class="eyebrow">"In {language} · {wording.place}"</p>
        <Change wording={wording} is_withdrawn={correction.is_withdrawn()}/>
      </div>
    }
  </div>
  if not correction.is_withdrawn() { <TraceView id={id} correction={correction}/> }
  <Holders id={id} correction={correction}/>
}

fn pattern_names(correction: Correction) -> Text {
  describe.listed(
    state.catalog.patterns_with(correction.part).map(id => state.catalog.pattern(id).name)
  )
}

data HolderRow { email: Text, name: Text, copies: Text, told: Text }
HolderRow is fields.Fields

const not_yet = "Not yet"

fn holder_row(holder: tally.Concerned) -> HolderRow {
  HolderRow {
    email: "{holder.email}",
    name: holder.name,
    copies: holder.editions.map(id => state.catalog.edition(id).name()).join("; "),
    told: match holder.told {
      some(telling) => "By {telling.channel.name}, {locale.date(telling.date)}"
      none => not_yet
    },
  }
}

view Holders(id: CorrectionId, correction: Correction) {
  live title = if correction.is_withdrawn() {
    "Who had been told"
  } else {
    "Who holds a faulty copy"
  }

  live rows = tally.concerned(state.book, id, correction).map(it => holder_row(it))
  live columns = [
    data_table.column("name", "Buyer"),
    data_table.column("copies", "Copies", cell_class: "wrap"),
    data_table.column("told", if correction.is_withdrawn() { "Followed up" } else { "Told" }),
  ]
  live table = data_table.table(@rows, row => row.email, @columns, default_sort: "name")

  <section class="holders">
    <h2>{@title}</h2>
    <data_table.Table table={@table} label={@title} empty="Nobody.">
      view cell(row, field) {
        match field {
          "name" => <a href="#buyers/{row.email}">{row.name}</a>
          "told" if row.told == not_yet => <a class="badge warning" href="#notices/{row.email}">
            {not_yet}
          </a>
          else => "{@table.cell_text(row, field)}"
        }
      }
    </data_table.Table>
    if @table.page_count > 1 { <data_table.Footer table={@table}/> }
  </section>
}
