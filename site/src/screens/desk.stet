// The first screen: what needs doing, and how every edition stands with every mistake.
import fields
import extra/data_table
import ../forms/correction_form { RecordButton }
import ../parts/standing { Labeled, Mark }
import ../rules/catalog { EditionId }
import ../rules/correction { CorrectionId }
import ../rules/describe
import ../rules/tally
import ../rules/trace { Standing }
import ../state
import ./to_do { FirstSteps, ToDo }

pub view Desk() {
  live checks = tally.checks(state.book)

  <header>
    <hgroup>
      <h1>"Who needs to know?"</h1>
      <p>
        "Each mistake is traced into every edition that inherited it, and on to whoever holds one."
      </p>
    </hgroup>
    <RecordButton/>
  </header>
  <dl class="stats">
    <div>
      <dt>"Buyers with a faulty copy"</dt>
      <dd>"{tally.faulty_holders(state.book)} " <small>"of {state.book.buyers.size}"</small></dd>
    </div>
    <div><dt>"Notices to send"</dt><dd>"{state.drafts.size}"</dd></div>
    <div><dt>"Shelf copies to see to"</dt><dd>"{tally.copies_to_open(state.book)}"</dd></div>
    <div><dt>"Translations to check"</dt><dd>"{@checks.size}"</dd></div>
  </dl>
  if state.book.corrections.is_empty() { <FirstSteps/> } else { <ToDo/> }
  <StandingChart/>
}

data ChartRow { id: Int, edition: Text, owners: Int }
ChartRow is fields.Fields

const first_columns: List<data_table.Column> = [
  data_table.column("edition", "Edition", cell_class: "wrap"),
  data_table.column("owners", "Buyers", width: 90),
]

// Editions run down it, and the corrections that stand run across.
view StandingChart() {
  live mistakes = state.book.corrections.filter((_, it) => not it.is_withdrawn())
  live rows = state.catalog.editions.map((id, edition) => ChartRow {
    id: Int(id),
    edition: edition.name(),
    owners: tally.owners(state.book, id),
  })

  live columns = first_columns + @mistakes.map((id, correction) => {
    data_table.column(
      "{id}",
      "No. {id}: {state.catalog.part_name(correction.part)}",
      has_data: false,
    )
  })

  live table = data_table.table(@rows, row => "{row.id}", @columns, is_paged: false)

  if not @mistakes.is_empty() {
    <section class="standing-chart">
      <h2>"Where each mistake stands"</h2>
      <data_table.Table
        table={@table}
        label="Where each mistake stands"
        cards={false}
        class="pin-first"
      >
        view cell(row, field) {
          if field.to_int() is some(number) {
            <ChartCell id={CorrectionId(number)} edition={EditionId(row.id)}/>
          } else {
            "{@table.cell_text(row, field)}"
          }
        }
      </data_table.Table>
      <p class="row key">
        for each_standing in [Standing.faulty, :fixed, :unchecked, :other_sizes, :clear] {
          <Labeled standing={each_standing}/>
        }
      </p>
    </section>
  }
}

view ChartCell(id: CorrectionId, edition: EditionId) {
  correction = state.book.corrections.get(id) else return
  found = trace.standing(state.catalog, correction, edition)

  <a
    href="#corrections/{Int(id)}"
    data-tip="{standing.label(found)}: No. {id}, {describe.heading(state.catalog, correction)}"
  >
    <Mark standing={found}/>
    <span class="sr-only">{standing.label(found)}</span>
  </a>
}
