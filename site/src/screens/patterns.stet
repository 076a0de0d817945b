// The patterns, and the editions that they've gone out in.
import fields
import icons { Icon }
import locale
import time { Date }
import extra/data_table
import widgets/menus
import ../forms/edition_form { EditionForm }
import ../forms/pattern_form { PatternForm }
import ../parts/knitting { Swatch }
import ../rules/catalog { Edition, EditionId, Pattern, PatternId }
import ../rules/describe
import ../rules/edition_draft { EditionDraft }
import ../rules/publishing
import ../rules/tally
import ../state

pub view Patterns() {
  var pattern_form: (PatternId?, Pattern)? = none
  var edition_form: EditionDraft? = none

  <header>
    <hgroup>
      <h1>"Patterns"</h1>
      <p>"Your designs, and every edition, collection and translation that they've gone out in."</p>
    </hgroup>
    <div class="row">
      <button
        class.primary={state.catalog.patterns.is_empty()}
        on.click={@pattern_form = (none, Pattern { name: "" })}
      >
        <Icon name={icons.plus}/>"Add a pattern"
      </button>
      if not state.catalog.patterns.is_empty() {
        <button
          class="primary"
          on.click={@edition_form = EditionDraft { published: state.today() }}
        >
          <Icon name={icons.plus}/>"Add an edition"
        </button>
      }
    </div>
  </header>
  if state.catalog.patterns.is_empty() {
    <p class="empty">"Start with a pattern: its name, its sizes and its charts."</p>
  } else {
    <ul class="cards">
      for id, pattern in state.catalog.patterns key id {
        <PatternCard id={id} pattern={pattern} on.edit={@pattern_form = (id, pattern)}/>
      }
    </ul>
    <Editions on.open={@edition_form = value}/>
  }
  if @pattern_form is some((id, initial)) {
    <PatternForm id={id} initial={initial} on.close={@pattern_form = none}/>
  }
  if @edition_form is some(initial) {
    <EditionForm initial={initial} on.close={@edition_form = none}/>
  }
}

view PatternCard(id: PatternId, pattern: Pattern, on.edit) {
  <li class="card pattern">
    <Swatch number={Int(id)}/>
    <div class="about">
      <h2>{pattern.name}</h2>
      <menus.Menu class="ghost icon small" aria-label="Change {pattern.name}">
        view label() { <Icon name={icons.ellipsis}/> }
        <menus.MenuItem on.click={on.edit()}>"Edit"</menus.MenuItem>
        <menus.MenuItem on.click={remove_pattern(id)}>"Remove"</menus.MenuItem>
      </menus.Menu>
      <p class="muted sizes">{describe.listed(pattern.sizes)}</p>
      <p class="row">
        for chart in pattern.charts {
          is_shared = state.catalog.patterns_with(:chart(chart)).size > 1
          <span class="badge" class.primary={is_shared}>
            <Icon name={icons.grid_3x3}/>{chart} if is_shared { " (shared)" }
          </span>
        }
      </p>
    </div>
  </li>
}

data EditionRow { id: Int, name: Text, kind: Text, sources: Text, published: Date, owners: Int }
EditionRow is fields.Fields

fn edition_row(id: EditionId, edition: Edition) -> EditionRow {
  EditionRow {
    id: Int(id),
    name: edition.name(),
    kind: describe.kind(state.catalog, edition),
    sources: describe.sources(state.catalog, edition),
    published: edition.published,
    owners: tally.owners(state.book, id),
  }
}

const columns = [
  data_table.column("name", "Edition", cell_class: "wrap"),
  data_table.column("kind", "Kind", width: 180),
  data_table.column("sources", "Copied from", cell_class: "wrap"),
  data_table.column("published", "Published", width: 130),
  data_table.column("owners", "Buyers", width: 90),
  data_table.actions_column("Change"),
]

view Editions(on.open: EditionDraft) {
  live rows = state.catalog.editions.map((id, edition) => edition_row(id, edition))
  live table =
    data_table.table(@rows, row => "{row.id}", columns, default_sort: "published", is_paged: false)

  <section class="editions">
    <h2>"Editions"</h2>
    <data_table.Table
      table={@table}
      label="Editions"
      empty="Add the first edition that a pattern went out in."
    >
      view cell(row, field) {
        match field {
          "actions" => <EditionMenu id={EditionId(row.id)} on.open={on.open(value)}/>
          "published" => "{locale.date(row.published)}"
          else => "{@table.cell_text(row, field)}"
        }
      }
    </data_table.Table>
  </section>
}

view EditionMenu(id: EditionId, on.open: EditionDraft) {
  edition = state.catalog.editions.get(id) else return

  <menus.Menu class="ghost icon small" aria-label="Change {edition.name()}">
    view label() { <Icon name={icons.ellipsis}/> }
    <menus.MenuItem on.click={on.open(EditionDraft.following(id, edition, state.today()))}>
      "Make a new edition or translation of it"
    </menus.MenuItem>
    <menus.MenuItem on.click={on.open(EditionDraft.of(id, edition))}>"Edit"</menus.MenuItem>
    <menus.MenuItem on.click={remove_edition(id)}>"Remove"</menus.MenuItem>
  </menus.Menu>
}

fn remove_pattern(id: PatternId) {
  state.attempt(
    "Removed {state.catalog.pattern(id).name}.",
    book => publishing.remove_pattern(edit book, id),
  )
}

fn remove_edition(id: EditionId) {
  state.attempt(
    "Removed {state.catalog.edition(id).name()}.",
    book => publishing.remove_edition(edit book, id),
  )
}
