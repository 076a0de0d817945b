// Adds a pattern, or changes one.
import text_search
import unicode
import widgets/combobox { Option }
import widgets/dialog
import ../rules/book { Book, refuse_if_changed }
import ../rules/catalog { Pattern, PatternId }
import ../rules/describe
import ../rules/publishing
import ../rules/sparing { Spared }
import ../rules/spelling
import ../state
import ./form_dialog { Declined, FormDialog }

pub view PatternForm(id: PatternId?, initial: Pattern, on.close) {
  var draft = initial
  live charts = state.catalog.charts_of(state.catalog.patterns.keys())

  fn name_charts(typed: [Text]) {
    names = typed.map(name => spelling.known_chart(state.catalog, name))
    @draft.charts = spelling.distinct_names(names, @charts)
  }

  <FormDialog
    title={if id is none { "Add a pattern" } else { "Edit {initial.name}" }}
    accept="Save pattern"
    save={() => await ask_and_save(id, initial, @draft)}
    on.close={on.close()}
  >
    <label>"Name" <input autofocus value={edit @draft.name}/></label>
    <Names
      id="sizes"
      label="Sizes"
      known={initial.sizes}
      names={@draft.sizes}
      on.change={@draft.sizes = spelling.distinct_names(value, initial.sizes)}
    >
      "Put a comma after each. Leave this empty if there's just one size."
      if id is not none {
        " A new size isn't in the editions that you've already recorded."
      }
    </Names>
    <Names
      id="charts"
      label="Charts"
      known={@charts}
      names={@draft.charts}
      on.change={name_charts(value)}
    >
      "Patterns that name the same chart share it, along with any mistake in it."
    </Names>
    for chart in @draft.charts {
      others = state.catalog.patterns_with(:chart(chart)).filter(other => other != id)
      if not others.is_empty() {
        <p class="alert shared">
          "{chart} is shared with {describe.patterns(state.catalog, others)}."
        </p>
      }
    }
  </FormDialog>
}

fn ask_and_save(id: PatternId?, opened: Pattern, typed: Pattern) {
  pattern = Pattern { ..typed, name: unicode.trim(typed.name) }
  refuse_if_stale(state.book, id, opened)
  spared = publishing.would_spare(state.book, id, pattern)
  if not spared.is_empty()
      and not await dialog.confirm(
        "Take corrections off these editions?",
        "{describe.spared(state.catalog, spared)} Their notices and slips would leave that out.",
        accept: "Save anyway",
        decline: "Keep editing",
        is_destructive: true,
      ) {
    fail Declined {}
  }

  save(id, opened, pattern, spared)
}

fn refuse_if_stale(book: Book, id: PatternId?, opened: Pattern) {
  if id is some(number) {
    refuse_if_changed(some(copy opened), copy book.catalog.patterns.get(number))
  }
}

fn save(id: PatternId?, opened: Pattern, pattern: Pattern, agreed: [Spared]) {
  state.change("Saved {pattern.name}.", book => {
    refuse_if_stale(book, id, opened)
    publishing.save_pattern(edit book, id, pattern, agreed: agreed)
  })
}

// A field of chips, which offers the names that are known and takes new ones.
view Names(
  id: HtmlName,
  label: Str,
  known: [Text],
  names: [Text],
  on.change: List<Text>,
  children: view(),
) {
  var search = ""

  <div class="field">
    <label for={id}>{label}</label>
    <combobox.MultiSelect
      id={id}
      allows_custom={true}
      no_options=""
      chosen={names.map(option)}
      options={known.filter(name => text_search.contains(name, @search)).map(option)}
      on.search={@search = value}
      on.change={on.change(value.map(it => it.value))}
    />
    <small class="muted">children()</small>
  </div>
}

fn option(name: Text) -> Option { Option { value: name, label: name } }
