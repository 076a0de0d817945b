// Adds an edition, or changes one.
import text_search
import widgets/combobox
import ../rules/book { refuse_if_changed }
import ../rules/catalog { Edition, Part, PatternId }
import ../rules/describe
import ../rules/edition_draft { EditionDraft }
import ../state
import ./form_dialog { FormDialog, Tick, toggle }

pub view EditionForm(initial: EditionDraft, on.close) {
  var draft = initial
  live edition = @draft.so_far(state.catalog)
  live charts = @edition.pieces.filter(piece => piece.part is :chart(_))

  // A box that started ticked is for the language that the form opened with.
  fn set_language(typed: Text) {
    @draft.language = typed
    if @edition.language != initial.language {
      @draft.fixes.retain(id => not initial.fixes.has(id))
    }
  }

  <FormDialog
    title={if initial.id is none { "Add an edition" } else { "Edit an edition" }}
    accept="Save edition"
    save={() => save(initial, @draft, @edition.name())}
    on.close={on.close()}
  >
    <Imprint draft={edit @draft} on.language={set_language(value)}/>
    <fieldset>
      <legend>"Patterns in it, and where each was copied from"</legend>
      for id, _ in state.catalog.patterns key id {
        <PatternChoice id={id} edition={@edition} draft={edit @draft}/>
      }
      <small class="muted">
        "Only editions recorded before this one are offered, so enter the oldest first."
      </small>
    </fieldset>
    if not @charts.is_empty() {
      <fieldset>
        <legend>"Their charts"</legend>
        for piece in @charts key "{piece.part}" {
          <div class="pair piece">
            <span>{state.catalog.part_name(piece.part)}</span>
            <Source part={piece.part} edition={@edition} draft={edit @draft}/>
          </div>
        }
      </fieldset>
    }
    <Fixes draft={edit @draft}/>
  </FormDialog>
}

fn save(opened: EditionDraft, draft: EditionDraft, name: Str) {
  state.change("Saved {name}.", book => {
    if draft.id is some(id) {
      refuse_if_changed(
        some(copy opened),
        book.catalog.editions.get(id).map(it => EditionDraft.of(id, it)),
      )
    }

    draft.save(edit book)
  })
}

view Imprint(edit draft: EditionDraft, on.language: Text) {
  live languages = state.catalog.languages().filter(it => text_search.contains(it, @draft.language))

  <div class="pair">
    <label>"Title" <input autofocus value={edit @draft.title}/></label>
    <label>"Which edition" <input placeholder="second edition" value={edit @draft.label}/></label>
    <div class="field">
      <label for="language">"Language"</label>
      <combobox.Combobox
        id="language"
        text={@draft.language}
        options={@languages}
        no_options=""
        on.input={on.language(value)}
        on.pick={on.language(value)}
      >
        view row(language) { {language} }
      </combobox.Combobox>
    </div>
    <label>"Published" <input type="date" required value={edit @draft.published}/></label>
  </div>
}

view PatternChoice(id: PatternId, edition: Edition, edit draft: EditionDraft) {
  name = state.catalog.pattern(id).name
  is_in = @draft.patterns.has(id)

  <div class="pair piece">
    <Tick is_on={is_in} on.toggle={@draft.toggle_pattern(state.catalog, id)}>{name}</Tick>
    if is_in {
      <Source part={:words(id)} edition={edition} draft={edit @draft}/>
    }
  </div>
  if is_in and state.catalog.sizes_of(id).size > 1 {
    <div class="ticks sizes">
      <span class="muted">"Sizes printed"</span>
      for size in state.catalog.sizes_of(id) key size.name {
        <Tick
          aria-label="{name}, {size.name}"
          is_on={@draft.sizes.has(size)}
          on.toggle={toggle(edit @draft.sizes, size)}
        >
          {size.name}
        </Tick>
      }
    </div>
  }
}

view Source(part: Part, edition: Edition, edit draft: EditionDraft) {
  <select
    aria-label="Source of {state.catalog.part_name(part)}"
    value={edition.source_of(part)}
    on.change={@draft.choose_source(state.catalog, part, value)}
  >
    <option value="">
      if part is :chart(_) { "Newly drawn" } else { "Newly written" }
    </option>
    for id in state.catalog.printings(part) if id < @draft.number(state.catalog) key id {
      <option value="{id}">"From {state.catalog.edition(id).name()}"</option>
    }
  </select>
}

view Fixes(edit draft: EditionDraft) {
  live inherited = @draft.inherited(state.book)

  if not @inherited.is_empty() {
    <fieldset class="fixes">
      <legend>"Known mistakes. Tick each one that this edition has right."</legend>
      for (id, standing) in @inherited key id {
        <Tick
          aria-label="No. {id} is right"
          is_on={@draft.fixes.has(id)}
          on.toggle={toggle(edit @draft.fixes, id)}
        >
          "No. {id}, {describe.heading(state.catalog, state.book.corrections[id])}"
          if standing is :unchecked | :source_unknown {
            <small class="muted">" (its source doesn't settle this)"</small>
          }
        </Tick>
      }
    </fieldset>
  }
}
