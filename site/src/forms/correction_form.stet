// Records a correction, or amends one.
import icons { Icon }
import router
import ../rules/book { refuse_if_changed }
import ../rules/catalog { Part }
import ../rules/correcting
import ../rules/correction { Correction, CorrectionId, Wording }
import ../rules/correction_draft { CorrectionDraft, blank }
import ../rules/describe
import ../rules/trace
import ../state
import ./form_dialog { FormDialog, Tick, toggle }

// There's nothing to correct until something has been published.
pub view RecordButton() {
  var is_open = false

  if not state.catalog.editions.is_empty() {
    <button class="primary" on.click={@is_open = true}>
      <Icon name={icons.plus}/>"Record a correction"
    </button>
  }
  if @is_open { <CorrectionForm id={none} on.close={@is_open = false}/> }
}

pub view CorrectionForm(id: CorrectionId?, on.close) {
  var opened = saved(id).map(CorrectionDraft.of)
  var draft = @opened else CorrectionDraft {}
  live is_settled = id is some(number) and correcting.has_gone_out(state.book, number)

  <FormDialog
    title={if id is some(number) { "Edit No. {number}" } else { "Record a correction" }}
    accept="Save and trace"
    save={() => save(id, @opened, @draft)}
    on.close={on.close()}
  >
    if @is_settled {
      <p class="alert">
        "This has gone out, so what it says is settled. To change that, withdraw it and record another."
      </p>
    }
    <Whereabouts draft={edit @draft} is_settled={@is_settled}/>
    if @draft.main_language(state.catalog) is some(language) {
      <p class="muted main-language">"Wording in {language}"</p>
    }
    <WordingFields
      wording={@draft.wording}
      is_settled={@is_settled}
      on.edit={@draft.wording = value}
    />
    for language in @draft.other_languages(state.catalog) {
      <details>
        <summary>"Wording in {language}" <small class="muted">" (optional)"</small></summary>
        <div class="stack">
          <WordingFields
            wording={@draft.translations.get(language) else blank}
            suffix=" in {language}"
            is_settled={
              id is some(number) and correcting.is_translation_settled(state.book, number, language)
            }
            on.edit={@draft.translate(state.catalog, language, value)}
          />
        </div>
      </details>
    }
    <Reach id={id} draft={@draft}/>
  </FormDialog>
}

fn saved(id: CorrectionId?) -> Correction? { state.book.corrections.get(try id) }

fn save(id: CorrectionId?, opened: CorrectionDraft?, draft: CorrectionDraft) {
  correction = draft.finish(state.catalog, state.today())
  if id is some(number) {
    state.change("Changed No. {number}.", book => {
      refuse_if_changed(opened, book.corrections.get(number).map(CorrectionDraft.of))
      correcting.amend(edit book, number, correction)
    })
  } else {
    number = correcting.next_id(state.book)
    state.change("Recorded No. {number}.", book => correcting.record(edit book, correction))
    router.push("#corrections/{Int(number)}")
  }
}

view Whereabouts(edit draft: CorrectionDraft, is_settled: Bool) {
  live parts = state.catalog.printed_parts()
  live chosen = @parts.first_where(part => part == @draft.part)

  <div class="pair">
    <label>
      "The mistake is in"
      <select
        disabled={is_settled}
        value={if @chosen is some(part) { "{part}" } else { "" }}
        on.change={@draft.choose_part(state.catalog, @parts.first_where(part => "{part}" == value))}
      >
        <option value="">"Choose a pattern or a chart…"</option>
        for part in @parts key "{part}" {
          <option value="{part}">{state.catalog.part_name(part)}</option>
        }
      </select>
    </label>
    if @chosen is some(part) {
      <label>
        "It first appeared in"
        <select value={edit @draft.origin}>
          for id in state.catalog.printings(part) key id {
            <option value="{id}">{state.catalog.edition(id).name()}</option>
          }
        </select>
      </label>
    }
  </div>
  if @chosen is some(part) {
    <Sizes part={part} draft={edit @draft} is_settled={is_settled}/>
    <Replaces part={part} chosen={edit @draft.replaces}/>
  }
}

view Replaces(part: Part, edit chosen: CorrectionId?) {
  live withdrawn = correcting.replaceable(state.book, part)

  if not @withdrawn.is_empty() {
    <label>
      "It replaces"
      <select value={edit @chosen}>
        <option value="">"No withdrawn correction"</option>
        for id in @withdrawn key id {
          <option value="{id}">"No. {id}, {state.book.corrections[id].wording.place}"</option>
        }
      </select>
    </label>
  }
}

view Sizes(part: Part, edit draft: CorrectionDraft, is_settled: Bool) {
  live patterns = state.catalog.patterns_with(part)

  if @patterns.size > 1 {
    <p class="alert shared">
      "This chart is shared by {describe.patterns(state.catalog, @patterns)}."
    </p>
  }
  if @patterns.sum(id => state.catalog.sizes_of(id).size) > 1 {
    <fieldset disabled={is_settled}>
      <legend>
        "Sizes affected"
        <small class="muted">" (leave them all clear if it's in every size)"</small>
      </legend>
      for pattern in @patterns key pattern {
        name = state.catalog.pattern(pattern).name
        <div class="ticks">
          if @patterns.size > 1 { <span class="muted">{name}</span> }
          for size in state.catalog.sizes_of(pattern) key size.name {
            <Tick
              aria-label="{name}, {size.name}"
              is_on={@draft.sizes.has(size)}
              on.toggle={toggle(edit @draft.sizes, size)}
            >
              {size.name}
            </Tick>
          }
        </div>
      }
    </fieldset>
  }
}

view WordingFields(wording: Wording, suffix: Str = "", is_settled: Bool = false, on.edit: Wording) {
  <label>
    "Where{suffix}"
    <input
      placeholder="Crown, round 12"
      disabled={is_settled}
      value={wording.place}
      on.input={on.edit(Wording { ..wording, place: value })}
    />
  </label>
  <div class="pair">
    <label>
      "It says{suffix}"
      <textarea
        disabled={is_settled}
        value={wording.wrong}
        on.input={on.edit(Wording { ..wording, wrong: value })}
      ></textarea>
    </label>
    <label>
      "It should say{suffix}"
      <textarea
        disabled={is_settled}
        value={wording.right}
        on.input={on.edit(Wording { ..wording, right: value })}
      ></textarea>
    </label>
  </div>
}

// Shows what the correction would do, before it's saved.
view Reach(id: CorrectionId?, draft: CorrectionDraft) {
  var today = state.today()

  typed = draft.so_far(state.catalog, @today) else return
  correction = if saved(id) is some(was) {
    correcting.as_amended(state.catalog, typed, was)
  } else {
    typed
  }

  editions = trace.faulty_editions(state.catalog, correction)
  holders = state.book.buyers.count((_, buyer) => editions.any(edition => buyer.owns(edition)))

  <p class="alert reach" role="status">
    "This reaches {editions.size.with_noun("edition", "editions")}, held by {holders.with_noun("buyer", "buyers")}."
  </p>
}
