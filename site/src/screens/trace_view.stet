// A mistake's family tree. Yarn joins each edition to the one it was copied from, and is red
// wherever it carries the mistake.
import icons { Icon }
import widgets/menus
import ../forms/edition_form { EditionForm }
import ../forms/form_dialog { Tick, toggle }
import ../parts/standing { Labeled }
import ../rules/catalog { EditionId, PatternId }
import ../rules/correcting
import ../rules/correction { Correction, CorrectionId, Finding }
import ../rules/edition_draft { EditionDraft }
import ../rules/family_tree { Node }
import ../rules/pattern_questions { Answer, SizeNames }
import ../rules/tally
import ../rules/trace { Standing }
import ../state

// These are in pixels.
const card_width = 236
const card_height = 128
const column_step = card_width + 72
const row_step = card_height + 18

pub view TraceView(id: CorrectionId, correction: Correction) {
  live nodes = family_tree.lay_out(state.catalog, correction.part)
  live width = (family_tree.columns(@nodes) - 1) * column_step + card_width
  live height = (family_tree.rows(@nodes) - 1) * row_step + card_height

  <section>
    <h2>"Where it has spread"</h2>
    <p class="muted">
      "Use an edition's menu to add a corrected one, or to say what you found when you looked at it."
    </p>
    for check in tally.checks(state.book) if check.correction == id key check.edition {
      <TranslationQuestion id={id} edition={check.edition}/>
    }
    for asked in pattern_questions.open_in(state.book) if asked.correction == id key asked.pattern {
      if correction.sizes.is_empty() {
        <WhetherAffected id={id} correction={correction} pattern={asked.pattern}/>
      } else {
        <WhichSizes id={id} pattern={asked.pattern}/>
      }
    }
    <div class="scroller">
      <div class="tree" style.width="{@width}px" style.height="{@height}px">
        <svg width={@width} height={@height} aria-hidden="true">
          for node in @nodes { <Yarn correction={correction} node={node}/> }
        </svg>
        <ul>
          for node in @nodes {
            <EditionCard id={id} correction={correction} node={node}/>
          }
        </ul>
      </div>
    </div>
  </section>
}

view TranslationQuestion(id: CorrectionId, edition: EditionId) {
  <div class="alert warning question">
    <p>
      <strong>{state.catalog.edition(edition).name()}</strong>
      " was translated from a fixed edition, which doesn't show that it's right. Its notices and slips wait until you've looked."
    </p>
    <div class="row">
      <button on.click={set_finding(id, edition, :is_right)}>"It's right"</button>
      <button on.click={set_finding(id, edition, :has_mistake)}>"It has the mistake"</button>
    </div>
  </div>
}

view WhetherAffected(id: CorrectionId, correction: Correction, pattern: PatternId) {
  live editions = pattern_questions.waiting_editions(state.catalog, correction, pattern)
    .map(it => state.catalog.edition(it).name())

  <div class="alert warning question">
    <p>
      <strong>{state.catalog.pattern(pattern).name}</strong>
      " was noted as sharing this chart after the correction was recorded. Is it affected? Until you've looked, notices and slips wait for {@editions.join("; ")}."
    </p>
    <div class="row">
      <button on.click={answer(id, pattern, :affected)}>"It's affected"</button>
      <button on.click={answer(id, pattern, :unaffected)}>"It isn't affected"</button>
    </div>
  </div>
}

view WhichSizes(id: CorrectionId, pattern: PatternId) {
  var ticked = List<Text>()
  live name = state.catalog.pattern(pattern).name
  live sizes = state.catalog.pattern(pattern).sizes
  live affected = SizeNames.of(@sizes.filter(size => @ticked.has(size)))

  <div class="alert warning question">
    <p>
      <strong>{@name}</strong>
      " was noted as sharing this chart after the sizes were chosen. Which of its sizes are affected? Its notices and slips wait until you've looked."
    </p>
    <div class="ticks">
      for size in @sizes {
        <Tick
          aria-label="{@name}, {size}"
          is_on={@ticked.has(size)}
          on.toggle={toggle(edit @ticked, size)}
        >
          {size}
        </Tick>
      }
    </div>
    <div class="row">
      <button
        disabled={@affected is none}
        on.click={answer(id, pattern, :affected_in(@affected else return))}
      >
        "These are affected"
      </button>
      <button disabled={@affected is not none} on.click={answer(id, pattern, :unaffected)}>
        "None is affected"
      </button>
    </div>
  </div>
}

view Yarn(correction: Correction, node: Node) {
  source = state.catalog.source_of(node.edition, correction.part) else return
  carried = trace.text_standing(state.catalog, correction, source)
  path = curve(node.column, node.source_row else return, node.row)

  <g class="yarn {carried.name}"><path d={path}/><path class="ply" d={path}/></g>
}

fn curve(column: Int, from_row: Int, to_row: Int) -> Text {
  (left, right) = ((column - 1) * column_step + card_width, column * column_step)
  (from, to) = (from_row * row_step + card_height / 2, to_row * row_step + card_height / 2)
  "M{left} {from}C{right - 12} {from} {left + 12} {to} {right} {to}"
}

view EditionCard(id: CorrectionId, correction: Correction, node: Node) {
  edition = state.catalog.edition(node.edition)
  found = trace.standing(state.catalog, correction, node.edition)
  owners = tally.owners(state.book, node.edition)
  copies = state.book.shelf(node.edition).copies()

  <li
    class="node {found.name}"
    style.left="{node.column * column_step}px"
    style.top="{node.row * row_step}px"
    style.width="{card_width}px"
    style.height="{card_height}px"
  >
    <div class="names">
      <h3 data-tip={edition.name()}>{edition.title}</h3>
      <p data-tip={edition.label}>{edition.label}</p>
    </div>
    <EditionMenu id={id} correction={correction} edition={node.edition}/>
    <p class="verdict">
      <Labeled standing={found}/>" "<small>{reason(correction, node.edition, found)}</small>
    </p>
    <p class="counts">
      {owners.with_noun("buyer", "buyers")}
      if copies > 0 { " · {copies} on the shelf" }
    </p>
    if state.catalog.source_of(node.edition, correction.part) is some(source) {
      <p class="source">"From {state.catalog.edition(source).name()}"</p>
    }
  </li>
}

fn reason(correction: Correction, edition: EditionId, found: Standing) -> Str {
  is_seen = correction.finding_in(edition) is not none
  match found {
    :faulty if edition == correction.origin => "It began here"
    :faulty => if is_seen { "Seen here" } else { "Inherited" }
    :fixed => if is_seen { "Checked" } else { "Inherited" }
    :unchecked | :sizes_unknown | :source_unknown | :other_sizes | :clear => ""
  }
}

view EditionMenu(id: CorrectionId, correction: Correction, edition: EditionId) {
  var successor: EditionDraft? = none
  live finding = correction.finding_in(edition)

  fn draft_successor() {
    draft = EditionDraft.following(edition, state.catalog.edition(edition), state.today())
    @successor = EditionDraft { ..draft, fixes: [id] }
  }

  <menus.Menu
    class="ghost icon small"
    aria-label="Options for {state.catalog.edition(edition).name()}"
    data-tip={state.catalog.edition(edition).name()}
  >
    view label() { <Icon name={icons.ellipsis}/> }
    if edition == correction.origin or trace.is_faulty(state.catalog, correction, edition) {
      <menus.MenuItem on.click={draft_successor()}>"Add a corrected edition of it"</menus.MenuItem>
    }
    // The edition where the mistake began is changed by editing the correction.
    if edition != correction.origin {
      <menus.RadioItem checked={@finding is none} on.click={set_finding(id, edition, none)}>
        "Go by what it was copied from"
      </menus.RadioItem>
      <menus.RadioItem
        checked={@finding == :is_right}
        on.click={set_finding(id, edition, :is_right)}
      >
        "It's right as published"
      </menus.RadioItem>
      <menus.RadioItem
        checked={@finding == :has_mistake}
        on.click={set_finding(id, edition, :has_mistake)}
      >
        "It has the mistake as published"
      </menus.RadioItem>
    }
  </menus.Menu>
  if @successor is some(initial) {
    <EditionForm initial={initial} on.close={@successor = none}/>
  }
}

fn set_finding(id: CorrectionId, edition: EditionId, finding: Finding?) {
  name = state.catalog.edition(edition).name()
  done = match finding {
    some(:is_right) => "Marked {name} as right."
    some(:has_mistake) => "Marked {name} as having the mistake."
    none => "Cleared the mark on {name}."
  }

  state.attempt(done, book => correcting.set_finding(edit book, id, edition, finding))
}

fn answer(id: CorrectionId, pattern: PatternId, given: Answer) {
  done = "Said which sizes of {state.catalog.pattern(pattern).name} have the mistake."
  state.attempt(done, book => pattern_questions.answer(edit book, id, pattern, given))
}
