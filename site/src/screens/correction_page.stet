// One correction: what it says, where it has spread, and whom it concerns.
import fields
import icons { Icon }
import locale
import extra/data_table
import ../forms/correction_form { CorrectionForm }
import ../forms/reissue_form { ReissueForm }
import ../forms/withdrawal_form { WithdrawalForm }
import ../parts/wording { Change }
import ../rules/correcting
import ../rules/correction { Correction, CorrectionId }
import ../rules/describe
import ../rules/entry
import ../rules/reissuing
import ../rules/replacing
import ../rules/tally
import ../rules/trace
import ../state
import ./trace_view { TraceView }

pub view CorrectionPage(id: CorrectionId, correction: Correction) {
  <header>
    <hgroup>
      <p class="eyebrow">
        <a href="#corrections">"Corrections"</a>" · No. {id} · {locale.date(correction.recorded)}"
      </p>
      <h1>{describe.heading(state.catalog, correction)}</h1>
      <p class="scope">
        {describe.sizes(state.catalog, correction, correction.sizes)}
        if correction.part is :chart(_) {
          ". The chart is in {describe.patterns(state.catalog, state.catalog.patterns_with(correction.part))}."
        }
      </p>
      if correction.replaces is some(earlier) {
        <p class="replaces">
          "Replaces " <a href="#corrections/{Int(earlier)}">"No. {earlier}"</a>
        </p>
      }
    </hgroup>
    <Actions id={id} correction={correction}/>
  </header>
  if correction.withdrawal is some(withdrawal) {
    <p class="alert warning">"Withdrawn on {locale.date(withdrawal.date)}. {withdrawal.reason}"</p>
  }
  <Displaced id={id} correction={correction}/>
  <div class="columns">
    <div class="card stack">
      <p class="eyebrow">"In {correction.language} · {correction.wording.place}"</p>
      <Change kind={entry.kind_of(correction)} wording={correction.wording}/>
    </div>
    for language, wording in correction.translations key language {
      <div class="card stack">
        <p class="eyebrow">"In {language} · {wording.place}"</p>
        <Change kind={entry.kind_of(correction)} wording={wording}/>
      </div>
    }
  </div>
  if not correction.is_withdrawn() { <TraceView id={id} correction={correction}/> }
  <Holders id={id} correction={correction}/>
}

// Its tree still has those editions as faulty, so this says why their buyers aren't waiting for it.
view Displaced(id: CorrectionId, correction: Correction) {
  live editions = trace.faulty_editions(state.catalog, correction)

  for other, _ in state.book.corrections key other {
    if @editions.any(edition => replacing.displaces(state.book, other, id, edition)) {
      <p class="alert displaced">
        <span>
          <a href="#corrections/{Int(other)}">"No. {other}"</a>
          " takes its place, in the copies and sizes that it covers."
        </span>
      </p>
    }
  }
}

// A correction that nobody has heard of can just be deleted. Any other has to be withdrawn.
view Actions(id: CorrectionId, correction: Correction) {
  var is_editing = false
  var is_reissuing = false
  var is_withdrawing = false

  <div class="row">
    if not reissuing.candidates(state.catalog, correction).is_empty() {
      <button on.click={@is_reissuing = true}><Icon name={icons.book_copy}/>"Reissue"</button>
    }
    if not correction.is_withdrawn() {
      <button on.click={@is_editing = true}><Icon name={icons.pencil}/>"Edit"</button>
      <button on.click={@is_withdrawing = true}><Icon name={icons.ban}/>"Withdraw"</button>
    }
    if not correcting.has_gone_out(state.book, id) {
      <button class="ghost" on.click={delete(id)}><Icon name={icons.trash}/>"Delete"</button>
    }
    if @is_editing { <CorrectionForm id={id} on.close={@is_editing = false}/> }
    if @is_reissuing {
      <ReissueForm id={id} correction={correction} on.close={@is_reissuing = false}/>
    }
    if @is_withdrawing {
      <WithdrawalForm id={id} correction={correction} on.close={@is_withdrawing = false}/>
    }
  </div>
}

fn delete(id: CorrectionId) {
  state.attempt("Deleted No. {id}.", book => correcting.remove(edit book, id))
}

data HolderRow { email: Text, name: Text, copies: Text, told: Text }
HolderRow is fields.Fields

const not_yet = "Not yet"

fn holder_row(holder: tally.Concerned) -> HolderRow {
  HolderRow {
    email: "{holder.email}",
    name: holder.name,
    copies: holder.editions.map(id => state.catalog.edition(id).name()).join("; "),
    told: match holder.told {
      some(telling) => "By {telling.channel.name}, {locale.date(telling.date)}"
      none => not_yet
    },
  }
}

view Holders(id: CorrectionId, correction: Correction) {
  live title = if correction.is_withdrawn() {
    "Who had been told"
  } else {
    "Who holds a faulty copy"
  }

  live rows = tally.concerned(state.book, id, correction).map(it => holder_row(it))
  live columns = [
    data_table.column("name", "Buyer"),
    data_table.column("copies", "Copies", cell_class: "wrap"),
    data_table.column("told", if correction.is_withdrawn() { "Followed up" } else { "Told" }),
  ]
  live table = data_table.table(@rows, row => row.email, @columns, default_sort: "name")

  <section class="holders">
    <h2>{@title}</h2>
    <data_table.Table table={@table} label={@title} empty="Nobody.">
      view cell(row, field) {
        match field {
          "name" => <a href="#buyers/{row.email}">{row.name}</a>
          "told" if row.told == not_yet => <a class="badge warning" href="#notices/{row.email}">
            {not_yet}
          </a>
          else => "{@table.cell_text(row, field)}"
        }
      }
    </data_table.Table>
    if @table.page_count > 1 { <data_table.Footer table={@table}/> }
  </section>
}
