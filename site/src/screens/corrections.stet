// The list of corrections, newest first.
import ../forms/correction_form { RecordButton }
import ../parts/wording { Change }
import ../rules/correction { Correction, CorrectionId }
import ../rules/describe
import ../rules/entry
import ../rules/tally
import ../rules/trace
import ../state

pub view Corrections() {
  <header>
    <hgroup>
      <h1>"Corrections"</h1>
      <p>"Open one to follow it through your editions."</p>
    </hgroup>
    <RecordButton/>
  </header>
  if state.book.corrections.is_empty() {
    <p class="empty">"No mistakes so far. Long may it last."</p>
  }
  <ul class="cards">
    for id in state.book.corrections.keys().sorted().reversed() key id {
      <CorrectionCard id={id} correction={state.book.corrections[id]}/>
    }
  </ul>
}

view CorrectionCard(id: CorrectionId, correction: Correction) {
  live waiting = tally.concerned(state.book, id, correction).count(it => it.told is none)
  live faulty = trace.faulty_editions(state.catalog, correction).size

  <li class="card stack correction" class.withdrawn={correction.is_withdrawn()}>
    <div>
      <p class="eyebrow">
        "No. {id} · {describe.sizes(state.catalog, correction, correction.sizes)}"
      </p>
      <h2>
        <a class="cover" href="#corrections/{Int(id)}">
          {describe.heading(state.catalog, correction)}
        </a>
      </h2>
    </div>
    <Change kind={entry.kind_of(correction)} wording={correction.wording}/>
    <p class="row badges">
      if correction.is_withdrawn() {
        <span class="badge">"Withdrawn"</span>
      } else {
        <span class="badge" class.danger={@faulty > 0}>
          {@faulty.with_noun("faulty edition", "faulty editions")}
        </span>
      }
      if @waiting > 0 {
        <span class="badge warning">"{@waiting.with_noun("buyer", "buyers")} to tell"</span>
      } else {
        <span class="badge success">"Nobody to tell"</span>
      }
    </p>
  </li>
}
