// The desk's list of what to do next.
import icons { Icon }
import ../rules/describe
import ../rules/outbox
import ../rules/pattern_questions
import ../rules/slips
import ../rules/tally
import ../state

pub view ToDo() {
  live checks = tally.checks(state.book)
  live questions = pattern_questions.open_in(state.book)
  live follow_ups = state.drafts.count(notice => notice.items.any(news => news is :withdrawal(_)))
  live unlisted = outbox.unlisted_letters(state.book).size
  live piles = state.catalog.editions.keys().filter(id => slips.copies_to_open(state.book, id) > 0)

  <section class="to-do">
    <h2>"To do"</h2>
    if @checks.is_empty()
        and @questions.is_empty()
        and state.drafts.is_empty()
        and @unlisted == 0
        and @piles.is_empty() {
      <p class="empty">"Nothing is waiting. Back to the knitting."</p>
    }
    <ul class="cards">
      for check in @checks key "{check}" {
        <Job
          to="#corrections/{Int(check.correction)}"
          title="Check a translation"
          detail="Does {state.catalog.edition(check.edition).name()} have the mistake in No. {check.correction}?"
        >
          <Icon name={icons.languages}/>
        </Job>
      }
      for asked in @questions key "{asked}" {
        name = state.catalog.pattern(asked.pattern).name
        (what, question) = if state.book.corrections[asked.correction].sizes.is_empty() {
          ("chart", "Does {name}")
        } else {
          ("sizes", "Which sizes of {name}, if any,")
        }
        <Job
          to="#corrections/{Int(asked.correction)}"
          title="Check a pattern's {what}"
          detail="{question} have the mistake in No. {asked.correction}?"
        >
          <Icon name={icons.ruler}/>
        </Job>
      }
      if not state.drafts.is_empty() {
        <Job
          to="#notices"
          title="Send {state.drafts.size.with_noun("notice", "notices")}"
          detail={
            if @follow_ups == 0 {
              "Each is drafted and ready."
            } else {
              "{@follow_ups.with_noun("of them follows", "of them follow")} up a withdrawn correction."
            }
          }
        >
          <Icon name={icons.mail}/>
        </Job>
      }
      if @unlisted > 0 {
        <Job
          to="#notices"
          title="Mark {@unlisted.with_noun("letter", "letters")} as sent"
          detail="A follow-up may be owed."
        >
          <Icon name={icons.check_check}/>
        </Job>
      }
      for id in @piles key id {
        <Job
          to="#shelf"
          title={state.catalog.edition(id).name()}
          detail={describe.shelf_job(state.book.shelf(id), slips.slip_for(state.book, id))}
        >
          <Icon name={icons.scissors}/>
        </Job>
      }
    </ul>
  </section>
}

// Leads the designer through a new book, until it has a correction.
pub view FirstSteps() {
  <section>
    <h2>"Before the first mistake turns up"</h2>
    <ol class="cards first-steps">
      <Step
        to="#settings"
        title="Sign the book"
        detail="Your name ends each notice and slip."
        is_done={not state.book.designer.is_empty()}
      />
      <Step
        to="#patterns"
        title="List a pattern"
        detail="Give its sizes and its charts."
        is_done={not state.catalog.patterns.is_empty()}
      />
      <Step
        to="#patterns"
        title="List its editions"
        detail="Oldest first, with what each was copied from."
        is_done={not state.catalog.editions.is_empty()}
      />
      <Step
        to="#buyers"
        title="Record your sales"
        detail="One at a time, or from your shop's export."
        is_done={not state.book.buyers.is_empty()}
      />
    </ol>
  </section>
}

view Step(to: Href, title: Str, detail: Str, is_done: Bool) {
  <Job to={to} title={title} detail={detail}>
    if is_done {
      <span class="success">
        <Icon name={icons.circle_check}/><span class="sr-only">"Done"</span>
      </span>
    } else {
      <Icon name={icons.circle_dashed}/>
    }
  </Job>
}

view Job(to: Href, title: Str, detail: Str, children: view()) {
  <li class="card job">
    <span class="symbol">children()</span>
    <div><a class="cover" href={to}>{title}</a><p>{detail}</p></div>
  </li>
}
