// The notices that are waiting, and the letter that's open.
import avatar { Avatar }
import csv
import icons { Icon }
import widgets/dialog
import widgets/toasts
import ../parts/wording { EntryView, MissingWording }
import ../place
import ../rules/describe
import ../rules/letters { Letter }
import ../rules/notices { Notice }
import ../rules/outbox
import ../state

pub view Notices() {
  live chosen = state.drafts.first_where(notice => "{notice.to}" == place.item)
  live unlisted = outbox.unlisted_letters(state.book)

  <header>
    <hgroup>
      <h1>"Notices"</h1>
      <p>
        "One for each buyer, with just what they haven't heard. Send it, and then mark it as sent."
      </p>
    </hgroup>
    if not state.drafts.is_empty() or not @unlisted.is_empty() {
      <div class="row">
        if not state.drafts.is_empty() {
          <button class="ghost" on.click={download_all()}>
            <Icon name={icons.download}/>"Download for mail merge"
          </button>
        }
        <button class="ghost" on.click={mark_all_sent()}>
          <Icon name={icons.check_check}/>"Mark all as sent"
        </button>
      </div>
    }
  </header>
  if not @unlisted.is_empty() {
    <p class="alert warning unlisted">
      "Left the page, and not marked yet: {names(@unlisted)}. The book has changed since, so mark all as sent to draft any follow-up."
    </p>
  }
  if (@chosen else state.drafts.first()) is some(open) {
    <div class="post">
      <ul class="recipients" aria-label="Buyers to tell">
        for notice in state.drafts row_height 62 {
          <Recipient notice={notice} is_open={notice.to == open.to}/>
        }
      </ul>
      <OpenLetter key="{open.to}" notice={open}/>
    </div>
  } else {
    <p class="empty">"There's nothing to send."</p>
  }
}

view Recipient(notice: Notice, is_open: Bool) {
  buyer = state.book.buyers.get(notice.to) else return
  address = "{notice.to}"

  <li>
    <a href="#notices/{address}" aria-current={if is_open { "true" }}>
      <Avatar name={buyer.name}/>
      <span><strong>{buyer.name}</strong>" "<small>{describe.news(notice.items)}</small></span>
    </a>
  </li>
}

view OpenLetter(notice: Notice) {
  live letter = letters.letter(state.book, notice)
  live has_left = state.book.outbox.letters.has(notice.to)
  live sent = outbox.as_sent(state.book, notice).items.filter(news => news is not :in_doubt(_))

  <article class="stack">
    <div class="row">
      <a class="button" href={mail_link(notice, @letter)} on.click={note_departure([notice])}>
        <Icon name={icons.mail}/>"Open in mail"
      </a>
      <button on.click={await copy_letter(notice)}>
        <Icon name={icons.clipboard_copy}/>"Copy"
      </button>
      // The key keeps a double click from marking what's still owed as well.
      <button key={@has_left} class="primary end" on.click={mark_sent(notice)}>
        <Icon name={icons.check}/>"Mark as sent"
      </button>
    </div>
    if Set.of(@sent) != Set.of(notice.items) {
      <p class="alert warning changed">
        "This letter has changed since it left the page. Marking it now records "
        if @sent.is_empty() { "nothing." } else { "just {describe.news(@sent)}." }
      </p>
    }
    <MissingWording entries={@letter.entries}/>
    <div class="letter">
      <dl class="envelope">
        <dt>"To"</dt><dd>"{notice.to}"</dd>
        <dt>"Subject"</dt><dd>{@letter.subject}</dd>
      </dl>
      <p>{@letter.greeting}</p>
      <p>{@letter.opening}</p>
      for entry in @letter.entries { <EntryView entry={entry}/> }
      <p class="closing">{@letter.closing}</p>
    </div>
  </article>
}

fn mail_link(notice: Notice, letter: Letter) -> Href {
  address = "{notice.to}"
  "mailto:{address}?subject={letter.subject}&body={letter.text().replace("\n", "\r\n")}"
}

fn note_departure(leaving: [Notice]) {
  state.note_departure(outbox.of_letters(state.book, leaving))
}

// The book may change while the browser is asked.
fn copy_letter(notice: Notice) {
  leaving = outbox.of_letters(state.book, [notice])
  if await Clipboard.write(letters.letter(state.book, notice).text()) {
    state.note_departure(leaving)
    toasts.show("Copied the letter.")
  } else {
    toasts.show("This browser wouldn't copy it.", kind: :error)
  }
}

fn download_all() {
  var sheet = csv.Writer.for_people(',')
  sheet.write_row(["Email", "Name", "Subject", "Letter"])
  for notice in state.drafts {
    letter = letters.letter(state.book, notice)
    sheet.write_row([
      "{notice.to}",
      state.book.buyers[notice.to].name,
      letter.subject,
      letter.text(),
    ])
  }

  // Excel needs the mark at the start to read the file as UTF-8.
  text = "\u{feff}{sheet.take_text()}"
  Files.download(Files.from_bytes("notices-{state.today()}.csv", "text/csv", text.bytes))
  note_departure(state.drafts)
}

const most_names = 10

fn names(of: [Notice]) -> Text {
  first = of.first_items(most_names).map(notice => state.book.buyers[notice.to].name)
  describe.listed(
    if of.size > most_names { first + ["{of.size - most_names} more"] } else { first }
  )
}

action mark_all_sent() {
  skip if running

  recipients = state.book.outbox.letters.keys()
  skipped = state.drafts.filter(notice => not state.book.outbox.letters.has(notice.to))
  skipping = "Nothing has been copied, opened in mail or downloaded for {names(skipped)}."
  count = recipients.size.with_noun("notice", "notices")
  if recipients.is_empty() {
    return toasts.show(
      "Skipped {skipped.size.with_noun("notice", "notices")}. {skipping}",
      duration: 8s,
    )
  }

  (also, detail) = if skipped.is_empty() {
    ("", "")
  } else {
    (", and skipped {skipped.size}", " The rest are skipped. {skipping}")
  }

  if await dialog.confirm(
    "Mark {count} as sent?",
    "The page sends nothing itself. Every letter that has left the page for them counts.{detail}",
    accept: "They've been sent",
  ) {
    today = state.today()
    state.attempt(
      "Marked {count} as sent{also}.",
      book => outbox.mark_letters_that_left(edit book, recipients, today),
    )
  }
}

fn mark_sent(shown: Notice) {
  today = state.today()
  state.attempt(
    "Marked the notice to {shown.to} as sent.",
    book => outbox.mark_letters(edit book, [shown], today),
  )
}
