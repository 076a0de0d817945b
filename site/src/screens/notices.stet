// The notices that are waiting, and the letter that's open.
import avatar { Avatar }
import csv
import icons { Icon }
import widgets/dialog
import widgets/toasts
import ../parts/wording { EntryView, MissingWording }
import ../place
import ../rules/describe
import ../rules/letters { Letter }
import ../rules/notices { Notice }
import ../state

pub view Notices() {
  live chosen = state.drafts.first_where(notice => "{notice.to}" == place.item)

  <header>
    <hgroup>
      <h1>"Notices"</h1>
      <p>
        "One for each buyer, with just what they haven't heard. Send it, and then mark it as sent."
      </p>
    </hgroup>
    if not state.drafts.is_empty() {
      <div class="row">
        <button class="ghost" on.click={download_all()}>
          <Icon name={icons.download}/>"Download for mail merge"
        </button>
        <button class="ghost" on.click={mark_all_sent(state.drafts)}>
          <Icon name={icons.check_check}/>"Mark all as sent"
        </button>
      </div>
    }
  </header>
  if (@chosen else state.drafts.first()) is some(open) {
    <div class="post">
      <ul class="recipients" aria-label="Buyers to tell">
        for notice in state.drafts row_height 62 {
          <Recipient notice={notice} is_open={notice.to == open.to}/>
        }
      </ul>
      <OpenLetter key="{open.to}" notice={open}/>
    </div>
  } else {
    <p class="empty">"There's nothing to send."</p>
  }
}

view Recipient(notice: Notice, is_open: Bool) {
  buyer = state.book.buyers.get(notice.to) else return
  address = "{notice.to}"

  <li>
    <a href="#notices/{address}" aria-current={if is_open { "true" }}>
      <Avatar name={buyer.name}/>
      <span><strong>{buyer.name}</strong>" "<small>{describe.news(notice.items)}</small></span>
    </a>
  </li>
}

view OpenLetter(notice: Notice) {
  live letter = letters.letter(state.book, notice)

  <article class="stack">
    <div class="row">
      <a class="button" href={mail_link(notice, @letter)}>
        <Icon name={icons.mail}/>"Open in mail"
      </a>
      <button on.click={await copy_text(@letter.text())}>
        <Icon name={icons.clipboard_copy}/>"Copy"
      </button>
      <button class="primary end" on.click={mark_sent([notice])}>
        <Icon name={icons.check}/>"Mark as sent"
      </button>
    </div>
    <MissingWording entries={@letter.entries}/>
    <div class="letter">
      <dl class="envelope">
        <dt>"To"</dt><dd>"{notice.to}"</dd>
        <dt>"Subject"</dt><dd>{@letter.subject}</dd>
      </dl>
      <p>{@letter.greeting}</p>
      <p>{@letter.opening}</p>
      for entry in @letter.entries { <EntryView entry={entry}/> }
      <p class="closing">{@letter.closing}</p>
    </div>
  </article>
}

fn mail_link(notice: Notice, letter: Letter) -> Href {
  address = "{notice.to}"
  "mailto:{address}?subject={letter.subject}&body={letter.text().replace("\n", "\r\n")}"
}

fn copy_text(text: Str) {
  if await Clipboard.write(text) {
    toasts.show("Copied the letter.")
  } else {
    toasts.show("This browser wouldn't copy it.", kind: :error)
  }
}

fn download_all() {
  var sheet = csv.Writer.for_people(',')
  sheet.write_row(["Email", "Name", "Subject", "Letter"])
  for notice in state.drafts {
    letter = letters.letter(state.book, notice)
    sheet.write_row([
      "{notice.to}",
      state.book.buyers[notice.to].name,
      letter.subject,
      letter.text(),
    ])
  }

  // Excel needs the mark at the start to read the file as UTF-8.
  text = "\u{feff}{sheet.take_text()}"
  Files.download(Files.from_bytes("notices-{state.today()}.csv", "text/csv", text.bytes))
}

action mark_all_sent(shown: List<Notice>) {
  skip if running

  question = "Mark {shown.size.with_noun("notice", "notices")} as sent?"
  detail = "The page sends nothing itself, and won't draft these again."
  if await dialog.confirm(question, detail, accept: "They've been sent") { mark_sent(shown) }
}

fn mark_sent(sent: [Notice]) {
  today = state.today()
  what = if sent is [only] { "the notice to {only.to}" } else { "{sent.size} notices" }
  state.attempt("Marked {what} as sent.", book => notices.mark_all_sent(edit book, sent, today))
}
