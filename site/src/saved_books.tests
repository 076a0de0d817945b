// Books that an earlier release saved, with letters and slips still to be marked. Never write them
// afresh to make a test pass, since designers have books just like them.
import json
import test_tabs { BrowserTab, css, open_tab }
import ./designer { download_letters, mark_all, owed, paste, saved, waiting }
import ./rules/backup
import ./rules/fixtures { address }

with test_tabs

// The made-up book, once its mail merge has been downloaded.
const mail_merge: Str = embed "saved_books/mail_merge.json"

// Here No. 5 is in doubt for Tomoko, No. 6 reverses No. 1, and No. 7 replaces No. 1 for Adult.
// Ruth's and Priya's letters have left, and so has the second edition's slip. A product is linked
// to a title.
const second_thoughts: Str = embed "saved_books/second_thoughts.json"

fn open_saved(text: Str) -> BrowserTab {
  tab = open_tab("/")
  tab.store(:unsent, "corrections-book", text)
  tab.reload()
  tab
}

fn digests(text: Str, name: Str) -> List<Text> {
  book = backup.read(text) else panic("the book is read")
  book.outbox.letters[address(name)].map(it => it.digest)
}

test "a mail merge has the digests that an earlier release gave it" {
  tab = open_tab("/")
  download_letters(tab)
  for text in [mail_merge, saved(tab) else ""] {
    expect digests(text, "callum.isbister") == ["38b4b0bd11f78e7c", "e3878d3a0d1ab101"]
    expect digests(text, "annika.vogel")[0] == "a4cadcd5fd8229d3"
    expect digests(text, "hazel.mouat") == ["13ba9397e84313b8"]
  }
}

test "a mail merge that left under an earlier release is marked, and no notice is left" {
  tab = open_saved(mail_merge)
  expect waiting(tab).size == 6
  mark_all(tab)
  expect waiting(tab).is_empty() and tab.is_visible("There's nothing to send.")
}

test "letters and a slip with a reversal and a replacement are marked as they left" {
  tab = open_saved(second_thoughts)
  before = waiting(tab)
  expect owed(tab, "Ruth") == ["Ruth Okafor No. 6 · No. 7"]
  expect owed(tab, "Priya") == ["Priya Nair No. 1 withdrawn · No. 2 · No. 7"]
  mark_all(tab)
  expect waiting(tab)
    == before.filter(it => not it.starts_with("Ruth") and not it.starts_with("Priya"))

  tab.visit("/#shelf")
  tab.click("Done for Voe Kep, second edition")
  expect tab.texts(css(".job"))[2] == "Every copy has its slip."
}

test "an earlier release's book keeps what's in doubt and its links, and is written as it was" {
  tab = open_saved(second_thoughts)
  tab.visit("/#buyers/tomoko.sato@example.com")
  expect tab.texts(css(".history a")) == ["No. 2", "No. 3", "No. 5 in doubt"]
  paste(tab, "Date,Product,Email\n2025-06-01,Voe Kep,ann@example.com")
  expect tab.texts(css(".products option:checked")) == ["Voe Kep (English)", "PDF"]
  expect backup.read(second_thoughts).map(book => json.encode(book)) == second_thoughts
}
