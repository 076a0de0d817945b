import test_tabs { BrowserTab, css, open_tab, wait }
import ../designer {
  begin_correction, edit_entry, open_letter, owed, paste, record_correction, reissue, saved,
  verdicts, waiting, withdraw,
}

with test_tabs

const yoke = "Gruting Yoke"
const collection = "Westside Collection"

// No. 5 is in the Rowan tree chart, in all sizes, and began in the yoke's first edition.
fn open_fifth() -> BrowserTab {
  tab = open_tab("/")
  record_correction(tab, "Rowan tree chart")
  tab
}

fn titles(tab: BrowserTab) -> List<Text> { tab.texts(css(".titles .title")) }

fn toggle_title(tab: BrowserTab, title: Str) { tab.click(css(".titles .title", text: title)) }

// The form is left open.
fn begin(tab: BrowserTab, label: Str, date: Str? = none) {
  tab.click("Reissue")
  tab.type("Which edition", label)
  if date is some(day) { tab.type("Published", day) }
}

fn open_edition(tab: BrowserTab, name: Str) {
  wait(4s)  // The toasts go, and uncover the table's last rows.
  edit_entry(tab, name)
}

fn tree(tab: BrowserTab) -> List<Text> { tab.texts(css(".node .names, .node .standing")) }

// The desk's figures, and every letter and slip in full.
fn all_that_is_owed(tab: BrowserTab) -> List<Text> {
  tab.visit("/#desk")
  var shown = tab.texts(css(".stats dd")) + tab.texts(css(".job"))
  tab.visit("/#shelf")
  shown += tab.texts(css(".pile"))
  for recipient in waiting(tab) {
    open_letter(tab, recipient.cut(' ').0)
    shown += [recipient] + tab.texts(css(".entry"))
  }

  shown
}

test "every title is reissued at once, nobody is owed otherwise, and one Undo takes it back" {
  set_time_limit(2m)
  tab = open_fifth()
  (first_tree, was_owed) = (tree(tab), all_that_is_owed(tab))
  expect was_owed[..3] == ["7 of 10", "7", "19"]

  tab.visit("/#corrections/5")
  begin(tab, "revised", date: "2026-12-01")
  expect tab.texts(css(".titles label")) == [
    "Gruting Yoke English · from first edition, Feb 20, 2024",
    "Westside Collection English · from reprint, Mar 2, 2026",
  ]
  tab.click("Save editions")
  expect tab.is_visible("Added 2 corrected editions.") and not tab.is_visible("Reissue")
  reissued: List<Text> = [
    "Gruting Yoke first edition", "Faulty",
    "Westside Collection first printing", "Faulty",
    "Westside Collection reprint", "Faulty",
    "Westside Collection revised", "Fixed",
    "Gruting Yoke revised", "Fixed",
  ]
  expect tree(tab) == reissued
  expect all_that_is_owed(tab) == was_owed

  tab.visit("/#corrections/5")
  tab.click("Undo")
  expect tree(tab) == first_tree and tab.is_visible("Reissue")
  tab.click("Redo")
  tab.reload()
  expect tree(tab) == reissued
}

test "a reissued edition has its source's patterns, sizes and other mistakes" {
  set_time_limit(2m)
  tab = open_fifth()
  reissue(tab, 5, "revised")
  tab.visit("/#desk")
  expect tab.texts(css(".standing-chart tbody tr"))[8..] == [
    "Gruting Yoke, revised 0 Never had it Faulty Faulty Fixed",
    "Westside Collection, revised 0 Fixed Faulty Other sizes Fixed",
  ]

  open_edition(tab, "Westside Collection, revised")
  expect tab.value("Published") == "2026-12-01"

  // It has three patterns and their four charts.
  sources = tab.texts(css(".piece option:checked"))
  expect sources.size == 7 and sources.all(it => it == "From Westside Collection, reprint")
  expect tab.is_checked("Gruting Yoke, L") and not tab.is_checked("Gruting Yoke, XL")
}

test "an imported sale from after the reissue isn't taken for a faulty copy" {
  set_time_limit(2m)
  tab = open_fifth()
  reissue(tab, 5, "revised")
  paste(tab, """
    Date,Product,Name,Email,Status
    2026-11-20,Gruting Yoke,Bo Lund,bo@example.com,Paid
    2026-12-10,Gruting Yoke,Ann Ure,ann@example.com,Paid
    """)
  tab.click("Record these sales")
  expect owed(tab, "Bo Lund") == ["Bo Lund No. 2 · No. 3 · No. 5"]
  expect owed(tab, "Ann Ure") == ["Ann Ure No. 2 · No. 3"]
}

test "an unticked title is left out and listed again, and the date starts as today" {
  set_time_limit(2m)
  tab = open_fifth()
  begin(tab, "revised")
  toggle_title(tab, collection)
  tab.click("Save editions")
  expect tab.is_visible("Added 1 corrected edition.")
  expect tab.texts(css(".node.fixed .names")) == ["Gruting Yoke revised"]
  expect tab.count(css(".node")) == 4

  tab.click("Reissue")
  expect titles(tab) == [collection]
  tab.click("Cancel")
  open_edition(tab, "Gruting Yoke, revised")
  expect tab.value("Published") == "2027-03-01"  // Each test's clock starts on this day.
}

test "just the latest edition and a withdrawn correction has no button" {
  set_time_limit(2m)
  tab = open_fifth()
  tab.click("Options for Westside Collection, reprint")
  tab.click("It's right as published")
  expect verdicts(tab, 5) == ["Faulty", "Faulty", "Fixed"]
  for number in [5, 3] {
    tab.visit("/#corrections/{number}")
    tab.click("Reissue")
    expect titles(tab) == [yoke]
    tab.click("Cancel")
  }

  tab.visit("/#corrections/4")
  expect not tab.is_visible("Reissue")
}

test "a reissue that's refused says why, and adds no edition of either title" {
  set_time_limit(2m)
  tab = open_fifth()
  before = saved(tab)
  tab.click("Reissue")
  for (label, toggled, date, reason) in [
    ("", false, "2026-12-01", "Say which edition it is."),
    ("revised", true, "2026-12-01", "Tick at least one title."),
    ("Reprint", true, "2026-12-01", "There's already an edition called {collection}, Reprint."),
    ("revised", false, "2025-01-01", "That date is before {collection}, reprint was published."),
  ] {
    tab.type("Which edition", label)
    tab.type("Published", date)
    if toggled {
      for title in [yoke, collection] { toggle_title(tab, title) }
    }

    tab.click("Save editions")
    expect tab.texts(css("dialog .alert")) == [reason] and saved(tab) == before
  }

  toggle_title(tab, collection)
  tab.click("Save editions")
  expect tab.texts(css(".node.fixed .names")) == ["Gruting Yoke revised"]
}

type Meanwhile = reissued | withdrawn | reworded | redated | another_title

test "a reissue is refused if another tab has changed the correction or its titles" {
  set_time_limit(2m)
  one = open_fifth()
  begin(one, "third")
  other = open_tab("/#corrections/5")
  match each(Meanwhile.all) {
    :reissued => reissue(other, 5, "revised")
    :withdrawn => withdraw(other, 5)
    :reworded => {
      other.click("Edit")
      other.type("It should say", "99")
      other.click("Save and trace")
    }
    :redated => {
      edit_entry(other, "Westside Collection, first printing")
      other.type("Published", "2026-06-01")
      other.click("Save edition")
    }
    :another_title => {
      edit_entry(other, "Westside Collection, first printing")
      other.type("Title", "Westside Book")
      other.click("Save edition")
    }
  }

  theirs = saved(other)
  one.click("Save editions")
  expect one.has_text(css("dialog"), "Another tab has changed this") and saved(one) == theirs
}

test "the form fits a phone, and so does the page with all four of its buttons" {
  set_time_limit(2m)
  tab = open_fifth()
  tab.resize(360, 740)
  expect tab.is_visible("Delete") and not tab.overflows_horizontally(css("html"))
  tab.click("Reissue")
  expect not tab.overflows_horizontally(css("dialog"))
}

fn ticked(tab: BrowserTab) -> List<Text> { tab.texts(css(".titles input:checked + span .title")) }

test "a translation starts unticked, so its next buyer is still told" {
  set_time_limit(2m)
  tab = open_tab("/#corrections/2")
  begin(tab, "revised", date: "2026-12-01")
  expect titles(tab) == ["Voe-Mütze", yoke, collection] and ticked(tab) == [yoke, collection]
  expect tab.has_text(css(".unticked"), "Titles that aren't in English start unticked")
  tab.click("Save editions")
  expect tab.is_visible("Added 2 corrected editions.")

  paste(tab, "Date,Product,Name,Email,Status\n2026-12-10,Voe-Mütze,Ann Ure,ann@example.com,Paid")
  tab.click("Record these sales")
  expect owed(tab, "Ann Ure") == ["Ann Ure No. 1 · No. 2"]
}

test "a translation that's listed alone is reissued once it's ticked" {
  tab = open_tab("/#corrections/1")
  begin(tab, "revised")
  tab.click("Save editions")
  expect titles(tab) == ["Voe-Mütze"] and tab.is_visible("Tick at least one title.")
  toggle_title(tab, "Voe-Mütze")
  tab.click("Save editions")
  expect tab.texts(css(".node.fixed .names"))[0] == "Voe-Mütze revised"
}

test "the ticks follow the edition where the mistake began, whatever the wording's language" {
  set_time_limit(2m)
  tab = open_tab("/")
  begin_correction(tab, "Voe Kep")
  tab.type("It first appeared in", "Voe-Mütze, German edition")
  tab.click("Save and trace")
  tab.click("Reissue")
  expect ticked(tab) == ["Voe-Mütze"] and not tab.is_visible(css(".unticked"))

  for step in ["Cancel", "Edit"] { tab.click(step) }
  tab.type("It first appeared in", "Voe Kep, first edition")
  for step in ["Save and trace", "Reissue"] { tab.click(step) }
  expect ticked(tab) == ["Voe Kep", collection]
}
