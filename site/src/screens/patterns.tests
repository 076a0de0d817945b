import test_tabs { BrowserTab, css, open_tab }
import ../designer {
  begin_correction, download_letters, edit_entry, mark_all, open_letter, record_correction,
  verdicts, waiting,
}

with test_tabs

fn follow(edition: Str) -> BrowserTab {
  tab = open_tab("/#patterns")
  tab.click("Change {edition}")
  tab.click("Make a new edition or translation of it")
  tab
}

test "the patterns and editions are listed, with what each was copied from" {
  tab = open_tab("/#patterns")
  expect tab.texts(css(".pattern .sizes"))
    == ["Child, Adult and Large", "S, M, L and XL", "One size"]
  expect tab.texts(css(".pattern .badge"))
    == ["Peerie star (shared)", "Crown wheel", "Peerie star (shared)", "Rowan tree", "Old shell"]
  expect tab.texts(css(".editions tbody tr"))[..5] == [
    "Voe Kep, first edition Pattern Mar 14, 2023 3",
    "Voe-Mütze, German edition German translation Voe Kep, first edition Oct 2, 2023 2",
    "Gruting Yoke, first edition Pattern Voe Kep, first edition (chart only) Feb 20, 2024 2",
    "Simmer Dim Hap, first edition Pattern Jun 21, 2024 2",
    "Westside Collection, first printing Collection of 3 Voe Kep, first edition; Gruting Yoke, first edition; Simmer Dim Hap, first edition Sep 28, 2024 1",
  ]
}

test "a corrected edition has just the fixes that were ticked" {
  tab = follow("Gruting Yoke, first edition")
  expect tab.texts(css(".fixes label"))
    == ["No. 2, Peerie star chart: Row 7, stitch 4", "No. 3, Gruting Yoke: Sleeve cuff"]
  tab.click("No. 3 is right")
  tab.type("Which edition", "first edition")
  tab.click("Save edition")
  expect tab.is_visible("There's already an edition called Gruting Yoke, first edition.")
  tab.type("Which edition", "revised")
  tab.click("Save edition")

  tab.visit("/#desk")
  expect tab.texts(css(".standing-chart tbody tr", showing: "Gruting Yoke")) == [
    "Gruting Yoke, first edition 2 Never had it Faulty Faulty",
    "Gruting Yoke, revised 0 Never had it Faulty Fixed",
  ]
}

test "a translation of a fixed edition isn't fixed until it's ticked" {
  tab = follow("Voe Kep, second edition")
  tab.type("Which edition", "French edition")
  tab.type("Language", "ENGLISH")
  expect not tab.is_visible(css(".fixes"))
  tab.type("Language", "French")
  tab.click("No. 1 is right")
  tab.click("Save edition")

  tab.visit("/#desk")
  expect tab.texts(css(".standing-chart tbody tr", showing: "French"))
    == ["Voe Kep, French edition 0 Fixed To check Never had it"]
}

test "a corrected edition that's put in another language isn't fixed until it's ticked" {
  tab = open_tab("/#corrections/3")
  tab.click("Options for Gruting Yoke, first edition")
  tab.click("Add a corrected edition of it")
  tab.type("Which edition", "French edition")
  tab.click("No. 2 is right")
  tab.type("Language", "French")
  is_ticked = each(false, true)
  if is_ticked { tab.click("No. 3 is right") }
  tab.click("Save edition")
  expect desk_rows(tab, "French") == [
    "Gruting Yoke, French edition 0 Never had it Fixed {if is_ticked { "Fixed" } else { "Faulty" }}",
  ]
}

test "a chart follows its pattern's source, and an edition needs a pattern and a size" {
  tab = open_tab("/#patterns")
  tab.click("Add an edition")
  tab.type("Title", "Keps")
  tab.type("Which edition", "leaflet")
  tab.click("Save edition")
  expect tab.is_visible("An edition needs a pattern.")

  tab.click(css("dialog label", text: "Voe Kep"))
  tab.type("Source of Voe Kep", "From Voe Kep, second edition")
  expect tab.value("Source of Peerie star chart") == "6" and not tab.is_visible(css(".fixes"))
  tab.type("Source of Peerie star chart", "From Gruting Yoke, first edition")
  expect tab.count(css(".fixes label")) == 1

  for size in ["Child", "Adult", "Large"] { tab.click("Voe Kep, {size}") }
  tab.click("Save edition")
  expect tab.is_visible("Tick at least one size of Voe Kep.")
}

test "noting that a chart is shared carries its mistake into that pattern's editions" {
  tab = open_tab("/#patterns")
  tab.click("Change Simmer Dim Hap")
  tab.click("Edit")
  tab.type("Charts", "peerie STAR,")
  expect tab.is_visible("Peerie star is shared with Voe Kep and Gruting Yoke.")
  tab.click("Save pattern")

  tab.visit("/#corrections/2")
  expect tab.count(css(".node.faulty", showing: "Simmer Dim Hap")) == 1
    and tab.is_visible("Hazel Mouat")
}

test "an edition that's been sold can't be removed" {
  tab = open_tab("/#patterns")
  tab.click("Change Voe-lue, Norwegian edition")
  tab.click("Remove")
  expect tab.is_visible("That can't be done. Solveig Haugen has bought that edition.")
  expect tab.count(css(".editions tbody tr")) == 8
}

test "a form that was opened earlier doesn't erase a chart that another tab has noted" {
  (one, other) = (open_tab("/#patterns"), open_tab("/#patterns"))
  for tab in [one, other] {
    tab.click("Change Simmer Dim Hap")
    tab.click("Edit")
  }

  other.type("Charts", "Peerie star,")
  other.click("Save pattern")
  one.type("Name", "Simmer Hap")
  one.click("Save pattern")
  expect other.texts(css(".pattern .badge")).last() == "Peerie star (shared)"
  expect one.value("Name") == "Simmer Hap"
}

test "a chart that's typed as the page shows it is shared" {
  tab = open_tab("/#patterns")
  tab.click("Add a pattern")
  tab.type("Charts", "Peerie star chart,")
  expect tab.is_visible("Peerie star is shared with Voe Kep and Gruting Yoke.")
}

test "however two patterns spell a chart, a correction has one such chart to choose" {
  set_time_limit(2m)
  tab = open_tab("/#patterns")
  for (pattern, chart) in [
    ("Voe Kep", each("Wave", "Wave Chart")),
    ("Gruting Yoke", each("WAVE", "wave chart")),
  ] {
    tab.click("Change {pattern}")
    tab.click("Edit")
    tab.type("Charts", "{chart},")
    tab.click("Save pattern")
  }

  tab.visit("/#corrections")
  tab.click("Record a correction")
  expect tab.texts(css("option")).count(name => name.lower_ascii() == "wave chart") == 1
}

fn owed_the_fifth(tab: BrowserTab) -> List<Text> {
  waiting(tab).filter(it => it.contains("No. 5")).map(it => it.cut(' ').0)
}

// The tree has the yoke, the hap, and then the collection's two printings.
fn share_a_corrected_chart_with_the_hap() -> BrowserTab {
  tab = open_tab("/")
  begin_correction(tab, "Rowan tree chart")
  tab.click("Gruting Yoke, XL")
  tab.click("Save and trace")
  open_letter(tab, "Tomoko")
  tab.click("Copy")
  tab.click("Mark as sent")
  edit_entry(tab, "Simmer Dim Hap")
  tab.type("Charts", "Rowan tree,")
  tab.click("Save pattern")
  tab
}

test "a pattern that's noted as sharing a chart later is to check, until its sizes are given" {
  set_time_limit(2m)
  tab = share_a_corrected_chart_with_the_hap()
  expect verdicts(tab, 5) == ["Faulty", "To check", "To check", "To check"]
  expect owed_the_fifth(tab) == ["Callum"]
  tab.visit("/#shelf")
  expect tab.texts(css(".held-back")) == ["Check its sizes for No. 5 before you sell it."]
  tab.visit("/#desk")
  question = "Which sizes of Simmer Dim Hap, if any, have the mistake in No. 5?"
  expect tab.is_visible(question)

  tab.click("Check a pattern's sizes")
  if each(true, false) {
    tab.click("Simmer Dim Hap, One size")
    tab.click("These are affected")
    expect verdicts(tab, 5) == ["Faulty", "Faulty", "Faulty", "Faulty"]
    expect owed_the_fifth(tab) == ["Morag", "Callum", "Hazel", "Elspeth"]
  } else {
    tab.click("None is affected")
    expect verdicts(tab, 5) == ["Faulty", "Other sizes", "Other sizes", "Other sizes"]
    expect owed_the_fifth(tab) == ["Callum"]
  }

  tab.visit("/#desk")
  expect not tab.is_visible(question)
}

fn give_chart(tab: BrowserTab, pattern: Str, chart: Str) {
  edit_entry(tab, pattern)
  tab.type("Charts", "{chart},")
  tab.click("Save pattern")
}

fn editions_that_are(tab: BrowserTab, number: Int, verdict: Str) -> List<Text> {
  found = verdicts(tab, number)
  names = tab.texts(css(".node .names"))
  List.filled_by(names.size, at => at).filter(at => found[at] == verdict).map(at => names[at])
}

const keps: List<Text> = [
  "Voe Kep first edition",
  "Voe-Mütze German edition",
  "Voe Kep second edition",
  "Voe-lue Norwegian edition",
]

test "a pattern that's older than a chart's mistake is to check, and then as she answers" {
  set_time_limit(2m)
  tab = open_tab("/")
  begin_correction(tab, "Rowan tree chart")
  tab.click("Gruting Yoke, XL")
  tab.click("Save and trace")
  give_chart(tab, "Voe Kep", "Rowan tree")
  expect editions_that_are(tab, 5, "To check").filter(it => it.starts_with("Voe")) == keps

  if each(true, false) {
    tab.click("Voe Kep, Adult")
    tab.click("These are affected")
    expect editions_that_are(tab, 5, "Faulty").size == 7
    expect owed_the_fifth(tab)
      == ["Morag", "Annika", "Callum", "Priya", "Solveig", "Ruth", "Jonas", "Elspeth", "Tomoko"]
    tab.visit("/#shelf")
    pile = tab.texts(css(".pile", showing: "Voe Kep, second edition"))[0]
    expect pile.contains("Put a slip in 20 copies.") and pile.contains("No. 5: Rowan tree chart")
  } else {
    tab.click("None is affected")
    expect editions_that_are(tab, 5, "Faulty") == ["Gruting Yoke first edition"]
    expect editions_that_are(tab, 5, "To check").is_empty()
    expect owed_the_fifth(tab) == ["Callum", "Tomoko"]
  }
}

test "a correction in all sizes asks about that pattern too, even once it has gone out" {
  set_time_limit(2m)
  tab = open_tab("/")
  record_correction(tab, "Rowan tree chart")
  download_letters(tab)
  mark_all(tab)
  give_chart(tab, "Voe Kep", "Rowan tree")
  tab.reload()
  expect editions_that_are(tab, 5, "To check") == keps and waiting(tab).is_empty()
  tab.visit("/#shelf")
  expect tab.texts(css(".held-back")).has("Check its chart for No. 5 before you sell it.")
  tab.visit("/#desk")
  expect tab.is_visible("Does Voe Kep have the mistake in No. 5?")

  tab.click("Check a pattern's chart")
  tab.click("It's affected")
  expect waiting(tab)
    == ["Annika Vogel", "Priya Nair", "Solveig Haugen", "Ruth Okafor", "Jonas Brandt"].map(
      name => "{name} No. 5"
    )
}

test "a new edition's form says so if a mistake depends on a guessed source" {
  set_time_limit(2m)
  tab = open_tab("/")
  begin_correction(tab, "Rowan tree chart")
  tab.type("Where", "Row 3")
  tab.click("Save and trace")
  give_chart(tab, "Voe Kep", "Rowan tree")
  tab.click("Change Voe Kep, second edition")
  tab.click("Make a new edition or translation of it")
  expect tab.texts(css(".fixes label"))
    == ["No. 5, Rowan tree chart: Row 3 (its source doesn't settle this)"]
}

test "an edition isn't fixed by a guess at where its chart came from" {
  set_time_limit(2m)
  tab = open_tab("/#patterns")
  tab.click("Add a pattern")
  tab.type("Name", "Mitts")
  for step in ["Save pattern", "Add an edition"] { tab.click(step) }
  for (field, text) in [
    ("Title", "Mitts"), ("Which edition", "leaflet"), ("Published", "2025-06-01"),
  ] {
    tab.type(field, text)
  }

  tab.click(css("dialog label", text: "Mitts"))
  tab.click("Save edition")
  give_chart(tab, "Mitts", "Peerie star")
  expect editions_that_are(tab, 2, "To check").has("Mitts leaflet")

  (answer, verdict) = each(("It's affected", "Faulty"), ("It isn't affected", "Fixed"))
  tab.click(answer)
  expect editions_that_are(tab, 2, verdict).has("Mitts leaflet") and not tab.is_visible(answer)
}

test "respelling a chart asks before it clears an edition" {
  set_time_limit(2m)
  tab = open_tab("/")
  edit_entry(tab, "Gruting Yoke")
  tab.click("Remove: Peerie star")
  tab.type("Charts", "Peerie starn,")
  tab.click("Save pattern")
  expect tab.has_text(css("body"), "No. 2 would no longer reach Gruting Yoke, first edition.")

  if each(true, false) {
    tab.click("Save anyway")
    expect waiting(tab)[2] == "Callum Isbister No. 3"
  } else {
    tab.click("Keep editing")
    expect tab.is_visible("Remove: Peerie starn")
    tab.click("Cancel")
    expect waiting(tab)[2] == "Callum Isbister No. 2 · No. 3"
  }
}

test "taking off a chart that has no mistake asks nothing" {
  tab = open_tab("/")
  edit_entry(tab, "Simmer Dim Hap")
  tab.click("Remove: Old shell")
  tab.click("Save pattern")
  expect tab.count(css("dialog")) == 0 and tab.texts(css(".pattern .badge")).last() == "Rowan tree"
}

test "a yes doesn't cover a correction that another tab recorded while the question was open" {
  (one, other) = (open_tab("/"), open_tab("/"))
  edit_entry(one, "Gruting Yoke")
  for step in ["Remove: Peerie star", "Save pattern"] { one.click(step) }
  record_correction(other, "Peerie star chart")
  one.click("Save anyway")
  expect waiting(other)[2] == "Callum Isbister No. 2 · No. 3 · No. 5"
  one.click("Save pattern")
  expect one.has_text(css("body"), "No. 5 would no longer reach Gruting Yoke, first edition.")
}

fn desk_rows(tab: BrowserTab, name: Str) -> List<Text> {
  tab.visit("/#desk")
  tab.texts(css(".standing-chart tbody tr", showing: name))
}

test "a size that's ticked in an edition is saved, and traced" {
  tab = open_tab("/")
  edit_entry(tab, "Westside Collection, first printing")
  tab.click("Gruting Yoke, XL")
  tab.click("Save edition")
  expect desk_rows(tab, "Westside") == [
    "Westside Collection, first printing 1 Faulty Faulty Faulty",
    "Westside Collection, reprint 1 Fixed Faulty Other sizes",
  ]
  owed = waiting(tab)
  expect owed[0] == "Morag Tulloch No. 1 · No. 2 · No. 3 · No. 4 withdrawn"
  expect owed[5] == "Elspeth Jamieson No. 2"
}

test "everything else in the edition form is saved as typed, and traced" {
  set_time_limit(2m)
  tab = open_tab("/")
  edit_entry(tab, "Voe-lue, Norwegian edition")
  typed = [
    ("Title", "Voe Set"),
    ("Which edition", "leaflet"),
    ("Language", "Shetlandic"),
    ("Published", "2025-10-01"),
  ]
  for (field, text) in typed { tab.type(field, text) }
  tab.type("Source of Voe Kep", "From Voe Kep, first edition")
  tab.click(css("dialog label", text: "Gruting Yoke"))
  tab.type("Source of Gruting Yoke", "From Gruting Yoke, first edition")
  tab.type("Source of Peerie star chart", "Newly drawn")
  tab.type("Source of Crown wheel chart", "From Voe-Mütze, German edition")
  tab.click("Voe Kep, Child")
  tab.click("Save edition")

  edit_entry(tab, "Voe Set, leaflet")
  expect typed.all(((field, text)) => tab.value(field) == text)
  parts = ["Voe Kep", "Gruting Yoke", "Peerie star chart", "Crown wheel chart", "Rowan tree chart"]
  expect parts.map(part => tab.value("Source of {part}")) == ["1", "3", "", "2", "3"]
  expect not tab.is_checked("Voe Kep, Child") and tab.is_checked("Voe Kep, Adult")
  tab.click("Cancel")
  expect desk_rows(tab, "Voe Set") == ["Voe Set, leaflet 1 Fixed Never had it Faulty"]
}

test "a translation that's edited to be in its source's language is fixed along with it" {
  tab = open_tab("/")
  edit_entry(tab, "Voe-lue, Norwegian edition")
  tab.type("Language", "English")
  tab.click("Save edition")
  expect desk_rows(tab, "Voe-lue") == ["Voe-lue, Norwegian edition 1 Fixed Fixed Never had it"]
}

test "everything in the pattern form is saved as typed" {
  tab = open_tab("/")
  edit_entry(tab, "Simmer Dim Hap")
  tab.type("Name", " Mirrie Hap ")
  tab.type("Sizes", "Half,")
  tab.click("Remove: Old shell")
  tab.type("Charts", "Wave,")
  tab.click("Save pattern")
  expect tab.texts(css(".pattern h2")) == ["Voe Kep", "Gruting Yoke", "Mirrie Hap"]
  expect tab.texts(css(".pattern .sizes"))[2] == "One size and Half"
  expect tab.texts(css(".pattern .badge"))[4..] == ["Wave"]
}
