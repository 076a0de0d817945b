import test_tabs { BrowserTab, css, open_tab }
import ../designer {
  Afterthought, begin_correction, correct_the_yoke, download_letters, mark_all, open_letter,
  record_correction, think_again, waiting, withdraw,
}

with test_tabs

test "each buyer is listed once, with just what they lack" {
  expect waiting(open_tab("/#notices")) == [
    "Morag Tulloch No. 1 · No. 2 · No. 4 withdrawn",
    "Annika Vogel No. 1 · No. 2",
    "Callum Isbister No. 2 · No. 3",
    "Priya Nair No. 2",
    "Hazel Mouat No. 4 withdrawn",
    "Elspeth Jamieson No. 2",
  ]
}

test "the letter that's shown is the one that's copied and mailed" {
  tab = open_tab("/#notices")
  tab.click(css(".recipients a", showing: "Elspeth"))
  expect tab.texts(css(".entry")) == [
    "No. 2: Peerie star chart All sizes In Westside Collection, reprint Row 7, stitch 4 It says Moorit It should say Shetland white",
  ]

  tab.click("Copy")
  copied = tab.copied() else ""
  expect copied.starts_with("Dear Elspeth Jamieson,") and copied.contains("It says: Moorit")
  link = tab.attribute("Open in mail", "href") else ""
  expect link.starts_with("mailto:elspeth.jamieson@example.com?subject=A%20correction")
  expect link.contains("&body=Dear%20Elspeth%20Jamieson%2C%0D%0A")
}

test "a letter says when it has no wording in the buyer's language" {
  tab = open_tab("/#notices")
  expect tab.count(css(".missing-wording")) == 0
  tab.click(css(".recipients a", showing: "Annika"))
  expect tab.texts(css(".missing-wording"))
    == ["No. 2 has no German wording yet, so this quotes the original."]
}

test "a double click marks one notice as sent, and it stays so after a reload" {
  tab = open_tab("/#notices")
  tab.double_click("Mark as sent")
  tab.reload()
  expect waiting(tab).size == 5 and waiting(tab)[0] == "Annika Vogel No. 1 · No. 2"
}

test "all the notices can be downloaded, and then marked as sent" {
  tab = open_tab("/#notices")
  tab.click("Download for mail merge")
  rows = csv.rows(tab.downloads()[0].text(), ',')
  expect rows.size == 7 and rows[4][..2] == ["priya.nair@example.com", "Priya Nair"]
  expect rows[4][3].contains("No. 2:") and not rows[4][3].contains("No. 1:")

  tab.click("Mark all as sent")
  tab.click("Cancel")
  expect waiting(tab).size == 6
  tab.click("Mark all as sent")
  tab.click("They've been sent")
  expect tab.is_visible("There's nothing to send.")
}

test "two tabs work through the same notices, and neither can undo the other's" {
  (one, other) = (open_tab("/#notices"), open_tab("/#notices"))
  one.click("Mark as sent")
  expect one.is_enabled("Undo")
  other.click("Mark as sent")
  expect waiting(one).size == 4 and waiting(other) == waiting(one) and one.is_disabled("Undo")
}

test "what another tab does while the question is open isn't marked as sent" {
  (one, other) = (open_tab("/#notices"), open_tab("/#corrections/2"))
  one.click("Download for mail merge")
  one.click("Mark all as sent")
  other.click("It has the mistake")
  other.visit("/#corrections/3")
  other.click("Withdraw")
  other.click("Withdraw it")
  one.click("They've been sent")

  // Callum's letter had No. 3 in it, so he's owed its withdrawal too.
  expect waiting(one)
    == ["Callum Isbister No. 3 withdrawn", "Solveig Haugen No. 2", "Tomoko Sato No. 3 withdrawn"]
}

test "a correction that came after the download is still owed, even after a reload" {
  tab = open_tab("/#notices")
  tab.click("Download for mail merge")
  record_correction(tab, "Simmer Dim Hap")
  tab.reload()
  mark_all(tab)
  expect waiting(tab)
    == ["Morag Tulloch No. 5", "Hazel Mouat No. 5", "Elspeth Jamieson No. 5", "Tomoko Sato No. 5"]
}

test "only a letter that has left the page is marked with the rest, and as it left" {
  tab = open_tab("/")
  open_letter(tab, "Callum")
  tab.click("Copy")
  withdraw(tab, 3)
  mark_all(tab)
  expect waiting(tab) == [
    "Morag Tulloch No. 1 · No. 2 · No. 4 withdrawn",
    "Annika Vogel No. 1 · No. 2",
    "Callum Isbister No. 3 withdrawn",
    "Priya Nair No. 2",
    "Hazel Mouat No. 4 withdrawn",
    "Elspeth Jamieson No. 2",
    "Tomoko Sato No. 3 withdrawn",
  ]

  open_letter(tab, "Priya")
  tab.click("Mark as sent")
  expect waiting(tab).size == 6 and not waiting(tab).has("Priya Nair No. 2")
}

fn callums_entries(tab: BrowserTab) -> List<Text> {
  tab.visit("/#notices/callum.isbister@example.com")
  if tab.is_visible("Dear Callum Isbister,") { tab.texts(css(".entry")) } else { [] }
}

test "however a letter left and whatever came after, just what it said stops being owed" {
  set_time_limit(3m)
  tab = open_tab("/")
  correct_the_yoke(tab)
  said = callums_entries(tab)
  (way_out, marks_all) =
    each(("Copy", false), ("Open in mail", true), ("Download for mail merge", false))
  tab.click(way_out)
  think_again(tab, each(Afterthought.all))

  owed = callums_entries(tab)
  if marks_all { mark_all(tab) } else { tab.click("Mark as sent") }
  expect said.size == 3 and callums_entries(tab) == owed.filter(entry => not said.has(entry))
}

test "Mark all as sent says whom it skips" {
  tab = open_tab("/#notices")
  tab.click("Mark all as sent")
  expect tab.has_text(css("body"), "Skipped 6 notices.") and waiting(tab).size == 6

  tab.click("Copy")
  tab.click("Mark all as sent")
  expect tab.has_text(
    css("dialog"),
    "downloaded for Annika Vogel, Callum Isbister, Priya Nair, Hazel Mouat and Elspeth Jamieson.",
  )
  tab.click("They've been sent")
  expect tab.is_visible("Marked 1 notice as sent, and skipped 5.")
}

test "a letter that has changed says so, and a double click marks just the one that left" {
  tab = open_tab("/#notices")
  tab.click("Copy")
  expect tab.count(css(".changed")) == 0
  record_correction(tab, "Simmer Dim Hap")
  open_letter(tab, "Morag")
  expect tab.has_text(css(".changed"), "records just No. 1 · No. 2 · No. 4 withdrawn.")
  tab.double_click("Mark as sent")
  expect waiting(tab)[0] == "Morag Tulloch No. 5"
}

test "Undo doesn't call back a letter that has left the page" {
  tab = open_tab("/")
  withdraw(tab, 3)
  open_letter(tab, "Callum")
  tab.click("Copy")
  tab.click("Undo")
  for _ in 0..2 {
    open_letter(tab, "Callum")
    tab.click("Mark as sent")
    expect waiting(tab)[2] == "Callum Isbister No. 3"
    tab.click("Undo")
  }
}

test "a letter can be marked after all that it said has been withdrawn" {
  tab = open_tab("/#notices")
  tab.click("Download for mail merge")
  mark_all(tab)
  record_correction(tab, "Simmer Dim Hap")
  open_letter(tab, "Hazel")
  tab.click("Copy")
  withdraw(tab, 5)
  tab.visit("/#desk")
  tab.click("Mark 1 letter as sent")
  expect tab.has_text(css(".unlisted"), "Hazel Mouat")
  mark_all(tab)
  expect waiting(tab) == ["Hazel Mouat No. 5 withdrawn"]
}

test "a second mail merge doesn't lose the follow-up to the first" {
  tab = open_tab("/")
  download_letters(tab)
  withdraw(tab, 3)
  download_letters(tab)
  tab.reload()
  mark_all(tab)
  expect waiting(tab) == ["Callum Isbister No. 3 withdrawn"]
}

test "two letters to a buyer who has been joined count each correction once" {
  tab = open_tab("/")
  download_letters(tab)
  tab.visit("/#buyers/elspeth.jamieson@example.com")
  tab.click("Edit")
  tab.type("Email", "callum.isbister@example.com")
  tab.press_in("Email", "enter")
  open_letter(tab, "Elspeth")
  expect tab.texts(css(".changed")).is_empty()

  withdraw(tab, 3)
  open_letter(tab, "Elspeth")
  expect tab.has_text(css(".changed"), "records just No. 2 · No. 3.")
}

test "a correction that's reworded and reworded back is in doubt, and still brings a follow-up" {
  set_time_limit(2m)
  tab = open_tab("/")
  begin_correction(tab, "Gruting Yoke")
  tab.type("Where", "Hem")
  tab.click("Save and trace")
  for right in ["99", "98"] {
    open_letter(tab, "Tomoko")
    tab.click("Copy")
    tab.visit("/#corrections/5")
    tab.click("Edit")
    tab.type("It should say", right)
    tab.click("Save and trace")
  }

  open_letter(tab, "Tomoko")
  expect tab.texts(css(".changed"))
    == ["This letter has changed since it left the page. Marking it now records nothing."]
  tab.click("Mark as sent")
  tab.visit("/#buyers/tomoko.sato@example.com")
  expect tab.texts(css(".owed")) == ["Still to be told: No. 5. Open the notice"]
  expect tab.texts(css(".history a")) == ["No. 2", "No. 3", "No. 5 in doubt"]

  tab.visit("/#corrections/5")
  expect tab.is_visible("Withdraw") and not tab.is_visible("Delete")
  withdraw(tab, 5)
  expect waiting(tab).filter(it => it.contains("No. 5")) == ["Tomoko Sato No. 5 withdrawn"]
}

test "the mail merge begins with a byte order mark, and has an apostrophe before a + address" {
  tab = open_tab("/#buyers")
  tab.click("Record a sale")
  tab.type("Name", "Ann Ure")
  tab.type("Email", "+ann@example.com")
  tab.type("Edition", "Voe Kep, first edition")
  tab.click("Save sale")
  download_letters(tab)
  file = tab.downloads()[0]
  expect file.body.starts_with("\u{feff}Email,")
  expect csv.rows(file.text(), ',')[7][..2] == ["'+ann@example.com", "Ann Ure"]
}
