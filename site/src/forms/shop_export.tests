import test_tabs { BrowserTab, css, open_tab }
import ../designer { open_letter, waiting }

with test_tabs

const whole_file = """
  Order date,Item,First name,Last name,Email,Status
  09/03/2024,Voe Kep,Ann,Ure,ann@example.com,Paid
  05/04/2025 14:10,voe kep,Bo,Lund,bo@example.com,Paid
  01/06/2026,Westside book,Ann,Ure,ANN@example.com,Paid
  02/06/2026,Moorit yarn,Cy,Hay,cy@example.com,Paid
  03/06/2026,Gruting Yoke,Di,Roe,di@example.com,Refunded
  04/06/2026,Voe Kep,P,Nair,priya.nair@example.com,Paid
  22/04/2023,Voe Kep,Morag,Tulloch,morag.tulloch@example.com,Paid
  31/02/2026,Voe Kep,Ed,Moar,ed@example.com,Paid
  06/06/2026,Voe Kep,Flo,Gear,,Paid
  """

const field = "The export, with its header"
const record = "Record these sales"

fn open_import(tab: BrowserTab) {
  tab.visit("/#buyers")
  tab.click("Import sales")
  tab.click("A shop's whole export")
}

fn paste(tab: BrowserTab, text: Str) {
  open_import(tab)
  tab.type(field, text)
}

fn say_order(tab: BrowserTab, order: DateOrder) {
  tab.type("Which comes first in its dates?", order.label)
}

fn link_the_rest(tab: BrowserTab) {
  tab.type("Link for Westside book", "Westside Collection (English)")
  tab.type("Format of Westside book", "Printed copy")
  tab.type("Link for Moorit yarn", "Not a pattern")
}

fn links(tab: BrowserTab) -> List<Text> { tab.texts(css(".products option:checked")) }

fn counts(tab: BrowserTab) -> Text { tab.texts(css(".preview p, .preview li")).join("; ") }

fn left_out(tab: BrowserTab) -> List<Text> { tab.texts(css(".left-out tbody td:first-child")) }

fn copies(tab: BrowserTab, name: Str) -> List<Text> {
  tab.visit("/#buyers/{name}@example.com")
  tab.texts(css(".purchases li > div"))
}

fn owed(tab: BrowserTab, name: Str) -> List<Text> {
  waiting(tab).filter(it => it.starts_with(name))
}

fn saved(tab: BrowserTab) -> Text? { tab.stored(:unsent, "corrections-book") }

test "a shop's file is linked, previewed and recorded" {
  set_time_limit(2m)
  tab = open_tab("/")
  open_import(tab)
  tab.add_file("shop.csv", "text/csv", whole_file.bytes)
  tab.type("Open a CSV file", "shop.csv")
  expect tab.texts(css(".products tbody td:first-child"))
    == ["Voe Kep 6 rows", "Westside book 1 row", "Moorit yarn 1 row", "Gruting Yoke 1 row"]
  expect links(tab)
    == ["Voe Kep (English)", "PDF", "Choose…", "Choose…", "Gruting Yoke (English)", "PDF"]
  expect tab.is_checked("Paid") and not tab.is_checked("Refunded")
  tab.click(record)
  expect tab.is_visible("Say whether the day or the month comes first.") and saved(tab) is none

  say_order(tab, :day_first)
  link_the_rest(tab)
  expect not tab.is_visible("Say whether the day or the month comes first.")
  expect counts(tab)
    == "4 new sales; 2 of Voe Kep, first edition; 1 of Voe Kep, second edition; 1 of Westside Collection, reprint; 1 repeat; 1 not a pattern; 1 not a sale; 2 left out"
  expect left_out(tab) == ["Row 9: No readable date", "Row 10: No email address"]
  tab.click("Download these rows")
  lines = whole_file.lines()
  expect tab.downloads()[0].text().replace("\"", "")
    == "\u{feff}{lines[0]}\r\n{lines[8]}\r\n{lines[9]}\r\n"

  tab.click(record)
  expect tab.is_visible("Recorded 4 sales and left out 2 rows.")
  tab.visit("/#desk")
  expect tab.texts(css(".stats dd")) == ["9 of 12", "8", "10", "1"]
  expect owed(tab, "Ann Ure") == ["Ann Ure No. 1 · No. 2"]
  expect owed(tab, "Bo") == ["Bo Lund No. 1 · No. 2"] and owed(tab, "P") == ["Priya Nair No. 2"]
  open_letter(tab, "Ann Ure")
  tab.click("Copy")
  expect (tab.copied() else "").lines().filter(line => line.starts_with("In "))
    == ["In Voe Kep, first edition", "In Voe Kep, first edition; Westside Collection, reprint"]
  tab.visit("/#shelf")
  expect tab.texts(css(".job")).has("Put a slip in 6 copies.")
}

test "with the month first the editions differ, and one Undo takes back the sales and the links" {
  set_time_limit(2m)
  tab = open_tab("/")
  paste(tab, whole_file)
  say_order(tab, :month_first)
  link_the_rest(tab)
  expect counts(tab).ends_with("0 repeats; 1 not a pattern; 1 not a sale; 3 left out")
  expect left_out(tab)
    == ["Row 8: No readable date", "Row 9: No readable date", "Row 10: No email address"]
  tab.click(record)
  expect copies(tab, "bo") == ["Voe Kep, second edition PDF, May 4, 2025"]
  expect copies(tab, "ann")[1] == "Westside Collection, first printing Printed copy, Jan 6, 2026"
  expect owed(tab, "Bo").is_empty()

  tab.click("Undo")
  tab.visit("/#desk")
  expect tab.texts(css(".stats dd"))[0] == "7 of 10" and tab.is_disabled("Undo")
  paste(tab, whole_file)
  expect links(tab)[2] == "Choose…"
}
