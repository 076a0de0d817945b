import test_tabs { BrowserTab, css, open_tab, role, wait }
import ../designer { counts, edit_entry, open_import, open_letter, owed, paste, reissue, saved }

with test_tabs

const whole_file = """
  Order date,Item,First name,Last name,Email,Status
  09/03/2024,Voe Kep,Ann,Ure,ann@example.com,Paid
  05/04/2025 14:10,voe kep,Bo,Lund,bo@example.com,Paid
  01/06/2026,Westside book,Ann,Ure,ANN@example.com,Paid
  02/06/2026,Moorit yarn,Cy,Hay,cy@example.com,Paid
  03/06/2026,Gruting Yoke,Di,Roe,di@example.com,Refunded
  04/06/2026,Voe Kep,P,Nair,priya.nair@example.com,Paid
  22/04/2023,Voe Kep,Morag,Tulloch,morag.tulloch@example.com,Paid
  31/02/2026,Voe Kep,Ed,Moar,ed@example.com,Paid
  06/06/2026,Voe Kep,Flo,Gear,,Paid
  """

const field = "The export, with its header"
const record = "Record these sales"

fn say_order(tab: BrowserTab, order: DateOrder) {
  tab.type("Which comes first in its dates?", order.label)
}

fn link_the_rest(tab: BrowserTab) {
  tab.type("Link for Westside book", "Westside Collection (English)")
  tab.type("Format of Westside book", "Printed copy")
  tab.type("Link for Moorit yarn", "Not a pattern")
}

fn links(tab: BrowserTab) -> List<Text> { tab.texts(css(".products option:checked")) }

fn left_out(tab: BrowserTab) -> List<Text> { tab.texts(css(".left-out tbody td:first-child")) }

fn copies(tab: BrowserTab, name: Str) -> List<Text> {
  tab.visit("/#buyers/{name}@example.com")
  tab.texts(css(".purchases li > div"))
}

test "a shop's file is linked, previewed and recorded" {
  set_time_limit(2m)
  tab = open_tab("/")
  open_import(tab)
  tab.add_file("shop.csv", "text/csv", whole_file.bytes)
  tab.type("Open a CSV file", "shop.csv")
  expect tab.texts(css(".products tbody td:first-child"))
    == ["Voe Kep 6 rows", "Westside book 1 row", "Moorit yarn 1 row", "Gruting Yoke 1 row"]
  expect links(tab)
    == ["Voe Kep (English)", "PDF", "Choose…", "Choose…", "Gruting Yoke (English)", "PDF"]
  expect tab.is_checked("Paid") and not tab.is_checked("Refunded")
  tab.click(record)
  expect tab.is_visible("Say whether the day or the month comes first.") and saved(tab) is none

  say_order(tab, :day_first)
  link_the_rest(tab)
  expect not tab.is_visible("Say whether the day or the month comes first.")
  expect counts(tab)
    == "4 new sales; 2 of Voe Kep, first edition; 1 of Voe Kep, second edition; 1 of Westside Collection, reprint; 1 repeat; 1 not a pattern; 1 not a sale; 2 left out"
  expect left_out(tab) == ["Row 9: No readable date", "Row 10: No email address"]
  tab.click("Download these rows")
  lines = whole_file.lines()
  expect tab.downloads()[0].text().replace("\"", "")
    == "\u{feff}{lines[0]}\r\n{lines[8]}\r\n{lines[9]}\r\n"

  tab.click(record)
  expect tab.is_visible("Recorded 4 sales and left out 2 rows.")
  tab.visit("/#desk")
  expect tab.texts(css(".stats dd")) == ["9 of 12", "8", "10", "1"]
  expect owed(tab, "Ann Ure") == ["Ann Ure No. 1 · No. 2"]
  expect owed(tab, "Bo") == ["Bo Lund No. 1 · No. 2"] and owed(tab, "P") == ["Priya Nair No. 2"]
  open_letter(tab, "Ann Ure")
  tab.click("Copy")
  expect (tab.copied() else "").lines().filter(line => line.starts_with("In "))
    == ["In Voe Kep, first edition", "In Voe Kep, first edition; Westside Collection, reprint"]
  tab.visit("/#shelf")
  expect tab.texts(css(".job")).has("Put a slip in 6 copies.")
}

test "with the month first the editions differ, and one Undo takes back the sales and the links" {
  set_time_limit(2m)
  tab = open_tab("/")
  paste(tab, whole_file)
  say_order(tab, :month_first)
  link_the_rest(tab)
  expect counts(tab).ends_with("0 repeats; 1 not a pattern; 1 not a sale; 3 left out")
  expect left_out(tab)
    == ["Row 8: No readable date", "Row 9: No readable date", "Row 10: No email address"]
  tab.click(record)
  expect copies(tab, "bo") == ["Voe Kep, second edition PDF, May 4, 2025"]
  expect copies(tab, "ann")[1] == "Westside Collection, first printing Printed copy, Jan 6, 2026"
  expect owed(tab, "Bo").is_empty()

  tab.click("Undo")
  tab.visit("/#desk")
  expect tab.texts(css(".stats dd"))[0] == "7 of 10" and tab.is_disabled("Undo")
  paste(tab, whole_file)
  expect links(tab)[2] == "Choose…"
}

fn paste_whole_file(tab: BrowserTab) {
  paste(tab, whole_file)
  say_order(tab, :day_first)
}

fn add_third_kep(tab: BrowserTab, published: Str) {
  tab.visit("/#patterns")
  tab.click("Add an edition")
  for (label, text) in [
    ("Title", "Voe Kep"),
    ("Which edition", "third edition"),
    ("Published", published),
  ] {
    tab.type(label, text)
  }

  tab.click(css("dialog label", text: "Voe Kep"))
  tab.click("Save edition")
}

test "a backup has the links, and a later edition moves no sale that's recorded" {
  set_time_limit(3m)
  tab = open_tab("/")
  paste_whole_file(tab)
  link_the_rest(tab)
  tab.click(record)
  tab.visit("/#settings")
  for step in ["Download a backup", "Start an empty book", "Replace it", "Signature and backup"] {
    tab.click(step)
  }

  tab.add_file("backup.json", "application/json", tab.downloads()[0].body)
  tab.type("Restore a backup", "backup.json")
  tab.click("Replace it")

  for has_third in [false, true] {
    if has_third { add_third_kep(tab, "2026-06-01") }
    paste_whole_file(tab)
    expect links(tab)[2..5] == ["Westside Collection (English)", "Printed copy", "Not a pattern"]
    expect counts(tab) == "0 new sales; 5 repeats; 1 not a pattern; 1 not a sale; 2 left out"
    before = saved(tab)
    tab.click(record)
    expect tab.is_visible("There's nothing new to record from that file.") and saved(tab) == before
    tab.click("Cancel")
  }

  expect copies(tab, "priya.nair").map(it => it.cut_text(" PDF").0)
    == ["Voe Kep, first edition", "Voe Kep, second edition"]
  paste(tab, "Date,Product,Email\n2026-06-04,Voe Kep,new@example.com")
  expect counts(tab).starts_with("1 new sale; 1 of Voe Kep, third edition;")
}

const five_keps = """
  Date,Product,Email
  2023-03-13,Voe Kep,a@example.com
  2023-03-14,Voe Kep,b@example.com
  2025-04-06,Voe Kep,c@example.com
  2025-04-07,Voe Kep,d@example.com
  2025-04-08,Voe Kep,e@example.com
  """

fn asking(tab: BrowserTab) -> List<Text> {
  tab.texts(css(".picks tbody td:first-child")).map(it => it.cut(':').0)
}

test "a row before the first edition, or on the day of a later one, asks for its edition" {
  set_time_limit(2m)
  tab = open_tab("/")
  paste(tab, five_keps)
  expect not tab.is_visible("Which comes first in its dates?") and asking(tab) == ["Row 2", "Row 5"]
  expect counts(tab).starts_with("3 new sales; 2 of Voe Kep, first edition; 1 of Voe Kep, second")
  tab.type("Edition for row 5", "first edition, Mar 14, 2023")
  expect left_out(tab) == ["Row 2: No edition picked"]
  tab.click(record)
  expect tab.is_visible("Recorded 4 sales and left out 1 row.")
  expect ["b", "c", "d", "e"].flat_map(name => copies(tab, name)) == [
    "Voe Kep, first edition PDF, Mar 14, 2023",
    "Voe Kep, first edition PDF, Apr 6, 2025",
    "Voe Kep, first edition PDF, Apr 7, 2025",
    "Voe Kep, second edition PDF, Apr 8, 2025",
  ]

  paste(tab, five_keps)
  expect counts(tab).starts_with("0 new sales; 4 repeats;") and asking(tab) == ["Row 2"]
}

test "a product that's linked to one edition asks nothing" {
  set_time_limit(2m)
  tab = open_tab("/")
  paste(tab, five_keps)
  tab.type("Link for Voe Kep", "Voe Kep, second edition")
  expect asking(tab).is_empty() and counts(tab).starts_with("5 new sales; 5 of Voe Kep, second")
  tab.click(record)
  expect copies(tab, "a") == ["Voe Kep, second edition PDF, Mar 13, 2023"]
}

test "a pick doesn't pass to another row when the file is edited" {
  set_time_limit(2m)
  tab = open_tab("/")
  paste(tab, five_keps)
  tab.type("Edition for row 2", "first edition, Mar 14, 2023")
  tab.type(field, five_keps.replace("a@example", "z@example"))
  expect left_out(tab) == ["Row 2: No edition picked", "Row 5: No edition picked"]
}

const refund_rows = """
  Date,Product,Email,Status
  2024-07-24,Simmer Dim Hap,hazel.mouat@example.com,Refunded
  2024-04-05,Gruting Yoke,callum.isbister@example.com,CANCELLED
  2025-06-01,Voe Kep,ruth.okafor@example.com,Refunded
  """

fn offered(tab: BrowserTab) -> List<Text> {
  tab.texts(css(".refunds label")).map(it => it.cut(' ').0)
}

fn tick_offer(tab: BrowserTab, name: Str) { tab.click(css(".refunds label", showing: name)) }

test "a refunded sale is struck out only with a tick, and Undo brings it back" {
  set_time_limit(3m)
  tab = open_tab("/")
  names = ["callum.isbister", "hazel.mouat", "ruth.okafor"]
  paste(tab, refund_rows)
  expect counts(tab) == "0 new sales; 0 repeats; 0 not a pattern; 3 not a sale; 0 left out"
  expect offered(tab) == ["Callum", "Hazel"]
  tab.click(record)
  expect names.map(name => copies(tab, name).size) == [1, 1, 1]

  paste(tab, refund_rows)
  for name in ["Callum", "Hazel"] { tick_offer(tab, name) }
  expect counts(tab).ends_with("2 sales in your book will be struck out.")
  tab.click(record)
  expect names.map(name => copies(tab, name).size) == [0, 0, 1]
  expect owed(tab, "Callum").is_empty() and owed(tab, "Hazel") == ["Hazel Mouat No. 4 withdrawn"]
  tab.click("Undo")
  expect names.map(name => copies(tab, name).size) == [1, 1, 1]
}

test "a sale that's also paid for isn't offered, and one that's bought again on another day is" {
  set_time_limit(2m)
  tab = open_tab("/")
  paid = "Gruting Yoke,callum.isbister@example.com,Paid"
  paste(tab, "{refund_rows}\n2024-04-05,{paid}")
  expect counts(tab).starts_with("0 new sales; 1 repeat;") and offered(tab) == ["Hazel"]
  tab.type(field, "{refund_rows}\n2024-04-06,{paid}")
  expect counts(tab).starts_with("1 new sale;") and offered(tab) == ["Callum", "Hazel"]
  tick_offer(tab, "Callum")
  tab.click(record)
  expect copies(tab, "callum.isbister") == ["Gruting Yoke, first edition PDF, Apr 6, 2024"]
  expect copies(tab, "hazel.mouat").size == 1
  expect owed(tab, "Callum") == ["Callum Isbister No. 2 · No. 3"]
}

test "each column and each status can be changed, and three columns are required" {
  set_time_limit(2m)
  tab = open_tab("/")
  paste(
    tab,
    "Når,Vare,Post,Fornavn,Etternavn,Betalt\n2026-01-05,Voe Kep,ina@example.com,Ina,Moen,Ja\n2026-01-05,Voe Kep,ola@example.com,Ola,Vik,Nei",
  )
  for (label, heading) in [("Email", "Post"), ("Product", "Vare"), ("Date", "Når")] {
    tab.click(record)
    expect tab.is_visible("Choose the columns for email, product and date.") and counts(tab) == ""
    tab.type(role(:field, label), heading)
  }

  expect counts(tab).starts_with("2 new sales")
  for (label, heading) in [
    ("Status", "Betalt"),
    ("Whole or first name", "Fornavn"),
    ("Last name", "Etternavn"),
  ] {
    tab.type(role(:field, label), heading)
  }

  tab.click("Nei")
  tab.click(record)
  expect tab.count(css("tbody tr")) == 11
  expect copies(tab, "ina").size == 1 and tab.texts(css("h1")) == ["Ina Moen"]
}

test "a link whose title or edition has gone is asked for again" {
  set_time_limit(3m)
  tab = open_tab("/")
  add_third_kep(tab, "2026-06-01")
  text = "Date,Product,Email\n,Voe Kep,\n,Hap,"
  paste(tab, text)
  tab.type("Link for Voe Kep", "Voe Kep, third edition")
  tab.type("Link for Hap", "Simmer Dim Hap (English)")
  tab.click(record)

  edit_entry(tab, "Simmer Dim Hap, first edition")
  tab.type("Title", "Midsummer Hap")
  tab.click("Save edition")
  wait(4s)  // The toasts go, and uncover the last edition.
  for step in ["Change Voe Kep, third edition", "Remove"] { tab.click(step) }
  add_third_kep(tab, "2026-07-01")
  paste(tab, text)
  expect links(tab) == ["Choose…", "Choose…"]
}

test "what another tab has changed in the preview isn't recorded until it has been pointed out" {
  set_time_limit(2m)
  (one, other) = (open_tab("/"), open_tab("/"))
  paste(one, "Date,Product,Email\n2026-06-04,Voe Kep,new@example.com")
  expect counts(one).starts_with("1 new sale; 1 of Voe Kep, second edition;")
  add_third_kep(other, "2026-06-01")
  before = saved(other)
  one.click(record)
  expect one.has_text(css("dialog"), "Another tab has changed") and saved(one) == before
  expect counts(one).starts_with("1 new sale; 1 of Voe Kep, third edition;")
  one.click(record)
  expect copies(other, "new") == ["Voe Kep, third edition PDF, Jun 4, 2026"]
}

test "two tabs that import the same file record it once, and keep each other's other sales" {
  set_time_limit(2m)
  (one, other, third) = (open_tab("/"), open_tab("/"), open_tab("/"))
  for tab in [one, other] {
    paste(tab, "Date,Product,Email\n2026-06-04,Voe Kep,new@example.com")
  }

  paste(third, "Date,Product,Email\n2026-06-05,Voe Kep,new@example.com")
  for tab in [one, other, other, third] { tab.click(record) }
  expect other.is_visible("There's nothing new to record from that file.")
  expect copies(one, "new").size == 2
}

test "every step of an import fits a phone" {
  set_time_limit(2m)
  tab = open_tab("/")
  tab.resize(360, 740)
  long = "x".repeat(80)
  paste(tab, "{refund_rows}\n2020-01-01,Voe Kep,{long[..60]}@example.com,Paid\n,{long},,{long}")
  expect ["picks", "refunds", "left-out"].all(part => tab.count(css("section.{part}")) == 1)
  expect not tab.overflows_horizontally(css("dialog"))
}

test "5,000 rows for 3,000 new buyers are all counted, recorded and saved" {
  set_time_limit(5m)
  titles = [
    "Voe Kep",
    "Voe-Mütze",
    "Gruting Yoke",
    "Simmer Dim Hap",
    "Westside Collection",
    "Voe-lue",
  ]
  rows = List.filled_by(5000, at => {
    "2026-04-0{at / 3000 + 1},{titles[at % 6]},buyer{at % 3000}@example.com,Buyer {at % 3000}"
  })

  tab = open_tab("/")
  open_import(tab)
  tab.add_file("shop.csv", "text/csv", "Date,Product,Email,Name\n{rows.join("\n")}".bytes)
  tab.type("Open a CSV file", "shop.csv")
  tab.type("Link for Voe Kep", "Choose…")
  expect counts(tab).starts_with("4,166 new sales;") and counts(tab).ends_with("; 834 left out")
  tab.click("Next page")
  expect left_out(tab)[0] == "Row 152: No link for its product" and saved(tab) is none
  tab.type("Link for Voe Kep", "Voe Kep (English)")
  expect counts(tab).starts_with("5,000 new sales;")
  tab.click(record)
  tab.reload()
  paste(tab, "Date,Product,Email,Name\n{rows.join("\n")}")
  expect counts(tab) == "0 new sales; 5,000 repeats; 0 not a pattern; 0 not a sale; 0 left out"
}

const anns_row =
  "Date,Product,Name,Email,Status\n2026-12-10,Gruting Yoke,Ann Ure,ann@example.com,Paid"

test "a printed sale needs her pick while only the old printing is on the shelf" {
  set_time_limit(2m)
  tab = open_tab("/")
  reissue(tab, 3, "revised")
  paste(tab, anns_row)
  tab.type("Format of Gruting Yoke", "Printed copy")
  expect counts(tab).starts_with("0 new sales;") and counts(tab).ends_with("1 left out")
  tab.type("Edition for row 2", "first edition, Feb 20, 2024")
  tab.click(record)
  expect owed(tab, "Ann Ure") == ["Ann Ure No. 2 · No. 3"]

  paste(tab, anns_row)
  expect counts(tab).starts_with("0 new sales; 1 repeat;") and not tab.is_visible(css(".picks"))
}

test "a PDF asks nothing, and nor does a printed sale once the reissue is on the shelf" {
  set_time_limit(2m)
  tab = open_tab("/")
  reissue(tab, 3, "revised")
  is_printed = each(false, true)
  if is_printed {
    tab.visit("/#shelf")
    tab.type("Edition", "Gruting Yoke, revised")
    tab.type("How many", "3")
    tab.click("Add to the shelf")
  }

  paste(tab, anns_row)
  if is_printed { tab.type("Format of Gruting Yoke", "Printed copy") }
  expect not tab.is_visible(css(".picks"))
  tab.click(record)
  expect owed(tab, "Ann Ure") == ["Ann Ure No. 2"]
}

test "of two reissues on one day an import takes the last, but asks about that day itself" {
  set_time_limit(2m)
  tab = open_tab("/")
  reissue(tab, 2, "revised")
  reissue(tab, 3, "revised again")
  paste(tab, anns_row.replace("12-10", "12-01"))
  expect tab.is_visible("Edition for row 2") and counts(tab).ends_with("1 left out")
  tab.click("Cancel")

  paste(tab, anns_row)
  expect counts(tab).starts_with("1 new sale; 1 of Gruting Yoke, revised again;")
  expect not tab.is_visible(css(".picks"))
  tab.click(record)
  expect tab.is_visible("Recorded 1 sale.") and owed(tab, "Ann Ure").is_empty()
}
