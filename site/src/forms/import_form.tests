import test_tabs { BrowserTab, css, open_tab, role }
import ../designer { counts, paste }
import ../rules/shop_date { DateOrder }

with test_tabs

const rows =
  "Name,Email\nIna,ina@example.com\nPriya,priya.nair@example.com\nNobody,\nMay,may@example.com"

test "a list is previewed and recorded, and a second import adds nobody" {
  tab = open_tab("/#buyers")
  tab.click("Import sales")
  tab.type("Edition", "Voe Kep, first edition")
  tab.type("Its buyers, one to a row", rows)
  expect tab.texts(css(".preview p")) == [
    "2 new sales: Ina and May",
    "Skipping 1 row for a buyer who already has it.",
    "There's no email address, or more than one, in row 4. If a row has several, head the right column “Buyer email”.",
  ]
  tab.click("Record these sales")
  expect tab.texts(css("tbody tr", showing: "may@"))
    == ["May may@example.com Voe Kep, first edition No. 1 · No. 2"]

  tab.click("Import sales")
  tab.type("Edition", "Voe Kep, first edition")
  tab.add_file("sales.csv", "text/csv", rows.bytes)
  tab.type("Open a CSV file", "sales.csv")
  expect tab.texts(css(".preview p"))[0] == "0 new sales"
  tab.click("Record these sales")
  expect tab.is_visible("There are no new sales in that list.")
}

test "the preview names five buyers, and Mark all as sent names ten of those that it skips" {
  set_time_limit(2m)
  tab = open_tab("/#buyers")
  tab.click("Import sales")
  tab.type("Edition", "Voe Kep, first edition")
  names = ["Ann A", "Bo B", "Cy C", "Di D", "Ed E", "Fay F", "Gus G"]
  list = names.map(name => "{name},{name.cut(' ').0}@example.com")
  tab.paste("Its buyers, one to a row", list.join("\n"))
  expect tab.texts(css(".preview p")) == ["7 new sales: Ann A, Bo B, Cy C, Di D, Ed E and 2 more"]
  tab.click("Record these sales")

  tab.visit("/#notices")
  tab.click("Mark all as sent")
  known = "Morag Tulloch, Annika Vogel, Callum Isbister, Priya Nair, Hazel Mouat, Elspeth Jamieson"
  expect tab.is_visible(
    "Skipped 13 notices. Nothing has been copied, opened in mail or downloaded for {known}, Ann A, Bo B, Cy C, Di D and 3 more."
  )
}

const unlinked_file = """
  Date,Product,Name,Email,Status
  2024-03-09,Voe Kep,Ann Ure,ann@example.com,Paid
  2024-03-10,Kep PDF,Bo Lund,bo@example.com,Paid
  """

// The form scrolls behind its footer, so what's outside that has to be above it.
fn is_in_sight(tab: BrowserTab, words: Str) -> Bool {
  (form, footer) = (tab.bounding_box(css("dialog")), tab.bounding_box(css("dialog footer")))
  [("dialog *", footer.y), ("dialog footer *", form.y + form.height)].any(((within, bottom)) => {
    target = css(within, text: words)
    tab.is_visible(target) and tab.bounding_boxes(target).any(box => {
      form.y <= box.y and box.y + box.height <= bottom and box.x + box.width <= form.x + form.width
    })
  })
}

test "what an export would record is in sight as soon as it's open, and follows a link" {
  set_time_limit(2m)
  tab = open_tab("/")
  tab.resize(each(1200, 390), 800)
  paste(tab, unlinked_file)
  expect is_in_sight(tab, "Record these sales")
  expect is_in_sight(tab, "1 new sale") and is_in_sight(tab, "1 row left out")

  tab.type("Link for Kep PDF", "Voe Kep (English)")
  for distance in [-5000.0, 150.0, 5000.0] {
    tab.scroll_by(css("dialog"), 0.0, distance)
    expect is_in_sight(tab, "2 new sales") and not tab.has_text(css("dialog footer"), "left out")
  }
}

// The numbers that belong with the button, as the whole preview gives them.
fn totals_in_preview(tab: BrowserTab) -> List<Text> {
  counts(tab).split_text("; ").list().filter_map(line => match line.words().list() {
    [_, "new", _] => some("{line}")
    [count, "left", "out"] if count != "0" =>
      "{count} {if count == "1" { "row" } else { "rows" }} left out"
    [count, noun, "in", "your", "book", ..] => "{count} {noun} to strike out"
    else => none
  })
}

fn expect_totals(tab: BrowserTab, totals: [Text]) {
  for distance in [-5000.0, 250.0, 5000.0] {
    tab.scroll_by(css("dialog"), 0.0, distance)
    expect is_in_sight(tab, "Record these sales")
    expect totals.filter(it => not is_in_sight(tab, it)) == []
    expect tab.texts(css("dialog footer li")) == totals
  }
}

const windows = [(1200, 800), (390, 800), (320, 560), (800, 360)]

test "in any window, and after any kind of answer, the preview's numbers are in sight" {
  set_time_limit(3m)
  (width, height) = each(windows)
  tab = open_tab("/")
  tab.resize(width, height)
  paste(
    tab,
    unlinked_file + """

      2025-04-07,Voe Kep,Cy Hay,cy@example.com,Paid
      2024-07-24,Simmer Dim Hap,Hazel,hazel.mouat@example.com,Refunded
      2024-04-05,Gruting Yoke,Callum,callum.isbister@example.com,Cancelled
      """,
  )
  var seen = Set<List<Text>>()
  for answer in ["none", "strike", "strike another", "status", "link", "pick", "column"] {
    match answer {
      "strike" => tab.click(css(".refunds label", showing: "Hazel"))
      "strike another" => tab.click(css(".refunds label", showing: "Callum"))
      "status" => tab.click("Cancelled")
      "link" => tab.type("Link for Kep PDF", "Not a pattern")
      "pick" => tab.type("Edition for row 4", "first edition, Mar 14, 2023")
      "column" => tab.type(role(:field, "Status"), "None")
      else => {}
    }

    seen.add(totals_in_preview(tab))
    expect_totals(tab, totals_in_preview(tab))
  }

  // Each answer brought new numbers, but for the status, which took back the second striking.
  expect seen.size == 6
}

test "in any window, a one-edition list's numbers are in sight too" {
  set_time_limit(2m)
  (width, height) = each(windows)
  tab = open_tab("/#buyers")
  tab.resize(width, height)
  tab.click("Import sales")
  tab.type("Edition", "Voe Kep, first edition")
  tab.type("Its buyers, one to a row", rows)
  expect_totals(tab, ["2 new sales", "1 row left out"])
}

test "there are no numbers beside the button until there's a preview for them to agree with" {
  tab = open_tab("/")
  paste(tab, "Date,Product,Email\n09/03/2024,Voe Kep,ann@example.com")
  expect counts(tab) == "" and tab.count(css("dialog footer li")) == 0
  tab.type("Which comes first in its dates?", DateOrder.day_first.label)
  expect tab.texts(css("dialog footer li")) == ["1 new sale"]
  tab.type(role(:field, "Email"), "Choose…")
  expect counts(tab) == "" and tab.count(css("dialog footer li")) == 0
}
