import ./buyer { Format }
import ./catalog { EditionId }
import ./example
import ./fixtures { address, day, lines_of, linking }
import ./notices
import ./product { Target }
import ./shop_date { DateOrder }

fn only(edition: Int) -> Target { :edition(EditionId(edition)) }

// Takes up every offer.
fn import_rows(edit book: Book, rows: [Str], answers: Answers = Answers {}) {
  lines = lines_of(rows)
  ticked = preview(book, lines, answers, []).offers.map(it => it.sale)
  shown = preview(book, lines, answers, ticked)
  record(edit book, lines, answers, ticked, shown)
}

test "each product and status is listed once, as it was first written" {
  lines = lines_of([",Voe Kep,,Paid", ", VOE KEP ,,PAID", ",,,", ",Yarn,a,", ",,b,Refunded"])
  shown = preview(example.book(), lines, Answers {}, [])
  expect shown.products.map(it => "{it.label.shown} {it.rows}") == ["Voe Kep 2", "Yarn 1"]
  expect shown.statuses.map(it => "{it.label.shown} {it.rows} {it.is_ticked}")
    == ["Paid 2 true", " 1 true", "Refunded 1 false"]
}

test "a known buyer keeps their name, and one with none is named by their address" {
  var book = example.book()
  import_rows(edit book, [
    "2026-01-01,Voe Kep,priya.nair@example.com,Paid,P Nair",
    "2026-01-01,Voe Kep,ann@example.com,Paid,Ann Ure",
    "2026-01-01,Voe Kep,bo@example.com,Paid,",
  ])
  expect ["priya.nair", "ann", "bo"].map(it => book.buyers[address(it)].name)
    == ["Priya Nair", "Ann Ure", "bo"]
}

test "a printed sale has no slip and leaves the shelf alone, so its buyer is owed a notice" {
  var book = example.book()
  import_rows(
    edit book,
    ["2026-01-01,Yoke,ann@example.com"],
    answers: linking("yoke", only(3), format: :print),
  )
  ann = book.buyers[address("ann")]
  expect ann.purchases == [Purchase { edition: EditionId(3), format: :print, date: day }]
  expect book.shelves == example.book().shelves and notices.owed(book, ann).size == 2
}

test "a struck sale takes its slip with it, even as its buyer gains another" {
  var book = example.book()
  email = address("ann")
  sales.record(edit book, Sale {
    name: "Ann",
    email,
    edition: EditionId(3),
    delivery: :slipped_copy,
    date: day,
  })

  rows: List<Str> = [
    "2026-01-01,Yoke,ann@example.com,Refunded", "2026-01-02,Yoke,ann@example.com,Paid",
  ]
  import_rows(edit book, rows, answers: linking("yoke", only(3), format: :print))
  expect book.buyers[email].purchases.size == 1 and notices.owed(book, book.buyers[email]).size == 2
}

test "a join may change which of two like rows is the repeat, but not the sale that they bring" {
  var book = example.book()
  import_rows(edit book, ["2024-01-01,Kep,ure@example.com"], answers: linking("kep", only(6)))
  import_rows(edit book, ["2024-01-01,Gruting Yoke,ann@example.com"])
  lines = lines_of(["2024-01-01,Voe Kep,ann@example.com", "2024-01-01,Old kep,ann@example.com"])
  before = preview(book, lines, linking("old kep", only(1)), [])
  sales.change_details(edit book, address("ure"), "Ann", address("ann"))
  after = preview(book, lines, linking("old kep", only(1)), [])
  expect before.fates.map(heading) == ["new sale", "repeat"]
  expect after.fates.map(heading) == ["repeat", "new sale"]
  expect new_sales(after.fates) == new_sales(before.fates)
}

test "a tick for one of two like sales doesn't strike out the other in the next import" {
  var book = example.book()
  edit purchases = book.buyers[address("callum.isbister")].purchases
  purchases.push(copy purchases[0])
  lines = lines_of(["2024-04-05,Gruting Yoke,callum.isbister@example.com,Refunded"])
  ticked = [preview(book, lines, Answers {}, []).offers[0].sale]
  record(edit book, lines, Answers {}, ticked, preview(book, lines, Answers {}, ticked))
  expect book.buyers[address("callum.isbister")].purchases.size == 1
  expect preview(book, lines, Answers {}, ticked).struck().is_empty()
}

test "a link is remembered, changed and taken off, but a product that never had one isn't noted" {
  var book = example.book()
  rows: List<Str> = [",Voe Kep", ",Mitts"]
  import_rows(edit book, rows)
  expect book.products.keys() == ["voe kep"]
  for target in [some(only(6)), none] {
    answers = linking("voe kep", target)
    import_rows(edit book, rows, answers: answers)
    expect preview(book, lines_of(rows), Answers {}, []).products[0].link
      == answers.links["voe kep"]
  }

  expect import_rows(edit book, rows) fails Refusal {
    reason: "There's nothing new to record from that file.",
  }
}

test "nothing is recorded until the order of day and month is given" {
  var book = example.book()
  rows: List<Str> = ["2026-01-01,Voe Kep,ann@example.com", "22/04/2026,Voe Kep,bo@example.com"]
  expect import_rows(edit book, rows) fails Refusal { .. }
  expect book == example.book()
  import_rows(edit book, rows, answers: Answers { date_order: DateOrder.day_first })
  expect book.buyers.size == 12
}

test "a preview that the book has outrun is refused, but not for a change that it wouldn't show" {
  lines = lines_of(["2026-01-01,Voe Kep,ann@example.com"])
  shown = preview(example.book(), lines, Answers {}, [])
  var book = example.book()
  change = each("sold", "renamed", "redated", "relinked", "signed")
  match change {
    "sold" => import_rows(edit book, ["2026-01-01,Voe Kep,ann@example.com"])
    "renamed" => book.catalog.editions[EditionId(6)].label = "revised"
    "redated" => book.catalog.editions[EditionId(6)].published = day
    "relinked" => import_rows(edit book, [",Voe Kep"], answers: linking("voe kep", only(1)))
    else => book.designer = "Jess Tait"
  }

  before = copy book
  record(edit book, lines, Answers {}, [], shown) catch _ {
    expect change != "signed" and book == before
    return
  }

  expect change == "signed" and book.buyers.size == 11
}

// The model knows the example's editions by heart, and compares every row with every sale.
table Shopper | address: Str {
  ann         | "ann@example.com"
  morag       | "MORAG.tulloch@example.com"
  nobody      | ""
}

// The kep came out on `first`, and again on `second`. Morag bought it on `bought`.
table Day    | cell: Str         | date: Str    | kep: Int? {
  before     | "2023-03-13"      | "2023-03-13" | none
  first      | "14/03/23"        | "2023-03-14" | 1
  bought     | "22.4.2023 10:00" | "2023-04-22" | 1
  second     | "07/04/2025"      | "2025-04-07" | none
  after      | "2025-04-08"      | "2025-04-08" | 6
  impossible | "31/02/2026"      | ""           | none
}

table Item | title: Str    | format: Format {
  kep      | "Voe Kep"     | :download
  old_kep  | "Old kep"     | :download
  new_kep  | "New kep"     | :download
  leaflet  | "Kep leaflet" | :print
  yarn     | "Yarn"        | :download
  mitts    | "Mitts"       | :download
}

table covers(item: Item) -> List<Int> {
  :kep                 => [1, 6]
  :old_kep or :leaflet => [1]
  :new_kep             => [6]
  else                 => []
}

data ShopRow { shopper: Shopper, item: Item, day: Day, is_paid: Bool, picks_second: Bool? }
data Held { address: Text, date: Text, format: Format, edition: Int }

fn ShopRow.matches(self, sale: Held) -> Bool {
  (sale.address, sale.date, sale.format)
      == (@shopper.address.lower_ascii(), @day.date, @item.format)
    and covers(@item).has(sale.edition)
}

fn ShopRow.pick(self) -> Int? {
  @picks_second.map(it => if it { 6 } else { 1 })
}

fn copies_in(book: Book) -> List<Held> {
  book.buyers.keys().flat_map(email => book.buyers[email].purchases.map(it => Held {
    address: "{email}",
    date: "{it.date}",
    format: it.format,
    edition: Int(it.edition),
  }))
}

// Returns the heading of each row.
fn import_in_model(edit copies: List<Held>, rows: [ShopRow], strikes: Bool) -> List<Text> {
  if strikes {
    copies.retain(sale => {
      matching = rows.filter(row => row.matches(sale))
      matching.is_empty() or matching.any(row => row.is_paid)
    })
  }

  var headings = List<Text>()
  for at, row in rows {
    edition = if row.item == :kep { row.day.kep else row.pick() } else { covers(row.item).first() }
    headings.push(
      if row.item == :yarn {
        "not a pattern"
      } else if not row.is_paid {
        "not a sale"
      } else if row.item == :mitts or row.shopper == :nobody or row.day == :impossible {
        "unreadable"
      } else if copies.any(sale => row.matches(sale))
          or rows[..at].any(it => ShopRow { ..it, picks_second: row.picks_second } == row) {
        "repeat"
      } else if edition is some(number) {
        address = row.shopper.address.lower_ascii()
        copies.push(Held { address, date: row.day.date, format: row.item.format, edition: number })
        "new sale"
      } else {
        "no edition"
      }
    )
  }

  headings
}

fn heading(fate: Fate) -> Text {
  match fate.outcome {
    :not_a_pattern => "not a pattern"
    :not_a_sale => "not a sale"
    :left_out(:no_edition) => "no edition"
    :left_out(_) => "unreadable"
    :repeat => "repeat"
    :new_sale(_) => "new sale"
  }
}

fn answers_for(rows: [ShopRow]) -> Answers {
  var answers = Answers { date_order: DateOrder.day_first }
  answers.links["yarn"] = Link { target: Target.not_a_pattern }
  for item in [Item.old_kep, :new_kep, :leaflet] {
    target = Target.edition(EditionId(covers(item)[0]))
    answers.links[item.title.lower_ascii()] = Link { target, format: item.format }
  }

  for at, row in rows {
    if row.pick() is some(number) { answers.picks[at + 2] = EditionId(number) }
  }

  answers
}

fn compare_import(edit book: Book, rows: [ShopRow], strikes: Bool) {
  texts = rows.map(it => {
    "{it.day.cell},{it.item.title},{it.shopper.address},{if it.is_paid { "Paid" } else { "Refunded" }}"
  })

  (lines, answers) = (lines_of(texts.map(it => it[..])), answers_for(rows))
  ticked = preview(book, lines, answers, []).offers.filter(_ => strikes).map(it => it.sale)
  shown = preview(book, lines, answers, ticked)
  var copies = copies_in(book)
  expect shown.fates.map(heading) == import_in_model(edit copies, rows, strikes)

  record(edit book, lines, answers, ticked, shown) catch refusal {
    expect refusal.reason.contains("nothing new")
  }

  expect copies_in(book).map(it => "{it}").sorted() == copies.map(it => "{it}").sorted()

  recorded = copy book
  again = preview(book, lines, answers, ticked)
  expect record(edit book, lines, answers, ticked, again) fails Refusal { .. }
  expect book == recorded and again.products == shown.products
}

test "imports agree with a plain model, and the same one again changes nothing" (
  files: List<(List<ShopRow>, Bool)>,
) {
  set_time_limit(2m)
  var book = example.book()
  for (rows, strikes) in files { compare_import(edit book, rows, strikes) }
}

// Random rows seldom meet, so these are all for one buyer on one day.
test "rows that overlap agree with the model" (
  on_day: Day,
  files: List<List<(Item, Bool, Bool?)>>,
) {
  set_time_limit(2m)
  var book = example.book()
  for file in files {
    rows = file.map(((item, is_paid, picks_second)) => {
      ShopRow { shopper: :morag, item, day: on_day, is_paid, picks_second }
    })

    compare_import(edit book, rows, true)
  }
}
