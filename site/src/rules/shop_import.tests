import ./buyer { Format }
import ./catalog { EditionId }
import ./example
import ./fixtures { address, day }
import ./notices
import ./product { Target }
import ./shop_date { DateOrder }
import ./shop_file

fn lines_of(rows: [Str]) -> List<Line> {
  file = shop_file.read("Date,Product,Email,Status,Name\n{rows.join("\n")}")
  file.lines(shop_file.guess_columns(file.header))
}

// Takes up every offer.
fn import_rows(edit book: Book, rows: [Str], answers: Answers = Answers {}) {
  lines = lines_of(rows)
  ticked = preview(book, lines, answers, []).offers.map(it => it.sale)
  shown = preview(book, lines, answers, ticked)
  record(edit book, lines, answers, ticked, shown)
}

fn linking(name: Str, edition: Int?, format: Format = :download) -> Answers {
  var answers = Answers {}
  answers.links[name] = Link { target: edition.map(it => Target.edition(EditionId(it))), format }
  answers
}

test "each product and status is listed once, as it was first written" {
  lines = lines_of([",Voe Kep,,Paid", ", VOE KEP ,,PAID", ",,,", ",Yarn,a,", ",,b,Refunded"])
  shown = preview(example.book(), lines, Answers {}, [])
  expect shown.products.map(it => "{it.label.shown} {it.rows}") == ["Voe Kep 2", "Yarn 1"]
  expect shown.statuses.map(it => "{it.label.shown} {it.rows} {it.is_ticked}")
    == ["Paid 2 true", " 1 true", "Refunded 1 false"]
}

test "a known buyer keeps their name, and one with none is named by their address" {
  var book = example.book()
  import_rows(edit book, [
    "2026-01-01,Voe Kep,priya.nair@example.com,Paid,P Nair",
    "2026-01-01,Voe Kep,ann@example.com,Paid,Ann Ure",
    "2026-01-01,Voe Kep,bo@example.com,Paid,",
  ])
  expect ["priya.nair", "ann", "bo"].map(it => book.buyers[address(it)].name)
    == ["Priya Nair", "Ann Ure", "bo"]
}

test "a printed sale has no slip and leaves the shelf alone, so its buyer is owed a notice" {
  var book = example.book()
  import_rows(
    edit book,
    ["2026-01-01,Yoke,ann@example.com"],
    answers: linking("yoke", 3, format: :print),
  )
  ann = book.buyers[address("ann")]
  expect ann.purchases == [Purchase { edition: EditionId(3), format: :print, date: day }]
  expect book.shelves == example.book().shelves and notices.owed(book, ann).size == 2
}

test "a struck sale takes its slip with it, even as its buyer gains another" {
  var book = example.book()
  email = address("ann")
  sales.record(edit book, Sale {
    name: "Ann",
    email,
    edition: EditionId(3),
    delivery: :slipped_copy,
    date: day,
  })

  rows: List<Str> = [
    "2026-01-01,Yoke,ann@example.com,Refunded", "2026-01-02,Yoke,ann@example.com,Paid",
  ]
  import_rows(edit book, rows, answers: linking("yoke", 3, format: :print))
  expect book.buyers[email].purchases.size == 1 and notices.owed(book, book.buyers[email]).size == 2
}

test "a tick for one of two like sales doesn't strike out the other in the next import" {
  var book = example.book()
  edit purchases = book.buyers[address("callum.isbister")].purchases
  purchases.push(copy purchases[0])
  lines = lines_of(["2024-04-05,Gruting Yoke,callum.isbister@example.com,Refunded"])
  ticked = [preview(book, lines, Answers {}, []).offers[0].sale]
  record(edit book, lines, Answers {}, ticked, preview(book, lines, Answers {}, ticked))
  expect book.buyers[address("callum.isbister")].purchases.size == 1
  expect preview(book, lines, Answers {}, ticked).struck().is_empty()
}

test "a link is remembered, changed and taken off, but a product that never had one isn't noted" {
  var book = example.book()
  rows: List<Str> = [",Voe Kep", ",Mitts"]
  import_rows(edit book, rows)
  expect book.products.keys() == ["voe kep"]
  for edition in [some(6), none] {
    answers = linking("voe kep", edition)
    import_rows(edit book, rows, answers: answers)
    expect preview(book, lines_of(rows), Answers {}, []).products[0].link
      == answers.links["voe kep"]
  }

  expect import_rows(edit book, rows) fails Refusal {
    reason: "There's nothing new to record from that file.",
  }
}

test "nothing is recorded until the order of day and month is given" {
  var book = example.book()
  rows: List<Str> = ["2026-01-01,Voe Kep,ann@example.com", "22/04/2026,Voe Kep,bo@example.com"]
  expect import_rows(edit book, rows) fails Refusal { .. }
  expect book == example.book()
  import_rows(edit book, rows, answers: Answers { date_order: DateOrder.day_first })
  expect book.buyers.size == 12
}

test "a preview that the book has outrun is refused, but not for a change that it wouldn't show" {
  lines = lines_of(["2026-01-01,Voe Kep,ann@example.com"])
  shown = preview(example.book(), lines, Answers {}, [])
  var book = example.book()
  change = each("sold", "renamed", "redated", "relinked", "signed")
  match change {
    "sold" => import_rows(edit book, ["2026-01-01,Voe Kep,ann@example.com"])
    "renamed" => book.catalog.editions[EditionId(6)].label = "revised"
    "redated" => book.catalog.editions[EditionId(6)].published = day
    "relinked" => import_rows(edit book, [",Voe Kep"], answers: linking("voe kep", 1))
    else => book.designer = "Jess Tait"
  }

  before = copy book
  record(edit book, lines, Answers {}, [], shown) catch _ {
    expect change != "signed" and book == before
    return
  }

  expect change == "signed" and book.buyers.size == 11
}
