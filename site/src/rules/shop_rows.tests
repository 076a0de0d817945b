import ./example
import ./fixtures { lines_of, linking }
import ./shelf { Shelf }
import ./title { Title }

const kep = Target.title(Title { name: "voe kep", language: "english" })
const second_kep = Target.edition(EditionId(6))

// What becomes of each row in the example's book. A new sale is given as its edition's number.
fn fates(rows: [Str], answers: Answers = Answers {}, book: Book = example.book()) -> List<Text> {
  outcomes(book, readings(book, answers, lines_of(rows))).map(outcome => match outcome {
    :not_a_pattern => "not a pattern"
    :not_a_sale => "not a sale"
    :left_out(reason) => "{reason.name}"
    :repeat => "repeat"
    :new_sale(sale) => "{sale.delivery.name} of {sale.edition}"
  })
}

test "a row is counted under the first heading that fits" {
  rows: List<Str> = [
    ",Yarn,,Refunded",
    ",Mitts,,Refunded",
    ",Mitts,,Paid",
    "2024-01-01,,ann@example.com,Paid",
    ",Voe Kep,ann,Paid",
    "2024-02-30,Voe Kep,ann@example.com,Paid",
    "2023-04-22,Voe Kep,Morag.Tulloch@example.com,Paid",
    "2020-01-01,Voe Kep,ann@example.com,Paid",
    "2024-01-01, VOE KEP ,ann@example.com,",
  ]
  expect fates(rows, answers: linking("yarn", :not_a_pattern)) == [
    "not a pattern", "not a sale", "no_link", "no_link", "no_address", "no_date", "repeat",
    "no_edition", "download of 1",
  ]
}

test "a status with refund or cancel in it starts unticked, and any can be changed" {
  rows =
    ["Paid", "Partially REFUNDED", "cancelled"].map(it => "2024-01-01,Voe Kep,a@example.com,{it}")
  expect fates(rows.map(it => it[..])) == ["download of 1", "not a sale", "not a sale"]

  var answers = Answers {}
  answers.statuses["paid"] = false
  answers.statuses["cancelled"] = true
  expect fates(rows.map(it => it[..]), answers: answers)
    == ["not a sale", "not a sale", "download of 1"]
}

test "another day, another format or an edition that isn't covered makes a new sale" {
  rows: List<Str> = [
    "2023-04-22,Kep,morag.tulloch@example.com",
    "2023-04-23,Kep,morag.tulloch@example.com",
  ]
  expect fates(rows, answers: linking("kep", kep)) == ["repeat", "download of 1"]
  expect fates(rows, answers: linking("kep", kep, format: :print))
    == ["other_copy of 1", "other_copy of 1"]
  expect fates(rows, answers: linking("kep", second_kep)) == ["download of 6", "download of 6"]
}

test "a row repeats a sale further up only if its own product covers that edition" {
  (titled, fixed) = ("2024-01-01,Voe Kep,ann@example.com", "2024-01-01,Kep,ann@example.com")
  answers = linking("kep", second_kep)
  expect fates([fixed, titled], answers: answers) == ["download of 6", "repeat"]
  expect fates([titled, fixed, fixed], answers: answers)
    == ["download of 1", "download of 6", "repeat"]
}

test "of two like rows that need a pick only the first asks, and it takes only a covered edition" {
  row = "2025-04-07,Voe Kep,ann@example.com"
  var answers = Answers {}
  expect fates([row, row], answers: answers) == ["no_edition", "repeat"]
  answers.picks[2] = EditionId(3)
  expect fates([row, row], answers: answers) == ["no_edition", "repeat"]
  answers.picks[2] = EditionId(6)
  expect fates([row, row], answers: answers) == ["download of 6", "repeat"]
  expect fates(["2025-04-06,Voe Kep,ann@example.com"], answers: answers) == ["download of 1"]
}

test "a printed row is picked just when its edition is off the shelf and an earlier one is on it" {
  var book = example.book()
  (first, second) = (each(0, 2), each(0, 2))
  book.shelves[EditionId(1)] = Shelf { bare: first }
  book.shelves[EditionId(6)] = Shelf { bare: second }
  rows: List<Str> = ["2024-01-01,Kep,ann@example.com", "2026-01-01,Kep,ann@example.com"]
  expect fates(rows, answers: linking("kep", kep, format: :print), book: book)
    == ["other_copy of 1", if first > 0 and second == 0 { "no_edition" } else { "other_copy of 6" }]
  expect fates(rows, answers: linking("kep", kep), book: book) == ["download of 1", "download of 6"]
  expect fates(rows, answers: linking("kep", second_kep, format: :print), book: book)
    == ["other_copy of 6", "other_copy of 6"]
}
