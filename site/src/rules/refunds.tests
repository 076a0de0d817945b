import ./example
import ./fixtures { address, lines_of }
import ./shop_rows { Answers }

const refund = "2024-04-05,Gruting Yoke,callum.isbister@example.com,Refunded"

fn offered(book: Book, rows: [Str]) -> List<Text> {
  offers(book, shop_rows.readings(book, Answers {}, lines_of(rows)))
    .map(it => "{it.email.local_part} {it.purchase.edition}, {it.nth} of {it.alike}")
}

test "a refunded sale is offered once, however many rows say so" {
  expect offered(example.book(), [refund, refund]) == ["callum.isbister 3, 1 of 1"]
}

test "a sale that a ticked row matches too isn't offered, whichever comes first" {
  paid = refund.replace("Refunded", "Paid")
  expect offered(example.book(), [refund, paid]).is_empty()
  expect offered(example.book(), [paid, refund]).is_empty()
  expect offered(example.book(), [refund, paid.replace("04-05", "04-06")]).size == 1
}

test "a refund for another buyer, day, title or format offers nothing" {
  expect offered(example.book(), [
    refund.replace("callum", "colin"),
    refund.replace("04-05", "04-06"),
    refund.replace("Gruting Yoke", "Voe Kep"),
    "2024-11-06,Westside Collection,morag.tulloch@example.com,Refunded",
  ]).is_empty()
}

test "two like sales are offered one by one" {
  var book = example.book()
  edit purchases = book.buyers[address("callum.isbister")].purchases
  purchases.push(copy purchases[0])
  expect offered(book, [refund]) == ["callum.isbister 3, 1 of 2", "callum.isbister 3, 2 of 2"]
}
