import ./backup
import ./correcting
import ./correction { Correction, Withdrawal }
import ./fixtures { add_buyer, address, day, download, hat, hat_book, mistake, size }
import ./links { revise }
import ./publishing
import ./sales { Sale }
import ./withdrawing

const first = CorrectionId(1)
const told: List<News> = []
const untold: List<News> = [:correction(first)]

// Ann has the English hat, Bo the German one, and each has been written a letter about No. 1.
fn book_with_letters_out() -> Book {
  var book = hat_book()
  book.corrections[first] = mistake(hat, 1)
  add_buyer(edit book, "ann", [1])
  add_buyer(edit book, "bo", [2])
  download(edit book)
  book
}

fn owed_once_marked(edit book: Book) -> List<List<News>> {
  revise(edit book, it => mark_letters_that_left(edit it, it.outbox.letters.keys(), day))
  expect book.outbox.letters.is_empty()
  book.buyers.map((_, buyer) => notices.owed(book, buyer))
}

test "a wording that changes is still owed to just those who read it" {
  var book = book_with_letters_out()
  book.corrections[first].translations["German"] = Wording { place: "Rand", wrong: "9", right: "8" }
  download(edit book)
  var english = copy book
  english.corrections[first].wording.right = "99"
  expect owed_once_marked(edit english) == [untold, told]

  book.corrections[first].translations["German"].right = "7"
  expect owed_once_marked(edit book) == [told, untold]
}

test "a translation that's added is still owed to its readers" {
  var book = book_with_letters_out()
  book.corrections[first].translations["German"] = Wording { place: "Rand", wrong: "9", right: "8" }
  expect owed_once_marked(edit book) == [told, untold]
}

test "a size that's added is still owed to just those whose copies print it" {
  var book = book_with_letters_out()
  book.catalog.editions[EditionId(2)].sizes = [size("S")]
  book.corrections[first].sizes = [size("S")]
  download(edit book)
  book.corrections[first].sizes = [size("L"), size("S")]
  expect owed_once_marked(edit book) == [untold, told]
}

test "another copy, or a new name for the pattern, doesn't make anyone hear it twice" {
  var book = book_with_letters_out()
  book.corrections[first].translations["German"] = Wording { place: "Rand", wrong: "9", right: "8" }
  download(edit book)
  sales.record(edit book, Sale {
    name: "ann",
    email: address("ann"),
    edition: EditionId(2),
    delivery: :download,
    date: day,
  })

  for _, edit pattern in book.catalog.patterns { pattern.name = "Kep" }
  expect owed_once_marked(edit book) == [told, told]
}

test "a letter is recorded though its copy has turned out right, so a withdrawal reaches it" {
  var book = book_with_letters_out()
  correcting.set_finding(edit book, first, EditionId(2), :is_right)
  withdrawing.withdraw(edit book, first, Withdrawal { date: day, reason: "" })
  expect unlisted_letters(book).map(it => it.to) == [address("ann"), address("bo")]
  expect owed_once_marked(edit book) == [[:withdrawal(first)], [:withdrawal(first)]]
}

test "a follow-up isn't recorded once its withdrawal has been undone" {
  var book = book_with_letters_out()
  _ = owed_once_marked(edit book)
  book.corrections[first].withdrawal = Withdrawal { date: day, reason: "" }
  download(edit book)
  book.corrections[first].withdrawal = none
  _ = owed_once_marked(edit book)
  expect not book.buyers[address("ann")].knows(:withdrawal(first))
}

test "a correction that's been deleted isn't recorded, and the book can still be saved" {
  var book = book_with_letters_out()
  revise(edit book, it => correcting.remove(edit it, first))
  expect backup.read(json.encode(book)) == book and unlisted_letters(book).is_empty()
  expect owed_once_marked(edit book) == [told, told]
}

test "a letter goes along with its buyer to a new address, or out of the book" {
  var book = book_with_letters_out()
  revise(edit book, it => sales.change_details(edit it, address("ann"), "Ann", address("ure")))
  revise(edit book, it => sales.remove_buyer(edit it, address("bo"), untold))
  add_buyer(edit book, "bo", [2])
  expect owed_once_marked(edit book) == [told, untold]
}

test "an edition that takes a removed one's id doesn't take its printed slip" {
  var book = book_with_letters_out()
  add(edit book, of_slip(book, EditionId(3)))
  revise(edit book, it => publishing.remove_edition(edit it, EditionId(3)))
  expect book.outbox.slips.is_empty()
}

test "a follow-up that said to keep to it is still owed, once it names a replacement" {
  var book = book_with_letters_out()
  _ = owed_once_marked(edit book)
  book.corrections[first].withdrawal = Withdrawal { date: day, reason: "" }
  download(edit book)
  correcting.record(edit book, Correction { ..mistake(hat, 2), replaces: first })
  expect owed_once_marked(edit book) == [told, [:withdrawal(first), :correction(CorrectionId(2))]]
}

test "of two letters with one entry the later counts, but either brings the follow-up" {
  var book = book_with_letters_out()
  book.corrections[first].wording.right = "99"
  download(edit book)
  var reworded = copy book
  expect owed_once_marked(edit reworded) == [told, told]

  book.corrections[first].wording.right = "98"
  if each(true, false) { expect owed_once_marked(edit book) == [untold, untold] }
  withdrawing.withdraw(edit book, first, Withdrawal { date: day, reason: "" })
  expect owed_once_marked(edit book) == [[:withdrawal(first)], [:withdrawal(first)]]
}

test "the later letter counts after a join too, whichever entry it went to" {
  var book = book_with_letters_out()
  book.corrections[first].wording.right = "99"
  add(edit book, of_letters(book, [notices.drafts(book)[each(0, 1)]]))
  sales.change_details(edit book, address("ann"), "Bo", address("bo"))
  (right, owed) = each(("99", told), ("98", untold))
  book.corrections[first].wording.right = right
  expect owed_once_marked(edit book) == [owed]
}

test "a letter that leaves again as it was takes no more room" {
  var book = book_with_letters_out()
  download(edit book)
  expect book.outbox.letters.all((_, quotes) => quotes.size == 1)
}
