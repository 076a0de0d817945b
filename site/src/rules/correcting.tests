import ./correction { Withdrawal, Wording }
import ./example
import ./fixtures { add_buyer, day, edition, hat, hat_book, mistake, size, standings }
import ./links { revise }
import ./notices
import ./publishing
import ./slips
import ./withdrawing

const first = CorrectionId(1)

test "what a correction says is settled once it has gone out, but where it began isn't" {
  var book = hat_book()
  add_buyer(edit book, "Ann", [3])
  record(edit book, mistake(hat, 1))
  reworded = Correction {
    ..mistake(hat, 3),
    wording: Wording { place: "", wrong: "9", right: "8" },
  }

  amend(edit book, first, reworded)
  notices.mark_sent(edit book, notices.drafts(book)[0], day)

  expect amend(edit book, first, mistake(hat, 3)) fails Refusal { .. }
  expect amend(edit book, first, Correction { ..reworded, sizes: [size("S")] }) fails Refusal { .. }
  expect revise(edit book, it => remove(edit it, first)) fails Refusal { .. }
  amend(edit book, first, Correction { ..reworded, origin: EditionId(1) })
  expect standings(book.catalog, book.corrections[first]) == [:faulty, :faulty, :faulty]
}

test "a finding can be made, and taken back" {
  var book = hat_book()
  record(edit book, mistake(hat, 1))
  set_finding(edit book, first, EditionId(3), :is_right)
  expect standings(book.catalog, book.corrections[first]) == [:faulty, :faulty, :fixed]
  set_finding(edit book, first, EditionId(3), none)
  expect standings(book.catalog, book.corrections[first]) == [:faulty, :faulty, :faulty]
}

test "a correction can replace only a withdrawn one of the same part, which then has to stay" {
  var book = example.book()
  (sleeve, border) = (CorrectionId(3), CorrectionId(4))
  new = Correction { ..book.corrections[sleeve], replaces: each(sleeve, border, CorrectionId(9)) }
  expect revise(edit book, it => record(edit it, new)) fails Refusal { .. }

  book.buyers.clear()
  revise(edit book, it => record(edit it, Correction {
    ..mistake(it.corrections[border].part, 4),
    replaces: border,
  }))

  expect revise(edit book, it => remove(edit it, border)) fails Refusal {
    reason: "No. 5 needs the withdrawn correction that it replaces.",
  }
}

test "a correction that's only on a slip has gone out too" {
  var book = hat_book()
  record(edit book, mistake(hat, 1))
  slips.recount(edit book, EditionId(1), 3)
  expect not has_gone_out(book, first)
  slips.mark_slipped(edit book, EditionId(1), [first])
  expect has_gone_out(book, first)
}

test "marking the original's reprint as right leaves every translation as it was, or to check" {
  var book = hat_book()
  publishing.add_edition(edit book, edition("French", hat, 3), [])
  record(edit book, mistake(hat, 1))
  set_finding(edit book, first, EditionId(3), :is_right)
  expect standings(book.catalog, book.corrections[first]) == [:faulty, :faulty, :fixed, :unchecked]
}

test "amending a withdrawn correction doesn't bring it back" {
  var book = hat_book()
  add_buyer(edit book, "Ann", [1])
  record(edit book, mistake(hat, 1))
  withdrawing.withdraw(edit book, first, Withdrawal { date: day, reason: "I miscounted." })
  amend(edit book, first, mistake(hat, 1))
  expect book.corrections[first].withdrawal?.reason == "I miscounted."
  expect notices.drafts(book).is_empty()
}

test "a mark on an edition that has gone is refused, so the next edition can't take it over" {
  var book = hat_book()
  record(edit book, mistake(hat, 1))
  revise(edit book, it => publishing.remove_edition(edit it, EditionId(3)))
  expect revise(
    edit book,
    it => set_finding(edit it, first, EditionId(3), :is_right),
  ) fails Refusal { .. }
  revise(edit book, it => publishing.add_edition(edit it, edition("French", hat, 1), []))
  expect standings(book.catalog, book.corrections[first]) == [:faulty, :faulty, :faulty]
}

test "the German wording that Jonas was sent can't be changed behind his back" {
  var book = example.book()
  var amended = copy book.corrections[first]
  amended.translations["German"].right = "165 M."
  expect amend(edit book, first, amended) fails Refusal { .. }
}
