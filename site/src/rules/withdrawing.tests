import ./fixtures { day, edition, hat, hat_book, mistake, size, standings }
import ./publishing

const first = CorrectionId(1)

test "a correction is withdrawn just once" {
  var book = hat_book()
  correcting.record(edit book, mistake(hat, 1))
  withdraw(edit book, first, Withdrawal { date: day, reason: "" })
  expect withdraw(edit book, first, Withdrawal { date: day, reason: "" }) fails Refusal { .. }
}

test "a reversal reaches just the editions that printed the change" {
  var book = hat_book()
  publishing.add_edition(edit book, edition("English", hat, 3), [])
  publishing.add_edition(edit book, edition("French", hat, 3), [])
  expect reversal(book.catalog, first, mistake(hat, 1), day) is none

  var correction = mistake(hat, 1, right_in: [3])
  correction.findings[EditionId(5)] = :has_mistake
  back = reversal(book.catalog, first, correction, day) else panic("edition 3 printed the change")
  expect back.wording == Wording { place: "Brim", wrong: "98", right: "96" }
  expect standings(book.catalog, back) == [:clear, :clear, :faulty, :faulty, :fixed]
}

test "there's nothing to reverse in an edition that left the size out" {
  var book = hat_book()
  publishing.add_edition(edit book, edition("English", hat, 3, sizes: ["S"]), [])
  correction = Correction { ..mistake(hat, 1, right_in: [4]), sizes: [size("L")] }
  expect reversal(book.catalog, first, correction, day) is none
}

test "a translation that's still to check may have printed the change" {
  var book = hat_book()
  publishing.add_edition(edit book, edition("French", hat, 3), [])
  back =
    reversal(book.catalog, first, mistake(hat, 1, right_in: [3]), day) else panic("3 printed it")
  expect standings(book.catalog, back) == [:clear, :clear, :faulty, :faulty]
}

test "a reversal is offered even if only such a translation prints the size" {
  var book = hat_book()
  publishing.add_edition(edit book, edition("English", hat, 3, sizes: ["S"]), [])
  publishing.add_edition(edit book, edition("French", hat, 4), [])
  correction = Correction { ..mistake(hat, 1, right_in: [4]), sizes: [size("L")] }
  expect reversal(book.catalog, first, correction, day).map(back => standings(book.catalog, back))
    == [:clear, :clear, :clear, :other_sizes, :faulty]
}
