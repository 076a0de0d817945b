import json
import ./backup
import ./buyer { News }
import ./catalog { PatternId }
import ./correcting
import ./correction { Withdrawal, Wording }
import ./correction_draft { CorrectionDraft }
import ./example
import ./fixtures { add_buyer, address, day, download, letter_to, mistake, send_all }
import ./notices
import ./outbox
import ./reissuing { Reissue }
import ./sales { Sale }
import ./slips
import ./withdrawing

const crown = CorrectionId(1)
const reversal = CorrectionId(5)
const replacement = CorrectionId(6)
const second = EditionId(6)
const ruth = "ruth.okafor"
const withdrawal = Withdrawal { date: day, reason: "" }

fn reversed_book() -> Book {
  var book = example.book()
  withdrawing.withdraw_and_reverse(edit book, crown, withdrawal)
  book
}

fn replace_crown(edit book: Book, sizes: [Str] = ["Adult", "Large"], origin: Int = 1) {
  correcting.record(edit book, Correction {
    ..mistake(:words(PatternId(1)), origin),
    sizes: sizes.map(name => PatternSize { pattern: PatternId(1), name }),
    wording: Wording { place: "Crown, round 1", wrong: "144", right: "150" },
    replaces: crown,
  })
}

fn owed_to(book: Book, name: Str = ruth) -> List<News> {
  notices.owed(book, book.buyers[address(name)])
}

fn sell_from_shelf(edit book: Book, name: Str) {
  sales.record(edit book, Sale {
    name,
    email: address(name),
    edition: second,
    delivery: :slipped_copy,
    date: day,
  })
}

test "a reversal is known in an older book, and once it has been reworded" {
  var book = reversed_book()
  if each(true, false) {
    text = json.encode(book).replace(`,"reverses":1`, "")
    expect not text.contains("reverses")
    book = backup.read(text) else panic("an older book is read")
  } else {
    var draft = CorrectionDraft.of(book.corrections[reversal])
    (draft.wording.right, draft.replaces) = ("148", each(none, some(crown)))
    correcting.amend(edit book, reversal, draft.finish(book.catalog, day))
  }

  replace_crown(edit book)
  expect slips.slip_for(book, second) == [replacement]
}

test "a reversal gives each copy just the sizes that are left in it" {
  var book = reversed_book()
  add_buyer(edit book, "ann", [6, 8])
  replace_crown(edit book, sizes: ["Adult"], origin: 5)
  expect letter_to(book, "ann").text().contains("""
    No. 5: Voe Kep
    Sizes Adult and Large
    In Voe Kep, second edition
      Crown, round 1
      It says: (K12, k2tog) to end. 156 sts.
      It should say: (K10, k2tog) to end. 144 sts.
    In Westside Collection, reprint
    Size Large only
      Crown, round 1
    """)
}

test "a size that the withdrawn change didn't touch is quoted as typed, and keeps the reversal" {
  var book = reversed_book()
  replace_crown(edit book, sizes: ["Child"])
  expect owed_to(book) == [:correction(reversal), :correction(replacement)]
  expect letter_to(book, ruth)
    .text()
    .contains("Size Child\nIn Voe Kep, second edition\n  Crown, round 1\n  It says: 144\n")
}

test "a reversal that's withdrawn names the replacement, and doesn't say to keep to the change" {
  var book = reversed_book()
  send_all(edit book)
  replace_crown(edit book)
  withdrawing.withdraw(edit book, reversal, withdrawal)
  expect letter_to(book, ruth).text().contains("Replaced by No. 6")
    and not letter_to(book, ruth).text().contains("Keep to")
}

test "a withdrawn replacement goes back to the reversal, whatever it was typed as changing" {
  var book = reversed_book()
  replace_crown(edit book)
  book.corrections[replacement].wording.wrong = "156"
  send_all(edit book)
  withdrawing.withdraw(edit book, replacement, withdrawal)
  expect owed_to(book) == [:correction(reversal), :withdrawal(replacement)]
  expect letter_to(book, ruth).text().contains("Keep to: (K10, k2tog) to end. 144 sts.")
}

test "a copy that's marked right for the replacement loses the reversal only if it can print that" {
  var book = reversed_book()
  send_all(edit book)
  replace_crown(edit book)
  correcting.set_finding(edit book, replacement, second, :is_right)
  expect slips.slip_for(book, second) == [reversal] and owed_to(book).is_empty()

  book.corrections[replacement].wording.right = "(K12, k2tog) to end. 156 sts."
  expect slips.slip_for(book, second).is_empty()
  expect letter_to(book, ruth).text().contains("I have to take back a correction that I gave you.")
  expect letter_to(book, ruth).text().contains("Keep to: (K12, k2tog) to end. 156 sts.")
}

test "a slip with the reversal alone brings a notice, but one that has both needs none" {
  var book = reversed_book()
  outbox.mark_slips(edit book, second, [reversal])
  sell_from_shelf(edit book, "ann")
  replace_crown(edit book, sizes: ["Adult"])
  expect slips.copies_to_open(book, second) == 19
  outbox.mark_slips(edit book, second, slips.slip_for(book, second))
  sell_from_shelf(edit book, "bo")
  expect owed_to(book, name: "ann") == [:replacement(replacement)]
  expect owed_to(book, name: "bo").is_empty()
}

test "a reversal that left with some of its sizes is still owed once it has them all back" {
  var book = reversed_book()
  replace_crown(edit book, sizes: ["Adult"])
  download(edit book)
  outbox.add(edit book, outbox.of_slip(book, second))
  correcting.remove(edit book, replacement)
  send_all(edit book)
  outbox.mark_slips(edit book, second, [reversal])
  expect owed_to(book) == [:correction(reversal)] and slips.copies_to_open(book, second) == 20
}

test "a replacement that's withdrawn before its letter is marked is still followed up" {
  var book = reversed_book()
  send_all(edit book)
  replace_crown(edit book)
  download(edit book)
  withdrawing.withdraw(edit book, replacement, withdrawal)
  outbox.mark_letters_that_left(edit book, book.outbox.letters.keys(), day)
  expect owed_to(book) == [:withdrawal(replacement)]
}

test "a copy that prints the replacement for one size is told just the reversal, for the other" {
  var book = reversed_book()
  replace_crown(edit book, sizes: ["Adult"])
  Reissue { label: "revised", published: day, ticked: [second] }.save(edit book, replacement)
  add_buyer(edit book, "ann", [9])
  expect owed_to(book, name: "ann") == [:correction(reversal)]
  expect letter_to(book, "ann").text().contains("No. 5: Voe Kep\nSize Large\n")
  send_all(edit book)
  expect owed_to(book, name: "ann").is_empty()
}

test "a reversal that's typed by hand gives way too" {
  var book = example.book()
  withdrawing.withdraw(edit book, crown, withdrawal)
  was = copy book.corrections[crown]
  correcting.record(edit book, Correction {
    ..mistake(was.part, 6),
    sizes: was.sizes,
    wording: was.wording.reversed(),
  })

  replace_crown(edit book)
  expect slips.slip_for(book, second) == [replacement]
}
