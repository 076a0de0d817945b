import ./catalog { EditionId, PatternId, PatternSize }
import ./correction { Correction, CorrectionId, Withdrawal }
import ./example
import ./fixtures { add_buyer, address, day, letter_to }

test "a letter quotes each copy in its own language, and each correction once" {
  annika = letter_to(example.book(), "annika.vogel")
  expect annika.subject == "2 corrections to your knitting patterns (Ishbel Leask)"
  expect annika.entries.map(entry => entry.untranslated) == [[], ["German"]]
  expect annika.text() == """
    Dear Annika Vogel,

    I've found 2 mistakes in what you bought from me.

    No. 1: Voe Kep
    Sizes Adult and Large
    In Voe Kep, first edition
      Crown, round 1
      It says: (K10, k2tog) to end. 144 sts.
      It should say: (K12, k2tog) to end. 156 sts.
    In Voe-Mütze, German edition
      Krone, Runde 1
      It says: (10 M re, 2 M re zus) bis Rd-Ende. 144 M.
      It should say: (12 M re, 2 M re zus) bis Rd-Ende. 156 M.

    No. 2: Peerie star chart
    All sizes
    In Voe Kep, first edition; Voe-Mütze, German edition
      Row 7, stitch 4
      It says: Moorit
      It should say: Shetland white

    With apologies, and happy knitting,
    Ishbel Leask
    """
}

test "a follow-up says what to ignore, and why" {
  expect letter_to(example.book(), "hazel.mouat").text() == """
    Dear Hazel Mouat,

    I have to take back a correction that I gave you.

    No. 4 is withdrawn: Simmer Dim Hap
    All sizes
    I miscounted. The six shells need all 108 stitches.
    In Simmer Dim Hap, first edition
      Border, pick-up round
      Ignore: Pick up 106 sts along each side.
      Keep to: Pick up 108 sts along each side.

    With apologies, and happy knitting,
    Ishbel Leask
    """
}

test "a letter leaves out a size that the reader's copy doesn't print" {
  var book = example.book()
  book.corrections[CorrectionId(2)].sizes = [
    PatternSize { pattern: PatternId(1), name: "Child" },
    PatternSize { pattern: PatternId(2), name: "L" },
    PatternSize { pattern: PatternId(2), name: "XL" },
  ]
  expect letter_to(book, "elspeth.jamieson").entries[0].sizes
    == "Sizes Child of Voe Kep; L of Gruting Yoke"
  expect letter_to(book, "callum.isbister").entries[0].sizes == "Sizes L and XL of Gruting Yoke"
}

test "an entry names just those of the reader's copies that have the mistake" {
  var book = example.book()
  add_buyer(edit book, "ann", [6, 4, 3, 8])
  expect letter_to(book, "ann").entries.map(entry => entry.versions.flat_map(it => it.copies)) == [
    ["Gruting Yoke, first edition", "Westside Collection, reprint"],
    ["Gruting Yoke, first edition"],
  ]
}

test "a slip leaves out a size that only another edition prints" {
  var book = example.book()
  (sleeve, yoke) = (CorrectionId(3), PatternId(2))
  book.corrections[sleeve].sizes = ["L", "XL"].map(name => PatternSize { pattern: yoke, name })
  expect [3, 5].map(number => entry.on_slip(book, EditionId(number), [sleeve])[0].sizes)
    == ["Sizes L and XL", "Size L"]
}

test "a follow-up still says what to ignore once the sale has been struck out" {
  var book = example.book()
  book.buyers[address("hazel.mouat")].purchases.clear()
  text = letter_to(book, "hazel.mouat").text()
  expect text.contains("108 stitches.\n  Border, pick-up round\n  Ignore: Pick up 106 sts")
}

test "a follow-up says which size it's about" {
  var book = example.book()
  book.corrections[CorrectionId(3)].withdrawal = Withdrawal { date: day, reason: "I miscounted." }
  expect letter_to(book, "tomoko.sato").text().contains("Gruting Yoke\nSize XL\nI miscounted.")
}

test "a follow-up names each replacement that stands, and otherwise says what to keep to" {
  var book = example.book()
  (border, withdrawal) = (CorrectionId(4), Withdrawal { date: day, reason: "" })
  for number in [5, 6] {
    book.corrections[CorrectionId(number)] = Correction {
      ..book.corrections[border],
      withdrawal: none,
      replaces: border,
    }
  }

  for (number, expected) in [(5, "Replaced by No. 5 and No. 6"), (6, "Replaced by No. 6")] {
    expect replacement(letter_to(book, "hazel.mouat").entries[0]) == expected
    book.corrections[CorrectionId(number)].withdrawal = withdrawal
  }

  expect letter_to(book, "hazel.mouat") == letter_to(example.book(), "hazel.mouat")
}

test "a chain of replacements is followed to its end, even one that goes round in a circle" {
  var book = example.book()
  border = copy book.corrections[CorrectionId(4)]
  for number in 5..=7 {
    book.corrections[CorrectionId(number)] = Correction {
      ..border,
      replaces: CorrectionId(number - 1),
    }
  }

  book.corrections[CorrectionId(7)].withdrawal = none
  expect replacement(letter_to(book, "hazel.mouat").entries[0]) == "Replaced by No. 7"

  book.corrections[CorrectionId(5)].replaces = CorrectionId(6)
  expect replacement(letter_to(book, "hazel.mouat").entries[0]) is none
}
