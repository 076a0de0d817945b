// Reads letters and slips as a knitter would, while the designer keeps changing her mind about the
// count in the kep's crown.
import ./book { Book }
import ./catalog { EditionId, Part, PatternId, PatternSize }
import ./correcting
import ./correction { Correction, CorrectionId, Withdrawal, Wording }
import ./entry
import ./example
import ./fixtures { add_buyer, address, day }
import ./letters { Letter }
import ./notices
import ./outbox
import ./reissuing { Reissue }
import ./slips
import ./withdrawing

const kep = PatternId(1)
const sizes: List<Text> = ["Child", "Adult", "Large"]

table Cover | names: List<Text> {
  whole     | []
  both      | ["Adult", "Large"]
  adult     | ["Adult"]
  small     | ["Child", "Adult"]
}

// The editions in which a replacement's mistake can first appear.
table Origin | edition: Int {
  first      | 1
  collection | 5
  second     | 6
}

type Thought =
  | withdraw(changes_back: Bool)
  | replace(Cover, Origin)
  | reissue
  | copy_letters
  | mark_letters

// What one entry says about one size of one copy.
data Advice { number: Text, copy_name: Text, size: Text, says: Text?, knit: Text }

fn count_in(line: Str) -> Text? {
  line.words().list().first_where(it => it.size == 3 and it.to_int() is not none)
}

fn advice_in(letter: Letter) -> List<Advice> {
  var found = List<Advice>()
  for paragraph in letter.text().split_text("\n\n") {
    lines = paragraph.lines().map(it => it.trim())
    if not lines[0].ends_with(": Voe Kep") { continue }

    var named: Text = lines[1], copies = List<Text>(), says: Text? = none
    for line in lines[2..] {
      if line.strip_prefix("In ") is some(names) {
        (named, copies) = (lines[1], names.split_text("; ").list().map(it => Text(it)))
      } else if line.starts_with("Size") {
        named = line
      } else if line.starts_with("It says:") {
        says = count_in(line)
      } else if line.starts_with("It should say:") or line.starts_with("Keep to:") {
        knit = count_in(line) else panic("every wording has a count")
        for size in sizes.filter(it => named == "All sizes" or named.contains(it)) {
          found += copies.map(copy_name => Advice {
            number: lines[0].cut(':').0,
            copy_name,
            size,
            says,
            knit,
          })
        }
      }
    }
  }

  found
}

data Life {
  book: Book,
  // The count that each edition prints for each size.
  counts: Map<(Text, Text), Text> = Map(),
  // The crown's latest correction, apart from reversals.
  latest: CorrectionId = CorrectionId(1),
}

fn Life.think(edit self, thought: Thought) {
  current = copy @book.corrections[@latest]
  next = correcting.next_id(@book)
  match thought {
    :withdraw(changes_back) => if not current.is_withdrawn() {
      withdrawal = Withdrawal { date: day, reason: "" }
      if changes_back {
        withdrawing.withdraw_and_reverse(edit @book, @latest, withdrawal)
      } else {
        withdrawing.withdraw(edit @book, @latest, withdrawal)
      }
    }
    :replace(cover, origin) => if current.is_withdrawn() {
      correcting.record(edit @book, Correction {
        part: :words(kep),
        sizes: cover.names.map(name => PatternSize { pattern: kep, name }),
        origin: EditionId(origin.edition),
        wording: Wording { place: "Crown", wrong: "144", right: "{200 + Int(next)}" },
        recorded: day,
        replaces: @latest,
      })

      @latest = next
    }
    :reissue => if @book.corrections.keys().last_where(id => @is_about_crown(id)) is some(id) {
      @reissue(id)
    }
    :copy_letters => outbox.add(edit @book, outbox.of_letters(@book, notices.drafts(@book)))
    :mark_letters => outbox.mark_letters(edit @book, notices.drafts(@book), day)
  }
}

fn Life.is_about_crown(self, id: CorrectionId) -> Bool {
  it = @book.corrections[id]
  it.part == Part.words(kep) and not it.is_withdrawn()
}

// Each new edition gets a buyer.
fn Life.reissue(edit self, id: CorrectionId) {
  fix = copy @book.corrections[id]
  first = Int(@book.catalog.next_edition_id())
  published = day.plus_days(365) else panic("that's a date")
  reissue = Reissue { ..Reissue.offered(@book.catalog, fix, published), label: "{first}" }
  if reissue.ticked.is_empty() { return }

  reissue.save(edit @book, id)
  for at, source in reissue.ticked {
    add_buyer(edit @book, "buyer{first + at}", [first + at])
    for size in sizes {
      is_fixed = fix.sizes.is_empty() or fix.sizes.any(it => it.name == size)
      @counts[(@book.catalog.edition(EditionId(first + at)).name(), size)] = if is_fixed {
        count_in(fix.wording.right) else panic("every wording has a count")
      } else {
        copy @counts[(@book.catalog.edition(source).name(), size)]
      }
    }
  }
}

fn Life.check(self, letter: Letter) {
  advice = advice_in(letter)
  for one in advice {
    same_copy = advice.filter(it => it.copy_name == one.copy_name)
    expect same_copy.all(it => it.size != one.size or it.knit == one.knit)

    // An entry quotes each copy once, whichever of its sizes it's about.
    if one.says is some(count) {
      expect same_copy.any(
        it => it.number == one.number and @counts[(it.copy_name, it.size)] == count
      )
    }
  }
}

fn live_through(thoughts: [Thought]) {
  var life = Life { book: example.book() }
  add_buyer(edit life.book, "ann", [1, 6, 8])
  for id, edition in life.book.catalog.editions {
    for size in sizes {
      life.counts[(edition.name(), size)] = if Int(id) >= 6 and size != "Child" {
        "156"
      } else {
        "144"
      }
    }
  }

  for thought in thoughts {
    life.think(thought)
    book = life.book
    for notice in notices.drafts(book) { life.check(letters.letter(book, notice)) }
    for id, _ in book.catalog.editions {
      entries = entry.on_slip(book, id, slips.slip_for(book, id))
      life.check(Letter {
        subject: "",
        greeting: "Errata",
        opening: "Errata",
        entries,
        closing: "Ishbel",
      })
    }
  }
}

test "no letter or slip gives a copy two counts for one size, or misquotes it" (
  changes_back: Bool,
  before: List<Thought>,
  cover: Cover,
  origin: Origin,
  after: List<Thought>,
) {
  set_time_limit(2m)
  live_through([Thought.withdraw(changes_back)].list() + before + [:replace(cover, origin)] + after)
}

// Random thoughts seldom line up like this.
test "nor does one after a replacement has been printed, withdrawn and replaced in turn" {
  set_time_limit(2m)
  (first, second) = (each(Cover.all), each(Cover.all))
  live_through([
    :withdraw(true),
    :mark_letters,
    :replace(first, each(Origin.first, Origin.collection)),
    :reissue,
    :mark_letters,
    :withdraw(each(true, false)),
    :reissue,
    :replace(second, :first),
  ])
}
