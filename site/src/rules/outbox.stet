// Keeps track of the letters and slips that have left the page, so that marking one records just
// what it said, whatever has happened to the book since.
import codec
import email { Email }
import json { Json }
import sha256
import time { Date }
import ./book { Book, Outbox, Quote }
import ./buyer { News }
import ./catalog { EditionId, Part, PatternSize }
import ./correction { CorrectionId, Wording }
import ./letters
import ./notices { Notice }
import ./slips

// What an entry tells its reader. Names are left out, since a new one rewords no correction.
data Gist is Json {
  part: Part,
  is_every_size: Bool,
  sizes: List<PatternSize>,
  wordings: List<Wording>,
  reason: Text?,
  replaced_by: List<CorrectionId>,
}

// The gist is of the copies that were named, and of any others that have turned out faulty since.
fn gist(book: Book, news: News, owned: [EditionId], named: [EditionId]) -> Gist? {
  catalog = book.catalog
  correction = try book.corrections.get(news.subject())
  copies =
    named.filter(id => catalog.editions.has(id)) + letters.faulty_copies(catalog, correction, owned)
  Gist {
    part: correction.part,
    is_every_size: correction.sizes.is_empty(),
    sizes: letters.sizes_to_name(catalog, correction, copies)
      .sorted_by(size => (size.pattern, size.name[..])),
    wordings: letters.versions(catalog, correction, copies)
      .map(version => version.wording)
      .sorted_by(it => (it.place[..], it.wrong[..], it.right[..])),
    reason: if news is :withdrawal(_) { correction.withdrawal?.reason } else { none },
    replaced_by: if news is :withdrawal(id) { letters.replacements(book, id, owned) } else { [] },
  }
}

fn digest(said: Gist) -> Text { codec.hex(sha256.sha256(json.encode(said))[..8]) }

fn quote(book: Book, news: News, owned: [EditionId]) -> Quote {
  claim result.news == news and is_current(book, result)

  named = letters.faulty_copies(book.catalog, book.corrections[news.subject()], owned)
  said = gist(book, news, owned, named) else panic("the correction was just found")
  Quote { news, owned, named, digest: digest(said) }
}

// Whether the correction is still in the book, and would tell that reader the same today.
fn is_current(book: Book, quoted: Quote) -> Bool {
  gist(book, quoted.news, quoted.owned, quoted.named) is some(now) and digest(now) == quoted.digest
}

spec fn says(book: Book, quotes: [Quote], news: News) -> Bool {
  any quoted in quotes { quoted.news == news and is_current(book, quoted) }
}

fn still_current(book: Book, quotes: [Quote]) -> List<News> {
  claim every news: News { result.has(news) == says(book, quotes, news) }

  quotes.filter(it => is_current(book, it)).map(it => it.news)
}

pub fn of_letters(book: Book, leaving: [Notice]) -> Outbox {
  Outbox {
    letters: Map.of(leaving, notice => {
      owned = book.buyers[notice.to].purchases.map(bought => bought.edition)
      (notice.to, notice.items.map(news => quote(book, news, owned)))
    }),
  }
}

pub fn of_slip(book: Book, edition: EditionId) -> Outbox {
  quotes = slips.slip_for(book, edition).map(id => quote(book, :correction(id), [edition]))
  Outbox { slips: Map.of_pairs([(edition, quotes)]) }
}

// Whether an entry like this one has left for that address, and is still to be marked.
spec fn holds(outbox: Outbox, to: Email, quoted: Quote) -> Bool {
  outbox.letters.get(to) is some(quotes) and any it in quotes {
    (it.news, it.owned, it.named, it.digest)
      == (quoted.news, quoted.owned, quoted.named, quoted.digest)
  }
}

// Each letter or slip takes the place of the one that left before it.
pub fn add(edit book: Book, left: Outbox) {
  claim identical(book, Book { ..old book, outbox: book.outbox })

  // Whatever else leaves, nothing that a buyer may have read is lost, and nothing is made up.
  claim every to: Email {
    every quoted: Quote {
      holds(book.outbox, to, quoted)
        == (holds((old book).outbox, to, quoted)
          or (book.buyers.has(to) and holds(left, to, quoted)))
    }
  }

  for to, quotes in left.letters {
    if book.buyers.has(to) { book.outbox.letters[to] = quotes }
  }

  for edition, quotes in left.slips {
    if book.catalog.editions.has(edition) { book.outbox.slips[edition] = quotes }
  }
}

// The last letter to each address that's now a former one goes along with its buyer.
pub fn forward(edit book: Book, departures: [Outbox]) {
  claim identical(book, Book { ..old book, outbox: book.outbox })

  var latest = Map<Email, List<Quote>>()
  for left in departures {
    for to, quotes in left.letters {
      if book.former_addresses.has(to) { latest[to] = quotes }
    }
  }

  for to, quotes in latest {
    edit theirs = book.outbox.letters.get_or_insert(book.current_address(to), [])
    theirs.retain(it => not quotes.has(it))
    theirs.extend(quotes)
  }
}

// What marking this notice would record.
pub fn as_sent(book: Book, shown: Notice) -> Notice {
  quotes = book.outbox.letters.get(shown.to) else return shown
  Notice { to: shown.to, items: still_current(book, quotes) }
}

pub fn mark_letters(edit book: Book, shown: [Notice], date: Date) {
  // Once a letter has left the page, marking it records all that it still says, and nothing else.
  claim every to, was in old book.buyers {
    book.buyers.get(to) is some(now) and now.purchases == was.purchases and every news: News {
      now.heard.has(news)
        == (was.heard.has(news) or any notice in shown {
          notice.to == to and match (old book).outbox.letters.get(to) {
            some(quotes) => says(old book, quotes, news)
            none => notice.items.has(news)
          }
        })
    }
  }

  claim every notice in shown { not book.outbox.letters.has(notice.to) }

  notices.mark_all_sent(edit book, shown.map(notice => as_sent(book, notice)), date)
  for notice in shown { book.outbox.letters.swap_remove(notice.to) }
}

// No letter is shown, so only what has left the page can be recorded.
pub fn mark_letters_that_left(edit book: Book, recipients: [Email], date: Date) {
  claim every to, was in old book.buyers {
    book.buyers.get(to) is some(now) and every news: News {
      now.heard.has(news)
        == (was.heard.has(news)
          or (recipients.has(to)
            and (old book).outbox.letters.get(to) is some(quotes)
            and says(old book, quotes, news)))
    }
  }

  mark_letters(edit book, recipients.map(to => Notice { to, items: [] }), date)
}

// The letters that have left and aren't marked, to buyers who no longer have a notice. One of them
// may have given a correction that's now withdrawn.
pub fn unlisted_letters(book: Book) -> List<Notice> {
  book.outbox.letters.filter_map((to, quotes) => {
    buyer = try book.buyers.get(to)
    if not notices.owed(book, buyer).is_empty() { return none }
    items = still_current(book, quotes).filter(news => not buyer.knows(news))
    if items.is_empty() { none } else { Notice { to, items } }
  })
}

// What Done would record.
fn as_printed(book: Book, edition: EditionId, shown: [CorrectionId]) -> List<CorrectionId> {
  quotes = book.outbox.slips.get(edition) else return shown.list()
  still_current(book, quotes).map(news => news.subject())
}

// Whether the slip that was last printed says anything but what this edition's slip should.
pub fn is_print_stale(book: Book, edition: EditionId) -> Bool {
  quotes = book.outbox.slips.get(edition) else return false
  quotes.map(it => it.news.subject()) != slips.slip_for(book, edition)
    or not quotes.all(it => is_current(book, it))
}

pub fn mark_slips(edit book: Book, edition: EditionId, shown: [CorrectionId]) {
  claim book.shelf(edition).copies() == (old book).shelf(edition).copies()
  claim book.shelf(edition).copies() == 0 or every id: CorrectionId {
    book.shelf(edition).slip.has(id) == match (old book).outbox.slips.get(edition) {
      some(quotes) => any quoted in quotes {
        quoted.news.subject() == id and is_current(old book, quoted)
      }
      none => shown.has(id)
    }
  }

  claim not book.outbox.slips.has(edition)

  slips.mark_slipped(edit book, edition, as_printed(book, edition, shown))
  book.outbox.slips.swap_remove(edition)
}
