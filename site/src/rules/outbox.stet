// Keeps track of the letters and slips that have left the page, so that marking one records just
// what it said, whatever has happened to the book since.
//
// An entry that has left is kept as a Quote, which `awaits_marking`. One Quote `reads_the_same` if
// it hasn't been reworded since, and `needs_no_resending` if it lacks no size either.
//
// A buyer may have had several letters. `marking_records` whatever the `last_letter_tells` them. If
// `any_letter_gave` a correction as it now reads, but the last didn't, that's recorded as in doubt.
import codec
import email { Email }
import json { Json }
import sha256
import time { Date }
import ./book { Book, Outbox, Quote }
import ./buyer { News }
import ./catalog { EditionId, Part, PatternSize }
import ./copy_wording
import ./correction { CorrectionId, Wording }
import ./entry
import ./notices { Notice }
import ./replacing
import ./slips
import ./trace

// What an entry tells its reader. Names are left out, since a new one rewords no correction.
//
// Don't rename, reorder, add or drop a field here, or in Part, PatternSize or Wording. A saved book
// keeps a digest of this JSON, with its fields' names, so a letter or a slip that has already left
// would seem reworded, and marking it would record nothing. Changing what `gist` puts in a field
// does the same. The compiler can't see this, and saved_books.tests guards it.
data Gist is Json {
  part: Part,
  is_every_size: Bool,
  sizes: List<PatternSize>,
  wordings: List<Wording>,
  reason: Text?,
  replaced_by: List<CorrectionId>,
}

// The gist is of the copies that were named, and of any others that have turned out faulty since.
fn gist(book: Book, news: News, owned: [EditionId], named: [EditionId]) -> Gist? {
  catalog = book.catalog
  correction = try book.corrections.get(news.subject())
  copies =
    named.filter(id => catalog.editions.has(id)) + trace.faulty_copies(catalog, correction, owned)
  wordings =
    copies.map(id => copy_wording.wording_for(book, news.subject(), id, news is :withdrawal(_)))
  Gist {
    part: correction.part,
    is_every_size: correction.sizes.is_empty(),
    sizes: entry.sizes_to_name(catalog, correction, copies)
      .sorted_by(size => (size.pattern, size.name[..])),
    wordings: (if copies.is_empty() {
      [correction.wording].list()
    } else {
      Set.of(wordings).into_list()
    }).sorted_by(it => (it.place[..], it.wrong[..], it.right[..])),
    reason: if news is :withdrawal(_) { correction.withdrawal?.reason } else { none },
    replaced_by: if news is :withdrawal(id) { replacing.replacements(book, id, owned) } else { [] },
  }
}

fn digest(said: Gist) -> Text { codec.hex(sha256.sha256(json.encode(said))[..8]) }

fn quote(book: Book, news: News, owned: [EditionId]) -> Quote {
  claim result.news == news and reads_the_same(book, result)

  named = trace.faulty_copies(book.catalog, book.corrections[news.subject()], owned)
  said = gist(book, news, owned, named) else panic("the correction was just found")
  left_out = named.flat_map(
    id => replacing.displaced_sizes(book, news.subject(), id).map(size => (id, size))
  )
  Quote {
    news,
    owned,
    named,
    digest: digest(said),
    left_out: if left_out.is_empty() { none } else { left_out },
  }
}

// Whether the correction is still in the book, and would tell that reader the same today.
fn reads_the_same(book: Book, quoted: Quote) -> Bool {
  gist(book, quoted.news, quoted.owned, quoted.named) is some(now) and digest(now) == quoted.digest
}

// Whether it reads the same, and gave every size that it now has to. A reversal has more to give
// once its replacement has gone.
fn needs_no_resending(book: Book, quoted: Quote) -> Bool {
  reads_the_same(book, quoted) and (quoted.left_out else []).all(((id, size)) => {
    replacing.displaced_sizes(book, quoted.news.subject(), id).has(size)
  })
}

// Whether the last of these letters to give an entry gave all of it, as it now reads.
spec fn last_letter_tells(book: Book, quotes: [Quote], news: News) -> Bool {
  any quoted in quotes {
    quoted.news == news and needs_no_resending(book, quoted) and every other in quotes {
      other.news != news or other.turn < quoted.turn or needs_no_resending(book, other)
    }
  }
}

// Whether any of them gave a correction as it now reads.
spec fn any_letter_gave(book: Book, quotes: [Quote], id: CorrectionId) -> Bool {
  any quoted in quotes { quoted.news.gives(id) and reads_the_same(book, quoted) }
}

// Whether marking these letters counts their reader as told of this, or notes that it's in doubt.
spec fn marking_records(book: Book, quotes: [Quote], news: News) -> Bool {
  last_letter_tells(book, quotes, news)
    or (news is :in_doubt(id) and any quoted in quotes {
      quoted.news.gives(id)
        and reads_the_same(book, quoted)
        and not last_letter_tells(book, quotes, quoted.news)
    })
}

fn to_record(book: Book, quotes: [Quote]) -> List<News> {
  claim every news: News { result.has(news) == marking_records(book, quotes, news) }

  stale = quotes.filter(it => not needs_no_resending(book, it))
  said = quotes
    .filter(it => stale.all(other => other.news != it.news or other.turn < it.turn))
    .map(it => it.news)
  prove every news: News { said.has(news) == last_letter_tells(book, quotes, news) }
  in_doubt = quotes
    .filter(
      it => it.news.gives(it.news.subject()) and not said.has(it.news) and reads_the_same(book, it)
    )
    .map(it => News.in_doubt(it.news.subject()))
  prove every news in in_doubt { marking_records(book, quotes, news) }
  Set.of(said + in_doubt).into_list().sorted_by(news => news.subject())
}

pub fn of_letters(book: Book, leaving: [Notice]) -> Outbox {
  Outbox {
    letters: Map.of(leaving, notice => {
      owned = book.buyers[notice.to].purchases.map(bought => bought.edition)
      (notice.to, notice.items.map(news => quote(book, news, owned)))
    }),
  }
}

pub fn of_slip(book: Book, edition: EditionId) -> Outbox {
  quotes = slips.slip_for(book, edition).map(id => quote(book, :correction(id), [edition]))
  Outbox { slips: Map.of_pairs([(edition, quotes)]) }
}

fn is_same_entry(one: Quote, other: Quote) -> Bool {
  one.digest == other.digest and Quote { ..one, turn: other.turn } == other
}

// Whether an entry like this one has left for that address, and is still to be marked.
spec fn awaits_marking(outbox: Outbox, to: Email, quoted: Quote) -> Bool {
  outbox.letters.get(to) is some(quotes) and any it in quotes { is_same_entry(it, quoted) }
}

// A letter joins those that left before it, and a slip takes the place of the last.
pub fn add(edit book: Book, left: Outbox) {
  claim identical(book, Book { ..old book, outbox: book.outbox })

  // Whatever else leaves, nothing that a buyer may have read is lost, and nothing is made up.
  claim every to: Email {
    every quoted: Quote {
      awaits_marking(book.outbox, to, quoted)
        == (awaits_marking((old book).outbox, to, quoted)
          or (book.buyers.has(to) and awaits_marking(left, to, quoted)))
    }
  }

  spec before = book
  var turn = 0
  for _, quotes in book.outbox.letters {
    for it in quotes { turn = max(turn, it.turn + 1) }
  }

  for to, quotes in left.letters {
    invariant identical(book, Book { ..before, outbox: book.outbox })
    invariant every reader: Email {
      every quoted: Quote {
        awaits_marking(book.outbox, reader, quoted)
          == (awaits_marking(before.outbox, reader, quoted)
            or (book.buyers.has(reader)
              and awaits_marking(left, reader, quoted)
              and not _rest.has(reader)))
      }
    }

    if book.buyers.has(to) {
      book.outbox.letters[to] = followed_by(book.outbox.letters.get(to) else [], quotes, turn)
    }
  }

  for edition, quotes in left.slips {
    if book.catalog.editions.has(edition) { book.outbox.slips[edition] = quotes }
  }
}

// An entry that leaves again as it was is kept once, with its later turn.
fn followed_by(earlier: [Quote], later: [Quote], turn: Int) -> List<Quote> {
  claim every quoted: Quote {
    result.any(it => is_same_entry(it, quoted))
      == (earlier.any(it => is_same_entry(it, quoted))
        or later.any(it => is_same_entry(it, quoted)))
  }

  earlier.filter(it => not later.any(again => is_same_entry(it, again)))
    + later.map(it => Quote { ..it, turn })
}

// A letter to an address that's now a former one goes along with its buyer.
pub fn forwarded(book: Book, left: Outbox) -> Outbox {
  var readdressed = Map<Email, List<Quote>>()
  for to, quotes in left.letters {
    readdressed.get_or_insert(book.current_address(to), []).extend(quotes)
  }

  Outbox { ..left, letters: readdressed }
}

// What marking this notice would record.
pub fn as_sent(book: Book, shown: Notice) -> Notice {
  quotes = book.outbox.letters.get(shown.to) else return shown
  Notice { to: shown.to, items: to_record(book, quotes) }
}

pub fn mark_letters(edit book: Book, shown: [Notice], date: Date) {
  // Once letters have left the page, marking records all that they still say, and nothing else.
  claim every to, was in old book.buyers {
    book.buyers.get(to) is some(now) and now.purchases == was.purchases and every news: News {
      now.heard.has(news)
        == (was.heard.has(news) or any notice in shown {
          notice.to == to and match (old book).outbox.letters.get(to) {
            some(quotes) => marking_records(old book, quotes, news)
            none => notice.items.has(news)
          }
        })
    }
  }

  // Whoever had a correction as it now reads, in any of their letters, will hear if it's withdrawn.
  claim every notice in shown {
    if book.buyers.get(notice.to) is some(now)
        and (old book).outbox.letters.get(notice.to) is some(quotes) {
      every id: CorrectionId {
        if any_letter_gave(old book, quotes, id) { now.was_given(id) }
      }
    }
  }

  claim every notice in shown { not book.outbox.letters.has(notice.to) }

  notices.mark_all_sent(edit book, shown.map(notice => as_sent(book, notice)), date)
  for notice in shown { book.outbox.letters.swap_remove(notice.to) }
}

// No letter is shown, so only what has left the page can be recorded.
pub fn mark_letters_that_left(edit book: Book, recipients: [Email], date: Date) {
  claim every to, was in old book.buyers {
    book.buyers.get(to) is some(now) and every news: News {
      now.heard.has(news)
        == (was.heard.has(news)
          or (recipients.has(to)
            and (old book).outbox.letters.get(to) is some(quotes)
            and marking_records(old book, quotes, news)))
    }
  }

  mark_letters(edit book, recipients.map(to => Notice { to, items: [] }), date)
}

// The letters that have left and aren't marked, to buyers who no longer have a notice. One of them
// may have given a correction that's now withdrawn.
pub fn unlisted_letters(book: Book) -> List<Notice> {
  book.outbox.letters.filter_map((to, quotes) => {
    buyer = try book.buyers.get(to)
    if not notices.owed(book, buyer).is_empty() { return none }
    items = to_record(book, quotes).filter(news => not buyer.knows(news))
    if items.is_empty() { none } else { Notice { to, items } }
  })
}

// What Done would record.
fn as_printed(book: Book, edition: EditionId, shown: [CorrectionId]) -> List<CorrectionId> {
  quotes = book.outbox.slips.get(edition) else return shown.list()
  quotes.filter(it => needs_no_resending(book, it)).map(it => it.news.subject())
}

// Whether the slip that was last printed says anything but what this edition's slip should.
pub fn is_print_stale(book: Book, edition: EditionId) -> Bool {
  quotes = book.outbox.slips.get(edition) else return false
  quotes.map(it => it.news.subject()) != slips.slip_for(book, edition)
    or not quotes.all(it => needs_no_resending(book, it))
}

pub fn mark_slips(edit book: Book, edition: EditionId, shown: [CorrectionId]) {
  claim book.shelf(edition).copies() == (old book).shelf(edition).copies()
  claim book.shelf(edition).copies() == 0 or every id: CorrectionId {
    book.shelf(edition).slip.has(id) == match (old book).outbox.slips.get(edition) {
      some(quotes) => any quoted in quotes {
        quoted.news.subject() == id and needs_no_resending(old book, quoted)
      }
      none => shown.has(id)
    }
  }

  claim not book.outbox.slips.has(edition)

  slips.mark_slipped(edit book, edition, as_printed(book, edition, shown))
  book.outbox.slips.swap_remove(edition)
}
