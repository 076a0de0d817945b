# Knitting Pattern Corrections Book

A designer's register of patterns, editions, buyers and corrections. It traces each mistake into
every edition that inherited it, drafts one notice for each buyer with just what they lack, and
prints slips for the copies still on the shelf. It's a web page with no server, written in Stet,
whose pages are experimental.

    stet run --watch    # serves it at http://127.0.0.1:8080, and needs Node 22.15 or later
    stet test           # some tests need Chromium
    stet prove
    stet release        # writes site/dist, which works in any folder of a static host

## Using it

It opens on a made-up book. Try that, and then choose **Start my own book**.

1. Under **Patterns**, list each pattern's sizes and charts. Patterns that name the same chart share
   it. Then add the editions, oldest first, with where each pattern and chart was copied from.
2. Under **Buyers**, record a sale, or import a list from a shop or a spreadsheet.
3. **Record a correction.** Its family tree shows where it has spread. From there you can add a
   corrected edition, say what you found in one, or withdraw the correction.
4. Under **Notices**, mail, copy or download each letter, and mark it as sent. The page sends nothing.
5. Under **Shelf**, print the slips, tuck them in, and press Done.

The last 30 changes can be undone, until the page is closed or another tab saves. The book is kept
in the browser, so download a backup now and then, from the cog. A browser allows about 5 MB, and
3,000 buyers who had each heard of some eight corrections took half of that.

Escape and a reload ask before they take what's typed in a form. The browser's Back doesn't, and it
also drops a signature or a shelf's count that's still being typed.

## Questions for the owner

The brief doesn't settle these. Each can leave a buyer untold or misled, so they need an answer
before the page is relied on.

1. **Should "Mark as sent" record only what was copied, mailed or downloaded?** It records the notice
   as it stands. If the book has changed since the mail merge was downloaded, the new items count as
   told though they never went. Done on the shelf is the same. The page could remember what left it.
2. **Does a chart's mistake reach a pattern that's noted as sharing it later?** Only if the correction
   names no sizes. Otherwise that pattern is "Other sizes", even if every size had been ticked, and
   nothing asks. The desk could ask which of its sizes are affected.
3. **Can a collection print a shared chart twice?** Here it has one, from one source. If only the
   other pattern's copy of the chart was wrong, the collection "Never had it" until she marks it. It
   could be "To check".
4. **Should a chart be renamable?** A new spelling in one pattern is another chart, so that pattern's
   editions silently leave the trace. The form could warn, or rename it everywhere.
5. **Should one correction be able to replace another?** To change one that has gone out, she
   withdraws it and records another. One letter then says both "Keep to: 62" and "It should say: 66".
   A slip of the pen in one translation takes the same route, which writes to every language's buyers.
6. **Is a follow-up owed when an edition turns out to be right?** Those who were told of the mistake
   get none when it's marked as right, or when the origin is moved. Only a withdrawal brings one.
7. **Should an import sort a shop's export by product?** Every row is a sale of the chosen edition, so
   a mixed list tells people of mistakes in patterns that they don't own.

## Where the brief is silent

These were decided here, and the first five are the ones that the owner might decide otherwise.

- **A translation of an edition that's already fixed** is neither fixed nor known to be faulty. It's
  "To check", and that correction stays off its notices and slips until the designer answers. The
  desk keeps asking. The same goes for a translation whose source is marked as right afterward.
- **A buyer with both a faulty and a fixed copy is told,** since they may knit from the faulty one.
- **A reversal waits for every translation that's "To check".** If an edition printed a withdrawn
  change, a correction that changes it back is offered. A withdrawal by itself doesn't wait.
- **A translation's wording is settled** once the correction has reached someone who has that part in
  that language, or a slip in such a copy. A missing one can still be added, and is then settled at
  once. Those who had the original wording aren't told again, and their slips aren't flagged.
- **A sale that's struck out takes its slip with it,** so that slip has told nobody and brings no
  follow-up. The copy doesn't go back on the shelf until she recounts it. In an older book, a slip
  that was recorded apart from its sale stays.
- A published edition doesn't change. A fix is a new edition, and so is a PDF that's been replaced.
- A buyer is an email address, in any capitals. Two entries for one person can be joined.
- A slip counts as telling whoever buys that copy. It's made for the copy and not the person, so it
  may repeat what they've heard by notice.
- A correction has gone out while a buyer in the book has heard it, or a slip on the shelf lists it.
  Its own wording and sizes are then settled, and it can't be deleted. A withdrawal is final.
- An edition that prints none of the affected sizes is spared, but still passes the mistake on to a
  copy that does print one.
- When a recount is lower, the copies that have gone are taken to be those that were fit to sell.
- A form that edits something is refused if another tab has changed that since it opened.
- An imported row with two addresses is left out and reported, unless a header says whose they are.
- Letters are in English. They quote each copy in its own language, where that wording is given.

## The rules, and what's proved

### Proved

These hold for every book. The claims are in site/src/rules.

- **Tracing.** An edition is "Faulty" exactly when it prints an affected size, and either was seen to
  have the mistake or descends from one that was, with none on the way that was seen to be right.
  The other four standings are exact too. It's "Fixed" only if it was seen to be right, or was copied
  from one that was, with no translation and no sighting of the mistake on the way.
- **Nobody is told of a mistake that's absent from their edition.** A buyer's notice lists a
  correction exactly when it stands, one of their editions is faulty, and they haven't heard it.
  An entry in a letter or a slip names just the reader's faulty copies, quotes each in its own
  language where that's given, and is given just the affected sizes that those copies print. A
  follow-up to someone with no such copy is given all the affected sizes.
- **Nobody is overlooked.** While a correction stands, each edition that's "To check" has a question
  about it or about one that it was copied from, and either answer settles the edition that's asked
  about. So a buyer whose copy may be wrong has been told, is owed a notice, or waits on a question.
- **Each correction is heard once.** A buyer who is owed anything has one notice, which lists no
  correction twice. Marking it as sent records just what it listed, for just that buyer. Selling a
  copy with a slip records just the slip's corrections.
- **No purchase is lost.** A sale adds one purchase, and is refused only if the shelf has no such
  copy. Striking out removes just one. Joining two entries keeps all that either had bought or
  heard. None of those, nor marking a notice as sent, changes any other buyer or purchase.
- **Fixing the original never marks a translation as fixed.** Marking an edition as right changes no
  other mark, and makes none in another language fixed. Adding an edition changes how no earlier one
  stands, and marks it as right for no correction that wasn't ticked.
- **A withdrawal prompts a follow-up,** for exactly those who heard the correction and haven't heard
  that it's withdrawn.
- **A reversal** makes faulty exactly the editions that were "Fixed". For a correction that stands,
  it's refused exactly while one is "To check". It swaps the wrong and the right wording in every language.
- **A slip** lists exactly the corrections that stand against its edition, once each. A copy on the
  shelf counts as needing attention exactly when it doesn't have just that slip. A recount leaves
  as many needing attention as there could still be.
- **A guessed source** prints that part, and was recorded earlier. Unless the edition already copies
  from it, it was out at the time, or else is the oldest of those.
- **No change takes back what's settled.** A withdrawn correction never stands again. One that has
  gone out stays in the book, with its wording, its sizes and its settled translations. A buyer who
  is still at the same address has forgotten no notice, and no slip unless they've lost a purchase.
  This is proved of every change that the page makes, so a new button that broke it would fail
  `stet prove`.

### Where the proofs stop

- They go by what the book records. Nothing shows that an edition was really copied from where the
  book says, that a letter was really sent, or that a slip was really put in.
- Undo, Redo and replacing the whole book go around what's settled, on purpose. Only Settings may
  replace it. Removing a buyer drops what they bought and heard, and any follow-up they were owed.
- What's settled doesn't include the catalog. If an edition's language or sizes are edited, nobody
  who has heard a correction hears it again, and its slips aren't flagged.
- A notice's proof ends at its entries. Turning those into sentences, an email, a CSV file or a
  printed slip is only tested, and so is how the chosen sizes are worded.
- No claim says what a screen draws, or that a button passes on the right buyer, edition or notice.
- A claim says nothing of a call that panics.

### Checked as it runs

On every change but Undo and Redo, and whenever a book is loaded, it's checked that nothing refers to
something that has gone. It's proved that this check refuses just such books, along with those where
an edition has no pattern, a correction names sizes of a pattern that doesn't have its part, or an id
is below 1 or has no next. That no edition is copied from one that was recorded after it is checked
whenever the catalog changes or is loaded.

### Only tested

Everything else is only tested. That includes how the forms turn what's typed into patterns, editions
and corrections, what editing a pattern or an edition does to the catalog, which of the possible
sources is guessed, matching an address or a chart's name, reading an imported list, the other
figures, saving, two tabs at once, and all that's drawn.

Random histories are also compared with a plain model after each step, for standings, questions,
notices, the copies that a letter names, and slips. They have two patterns that share a chart,
collections, translations, marks made afterward, moved origins, withdrawals and reversals, and buyers
who are joined, removed or have a sale struck out. The page has been tried only in Chromium, and
printing only as far as a PDF.

## The code

- site/src/rules has the data and the rules, with no vars or views. Start with catalog.stet,
  trace.stet and notices.stet. trace_claims.stet says what a trace promises, and settled.stet what
  no change may take back.
- site/src/state.stet saves the book, and has Undo.
- site/src/screens, forms and parts have the views, each beside its styles and tests.

It uses Stet's look, data tables, dialogs, menus, comboboxes, toasts, tooltips, shortcuts, file
buttons, icons and undo. These parts might have fitted, and were left:

- extra/tree_view draws an outline to select from. The family tree needs all its branches open, and
  a colored thread for each link.
- extra/zoomable would shrink that tree's text and menus. It scrolls, and is a list on a phone.
- extra/diff_view compares documents. A correction is a few words, and has to read the same in a
  plain email.
- extra/panes would let the list of notices be resized, which nothing in it needs.
- widgets/tabs isn't used for the screens, which are links so that Back and bookmarks work.
