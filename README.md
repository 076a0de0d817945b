# Knitting Pattern Corrections Book

A designer's register of patterns, editions, buyers and corrections. It traces each mistake into
every edition that inherited it, drafts one notice for each buyer with just what they lack, and
prints slips for the copies still on the shelf. It's a web page with no server, written in Stet,
whose pages are experimental.

    stet run --watch    # serves it at http://127.0.0.1:8080, and needs Node 22.15 or later
    stet test           # some tests need Chromium
    stet prove
    stet release        # writes site/dist, which works in any folder of a static host

## Using it

It opens on a made-up book. Try that, and then choose **Start my own book**.

1. Under **Patterns**, list each pattern's sizes and charts. Patterns that name the same chart share
   it. Then add the editions, oldest first, with where each pattern and chart was copied from.
2. Under **Buyers**, record a sale, or import a list from a shop or a spreadsheet.
3. **Record a correction.** Its family tree shows where it has spread. From there you can add a
   corrected edition, say what you found in one, or withdraw the correction.
4. Under **Notices**, mail, copy or download each letter, and mark it as sent. The page sends nothing.
5. Under **Shelf**, print the slips, tuck them in, and press Done.

The last 30 changes can be undone, until the page is closed or another tab saves. The book is kept
in the browser, so download a backup now and then, from the cog. A browser allows about 5 MB, and
3,000 buyers who had each heard of some eight corrections took half of that.

## Where the brief is silent

These were decided here, and the first two are the ones that the owner might decide otherwise.

- **A translation of an edition that's already fixed** is neither fixed nor known to be faulty. It's
  "To check", and that correction stays off its notices and slips until the designer answers. The
  desk keeps asking. The same goes for a translation whose source is marked as right afterward.
- **A buyer with both a faulty and a fixed copy is told,** since they may knit from the faulty one.
- A published edition doesn't change. A fix is a new edition, and so is a PDF that's been replaced.
- A buyer is an email address, in any capitals. Two entries for one person can be joined.
- A slip counts as telling whoever buys that copy. It's made for the copy and not the person, so it
  may repeat what they've heard by notice.
- Once a correction has gone out, its wording and sizes are settled, and it can't be deleted. A
  withdrawal is final. If an edition printed the withdrawn change, a correction that changes it back
  is offered.
- An edition that prints none of the affected sizes is spared, but still passes the mistake on to a
  copy that does print one.
- Letters are in English. They quote each copy in its own language, where that wording is given.

## The rules, and what's proved

These are proved for every book, in site/src/rules.

- **Tracing.** An edition is faulty exactly when it prints an affected size, and either was seen to
  have the mistake or descends from one that was, with none on the way that was seen to be right.
- **Nobody is told of a mistake that's absent from their edition.** A buyer's notice lists a
  correction exactly when it stands, one of their editions is faulty, and they haven't heard it.
- **Each correction is heard once.** A buyer who is owed anything has one notice, which lists no
  correction twice. Marking it as sent records just what it listed, for just that buyer. Selling a
  copy with a slip records just the slip's corrections.
- **Fixing the original never marks a translation as fixed.** Marking an edition as right makes none
  in another language fixed, and adding a corrected edition changes how no earlier one stands.
- **A withdrawal prompts a follow-up,** for exactly those who heard the correction and haven't heard
  that it's withdrawn.
- **A slip** lists exactly the corrections that stand against its edition.

It's also proved that no operation on a buyer forgets what they've heard. Undo, removing a buyer and
replacing the book go around that on purpose.

It's checked on every change, and whenever a book is loaded, that nothing refers to something that
has gone, and that no edition is copied from a later one.

Everything else is only tested. That includes how the forms turn what's typed into patterns, editions
and corrections, the guess at where a chart came from, matching and joining buyers, withdrawing and
reversing, importing, the wording of letters and slips, the figures, saving, and all that's drawn.
Notices and slips are also compared with a plain model, over random histories. The page has been
tried only in Chromium, and printing only as far as its print styles.

## The code

- site/src/rules has the data and the rules, with no vars or views. Start with catalog.stet,
  trace.stet and notices.stet. trace_claims.stet says what a trace promises.
- site/src/state.stet saves the book, and has Undo.
- site/src/screens, forms and parts have the views, each beside its styles and tests.

It uses Stet's look, data tables, dialogs, menus, comboboxes, toasts, tooltips, shortcuts, file
buttons, icons and undo. These parts might have fitted, and were left:

- extra/tree_view draws an outline to select from. The family tree needs all its branches open, and
  a colored thread for each link.
- extra/zoomable would shrink that tree's text and menus. It scrolls, and is a list on a phone.
- extra/diff_view compares documents. A correction is a few words, and has to read the same in a
  plain email.
- extra/panes would let the list of notices be resized, which nothing in it needs.
- widgets/tabs isn't used for the screens, which are links so that Back and bookmarks work.
