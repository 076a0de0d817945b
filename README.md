# Knitting Pattern Corrections Book

This is a web page for a knitwear designer who sells patterns singly, in collections and in
translation, and who sometimes finds a mistake in one. She is the page's only user, and "she" below
always means her. She records her editions, her sales and her corrections. The page traces each mistake
into every edition that inherited it, drafts one letter for each buyer with just what they lack, and
prints errata slips for the copies still on her shelf. It has no server, and it sends nothing itself.

## Starting it

The page is written in Stet, whose support for pages is experimental. You need Stet, and Node 22.15 or
later. Run this in the project's folder, and open http://127.0.0.1:8080.

    stet run --watch

To publish it, run `stet release`, which writes site/dist. That works in any folder of a static host.

## An example

The page opens on the made-up book of a designer called Ishbel Leask. Say that she has found a wrong
stitch count in one size of her Gruting Yoke.

1. Press **Record a correction**. Under "The mistake is in", choose Gruting Yoke, and tick the size M.
2. Type `Hem` under "Where", `Cast on 96 sts.` under "It says", and `Cast on 98 sts.` under "It should
   say". The form says "This reaches 3 editions, held by 4 buyers."
3. Press **Save and trace**. The correction becomes No. 5. Its family tree shows that the yoke's first
   edition is "Faulty", and so are both printings of the Westside Collection, which copied it.
4. Open **Notices**, choose Tomoko Sato, and press **Copy**. Tomoko has already heard the yoke's earlier
   corrections, so the letter has only the new one.

       Dear Tomoko Sato,

       I've found a mistake in what you bought from me.

       No. 5: Gruting Yoke
       Size M
       In Gruting Yoke, first edition
         Hem
         It says: Cast on 96 sts.
         It should say: Cast on 98 sts.

       With apologies, and happy knitting,
       Ishbel Leask

5. Ishbel would now send that from her own mail. Press **Mark as sent**, and Tomoko leaves the list.
6. Open **Shelf**. The pile of "Westside Collection, reprint" says "Put a slip in 6 copies." Press its
   **Print slips**, which shows six slips with these words. No. 2 is an earlier mistake in that edition.

       Errata  Westside Collection, reprint

       No. 2: Peerie star chart
       All sizes
       Row 7, stitch 4
       It says        Moorit
       It should say  Shetland white

       No. 5: Gruting Yoke
       Size M
       Hem
       It says        Cast on 96 sts.
       It should say  Cast on 98 sts.

       With apologies, Ishbel Leask

7. Press **Close**, and then that pile's **Done**. It now says "Every copy has its slip."

## What is proved, in short

It is proved, for every book, that a mistake is traced into just the editions that inherited it, and
that fixing an original never marks a translation as fixed. It is also proved that a buyer's notice
lists no correction twice, that it tells them of no mistake that wasn't traced to their copies, and that a
withdrawn correction brings a follow-up to just those who had it. The proofs go by what the book records,
and they end before anything is put into words. The forms, the sentences of letters and slips, reading a
file, saving, Undo and all that's drawn are only tested.
[The full account](#what-is-proved-in-full) follows the rules.

## Words that the book uses

- A **part** is something that a mistake can be in, which is either a pattern's words or a chart.
- An **edition** is a pattern, a collection or a translation as it went out. The book notes which
  earlier edition each of its parts was copied from, and calls that its **source**.
- A **title** is all the editions that have one name in one language, whatever their capitals. Voe Kep's
  first and second editions are one title, and a translation is another, even under the same name. A
  title's **latest** edition is the one published last, or on a tie the one recorded last.
- A correction **stands** until she **withdraws** it, because it was itself wrong. A **follow-up** tells
  a buyer that it's withdrawn.
- A **reversal** is a correction that changes a withdrawn one back, in the editions that printed it.
- A **replacement** is a correction that gives other words in place of a withdrawn one. Say that she
  corrected 144 stitches to 156, and withdrew that. A reversal says 144 again, and a replacement says 150.
- A **notice** is what one buyer still has to be told, and a **letter** puts it into words. A **slip**
  goes inside a printed copy. Each correction or follow-up in a letter or a slip is an **entry**.
- The **desk** is the first screen, which lists what needs doing and the questions that she has to answer.

## Keeping a book of your own

Press **Start my own book**, and then work through these screens.

1. Under **Patterns**, list each pattern's sizes and charts. Then add the editions, oldest first, with
   where each pattern and chart was copied from.
2. Under **Buyers**, record a sale, or import one edition's list or a shop's whole export.
3. Record a correction. From its page you can add a corrected edition, reissue every title that has the
   mistake, say what you found in an edition, or withdraw the correction.
4. Under **Notices**, mail, copy or download each letter, and mark it as sent.
5. Under **Shelf**, print the slips, tuck them in, and press Done.

## The rules

Each subject has its rules first, and then its limits. An "older book" is one that was saved by an earlier
version of the page.

### Saving and Undo

- The book is kept in the browser, so she should download a backup now and then, from the cog. If the
  browser can't save a change, the page says so until it can.
- The last 30 changes can be undone, until the page is closed or another tab saves.
- A form that edits something is refused if another tab has changed that since it opened. For Reissue,
  that means the correction and the editions listed.
- Escape and a reload ask before they take what's typed in a form.

Limits:

- **A browser holds about 5 MB.** A book of 3,000 buyers who had each heard some eight corrections took
  half of that. A mail merge of eight corrections to each of them takes a little over 2 MB more, until
  it's marked.
- **The browser's Back takes what's typed without asking,** and that includes a signature or a shelf's
  count that's still being typed.

### Editions and translations

- A published edition doesn't change. A fix is a new edition, and so is a PDF that's been replaced. No
  two editions may have one name.
- An edition that prints none of the affected sizes is spared, but still passes the mistake on to a copy
  that does print one.
- **A translation of an edition that's already fixed** is neither fixed nor known to be faulty. It's
  "To check", and that correction stays off its notices and slips until she answers. The desk keeps
  asking. The same goes for a translation whose source is marked as right afterward.

Limits:

- **If an edition's language or sizes are edited,** nobody who has heard a correction hears it again, and
  its slips aren't flagged.
- **Changing an edition's title takes it out of its old title,** with no warning. Importing a file again
  then brings its sales again, as sales of another edition, and the preview counts them as new. She can
  retitle all of a title's editions together and link the product afresh, or leave the old rows out.

### Shared charts

- Patterns that name the same chart share it. A collection has one copy of a shared chart, from the source
  that she chooses. Charts can't be renamed, so a new spelling is another chart.
- **When a pattern is given a chart that has a standing correction,** the page can only guess where its
  editions got that chart. So each edition that gains it is "Faulty", or else "To check" until she
  answers the desk's question, and so is any later copy that has that pattern. A mark that she puts on
  an edition settles that one.
- **The desk asks which of the pattern's sizes are affected, or none.** Ticking one in the correction's
  own form answers it too. For a correction in all sizes, it asks whether the pattern is affected, and
  only while one of those editions isn't "Faulty". She can answer after the correction has gone out.
- **If it's affected,** the mistake counts as seen in those editions, so each that prints an affected
  size is "Faulty". It passes down the tree as ever, even to another pattern's edition that's guessed to
  be copied from one of them. If it isn't affected, its editions stand as the tree has them.
- **Taking a chart off a pattern asks first** if that would spare an edition that's "Faulty" or
  "To check" for a standing correction, and names those editions and corrections. It's refused if
  the mistake began there, or the correction names that pattern's sizes.

Limits:

- **Her answer doesn't reach those who have already heard the correction,** and a slip that lists it isn't
  flagged when it gains sizes. Whoever buys that copy counts as told. So after answering, she should
  print the slips again for any pile that has it, and swap them.
- **A chart that was already shared in an older book brings no new question,** and its editions stand as
  they did.

### Changing a correction

- **A correction has gone out** while a buyer in the book has heard it, or a slip on the shelf lists it.
  Its own wording and sizes are then settled, but for the answer about a pattern that shares its chart
  later, and it can't be deleted.
- **A translation's wording is settled** once the correction has reached someone who has that part in
  that language, or a slip in such a copy. A missing one can still be added, and is then settled at
  once. Those who had the original wording aren't told again, and their slips aren't flagged.

Limits:

- **A correction hasn't gone out until its letter or slip is marked,** so it can still be reworded or
  deleted. The book then keeps no record of the words that left. They bring no follow-up, and a slip isn't
  flagged for them once Done is pressed. To take back something that was sent, she should mark it first
  and then withdraw it.

### Withdrawals, reversals and replacements

- **A withdrawal is final, and brings a follow-up** to each buyer who had the correction. None is owed
  when an edition just turns out to be right, since what its buyers were told to knit is still right.
- **If an edition printed the withdrawn change, a reversal is offered.** It waits for every translation
  that's "To check", and for any question about a pattern. A withdrawal by itself doesn't wait.
- A reversal in an older book, or one typed by hand, is known by having just the opposite wording of a
  withdrawn correction to the same part.
- **A correction can replace a withdrawn one of the same part.** While it stands, a follow-up to
  someone with a copy that has its mistake says "Replaced by No. 5" in place of "Keep to". So does the
  follow-up to a withdrawn reversal, and other follow-ups are unchanged. If No. 6 replaces No. 5, which
  replaced No. 3, it replaces No. 3 too. A correction can't be deleted while another replaces it.
- **A standing replacement takes the reversal's place,** in the copies and sizes that it covers. It covers
  a copy that has its mistake, and one that has since been printed with its fix. The reversal stays for
  the rest, and its tree and Reissue still go by the trace. If the replacement is withdrawn, the reversal
  is back, and the follow-up says to keep to that.
- **Anyone who has the reversal is told that the replacement takes its place,** in the replacement's own
  entry, and so is the reader of a letter or a slip that has both. If they've already heard the
  replacement without that, or their copy prints it in all of the reversal's sizes, they get an entry that
  just says which to keep to. A reversal's letter counts once it's marked.
- **For a copy that printed a withdrawn change, "It says" quotes that change,** with or without a
  reversal. If the copy has been changed again since, it quotes the last change. A translation that's
  still to check, with no reversal, is quoted as typed. Each copy is quoted once, even if its sizes differ.

Limits:

- **A correction, its reversal and its replacements are taken to be about one instruction,** whatever their
  "Where" says. So a mistake in another place should replace nothing. Two standing replacements aren't
  compared with each other, and nor are two reversals.
- **A slip isn't flagged if a correction that's already on it, beside a reversal, comes to replace just
  some of that reversal's sizes.** She should print those slips again, and swap them.

### Reissuing

- **"Reissue" lists each title whose latest edition is "Faulty"** for that correction. There's no button
  for a withdrawn correction, or when there's no title to list.
- **Only the titles in the language of the edition where the mistake first appeared start ticked.** The
  form says why, and she can tick the others. Likewise, "Add a corrected edition of it" loses the tick
  that it started with if she changes the language.
- **Each ticked title gets an edition that's like its latest,** and is copied from that in every part.
  They all have the name and the date that she gives. Each is right for this correction, and any other
  mistake that it inherits stays.
- **All of them are added, or none,** and one Undo takes them back. No earlier edition, sale or shelf
  changes, and everyone is owed just what they were.
- It's refused if the name is blank, if nothing is ticked, if a ticked title already has an edition
  called that, or if the date is before a ticked title's latest edition.

Limits:

- **A translation that has its original's name can't be reissued along with it,** since the two editions
  would have one name. She can reissue them in turn, under different names.
- **A shop's product that's linked to one edition stays linked to it,** and Reissue doesn't mention that.
  Its later sales are owed the correction, until she links it to the title or to the new edition.

### Letters and slips

- A buyer's letter has just the corrections that they lack. **One who has both a faulty and a fixed copy
  is told,** since they may knit from the faulty one.
- Letters are in English. They quote each copy in its own language, where that wording is given.
- **A slip counts as telling whoever buys that copy.** It's made for the copy and not the person, so it
  may repeat what they've heard by notice.
- **A sale that's struck out takes its slip with it,** so that slip has told nobody and brings no
  follow-up. The copy doesn't go back on the shelf until she recounts it. In an older book, a slip
  that was recorded apart from its sale stays.
- When a recount is lower, the copies that have gone are taken to be those that were fit to sell.

Limits:

- **A buyer hears a correction once, even if another copy of theirs has it in other sizes.** That includes
  a slip that names fewer sizes than their other copy has. She can write to them by hand, or withdraw the
  correction and record a replacement, which everyone then hears.
- **The mail merge puts an apostrophe before an address that begins with - or +,** with no warning, and
  marking counts that buyer as told. She can take it out of the file, or send that letter with "Open in
  mail".

### Marking what has gone out

- **Marking counts every letter that has been copied, opened in mail or downloaded** for a buyer since
  they were last marked, even after a reload, an Undo or a join. Where two give the same entry, the later
  counts. Done records the slip as it was at the last "Print slips". Anything added or reworded since
  stays owed, and the page says when the letter or slip has changed.
- An entry is reworded if its part, wording, sizes or replacement now read differently for the copies
  that its reader had. That includes a translation or a size that's been added. A new name for a
  pattern doesn't count, and nor does a copy that's bought since. A reversal that has since lost sizes to a
  replacement is recorded as it left, and one that has got them back stays owed.
- If one letter gave a correction as it now reads, and a later one gave it in other words, it stays owed,
  and the buyer's page has it as "in doubt". It has gone out all the same, and they get any follow-up.
- A correction that's withdrawn after its letter left is still recorded, so the follow-up is owed. If
  that buyer has no notice any more, the desk and Notices ask for the letter to be marked.
- If nothing has left the page since a buyer was last marked, "Mark all as sent" skips them and says
  so, and their own "Mark as sent" records the letter shown. So does Done, with the slip shown.
- A letter that has left and isn't marked goes along with its buyer to a new address, after a Redo too.
  One that left for an address which Undo then takes back stays owed, since that may have been mistyped.

Limits:

- **The page knows only of its own buttons,** and not of text that's selected and copied by hand. Done is
  for every copy in the pile, however many slips were printed.
- **A letter that was copied and never sent counts too,** so it may bring a needless follow-up. If that's
  all that a notice has, she can mark it as sent without sending it.
- **A letter that has been marked can't be drafted again,** say if it bounced. She can undo the marking if
  that's still possible, or send it on from her own mail. Failing those, she can remove the buyer and
  record their sales afresh.

### Buyers and their addresses

- **A buyer is known by their email addresses, in any capitals,** and an address, current or former,
  belongs to one buyer at most. Giving a buyer another buyer's current address joins the two.
- **When an address is changed, or two buyers are joined, the address that goes is kept as a former one,**
  along with any that either buyer had. Backups keep them, and an older book has none. Giving a buyer one
  of their own former addresses makes it current, and the one it replaces former. Another buyer's former
  address is refused, saying whose it is.
- **A former address means that buyer** in both imports and in "Record a sale", for new sales, repeats and
  refunds alike. They keep their name, and letters go only to their current address. The sale form says
  whose address it was.
- **The buyer's page lists former addresses, and one can be forgotten,** since a mistyped address may be
  someone else's. That changes no purchase and nothing that they've heard. A row under it is then a
  stranger's.
- **A change of address or a join turns no repeat into a new sale, and has nobody told again.** In a file
  that's not yet recorded, two rows for one sale can change places: if a join makes the first a repeat
  of another edition, which the second doesn't cover, then the second brings that same sale.
- **Removing a buyer names whatever they're still owed, and then forgets them wholly,** with what's owed
  and their former addresses, since they may have asked for that. So importing a file with their sales
  brings them back, as the question before removing says.

Limits:

- **An address that was changed in an older book may come back once,** as another buyer, since it wasn't
  kept. Joining the two and striking out any doubled sale mends it for good.
- **An address with accents, such as info@müller.de, isn't accepted,** in an import or a sale. If they're
  only in its domain, its plain spelling works, as in info@xn--mller-kva.de. Otherwise she needs another.

### Importing sales

She can import one edition's list, in which every row is a PDF of that edition, or a shop's whole export.

- **"Record these sales" has the preview's numbers beside it,** wherever the form is scrolled to. They are
  the new sales, and any rows left out or sales to be struck out. Until there's a preview, there are no
  numbers, and Record is refused.
- A row with no address is left out. One with two addresses is left out and reported, unless a header says
  whose they are, or, in a one-edition list, both are one buyer's.

The rest of these rules are for a shop's whole export.

- **The file has a header,** which is row 1, though a line of one cell above it is passed over. The columns
  are guessed, and each can be changed. Email, product and date are required. Blank rows aren't counted,
  but keep their numbers.
- A known buyer keeps their name. A new one is named by their first new sale, or by their address if that
  has no name.
- **Each product is linked** to a title, to one edition or to "Not a pattern", as a PDF or printed. One
  that has the name of just one title starts linked to it, as a PDF. A row with no product can't be linked.
  A printed sale has no slip, and leaves the shelf alone.
- **The book remembers links,** and asks again for one whose title or edition has gone. A link that has
  gone, or that she took off, isn't guessed again from the product's name. A title's links work again if
  an edition takes its name.
- The order of day and month, the columns and the ticked statuses aren't remembered. Editing the file's
  text clears the editions that she picked, and the ticks for striking out.
- **Dates** are like 2026-03-09, or like 09/03/2026, 9.3.2026 and 09/03/26 once she has said whether
  the day or the month comes first. A year of two digits is from 1969 to 2068. A missing or impossible
  date leaves its row out.
- **A title's row is a sale of the latest edition published by its date.** She picks among the title's
  editions if it's dated before the first, or on the day a later one came out. She also picks for a
  printed row if its edition has no copies on the shelf, and an earlier edition of that title has some.
  Sales already recorded never move.
- **A repeat** has the buyer, date and format of a sale in the book or further up the file, of any
  edition that its product covers. It asks nothing. Of two like rows that need an edition picked, the
  first asks and the second is a repeat, even if the first is then left out.
- **Rows are compared with the book as it is now.** So a paid row is a new sale again if its sale was struck
  out by hand, or its product is now linked to another edition or format. The preview counts it.
- **A status with "refund" or "cancel" in it starts unticked,** and any other starts ticked, even a blank
  one. A sale that an unticked row matches, and no ticked row does, is offered for striking out. Nothing
  is struck out without her tick. If a buyer has two sales just alike, one refund offers both, each with
  its own tick.
- **The preview counts each row once,** under the first that fits: not a pattern; not a sale; left out
  for its link, address or date; repeat; left out with no edition picked; new sale.
- **Recording is one change.** If another tab has changed the preview since her last answer, Record is
  refused once, and asks her to look again. An import with no new sale, striking or link is refused, and
  is no step for Undo.

Limits:

- **A one-edition list takes a first row with no address for its header,** and doesn't count it as left
  out. If it doesn't know a header's words, it names buyers by their addresses and dates their sales today.
  Its preview shows no dates, and a shop's export later counts those sales as new. To be safe, she should
  begin the list with "Name,Email,Date".
- **A printed row goes by today's shelf,** and not by the shelf on the day of the sale. So old stock is
  still taken for the reissue once it has all been counted off, or once the reissue is on the shelf beside
  it. She can import before recounting, or link the product to one edition.

## What is proved, in full

### Proved

These hold for every book. The claims are in site/src/rules, and the next section has the gaps that
several of them share.

#### Which editions have a mistake

- **Tracing.** An edition is "Faulty" exactly when it prints an affected size and has the mistake. It
  has the mistake if she saw it there, or if it was copied, in any number of steps, from an edition where
  she did, with none on the way that she marked as right. The other standings are exact too.
- **Fixing the original never marks a translation as fixed.** An edition is "Fixed" only if she marked it
  as right, or it was copied from one that she did, with no translation and no sighting of the mistake on
  the way. Marking an edition as right changes no other mark, and fixes none in another language.
- **Adding an edition** changes how no earlier one stands. It's marked as right for no correction that
  she didn't tick.
- **Nothing is left "To check" without a question.** While a correction stands, she's asked about each such
  edition, about one that it was copied from, or about one of its patterns. Either answer about a
  translation settles it. An answer about a pattern adds just those sizes, and ends just that question.
- **Giving a pattern a chart spares no edition by a guess.** When that's saved, each of its editions that
  gains the chart is "Faulty" or "To check" for every standing correction to it, unless she had marked
  that edition as right. None of its editions that inherit the mistake is "Other sizes". If she answers
  the desk that it's affected, each one that was waiting on a guess is "Faulty" if it prints an affected
  size, and no mark of hers changes.
- **A guessed source** prints that part, and was recorded earlier. It was also published by then, unless
  it's the oldest that there is, or the edition already copies something else from it.
- **An edit is saved as typed,** and changes no other pattern, and other editions only in their charts. That
  covers a pattern's name, sizes and charts, and an edition's title, label, language, date and sizes. But a
  language, size or chart that's already known keeps its capitals. Which patterns and charts the form puts
  in an edition, and their sources, are only tested.
- **Reissue lists exactly the titles whose latest edition is "Faulty"** for a standing correction, and
  starts with just those ticked that are in the language where the mistake first appeared. It adds an
  edition for every ticked title, or changes nothing. It's refused for a blank name, no tick, a title that
  isn't listed or too early a date. Refusing a name that's taken is only tested, and so is the tick that a
  single corrected edition starts with.
- **A reissued edition is like its title's latest,** is copied from that in every part, and becomes the
  latest. It's "Fixed" for that correction, and stands with every other as its source does. Nothing else
  in the book changes: each earlier edition stands as it did, and each buyer is owed just what they were.

#### Who is told what

- **Nobody is told of a mistake that wasn't traced to their edition.** A buyer's notice lists a correction
  exactly when it stands, one of their editions is "Faulty" in a size where nothing has taken its place,
  and they haven't heard it. It also lists a replacement until they've been told that it takes the place
  of their reversal, in an edition of theirs that's "Faulty" for it, or "Fixed" with no size left to
  the reversal.
- **Nobody is overlooked.** A buyer whose copy may be wrong in an affected size has heard that correction,
  is owed it, or waits on one of her questions, unless a replacement has taken its place there.
- **A reversal gives way to its correction's replacement.** Where the replacement is "Faulty", the
  reversal has none of the same sizes left. Only a reversal loses a size, and only to a standing
  replacement of the same part that reaches that edition. Giving way to one further down a chain, and
  knowing a reversal by its wording, are only tested.
- **Each correction is heard once.** A buyer who is owed anything has one notice, which lists no
  correction twice. Selling a copy with a slip records just the slip's corrections.
- **An entry in a letter or a slip fits its reader.** It names just their copies that need it, and just the
  affected sizes that those print and that are left to it. It gives each copy's place and new words in its
  own language, where she has given that wording. "It says" is as she typed it too, except in a replacement
  or a reversal, where which words are quoted is only tested. A follow-up to someone with no faulty copy
  has all the affected sizes.
- **A slip** lists exactly the corrections that stand against its edition, once each, but for a reversal that
  has no size left there. A copy on the shelf
  needs attention exactly when the corrections on its slip, if any, aren't those. After a recount, as many
  need attention as still could.
- **Marking records just what left the page.** It records those entries of the slip, or of the buyer's
  letters, whose last wording is still what they say, for just that buyer or pile. If nothing has left, it
  records the one that's shown, and "Mark all as sent" records nothing. Noticing that something left, which
  of two letters left later, and whether an entry has been reworded, are only tested.
- **A later letter loses no earlier one.** Noting that a letter has left keeps every entry that's still to be
  marked. If any of a buyer's letters gave a correction as it now reads, marking them counts that buyer as
  having had it, for a follow-up.
- **A withdrawal prompts a follow-up,** for exactly those who had the correction and haven't heard that
  it's withdrawn. The follow-up names exactly the standing corrections that replace it, directly or
  through a chain, or that take its place as a reversal, and whose mistake is in one of the reader's copies.
- **A reversal,** which changes a correction back as she withdraws it, makes faulty exactly the editions
  that were "Fixed". It swaps the wrong and the right wording in every language, and replaces nothing. For a
  correction that stands, it's refused exactly while a translation is "To check" or the desk is asking
  about a pattern.
- **No change takes back what's settled.** A withdrawn correction never stands again. One that has gone
  out stays in the book, with its wording, its sizes and its settled translations. It can gain sizes only
  of a pattern that it was asking about. A buyer who stays at one address keeps the record of every notice,
  and of every slip unless a sale of that edition, format and day is struck out. A new button that broke
  any of this would fail `stet prove`.

#### Buyers and sales

- **No purchase is lost.** A sale adds one purchase, and striking out removes just one. Joining two buyers
  keeps all that either had bought or heard. None of those, nor marking a notice as sent, changes any other
  buyer or purchase. Once the form has accepted it, a sale is refused only if the shelf has no such copy.
- **No address is lost, or comes to have two buyers.** A change of address or a join keeps exactly the former
  addresses that the rules above give. Each address still leads to all that its buyer had bought and heard,
  so a row of an export that repeated a sale in the book still does. Once the form has accepted it, the
  change is refused only for another buyer's former address, or for a buyer who has gone. That an unmarked
  letter goes along with its buyer is only tested.
- **A sale under a former address is that buyer's.** Forgetting an address changes nothing else, and
  removing a buyer drops their former addresses and no one else's.

#### A shop's whole export

None of these is proved of a one-edition list. They start from rows that have been read, and from each
product's link and each status's tick. Reading the file, and guessing those, are only tested.

- **Each row is counted once,** under the first heading that fits, and the counts add up to the rows. The
  counts by edition are only tested.
- **An imported sale** has its row's date, the buyer that its address means, and its link's format. Its
  edition is the linked one, or the one that was current on that date, or failing that the one that she
  picked. Unless she linked or picked it, a printed sale is never of an edition that's off the shelf while
  an earlier one of its title is on it.
- **An import records just what its preview showed,** or nothing if the book would now give another
  preview. Each buyer gains just its new sales, and loses just the sales that she ticked. A known buyer
  keeps their name and the record of what they were sent, and no shelf changes.
- **The sales offered for striking out** are exactly those that an unticked row matches and no ticked row
  does.
- **Importing the same rows again,** with the same links and picks, brings no new sale. That links are
  remembered, and that nothing more is then struck out, are only tested.

### Where the proofs stop

- They go by what the book records. Nothing shows that an edition was really copied from where the
  book says, that a letter was really sent, or that a slip was really put in.
- Apart from a reversal and a replacement, nothing shows that two corrections in one letter or slip agree.
  Nothing shows that the words after "It says" are those in the reader's copy.
- What a buyer has heard, and what a slip lists, go by a correction's number alone. So someone who has
  heard it for one copy may never hear which sizes of another are affected.
- Most rules say what a change does if it's accepted. Unless a rule says just when it's refused, that it's
  accepted is only tested. So are the forms' refusals for another tab's change, apart from an export's.
- Which spellings count as the same title, language or chart is only tested.
- Undo, Redo and replacing the whole book go around what's settled, on purpose. Only Settings may
  replace it. Removing a buyer drops what they bought and heard.
- Patterns and editions are never settled, so editing one can change who is owed what.
- A notice's proof ends at its entries. Turning those into sentences, an email, a CSV file or a
  printed slip is only tested, and so is how the chosen sizes are worded.
- No claim says what a screen draws, or that a button passes on the right buyer, edition or notice.
- A claim says nothing of a call that panics.

### Checked as it runs

On every change but Undo and Redo, and whenever a book is loaded, the whole book is checked. It's proved
that the check refuses a book exactly when:

- something refers to something that has gone, apart from a product's link to a title, which is asked
  for again;
- an address is both current and former;
- an edition has no pattern;
- a correction names or asks about sizes of a pattern that doesn't have its part;
- a correction replaces one that stands, or one of another part; or
- an id is below 1, or too large to have a next.

That no edition is copied from one that was recorded after it is checked whenever the catalog changes
or is loaded.

Each time a pattern is saved, it's checked that no edition is spared from a standing correction but
those that she agreed to. It's proved that the check finds exactly the spared ones, and that the page
passes on no agreement without a yes. Each time a buyer is removed, it's checked that they're owed
nothing but what she was warned of, and it's proved that just such removals go ahead. The wording of
both questions is only tested.

### Only tested

Everything else is only tested. That includes how the forms turn what's typed into patterns, editions
and corrections, which of the possible sources is guessed, matching an address, a language or a chart,
reading an imported list or file, the other figures, saving, Undo, two tabs at once, and all that's
drawn.

Random histories are also compared with a plain model after each step, for standings, questions,
notices, the copies and replacements that a letter names, and slips. They have two patterns that share
one chart from the start and another later, collections, translations, reissues, marks made afterward,
moved origins, rewordings, withdrawals, reversals and replacements, letters and slips that are marked
some time after they left, and buyers who are joined, removed or have a sale struck out. Other histories
of withdrawing, replacing and reissuing are read as a knitter would read the letters and slips, for one
count for each copy and size, against words that the copy prints. Random exports
are compared with a model of their own, and each is imported twice. Random sales, moves, joins and
forgotten addresses are compared with a model that goes by people, through both imports and single
sales. Two books that an earlier version saved are opened, and their letters and slips are marked.

The page has been tried only in Chromium, and printing only as far as a PDF. No letter has been opened
in a mail program.

## The code

    stet test     # some tests need Chromium
    stet prove

site/src/rules has the data and the rules, with no vars or views. Start with catalog.stet, trace.stet
and notices.stet. A file whose name ends in `_claims` has the terms and the lemmas for its namesake's claims.

| Subject | Files in site/src/rules |
|-|-|
| The book | book.stet holds it all, and backup.stet reads a saved one. links.stet checks that it's whole, and settled.stet says what no change may take back. |
| Patterns and editions | catalog.stet has them, and publishing.stet changes them. title.stet groups editions and finds the latest, and reissuing.stet adds corrected ones. spelling.stet matches typed names. |
| Tracing | trace.stet says how each edition stands. pattern_questions.stet raises, lists and answers the question about a pattern that shares a chart later. |
| Corrections | correcting.stet records and amends them, and withdrawing.stet withdraws them and builds reversals. replacing.stet works out which of them a copy goes by, and copy_wording.stet which words it prints. |
| Letters and slips | notices.stet and slips.stet choose the corrections, entry.stet chooses the copies and sizes that each names, and letters.stet writes the sentences. outbox.stet keeps track of what has left the page. |
| Sales | sales.stet records them, and sales_list.stet reads one edition's list. A shop's export is read by shop_file.stet, linked by product.stet, sorted out by shop_rows.stet and refunds.stet, and recorded by shop_import.stet. |

- site/src/state.stet saves the book, and has Undo.
- site/src/screens, forms and parts have the views, each beside its styles and tests. forms/form_dialog.stet
  saves each form, shows its refusal and closes it.
- The tests share their helpers in site/src/designer.tests and rules/fixtures.tests. rules/histories has the
  steps, the model and the driver for the random histories in rules/book.tests. site/src/saved_books has
  books that an earlier version saved.

It uses Stet's look, data tables, dialogs, tabs, menus, comboboxes, toasts, tooltips, shortcuts, file
buttons, icons and undo. These parts might have fitted, and were left:

- extra/tree_view draws an outline to select from. The family tree needs all its branches open, and
  a colored thread for each link.
- extra/zoomable would shrink that tree's text and menus. It scrolls, and is a list on a phone.
- extra/diff_view compares documents. A correction is a few words, and has to read the same in a
  plain email.
- extra/panes would let the list of notices be resized, which nothing in it needs.
- widgets/combobox isn't used for a product's link, since a plain select groups the few choices.
- extra/typed_date isn't in this copy of Stet, so shop_date.stet reads the dates.
- widgets/tabs isn't used for the screens, which are links so that Back and bookmarks work.
