# Reviews

## 9 January 2027, at c138e83

Two bugs, and one slip of wording. None is in Reissue itself. Each case starts from a fresh made-up
book, and was seen on the page.

### Bugs, worst first

**1. A letter or a slip gives two different "It should say" lines for one instruction.**

- Input: withdraw No. 1, and leave "Record a correction that changes it back" ticked, as it starts.
  That records No. 5. Then record what the count should really be: Voe Kep, Adult and Large,
  "Crown, round 1", from "(K10, k2tog) to end. 144 sts." to "(K11, k2tog) to end. 150 sts.", which
  replaces No. 1. That's No. 6. Open Ruth Okafor's letter. She has only the second edition, which
  prints No. 1's change: "(K12, k2tog) to end. 156 sts."
- Right answer: she's told one thing to knit, 150 sts, against the words that her copy has. Failing
  that, the designer is warned before it goes out. SPEC.md says that nobody is told of a mistake that's
  absent from their edition, and the owner has already called a letter like this a fault ("A letter
  contradicts itself", in the ticket of 58b0d16).
- What it did: there's no warning, and her letter has both of these, each "In Voe Kep, second edition"
  and for "Crown, round 1". The words that No. 6 quotes aren't in her copy.

      No. 5  It says (K12, k2tog) to end. 156 sts.   It should say (K10, k2tog) to end. 144 sts.
      No. 6  It says (K10, k2tog) to end. 144 sts.   It should say (K11, k2tog) to end. 150 sts.

  The slip for the 20 copies of that edition on the shelf has both too. A reissued edition gets the
  same: reissue No. 3, sell "Gruting Yoke, revised", withdraw No. 3, and replace it with 66 sts. That
  buyer is told both "should say 62" and "should say 66".

**2. A one-edition list can silently lose its first row, and everyone else's name and date.**

- Input: under "Import sales", "One edition", choose Voe Kep, first edition, and paste this.

      Jean Smith,ask for email,2024-03-08
      Ann Ure,ann@example.com,2024-03-09
      Bo Lund,bo@example.com,2024-03-10

- Right answer: sales to Ann Ure and Bo Lund on their dates, and "1 row left out". README.md says that
  rows left out are counted beside the button, and the form says that only a row with no date is dated
  today. That's just what it does if Jean's row is the second.
- What it did: the preview says "2 new sales: ann and bo", with nothing left out, so there's no sign
  that Jean has a faulty copy. Both sales are dated today, and Ann's letter begins "Dear ann,". A shop's
  export with Ann's sale of 2024-03-09 then counts it as new, and she has it twice.
- The name and the date go in the same way for "Ann Ure,ann@example.com,2024-03-09" under the header
  "Buyer,Email,Bought". The preview doesn't show dates.

**3. After a join, a warning lists a correction twice.** This only misreads.

- Input: download the mail merge. Give Elspeth Jamieson the address callum.isbister@example.com, which
  joins the two, and open her letter.
- Right answer: any warning names No. 2 and No. 3 once each.
- What it did: "Marking it now records just No. 2 · No. 3 · No. 2."

### For the owner to decide

These follow the rules as written, and could still hurt.

1. **Should a buyer hear a correction again when another copy of theirs has it in other sizes?** Record
   a correction to Gruting Yoke, L and XL, and press Done for the reprint's slips, which say "Size L".
   Callum Isbister has the yoke with XL, and is owed it. Sell him a reprint with its slip, and it leaves
   his notice, so he never learns that XL is wrong. Likewise, correct Peerie star for the kep's Child and
   the yoke's XL. Priya Nair is told "Size Child of Voe Kep", and hears no more of it if she buys the yoke.
2. **Should a slip be flagged when its correction gains sizes?** Correct Rowan tree for the yoke's L, and
   press Done for the reprint. Give Simmer Dim Hap that chart, and answer "One size". The pile says "Every
   copy has its slip", though those slips don't mention the hap, and whoever buys one counts as told.
3. **Is a printed sale of the reissue, while the old printing is still on the shelf?** After the ticket's
   case 1, import a sale of Westside Collection on 2027-01-05, linked to the title as printed. It's a sale
   of "revised", so its buyer isn't owed No. 5. The only printed copies in the book are six faulty reprints.
4. **Should the edition recorded last win a tie in an import, as it does in Reissue?** One new export often
   mends two mistakes. After case 1, reissue No. 3 too, on the same date. From then on, every row for
   Gruting Yoke needs its edition picked, one at a time, and is otherwise left out.
5. **Should Reissue mention a product that's linked to one edition?** Link "Yoke PDF" to Gruting Yoke, first
   edition, and reissue No. 3. Its later sales are still of the first edition, and are owed No. 3.
6. **Should a translation under its original's title be reissued along with it?** Ticking both is refused,
   since they'd have one name. She has to reissue twice, under different names.
7. **Are addresses with accents needed?** info@müller.de is left out of an export as "No email address", and
   "Record a sale" refuses it too.

### What was tried, with no bug found

- Reissue: twice in turn, then an import or a withdrawal, with a translation, with a five-digit year, with
  Ctrl+Z, and with a double click on Save above another button. Then 300 random clicks and keys.
- Full storage, with and without a second tab. The page says that it hasn't saved, until it has.
- Exports with semicolons, tabs, a title, stray and open quotes, and the years 0000 and 9999. Lists with a
  byte order mark, and with odd addresses.
- Size, on the built page in Chromium, without the test runner: 1,027 editions, 60 corrections and 3,000
  buyers. Reissue opened in 0.4 s and saved 106 titles in 0.8 s. Nothing took longer than the mail merge,
  at 1.2 s.

No other browser was tried, and nothing was printed.

## 9 January 2027, a second review, at 86fcfef

One serious bug and one rare one, numbered on from those above. The code hasn't changed since that
review. Each case starts from a fresh made-up book, and was seen on the built page in Chromium.

### Bugs, worst first

**4. An older pattern that's noted as sharing a chart is "Never had it", even after she says that it's
affected.**

- Input: record a correction to Rowan tree chart, for Gruting Yoke's XL. That's No. 5, and it first
  appeared in Gruting Yoke, first edition, since the form offers no edition of the kep. Add Rowan tree to
  Voe Kep's charts. The desk asks "Which sizes of Voe Kep, if any, have the mistake in No. 5?" Tick Adult,
  and press "These are affected".
- Right answer: the kep's four editions print Adult, so they're "Faulty", and their buyers and slips get
  No. 5. Failing that, they're "To check" and the desk goes on asking. SPEC.md has a mistake traced through
  shared charts, and the owner has already called this a fault for the hap ("A chart's mistake misses a
  pattern noted as sharing it later", in the ticket of 58b0d16). If the chart is added first and the
  correction is then recorded for XL and Adult, all four are "Faulty".
- What it did: No. 5 is headed "Sizes XL of Gruting Yoke; Adult of Voe Kep", but all four editions are
  "Never had it", and the question has gone from the desk. Annika Vogel, Priya Nair, Solveig Haugen, Ruth
  Okafor and Jonas Brandt aren't owed No. 5. It's on no slip for the 24 keps on the shelf, and 20 of them say
  "No slip is needed". Reissue lists no title of the kep. The tree says that the yoke's chart came "From Voe
  Kep, first edition", which she never said.
- If No. 5 is in all sizes, the four are "Never had it" and nothing is asked at all.
- She can get round it by changing "It first appeared in" to the kep, but nothing suggests that.

**5. The mail merge changes an address that begins with - or +.** Such addresses are rare.

- Input: record a sale of Voe Kep, first edition, to -bo-@example.com. Download the mail merge, and mark
  all as sent.
- Right answer: the file has the address that the letter shows. Failing that, she's told to send that one by
  hand.
- What it did: the Email column has `'-bo-@example.com`, with an apostrophe, which is another address. There's
  no warning, and the buyer is recorded as told of No. 1 and No. 2. +44@example.com gets the apostrophe too.

### For the owner to decide

These follow the rules as written, and could still hurt.

8. **Should a second letter wipe out the record of an unmarked first one?** Copy Callum Isbister's letter,
   with No. 2 and No. 3, and send it. Withdraw No. 3, download the mail merge for its follow-ups, and mark all
   as sent. Callum is recorded as told of No. 2 alone, so he never hears that No. 3 is withdrawn. Only his own
   letter has a warning, and not the withdrawal, the desk or the download. README.md says both that marking
   goes by the last letter, and that a correction withdrawn after its letter left "is still recorded".
9. **Should a guessed source be enough for "Fixed"?** Add a pattern, Mitts, with an edition of 1 June 2025.
   Then give it Peerie star. It's "Fixed" for No. 2, as copied from the kep's second edition, though nobody
   has looked, and three other English editions that were out by then are faulty. The pattern's form doesn't
   show that guess, and the desk asks nothing.
10. **Should editing an edition's title warn of what the next import will do?** Import a sale of Voe Kep on
    2025-06-01, which is of the second edition. Change that edition's title to "Voe Kep Hat", and import the
    same file. The row is now a new sale of the first edition, so its buyer is owed No. 1 and No. 2, which
    aren't in their copy. The product's link looks just as it did.
11. **How should she send a letter again when it has bounced?** Copy Callum's letter, mark it, and then mend
    his address. He counts as told, and once Undo has gone, the page can't draft that letter again. She has
    to remove him and record his sales afresh.

### What was tried, with no bug found

- Slips printed to PDF: 20 to a pile in dark mode, and a slip of 11 corrections that runs over three pages.
  The sheet for 9,999 copies opened in under 5 s.
- Addresses with + ' # & = and braces, in the page's links and in "Open in mail". Wording with & # % +,
  HTML and a line break, in "Open in mail".
- A backup with odd characters and unmarked letters: restored, cut short, and the restore undone.
- A second tab emptying the book under twelve open forms and questions. Nothing broke.
- An export with a byte order mark, semicolons and old Mac line ends, and its left-out rows imported again.
- Sizes and charts typed with Enter or with no last comma, Escape six times in a form, slow and fast double
  clicks on "Mark as sent", and the time zones of Los Angeles and Kiritimati.
- An export of 20,000 rows for 8,000 buyers, then the mail merge, marking and Undo. Each took under a second.

No other browser or mail program was tried, and nothing went on paper.

## What became of these

Bugs 1, 3 and 4 are fixed, and questions 3, 4, 8 and 9 changed the rules. The owner has left the rest as
they are, and README.md gives each as a limit.
