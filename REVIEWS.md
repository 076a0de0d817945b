# Reviews

## 9 January 2027, at c138e83

Two bugs, and one slip of wording. None is in Reissue itself. Each case starts from a fresh made-up
book, and was seen on the page.

### Bugs, worst first

**1. A letter or a slip gives two different "It should say" lines for one instruction.**

- Input: withdraw No. 1, and leave "Record a correction that changes it back" ticked, as it starts.
  That records No. 5. Then record what the count should really be: Voe Kep, Adult and Large,
  "Crown, round 1", from "(K10, k2tog) to end. 144 sts." to "(K11, k2tog) to end. 150 sts.", which
  replaces No. 1. That's No. 6. Open Ruth Okafor's letter. She has only the second edition, which
  prints No. 1's change: "(K12, k2tog) to end. 156 sts."
- Right answer: she's told one thing to knit, 150 sts, against the words that her copy has. Failing
  that, the designer is warned before it goes out. SPEC.md says that nobody is told of a mistake that's
  absent from their edition, and the owner has already called a letter like this a fault ("A letter
  contradicts itself", in the ticket of 58b0d16).
- What it did: there's no warning, and her letter has both of these, each "In Voe Kep, second edition"
  and for "Crown, round 1". The words that No. 6 quotes aren't in her copy.

      No. 5  It says (K12, k2tog) to end. 156 sts.   It should say (K10, k2tog) to end. 144 sts.
      No. 6  It says (K10, k2tog) to end. 144 sts.   It should say (K11, k2tog) to end. 150 sts.

  The slip for the 20 copies of that edition on the shelf has both too. A reissued edition gets the
  same: reissue No. 3, sell "Gruting Yoke, revised", withdraw No. 3, and replace it with 66 sts. That
  buyer is told both "should say 62" and "should say 66".

**2. A one-edition list can silently lose its first row, and everyone else's name and date.**

- Input: under "Import sales", "One edition", choose Voe Kep, first edition, and paste this.

      Jean Smith,ask for email,2024-03-08
      Ann Ure,ann@example.com,2024-03-09
      Bo Lund,bo@example.com,2024-03-10

- Right answer: sales to Ann Ure and Bo Lund on their dates, and "1 row left out". README.md says that
  rows left out are counted beside the button, and the form says that only a row with no date is dated
  today. That's just what it does if Jean's row is the second.
- What it did: the preview says "2 new sales: ann and bo", with nothing left out, so there's no sign
  that Jean has a faulty copy. Both sales are dated today, and Ann's letter begins "Dear ann,". A shop's
  export with Ann's sale of 2024-03-09 then counts it as new, and she has it twice.
- The name and the date go in the same way for "Ann Ure,ann@example.com,2024-03-09" under the header
  "Buyer,Email,Bought". The preview doesn't show dates.

**3. After a join, a warning lists a correction twice.** This only misreads.

- Input: download the mail merge. Give Elspeth Jamieson the address callum.isbister@example.com, which
  joins the two, and open her letter.
- Right answer: any warning names No. 2 and No. 3 once each.
- What it did: "Marking it now records just No. 2 · No. 3 · No. 2."

### For the owner to decide

These follow the rules as written, and could still hurt.

1. **Should a buyer hear a correction again when another copy of theirs has it in other sizes?** Record
   a correction to Gruting Yoke, L and XL, and press Done for the reprint's slips, which say "Size L".
   Callum Isbister has the yoke with XL, and is owed it. Sell him a reprint with its slip, and it leaves
   his notice, so he never learns that XL is wrong. Likewise, correct Peerie star for the kep's Child and
   the yoke's XL. Priya Nair is told "Size Child of Voe Kep", and hears no more of it if she buys the yoke.
2. **Should a slip be flagged when its correction gains sizes?** Correct Rowan tree for the yoke's L, and
   press Done for the reprint. Give Simmer Dim Hap that chart, and answer "One size". The pile says "Every
   copy has its slip", though those slips don't mention the hap, and whoever buys one counts as told.
3. **Is a printed sale of the reissue, while the old printing is still on the shelf?** After the ticket's
   case 1, import a sale of Westside Collection on 2027-01-05, linked to the title as printed. It's a sale
   of "revised", so its buyer isn't owed No. 5. The only printed copies in the book are six faulty reprints.
4. **Should the edition recorded last win a tie in an import, as it does in Reissue?** One new export often
   mends two mistakes. After case 1, reissue No. 3 too, on the same date. From then on, every row for
   Gruting Yoke needs its edition picked, one at a time, and is otherwise left out.
5. **Should Reissue mention a product that's linked to one edition?** Link "Yoke PDF" to Gruting Yoke, first
   edition, and reissue No. 3. Its later sales are still of the first edition, and are owed No. 3.
6. **Should a translation under its original's title be reissued along with it?** Ticking both is refused,
   since they'd have one name. She has to reissue twice, under different names.
7. **Are addresses with accents needed?** info@müller.de is left out of an export as "No email address", and
   "Record a sale" refuses it too.

### What was tried, with no bug found

- Reissue: twice in turn, then an import or a withdrawal, with a translation, with a five-digit year, with
  Ctrl+Z, and with a double click on Save above another button. Then 300 random clicks and keys.
- Full storage, with and without a second tab. The page says that it hasn't saved, until it has.
- Exports with semicolons, tabs, a title, stray and open quotes, and the years 0000 and 9999. Lists with a
  byte order mark, and with odd addresses.
- Size, on the built page in Chromium, without the test runner: 1,027 editions, 60 corrections and 3,000
  buyers. Reissue opened in 0.4 s and saved 106 titles in 0.8 s. Nothing took longer than the mail merge,
  at 1.2 s.

No other browser was tried, and nothing was printed.
