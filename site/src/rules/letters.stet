// Puts a letter, or an entry of a slip, into sentences. entry.stet has chosen all that they say.
import ./book { Book }
import ./correction { Wording }
import ./describe
import ./entry { Entry, Kind, Version }
import ./notices { Notice }

pub data Letter {
  subject: Text,
  greeting: Text,
  opening: Text,
  entries: List<Entry>,
  closing: Text,
}

pub fn letter(book: Book, notice: Notice) -> Letter {
  claim identical(result.entries, entry.in_notice(book, notice))

  entries = entry.in_notice(book, notice)
  corrections = entries.count(it => it.kind == :correction)

  // A follow-up takes back its correction, and a reminder takes back a reversal.
  taken_back = entries.size - corrections
  Letter {
    subject: subject(book, corrections),
    greeting: "Dear {book.buyers[notice.to].name},",
    opening: opening(corrections, taken_back),
    entries,
    closing: "With apologies, and happy knitting,\n{book.designer}".trim(),
  }
}

fn subject(book: Book, corrections: Int) -> Text {
  what = match corrections {
    0 => "A knitting pattern correction is withdrawn"
    1 => "A correction to your knitting pattern"
    else => "{corrections} corrections to your knitting patterns"
  }

  if book.designer.is_empty() { what } else { "{what} ({book.designer})" }
}

fn opening(corrections: Int, taken_back: Int) -> Text {
  found = if corrections == 1 { "a mistake" } else { "{corrections} mistakes" }
  earlier = if taken_back == 1 { "a correction" } else { "{taken_back} corrections" }
  match (corrections, taken_back) {
    (_, 0) => "I've found {found} in what you bought from me."
    (0, _) => "I have to take back {earlier} that I gave you."
    else => "I've found {found} in what you bought from me, and I have to take back {earlier} that I gave you."
  }
}

pub fn heading(entry: Entry) -> Text {
  "No. {entry.id}{if entry.kind == :follow_up { " is withdrawn" } else { "" }}: {entry.title}"
}

// What a follow-up says in place of "Keep to".
pub fn replacement(entry: Entry) -> Text? {
  if entry.replaced_by.is_empty() { return none }
  "Replaced by {describe.listed(entry.replaced_by.map(id => "No. {id}"))}"
}

// What a replacement says of the reversals that the reader has.
pub fn precedence(entry: Entry) -> Text? {
  if entry.in_place_of.is_empty() { return none }
  "This takes the place of {describe.listed(entry.in_place_of.map(id => "No. {id}"))}, in just the sizes and copies named here."
}

// What some of the copies say of their sizes, if those are fewer than the entry's.
pub fn narrowing(entry: Entry, version: Version) -> Text? {
  sizes = try version.sizes
  if sizes == entry.sizes { none } else { "{sizes} only" }
}

// One line of what to knit, for both the plain letter and the page.
pub type Advice = avoid(label: Str, words: Str) | knit(label: Str, words: Str) | see(Str)

// Once a correction is withdrawn, the copy was right after all, unless another has taken its place.
pub fn advice(kind: Kind, wording: Wording, replaced_by: Str?) -> List<Advice> {
  match kind {
    :correction => [:avoid("It says", wording.wrong), :knit("It should say", wording.right)]
    :follow_up => [
      :avoid("Ignore", wording.right),
      if replaced_by is some(text) { :see(text) } else { :knit("Keep to", wording.wrong) },
    ]
    :reminder => [:knit("Keep to", wording.right)]
  }
}

pub fn Letter.text(self) -> Text {
  var paragraphs: List<Text> = [@greeting, @opening]
  for it in @entries { paragraphs.push(paragraph(it)) }
  paragraphs.push(@closing)
  paragraphs.join("\n\n")
}

fn paragraph(entry: Entry) -> Text {
  var lines: List<Text> = [heading(entry), entry.sizes, entry.reason, precedence(entry) else ""]
  replaced_by = replacement(entry)
  for version in entry.versions {
    if not version.copies.is_empty() { lines.push("In {version.copies.join("; ")}") }
    lines += [narrowing(entry, version) else "", "  {version.wording.place}"]
    for line in advice(entry.kind, version.wording, replaced_by) {
      lines.push(match line {
        :avoid(label, words) | :knit(label, words) => "  {label}: {words}"
        :see(text) => "  {text}"
      })
    }
  }

  lines.filter(line => not line.is_empty()).join("\n")
}
