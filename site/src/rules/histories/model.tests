// A plain model of the book. It calls none of the rules, so that a slip in them isn't in it too.
import ../buyer { News }
import ../correction { CorrectionId, Finding }
import ../trace { Standing }
import ./steps { Garment, Person, Section }

// The model has no tracing. Each edition just has on its pages what it copied, and each copy on the
// shelf has the slip that's inside it. Editions and mistakes are counted from 0.
pub type Page = wrong | mended | retranslated

pub data Printed {
  title: Text = "Knits",
  sources: Map<Section, Int?>,
  is_german: Bool = false,
  has_large: Bool = true,
  pages: Map<Int, Page> = Map(),
  // The mistakes for which its page is only a guess.
  guesses: List<Int> = [],
  shelf: List<List<Int>> = [],
  printed: List<Said>? = none,
}

pub data Mistake {
  section: Section,
  // The mistake is in just the large size of these garments, or else in every size.
  large_of: List<Garment>,
  awaits_yoke: Bool = false,
  // The editions that were given its chart afterward.
  late: List<Int> = [],
  replaces: Int? = none,
  reverses: Int? = none,
  origin: Int,
  marks: Map<Int, Finding> = Map(),
  is_withdrawn: Bool = false,
  wrong: Text = "96",
  right: Text,
}

// One entry of a letter or a slip, to the owner of some editions.
pub data Said {
  news: News,
  owned: List<Int>,
  named: List<Int>,
  wordings: List<(Text, Text)>,
  large_of: List<Garment>,
  replaced_by: List<Int>,
  // The sizes of each edition that it left to a replacement.
  left_out: List<(Int, Fit)>,
}

pub data Fit { garment: Garment, is_large: Bool }

pub data Sold { person: Person, edition: Int, slip: List<Int> }

pub data Model {
  editions: List<Printed>,
  is_tree_shared: Bool = false,
  mistakes: List<Mistake> = [],
  // Whose each address in the book is, whether it's their current one or a former one.
  owners: Map<Person, Person> = Map(),
  sold: List<Sold> = [],
  sent: List<(Person, News)> = [],
  // The entries of every letter that has left and isn't marked, in the order that they left.
  copied: List<(Person, Said)> = [],
}

pub fn range_of<T>(items: [T]) -> List<Int> { List.filled_by(items.size, number => number) }

pub fn Model.has(self, garment: Garment, section: Section) -> Bool {
  match section {
    :words(own) => own == garment
    :star => true
    :tree => garment == :hat or @is_tree_shared
  }
}

pub fn Model.printings(self, section: Section) -> List<Int> {
  range_of(@editions).filter(number => @editions[number].sources.has(section))
}

fn Printed.has_large_of(self, garment: Garment) -> Bool {
  @has_large and @sources.has(:words(garment))
}

pub fn Model.standing(self, number: Int, edition: Int) -> Standing {
  printed = @editions[edition]
  it = @mistakes[number]
  is_open = it.awaits_yoke and printed.sources.has(:words(:yoke))
  if is_open and printed.guesses.has(number) and printed.pages.get(number) != :wrong {
    return :source_unknown
  }

  page = printed.pages.get(number) else return :clear
  if not it.large_of.is_empty() and not it.large_of.any(garment => printed.has_large_of(garment)) {
    return if is_open and page == :wrong { :sizes_unknown } else { :other_sizes }
  }

  match page {
    :wrong => :faulty
    :mended => :fixed
    :retranslated => :unchecked
  }
}

fn Model.fits(self, number: Int, edition: Int) -> List<Fit> {
  (it, printed) = (@mistakes[number], @editions[edition])
  Garment.all
    .filter(garment => printed.sources.has(:words(garment)) and @has(garment, it.section))
    .flat_map(garment => [Fit { garment, is_large: false }, Fit { garment, is_large: true }])
    .filter(fit => printed.has_large or not fit.is_large)
    .filter(fit => it.large_of.is_empty() or (fit.is_large and it.large_of.has(fit.garment)))
}

fn Model.first(self, number: Int) -> Int {
  it = @mistakes[number]
  @first((it.reverses else it.replaces) else return number)
}

// The mistakes that are about the same instruction as this one, in some of its sizes in an edition.
fn Model.kin(self, number: Int, edition: Int, except: [Fit] = []) -> List<Int> {
  own = @fits(number, edition).filter(fit => not except.has(fit))
  range_of(@mistakes)
    .filter(it => @first(it) == @first(number) and @fits(it, edition).any(fit => own.has(fit)))
}

// How many copyings back the designer last looked for a mistake.
fn Model.age(self, number: Int, edition: Int) -> Int {
  it = @mistakes[number]
  if edition == it.origin or it.marks.has(edition) { return 0 }
  1 + @age(number, @editions[edition].sources[it.section] else return 1)
}

// The standing replacements that take a standing reversal's place in an edition.
fn Model.rivals(self, number: Int, edition: Int) -> List<Int> {
  if @mistakes[number].reverses is none or @mistakes[number].is_withdrawn { return [] }

  @kin(number, edition).filter(it => {
    page = @editions[edition].pages.get(it) else return false
    @mistakes[it].replaces is not none
      and not @mistakes[it].is_withdrawn
      and (page == :wrong or @age(it, edition) < @age(number, edition))
  })
}

pub fn Model.left_out(self, number: Int, edition: Int) -> List<Fit> {
  rivals = @rivals(number, edition)
  @fits(number, edition).filter(fit => rivals.any(it => @fits(it, edition).has(fit)))
}

pub fn Model.needs(self, number: Int, edition: Int) -> Bool {
  @standing(number, edition) == :faulty and @left_out(number, edition) != @fits(number, edition)
}

// What an entry quotes from a copy, or in a follow-up what it says to keep to.
pub fn Model.quoted(
  self,
  number: Int,
  edition: Int,
  is_follow_up: Bool,
  except: [Fit] = [],
) -> Text {
  own = @mistakes[number]
  if own.replaces is none and (is_follow_up or own.reverses is none) { return own.wrong }

  (kin, pages) = (@kin(number, edition, except: except), @editions[edition].pages)
  if is_follow_up {
    back = kin.last_where(
      it => @mistakes[it].reverses is not none
        and not @mistakes[it].is_withdrawn
        and @standing(it, edition) == :faulty
    ) else return own.wrong
    return @mistakes[back].right
  }

  changes = kin.filter(
    it => @mistakes[it].reverses != number and match pages.get(it) {
      some(:wrong) => @mistakes[it].reverses is not none
      some(:mended) =>
        it != number and (@mistakes[it].is_withdrawn or @mistakes[it].reverses is not none)
      else => false
    }
  )

  last = changes.max_by(it => (-@age(it, edition), it)) else return own.wrong
  if pages[last] == :wrong { @mistakes[last].wrong } else { @mistakes[last].right }
}

pub fn Model.errata(self, edition: Int) -> List<Int> {
  range_of(@mistakes).filter(it => not @mistakes[it].is_withdrawn and @needs(it, edition))
}

// The editions of theirs in which a person has to be told that this takes a reversal's place.
pub fn Model.overruled(self, person: Person, number: Int) -> List<Int> {
  owned = @owned(person)
  reversals = range_of(@mistakes).filter(back => {
    (@was_given(person, CorrectionId(back + 1)) or owned.any(it => @needs(back, it)))
      and not @sold.any(
        it => it.person == person
          and it.slip.has(back)
          and it.slip.has(number)
          and @needs(back, it.edition)
      )
  })

  owned.filter(edition => reversals.any(back => {
    found = @standing(number, edition)
    @standing(back, edition) == :faulty
      and @rivals(back, edition).has(number)
      and (found == :faulty or (found == :fixed and not @needs(back, edition)))
  }))
}

pub fn Model.owned(self, person: Person) -> List<Int> {
  range_of(@editions).filter(edition => @find_sale(person, edition) is not none)
}

pub fn Model.find_sale(self, person: Person, edition: Int) -> Int? {
  @sold.find_where(it => it.person == person and it.edition == edition)
}

// A person knows what they've been sent, and what's on the slips in their copies.
pub fn Model.knows(self, person: Person, news: News) -> Bool {
  @sent.has((person, news))
    or (news is :correction(id)
      and (@sent.has((person, :replacement(id)))
        or @sold.any(it => it.person == person and it.slip.has(Int(id) - 1))))
}

fn Model.was_given(self, person: Person, id: CorrectionId) -> Bool {
  @knows(person, :correction(id)) or @sent.has((person, :in_doubt(id)))
}

pub fn Model.owed(self, person: Person) -> List<News> {
  var items = List<News>()
  for number, it in @mistakes {
    id = CorrectionId(number + 1)
    if it.replaces is not none and not @overruled(person, number).is_empty() {
      items.push(:replacement(id))
    } else if not it.is_withdrawn and @owned(person).any(edition => @needs(number, edition)) {
      items.push(:correction(id))
    }

    if it.is_withdrawn and @was_given(person, id) { items.push(:withdrawal(id)) }
  }

  items.filter(news => not @knows(person, news))
}

pub fn Model.say(self, news: News, owned: [Int], named_before: [Int] = []) -> Said {
  number = Int(news.subject()) - 1
  named = owned.filter(it => named_before.has(it) or @standing(number, it) == :faulty)
  large_of = @mistakes[number].large_of.filter(
    garment => named.is_empty() or named.any(it => @editions[it].has_large_of(garment))
  )
  replaced_by = if news is :withdrawal(_) { @replacements(number, owned) } else { [] }
  quoted = named.map(it => @quoted(number, it, news is :withdrawal(_)))
  wordings = Set.of(if named.is_empty() { [@mistakes[number].wrong].list() } else { quoted })
    .map(wrong => (wrong, copy @mistakes[number].right))
    .sorted()
  left_out = named.flat_map(edition => @left_out(number, edition).map(fit => (edition, fit)))
  Said { news, owned, named, wordings, large_of, replaced_by, left_out }
}

pub fn Model.replacements(self, number: Int, owned: [Int]) -> List<Int> {
  is_reversal = @mistakes[number].reverses is not none and @mistakes[number].is_withdrawn
  range_of(@mistakes).filter(it => {
    (@chain_of(it).has(number)
        or (is_reversal and @mistakes[it].replaces is not none and @first(it) == @first(number)))
      and owned.any(edition => @errata(edition).has(it))
  })
}

// A mistake replaces the one that it names, and all that that one replaced.
fn Model.chain_of(self, number: Int) -> List<Int> {
  earlier = @mistakes[number].replaces else return []
  [earlier] + @chain_of(earlier)
}

pub fn Model.reads_the_same(self, said: Said) -> Bool {
  said == Said {
    ..@say(said.news, said.owned, said.named),
    named: said.named,
    left_out: said.left_out,
  }
}

pub fn Model.unchanged(self, said: [Said]) -> List<News> {
  said
    .filter(it => @reads_the_same(it))
    .filter(
      it => it.left_out.all(
        ((edition, fit)) => @left_out(Int(it.news.subject()) - 1, edition).has(fit)
      )
    )
    .map(it => it.news)
}

pub fn Model.has_gone_out(self, number: Int) -> Bool {
  id = CorrectionId(number + 1)
  Person.all.any(it => @was_given(it, id) or @knows(it, :withdrawal(id)))
    or @editions.any(it => it.shelf.any(slip => slip.has(number)))
}

// The desk asks about an edition that's to check, unless its source is too.
pub fn Model.questions(self, number: Int) -> List<Int> {
  if @mistakes[number].is_withdrawn { return [] }

  unchecked = range_of(@editions).filter(edition => @standing(number, edition) == :unchecked)
  section = @mistakes[number].section
  unchecked.filter(edition => not unchecked.has(@editions[edition].sources[section] else -1))
}

pub fn Model.asks_about_yoke(self, number: Int) -> Bool {
  it = @mistakes[number]
  it.awaits_yoke
    and not it.is_withdrawn
    and (not it.large_of.is_empty()
      or range_of(@editions).any(edition => @standing(number, edition) == :source_unknown))
}

// Every edition here comes out on one day, so a title's latest is the one recorded last.
pub fn Model.to_reissue(self, number: Int) -> List<Int> {
  if @mistakes[number].is_withdrawn { return [] }

  titles = @editions.map(it => (copy it.title, it.is_german))
  Set.of(titles)
    .map(title => titles.find_last_where(it => it == title) else panic("it's one of them"))
    .filter(edition => @standing(number, edition) == :faulty)
}
