// Plays out a designer's working life at random, beside a plain model of it.
import json
import ./backup
import ./buyer { News }
import ./catalog { Part, Pattern, PatternId, PatternSize }
import ./correcting
import ./correction { Finding, Withdrawal, Wording }
import ./correction_draft { CorrectionDraft }
import ./edition_draft { EditionDraft }
import ./example
import ./fixtures { address, day, hat_book }
import ./letters
import ./links { revise }
import ./notices
import ./outbox
import ./pattern_questions { Answer }
import ./publishing
import ./reissuing { Reissue }
import ./sales { Sale }
import ./slips
import ./tally
import ./trace { Standing }
import ./withdrawing

// A pick chooses among whatever there is so far.
type Pick = Int where 0 <= it <= 7
type Person = ann | bo | cy

// There are two patterns, each in a small and a large size, and they share the star chart.
// The tree chart is the hat's, until it's noted as being in the yoke too.
type Garment = hat | yoke
type Section = words(Garment) | star | tree
type Contents = single(Garment, source: Pick) | collection(hat_source: Pick, yoke_source: Pick)

type Step =
  | publish(Contents, is_german: Bool, has_large: Bool, fix: Pick?)
  | find(Section, origin: Pick, large_of: Garment?, replaces: Pick?)
  | mark(mistake: Pick, edition: Pick, Finding?)
  | move_origin(mistake: Pick, origin: Pick)
  | withdraw(Pick, changes_back: Bool)
  | save_unchanged(Garment, edition: Pick)
  | sell(Person, Pick, from_shelf: Bool)
  | strike_out(Person, Pick)
  | join(was: Person, now: Person)
  | remove_buyer(Person)
  | restock(Pick)
  | tuck_slips(Pick)
  | send(Person)
  | reword(Pick)
  | copy_letter(Person)
  | print_slips(Pick)
  | mark_all
  | share_tree
  | answer(Pick, has_large: Bool)
  | reissue(Pick, leaves_english: Bool, leaves_german: Bool)

// The model has no tracing. Each edition just has on its pages what it copied, and each copy on the
// shelf has the slip that's inside it. Editions and mistakes are counted from 0.
type Page = wrong | mended | retranslated

data Printed {
  title: Text = "Knits",
  sources: Map<Section, Int?>,
  is_german: Bool = false,
  has_large: Bool = true,
  pages: Map<Int, Page> = Map(),
  // The mistakes for which its page is only a guess.
  guesses: List<Int> = [],
  shelf: List<List<Int>> = [],
  printed: List<Said>? = none,
}

data Mistake {
  section: Section,
  // The mistake is in just the large size of these garments, or else in every size.
  large_of: List<Garment>,
  awaits_yoke: Bool = false,
  // The editions that were given its chart afterward.
  late: List<Int> = [],
  replaces: Int? = none,
  reverses: Int? = none,
  origin: Int,
  marks: Map<Int, Finding> = Map(),
  is_withdrawn: Bool = false,
  wrong: Text = "96",
  right: Text,
}

// One entry of a letter or a slip, to the owner of some editions.
data Said {
  news: News,
  owned: List<Int>,
  named: List<Int>,
  wordings: List<(Text, Text)>,
  large_of: List<Garment>,
  replaced_by: List<Int>,
  // The sizes of each edition that it left to a replacement.
  left_out: List<(Int, Fit)>,
}

data Fit { garment: Garment, is_large: Bool }

data Sold { person: Person, edition: Int, slip: List<Int> }

data Model {
  editions: List<Printed>,
  is_tree_shared: Bool = false,
  mistakes: List<Mistake> = [],
  // Whose each address in the book is, whether it's their current one or a former one.
  owners: Map<Person, Person> = Map(),
  sold: List<Sold> = [],
  sent: List<(Person, News)> = [],
  // The entries of every letter that has left and isn't marked, in the order that they left.
  copied: List<(Person, Said)> = [],
}

fn range_of<T>(items: [T]) -> List<Int> { List.filled_by(items.size, number => number) }

fn choose(choices: [Int], pick: Pick) -> Int { choices[pick % choices.size] }

fn Model.has(self, garment: Garment, section: Section) -> Bool {
  match section {
    :words(own) => own == garment
    :star => true
    :tree => garment == :hat or @is_tree_shared
  }
}

fn Model.printings(self, section: Section) -> List<Int> {
  range_of(@editions).filter(number => @editions[number].sources.has(section))
}

// Prints every edition again, oldest first, with what's now known.
fn Model.reprint(edit self) {
  for edition in range_of(@editions) {
    var pages = Map<Int, Page>(), guesses = List<Int>()
    for number, it in @mistakes {
      source = @editions[edition].sources.get(it.section) else continue
      if source is some(from) and @editions[from].pages.get(number) is some(page) {
        is_translated = @editions[from].is_german != @editions[edition].is_german
        pages[number] = if page == :mended and is_translated { :retranslated } else { page }
      }

      if it.marks.get(edition) == :is_right and pages.has(number) { pages[number] = :mended }
      if it.marks.get(edition) == :has_mistake or it.origin == edition { pages[number] = :wrong }

      is_guess =
        it.late.has(edition) or (source is some(from) and @editions[from].guesses.has(number))
      if is_guess and not it.marks.has(edition) and it.origin != edition { guesses.push(number) }
    }

    (@editions[edition].pages, @editions[edition].guesses) = (pages, guesses)
  }
}

fn Printed.has_large_of(self, garment: Garment) -> Bool {
  @has_large and @sources.has(:words(garment))
}

fn Model.standing(self, number: Int, edition: Int) -> Standing {
  printed = @editions[edition]
  it = @mistakes[number]
  is_open = it.awaits_yoke and printed.sources.has(:words(:yoke))
  if is_open and printed.guesses.has(number) and printed.pages.get(number) != :wrong {
    return :source_unknown
  }

  page = printed.pages.get(number) else return :clear
  if not it.large_of.is_empty() and not it.large_of.any(garment => printed.has_large_of(garment)) {
    return if is_open and page == :wrong { :sizes_unknown } else { :other_sizes }
  }

  match page {
    :wrong => :faulty
    :mended => :fixed
    :retranslated => :unchecked
  }
}

fn Model.fits(self, number: Int, edition: Int) -> List<Fit> {
  (it, printed) = (@mistakes[number], @editions[edition])
  Garment.all
    .filter(garment => printed.sources.has(:words(garment)) and @has(garment, it.section))
    .flat_map(garment => [Fit { garment, is_large: false }, Fit { garment, is_large: true }])
    .filter(fit => printed.has_large or not fit.is_large)
    .filter(fit => it.large_of.is_empty() or (fit.is_large and it.large_of.has(fit.garment)))
}

fn Model.first(self, number: Int) -> Int {
  it = @mistakes[number]
  @first((it.reverses else it.replaces) else return number)
}

// The mistakes that are about the same instruction as this one, in some of its sizes in an edition.
fn Model.kin(self, number: Int, edition: Int, except: [Fit] = []) -> List<Int> {
  own = @fits(number, edition).filter(fit => not except.has(fit))
  range_of(@mistakes)
    .filter(it => @first(it) == @first(number) and @fits(it, edition).any(fit => own.has(fit)))
}

// How many copyings back the designer last looked for a mistake.
fn Model.age(self, number: Int, edition: Int) -> Int {
  it = @mistakes[number]
  if edition == it.origin or it.marks.has(edition) { return 0 }
  1 + @age(number, @editions[edition].sources[it.section] else return 1)
}

// The standing replacements that take a standing reversal's place in an edition.
fn Model.rivals(self, number: Int, edition: Int) -> List<Int> {
  if @mistakes[number].reverses is none or @mistakes[number].is_withdrawn { return [] }

  @kin(number, edition).filter(it => {
    page = @editions[edition].pages.get(it) else return false
    @mistakes[it].replaces is not none
      and not @mistakes[it].is_withdrawn
      and (page == :wrong or @age(it, edition) < @age(number, edition))
  })
}

fn Model.left_out(self, number: Int, edition: Int) -> List<Fit> {
  rivals = @rivals(number, edition)
  @fits(number, edition).filter(fit => rivals.any(it => @fits(it, edition).has(fit)))
}

fn Model.needs(self, number: Int, edition: Int) -> Bool {
  @standing(number, edition) == :faulty and @left_out(number, edition) != @fits(number, edition)
}

// What an entry quotes from a copy, or in a follow-up what it says to keep to.
fn Model.quoted(self, number: Int, edition: Int, is_follow_up: Bool, except: [Fit] = []) -> Text {
  own = @mistakes[number]
  if own.replaces is none and (is_follow_up or own.reverses is none) { return own.wrong }

  (kin, pages) = (@kin(number, edition, except: except), @editions[edition].pages)
  if is_follow_up {
    back = kin.last_where(
      it => @mistakes[it].reverses is not none
        and not @mistakes[it].is_withdrawn
        and @standing(it, edition) == :faulty
    ) else return own.wrong
    return @mistakes[back].right
  }

  changes = kin.filter(
    it => @mistakes[it].reverses != number and match pages.get(it) {
      some(:wrong) => @mistakes[it].reverses is not none
      some(:mended) =>
        it != number and (@mistakes[it].is_withdrawn or @mistakes[it].reverses is not none)
      else => false
    }
  )

  last = changes.max_by(it => (-@age(it, edition), it)) else return own.wrong
  if pages[last] == :wrong { @mistakes[last].wrong } else { @mistakes[last].right }
}

fn Model.errata(self, edition: Int) -> List<Int> {
  range_of(@mistakes).filter(it => not @mistakes[it].is_withdrawn and @needs(it, edition))
}

// The editions of theirs in which a person has to be told that this takes a reversal's place.
fn Model.overruled(self, person: Person, number: Int) -> List<Int> {
  owned = @owned(person)
  reversals = range_of(@mistakes).filter(back => {
    (@was_given(person, CorrectionId(back + 1)) or owned.any(it => @needs(back, it)))
      and not @sold.any(
        it => it.person == person
          and it.slip.has(back)
          and it.slip.has(number)
          and @needs(back, it.edition)
      )
  })

  owned.filter(edition => reversals.any(back => {
    found = @standing(number, edition)
    @standing(back, edition) == :faulty
      and @rivals(back, edition).has(number)
      and (found == :faulty or (found == :fixed and not @needs(back, edition)))
  }))
}

fn Model.owned(self, person: Person) -> List<Int> {
  range_of(@editions).filter(edition => @find_sale(person, edition) is not none)
}

fn Model.find_sale(self, person: Person, edition: Int) -> Int? {
  @sold.find_where(it => it.person == person and it.edition == edition)
}

// A person knows what they've been sent, and what's on the slips in their copies.
fn Model.knows(self, person: Person, news: News) -> Bool {
  @sent.has((person, news))
    or (news is :correction(id)
      and (@sent.has((person, :replacement(id)))
        or @sold.any(it => it.person == person and it.slip.has(Int(id) - 1))))
}

fn Model.was_given(self, person: Person, id: CorrectionId) -> Bool {
  @knows(person, :correction(id)) or @sent.has((person, :in_doubt(id)))
}

fn Model.owed(self, person: Person) -> List<News> {
  var items = List<News>()
  for number, it in @mistakes {
    id = CorrectionId(number + 1)
    if it.replaces is not none and not @overruled(person, number).is_empty() {
      items.push(:replacement(id))
    } else if not it.is_withdrawn and @owned(person).any(edition => @needs(number, edition)) {
      items.push(:correction(id))
    }

    if it.is_withdrawn and @was_given(person, id) { items.push(:withdrawal(id)) }
  }

  items.filter(news => not @knows(person, news))
}

fn Model.say(self, news: News, owned: [Int], named_before: [Int] = []) -> Said {
  number = Int(news.subject()) - 1
  named = owned.filter(it => named_before.has(it) or @standing(number, it) == :faulty)
  large_of = @mistakes[number].large_of.filter(
    garment => named.is_empty() or named.any(it => @editions[it].has_large_of(garment))
  )
  replaced_by = if news is :withdrawal(_) { @replacements(number, owned) } else { [] }
  quoted = named.map(it => @quoted(number, it, news is :withdrawal(_)))
  wordings = Set.of(if named.is_empty() { [@mistakes[number].wrong].list() } else { quoted })
    .map(wrong => (wrong, copy @mistakes[number].right))
    .sorted()
  left_out = named.flat_map(edition => @left_out(number, edition).map(fit => (edition, fit)))
  Said { news, owned, named, wordings, large_of, replaced_by, left_out }
}

fn Model.replacements(self, number: Int, owned: [Int]) -> List<Int> {
  is_reversal = @mistakes[number].reverses is not none and @mistakes[number].is_withdrawn
  range_of(@mistakes).filter(it => {
    (@chain_of(it).has(number)
        or (is_reversal and @mistakes[it].replaces is not none and @first(it) == @first(number)))
      and owned.any(edition => @errata(edition).has(it))
  })
}

// A mistake replaces the one that it names, and all that that one replaced.
fn Model.chain_of(self, number: Int) -> List<Int> {
  earlier = @mistakes[number].replaces else return []
  [earlier] + @chain_of(earlier)
}

fn Model.reads_the_same(self, said: Said) -> Bool {
  said == Said {
    ..@say(said.news, said.owned, said.named),
    named: said.named,
    left_out: said.left_out,
  }
}

fn Model.unchanged(self, said: [Said]) -> List<News> {
  said
    .filter(it => @reads_the_same(it))
    .filter(
      it => it.left_out.all(
        ((edition, fit)) => @left_out(Int(it.news.subject()) - 1, edition).has(fit)
      )
    )
    .map(it => it.news)
}

fn Model.mark(edit self, person: Person, shown: [News]) {
  said = @copied.filter(it => it.0 == person).map(it => it.1)
  @copied.retain(it => it.0 != person)
  last_words = Map.of(said, it => (it.news, copy it)).values()
  @sent += (if said.is_empty() { shown.list() } else { @unchanged(last_words) }).map(
    news => (person, news)
  )
  for it in said {
    if it.news is :correction(id) | :replacement(id) and @reads_the_same(it) {
      @sent.push((person, :in_doubt(id)))
    }
  }
}

fn Model.has_gone_out(self, number: Int) -> Bool {
  id = CorrectionId(number + 1)
  Person.all.any(it => @was_given(it, id) or @knows(it, :withdrawal(id)))
    or @editions.any(it => it.shelf.any(slip => slip.has(number)))
}

// The desk asks about an edition that's to check, unless its source is too.
fn Model.questions(self, number: Int) -> List<Int> {
  if @mistakes[number].is_withdrawn { return [] }

  unchecked = range_of(@editions).filter(edition => @standing(number, edition) == :unchecked)
  section = @mistakes[number].section
  unchecked.filter(edition => not unchecked.has(@editions[edition].sources[section] else -1))
}

fn Model.asks_about_yoke(self, number: Int) -> Bool {
  it = @mistakes[number]
  it.awaits_yoke
    and not it.is_withdrawn
    and (not it.large_of.is_empty()
      or range_of(@editions).any(edition => @standing(number, edition) == :source_unknown))
}

// What was seen of the change is seen of its reversal, the other way round.
fn Model.change_back(edit self, number: Int) {
  it = copy @mistakes[number]
  editions = range_of(@editions)
  if not editions.any(edition => @standing(number, edition) == :fixed) { return }

  seen = editions.filter(edition => edition == it.origin or it.marks.has(edition))
  changed = seen.filter(edition => @editions[edition].pages.get(number) == :mended)
  var marks = Map.of(changed[1..], edition => (edition, Finding.has_mistake))
  for edition in seen {
    if @editions[edition].pages.get(number) == :wrong { marks[edition] = :is_right }
  }

  @mistakes.push(Mistake {
    ..it,
    awaits_yoke: false,
    late: [],
    origin: changed[0],
    marks,
    is_withdrawn: false,
    replaces: none,
    reverses: number,
    wrong: it.right,
    right: it.wrong,
  })
}

// Every edition here comes out on one day, so a title's latest is the one recorded last.
fn Model.to_reissue(self, number: Int) -> List<Int> {
  if @mistakes[number].is_withdrawn { return [] }

  titles = @editions.map(it => (copy it.title, it.is_german))
  Set.of(titles)
    .map(title => titles.find_last_where(it => it == title) else panic("it's one of them"))
    .filter(edition => @standing(number, edition) == :faulty)
}

fn Model.reissue(edit self, number: Int, ticked: [Int]) {
  // A title in both languages would have two editions of one name.
  if Set.of(ticked.map(it => @editions[it].title)).size < ticked.size { return }

  for source in ticked {
    Printed { title, sources, is_german, has_large, .. } = copy @editions[source]
    @mistakes[number].marks[@editions.size] = :is_right
    @editions.push(Printed {
      title,
      sources: Map.of(sources.keys(), section => (section, some(source))),
      is_german,
      has_large,
    })
  }
}

fn Model.sources_of(self, contents: Contents) -> List<(Garment, Int)> {
  picks: List<(Garment, Pick)> = match contents {
    :single(garment, source) => [(garment, source)]
    :collection(hat_source, yoke_source) => [(:hat, hat_source), (:yoke, yoke_source)]
  }

  picks.map(((garment, pick)) => (garment, choose(@printings(:words(garment)), pick)))
}

fn Model.take_step(edit self, step: Step) {
  count = @editions.size
  match step {
    :publish(contents, is_german, has_large, fix) => {
      copied = @sources_of(contents)
      var sources = Map.of(copied, ((garment, from)) => (Section.words(garment), some(from)))

      // The chart comes along with a pattern, and in a collection with the older one.
      sources[:star] = copied.map(((_, from)) => from).min()
      with_tree = copied.filter(((garment, _)) => garment == :hat or @is_tree_shared)
      if with_tree.map(((_, from)) => from).min() is some(from) { sources[:tree] = from }
      @editions.push(Printed { sources, is_german, has_large })
      @reprint()

      // The form has a box only for a mistake that this edition would have, or might.
      if fix is some(pick) {
        number = pick % @mistakes.size
        if not @mistakes[number].is_withdrawn
            and @standing(number, count) is :faulty | :unchecked | :sizes_unknown
              | :source_unknown {
          @mistakes[number].marks[count] = :is_right
        }
      }
    }
    :find(section, origin, large_of, replaces) => {
      withdrawn = range_of(@mistakes)
        .filter(it => @mistakes[it].is_withdrawn and @mistakes[it].section == section)
      @mistakes.push(Mistake {
        replaces: if replaces is some(pick) {
          withdrawn.get(pick % max(withdrawn.size, 1))
        } else {
          none
        },
        section,
        large_of: Garment.all.filter(it => it == large_of and @has(it, section)),
        origin: choose(@printings(section), origin),
        right: "No. {@mistakes.size + 1}: 98",
      })
    }
    :mark(mistake, pick, finding) => {
      number = mistake % @mistakes.size
      edition = choose(@printings(@mistakes[number].section), pick)
      match finding {
        some(seen) => @mistakes[number].marks[edition] = seen
        none => @mistakes[number].marks.swap_remove(edition)
      }
    }
    :move_origin(mistake, pick) => {
      number = mistake % @mistakes.size
      origin = choose(@printings(@mistakes[number].section), pick)
      @mistakes[number].origin = origin
      @mistakes[number].marks.swap_remove(origin)
    }
    :withdraw(pick, changes_back) => {
      number = pick % @mistakes.size
      if changes_back and (@asks_about_yoke(number) or not @questions(number).is_empty()) { return }

      if changes_back and not @mistakes[number].is_withdrawn { @change_back(number) }
      @mistakes[number].is_withdrawn = true
    }
    :save_unchanged(_, _) => {}
    :sell(given, pick, from_shelf) => {
      person = copy @owners.get_or_insert(given, given)
      edit shelf = @editions[pick % count].shelf
      slip: List<Int> = if from_shelf and not shelf.is_empty() { shelf.remove(0) } else { [] }
      @sold.push(Sold { person, edition: pick % count, slip })
    }
    :strike_out(person, pick) => {
      owned = @owned(person)
      if not owned.is_empty() and @find_sale(person, choose(owned, pick)) is some(at) {
        @sold.remove(at)
      }
    }
    :join(was, now) => {
      if @owners.get(was) != was or not [was, now].has(@owners.get(now) else now) { return }
      for person in Person.all {
        if person == now or @owners.get(person) == was { @owners[person] = now }
      }

      moved = @sold.filter(it => it.person == was).map(it => Sold { ..it, person: now })
      @sold = @sold.filter(it => it.person != was) + moved
      @sent = @sent.map(((person, news)) => (if person == was { now } else { person }, news))
      @copied = @copied.map(((person, said)) => (if person == was { now } else { person }, said))
    }
    :remove_buyer(removed) => {
      @owners.retain((_, owner) => owner != removed)
      @copied.retain(it => it.0 != removed)
      @sold.retain(it => it.person != removed)
      @sent.retain(((person, _)) => person != removed)
    }
    :restock(pick) => @editions[pick % count].shelf.push([])
    :tuck_slips(pick) => {
      slip = match @editions[pick % count].printed.take() {
        some(said) => @unchanged(said).map(news => Int(news.subject()) - 1)
        none => @errata(pick % count)
      }

      for edit inside in @editions[pick % count].shelf { inside = slip }
    }
    :send(person) => if not @owed(person).is_empty() { @mark(person, @owed(person)) }
    :reword(pick) => {
      number = pick % @mistakes.size
      if @has_gone_out(number) { return }
      @mistakes[number].right += "0"

      // As with any edit, a mark on the edition where it began goes.
      @mistakes[number].marks.swap_remove(copy @mistakes[number].origin)
    }
    :copy_letter(person) =>
      @copied += @owed(person).map(news => (person, @say(news, @owned(person))))
    :print_slips(pick) => {
      said = @errata(pick % count)
        .map(number => @say(:correction(CorrectionId(number + 1)), [pick % count]))
      @editions[pick % count].printed = said
    }
    :mark_all => for person in Person.all { @mark(person, []) }
    :share_tree => if not @is_tree_shared {
      @is_tree_shared = true
      late = range_of(@editions).filter(it => not @editions[it].sources.has(:tree))
      for edit it in @mistakes {
        if it.section == :tree { (it.awaits_yoke, it.late) = (true, late) }
      }

      // The first yoke takes it from where it took the star, and the rest along with the yoke.
      for edit it in @editions {
        if not it.sources.has(:tree) { it.sources[:tree] = it.sources[:words(:yoke)] else 2 }
      }
    }
    :answer(pick, has_large) => {
      number = pick % @mistakes.size
      guessed = @printings(:words(:yoke)).filter(edition => @editions[edition].guesses.has(number))
      firsts = guessed.filter(edition => not guessed.has(@editions[edition].sources[:tree] else -1))
      edit it = @mistakes[number]
      if it.awaits_yoke and has_large {
        if not it.large_of.is_empty() { it.large_of.push(:yoke) }
        for edition in firsts { it.marks[edition] = :has_mistake }
      }

      it.awaits_yoke = false
    }
    :reissue(pick, leaves_english, leaves_german) => {
      number = pick % @mistakes.size
      ticked = @to_reissue(number)
        .filter(it => not if @editions[it].is_german { leaves_german } else { leaves_english })
      @reissue(number, ticked)
    }
  }

  @reprint()
}

fn pattern_of(garment: Garment) -> PatternId { PatternId(Int(garment) + 1) }

fn picked(book: Book, pick: Pick) -> EditionId {
  ids = book.catalog.editions.keys()
  ids[pick % ids.size]
}

fn picked_printing(book: Book, part: Part, pick: Pick) -> EditionId {
  ids = book.catalog.printings(part)
  ids[pick % ids.size]
}

fn picked_correction(book: Book, pick: Pick) -> CorrectionId {
  CorrectionId(pick % book.corrections.size + 1)
}

fn add_pattern(edit draft: EditionDraft, book: Book, garment: Garment, source: Pick) {
  part = Part.words(pattern_of(garment))
  draft.toggle_pattern(book.catalog, pattern_of(garment))
  draft.choose_source(book.catalog, part, picked_printing(book, part, source))
}

// Editions and corrections go in through the drafts that their forms use, which aren't proved.
fn take_step(edit book: Book, step: Step) {
  match step {
    :publish(contents, is_german, has_large, fix) => {
      var draft = EditionDraft {
        title: "Knits",
        label: "{book.catalog.next_edition_id()}",
        language: if is_german { "german" } else { "English" },
        published: day,
      }

      match contents {
        :single(garment, source) => add_pattern(edit draft, book, garment, source)
        :collection(hat_source, yoke_source) => {
          add_pattern(edit draft, book, :hat, hat_source)
          add_pattern(edit draft, book, :yoke, yoke_source)
        }
      }

      draft.sizes.retain(size => has_large or size.name != "L")
      if fix is some(pick) { draft.fixes.push(picked_correction(book, pick)) }
      draft.save(edit book)
    }
    :find(section, origin, large_of, replaces) => {
      part: Part = match section {
        :words(garment) => :words(pattern_of(garment))
        :star => :chart("Star")
        :tree => :chart("Tree")
      }

      right = "No. {correcting.next_id(book)}: 98"
      var draft = CorrectionDraft { wording: Wording { place: "Row 1", wrong: "96", right } }
      draft.choose_part(book.catalog, part)
      draft.origin = picked_printing(book, part, origin)
      if large_of is some(garment) {
        draft.sizes.push(PatternSize { pattern: pattern_of(garment), name: "L" })
      }

      withdrawn = correcting.replaceable(book, part)
      if replaces is some(pick) {
        draft.replaces = withdrawn.get(pick % max(withdrawn.size, 1))
      }

      correcting.record(edit book, draft.finish(book.catalog, day))
    }
    :mark(mistake, pick, finding) => {
      id = picked_correction(book, mistake)
      edition = picked_printing(book, book.corrections[id].part, pick)
      correcting.set_finding(edit book, id, edition, finding)
    }
    :move_origin(mistake, pick) => {
      id = picked_correction(book, mistake)
      var draft = CorrectionDraft.of(book.corrections[id])
      draft.origin = picked_printing(book, book.corrections[id].part, pick)
      correcting.amend(edit book, id, draft.finish(book.catalog, day))
    }
    :withdraw(pick, changes_back) => {
      id = picked_correction(book, pick)
      withdrawal = Withdrawal { date: day, reason: "" }
      if changes_back {
        withdrawing.withdraw_and_reverse(edit book, id, withdrawal) catch _ { return }
      } else {
        withdrawing.withdraw(edit book, id, withdrawal) catch _ { return }
      }
    }
    :save_unchanged(garment, pick) => {
      pattern = copy book.catalog.pattern(pattern_of(garment))
      publishing.save_pattern(edit book, pattern_of(garment), pattern)
      id = picked(book, pick)
      EditionDraft.of(id, book.catalog.edition(id)).save(edit book)
    }
    :sell(person, pick, from_shelf) => {
      sold = picked(book, pick)

      // After a PDF, the first choice is a copy with a slip, and then one without.
      delivery = sales.deliveries(book.shelf(sold))[if from_shelf { 1 } else { 0 }]
      sales.record(edit book, Sale {
        name: person.name,
        email: address(person.name),
        edition: sold,
        delivery,
        date: day,
      })
    }
    :strike_out(person, pick) => {
      purchases = copy (book.buyers.get(address(person.name))?.purchases else return)
      owned = book.catalog.editions.keys().filter(id => purchases.any(it => it.edition == id))
      if owned.is_empty() { return }
      struck = purchases.filter(it => it.edition == owned[pick % owned.size])[0]
      sales.strike_out(edit book, address(person.name), struck)
    }
    :join(was, now) => if book.buyers.has(address(was.name)) {
      sales.change_details(
        edit book,
        address(was.name),
        now.name,
        address(now.name),
      ) catch refusal {
        expect refusal.reason.contains("former address")
      }
    }
    :remove_buyer(person) => if book.buyers.get(address(person.name)) is some(buyer) {
      sales.remove_buyer(edit book, address(person.name), notices.owed(book, buyer))
    }
    :restock(pick) => {
      id = picked(book, pick)
      slips.recount(edit book, id, book.shelf(id).copies() + 1)
    }
    :tuck_slips(pick) => {
      id = picked(book, pick)
      outbox.mark_slips(edit book, id, slips.slip_for(book, id))
    }
    :send(person) => {
      notice = notices.drafts(book).first_where(it => it.to == address(person.name)) else return
      outbox.mark_letters(edit book, [notice], day)
    }
    :reword(pick) => {
      id = picked_correction(book, pick)
      var draft = CorrectionDraft.of(book.corrections[id])
      draft.wording.right += "0"
      correcting.amend(edit book, id, draft.finish(book.catalog, day)) catch _ { return }
    }
    :copy_letter(person) => {
      theirs = notices.drafts(book).filter(it => it.to == address(person.name))
      outbox.add(edit book, outbox.of_letters(book, theirs))
    }
    :print_slips(pick) => outbox.add(edit book, outbox.of_slip(book, picked(book, pick)))
    :mark_all => outbox.mark_letters_that_left(edit book, book.outbox.letters.keys(), day)
    :share_tree => {
      yoke = Pattern { ..book.catalog.pattern(pattern_of(:yoke)), charts: ["Star", "Tree"] }
      publishing.save_pattern(edit book, pattern_of(:yoke), yoke)
    }
    :answer(pick, has_large) => {
      given: Answer = if has_large { :affected_in(["L"]) } else { :unaffected }
      pattern_questions.answer(
        edit book,
        picked_correction(book, pick),
        pattern_of(:yoke),
        given,
      ) catch _ {
        return
      }
    }
    :reissue(pick, leaves_english, leaves_german) => {
      id = picked_correction(book, pick)
      ticked = reissuing.candidates(book.catalog, book.corrections[id]).filter(it => {
        not if book.catalog.edition(it).language == "German" {
          leaves_german
        } else {
          leaves_english
        }
      })

      label = "{book.catalog.next_edition_id()}"
      Reissue { label, published: day, ticked }.save(edit book, id) catch _ { return }
    }
  }
}

// The hat's three editions, and then the yoke, which takes the star from the hat's latest.
fn first_editions() -> (Book, Model) {
  var book = hat_book()
  hat = Pattern { name: "Hat", sizes: ["S", "L"], charts: ["Star", "Tree"] }
  publishing.save_pattern(edit book, pattern_of(:hat), hat)
  publishing.save_pattern(edit book, none, Pattern { ..hat, name: "Yoke", charts: ["Star"] })

  var yoke = EditionDraft { title: "Yoke", label: "first", published: day }
  yoke.toggle_pattern(book.catalog, pattern_of(:yoke))
  yoke.save(edit book)

  (
    book,
    Model {
      editions: [
        first_edition(:hat, none, none),
        Printed { ..first_edition(:hat, 0, 0), is_german: true },
        first_edition(:hat, 0, 0),
        first_edition(:yoke, none, 2),
      ],
    },
  )
}

fn first_edition(garment: Garment, words: Int?, chart: Int?) -> Printed {
  var sources = Map.of_pairs([(Section.words(garment), words), (Section.star, chart)])
  if garment == :hat { sources[:tree] = chart }
  Printed { title: if garment == :hat { "Hat" } else { "Yoke" }, sources }
}

fn compare(book: Book, model: Model) {
  editions = range_of(model.editions)
  expect book.corrections.size == model.mistakes.size
  expect book.catalog.editions.size == editions.size
  for id, correction in book.corrections {
    number = Int(id) - 1
    expect editions.map(it => trace.standing(book.catalog, correction, EditionId(it + 1)))
      == editions.map(it => model.standing(number, it))
    expect tally.checks(book).filter(it => it.correction == id).map(it => Int(it.edition) - 1)
      == model.questions(number)
    expect reissuing.candidates(book.catalog, correction).map(it => Int(it) - 1)
      == model.to_reissue(number)
    expect pattern_questions.open_in(book).count(it => it.correction == id)
      == if model.asks_about_yoke(number) { 1 } else { 0 }
  }

  drafts = notices.drafts(book)
  for person in Person.all {
    theirs = drafts.filter(it => it.to == address(person.name))
    expect theirs.flat_map(it => it.items) == model.owed(person)
    for entry in theirs.flat_map(it => letters.letter(book, it).entries) {
      number = Int(entry.id) - 1
      faulty = model.owned(person).filter(it => model.needs(number, it))
      is_follow_up = entry.kind == :follow_up
      is_reminder =
        not is_follow_up and (faulty.is_empty() or model.knows(person, :correction(entry.id)))
      named = if is_reminder { model.overruled(person, number) } else { faulty }
      quotes = named.map(it => {
        words = model.quoted(number, it, is_follow_up, except: model.left_out(number, it))
        (book.catalog.edition(EditionId(it + 1)).name(), words)
      })

      // Copies that are quoted alike are named together.
      expect (entry.kind == :reminder) == is_reminder
      expect entry.versions
          .flat_map(it => it.copies.map(name => (name, copy it.wording.wrong)))
          .sorted()
        == quotes.sorted()
      expect entry.versions.size > 1 or entry.versions[0].copies == quotes.map(it => it.0)
      expect entry.replaced_by.map(id => Int(id) - 1)
        == model.replacements(Int(entry.id) - 1, model.owned(person))
    }
  }

  expect tally.faulty_holders(book)
    == Person.all.count(person => model.owned(person).any(it => not model.errata(it).is_empty()))
  expect tally.copies_to_open(book) == editions.sum(number => {
    model.editions[number].shelf.count(inside => inside != model.errata(number))
  })

  for number in editions {
    expect slips.slip_for(book, EditionId(number + 1)).map(id => Int(id) - 1)
      == model.errata(number)
  }
}

// These leave a slip on the shelf, a faulty copy sold, and a translation to check.
const opening: List<Step> = [
  :find(:words(:hat), 0, none, none),
  :restock(0),
  :tuck_slips(0),
  :sell(:ann, 1, false),
  :find(:star, 0, none, none),
  :mark(1, 2, :is_right),
  :publish(:collection(2, 0), true, true, none),
]

fn play(steps: [Step]) -> Book {
  var (book, model) = first_editions()
  for step in opening + steps.list() {
    revise(edit book, it => take_step(edit it, step))
    model.take_step(step)
    compare(book, model)
  }

  book
}

test "notices and slips agree with a model that has no tracing" (steps: List<Step>) {
  set_time_limit(2m)
  book = play(steps)
  expect backup.read(json.encode(book)) == book
}

test "any sale that's struck out leaves the notices as they were" (steps: List<Step>) {
  set_time_limit(2m)
  before = play(steps)
  for email, buyer in before.buyers {
    for edition, _ in before.catalog.editions {
      for delivery in sales.deliveries(before.shelf(edition)) {
        var book = copy before
        sales.record(edit book, Sale { name: buyer.name, email, edition, delivery, date: day })
        sales.strike_out(edit book, email, copy book.buyers[email].purchases[buyer.purchases.size])
        expect notices.drafts(book) == notices.drafts(before)
      }
    }
  }
}

// Random steps seldom line up like this.
test "a joined buyer who was told of a chart's mistake hears of its withdrawal and its reversal" {
  book = play([
    :sell(:bo, 0, true),
    :send(:bo),
    :sell(:cy, 4, false),
    :sell(:cy, 3, false),
    :join(:bo, :cy),
    :strike_out(:cy, 0),
    :withdraw(1, true),  // This is refused until the German collection has been checked.
    :mark(1, 4, :is_right),
    :withdraw(1, true),
  ])
  expect notices.drafts(book).map(it => (it.to, it.items)) == [
    (address("ann"), [:correction(CorrectionId(1))]),
    (
      address("cy"),
      [:correction(CorrectionId(1)), :withdrawal(CorrectionId(2)), :correction(CorrectionId(3))],
    ),
  ]
}

test "a chart that's shared later agrees with the model, whatever comes before the answer" (
  steps: List<Step>,
  has_large: Bool,
) {
  set_time_limit(2m)
  before: List<Step> = [:find(:tree, 0, :hat, none), :sell(:bo, 3, false), :share_tree]
  _ = play(before + steps + [:answer(2, has_large), :mark_all])
}

// The yoke is guessed to have its tree from the hat's third edition, which is clear, fixed or
// faulty.
test "a guessed source agrees with the model, whatever comes before the answer" (
  origin: Pick,
  large_of: Garment?,
  seen: Finding?,
  steps: List<Step>,
  has_large: Bool,
) {
  set_time_limit(2m)
  before: List<Step> = [
    :find(:tree, origin, large_of, none),
    :mark(2, 2, seen),
    :sell(:bo, 3, false),
    :share_tree,
  ]
  _ = play(before + steps + [:answer(2, has_large), :mark(2, 2, :is_right)])
}

test "letters that are marked together agree with the model, whatever comes between them" (
  first: List<Step>,
  second: List<Step>,
  withdrawn: Pick,
) {
  set_time_limit(2m)
  copying: List<Step> = [:copy_letter(:ann), :copy_letter(:bo)]
  ending: List<Step> = [:join(:ann, :bo), :mark_all, :withdraw(withdrawn, false)]
  _ = play(
    [Step.sell(:bo, 0, false)].list() + copying + first + copying + second + copying + ending
  )
}

test "a replacement agrees with the model, wherever it began and whatever follows" (
  origin: Pick,
  steps: List<Step>,
) {
  set_time_limit(2m)
  before: List<Step> = [:send(:ann), :withdraw(0, false), :find(:words(:hat), origin, none, 0)]
  _ = play(before + steps)
}

test "a reversal and a replacement agree with the model, whatever comes between and after" (
  between: List<Step>,
  origin: Pick,
  large_of: Garment?,
  after: List<Step>,
) {
  set_time_limit(2m)
  reversed: List<Step> = [
    :mark(0, 2, :is_right), :sell(:bo, 2, false), :sell(:cy, 2, false), :mark(0, 3, :is_right),
    :withdraw(0, true), :send(:bo), :copy_letter(:cy),
  ]
  _ = play(reversed + between + [:find(:words(:hat), origin, large_of, 0)] + after)
}

test "a chain of replacements agrees with the model, whatever follows" (
  origin: Pick,
  steps: List<Step>,
) {
  set_time_limit(2m)
  before: List<Step> = [
    :send(:ann),
    :withdraw(0, false),
    :find(:words(:hat), 0, none, 0),
    :withdraw(2, false),
    :find(:words(:hat), origin, none, 1),
  ]
  _ = play(before + steps)
}

test "reissued titles agree with the model, whatever follows" (origin: Pick, steps: List<Step>) {
  set_time_limit(2m)
  before: List<Step> = [
    :find(:star, origin, none, none),
    :reissue(2, false, true),
    :reissue(0, true, false),
    :sell(:bo, 5, false),
  ]
  expect play(before + steps).catalog.editions.size > 5
}

// Second thoughts about what's already in the book. Many of them have to be refused.
type Rethink =
  | toggle_star(Pick)
  | drop_size(Pick)
  | drop_pattern(Pick)
  | rewrite_afresh(Pick)
  | drop_piece(Pick)
  | remove_edition(Pick)
  | remove_correction(Pick)
  | mark(correction: Pick, edition: Pick, is_right: Bool)
  | clear_buyers_and_shelves

fn rethink(edit book: Book, change: Rethink) {
  match change {
    :toggle_star(pick) | :drop_size(pick) => {
      id = PatternId(pick % 3 + 1)
      var pattern = copy (book.catalog.patterns.get(id) else return)
      if change is :drop_size(_) {
        pattern.sizes.pop()
      } else if pattern.charts.find("Peerie star") is some(at) {
        pattern.charts.remove(at)
      } else {
        pattern.charts.push("Peerie star")
      }

      agreed = publishing.would_spare(book, id, pattern)
      publishing.save_pattern(edit book, id, pattern, agreed: agreed)
    }
    :drop_pattern(pick) => publishing.remove_pattern(edit book, PatternId(pick))
    :rewrite_afresh(pick) | :drop_piece(pick) => {
      id = picked(book, pick)
      var changed = copy book.catalog.edition(id)
      if change is :drop_piece(_) {
        changed.pieces.remove(0)
      } else {
        changed.pieces[0].source = none
      }

      publishing.change_edition(edit book, id, changed)
    }
    :remove_edition(pick) => publishing.remove_edition(edit book, picked(book, pick))
    // No. 1 stays, so that there's always an edition to pick.
    :remove_correction(pick) => if pick > 1 { correcting.remove(edit book, CorrectionId(pick)) }
    :mark(number, pick, is_right) => {
      correcting.set_finding(
        edit book,
        CorrectionId(number),
        picked(book, pick),
        if is_right { :is_right } else { :has_mistake },
      )
    }
    :clear_buyers_and_shelves => (book.buyers, book.shelves) = (Map(), Map())
  }
}

test "no edit leaves a book that can't be saved, or a letter that can't be written" (
  changes: List<Rethink>,
) {
  var book = example.book()
  for change in changes {
    revise(edit book, it => rethink(edit it, change)) catch _ { continue }
  }

  expect backup.read(json.encode(book)) == book
  for notice in notices.drafts(book) {
    expect letters.letter(book, notice).entries.size == notice.items.size
  }

  for _, it in book.catalog.editions {
    expect Set.of(it.pieces.map(piece => piece.part))
      == Set.of(book.catalog.parts_of(it.patterns()))
  }
}
