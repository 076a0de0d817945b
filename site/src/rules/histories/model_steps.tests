// Takes a step in the model.
import ../buyer { News }
import ../correction { CorrectionId, Finding }
import ./model { Mistake, Model, Page, Printed, Sold, range_of }
import ./steps { Contents, Garment, Person, Pick, Section, Step }

pub fn take_step(edit model: Model, step: Step) {
  match step {
    :publish(contents, is_german, has_large, fix) =>
      model.publish(contents, is_german, has_large, fix)
    :find(section, origin, large_of, replaces) => model.find(section, origin, large_of, replaces)
    :mark(mistake, pick, finding) => model.mark_edition(mistake, pick, finding)
    :move_origin(mistake, pick) => model.move_origin(mistake, pick)
    :withdraw(pick, changes_back) => model.withdraw(pick, changes_back)
    :save_unchanged(_, _) => {}
    :sell(given, pick, from_shelf) => model.sell(given, pick, from_shelf)
    :strike_out(person, pick) => model.strike_out(person, pick)
    :join(was, now) => model.join(was, now)
    :remove_buyer(removed) => model.remove_buyer(removed)
    :restock(pick) => model.restock(pick)
    :tuck_slips(pick) => model.tuck_slips(pick)
    :send(person) => if not model.owed(person).is_empty() {
      model.mark_letters(person, model.owed(person))
    }
    :reword(pick) => model.reword(pick)
    :copy_letter(person) =>
      model.copied += model.owed(person).map(news => (person, model.say(news, model.owned(person))))
    :print_slips(pick) => model.print_slips(pick)
    :mark_all => for person in Person.all { model.mark_letters(person, []) }
    :share_tree => model.share_tree()
    :answer(pick, has_large) => model.answer(pick, has_large)
    :reissue(pick, leaves_english, leaves_german) =>
      model.reissue(pick, leaves_english, leaves_german)
  }

  model.reprint()
}

fn Model.publish(edit self, contents: Contents, is_german: Bool, has_large: Bool, fix: Pick?) {
  added = @editions.size
  copied = @sources_of(contents)
  var sources = Map.of(copied, ((garment, from)) => (Section.words(garment), some(from)))

  // The chart comes along with a pattern, and in a collection with the older one.
  sources[:star] = copied.map(((_, from)) => from).min()
  with_tree = copied.filter(((garment, _)) => garment == :hat or @is_tree_shared)
  if with_tree.map(((_, from)) => from).min() is some(from) { sources[:tree] = from }
  @editions.push(Printed { sources, is_german, has_large })
  @reprint()

  // The form has a box only for a mistake that this edition would have, or might.
  if fix is some(pick) {
    number = pick % @mistakes.size
    if not @mistakes[number].is_withdrawn
        and @standing(number, added) is :faulty | :unchecked | :sizes_unknown | :source_unknown {
      @mistakes[number].marks[added] = :is_right
    }
  }
}

fn Model.find(edit self, section: Section, origin: Pick, large_of: Garment?, replaces: Pick?) {
  withdrawn = range_of(@mistakes)
    .filter(it => @mistakes[it].is_withdrawn and @mistakes[it].section == section)
  @mistakes.push(Mistake {
    replaces: if replaces is some(pick) {
      withdrawn.get(pick % max(withdrawn.size, 1))
    } else {
      none
    },
    section,
    large_of: Garment.all.filter(it => it == large_of and @has(it, section)),
    origin: choose(@printings(section), origin),
    right: "No. {@mistakes.size + 1}: 98",
  })
}

fn Model.mark_edition(edit self, mistake: Pick, pick: Pick, finding: Finding?) {
  number = mistake % @mistakes.size
  edition = choose(@printings(@mistakes[number].section), pick)
  match finding {
    some(seen) => @mistakes[number].marks[edition] = seen
    none => @mistakes[number].marks.swap_remove(edition)
  }
}

fn Model.move_origin(edit self, mistake: Pick, pick: Pick) {
  number = mistake % @mistakes.size
  origin = choose(@printings(@mistakes[number].section), pick)
  @mistakes[number].origin = origin
  @mistakes[number].marks.swap_remove(origin)
}

fn Model.withdraw(edit self, pick: Pick, changes_back: Bool) {
  number = pick % @mistakes.size
  if changes_back and (@asks_about_yoke(number) or not @questions(number).is_empty()) { return }

  if changes_back and not @mistakes[number].is_withdrawn { @change_back(number) }
  @mistakes[number].is_withdrawn = true
}

fn Model.sell(edit self, given: Person, pick: Pick, from_shelf: Bool) {
  person = copy @owners.get_or_insert(given, given)
  edition = pick % @editions.size
  edit shelf = @editions[edition].shelf
  slip: List<Int> = if from_shelf and not shelf.is_empty() { shelf.remove(0) } else { [] }
  @sold.push(Sold { person, edition, slip })
}

fn Model.strike_out(edit self, person: Person, pick: Pick) {
  owned = @owned(person)
  if not owned.is_empty() and @find_sale(person, choose(owned, pick)) is some(at) {
    @sold.remove(at)
  }
}

fn Model.join(edit self, was: Person, now: Person) {
  if @owners.get(was) != was or not [was, now].has(@owners.get(now) else now) { return }
  for person in Person.all {
    if person == now or @owners.get(person) == was { @owners[person] = now }
  }

  moved = @sold.filter(it => it.person == was).map(it => Sold { ..it, person: now })
  @sold = @sold.filter(it => it.person != was) + moved
  @sent = @sent.map(((person, news)) => (if person == was { now } else { person }, news))
  @copied = @copied.map(((person, said)) => (if person == was { now } else { person }, said))
}

fn Model.remove_buyer(edit self, removed: Person) {
  @owners.retain((_, owner) => owner != removed)
  @copied.retain(it => it.0 != removed)
  @sold.retain(it => it.person != removed)
  @sent.retain(((person, _)) => person != removed)
}

fn Model.restock(edit self, pick: Pick) {
  edition = pick % @editions.size
  @editions[edition].shelf.push([])
}

fn Model.tuck_slips(edit self, pick: Pick) {
  edition = pick % @editions.size
  slip = match @editions[edition].printed.take() {
    some(said) => @unchanged(said).map(news => Int(news.subject()) - 1)
    none => @errata(edition)
  }

  for edit inside in @editions[edition].shelf { inside = slip }
}

fn Model.reword(edit self, pick: Pick) {
  number = pick % @mistakes.size
  if @has_gone_out(number) { return }
  @mistakes[number].right += "0"

  // As with any edit, a mark on the edition where it began goes.
  @mistakes[number].marks.swap_remove(copy @mistakes[number].origin)
}

fn Model.print_slips(edit self, pick: Pick) {
  edition = pick % @editions.size
  said = @errata(edition).map(number => @say(:correction(CorrectionId(number + 1)), [edition]))
  @editions[edition].printed = said
}

fn Model.share_tree(edit self) {
  if not @is_tree_shared {
    @is_tree_shared = true
    late = range_of(@editions).filter(it => not @editions[it].sources.has(:tree))
    for edit it in @mistakes {
      if it.section == :tree { (it.awaits_yoke, it.late) = (true, late) }
    }

    // The first yoke takes it from where it took the star, and the rest along with the yoke.
    for edit it in @editions {
      if not it.sources.has(:tree) { it.sources[:tree] = it.sources[:words(:yoke)] else 2 }
    }
  }
}

fn Model.answer(edit self, pick: Pick, has_large: Bool) {
  number = pick % @mistakes.size
  guessed = @printings(:words(:yoke)).filter(edition => @editions[edition].guesses.has(number))
  firsts = guessed.filter(edition => not guessed.has(@editions[edition].sources[:tree] else -1))
  edit it = @mistakes[number]
  if it.awaits_yoke and has_large {
    if not it.large_of.is_empty() { it.large_of.push(:yoke) }
    for edition in firsts { it.marks[edition] = :has_mistake }
  }

  it.awaits_yoke = false
}

fn Model.reissue(edit self, pick: Pick, leaves_english: Bool, leaves_german: Bool) {
  number = pick % @mistakes.size
  ticked = @to_reissue(number)
    .filter(it => not if @editions[it].is_german { leaves_german } else { leaves_english })
  @add_reissues(number, ticked)
}

fn choose(choices: [Int], pick: Pick) -> Int { choices[pick % choices.size] }

// Prints every edition again, oldest first, with what's now known.
fn Model.reprint(edit self) {
  for edition in range_of(@editions) {
    var pages = Map<Int, Page>(), guesses = List<Int>()
    for number, it in @mistakes {
      source = @editions[edition].sources.get(it.section) else continue
      if source is some(from) and @editions[from].pages.get(number) is some(page) {
        is_translated = @editions[from].is_german != @editions[edition].is_german
        pages[number] = if page == :mended and is_translated { :retranslated } else { page }
      }

      if it.marks.get(edition) == :is_right and pages.has(number) { pages[number] = :mended }
      if it.marks.get(edition) == :has_mistake or it.origin == edition { pages[number] = :wrong }

      is_guess =
        it.late.has(edition) or (source is some(from) and @editions[from].guesses.has(number))
      if is_guess and not it.marks.has(edition) and it.origin != edition { guesses.push(number) }
    }

    (@editions[edition].pages, @editions[edition].guesses) = (pages, guesses)
  }
}

fn Model.mark_letters(edit self, person: Person, shown: [News]) {
  said = @copied.filter(it => it.0 == person).map(it => it.1)
  @copied.retain(it => it.0 != person)
  last_words = Map.of(said, it => (it.news, copy it)).values()
  @sent += (if said.is_empty() { shown.list() } else { @unchanged(last_words) }).map(
    news => (person, news)
  )
  for it in said {
    if it.news is :correction(id) | :replacement(id) and @reads_the_same(it) {
      @sent.push((person, :in_doubt(id)))
    }
  }
}

// What was seen of the change is seen of its reversal, the other way round.
fn Model.change_back(edit self, number: Int) {
  it = copy @mistakes[number]
  editions = range_of(@editions)
  if not editions.any(edition => @standing(number, edition) == :fixed) { return }

  seen = editions.filter(edition => edition == it.origin or it.marks.has(edition))
  changed = seen.filter(edition => @editions[edition].pages.get(number) == :mended)
  var marks = Map.of(changed[1..], edition => (edition, Finding.has_mistake))
  for edition in seen {
    if @editions[edition].pages.get(number) == :wrong { marks[edition] = :is_right }
  }

  @mistakes.push(Mistake {
    ..it,
    awaits_yoke: false,
    late: [],
    origin: changed[0],
    marks,
    is_withdrawn: false,
    replaces: none,
    reverses: number,
    wrong: it.right,
    right: it.wrong,
  })
}

fn Model.add_reissues(edit self, number: Int, ticked: [Int]) {
  // A title in both languages would have two editions of one name.
  if Set.of(ticked.map(it => @editions[it].title)).size < ticked.size { return }

  for source in ticked {
    Printed { title, sources, is_german, has_large, .. } = copy @editions[source]
    @mistakes[number].marks[@editions.size] = :is_right
    @editions.push(Printed {
      title,
      sources: Map.of(sources.keys(), section => (section, some(source))),
      is_german,
      has_large,
    })
  }
}

fn Model.sources_of(self, contents: Contents) -> List<(Garment, Int)> {
  picks: List<(Garment, Pick)> = match contents {
    :single(garment, source) => [(garment, source)]
    :collection(hat_source, yoke_source) => [(:hat, hat_source), (:yoke, yoke_source)]
  }

  picks.map(((garment, pick)) => (garment, choose(@printings(:words(garment)), pick)))
}
