// The steps of a designer's working life, which book.tests draws at random. play.tests takes each
// of them in the real book by book_steps.tests, and in model.tests by model_steps.tests.
import ../correction { Finding }

// A pick chooses among whatever there is so far.
pub type Pick = Int where 0 <= it <= 7
pub type Person = ann | bo | cy

// There are two patterns, each in a small and a large size, and they share the star chart.
// The tree chart is the hat's, until it's noted as being in the yoke too.
pub type Garment = hat | yoke
pub type Section = words(Garment) | star | tree
pub type Contents = single(Garment, source: Pick) | collection(hat_source: Pick, yoke_source: Pick)

pub type Step =
  | publish(Contents, is_german: Bool, has_large: Bool, fix: Pick?)
  | find(Section, origin: Pick, large_of: Garment?, replaces: Pick?)
  | mark(mistake: Pick, edition: Pick, Finding?)
  | move_origin(mistake: Pick, origin: Pick)
  | withdraw(Pick, changes_back: Bool)
  | save_unchanged(Garment, edition: Pick)
  | sell(Person, Pick, from_shelf: Bool)
  | strike_out(Person, Pick)
  | join(was: Person, now: Person)
  | remove_buyer(Person)
  | restock(Pick)
  | tuck_slips(Pick)
  | send(Person)
  | reword(Pick)
  | copy_letter(Person)
  | print_slips(Pick)
  | mark_all
  | share_tree
  | answer(Pick, has_large: Bool)
  | reissue(Pick, leaves_english: Bool, leaves_german: Bool)
