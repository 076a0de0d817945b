// The printed copies of one edition that haven't been sold.
import json { Json }
import ./correction { CorrectionId }

pub type Copies = Int where 0 <= it <= 9999, "Count from 0 to 9999."

// `slipped` copies have a slip inside, which lists `slip`. The `bare` ones have nothing.
pub data Shelf is Json { bare: Copies = 0, slipped: Copies = 0, slip: List<CorrectionId> = [] }
  where bare + slipped <= 9999 and (slipped == 0) == slip.is_empty()

pub fn Shelf.copies(self) -> Copies { @bare + @slipped }

// How many copies have just this slip inside. An empty slip stands for none.
pub spec fn Shelf.copies_with(self, slip: [CorrectionId]) -> Int {
  if slip.is_empty() { @bare } else if @slip == slip { @slipped } else { 0 }
}

// Makes a shelf that forgets its slip once no copy has one.
fn shelf_of(bare: Copies, slipped: Copies, slip: [CorrectionId]) -> Shelf {
  Shelf { bare, slipped, slip: if slipped == 0 { [] } else { slip.list() } }
}

// New copies come bare. If some have gone, nobody knows which, so they're taken to be those that
// were fit to sell.
pub fn Shelf.recounted(self, copies: Copies, needs_slip: Bool) -> Shelf {
  claim result.copies() == copies and result.slipped <= @slipped
  claim if needs_slip { result.bare >= min(@bare, copies) }

  slipped = if needs_slip { (copies - @bare).clamp(0, @slipped) } else { min(copies, @slipped) }
  shelf_of(copies - slipped, slipped, @slip)
}

// Returns none if there's no such copy.
pub fn Shelf.without_one(self, has_slip: Bool) -> Shelf? {
  claim (result is none) == (if has_slip { @slipped == 0 } else { @bare == 0 })
  claim if result is some(rest) { rest.copies() == @copies() - 1 }

  if has_slip {
    shelf_of(@bare, try Copies.of(@slipped - 1), @slip)
  } else {
    shelf_of(try Copies.of(@bare - 1), @slipped, @slip)
  }
}

// How many copies don't have just this slip. An empty slip stands for none.
pub fn Shelf.out_of_date(self, slip: [CorrectionId]) -> Int {
  claim (result == 0) == ((@bare == 0 or slip.is_empty()) and (@slipped == 0 or @slip == slip))

  (if slip.is_empty() { 0 } else { @bare }) + (if @slip == slip { 0 } else { @slipped })
}

pub fn Shelf.with_slip(self, slip: [CorrectionId]) -> Shelf {
  claim result.copies() == @copies() and result.out_of_date(slip) == 0

  if slip.is_empty() { Shelf { bare: @copies() } } else { shelf_of(0, @copies(), slip) }
}
