// A mistake, and what the designer knows about it at first hand.
import json { Json }
import time { Date }
import ./catalog { EditionId, Part, PatternId, PatternSize }

// This is also the number that buyers see, as in "No. 3".
pub type CorrectionId = distinct Int

pub data Wording is Json { place: Text, wrong: Text, right: Text }

pub fn Wording.reversed(self) -> Wording { Wording { ..self, wrong: @right, right: @wrong } }

// What the designer saw when she looked at one edition. It overrules what that edition inherited.
pub type Finding = has_mistake | is_right
pub Finding is Json

pub data Withdrawal is Json { date: Date, reason: Text }

pub data Correction is Json {
  part: Part,
  // If there are none, the mistake is in every size.
  sizes: List<PatternSize> = [],
  // The patterns that were given its chart after it was recorded, until the designer says whether
  // they're affected.
  unanswered: List<PatternId> = [],
  // The editions that gained the chart in that way, whose source for it was guessed.
  guessed: List<EditionId> = [],
  // The edition in which the mistake first appeared.
  origin: EditionId,
  findings: Map<EditionId, Finding> = Map(),
  wording: Wording,
  language: Text = "English",
  // The same wording as it stands in other languages, by their names.
  translations: Map<Text, Wording> = Map(),
  recorded: Date,
  withdrawal: Withdrawal? = none,
  // A withdrawn correction to the same part, whose place this one takes.
  replaces: CorrectionId? = none,
  // The withdrawn correction that this one changes back, which may have been deleted since.
  reverses: CorrectionId? = none,
}

pub fn Correction.is_withdrawn(self) -> Bool { @withdrawal is not none }

pub fn Correction.is_in(self, size: PatternSize) -> Bool { @sizes.is_empty() or @sizes.has(size) }

pub fn Correction.wording_in(self, language: Str) -> Wording {
  @translations.get(language) else @wording
}

pub fn Correction.finding_in(self, edition: EditionId) -> Finding? {
  if edition == @origin { Finding.has_mistake } else { @findings.get(edition) }
}
