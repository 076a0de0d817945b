// Puts the book's facts into English.
import ./buyer { News }
import ./catalog { Catalog, PatternSize }
import ./correction { Correction }

// Gives "S, M and L".
pub fn listed(names: [Text]) -> Text {
  last = names.last() else return ""
  if names.size == 1 { last } else { "{names[..names.size - 1].join(", ")} and {last}" }
}

// Gives "Voe Kep: Crown, round 1".
pub fn heading(catalog: Catalog, correction: Correction) -> Text {
  "{catalog.part_name(correction.part)}: {correction.wording.place}"
}

// Names some of a correction's sizes. A chart's say which pattern they belong to.
pub fn sizes(catalog: Catalog, correction: Correction, chosen: [PatternSize]) -> Text {
  if correction.sizes.is_empty() { return "All sizes" }

  groups = chosen.group_by(size => size.pattern).map((pattern, group) => {
    names = listed(group.map(size => size.name))
    if correction.part is :chart(_) { "{names} of {catalog.pattern(pattern).name}" } else { names }
  })

  "{if chosen.size == 1 { "Size" } else { "Sizes" }} {groups.join("; ")}"
}

expect listed([]) == "" and listed(["S"]) == "S" and listed(["S", "M", "L"]) == "S, M and L"

// Gives "No. 1 · No. 4 withdrawn".
pub fn news(items: [News]) -> Text {
  items
    .map(item => match item {
      :correction(id) => "No. {id}"
      :withdrawal(id) => "No. {id} withdrawn"
    })
    .join(" · ")
}
