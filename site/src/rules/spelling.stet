// Matches a name that's typed with one that the book already has, whatever its capitals.
import unicode
import ./catalog { Catalog }

pub fn is_same_name(one: Str, other: Str) -> Bool {
  unicode.name_key(one) == unicode.name_key(other)
}

// A chart or a language that's typed again in other capitals is the one that's already known.
pub fn known_spelling(typed: Str, known: [Text]) -> Text {
  known.first_where(name => is_same_name(name, typed)) else unicode.trim(typed)
}

// The page shows "Wave" as "Wave chart", so either names the same chart.
pub fn known_chart(catalog: Catalog, typed: Str) -> Text {
  shown = catalog.part_name(:chart(unicode.trim(typed)))
  known = catalog.charts_of(catalog.patterns.keys())
  known.first_where(name => is_same_name(name, typed))
    else known.first_where(name => is_same_name(catalog.part_name(:chart(name)), shown))
    else typed
}

pub fn distinct_names(typed: [Text], known: [Text]) -> List<Text> {
  var names = List<Text>()
  for each_typed in typed {
    name = known_spelling(each_typed, known)
    if not name.is_empty() and not names.any(other => is_same_name(other, name)) {
      names.push(name)
    }
  }

  names
}

expect known_spelling(" peerie STAR", ["Wave", "Peerie star"]) == "Peerie star"
expect known_spelling(" Tree ", ["Wave"]) == "Tree"
expect distinct_names(["wave", " ", "Tree", "TREE"], ["Wave"]) == ["Wave", "Tree"]
