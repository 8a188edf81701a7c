// What a picker offers for what's been typed in it.
import text_search
import widgets/combobox { Option }

const max_options = 50

// `exact` has whichever of them was named in full. That comes first, or the other matches could
// crowd it out.
pub fn offered(all: [Option], typed: Str, exact: List<Option>) -> List<Option> {
  var others = all.filter(it => text_search.contains(it.label, typed))
  others.truncate(max_options)
  exact + others.filter(it => not exact.has(it))
}
