// Guesses whether one country's name is a misspelling of another's. Only a warning depends on it.
import ./countries { Country }

// Whether `listed` is one character added, dropped or changed, or two neighbors swapped, from the
// one that was `meant`. Short names are left alone, since so many are that close, as US and UK are.
pub fn could_be_slip_for(listed: Country, meant: Country) -> Bool {
  meant.key.char_count() >= 4 and are_one_slip_apart(listed.key.char_list(), meant.key.char_list())
}

// Looks at what's left between the start and the end that the two have in common.
fn are_one_slip_apart(a: [Char], b: [Char]) -> Bool {
  start = a.common_prefix(b).size
  end = a[start..].common_suffix(b[start..]).size
  match (a[start..a.size - end], b[start..b.size - end]) {
    ([_], []) | ([], [_]) | ([_], [_]) => true
    ([first, second], [third, fourth]) => first == fourth and second == third
    else => false
  }
}
