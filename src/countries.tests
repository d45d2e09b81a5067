import random
import ./limits { Limit, Rule }

const names: List<Text> = [
  "Niger", "Nigeria", "Côte d'Ivoire", "Guinea", "Guinea-Bissau", "Türkiye", "St. Lucia",
  "Zone 1", "Zone 2", "Россия", "日本", "中国", "माली", "मली",
]

// What typing or pasting can leave between the letters of a name.
const strays =
  " \t\u{a0}\u{3000}\u{0}\u{ad}\u{200b}\u{200e}\u{2060}\u{3164}\u{fe0f}\u{feff}.-‑–'’ʼ`´\"*"

fn retyped(edit rng: random.Rng, name: Str) -> Text {
  marks = strays.char_list()
  var text = ""
  for c in (if rng.below(2) == 0 { unicode.nfd(name) } else { unicode.nfc(name) }).chars {
    if rng.below(4) == 0 { text.push_char(marks[rng.below(marks.size)]) }
    if marks.has(c) { continue }
    capital = if c == 'i' and rng.below(2) == 0 { 'İ' } else { unicode.upper_char(c) }
    text.push_char(if rng.below(2) == 0 { c } else { capital })
  }

  text
}

test "a limit covers its own country however it's typed, and no other" (seed: u64) {
  var rng = random.new(seed)
  for listed in names {
    country = Country(retyped(edit rng, listed))
    limit = Limit { rule: Rule { allowed: 1, window: :days(2) }, countries: [country] }
    for visited in names {
      expect limit.covers(Country(retyped(edit rng, visited))) == (visited == listed)
    }
  }
}
