// The signs that a plan's lines have run together. A line could then be lost in the comment or the
// country that ends the line before it, since those can be any text. Anywhere else, its words would
// be refused anyway.
import unicode
import ./countries { Country }

// Whether this holds a line break other than LF or CR LF, which an editor may show as one.
pub fn has_odd_break(line: Str) -> Bool { unicode.trim(line).chars.any(is_line_break) }

fn is_line_break(c: Char) -> Bool {
  c is '\r' | '\u{b}' | '\u{c}' | '\u{85}' | '\u{2028}' | '\u{2029}'
}

// Reads a list of names, or returns none if another line has run into it. Every kind of line has a
// colon, a chance or the words of `ignore`, and no country's name has any of those.
pub fn countries_unless_joined(names: Str) -> List<Country>? {
  if names.has(':') or has_chance(names) { return none }
  countries = names.split(',').map(name => Country(name))
  if has_ignore_words(countries) { none } else { countries }
}

fn has_chance(names: Str) -> Bool {
  for at in 1..names.size {
    if names[at - 1].is_digit() and names[at] == '/' { return true }
  }

  names.has('%')
}

// A key has no spaces or capitals. A list with a blank name is left to be refused for that.
fn has_ignore_words(countries: [Country]) -> Bool {
  countries.any(country => country.key.contains("ignorebreachesbefore"))
    and not countries.any(country => country.is_blank())
}
