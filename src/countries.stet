// Which spellings name the same country.
import unicode

// Countries are compared by `key`, so that "france" is France.
pub type Country { pub readonly name: Text, pub readonly key: Text }

pub fn Country.new(name: Str) -> Country {
  var spelling = ""
  for c in name.chars {
    if is_spelling(c) { spelling.push_char(c) }
  }

  // Unicode turns the İ of TÜRKİYE into an i with a second dot.
  key = unicode.name_key(spelling).replace("i\u{307}", "i")
  Country { name: unicode.words(name).join(" "), key }
}

// Whether the name has nothing that it could be matched by.
pub fn Country.is_blank(self) -> Bool { @key.is_empty() }

// Spaces, punctuation and invisible characters vary with how a name was typed or pasted.
fn is_spelling(c: Char) -> Bool {
  is_unseen = c.is_space() or c.is_unsafe_to_print() or unicode.is_default_ignorable(c)

  // Unicode takes these two apostrophes for letters.
  is_punctuation = unicode.is_punctuation_or_symbol(c) or c is 'ʼ' | 'ʻ'
  not is_unseen and not is_punctuation
}

pub spec fn is_listed(country: Country, countries: [Country]) -> Bool {
  any listed in countries { listed.key == country.key }
}
