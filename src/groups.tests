import ./countries { Country }
import ./limits { Rule }

// Each word is a limit, and each of its letters is a country.
fn groups_in(words: Str) -> List<Text> {
  listed = words.words().map(word => Limit {
    rule: Rule { allowed: 1, window: :days(2) },
    countries: word.char_list().map(letter => Country("{letter}")),
  })

  partition(listed)
    .map(group => {
      group.map(limit => limit.countries.map(country => country.name).join("")).sorted().join(" ")
    })
    .sorted()
}

test "limits are in one group if they share a country, directly or through others" {
  expect groups_in("") == []
  expect groups_in("a b A") == ["A a", "b"]
  expect groups_in("a c e ab cd bc") == ["a ab bc c cd", "e"]
  expect groups_in("ab xy cd yz de bc") == ["ab bc cd de", "xy yz"]
}
