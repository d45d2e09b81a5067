// Writes the dates, lengths and percentages of drawn plans and of their model's reports. This uses
// none of the program's code, and not even std's dates.

pub const month_names: List<Text> = [
  "January", "February", "March", "April", "May", "June", "July", "August", "September", "October",
  "November", "December",
]

pub data Date { year: Int, month: Int, day: Int }

pub fn Date.months(self) -> Int { 12 * @year + @month }
pub fn Date.text(self) -> Text { "{@year}-{@month.zero_pad(2)}-{@day.zero_pad(2)}" }

fn list_dates() -> List<Date> {
  var listed = List<Date>()
  for year in 2027..2036 {
    february = if year % 4 == 0 { 29 } else { 28 }
    for at, length in [31, february, 31, 30, 31, 30, 31, 31, 30, 31, 30, 31] {
      if year == 2027 and at < 11 { continue }
      for day in 1..=length { listed.push(Date { year, month: at + 1, day }) }
    }
  }

  listed
}

// Days count from 2027-12-01, so plans cross a new year and a leap day.
pub const dates: List<Date> = list_dates()

pub fn date(day: Int) -> Text { dates[day].text() }

pub fn days(count: Int) -> Text {
  if count == 1 { "1 day" } else { "{count} days" }
}

pub fn percent(ways: Int, out_of: Int) -> Text {
  hundredths = (20_000 * ways + out_of) / (2 * out_of)
  digits = "{hundredths / 100}.{(hundredths % 100).zero_pad(2)}"
  if 10_000 * ways % out_of == 0 { return digits.trim_suffix("0").trim_suffix(".0") + "%" }
  if 10_000 * ways < out_of { return "under 0.01%" }
  if 10_000 * ways > 9_999 * out_of { "over 99.99%" } else { "about {digits}%" }
}
