// What months are, for claims to use. They're numbered from January of the year 0.
// Nothing here runs: the code uses std's dates, which the lemmas show to agree.
import time
import ./days { Day, first_in_calendar }

spec fn length_of(month: Int) -> Int {
  claim 28 <= result <= 31

  year = month / 12
  is_leap = year % 4 == 0 and (year % 100 != 0 or year % 400 == 0)
  match month % 12 + 1 {
    2 => if is_leap { 29 } else { 28 }
    4 | 6 | 9 | 11 => 30
    else => 31
  }
}

pub spec fn first_of(month: Int) -> Int {
  decreases month

  if month <= 0 { first_in_calendar } else { first_of(month - 1) + length_of(month - 1) }
}

pub spec fn month_of(day: Int) -> Int {
  decreases day - first_in_calendar
  claim result >= 0 and max(day, first_in_calendar) >= first_of(result)
  claim day < first_of(result + 1)

  if day <= first_in_calendar { return 0 }
  month = month_of(day - 1)
  if day == first_of(month + 1) { month + 1 } else { month }
}

pub spec fn number_of(date: time.Date) -> Int { 12 * date.year + date.month - 1 }

pub proof fn months_in_order(sooner: Int, later: Int) {
  require 0 <= sooner <= later
  decreases later - sooner
  claim 28 * (later - sooner) <= first_of(later) - first_of(sooner) <= 31 * (later - sooner)

  if sooner < later { months_in_order(sooner, later - 1) }
}

pub proof fn month_of_in_order(sooner: Int, later: Int) {
  require sooner <= later
  claim month_of(sooner) <= month_of(later)
}

type MonthNumber = Int where 0 <= it < 120_000

spec fn first_date(month: MonthNumber) -> time.Date {
  time.Date { year: month / 12, month: month % 12 + 1, day: 1 }
}

proof fn month_has_its_length(month: MonthNumber) {
  require month > 0
  claim first_date(month).day_number() == first_date(month - 1).day_number() + length_of(month - 1)
}

proof fn first_days_agree(month: MonthNumber) {
  decreases month
  claim first_date(month).day_number() == first_of(month)

  if month > 0 {
    first_days_agree(month - 1)
    month_has_its_length(month)
  }
}

pub proof fn date_is_in_its_month(date: time.Date) {
  claim date.day_number() == first_of(number_of(date)) + date.day - 1
  claim time.days_in_month(date.year, date.month)
    == first_of(number_of(date) + 1) - first_of(number_of(date))

  first_days_agree(number_of(date))
}

pub proof fn day_has_its_date(day: Day) {
  spec date = time.Date.from_day_number(day)

  claim month_of(day) == number_of(date) and day == first_of(number_of(date)) + date.day - 1

  date_is_in_its_month(date)
  if month_of(day) < number_of(date) { months_in_order(month_of(day) + 1, number_of(date)) }
}
