# Prints runs of trips for the scripts' plans. They source this, and it isn't run by itself.
#
# Unless OUTCOMES is given, each trip has the three below, and so can go four ways. If it's empty,
# the trips are `past` lines.
usual_outcomes='  10% canceled\n  10% delayed 7 days\n  10% extended 3 days'

print_trip='function print_trip(first, last) {
  printf "%s %s to %s: %s\n", (outcomes == "" ? "past" : "trip"), first, last, country
  if (outcomes != "") print outcomes
}'

# monthly_trips COUNTRY FIRST_YEAR LAST_YEAR DAYS [OUTCOMES]
# The same trips in each month of those years. DAYS is like 5-9, or '1-6 16-21 28' for three trips.
monthly_trips() {
  awk -v country="$1" -v first_year="$2" -v last_year="$3" -v days="$4" \
    -v outcomes="${5-$usual_outcomes}" "$print_trip"'
  function date(day) { return sprintf("%d-%02d-%02d", year, month, day) }
  BEGIN {
    count = split(days, trips)
    for (year = first_year; year <= last_year; year++) for (month = 1; month <= 12; month++) {
      for (at = 1; at <= count; at++) {
        last = split(trips[at], ends, "-")
        print_trip(date(ends[1]), date(ends[last]))
      }
    }
  }'
}

# spaced_trips COUNTRY COUNT FIRST STEP LENGTH [OUTCOMES]
# COUNT trips of LENGTH days, one every STEP days from day FIRST of 2027.
spaced_trips() {
  awk -v country="$1" -v count="$2" -v first="$3" -v step="$4" -v days="$5" \
    -v outcomes="${6-$usual_outcomes}" "$print_trip"'
  BEGIN {
    split("31 28 31 30 31 30 31 31 30 31 30 31", lengths)
    for (year = 2027; listed < first + count * step + days; year++) {
      lengths[2] = 28 + (year % 4 == 0 && (year % 100 != 0 || year % 400 == 0))
      for (month = 1; month <= 12; month++) for (day = 1; day <= lengths[month]; day++)
        dates[++listed] = sprintf("%d-%02d-%02d", year, month, day)
    }

    for (day = first; count-- > 0; day += step) print_trip(dates[day], dates[day + days - 1])
  }'
}
