// Helpers for the tests that go from a plan's text to its report.
import ../plan_file
import ../report

pub fn report_of(text: Str) -> Text { report.write(plan_file.parse(text)) }

// A plan with a risk of 50%, for tests to add lines to.
pub const coin_toss = """
  limit 5 days in any 30: Peru
  trip 2027-03-01 to 2027-03-05: Peru
    50% extended 1 day

  """
