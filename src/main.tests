// These tests run the real main on a simulated machine.
import random
import server/scenarios { CommandResult, run_command, start_command }
import ./testing/drawn_plans { Recipe }
import ./testing/report_model

const plan = """
  limit 5 days in any 30: Peru
  trip 2027-03-01 to 2027-03-05: Peru
    25% extended 1 day
  """

const answer = """
  At risk, and above the tolerance of 0%.
  Overall risk: 25%

  Peru: at most 5 days in any 30
    Chance of a breach: 25%
    First breach  Chance  By then
    2027-03-06       25%      25%

  """

fn with_tool(scene: fn()) {
  scenarios.run(main, autostart: false, files: [("plan", plan)], scene)
}

test "reads a plan from a file or from standard input" with scenarios {
  with_tool(() => {
    expect run_command("plan") == CommandResult { stdout: answer }
    expect run_command("", input: plan) == CommandResult { stdout: answer }
  })
}

const example_plan: [u8] = embed "../examples/client.plan"
const example_report: [u8] = embed "../examples/client.report"

test "the example gives its report" with scenarios {
  with_tool(() => {
    expect run_command("", input: example_plan)
      == CommandResult { stdout: example_report.utf8_lossy() }
  })
}

const readme: [u8] = embed "../README.md"
const first_plan: [u8] = embed "../examples/first.plan"

// A whole indented block of Markdown, between two paragraphs.
fn as_block(text: Str) -> Text {
  lines = text.lines().map(line => if line.is_empty() { "\n" } else { "    {line}\n" })
  "\n\n{lines.join("")}\n"
}

test "README.md shows its first plan, and the report that it gets" with scenarios {
  with_tool(() => {
    answered = run_command("", input: first_plan)
    expect answered.exit_code == 0
    expect readme.contains(as_block(first_plan.utf8_lossy()))
    expect readme.contains(as_block(answered.stdout))
  })
}

const windows_plan = "\u{feff}limit 5 days in any 30: Viet Nam, Côte d’Ivoire\r\n"
  + "past 2027-03-01 to 2027-03-03: VIETNAM\r\n"
  + "trip 2027-03-03 to 2027-03-06: côte d'ivoire\r\n"
  + "  0.001% cancelled\r\n"

const windows_answer = """
  At risk, and above the tolerance of 0%.
  Overall risk: over 99.99% (exactly 99999/100000)

  Viet Nam, Côte d’Ivoire: at most 5 days in any 30
    Chance of a breach: over 99.99% (exactly 99999/100000)
    First breach       Chance      By then
    2027-03-06    over 99.99%  over 99.99%

  """

test "reads a file from a Windows editor, with names typed in different ways" with scenarios {
  with_tool(() => {
    scenarios.write_file("client.plan", windows_plan)
    expect run_command("client.plan") == CommandResult { stdout: windows_answer }
  })
}

test "a drawn plan's text gives the model's report" (seed: u64) with scenarios {
  var rng = random.new(seed)
  drawn = drawn_plans.draw(edit rng, Recipe { window: 6 + rng.below(40) })
  with_tool(() => {
    expect run_command("", input: drawn.text())
      == CommandResult { stdout: report_model.report(drawn) }
  })
}

test "the help shows how to write a plan" with scenarios {
  with_tool(() => {
    expect run_command("--help").stdout.contains("limit 90 days in any 180")
  })
}

test "the help and the message for a malformed limit show each kind of limit" with scenarios {
  form = each("in any 180", "in any 12 months", "in each year", "in each year from April 6")
  with_tool(() => {
    expect run_command("--help").stdout.contains(form)
    expect run_command("", input: "limit 182 days a year: Spain").stderr.contains(form)
  })
}

test "the help shows how to ignore old breaches" with scenarios {
  with_tool(() => {
    expect run_command("--help").stdout.contains("ignore breaches before 2026-01-01\n")
  })
}

test "a reader that goes away ends the tool with 141" with scenarios {
  with_tool(() => {
    process = start_command("plan")
    process.close_output()
    expect process.wait_for_exit(1m) == 141
  })
}

test "a file that's missing gets no report" with scenarios {
  with_tool(() => {
    expect run_command("x")
      == CommandResult { exit_code: 2, stderr: "days-at-risk: \"x\": no such file or folder\n" }
  })
}

const odds_too_high = """
  limit 5 days in any 30: Peru
  trip 2027-03-01 to 2027-03-05: Peru
    25% extended 1 day
  80% canceled
  """

const dropped_trip = """
  limit 10 days in any 30: France
  trip 2027-03-01 to 2027-03-11: France
  #trip 2027-06-01 to 2027-06-05: France
    40% canceled

  """

const dropped_trip_among_comments = """
  limit 10 days in any 30: France
  trip 2027-03-01 to 2027-03-10: France
    10% delayed 2 days
    ## Trip  2027-06-01 to 2027-06-05: France

  # 5% canceled
    40% extended 3 days

  """

const second_ignore = """
  ignore breaches before 2026-01-01
  limit 90 days in any 180: France
  ignore breaches before 2026-01-01

  """

const unreal_date = """
  limit 90 days in any 180: France
  ignore breaches before 2026-02-29

  """

const unbreakable_months = """
  limit 183 days in any 6 months: Peru
  limit 184 days in any 6 months: Chile

  """

const leap_day_start = """
  limit 182 days in each year from February 28: Peru

  limit 182 days in each year from February 29: Chile

  """

const joined_ignore = """
  limit 90 days in any 180: France
  past 2019-03-01 to 2019-06-10: France Ignore breaches before 2026-01-01

  """

test "a plan with a mistake gets its line and the reason, and no report" with scenarios {
  commented_out = "this outcome's trip is commented out, so comment out the outcome too"
  (input, line, reason) = each(
    (odds_too_high, 4, "this trip's odds add up to more than 100%"),
    (dropped_trip, 4, commented_out),
    (dropped_trip_among_comments, 7, commented_out),
    (second_ignore, 3, "the date for ignoring old breaches was already given"),
    (unreal_date, 2, "a date has to be a real one, written as 2027-03-01"),
    (unbreakable_months, 2, "the days allowed have to be fewer than the days in the window"),
    (leap_day_start, 3, "a year has to start on a date that every year has, written as April 6"),
    (joined_ignore, 2, "this looks like several lines, so end each with a plain line break"),
  )

  with_tool(() => {
    expect run_command("", input: input)
      == CommandResult { exit_code: 1, stderr: "days-at-risk: line {line}: {reason}\n" }
  })
}
