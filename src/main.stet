// days-at-risk [PLAN]
//
// Reads the plan from the named file, or from standard input if there's none, and prints the
// report.
import cli
import io
import system
import ./plan_file
import ./report

// Finds the exact chance that uncertain trips break a day-count limit, and how long a new trip
// can safely be.
// A plan has lines like these:
//   tolerance 5%
//   ignore breaches before 2026-01-01
//   limit 90 days in any 180: France, Spain
//   limit 183 days in any 12 months: Portugal
//   limit 182 days in each year: Spain
//   limit 182 days in each year from April 6: United Kingdom
//   past 2026-11-02 to 2026-12-11: France
//   trip 2027-03-01 to 2027-04-10: Spain
//     10% canceled
//     15% delayed 7 days
//     5% extended 14 days
//   extra from 2027-06-01: France
data Options { plan: cli.File? }

Options is cli.Cli { plan as "PLAN" }

fn report_error(exit_code: u8, message: Str) -> u8 {
  io.report(exit_code, "days-at-risk: {system.unquoted_line(message)}")
}

fn main() -> u8 {
  options = cli.read<Options>("days-at-risk") catch e { return cli.report(e) }
  input = io.reader_or_stdin(options.plan?.path()).read_all() catch e {
    return report_error(2, "{e}")
  }

  entered = plan_file.parse(input) catch mistake { return report_error(1, mistake.message()) }
  text = report.write(entered)
  io.with_stdout(add => add(text)) catch e {
    return report_error(3, "the report is incomplete: {e.text()}")
  }

  0
}
