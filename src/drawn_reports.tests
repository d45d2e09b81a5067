// Compares the whole report with the slow model's, on plans that are drawn at random.
import random
import ./plan_file
import ./report
import ./testing/drawn_plans { Recipe }
import ./testing/report_model

// What a batch of plans is drawn to try.
type Topic = windows_of_days | calendar | old_breaches | years_already_over | extra_trips | groups

// The recipe for plan number `at` of a batch.
fn Topic.recipe(self, window: Int, at: Int) -> Recipe {
  match self {
    :windows_of_days => Recipe { window }
    :calendar => Recipe { window, by_calendar: true }
    :old_breaches => Recipe { window, by_calendar: at % 2 == 0, ignores_old_breaches: true }
    :years_already_over => Recipe {
      window,
      by_calendar: true,
      low_limits: true,
      ignores_old_breaches: true,
    }
    :extra_trips => Recipe {
      window,
      by_calendar: true,
      more_extras: true,
      ignores_old_breaches: at % 2 == 1,
    }
    :groups => Recipe {
      window,
      by_calendar: at % 3 > 0,
      more_extras: true,
      in_groups: true,
      ignores_old_breaches: at % 2 == 1,
    }
  }
}

// A batch shows little unless the answers that it's about come up.
fn Topic.expect_variety(self, reports: [Text]) {
  match self {
    :windows_of_days => expect_each_in(reports, [
      "Not counted", "Certain", "but within", "and above", "Warning", "Any limit", ": none",
      "through", "any length",
    ])
    :calendar => expect_each_in(reports, [
      "month", "year\n", "year from", "Year from", "Certain", "and above", "Any limit", "through",
    ])
    :old_breaches => expect_each_in(reports, [
      "Year from",
      "any limit on or after",
      "still ignored",
      "and above",
      "Any limit",
      ": none",
      "through",
    ])
    :years_already_over => {
      expect reports.count(text => text.contains("already over")) >= 40
      expect reports.any(text => text.count("already over") > 1)
    }
    :extra_trips => for count in [0, 2, 3] {
      expect reports.any(text => text.count("Assumes") == count)
    }
    :groups => expect_each_in(reports, [
      "Certain", "Overall risk: 100%", "but within", ": none", "through", "any length",
    ])
  }
}

fn expect_each_in(reports: [Text], phrases: [Str]) {
  for phrase in phrases { expect reports.any(text => text.contains(phrase)) }
}

data Batch { topic: Topic, window: Int, count: Size, seed: u64 }

const batches = [
  Batch { topic: :windows_of_days, window: 6, count: 600, seed: 6 },
  Batch { topic: :windows_of_days, window: 20, count: 400, seed: 20 },
  Batch { topic: :windows_of_days, window: 180, count: 40, seed: 180 },
  Batch { topic: :calendar, window: 20, count: 300, seed: 20 },
  Batch { topic: :calendar, window: 45, count: 200, seed: 45 },
  Batch { topic: :calendar, window: 180, count: 30, seed: 180 },
  Batch { topic: :old_breaches, window: 6, count: 400, seed: 6 },
  Batch { topic: :old_breaches, window: 20, count: 300, seed: 20 },
  Batch { topic: :old_breaches, window: 45, count: 150, seed: 45 },
  Batch { topic: :old_breaches, window: 180, count: 20, seed: 180 },
  Batch { topic: :years_already_over, window: 20, count: 400, seed: 7 },
  Batch { topic: :extra_trips, window: 12, count: 200, seed: 9 },
  Batch { topic: :groups, window: 9, count: 600, seed: 9 },
  Batch { topic: :groups, window: 20, count: 300, seed: 20 },
]

test "drawn plans get the model's report, and every kind of answer comes up" {
  set_time_limit(120s)
  batch = each(batches)
  var rng = random.new(batch.seed), reports = List<Text>()
  for at in 0..batch.count {
    drawn = drawn_plans.draw(edit rng, batch.topic.recipe(batch.window, at))
    text = drawn.text()
    expected = report_model.report(drawn)

    // The plan is on both sides so that a failure shows it.
    expect text + report.write(plan_file.parse(text)) == text + expected
    reports.push(expected)
  }

  batch.topic.expect_variety(reports)
}
