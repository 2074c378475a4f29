// A schedule that begins today, together with what it was made from.
import time { Date }
import ./history { History }
import ./ledger { Ledger }
import ./passes { Passes }
import ./refusals
import ./reported
import ./schedule { Outlook, Schedule }

pub type Forecast {
  pub readonly today: Date,
  pub readonly ledger: Ledger,  // as it's recorded, with nothing estimated
  pub readonly passes: Passes,
  pub readonly outlook: Outlook,
  pub readonly planned: Schedule,
}

pub fn Forecast.new(
  history: History,
  take passes: Passes,
  take outlook: Outlook,
  today: Date,
  days: Int,
) -> Forecast {
  // Every day from the first report to the last has its oil in the ledger.
  claim if succeeds {
    every day: Int { not reported.is_skipped(history.movements, day) }
  }

  ledger = history.ledger_on(today)
  last_day = today.plus_days(days) else panic("a schedule ends within a few years")
  planned = schedule.plan(
    ledger, history.agreement, passes, outlook, today, last_day,
  ) catch problem {
    fail refusals.impossible(problem)
  }

  // A new report can't skip a day, but an older database may have. The other refusals come first.
  if reported.first_skipped(history.movements) is some(day) { fail refusals.day_skipped(day) }
  Forecast { today, ledger, passes, outlook, planned }
}
