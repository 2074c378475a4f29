// Whether a write may be kept. A handler writes first, and then gives one of these functions the
// history as it has become. A refusal undoes the write.
import error
import time { Date }
import ./books { Cargo }
import ./history { History }
import ./refusals
import ./reported
import ./schedule

// Fails if the history no longer makes sense. The checks below include this one.
pub fn check(history: History) {
  claim if succeeds {
    books.cargoes(history.agreement, history.movements) returned _
  }

  _ = history.cargoes()
}

// Fails if the production report for `day` can't be kept.
pub fn check_report(history: History, day: Date) {
  check(history)
  if reported.cut_off_from(history.movements, day) is some(others) {
    fail refusals.would_skip_a_day(others)
  }
}

// Says why the loading with this id needs an exception. Fails if the history can't be true.
pub fn objection(history: History, id: Int) -> error.Error? {
  claim if succeeds {
    books.cargoes(history.agreement, history.movements) returns listed
      and listed.last() is some(cargo)
      and (result is none)
        == (cargo.id == id
          and cargo.verdict.breach is none
          and awaited_report(history, cargo) returns none)
  }

  // A ship that's let through isn't blamed once the missing reports come as forecast.
  claim if succeeds and result is none {
    history.cargoes() returns listed and listed.last() is some(cargo) and {
      rate = schedule.forecast_rate(history.movements)
      missing = reported.still_to_come(history.movements, cargo.day, rate)
      missing.is_empty()
        or (history.plus(missing).cargoes() returns later
          and later.last() is some(same)
          and same.verdict.breach is none)
    }
  }

  cargoes = history.cargoes()
  latest = cargoes.last() else panic("a loading has just been added")

  // Otherwise a partner could use one turn twice, by dating a second cargo before the first.
  if latest.id != id { return refusals.out_of_order() }
  if awaited_report(history, latest) is some(day) { return refusals.report_needed(day) }

  entitled_id = latest.verdict.entitled.map(seat => history.partners[seat].id)
  refusals.in_breach(try latest.verdict.breach, entitled_id)
}

// The first day that's missing since the last report, if the latest cargo would be judged otherwise
// once the days through its own were reported as forecast.
fn awaited_report(history: History, latest: Cargo) -> Date? {
  rate = schedule.forecast_rate(history.movements)
  missing = reported.still_to_come(history.movements, latest.day, rate)
  first = try missing.first()
  if history.plus(missing).cargoes().last()?.verdict == latest.verdict { none } else { first.day }
}
