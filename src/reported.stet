// Which days have a production report. The forecast only estimates the days after the last one, so
// the oil of a day that's skipped between two reports would be counted nowhere.
import time { Date }
import ./books { Movement }
import ./units { Volume }

// The last day that has a report, or none if there are no reports.
pub fn last_day(movements: [Movement]) -> Date? {
  claim is_last_day(movements, result)

  movements.filter(each => each.kind is :production).map(each => each.day).max()
}

pub spec fn is_last_day(movements: [Movement], found: Date?) -> Bool {
  match found {
    some(last) => movements.any(each => each.kind is :production and each.day == last)
      and movements.all(each => each.kind is not :production or each.day <= last)
    none => movements.all(each => each.kind is not :production)
  }
}

// Stands in for a report that hasn't come. It's never stored, so it has an id that no row has. Ids
// only order a day's movements of one kind, and a day has just one report.
pub fn estimate(day: Date, barrels: Volume) -> Movement {
  Movement { id: 0, day, kind: :production, barrels }
}

// An estimate of `barrels` for each day after the last that has one, up to and including `through`.
pub fn still_to_come(movements: [Movement], through: Date, barrels: Volume) -> List<Movement> {
  claim if last_day(movements) is some(last) {
    result.size == max(through.day_number() - last.day_number(), 0) and every at, report in result {
      report.day.day_number() == last.day_number() + 1 + at
        and report.kind is :production
        and report.barrels == barrels
    }
  }

  first = last_day(movements)?.plus_days(1) else return []
  first.through(through).map(day => estimate(day, barrels))
}

// Whether there are reports before and after the day with this `day_number`, but none for it.
pub spec fn is_skipped(movements: [Movement], day: Int) -> Bool {
  movements.any(each => each.kind is :production and each.day.day_number() < day)
    and movements.any(each => each.kind is :production and each.day.day_number() > day)
    and not movements.any(each => each.kind is :production and each.day.day_number() == day)
}

// Whether the report for `day` is the only one, or another is for the day before or the day after.
pub spec fn opens_no_gap(movements: [Movement], day: Int) -> Bool {
  movements.all(each => each.kind is not :production or each.day.day_number() == day)
    or movements.any(each => each.kind is :production and (each.day.day_number() - day).abs() == 1)
}

// Finds the earliest day that's skipped between two reports.
pub fn first_skipped(movements: [Movement]) -> Date? {
  proved require books.is_in_order(movements)
  claim if result is some(found) { is_skipped(movements, found.day_number()) }
  claim every day: Int {
    if is_skipped(movements, day) { result is some(found) and found.day_number() <= day }
  }

  var latest: Date? = none
  for at, movement in movements {
    invariant every day: Int { not is_skipped(movements[..at], day) }
    invariant match latest {
      some(last) => movements[..at].any(each => each.kind is :production and each.day == last)
        and movements[..at].all(each => each.kind is not :production or each.day <= last)
      none => movements[..at].all(each => each.kind is not :production)
    }

    if movement.kind is not :production { continue }
    if latest?.plus_days(1) is some(next) and next < movement.day { return next }
    latest = movement.day
  }

  none
}

// The first and the last of some days that have been reported.
pub data Span { first: Date, last: Date }

// If the report for `day` is cut off from all the others, returns the days that they span.
pub fn cut_off_from(movements: [Movement], day: Date) -> Span? {
  claim (result is none) == opens_no_gap(movements, day.day_number())

  others = movements.filter(each => each.kind is :production and each.day != day)
  if others.any(each => (each.day.day_number() - day.day_number()).abs() == 1) { return none }
  days = others.map(each => each.day)
  Span { first: try days.min(), last: try days.max() }
}
