// Which days have a production report. The forecast only estimates the days after the last one, so
// the oil of a day that's skipped between two reports would be counted nowhere.
import ./books { Movement }

// Whether there are reports before and after the day with this `day_number`, but none for it.
pub spec fn is_skipped(movements: [Movement], day: Int) -> Bool {
  movements.any(each => each.kind is :production and each.day.day_number() < day)
    and movements.any(each => each.kind is :production and each.day.day_number() > day)
    and not movements.any(each => each.kind is :production and each.day.day_number() == day)
}

// Whether the report for `day` is the only one, or another is for the day before or the day after.
pub spec fn opens_no_gap(movements: [Movement], day: Int) -> Bool {
  movements.all(each => each.kind is not :production or each.day.day_number() == day)
    or movements.any(each => each.kind is :production and (each.day.day_number() - day).abs() == 1)
}
