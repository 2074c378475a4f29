// The codes and words with which the rules refuse a request.
import error
import time { Date }
import ./books { Problem }
import ./reported { Span }
import ./turn { Breach }

pub fn impossible(problem: Problem) -> error.Error {
  match problem {
    :no_owners(day) =>
      error.conflict("Nobody would own the oil produced on {written(day)}.", code: "no_owners")
    :no_terms(day) =>
      error.conflict("No terms would cover a loading on {written(day)}.", code: "no_terms")
    :not_enough_oil(day) => error.conflict(
      "More oil would leave the tanks on {written(day)} than they held.",
      code: "not_enough_oil",
    )
  }
}

pub fn day_skipped(day: Date) -> error.Error {
  error.conflict("The production of {written(day)} hasn't been reported.", code: "day_skipped")
}

pub fn would_skip_a_day(others: Span) -> error.Error {
  error.conflict(
    "That would skip a day. The first day reported is {written(others.first)}, and the last is {written(others.last)}.",
    code: "day_skipped",
  )
}

pub fn out_of_order() -> error.Error {
  error.conflict("A later loading is already recorded.", code: "out_of_order")
}

pub fn report_needed(day: Date) -> error.Error {
  error.conflict(
    "That loading can't be judged until the production of {written(day)} is reported.",
    code: "report_needed",
  )
}

pub fn in_breach(breach: Breach, entitled_id: Int?) -> error.Error {
  match breach {
    :barred(:over_limit) =>
      error.conflict("That would put the partner further ahead than the limit.", code: "over_limit")
    :barred(:no_share) =>
      error.conflict("That partner has no share, and too little oil left.", code: "no_share")
    :barred(:passed) => error.conflict("That partner has passed that day.", code: "passed")
    :out_of_turn => {
      id = entitled_id else panic("the lifter was eligible, so somebody was next")
      error.conflict("It's the turn of partner {id}.", code: "out_of_turn")
    }
  }
}

// An error's sentence can hold numbers, but not a Date.
fn written(day: Date) -> error.Sentence {
  "{day.year}-{day.month / 10}{day.month % 10}-{day.day / 10}{day.day % 10}"
}
