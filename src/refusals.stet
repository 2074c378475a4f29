// The codes and words with which the rules refuse a request.
import error
import time { Date }
import ./books { Problem }

pub fn impossible(problem: Problem) -> error.Error {
  match problem {
    :no_owners(day) =>
      error.conflict("Nobody would own the oil produced on {written(day)}.", code: "no_owners")
    :no_terms(day) =>
      error.conflict("No terms would cover a loading on {written(day)}.", code: "no_terms")
    :not_enough_oil(day) => error.conflict(
      "More oil would leave the tanks on {written(day)} than they held.",
      code: "not_enough_oil",
    )
  }
}

pub fn day_skipped(day: Date) -> error.Error {
  error.conflict("The production of {written(day)} hasn't been reported.", code: "day_skipped")
}

// An error's sentence can hold numbers, but not a Date.
pub fn written(day: Date) -> error.Sentence {
  "{day.year}-{day.month / 10}{day.month % 10}-{day.day / 10}{day.day % 10}"
}
