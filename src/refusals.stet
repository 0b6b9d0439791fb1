// The checks that come before a draw, with the words that a cook is given when one fails.
import calls
import time { Date }
import ../share/weights { weight_text }
import ./summaries { Summary }

// Changes are made one at a time, so what this finds is still there when the draw is saved.
pub fn check_holds(container: Summary, grams: Int) {
  claim succeeds == (0 < container.grams_left and grams <= container.grams_left)

  if container.grams_left <= 0 { fail already_empty(container) }
  if grams > container.grams_left {
    (left, wanted) = (weight_text(container.grams_left), weight_text(grams))
    fail calls.invalid("{container.title} has only {left} left, and you asked for {wanted}.")
  }
}

pub fn already_empty(container: Summary) -> calls.CallError {
  calls.invalid("{container.title} is already empty.")
}

pub fn check_in_date(container: Summary, today: Date) {
  claim succeeds == (today <= container.last_day)

  if container.last_day < today {
    fail calls.invalid("{container.title} is past its last good day, and has to be thrown out.")
  }
}
