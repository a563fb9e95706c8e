// The badge beside a ticked section on the form, which says what the report will do there.
import ../../src/histories { History }
import ../../src/strips { Status }
import ./answers { Answers, reached, reaches }

pub table Outcome | label: Str              | tone: Literal {
  all_clear       | "All clear"             | "success"
  trouble_met     | "Trouble met"           | "danger"
  trouble_stays   | "Earlier trouble stays" | "warning"
  too_early       | "Needs a later walk"    | "muted"
  closed          | "Closed"                | "warning"
}

pub fn outcome(given: Answers, status: Status, history: History, walked_at: Moment?) -> Outcome {
  spec leaves_trouble = any it in history.standing { not reaches(given.gone, walked_at, it.id) }
  spec outlasts_trouble = every it in history.endings {
    reaches(given.gone, walked_at, it.id) or it.at <= (walked_at else it.at)
  }

  spec is_late_enough = outlasts_trouble
    and if history.reopening is some(at) { at <= (walked_at else at) }
  claim (result is :closed) == (status is :closed(_, _))
  claim if result is not :closed { (result is :trouble_met) == (given.met.size > 0) }
  claim if result is not :closed {
    (result is :trouble_stays) == (given.met.is_empty() and leaves_trouble)
  }

  claim if result is not :closed {
    (result is :all_clear) == (given.met.is_empty() and not leaves_trouble and is_late_enough)
  }

  if status is :closed(_, _) { return :closed }
  if not given.met.is_empty() { return :trouble_met }
  gone = reached(given.gone, walked_at)
  if history.standing.any(sighting => not gone.has(sighting.id)) { return :trouble_stays }

  is_too_early =
    is_before_trouble_ended(given, history, walked_at) or is_before_reopening(history, walked_at)
  if is_too_early { :too_early } else { :all_clear }
}

pub fn is_before_trouble_ended(given: Answers, history: History, walked_at: Moment?) -> Bool {
  at = walked_at else return false
  gone = reached(given.gone, walked_at)
  history.endings.any(ending => at < ending.at and not gone.has(ending.id))
}

pub fn is_before_reopening(history: History, walked_at: Moment?) -> Bool {
  walked_at is some(at) and history.reopening is some(reopened_at) and at < reopened_at
}
