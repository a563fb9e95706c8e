// What the report form is told of a section's past, so that it can ask about an earlier walk.
import ../share/reporting { days_to_report }
import ./closures { Effect }
import ./evidence { Ending, Sighting, SightingId, Visit, newest_first }
import ./state { State }
import ./strips { with_closures }
import ./visits { is_all_that_stands }

// What the form knows of a section's trouble. Some that's no longer on the strip may have stood at
// the time of an earlier walk, which then doesn't make the section clear. `faded` has what the form
// may have to ask about, and `endings` and `reopening` let its badge say what the walk will do.
pub data History {
  standing: List<Sighting>,
  blocking: List<SightingId>,
  faded: List<Sighting>,
  endings: List<Ending>,
  reopening: Moment?,
}

pub fn history(db: State, section_id: Str, standing: [Sighting], now: Moment) -> History {
  claim result.standing == standing and is_all_that_faded(db, section_id, result.faded, now)

  found = visits.to_section(db, section_id)
  earliest = now - 24h * days_to_report
  History {
    standing,
    blocking: evidence.still_blocking(found, standing),
    faded: newest_first(evidence.faded_since(found, earliest, now)),
    endings: evidence.unchecked_endings(found, earliest),
    reopening: unchecked_reopening(found, closures.effect(db, section_id, now)),
  }
}

// Returns when the section reopened, unless a walk has found nothing wrong since.
fn unchecked_reopening(found: [Visit], effect: Effect) -> Moment? {
  :reopened(at) = effect else return none
  if evidence.last_clean_walk(found) is some(walked_at) and walked_at >= at { none } else { at }
}

// This goes on from `evidence.endings_foretell_the_strip`. If its trouble allows it, a clean walk
// makes an open section clear just if it isn't before the reopening that the form was sent.
pub proof fn reopening_foretells_the_strip(
  before: [Visit],
  after: [Visit],
  added: Visit,
  effect: Effect,
  now: Moment,
) {
  require every visit: Visit { after.has(visit) == (before.has(visit) or visit == added) }
  require added.met.is_empty() and effect is not :closed(_)
  claim if evidence.condition(after, now) is :clear(at) {
    (with_closures(:clear(at), effect) is :clear(_))
      == ((unchecked_reopening(before, effect) else added.walked_at) <= added.walked_at)
  }
}

// ## What the claims mean

pub spec fn is_true_history(db: State, id: Str, sent: History, now: Moment) -> Bool {
  is_all_that_stands(db, id, sent.standing, now) and is_all_that_faded(db, id, sent.faded, now)
}

// It hadn't faded by the earliest walk that can be reported, and has since.
spec fn is_all_that_faded(db: State, id: Str, sightings: [Sighting], now: Moment) -> Bool {
  every it: Sighting {
    sightings.has(it)
      == (visits.stands(db, id, it, now - 24h * 14) and not visits.stands(db, id, it, now))
  }
}
