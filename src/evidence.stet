// What the reports on one section add up to. A section's condition is never saved. It's worked out
// here each time that it's read, so the order in which reports arrive makes no difference to it.

// A report names each kind at most once for a section, so this picks out one of its sightings.
pub data SightingId { report_id: Text, kind_id: Text }

// One hiker's meeting with one kind of trouble. `fades_at` is none if it lasts until it's cleared.
pub data Sighting { id: SightingId, seen_at: Moment, fades_at: Moment?, note: Text }

// What one report says about the section.
pub data Visit { walked_at: Moment, met: List<Sighting>, gone: List<SightingId> }

pub type Condition =
  | troubled(standing: List<Sighting>)
  | clear(walked_at: Moment)
  | unknown(last_to_fade: Sighting?)

pub fn condition(visits: [Visit], now: Moment) -> Condition {
  // The trouble that's shown is exactly the trouble that stands.
  claim every sighting: Sighting { shows(result, sighting) == stands(visits, sighting, now) }
  claim if result is :troubled(standing) { not standing.is_empty() }

  // It's clear only if a walk vouches for it, and it's unknown only if none does.
  claim if result is :clear(at) {
    any visit in visits { visit.walked_at == at and vouches(visits, visit) }
  }

  claim if result is :unknown(_) {
    every visit in visits { not vouches(visits, visit) }
  }

  // The age that's shown is the latest clean walk's, or that of the trouble that faded last.
  claim if result is :clear(at) {
    every visit in visits {
      if visit.met.is_empty() { visit.walked_at <= at }
    }
  }

  claim if result is :unknown(last) { is_last_to_fade(visits, last, now) }

  standing = not_reported_gone(visits, none).filter(sighting => not sighting.has_faded(now))
  if not standing.is_empty() { return :troubled(standing) }
  if last_clean_walk(visits) is some(at) and is_after_all_trouble(visits, at) { return :clear(at) }

  :unknown(not_reported_gone(visits, none).max_by(sighting => sighting.fades_at else now))
}

fn is_after_all_trouble(visits: [Visit], at: Moment) -> Bool {
  claim result == all_had_ended(visits, at)

  not_reported_gone(visits, at).all(sighting => sighting.has_faded(at))
}

fn Sighting.has_faded(self, at: Moment) -> Bool { @fades_at is some(end) and end <= at }

// Returns the sightings that no walk has reported gone, or none that was made by `deadline`.
fn not_reported_gone(visits: [Visit], deadline: Moment?) -> List<Sighting> {
  claim every sighting: Sighting {
    result.has(sighting)
      == (was_met(visits, sighting) and not was_cleared(visits, sighting.id, deadline))
  }

  gone = reported_gone(visits, deadline)
  visits.flat_map(visit => visit.met).filter(sighting => not gone.has(sighting.id))
}

fn reported_gone(visits: [Visit], deadline: Moment?) -> Set<SightingId> {
  claim every id: SightingId { result.has(id) == was_cleared(visits, id, deadline) }

  in_time = visits.filter(visit => visit.walked_at <= (deadline else visit.walked_at))
  Set.of(in_time.flat_map(visit => visit.gone))
}

fn last_clean_walk(visits: [Visit]) -> Moment? {
  claim if result is some(at) {
    any visit in visits { visit.met.is_empty() and visit.walked_at == at }
  }

  claim every visit in visits {
    if visit.met.is_empty() { result is some(at) and visit.walked_at <= at }
  }

  visits.filter(visit => visit.met.is_empty()).map(visit => visit.walked_at).max()
}

// ## What must never happen to a hiker

// Nobody sets out on a "clear" section that only looks so because its trouble has run out of time.
pub proof fn waiting_never_clears(visits: [Visit], now: Moment, later: Moment) {
  require every visit in visits { visit.walked_at <= now }
  claim if condition(visits, later) is :clear(_) { condition(visits, now) is :clear(_) }
}

// Nobody's warning is wiped out by a report whose author didn't know of it.
pub proof fn unnamed_trouble_survives(
  before: [Visit],
  after: [Visit],
  added: Visit,
  sighting: Sighting,
  now: Moment,
) {
  require every visit: Visit { after.has(visit) == (before.has(visit) or visit == added) }
  claim if shows(condition(before, now), sighting) and not added.gone.has(sighting.id) {
    shows(condition(after, now), sighting)
  }
}

// ## What the claims mean
// These follow the spec's words, and share nothing with the code above.

pub spec fn shows(shown: Condition, sighting: Sighting) -> Bool {
  shown is :troubled(standing) and standing.has(sighting)
}

spec fn stands(visits: [Visit], sighting: Sighting, now: Moment) -> Bool {
  was_met(visits, sighting)
    and not was_cleared(visits, sighting.id, none)
    and not has_expired(sighting, now)
}

// The walk found nothing wrong, and all the trouble that was ever reported had ended by then.
spec fn vouches(visits: [Visit], walk: Visit) -> Bool {
  walk.met.is_empty() and all_had_ended(visits, walk.walked_at)
}

// Trouble that was reported gone didn't fade, so `last` is none if that's all there ever was.
spec fn is_last_to_fade(visits: [Visit], last: Sighting?, now: Moment) -> Bool {
  (if last is some(faded) { was_left(visits, faded) and has_expired(faded, now) })
    and every other: Sighting {
      if was_left(visits, other) { last?.fades_at is some(end) and has_expired(other, end) }
    }
}

spec fn was_left(visits: [Visit], sighting: Sighting) -> Bool {
  was_met(visits, sighting) and not was_cleared(visits, sighting.id, none)
}

spec fn all_had_ended(visits: [Visit], at: Moment) -> Bool {
  every sighting: Sighting {
    if was_met(visits, sighting) {
      has_expired(sighting, at) or was_cleared(visits, sighting.id, at)
    }
  }
}

pub spec fn was_met(visits: [Visit], sighting: Sighting) -> Bool {
  any visit in visits { visit.met.has(sighting) }
}

pub spec fn was_cleared(visits: [Visit], id: SightingId, deadline: Moment?) -> Bool {
  any visit in visits {
    visit.gone.has(id) and not (deadline is some(at) and at < visit.walked_at)
  }
}

pub spec fn has_expired(sighting: Sighting, at: Moment) -> Bool {
  if sighting.fades_at is some(end) { not at < end } else { false }
}
