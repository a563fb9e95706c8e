// What the reports on one section add up to. A section's condition is never saved. It's worked out
// here each time that it's read, so the order in which reports arrive makes no difference to it.
import json { Json }

// A report names each kind at most once for a section, so this picks out one of its sightings.
pub data SightingId { report_id: Text, kind_id: Text }

// One hiker's meeting with one kind of trouble. `fades_at` is none if it lasts until it's cleared.
// `was_impassable` says that they couldn't get past it. It then blocks the way unless it's eased.
pub data Sighting {
  id: SightingId,
  seen_at: Moment,
  fades_at: Moment?,
  note: Text,
  was_impassable: Bool = false,
}

// Open pages, and the answers that are kept on devices, have that field under its old name.
pub Sighting is Json { was_impassable as "is_blocking" }

// What one report says about the section.
pub data Visit {
  walked_at: Moment,
  met: List<Sighting>,
  gone: List<SightingId>,
  eased: List<SightingId> = [],
}

// `blocking` names those of the standing sightings that still block the way.
pub type Condition =
  | troubled(standing: List<Sighting>, blocking: List<SightingId>)
  | clear(walked_at: Moment)
  | unknown(last_to_fade: Sighting?)

pub fn condition(visits: [Visit], now: Moment) -> Condition {
  // The trouble that's shown is exactly the trouble that stands.
  claim every sighting: Sighting { shows(result, sighting) == stands(visits, sighting, now) }
  claim if result is :troubled(standing, _) { not standing.is_empty() }

  claim every id: SightingId {
    shows_as_blocking(result, id) == any it: Sighting { it.id == id and blocks(visits, it, now) }
  }

  // It's clear only if a walk vouches for it, and it's unknown only if none does.
  claim if result is :clear(at) {
    any visit in visits { visit.walked_at == at and vouches(visits, visit) }
  }

  claim if result is :unknown(_) {
    every visit in visits { not vouches(visits, visit) }
  }

  // The age that's shown is the latest clean walk's, or that of the trouble that faded last.
  claim if result is :clear(at) {
    every visit in visits {
      if visit.met.is_empty() { visit.walked_at <= at }
    }
  }

  claim if result is :unknown(last) { is_last_to_fade(visits, last, now) }

  standing = not_reported_gone(visits, none).filter(sighting => not sighting.has_faded(now))
  if not standing.is_empty() { return :troubled(standing, still_blocking(visits, standing)) }
  if last_clean_walk(visits) is some(at) and is_after_all_trouble(visits, at) { return :clear(at) }

  :unknown(not_reported_gone(visits, none).max_by(sighting => sighting.fades_at else now))
}

pub fn still_blocking(visits: [Visit], standing: [Sighting]) -> List<SightingId> {
  claim every id: SightingId {
    result.has(id)
      == (not was_eased(visits, id) and any it in standing { it.id == id and it.was_impassable })
  }

  eased = Set.of(visits.flat_map(visit => visit.eased))
  standing.filter_map(it => if it.was_impassable and not eased.has(it.id) {
    some(it.id)
  } else {
    none
  })
}

fn is_after_all_trouble(visits: [Visit], at: Moment) -> Bool {
  claim result == all_had_ended(visits, at)

  not_reported_gone(visits, at).all(sighting => sighting.has_faded(at))
}

fn Sighting.has_faded(self, at: Moment) -> Bool { @fades_at is some(end) and end <= at }

// Returns the sightings that no walk has reported gone, or none that was made by `deadline`.
fn not_reported_gone(visits: [Visit], deadline: Moment?) -> List<Sighting> {
  claim every sighting: Sighting {
    result.has(sighting)
      == (was_met(visits, sighting) and not was_cleared(visits, sighting.id, deadline))
  }

  gone = reported_gone(visits, deadline)
  visits.flat_map(visit => visit.met).filter(sighting => not gone.has(sighting.id))
}

fn reported_gone(visits: [Visit], deadline: Moment?) -> Set<SightingId> {
  claim every id: SightingId { result.has(id) == was_cleared(visits, id, deadline) }

  in_time = visits.filter(visit => visit.walked_at <= (deadline else visit.walked_at))
  Set.of(in_time.flat_map(visit => visit.gone))
}

pub fn last_clean_walk(visits: [Visit]) -> Moment? {
  claim if result is some(at) {
    any visit in visits { visit.met.is_empty() and visit.walked_at == at }
  }

  claim every visit in visits {
    if visit.met.is_empty() { result is some(at) and visit.walked_at <= at }
  }

  visits.filter(visit => visit.met.is_empty()).map(visit => visit.walked_at).max()
}

pub fn newest_first(sightings: [Sighting]) -> List<Sighting> {
  claim every it: Sighting { result.has(it) == sightings.has(it) }
  claim is_newest_first(result)

  var sorted = sightings.sorted_by(it => it.seen_at)
  sorted.reverse()
  sorted
}

// ## What a walk that's reported late would do

// Returns the trouble that has faded after `since` and by `now`, and that nobody has reported gone.
pub fn faded_since(visits: [Visit], since: Moment, now: Moment) -> List<Sighting> {
  claim every it: Sighting {
    result.has(it) == (was_left(visits, it) and has_expired(it, now) and not has_expired(it, since))
  }

  not_reported_gone(visits, none).filter(it => it.has_faded(now) and not it.has_faded(since))
}

// When a sighting fades or was first reported gone, whichever is sooner.
pub data Ending { id: SightingId, at: Moment }

// Returns the endings that come after both `earliest` and the last clean walk.
pub fn unchecked_endings(visits: [Visit], earliest: Moment) -> List<Ending> {
  endings_after(visits, max(last_clean_walk(visits) else earliest, earliest))
}

fn endings_after(visits: [Visit], since: Moment) -> List<Ending> {
  claim every ending in result {
    since < ending.at and any it: Sighting { was_met(visits, it) and is_end_of(visits, it, ending) }
  }

  claim every it: Sighting {
    if was_met(visits, it)
        and not had_ended(visits, it, since)
        and (it.fades_at is not none or was_cleared(visits, it.id, none)) {
      any ending in result { is_end_of(visits, it, ending) }
    }
  }

  cleared_at = first_clearings(visits)
  not_reported_gone(visits, since).filter_map(sighting => {
    at = try sooner(sighting.fades_at, cleared_at.get(sighting.id))
    if at > since { some(Ending { id: sighting.id, at }) } else { none }
  })
}

fn sooner(one: Moment?, other: Moment?) -> Moment? {
  (some(a), some(b)) = (one, other) else return one else other
  min(a, b)
}

// One walk's report that a sighting was gone.
data Clearing { id: SightingId, at: Moment }

fn first_clearings(visits: [Visit]) -> Map<SightingId, Moment> {
  claim are_first_clearings(visits, result)

  all = visits.flat_map(visit => visit.gone.map(id => Clearing { id, at: visit.walked_at }))
  first_of_each(all)
}

fn first_of_each(clearings: [Clearing]) -> Map<SightingId, Moment> {
  claim every id, at in result { clearings.has(Clearing { id, at }) }
  claim every it in clearings { result.get(it.id) is some(first) and first <= it.at }

  var firsts = Map<SightingId, Moment>()
  for clearing in clearings {
    firsts[clearing.id] = min(firsts.get(clearing.id) else clearing.at, clearing.at)
  }

  firsts
}

// The report form's badge rests on this. A clean walk that leaves no trouble standing makes its
// section clear just if it names, or comes after, each of the endings that the form was sent.
pub proof fn endings_foretell_the_strip(
  before: [Visit],
  after: [Visit],
  added: Visit,
  earliest: Moment,
  now: Moment,
) {
  require every visit: Visit { after.has(visit) == (before.has(visit) or visit == added) }
  require added.met.is_empty() and earliest <= added.walked_at
  claim if condition(after, now) is not :troubled(_, _) {
    (condition(after, now) is :clear(_)) == every ending in unchecked_endings(before, earliest) {
      added.gone.has(ending.id) or ending.at <= added.walked_at
    }
  }

  // It all turns on whether the trouble had ended by the latest clean walk, counting the new one.
  latest = max(last_clean_walk(before) else added.walked_at, added.walked_at)
  endings = unchecked_endings(before, earliest)
  prove after.has(added)
  prove last_clean_walk(after) == latest
  prove every it: Sighting { was_met(after, it) == was_met(before, it) }
  prove every it: Sighting {
    had_ended(after, it, latest) == (had_ended(before, it, latest) or added.gone.has(it.id))
  }

  if condition(after, now) is :troubled(_, _) { return }
  prove every id: SightingId {
    was_cleared(after, id, none) == (was_cleared(before, id, none) or added.gone.has(id))
  }

  prove if all_had_ended(after, latest) {
    every ending in endings { added.gone.has(ending.id) or ending.at <= latest }
  }
}

// ## What must never happen to a hiker

// Nobody sets out on a "clear" section that only looks so because its trouble has run out of time.
pub proof fn waiting_never_clears(visits: [Visit], now: Moment, later: Moment) {
  require every visit in visits { visit.walked_at <= now }
  claim if condition(visits, later) is :clear(_) { condition(visits, now) is :clear(_) }

  prove if condition(visits, now) is :troubled(all, _) { stands(visits, all[0], now) }
}

// Nobody's warning is wiped out by a report whose author didn't know of it.
pub proof fn unnamed_trouble_survives(
  before: [Visit],
  after: [Visit],
  added: Visit,
  sighting: Sighting,
  now: Moment,
) {
  require every visit: Visit { after.has(visit) == (before.has(visit) or visit == added) }
  claim if shows(condition(before, now), sighting) and not added.gone.has(sighting.id) {
    shows(condition(after, now), sighting)
  }
}

// Nobody is told that there's a way through on the word of a hiker who didn't know what blocked it.
pub proof fn unnamed_trouble_still_blocks(
  before: [Visit],
  after: [Visit],
  added: Visit,
  id: SightingId,
  now: Moment,
) {
  require every visit: Visit { after.has(visit) == (before.has(visit) or visit == added) }
  require not added.gone.has(id) and not added.eased.has(id)
  claim if shows_as_blocking(condition(before, now), id) {
    shows_as_blocking(condition(after, now), id)
  }
}

// ## What the claims mean
// These follow the spec's words, and share nothing with the code above.

pub spec fn shows(shown: Condition, sighting: Sighting) -> Bool {
  shown is :troubled(standing, _) and standing.has(sighting)
}

pub spec fn shows_as_blocking(shown: Condition, id: SightingId) -> Bool {
  shown is :troubled(_, blocking) and blocking.has(id)
}

spec fn blocks(visits: [Visit], sighting: Sighting, now: Moment) -> Bool {
  stands(visits, sighting, now) and sighting.was_impassable and not was_eased(visits, sighting.id)
}

spec fn stands(visits: [Visit], sighting: Sighting, now: Moment) -> Bool {
  was_met(visits, sighting)
    and not was_cleared(visits, sighting.id, none)
    and not has_expired(sighting, now)
}

// The walk found nothing wrong, and all the trouble that was ever reported had ended by then.
spec fn vouches(visits: [Visit], walk: Visit) -> Bool {
  walk.met.is_empty() and all_had_ended(visits, walk.walked_at)
}

// Trouble that was reported gone didn't fade, so `last` is none if that's all there ever was.
spec fn is_last_to_fade(visits: [Visit], last: Sighting?, now: Moment) -> Bool {
  (if last is some(faded) { was_left(visits, faded) and has_expired(faded, now) })
    and every other: Sighting {
      if was_left(visits, other) { last?.fades_at is some(end) and has_expired(other, end) }
    }
}

spec fn was_left(visits: [Visit], sighting: Sighting) -> Bool {
  was_met(visits, sighting) and not was_cleared(visits, sighting.id, none)
}

spec fn all_had_ended(visits: [Visit], at: Moment) -> Bool {
  every sighting: Sighting {
    if was_met(visits, sighting) { had_ended(visits, sighting, at) }
  }
}

spec fn had_ended(visits: [Visit], sighting: Sighting, at: Moment) -> Bool {
  has_expired(sighting, at) or was_cleared(visits, sighting.id, at)
}

spec fn is_end_of(visits: [Visit], sighting: Sighting, ending: Ending) -> Bool {
  ending.id == sighting.id
    and every at: Moment { had_ended(visits, sighting, at) == (ending.at <= at) }
}

spec fn are_first_clearings(visits: [Visit], cleared_at: Map<SightingId, Moment>) -> Bool {
  every id: SightingId {
    every deadline: Moment? {
      was_cleared(visits, id, deadline)
        == (cleared_at.get(id) is some(first) and first <= (deadline else first))
    }
  }
}

pub spec fn was_met(visits: [Visit], sighting: Sighting) -> Bool {
  any visit in visits { visit.met.has(sighting) }
}

pub spec fn was_cleared(visits: [Visit], id: SightingId, deadline: Moment?) -> Bool {
  any visit in visits {
    visit.gone.has(id) and not (deadline is some(at) and at < visit.walked_at)
  }
}

pub spec fn was_eased(visits: [Visit], id: SightingId) -> Bool {
  any visit in visits { visit.eased.has(id) }
}

pub spec fn has_expired(sighting: Sighting, at: Moment) -> Bool {
  if sighting.fades_at is some(end) { not at < end } else { false }
}

pub spec fn is_newest_first(sightings: [Sighting]) -> Bool {
  every j in 0..sightings.size {
    every i in 0..j { sightings[i].seen_at >= sightings[j].seen_at }
  }
}
