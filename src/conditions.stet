// Each walk as it stands now. Nothing here depends on who is asking, so the server works it out
// once for all the pages that are following it.
import calls
import codec
import sha256
import server/backend { Now }
import ../share/reporting { days_to_report }
import ../share/trouble { Symbol }
import ./closures { Effect }
import ./evidence { Ending, Sighting, SightingId, Visit }
import ./state { Kilometers, State }
import ./visits

// The first screen is sent one for every walk, so this holds no sightings, and none of their notes.
pub data WalkStatus { key id: Text, name: Text, about: Text, sections: List<SectionStatus> }
pub data SectionStatus { key id: Text, name: Text, length: Kilometers, status: Status }

// A `reopened` section is unknown too, but the last thing to end there was a closure.
pub type Status =
  | troubled(List<Standing>)
  | clear(walked_at: Moment)
  | unknown(Faded?)
  | closed(since: Moment, standing: List<Standing>)
  | reopened(at: Moment)

// All of one kind of trouble that stands on a section. `seen_at` is when it was last seen.
// `blocked_at` is the time of its latest sighting that still blocks the way, if any does.
pub data Standing {
  key kind_id: Text,
  name: Text,
  symbol: Symbol,
  seen_at: Moment,
  fading: Fading?,
  blocked_at: Moment?,
  stamp: Stamp,
}

// Tells which sightings a Standing stood for, and is the same size however many there were.
// Reports' ids sort in the order of their saving, so none of them is from after `last_report_id`.
pub data Stamp { last_report_id: Text, digest: Text }

pub data Fading { at: Moment, percent_left: Int }
pub data Faded { name: Text, seen_at: Moment, faded_at: Moment }

export query all_walks(db: State, now: Now) -> List<WalkStatus> by anyone {
  claim if succeeds {
    every sent in result { is_true_of_walk(db, sent, now) }
  }

  claim if succeeds {
    every id: Text {
      if db.walks.row(id) is not none {
        any sent in result { sent.id == id }
      }
    }
  }

  db.walks.all().keys().map(id => walk_in_full(db, id, now).walk)
}

// `sightings` has those that stand, by section, and newest first.
pub data WalkInFull { walk: WalkStatus, sightings: Map<Text, List<Sighting>> }

export query walk(db: State, now: Now, id: Text) -> WalkInFull by anyone {
  claim if succeeds { result.walk.id == id and is_true_in_full(db, result, now) }

  walk_in_full(db, id, now)
}

// What the form knows of a section's trouble. Some that's no longer on the strip may have stood at
// the time of an earlier walk, which then doesn't make the section clear. `faded` has what the form
// may have to ask about, and `endings` and `reopening` let its badge say what the walk will do.
pub data History {
  standing: List<Sighting>,
  blocking: List<SightingId>,
  faded: List<Sighting>,
  endings: List<Ending>,
  reopening: Moment?,
}

pub data WalkToReport { walk: WalkStatus, histories: Map<Text, History> }

export query to_report(db: State, now: Now, id: Text) -> WalkToReport {
  claim if succeeds {
    result.walk.id == id and is_true_of_walk(db, result.walk, now)
  }

  claim if succeeds {
    every section in result.walk.sections {
      result.histories.get(section.id) is some(sent) and is_true_history(db, section.id, sent, now)
    }
  }

  full = walk_in_full(db, id, now)
  histories = Map.of(full.walk.sections, section => {
    (section.id, history(db, section.id, full.sightings[section.id], now))
  })

  WalkToReport { walk: full.walk, histories }
}

// `sightings` is newest first, and `blocks` says whether any of those still blocks the way.
// `asked_at` is by the server's clock, since a device's may be wrong.
pub data TroubleToTickOff { sightings: List<Sighting>, blocks: Bool, asked_at: Moment }

// Returns the sightings that a row of the Trouble table stood for. That row may be out of date, and
// "It's gone" mustn't reach a sighting that has been saved or come back since.
export query to_tick_off(
  db: State,
  now: Now,
  section_id: Text,
  kind_id: Text,
  shown: Stamp,
) -> TroubleToTickOff {
  claim if succeeds { stamp(result.sightings) == shown and result.asked_at == now }
  claim if succeeds { is_newest_first(result.sightings) }
  claim if succeeds {
    every it: Sighting {
      result.sightings.has(it)
        == (it.id.kind_id == kind_id
          and it.id.report_id <= shown.last_report_id
          and visits.stands(db, section_id, it, now))
    }
  }

  claim if succeeds {
    result.blocks == any it in result.sightings { visits.blocks(db, section_id, it.id, now) }
  }

  changed = "The reports of that trouble have changed. Have another look at the table."
  :troubled(all, blocking) = visits.condition(db, section_id, now) else fail calls.invalid(changed)
  sightings = newest_first(
    all.filter(it => it.id.kind_id == kind_id and it.id.report_id <= shown.last_report_id)
  )

  if stamp(sightings) != shown { fail calls.invalid(changed) }

  blocking_ids = Set.of(blocking)
  TroubleToTickOff {
    sightings,
    blocks: sightings.any(it => blocking_ids.has(it.id)),
    asked_at: now,
  }
}

fn stamp(sightings: [Sighting]) -> Stamp {
  report_ids = sightings.map(it => it.id.report_id)
  digest = sha256.sha256(report_ids.join(" "))
  Stamp { last_report_id: report_ids.max() else "", digest: codec.hex(digest[..8]) }
}

fn history(db: State, section_id: Str, standing: [Sighting], now: Moment) -> History {
  claim result.standing == standing and is_all_that_faded(db, section_id, result.faded, now)

  found = visits.to_section(db, section_id)
  earliest = now - 24h * days_to_report
  History {
    standing,
    blocking: evidence.still_blocking(found, standing),
    faded: newest_first(evidence.faded_since(found, earliest, now)),
    endings: evidence.unchecked_endings(found, earliest),
    reopening: unchecked_reopening(found, closures.effect(db, section_id, now)),
  }
}

// Returns when the section reopened, unless a walk has found nothing wrong since.
fn unchecked_reopening(found: [Visit], effect: Effect) -> Moment? {
  :reopened(at) = effect else return none
  if evidence.last_clean_walk(found) is some(walked_at) and walked_at >= at { none } else { at }
}

// This goes on from `evidence.endings_foretell_the_strip`. If its trouble allows it, a clean walk
// makes an open section clear just if it isn't before the reopening that the form was sent.
pub proof fn reopening_foretells_the_strip(
  before: [Visit],
  after: [Visit],
  added: Visit,
  effect: Effect,
  now: Moment,
) {
  require every visit: Visit { after.has(visit) == (before.has(visit) or visit == added) }
  require added.met.is_empty() and effect is not :closed(_)
  claim if evidence.condition(after, now) is :clear(at) {
    (with_closures(:clear(at), effect) is :clear(_))
      == ((unchecked_reopening(before, effect) else added.walked_at) <= added.walked_at)
  }
}

fn walk_in_full(db: State, id: Str, now: Moment) -> WalkInFull {
  claim if succeeds { result.walk.id == id and is_true_in_full(db, result, now) }

  saved = db.walk(id)
  found = saved.section_ids.map(section_id => section_in_full(db, section_id, now))
  sections = found.map(it => it.section)
  WalkInFull {
    walk: WalkStatus { id, name: saved.name, about: saved.about, sections },
    sightings: Map.of(found, it => (it.section.id, it.sightings)),
  }
}

data SectionInFull { section: SectionStatus, sightings: List<Sighting> }

fn section_in_full(db: State, id: Str, now: Moment) -> SectionInFull {
  claim if succeeds {
    result.section.id == id and is_true_of_section(db, result.section, now)
  }

  claim if succeeds {
    is_all_that_stands(db, id, result.sightings, now) and is_newest_first(result.sightings)
  }

  saved = db.section(id)
  found = visits.condition(db, id, now)
  sightings = if found is :troubled(all, _) { newest_first(all) } else { [] }
  prove if found is :troubled(all, _) { visits.stands(db, id, all[0], now) }
  reported: Status = match found {
    :troubled(_, blocking) => :troubled(by_kind(db, sightings, blocking, now))
    :clear(walked_at) => :clear(walked_at)
    :unknown(last) => :unknown(last.map(sighting => faded(db, sighting)))
  }

  prove is_true_without_closures(db, id, reported, now)
  proof closures_are_allowed_for(db, id, reported, now)
  status = with_closures(reported, closures.effect(db, id, now))
  section = SectionStatus { id, name: saved.name, length: saved.length, status }
  SectionInFull { section, sightings }
}

// `reported` is the status that the section would have if it had never been closed.
fn with_closures(take reported: Status, effect: Effect) -> Status {
  match effect {
    :never_closed => reported
    :closed(since) => :closed(since, if reported is :troubled(all) { all } else { [] })
    :reopened(at) => if outlasts_reopening(reported, at) { reported } else { :reopened(at) }
  }
}

// Nobody knows what the works left behind, so a clean walk from before they ended says nothing.
fn outlasts_reopening(reported: Status, reopened_at: Moment) -> Bool {
  match reported {
    :troubled(_) => true
    :clear(walked_at) => walked_at >= reopened_at
    :unknown(some(last)) => last.faded_at > reopened_at
    else => false
  }
}

proof fn closures_are_allowed_for(db: State, id: Str, reported: Status, now: Moment) {
  require is_true_without_closures(db, id, reported, now)
  claim is_true_status(db, id, with_closures(reported, closures.effect(db, id, now)), now)

  match with_closures(reported, closures.effect(db, id, now)) {
    :troubled(_) | :clear(_) => {}
    :unknown(last) => {
      prove lacks_a_later_walk(db, id, now)
      prove faded_after_every_closure(db, id, last, now)
    }
    :closed(_, groups) => {
      prove if reported is not :troubled(_) {
        is_all_that_stands(db, id, List<Sighting>(), now) and sums_up(db, groups, List<Sighting>())
      }

      prove is_true_trouble(db, id, groups, now)
    }
    :reopened(at) => {
      prove lacks_a_later_walk(db, id, now)
      prove every it: Sighting { not visits.stands(db, id, it, at) }
    }
  }
}

fn newest_first(sightings: [Sighting]) -> List<Sighting> {
  claim every it: Sighting { result.has(it) == sightings.has(it) }
  claim is_newest_first(result)

  var sorted = sightings.sorted_by(it => it.seen_at)
  sorted.reverse()
  sorted
}

// The kind that was seen most recently comes first.
fn by_kind(
  db: State,
  sightings: [Sighting],
  blocking: [SightingId],
  now: Moment,
) -> List<Standing> {
  proved require is_newest_first(sightings)
  claim if succeeds { sums_up(db, result, sightings) }
  claim if succeeds {
    every group in result { has_its_kinds_block(group, sightings, blocking) }
  }

  blocking_ids = Set.of(blocking)
  groups = grouped(sightings)
  prove every group in groups {
    every it in sightings { group.has(it) == (it.id.kind_id == group[0].id.kind_id) }
  }

  groups.map(group => standing(db, group, blocking_ids, now))
}

fn grouped(sightings: [Sighting]) -> List<List<Sighting>> {
  proved require is_newest_first(sightings)
  claim every it in sightings {
    any group in result { group.has(it) }
  }

  claim every group in result {
    every it in group { sightings.has(it) }
  }

  claim every group in result { is_led_by_its_latest(group) }
  claim have_leaders_in_order(result)

  var groups = List<List<Sighting>>()
  for at, sighting in sightings {
    invariant every group in groups {
      every it in group { sightings[..at].has(it) }
    }

    match groups.find_where(group => group[0].id.kind_id == sighting.id.kind_id) {
      some(i) => groups[i].push(sighting)
      none => groups.push([sighting])
    }
  }

  groups
}

fn standing(db: State, sightings: [Sighting], blocking: Set<SightingId>, now: Moment) -> Standing {
  claim if succeeds {
    result.kind_id == sightings[0].id.kind_id
      and result.seen_at == sightings[0].seen_at
      and is_named(db, result)
      and fades_with_the_last(sightings, result.fading)
  }

  claim if succeeds {
    every it in sightings {
      if blocking.has(it.id) { result.blocked_at is some(at) and it.seen_at <= at }
    }
  }

  claim if succeeds and result.blocked_at is some(at) {
    any it in sightings { blocking.has(it.id) and it.seen_at == at }
  }

  Sighting { id, seen_at, .. } = sightings[0]
  kind = db.kind(id.kind_id)
  Standing {
    kind_id: id.kind_id,
    name: kind.name,
    symbol: kind.symbol,
    seen_at,
    fading: last_fading(sightings, now),
    blocked_at: sightings.filter(it => blocking.has(it.id)).map(it => it.seen_at).max(),
    stamp: stamp(sightings),
  }
}

// Returns none if any of them lasts until it's cleared.
fn last_fading(sightings: [Sighting], now: Moment) -> Fading? {
  claim if not sightings.is_empty() { fades_with_the_last(sightings, result) }

  var each_one = List<Fading>()
  for sighting in sightings {
    at = try sighting.fades_at
    each_one.push(Fading { at, percent_left: (at - now) * 100 / (at - sighting.seen_at) })
  }

  each_one.max_by(fading => fading.at)
}

fn faded(db: State, sighting: Sighting) -> Faded {
  faded_at = sighting.fades_at else panic("lasting trouble stands until it's cleared")
  Faded { name: db.kind(sighting.id.kind_id).name, seen_at: sighting.seen_at, faded_at }
}

// ## What must never happen to a hiker

// Nobody sets out on a "clear" section that has been shut at any time since it was found clear.
pub proof fn clear_was_never_closed_since(db: State, id: Str, walked_at: Moment, now: Moment) {
  require is_true_status(db, id, :clear(walked_at), now)
  claim every at: Moment {
    if walked_at <= at <= now { not closures.was_closed_at(db, id, at) }
  }
}

// This goes on from `evidence.waiting_never_clears`, for a closure that runs out of time.
pub proof fn waiting_out_a_closure_never_clears(
  db: State,
  id: Str,
  reported: Status,
  now: Moment,
  later: Moment,
) {
  require now <= later and if reported is :clear(walked_at) { walked_at <= now }
  claim if with_closures(reported, closures.effect(db, id, later)) is :clear(_) {
    reported is :clear(_) and with_closures(reported, closures.effect(db, id, now)) is :clear(_)
  }
}

// ## What the claims mean

spec fn is_true_in_full(db: State, sent: WalkInFull, now: Moment) -> Bool {
  is_true_of_walk(db, sent.walk, now) and every section in sent.walk.sections {
    sent.sightings.get(section.id) is some(all)
      and is_all_that_stands(db, section.id, all, now)
      and is_newest_first(all)
  }
}

spec fn is_true_history(db: State, id: Str, sent: History, now: Moment) -> Bool {
  is_all_that_stands(db, id, sent.standing, now) and is_all_that_faded(db, id, sent.faded, now)
}

// It hadn't faded by the earliest walk that can be reported, and has since.
spec fn is_all_that_faded(db: State, id: Str, sightings: [Sighting], now: Moment) -> Bool {
  every it: Sighting {
    sightings.has(it)
      == (visits.stands(db, id, it, now - 24h * 14) and not visits.stands(db, id, it, now))
  }
}

spec fn is_true_of_walk(db: State, sent: WalkStatus, now: Moment) -> Bool {
  db.walks.row(sent.id) is some(saved)
    and sent.name == saved.name
    and sent.sections.size == saved.section_ids.size
    and every i, section in sent.sections {
      section.id == saved.section_ids[i] and is_true_of_section(db, section, now)
    }
}

spec fn is_true_of_section(db: State, sent: SectionStatus, now: Moment) -> Bool {
  saved = db.sections.row(sent.id) else return false
  sent.name == saved.name
    and sent.length == saved.length
    and is_true_status(db, sent.id, sent.status, now)
}

spec fn is_true_status(db: State, id: Str, status: Status, now: Moment) -> Bool {
  stands_here = any it: Sighting { visits.stands(db, id, it, now) }
  is_closed = closures.is_closed(db, id, now)
  (status is :closed(_, _)) == is_closed
    and (status is :troubled(_)) == (stands_here and not is_closed)
    and match status {
      :troubled(groups) => is_true_trouble(db, id, groups, now)
      :clear(at) => visits.is_clear_as_of(db, id, at) and closures.none_ended_after(db, id, at, now)
      :unknown(last) => lacks_a_later_walk(db, id, now)
        and is_last_to_fade(db, id, last, now)
        and faded_after_every_closure(db, id, last, now)
      :closed(since, groups) =>
        closures.is_latest_start(db, id, since, now) and is_true_trouble(db, id, groups, now)
      :reopened(at) => lacks_a_later_walk(db, id, now)
        and closures.is_latest_end(db, id, at, now)
        and every it: Sighting { not visits.stands(db, id, it, at) }
    }
}

spec fn is_true_without_closures(db: State, id: Str, status: Status, now: Moment) -> Bool {
  stands_here = any it: Sighting { visits.stands(db, id, it, now) }
  (status is :troubled(_)) == stands_here and match status {
    :troubled(groups) => is_true_trouble(db, id, groups, now)
    :clear(at) => visits.is_clear_as_of(db, id, at)
    :unknown(last) => is_last_to_fade(db, id, last, now)
      and every at: Moment { not visits.finds_a_walk_that_vouches(db, id, at) }
    :closed(_, _) | :reopened(_) => false
  }
}

spec fn lacks_a_later_walk(db: State, id: Str, now: Moment) -> Bool {
  every at: Moment {
    not (visits.finds_a_walk_that_vouches(db, id, at)
      and closures.none_ended_after(db, id, at, now))
  }
}

spec fn faded_after_every_closure(db: State, id: Str, last: Faded?, now: Moment) -> Bool {
  every end: Moment {
    if closures.one_ended_at(db, id, end, now) { last is some(it) and end < it.faded_at }
  }
}

spec fn is_true_trouble(db: State, id: Str, groups: [Standing], now: Moment) -> Bool {
  says_what_blocks = every group in groups {
    has_the_age_of_its_block(db, id, group, now)
      and (group.blocked_at is not none) == any it: SightingId {
        it.kind_id == group.kind_id and visits.blocks(db, id, it, now)
      }
  }

  says_what_blocks and any all: List<Sighting> {
    is_all_that_stands(db, id, all, now) and sums_up(db, groups, all)
  }
}

spec fn has_the_age_of_its_block(db: State, id: Str, group: Standing, now: Moment) -> Bool {
  at = group.blocked_at else return true
  (any it: Sighting {
    still_blocks(db, id, group.kind_id, it, now) and it.seen_at == at
  })
    and every it: Sighting {
      if still_blocks(db, id, group.kind_id, it, now) { it.seen_at <= at }
    }
}

spec fn still_blocks(db: State, id: Str, kind_id: Str, it: Sighting, now: Moment) -> Bool {
  it.id.kind_id == kind_id and visits.stands(db, id, it, now) and visits.blocks(db, id, it.id, now)
}

spec fn has_its_kinds_block(
  group: Standing,
  sightings: [Sighting],
  blocking: [SightingId],
) -> Bool {
  none_is_later = every it in sightings {
    if it.id.kind_id == group.kind_id and blocking.has(it.id) {
      group.blocked_at is some(at) and it.seen_at <= at
    }
  }

  none_is_later
    and if group.blocked_at is some(at) {
      any it in sightings {
        it.id.kind_id == group.kind_id and blocking.has(it.id) and it.seen_at == at
      }
    }
}

spec fn is_all_that_stands(db: State, id: Str, sightings: [Sighting], now: Moment) -> Bool {
  every it: Sighting { sightings.has(it) == visits.stands(db, id, it, now) }
}

spec fn sums_up(db: State, groups: [Standing], sightings: [Sighting]) -> Bool {
  is_in_order(groups)
    and (every it in sightings {
      any group in groups { group.kind_id == it.id.kind_id }
    })
    and every group in groups {
      is_named(db, group) and has_its_kinds_times(group, sightings)
    }
}

// Each kind comes once. The strip shows the first one's age, so that has to be the latest.
spec fn is_in_order(groups: [Standing]) -> Bool {
  every j in 0..groups.size {
    every i in 0..j {
      groups[i].kind_id != groups[j].kind_id and groups[i].seen_at >= groups[j].seen_at
    }
  }
}

// It was seen when its kind was last seen, and fades when the last of its kind does.
spec fn has_its_kinds_times(group: Standing, sightings: [Sighting]) -> Bool {
  of_kind = sightings.filter(it => it.id.kind_id == group.kind_id)
  fades_with_the_last(of_kind, group.fading)
    and (any it in of_kind { it.seen_at == group.seen_at })
    and every it in of_kind { it.seen_at <= group.seen_at }
}

spec fn is_named(db: State, group: Standing) -> Bool {
  db.kinds.row(group.kind_id) is some(kind)
    and group.name == kind.name
    and group.symbol == kind.symbol
}

spec fn fades_with_the_last(sightings: [Sighting], fading: Fading?) -> Bool {
  last = fading else return any it in sightings { it.fades_at is none }
  (any it in sightings { it.fades_at == last.at })
    and every it in sightings { evidence.has_expired(it, last.at) }
}

spec fn is_last_to_fade(db: State, id: Str, last: Faded?, now: Moment) -> Bool {
  sent = last else return visits.is_last_to_fade(db, id, none, now)
  any sighting: Sighting {
    visits.is_last_to_fade(db, id, sighting, now)
      and sighting.seen_at == sent.seen_at
      and sighting.fades_at == sent.faded_at
      and db.kinds.row(sighting.id.kind_id) is some(kind)
      and kind.name == sent.name
  }
}

spec fn is_newest_first(sightings: [Sighting]) -> Bool {
  every j in 0..sightings.size {
    every i in 0..j { sightings[i].seen_at >= sightings[j].seen_at }
  }
}

spec fn is_led_by_its_latest(group: [Sighting]) -> Bool {
  group.size > 0 and every it in group {
    it.id.kind_id == group[0].id.kind_id and it.seen_at <= group[0].seen_at
  }
}

spec fn have_leaders_in_order(groups: [List<Sighting>]) -> Bool {
  every j in 0..groups.size {
    every i in 0..j {
      groups[i].first() is some(a)
        and groups[j].first() is some(b)
        and a.id.kind_id != b.id.kind_id
        and a.seen_at >= b.seen_at
    }
  }
}
