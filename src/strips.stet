// Each walk as it stands now: what its sections' reports add up to, with their closures laid over.
import ./closures { Effect }
import ./evidence { Sighting, is_newest_first, newest_first }
import ./standings { Standing, by_kind, is_true_trouble, sums_up }
import ./state { Kilometers, State }
import ./visits { is_all_that_stands }

// The first screen is sent one for every walk, so this holds no sightings, and none of their notes.
pub data WalkStatus { key id: Text, name: Text, about: Text, sections: List<SectionStatus> }
pub data SectionStatus { key id: Text, name: Text, length: Kilometers, status: Status }

// A `reopened` section is unknown too, but the last thing to end there was a closure.
pub type Status =
  | troubled(List<Standing>)
  | clear(walked_at: Moment)
  | unknown(Faded?)
  | closed(since: Moment, standing: List<Standing>)
  | reopened(at: Moment)

pub data Faded { name: Text, seen_at: Moment, faded_at: Moment }

// `sightings` has those that stand, by section, and newest first.
pub data WalkInFull { walk: WalkStatus, sightings: Map<Text, List<Sighting>> }

pub fn walk_in_full(db: State, id: Str, now: Moment) -> WalkInFull {
  claim if succeeds { result.walk.id == id and is_true_in_full(db, result, now) }

  saved = db.walk(id)
  found = saved.section_ids.map(section_id => section_in_full(db, section_id, now))
  sections = found.map(it => it.section)
  WalkInFull {
    walk: WalkStatus { id, name: saved.name, about: saved.about, sections },
    sightings: Map.of(found, it => (it.section.id, it.sightings)),
  }
}

data SectionInFull { section: SectionStatus, sightings: List<Sighting> }

fn section_in_full(db: State, id: Str, now: Moment) -> SectionInFull {
  claim if succeeds {
    result.section.id == id and is_true_of_section(db, result.section, now)
  }

  claim if succeeds {
    is_all_that_stands(db, id, result.sightings, now) and is_newest_first(result.sightings)
  }

  saved = db.section(id)
  found = visits.condition(db, id, now)
  sightings = if found is :troubled(all, _) { newest_first(all) } else { [] }
  prove if found is :troubled(all, _) { visits.stands(db, id, all[0], now) }
  reported: Status = match found {
    :troubled(_, blocking) => :troubled(by_kind(db, sightings, blocking, now))
    :clear(walked_at) => :clear(walked_at)
    :unknown(last) => :unknown(last.map(sighting => faded(db, sighting)))
  }

  proof if (found, reported) is (:troubled(_, blocking), :troubled(groups)) {
    standings.are_true_of_the_reports(db, id, groups, sightings, blocking, now)
  }

  prove is_true_without_closures(db, id, reported, now)
  proof closures_are_allowed_for(db, id, reported, now)
  status = with_closures(reported, closures.effect(db, id, now))
  section = SectionStatus { id, name: saved.name, length: saved.length, status }
  SectionInFull { section, sightings }
}

fn faded(db: State, sighting: Sighting) -> Faded {
  faded_at = sighting.fades_at else panic("lasting trouble stands until it's cleared")
  Faded { name: db.kind(sighting.id.kind_id).name, seen_at: sighting.seen_at, faded_at }
}

// `reported` is the status that the section would have if it had never been closed.
pub fn with_closures(take reported: Status, effect: Effect) -> Status {
  match effect {
    :never_closed => reported
    :closed(since) => :closed(since, if reported is :troubled(all) { all } else { [] })
    :reopened(at) => if outlasts_reopening(reported, at) { reported } else { :reopened(at) }
  }
}

// Nobody knows what the works left behind, so a clean walk from before they ended says nothing.
fn outlasts_reopening(reported: Status, reopened_at: Moment) -> Bool {
  match reported {
    :troubled(_) => true
    :clear(walked_at) => walked_at >= reopened_at
    :unknown(some(last)) => last.faded_at > reopened_at
    else => false
  }
}

proof fn closures_are_allowed_for(db: State, id: Str, reported: Status, now: Moment) {
  require is_true_without_closures(db, id, reported, now)
  claim is_true_status(db, id, with_closures(reported, closures.effect(db, id, now)), now)

  match with_closures(reported, closures.effect(db, id, now)) {
    :troubled(_) | :clear(_) => {}
    :unknown(last) => {
      prove lacks_a_later_walk(db, id, now)
      prove faded_after_every_closure(db, id, last, now)
    }
    :closed(_, groups) => {
      prove if reported is not :troubled(_) {
        is_all_that_stands(db, id, List<Sighting>(), now) and sums_up(db, groups, List<Sighting>())
      }

      prove is_true_trouble(db, id, groups, now)
    }
    :reopened(at) => {
      prove lacks_a_later_walk(db, id, now)
      prove every it: Sighting { not visits.stands(db, id, it, at) }
    }
  }
}

// ## What must never happen to a hiker

// Nobody sets out on a "clear" section that has been shut at any time since it was found clear.
pub proof fn clear_was_never_closed_since(db: State, id: Str, walked_at: Moment, now: Moment) {
  require is_true_status(db, id, :clear(walked_at), now)
  claim every at: Moment {
    if walked_at <= at <= now { not closures.was_closed_at(db, id, at) }
  }
}

// This goes on from `evidence.waiting_never_clears`, for a closure that runs out of time.
pub proof fn waiting_out_a_closure_never_clears(
  db: State,
  id: Str,
  reported: Status,
  now: Moment,
  later: Moment,
) {
  require now <= later and if reported is :clear(walked_at) { walked_at <= now }
  claim if with_closures(reported, closures.effect(db, id, later)) is :clear(_) {
    reported is :clear(_) and with_closures(reported, closures.effect(db, id, now)) is :clear(_)
  }
}

// ## What the claims mean

pub spec fn is_true_in_full(db: State, sent: WalkInFull, now: Moment) -> Bool {
  is_true_of_walk(db, sent.walk, now) and every section in sent.walk.sections {
    sent.sightings.get(section.id) is some(all)
      and is_all_that_stands(db, section.id, all, now)
      and is_newest_first(all)
  }
}

pub spec fn is_true_of_walk(db: State, sent: WalkStatus, now: Moment) -> Bool {
  db.walks.row(sent.id) is some(saved)
    and sent.name == saved.name
    and sent.sections.size == saved.section_ids.size
    and every i, section in sent.sections {
      section.id == saved.section_ids[i] and is_true_of_section(db, section, now)
    }
}

spec fn is_true_of_section(db: State, sent: SectionStatus, now: Moment) -> Bool {
  saved = db.sections.row(sent.id) else return false
  sent.name == saved.name
    and sent.length == saved.length
    and is_true_status(db, sent.id, sent.status, now)
}

spec fn is_true_status(db: State, id: Str, status: Status, now: Moment) -> Bool {
  stands_here = any it: Sighting { visits.stands(db, id, it, now) }
  is_closed = closures.is_closed(db, id, now)
  (status is :closed(_, _)) == is_closed
    and (status is :troubled(_)) == (stands_here and not is_closed)
    and match status {
      :troubled(groups) => is_true_trouble(db, id, groups, now)
      :clear(at) => visits.is_clear_as_of(db, id, at) and closures.none_ended_after(db, id, at, now)
      :unknown(last) => lacks_a_later_walk(db, id, now)
        and is_last_to_fade(db, id, last, now)
        and faded_after_every_closure(db, id, last, now)
      :closed(since, groups) =>
        closures.is_latest_start(db, id, since, now) and is_true_trouble(db, id, groups, now)
      :reopened(at) => lacks_a_later_walk(db, id, now)
        and closures.is_latest_end(db, id, at, now)
        and every it: Sighting { not visits.stands(db, id, it, at) }
    }
}

spec fn is_true_without_closures(db: State, id: Str, status: Status, now: Moment) -> Bool {
  stands_here = any it: Sighting { visits.stands(db, id, it, now) }
  (status is :troubled(_)) == stands_here and match status {
    :troubled(groups) => is_true_trouble(db, id, groups, now)
    :clear(at) => visits.is_clear_as_of(db, id, at)
    :unknown(last) => is_last_to_fade(db, id, last, now)
      and every at: Moment { not visits.finds_a_walk_that_vouches(db, id, at) }
    :closed(_, _) | :reopened(_) => false
  }
}

spec fn lacks_a_later_walk(db: State, id: Str, now: Moment) -> Bool {
  every at: Moment {
    not (visits.finds_a_walk_that_vouches(db, id, at)
      and closures.none_ended_after(db, id, at, now))
  }
}

spec fn faded_after_every_closure(db: State, id: Str, last: Faded?, now: Moment) -> Bool {
  every end: Moment {
    if closures.one_ended_at(db, id, end, now) { last is some(it) and end < it.faded_at }
  }
}

spec fn is_last_to_fade(db: State, id: Str, last: Faded?, now: Moment) -> Bool {
  sent = last else return visits.is_last_to_fade(db, id, none, now)
  any sighting: Sighting {
    visits.is_last_to_fade(db, id, sighting, now)
      and sighting.seen_at == sent.seen_at
      and sighting.fades_at == sent.faded_at
      and db.kinds.row(sighting.id.kind_id) is some(kind)
      and kind.name == sent.name
  }
}
