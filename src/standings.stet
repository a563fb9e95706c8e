// Sums up the sightings that stand on a section, as one Standing for each kind of trouble.
import ../share/trouble { Symbol }
import ./evidence { Sighting, SightingId, is_newest_first }
import ./stamps { Stamp, stamp }
import ./state { State }
import ./visits { is_all_that_stands }

// All of one kind of trouble that stands on a section. `seen_at` is when it was last seen.
// `blocked_at` is the time of its latest sighting that still blocks the way, if any does.
pub data Standing {
  key kind_id: Text,
  name: Text,
  symbol: Symbol,
  seen_at: Moment,
  fading: Fading?,
  blocked_at: Moment?,
  stamp: Stamp,
}

pub data Fading { at: Moment, percent_left: Int }

// The kind that was seen most recently comes first.
pub fn by_kind(
  db: State,
  sightings: [Sighting],
  blocking: [SightingId],
  now: Moment,
) -> List<Standing> {
  proved require is_newest_first(sightings)
  claim if succeeds { sums_up(db, result, sightings) }
  claim if succeeds {
    every group in result { has_its_kinds_block(group, sightings, blocking) }
  }

  blocking_ids = Set.of(blocking)
  groups = grouped(sightings)
  prove every group in groups {
    every it in sightings { group.has(it) == (it.id.kind_id == group[0].id.kind_id) }
  }

  groups.map(group => standing(db, group, blocking_ids, now))
}

fn grouped(sightings: [Sighting]) -> List<List<Sighting>> {
  proved require is_newest_first(sightings)
  claim every it in sightings {
    any group in result { group.has(it) }
  }

  claim every group in result {
    every it in group { sightings.has(it) }
  }

  claim every group in result { is_led_by_its_latest(group) }
  claim have_leaders_in_order(result)

  var groups = List<List<Sighting>>()
  for at, sighting in sightings {
    invariant every group in groups {
      every it in group { sightings[..at].has(it) }
    }

    match groups.find_where(group => group[0].id.kind_id == sighting.id.kind_id) {
      some(i) => groups[i].push(sighting)
      none => groups.push([sighting])
    }
  }

  groups
}

fn standing(db: State, sightings: [Sighting], blocking: Set<SightingId>, now: Moment) -> Standing {
  claim if succeeds {
    result.kind_id == sightings[0].id.kind_id
      and result.seen_at == sightings[0].seen_at
      and is_named(db, result)
      and fades_with_the_last(sightings, result.fading)
  }

  claim if succeeds {
    every it in sightings {
      if blocking.has(it.id) { result.blocked_at is some(at) and it.seen_at <= at }
    }
  }

  claim if succeeds and result.blocked_at is some(at) {
    any it in sightings { blocking.has(it.id) and it.seen_at == at }
  }

  Sighting { id, seen_at, .. } = sightings[0]
  kind = db.kind(id.kind_id)
  Standing {
    kind_id: id.kind_id,
    name: kind.name,
    symbol: kind.symbol,
    seen_at,
    fading: last_fading(sightings, now),
    blocked_at: sightings.filter(it => blocking.has(it.id)).map(it => it.seen_at).max(),
    stamp: stamp(sightings),
  }
}

// Returns none if any of them lasts until it's cleared.
fn last_fading(sightings: [Sighting], now: Moment) -> Fading? {
  claim if not sightings.is_empty() { fades_with_the_last(sightings, result) }

  var each_one = List<Fading>()
  for sighting in sightings {
    at = try sighting.fades_at
    each_one.push(Fading { at, percent_left: (at - now) * 100 / (at - sighting.seen_at) })
  }

  each_one.max_by(fading => fading.at)
}

// Takes what `by_kind` claims of its arguments back to the saved reports that they came from.
pub proof fn are_true_of_the_reports(
  db: State,
  id: Str,
  groups: [Standing],
  sightings: [Sighting],
  blocking: [SightingId],
  now: Moment,
) {
  require is_all_that_stands(db, id, sightings, now) and sums_up(db, groups, sightings)
  require every it: SightingId { blocking.has(it) == visits.blocks(db, id, it, now) }
  require every group in groups { has_its_kinds_block(group, sightings, blocking) }
  claim is_true_trouble(db, id, groups, now)

  prove every group in groups { has_the_age_of_its_block(db, id, group, now) }
}

// ## What the claims mean

pub spec fn is_true_trouble(db: State, id: Str, groups: [Standing], now: Moment) -> Bool {
  says_what_blocks = every group in groups {
    has_the_age_of_its_block(db, id, group, now)
      and (group.blocked_at is not none) == any it: SightingId {
        it.kind_id == group.kind_id and visits.blocks(db, id, it, now)
      }
  }

  says_what_blocks and any all: List<Sighting> {
    is_all_that_stands(db, id, all, now) and sums_up(db, groups, all)
  }
}

spec fn has_the_age_of_its_block(db: State, id: Str, group: Standing, now: Moment) -> Bool {
  at = group.blocked_at else return true
  (any it: Sighting {
    still_blocks(db, id, group.kind_id, it, now) and it.seen_at == at
  })
    and every it: Sighting {
      if still_blocks(db, id, group.kind_id, it, now) { it.seen_at <= at }
    }
}

spec fn still_blocks(db: State, id: Str, kind_id: Str, it: Sighting, now: Moment) -> Bool {
  it.id.kind_id == kind_id and visits.stands(db, id, it, now) and visits.blocks(db, id, it.id, now)
}

spec fn has_its_kinds_block(
  group: Standing,
  sightings: [Sighting],
  blocking: [SightingId],
) -> Bool {
  none_is_later = every it in sightings {
    if it.id.kind_id == group.kind_id and blocking.has(it.id) {
      group.blocked_at is some(at) and it.seen_at <= at
    }
  }

  none_is_later
    and if group.blocked_at is some(at) {
      any it in sightings {
        it.id.kind_id == group.kind_id and blocking.has(it.id) and it.seen_at == at
      }
    }
}

pub spec fn sums_up(db: State, groups: [Standing], sightings: [Sighting]) -> Bool {
  is_in_order(groups)
    and (every it in sightings {
      any group in groups { group.kind_id == it.id.kind_id }
    })
    and every group in groups {
      is_named(db, group) and has_its_kinds_times(group, sightings)
    }
}

// Each kind comes once. The strip shows the first one's age, so that has to be the latest.
spec fn is_in_order(groups: [Standing]) -> Bool {
  every j in 0..groups.size {
    every i in 0..j {
      groups[i].kind_id != groups[j].kind_id and groups[i].seen_at >= groups[j].seen_at
    }
  }
}

// It was seen when its kind was last seen, and fades when the last of its kind does.
spec fn has_its_kinds_times(group: Standing, sightings: [Sighting]) -> Bool {
  of_kind = sightings.filter(it => it.id.kind_id == group.kind_id)
  fades_with_the_last(of_kind, group.fading)
    and (any it in of_kind { it.seen_at == group.seen_at })
    and every it in of_kind { it.seen_at <= group.seen_at }
}

spec fn is_named(db: State, group: Standing) -> Bool {
  db.kinds.row(group.kind_id) is some(kind)
    and group.name == kind.name
    and group.symbol == kind.symbol
}

spec fn fades_with_the_last(sightings: [Sighting], fading: Fading?) -> Bool {
  last = fading else return any it in sightings { it.fades_at is none }
  (any it in sightings { it.fades_at == last.at })
    and every it in sightings { evidence.has_expired(it, last.at) }
}

spec fn is_led_by_its_latest(group: [Sighting]) -> Bool {
  group.size > 0 and every it in group {
    it.id.kind_id == group[0].id.kind_id and it.seen_at <= group[0].seen_at
  }
}

spec fn have_leaders_in_order(groups: [List<Sighting>]) -> Bool {
  every j in 0..groups.size {
    every i in 0..j {
      groups[i].first() is some(a)
        and groups[j].first() is some(b)
        and a.id.kind_id != b.id.kind_id
        and a.seen_at >= b.seen_at
    }
  }
}
