// Each walk as it stands now. Nothing here depends on who is asking, so the server works it out
// once for all the pages that are following it.
import server/backend { Now }
import ../share/reporting { days_to_report }
import ../share/trouble { Symbol }
import ./evidence { Ending, Sighting }
import ./state { Kilometers, State }
import ./visits

pub data WalkStatus { key id: Text, name: Text, about: Text, sections: List<SectionStatus> }
pub data SectionStatus { key id: Text, name: Text, length: Kilometers, status: Status }

pub type Status = troubled(List<Standing>) | clear(walked_at: Moment) | unknown(Faded?)

// All of one kind of trouble that stands on a section. `seen_at` is when it was last seen.
pub data Standing {
  key kind_id: Text,
  name: Text,
  symbol: Symbol,
  seen_at: Moment,
  fading: Fading?,
  sightings: List<Sighting>,  // newest first
}

pub data Fading { at: Moment, percent_left: Int }
pub data Faded { name: Text, seen_at: Moment, faded_at: Moment }

export query all_walks(db: State, now: Now) -> List<WalkStatus> by anyone {
  claim if succeeds {
    every sent in result { is_true_of_walk(db, sent, now) }
  }

  claim if succeeds {
    every id: Text {
      if db.walks.row(id) is not none {
        any sent in result { sent.id == id }
      }
    }
  }

  db.walks.all().keys().map(id => walk_status(db, id, now))
}

export query walk(db: State, now: Now, id: Text) -> WalkStatus by anyone {
  claim if succeeds { result.id == id and is_true_of_walk(db, result, now) }

  walk_status(db, id, now)
}

// Trouble that's no longer shown may have stood at the time of an earlier walk, which then doesn't
// make its section clear. So that the form can say so, `endings` has when it ended, by section.
pub data WalkToReport { walk: WalkStatus, endings: Map<Text, List<Ending>> }

export query to_report(db: State, now: Now, id: Text) -> WalkToReport by anyone {
  claim if succeeds {
    result.walk.id == id and is_true_of_walk(db, result.walk, now)
  }

  status = walk_status(db, id, now)
  earliest = now - 24h * days_to_report
  endings = Map.of(status.sections, section => {
    (section.id, evidence.unchecked_endings(visits.to_section(db, section.id), earliest))
  })

  WalkToReport { walk: status, endings }
}

fn walk_status(db: State, id: Str, now: Moment) -> WalkStatus {
  claim if succeeds { result.id == id and is_true_of_walk(db, result, now) }

  saved = db.walk(id)
  sections = saved.section_ids.map(section_id => section_status(db, section_id, now))
  WalkStatus { id, name: saved.name, about: saved.about, sections }
}

fn section_status(db: State, id: Str, now: Moment) -> SectionStatus {
  claim if succeeds { result.id == id and is_true_of_section(db, result, now) }

  section = db.section(id)
  status: Status = match visits.condition(db, id, now) {
    :troubled(sightings) => :troubled(by_kind(db, sightings, now))
    :clear(walked_at) => :clear(walked_at)
    :unknown(last) => :unknown(last.map(sighting => faded(db, sighting)))
  }

  SectionStatus { id, name: section.name, length: section.length, status }
}

// The kind that was seen most recently comes first.
fn by_kind(db: State, sightings: [Sighting], now: Moment) -> List<Standing> {
  claim if succeeds {
    every sighting: Sighting { lists(result, sighting) == sightings.has(sighting) }
  }

  claim if succeeds {
    every group in result { is_summed_up(db, group) }
  }

  claim if succeeds {
    is_in_order(result) and result.is_empty() == sightings.is_empty()
  }

  var newest_first = sightings.sorted_by(it => it.seen_at)
  newest_first.reverse()
  prove every it: Sighting { newest_first.has(it) == sightings.has(it) }
  grouped(newest_first).map(group => standing(db, group, now))
}

fn grouped(newest_first: [Sighting]) -> List<List<Sighting>> {
  proved require every j in 0..newest_first.size {
    every i in 0..j { newest_first[i].seen_at >= newest_first[j].seen_at }
  }

  claim every it in newest_first {
    any group in result { group.has(it) }
  }

  claim every group in result {
    every it in group { newest_first.has(it) }
  }

  claim every group in result { is_led_by_its_latest(group) }
  claim have_leaders_in_order(result)

  var groups = List<List<Sighting>>()
  for at, sighting in newest_first {
    invariant every group in groups {
      every it in group { newest_first[..at].has(it) }
    }

    match groups.find_where(group => group[0].id.kind_id == sighting.id.kind_id) {
      some(i) => groups[i].push(sighting)
      none => groups.push([sighting])
    }
  }

  groups
}

fn standing(db: State, sightings: [Sighting], now: Moment) -> Standing {
  claim if succeeds {
    result.sightings == sightings
      and result.kind_id == sightings[0].id.kind_id
      and result.seen_at == sightings[0].seen_at
      and is_named(db, result)
      and fades_with_the_last(sightings, result.fading)
  }

  Sighting { id, seen_at, .. } = sightings[0]
  kind = db.kind(id.kind_id)
  Standing {
    kind_id: id.kind_id,
    name: kind.name,
    symbol: kind.symbol,
    seen_at,
    fading: last_fading(sightings, now),
    sightings,
  }
}

// Returns none if any of them lasts until it's cleared.
fn last_fading(sightings: [Sighting], now: Moment) -> Fading? {
  claim if not sightings.is_empty() { fades_with_the_last(sightings, result) }

  var each_one = List<Fading>()
  for sighting in sightings {
    at = try sighting.fades_at
    each_one.push(Fading { at, percent_left: (at - now) * 100 / (at - sighting.seen_at) })
  }

  each_one.max_by(fading => fading.at)
}

fn faded(db: State, sighting: Sighting) -> Faded {
  faded_at = sighting.fades_at else panic("lasting trouble stands until it's cleared")
  Faded { name: db.kind(sighting.id.kind_id).name, seen_at: sighting.seen_at, faded_at }
}

// ## What the claims mean

spec fn is_true_of_walk(db: State, sent: WalkStatus, now: Moment) -> Bool {
  db.walks.row(sent.id) is some(saved)
    and sent.name == saved.name
    and sent.sections.size == saved.section_ids.size
    and every i, section in sent.sections {
      section.id == saved.section_ids[i] and is_true_of_section(db, section, now)
    }
}

spec fn is_true_of_section(db: State, sent: SectionStatus, now: Moment) -> Bool {
  saved = db.sections.row(sent.id) else return false
  sent.name == saved.name
    and sent.length == saved.length
    and is_true_status(db, sent.id, sent.status, now)
}

spec fn is_true_status(db: State, id: Str, status: Status, now: Moment) -> Bool {
  shows_what_stands = every sighting: Sighting {
    (status is :troubled(groups) and lists(groups, sighting))
      == visits.stands(db, id, sighting, now)
  }

  shows_what_stands and match status {
    :troubled(groups) => groups.size > 0
      and is_in_order(groups)
      and every group in groups { is_summed_up(db, group) }
    :clear(at) => visits.is_clear_as_of(db, id, at)
    :unknown(last) => visits.lacks_a_later_walk(db, id) and is_last_to_fade(db, id, last, now)
  }
}

spec fn lists(groups: [Standing], sighting: Sighting) -> Bool {
  any group in groups { group.sightings.has(sighting) }
}

// Each kind comes once. The strip shows the first one's age, so that has to be the latest.
spec fn is_in_order(groups: [Standing]) -> Bool {
  every j in 0..groups.size {
    every i in 0..j {
      groups[i].kind_id != groups[j].kind_id and groups[i].seen_at >= groups[j].seen_at
    }
  }
}

spec fn is_summed_up(db: State, group: Standing) -> Bool {
  is_named(db, group)
    and fades_with_the_last(group.sightings, group.fading)
    and group.sightings.size > 0
    and group.sightings[0].seen_at == group.seen_at
    and every it in group.sightings {
      it.id.kind_id == group.kind_id and it.seen_at <= group.seen_at
    }
}

spec fn is_named(db: State, group: Standing) -> Bool {
  db.kinds.row(group.kind_id) is some(kind)
    and group.name == kind.name
    and group.symbol == kind.symbol
}

spec fn fades_with_the_last(sightings: [Sighting], fading: Fading?) -> Bool {
  last = fading else return any it in sightings { it.fades_at is none }
  (any it in sightings { it.fades_at == last.at })
    and every it in sightings { evidence.has_expired(it, last.at) }
}

spec fn is_last_to_fade(db: State, id: Str, last: Faded?, now: Moment) -> Bool {
  sent = last else return visits.is_last_to_fade(db, id, none, now)
  any sighting: Sighting {
    visits.is_last_to_fade(db, id, sighting, now)
      and sighting.seen_at == sent.seen_at
      and sighting.fades_at == sent.faded_at
      and db.kinds.row(sighting.id.kind_id) is some(kind)
      and kind.name == sent.name
  }
}

spec fn is_led_by_its_latest(group: [Sighting]) -> Bool {
  group.size > 0 and every it in group {
    it.id.kind_id == group[0].id.kind_id and it.seen_at <= group[0].seen_at
  }
}

spec fn have_leaders_in_order(groups: [List<Sighting>]) -> Bool {
  every j in 0..groups.size {
    every i in 0..j {
      groups[i].first() is some(a)
        and groups[j].first() is some(b)
        and a.id.kind_id != b.id.kind_id
        and a.seen_at >= b.seen_at
    }
  }
}
