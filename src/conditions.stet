// Each walk as it stands now. Nothing here depends on who is asking, so the server works it out
// once for all the pages that are following it.
import server/backend { Now }
import ../share/trouble { Symbol }
import ./evidence { Sighting }
import ./state { Kilometers, State }
import ./visits

pub data WalkStatus { key id: Text, name: Text, about: Text, sections: List<SectionStatus> }
pub data SectionStatus { key id: Text, name: Text, length: Kilometers, status: Status }

pub type Status = troubled(List<Standing>) | clear(walked_at: Moment) | unknown(Faded?)

// All of one kind of trouble that stands on a section. `seen_at` is when it was last seen.
pub data Standing {
  key kind_id: Text,
  name: Text,
  symbol: Symbol,
  seen_at: Moment,
  fading: Fading?,
  sightings: List<Sighting>,  // newest first
}

pub data Fading { at: Moment, percent_left: Int }
pub data Faded { name: Text, seen_at: Moment, faded_at: Moment }

export query all_walks(db: State, now: Now) -> List<WalkStatus> by anyone {
  db.walks.all().keys().map(id => walk_status(db, id, now))
}

export query walk(db: State, now: Now, id: Text) -> WalkStatus by anyone {
  walk_status(db, id, now)
}

fn walk_status(db: State, id: Str, now: Moment) -> WalkStatus {
  saved = db.walk(id)
  sections = saved.section_ids.map(section_id => section_status(db, section_id, now))
  WalkStatus { id, name: saved.name, about: saved.about, sections }
}

fn section_status(db: State, id: Str, now: Moment) -> SectionStatus {
  section = db.section(id)
  status: Status = match visits.condition(db, id, now) {
    :troubled(sightings) => :troubled(by_kind(db, sightings, now))
    :clear(walked_at) => :clear(walked_at)
    :unknown(last) => :unknown(last.map(sighting => faded(db, sighting)))
  }

  SectionStatus { id, name: section.name, length: section.length, status }
}

// The kind that was seen most recently comes first.
fn by_kind(db: State, sightings: [Sighting], now: Moment) -> List<Standing> {
  var groups = Map<Text, List<Sighting>>()
  for sighting in reverse sightings.sorted_by(it => it.seen_at) {
    groups.get_or_insert(sighting.id.kind_id, []).push(sighting)
  }

  groups.values().map(group => standing(db, group, now))
}

fn standing(db: State, sightings: [Sighting], now: Moment) -> Standing {
  Sighting { id, seen_at, .. } = sightings[0]
  kind = db.kind(id.kind_id)
  Standing {
    kind_id: id.kind_id,
    name: kind.name,
    symbol: kind.symbol,
    seen_at,
    fading: last_fading(sightings, now),
    sightings,
  }
}

// Returns none if any of them lasts until it's cleared.
fn last_fading(sightings: [Sighting], now: Moment) -> Fading? {
  var each_one = List<Fading>()
  for sighting in sightings {
    at = try sighting.fades_at
    each_one.push(Fading { at, percent_left: (at - now) * 100 / (at - sighting.seen_at) })
  }

  each_one.max_by(fading => fading.at)
}

fn faded(db: State, sighting: Sighting) -> Faded {
  faded_at = sighting.fades_at else panic("lasting trouble stands until it's cleared")
  Faded { name: db.kind(sighting.id.kind_id).name, seen_at: sighting.seen_at, faded_at }
}
