import ./state { GotPast, Trouble }

type Day = Int where 0 <= it <= 9

// One section's id starts with the other's, so that a search by prefix would confuse them.
type Place = ford | ford_road
type Nuisance = mud | tree

// `lifetime` is none for trouble that lasts until it's cleared.
data Meeting { kind: Nuisance, lifetime: Day?, got_past: GotPast }

// `number` picks a report, whose trouble was seen gone or was eased.
data Clearing { number: Day, kind: Nuisance }

type Leg =
  | skipped
  | quiet
  | eventful(met: List<Meeting>, gone: List<Clearing>, eased: List<Clearing>)

data Outing { day: Day, ford: Leg, ford_road: Leg, is_withdrawn: Bool }

fn on(day: Int) -> Moment { Moment.epoch() + 24h * day }

// Returns a leg as it's saved, and as it should be read back.
fn written_out(id: Str, outing: Outing, place: Place) -> (Finding, Visit)? {
  leg = if place is :ford { outing.ford } else { outing.ford_road }
  if leg is :skipped { return none }
  var saved = Finding { section_id: place.name, met: [], gone: [] }
  var read_back = Visit { walked_at: on(outing.day), met: [], gone: [] }
  :eventful(met, gone, eased) = leg else return (saved, read_back)

  for meeting in met {
    (kind_id, note) = (meeting.kind.name, "{meeting.kind.name} in {id}")
    fades_at = meeting.lifetime.map(days => on(outing.day + days + 1))
    saved.met.push(Trouble { kind_id, note, fades_at, got_past: meeting.got_past })
    read_back.met.push(Sighting {
      id: SightingId { report_id: id, kind_id },
      seen_at: on(outing.day),
      fades_at,
      note,
      was_impassable: meeting.got_past is :no,
    })
  }

  (saved.gone, read_back.gone) = (gone.map(named), gone.map(named))
  (saved.eased, read_back.eased) = (eased.map(named), eased.map(named))
  (saved, read_back)
}

fn named(clearing: Clearing) -> SightingId {
  SightingId { report_id: clearing.number.zero_pad(6), kind_id: clearing.kind.name }
}

fn to_report(id: Str, outing: Outing) -> Report {
  Report {
    author_id: "ann",
    walk_id: "loop",
    walked_at: on(outing.day),
    findings: Place.all.filter_map(place => written_out(id, outing, place)?.0),
    note: "",
    withdrawn_by: if outing.is_withdrawn { "ann" } else { none },
  }
}

test "the reports that are skipped make no difference" (
  outings: List<Outing>,
  place: Place,
  days_later: Day,
) {
  var db = State {}, every_visit = List<Visit>()
  now = on(9 + days_later)
  for number, outing in outings {
    id = number.zero_pad(6)
    db.reports.insert(id, to_report(id, outing))
    if not outing.is_withdrawn and written_out(id, outing, place) is some((_, expected)) {
      every_visit.push(expected)
    }

    expect condition(db, place.name, now) == evidence.condition(every_visit, now)
  }
}

// This is `finds_last_quiet`, which some of the proofs take for granted.
test "the latest quiet report is found, whichever was saved last" (outings: List<Outing>) {
  var db = State {}, quiet = List<(Day, Text)>()
  for number, outing in outings {
    id = number.zero_pad(6)
    db.reports.insert(id, to_report(id, outing))
    if outing.ford is :quiet | :eventful([], [], []) and not outing.is_withdrawn {
      quiet.push((outing.day, id))
    }

    expect last_quiet(db, "ford").first() == quiet.max()?.1
  }
}
