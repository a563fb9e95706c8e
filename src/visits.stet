// Finds the saved reports that decide a section's condition.
import ./evidence { Condition, Sighting, SightingId, Visit, has_expired }
import ./state { Finding, Report, State }

// evidence.condition's rules again, but about all the saved reports and not just those that are
// read.
pub fn condition(db: State, section_id: Str, now: Moment) -> Condition {
  claim every sighting: Sighting {
    evidence.shows(result, sighting) == stands(db, section_id, sighting, now)
  }

  claim every id: SightingId {
    evidence.shows_as_blocking(result, id) == blocks(db, section_id, id, now)
  }

  claim if result is :troubled(standing, _) { not standing.is_empty() }
  claim if result is :clear(at) { is_clear_as_of(db, section_id, at) }
  claim if result is :unknown(_) {
    every at: Moment { not finds_a_walk_that_vouches(db, section_id, at) }
  }

  claim if result is :unknown(last) { is_last_to_fade(db, section_id, last, now) }

  evidence.condition(to_section(db, section_id), now)
}

// Most reports are quiet, and only the latest of those can matter, so the rest aren't read.
pub fn to_section(db: State, section_id: Str) -> List<Visit> {
  claim every sighting: Sighting {
    evidence.was_met(result, sighting) == was_met(db, section_id, sighting)
  }

  claim every id: SightingId {
    every deadline: Moment? {
      evidence.was_cleared(result, id, deadline) == was_cleared(db, section_id, id, deadline)
    }
  }

  claim every id: SightingId {
    evidence.was_eased(result, id) == was_eased(db, section_id, id)
  }

  claim every found in result {
    if found.met.is_empty() { had_clean_walk(db, section_id, found.walked_at) }
  }

  claim if finds_last_quiet(db, section_id) {
    every at: Moment {
      if had_clean_walk(db, section_id, at) {
        any found in result { found.met.is_empty() and at <= found.walked_at }
      }
    }
  }

  ids = eventful(db, section_id) + last_quiet(db, section_id)
  prove if finds_last_quiet(db, section_id) {
    every at: Moment {
      if had_clean_walk(db, section_id, at) {
        any id in ids {
          in_force(db, id) is some(report)
            and at <= report.walked_at
            and any finding in report.findings {
              finding.section_id == section_id and finding.met.is_empty()
            }
        }
      }
    }
  }

  in_reports(db, ids, section_id)
}

fn eventful(db: State, section_id: Str) -> List<Text> {
  claim every id: Text {
    if db.reports.row(id) is some(report) and state.is_eventful(report, section_id) {
      result.has(id)
    }
  }

  db.reports.all_with_key(it => it.eventful, section_id).keys()
}

// Returns the id of the latest quiet report, if there is one. A proof can't follow this index,
// since a report has several keys in it.
fn last_quiet(db: State, section_id: Str) -> List<Text> {
  db.reports.all_by(it => it.quiet).under(section_id).reversed().limit(1).keys()
}

fn in_reports(db: State, ids: [Text], section_id: Str) -> List<Visit> {
  claim every found in result {
    any id in ids { is_from(db, id, section_id, found) }
  }

  claim every id in ids { has_all_from(db, id, section_id, result) }

  ids.flat_map(id => in_saved_report(db, id, section_id))
}

fn in_saved_report(db: State, id: Str, section_id: Str) -> List<Visit> {
  claim every found in result { is_from(db, id, section_id, found) }
  claim has_all_from(db, id, section_id, result)

  db.reports.read(id, report => in_report(id, report, section_id))
    else panic("only a saved report is indexed")
}

fn in_report(id: Str, report: Report, section_id: Str) -> List<Visit> {
  if report.withdrawn_by is not none { panic("a withdrawn report isn't indexed by section") }
  report.findings.filter_map(finding => {
    if finding.section_id == section_id { some(visit(id, report.walked_at, finding)) } else { none }
  })
}

fn visit(report_id: Str, walked_at: Moment, finding: Finding) -> Visit {
  claim says_the_same(report_id, walked_at, finding, result)

  met = finding.met.map(trouble => Sighting {
    id: SightingId { report_id, kind_id: trouble.kind_id },
    seen_at: walked_at,
    fades_at: trouble.fades_at,
    note: trouble.note,
    was_impassable: trouble.got_past is :no,
  })

  Visit { walked_at, met, gone: finding.gone, eased: finding.eased }
}

// ## What the claims mean
// These go by the rows themselves, and use no index.

pub spec fn stands(db: State, section_id: Str, sighting: Sighting, now: Moment) -> Bool {
  was_left(db, section_id, sighting) and not has_expired(sighting, now)
}

pub spec fn is_all_that_stands(
  db: State,
  section_id: Str,
  sightings: [Sighting],
  now: Moment,
) -> Bool {
  every it: Sighting { sightings.has(it) == stands(db, section_id, it, now) }
}

pub spec fn blocks(db: State, section_id: Str, id: SightingId, now: Moment) -> Bool {
  not was_eased(db, section_id, id) and any it: Sighting {
    it.id == id and it.was_impassable and stands(db, section_id, it, now)
  }
}

// A walk found nothing wrong at that time, when all the trouble had ended, and none has since.
pub spec fn is_clear_as_of(db: State, section_id: Str, at: Moment) -> Bool {
  had_clean_walk(db, section_id, at)
    and all_had_ended(db, section_id, at)
    and if finds_last_quiet(db, section_id) {
      every other: Moment {
        if had_clean_walk(db, section_id, other) { other <= at }
      }
    }
}

pub spec fn finds_a_walk_that_vouches(db: State, section_id: Str, at: Moment) -> Bool {
  finds_last_quiet(db, section_id)
    and had_clean_walk(db, section_id, at)
    and all_had_ended(db, section_id, at)
}

pub spec fn is_last_to_fade(db: State, section_id: Str, last: Sighting?, now: Moment) -> Bool {
  (if last is some(faded) { was_left(db, section_id, faded) and has_expired(faded, now) })
    and every other: Sighting {
      if was_left(db, section_id, other) { last?.fades_at is some(end) and has_expired(other, end) }
    }
}

spec fn all_had_ended(db: State, section_id: Str, at: Moment) -> Bool {
  every sighting: Sighting {
    if was_met(db, section_id, sighting) {
      has_expired(sighting, at) or was_cleared(db, section_id, sighting.id, at)
    }
  }
}

spec fn was_left(db: State, section_id: Str, sighting: Sighting) -> Bool {
  was_met(db, section_id, sighting) and not was_cleared(db, section_id, sighting.id, none)
}

spec fn was_met(db: State, section_id: Str, sighting: Sighting) -> Bool {
  in_force(db, sighting.id.report_id) is some(report)
    and report.walked_at == sighting.seen_at
    and any finding in report.findings {
      finding.section_id == section_id and tells_of(finding, sighting)
    }
}

spec fn tells_of(finding: Finding, sighting: Sighting) -> Bool {
  any trouble in finding.met {
    trouble.kind_id == sighting.id.kind_id
      and trouble.fades_at == sighting.fades_at
      and trouble.note == sighting.note
      and (trouble.got_past is :no) == sighting.was_impassable
  }
}

spec fn was_cleared(db: State, section_id: Str, id: SightingId, deadline: Moment?) -> Bool {
  any report_id: Text {
    in_force(db, report_id) is some(report)
      and not (deadline is some(at) and at < report.walked_at)
      and any finding in report.findings {
        finding.section_id == section_id and finding.gone.has(id)
      }
  }
}

spec fn was_eased(db: State, section_id: Str, id: SightingId) -> Bool {
  any report_id: Text {
    in_force(db, report_id) is some(report) and any finding in report.findings {
      finding.section_id == section_id and finding.eased.has(id)
    }
  }
}

spec fn had_clean_walk(db: State, section_id: Str, at: Moment) -> Bool {
  any report_id: Text {
    in_force(db, report_id) is some(report)
      and report.walked_at == at
      and any finding in report.findings {
        finding.section_id == section_id and finding.met.is_empty()
      }
  }
}

spec fn in_force(db: State, report_id: Str) -> Report? {
  report = try db.reports.row(report_id)
  if report.withdrawn_by is none { report } else { none }
}

// This is only tested. If it were false, a section could be unknown or look older than it should,
// but no trouble would be lost and no section wrongly clear.
spec fn finds_last_quiet(db: State, section_id: Str) -> Bool {
  every id: Text {
    if db.reports.row(id) is some(report) and state.is_quiet(report, section_id) {
      any last_id in last_quiet(db, section_id) {
        db.reports.row(last_id) is some(last)
          and state.is_quiet(last, section_id)
          and report.walked_at <= last.walked_at
      }
    }
  }
}

spec fn is_from(db: State, id: Str, section_id: Str, found: Visit) -> Bool {
  in_force(db, id) is some(report) and any finding in report.findings {
    finding.section_id == section_id and says_the_same(id, report.walked_at, finding, found)
  }
}

spec fn has_all_from(db: State, id: Str, section_id: Str, visits: [Visit]) -> Bool {
  in_force(db, id) is some(report) and every finding in report.findings {
    if finding.section_id == section_id {
      any found in visits { says_the_same(id, report.walked_at, finding, found) }
    }
  }
}

spec fn says_the_same(report_id: Str, walked_at: Moment, finding: Finding, found: Visit) -> Bool {
  found.walked_at == walked_at
    and found.gone == finding.gone
    and found.eased == finding.eased
    and found.met.size == finding.met.size
    and every sighting: Sighting {
      found.met.has(sighting)
        == (sighting.id.report_id == report_id
          and sighting.seen_at == walked_at
          and tells_of(finding, sighting))
    }
}
