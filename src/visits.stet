// Finds the saved reports that decide a section's condition.
import ./evidence { Sighting, SightingId, Visit }
import ./state { Report, State }

// Most reports are quiet, and only the latest of those can matter, so the rest aren't read.
pub fn to_section(db: State, section_id: Str) -> List<Visit> {
  eventful = db.reports.all_with_key(it => it.eventful, section_id)
  last_quiet = db.reports.all_by(it => it.quiet).under(section_id).reversed().limit(1)
  eventful.map(row => visit(row.key(), row.value(), section_id))
    + last_quiet.map(row => visit(row.key(), row.value(), section_id))
}

fn visit(report_id: Str, report: Report, section_id: Str) -> Visit {
  finding = report.findings.first_where(it => it.section_id == section_id)
    else panic("a report is only indexed under its own sections")
  met = finding.met.map(trouble => Sighting {
    id: SightingId { report_id, kind_id: trouble.kind_id },
    seen_at: report.walked_at,
    fades_at: trouble.fades_at,
    note: trouble.note,
  })

  Visit { walked_at: report.walked_at, met, gone: finding.gone }
}
