// How much one account may report in a day. Anyone can join, no report is erased, and a walk's page
// is sent every note that stands, so one account could otherwise fill the server or that page.
import ./state { Report, State }

const reports_a_day = 100

// A report that's longer than this, in characters, counts as more than one.
const usual_length = 2000

// What each section, trouble, and cleared or eased sighting adds to that length, apart from any
// note.
const line_length = 50

// Only earlier reports count, so none is refused for its own length. Otherwise trouble with enough
// sightings could never be reported gone.
pub fn is_used_up(db: State, author_id: Str, now: Moment) -> Bool {
  claim if result {
    any id: Text {
      db.reports.row(id) is some(it) and it.author_id == author_id and now - it.saved_at < 24h
    }
  }

  latest = db.reports.all_with_key(it => it.author, author_id).reversed().limit(reports_a_day)
  todays = latest.keys().filter_map(id => db.reports.get(id)).filter(it => now - it.saved_at < 24h)
  todays.sum(report => max(length(report), usual_length)) >= reports_a_day * usual_length
}

fn length(report: Report) -> Int {
  report.note.char_count() + report.findings.sum(finding => {
    lines = 1 + finding.met.size + finding.gone.size + finding.eased.size
    lines * line_length + finding.met.sum(trouble => trouble.note.char_count())
  })
}
