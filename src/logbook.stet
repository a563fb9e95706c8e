// The reports themselves, for reading.
import server/backend { User }
import ../share/trouble { Symbol }
import ./access
import ./state { Finding, GotPast, Report, State }

// `walk_name` is none if that walk has been removed, and `author` is none for a visitor.
pub data Entry {
  key id: Text,
  walk_id: Text,
  walk_name: Text?,
  author: Text?,
  walked_at: Moment,
  lines: List<Line>,
  note: Text,
  withdrawal: Withdrawal?,
  may_withdraw: Bool,
  may_withdraw_all: Bool,
}

pub type Withdrawal = by_author | by_steward

// What an entry says about one section. `gone` has the names of kinds.
pub data Line { key section_id: Text, section: Text, met: List<Mention>, gone: List<Text> }
pub data Mention { key kind_id: Text, name: Text, symbol: Symbol, note: Text, got_past: GotPast }

// `next` is what to pass as `before` for the following page, if there is one.
pub data EntryPage { entries: List<Entry>, next: Text? }

const page_size = 20
const entries_beside_a_walk = 6

// The report that was saved last comes first.
export query everyones(user: User?, db: State, before: Text?) -> EntryPage by anyone {
  claim if succeeds {
    every sent in result.entries { is_fit_to_show(db, user, sent) }
  }

  newest_first = db.reports.all().reversed()
  page = newest_first.page(before else "", page_size, (id, report) => {
    if access.may_read(user, report) { some((copy id, copy report)) } else { none }
  })

  entries = page.items.map(((id, report)) => entry(db, user, id, report))
  EntryPage { entries, next: page.next }
}

export query mine(user: User, db: State, before: Text?) -> EntryPage {
  newest_first = db.reports.all_with_key(it => it.author, user.id).reversed()
  page = newest_first.page(before else "", page_size, (id, report) => entry(db, user, id, report))
  EntryPage { entries: page.items, next: page.next }
}

// The latest walks over any of its sections, including those of other walks that share one.
export query of_walk(user: User?, db: State, walk_id: Text) -> List<Entry> by anyone {
  var found = Map<Text, Report>()
  for section_id in db.walk(walk_id).section_ids {
    latest_first = db.reports.all_by(it => it.walked).under(section_id).reversed()
    for row in latest_first.limit(entries_beside_a_walk) { found[row.key()] = row.value() }
  }

  var entries = found.map((id, report) => entry(db, user, id, report))
  entries.sort_by(it => (it.walked_at, it.id[..]))
  entries.reverse()
  entries.truncate(entries_beside_a_walk)
  entries
}

fn entry(db: State, user: User?, id: Str, report: Report) -> Entry {
  claim if succeeds {
    result.id == id and (user is not none or result.author is none)
  }

  Entry {
    id,
    walk_id: report.walk_id,
    walk_name: db.walks.get(report.walk_id).map(walk => Text(walk.name)),
    author: access.name_of(db, user, report.author_id),
    walked_at: report.walked_at,
    lines: report.findings.map(finding => line(db, finding)),
    note: report.note,
    withdrawal: withdrawal(report),
    may_withdraw: report.withdrawn_by is none and access.may_withdraw(user, report),
    may_withdraw_all: access.may_withdraw_all(user),
  }
}

fn withdrawal(report: Report) -> Withdrawal? {
  person_id = try report.withdrawn_by
  if person_id == report.author_id { :by_author } else { :by_steward }
}

fn line(db: State, finding: Finding) -> Line {
  met = finding.met.map(trouble => {
    kind = db.kind(trouble.kind_id)
    Mention {
      kind_id: trouble.kind_id,
      name: kind.name,
      symbol: kind.symbol,
      note: trouble.note,
      got_past: trouble.got_past,
    }
  })

  var gone = List<Text>()
  for kind_id in Set.of(finding.gone.map(id => id.kind_id)) { gone.push(db.kind(kind_id).name) }

  Line { section_id: finding.section_id, section: db.section(finding.section_id).name, met, gone }
}

// A visitor gets no names, and a withdrawn report only goes to its author or a steward.
spec fn is_fit_to_show(db: State, user: User?, sent: Entry) -> Bool {
  saved = db.reports.row(sent.id) else return false
  match user {
    some(person) => saved.withdrawn_by is none or access.is_author_or_steward(person, saved)
    none => saved.withdrawn_by is none and sent.author is none
  }
}
