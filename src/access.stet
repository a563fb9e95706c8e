// Who may see and do what. An export that's only for stewards takes `Staff`. Every other test of
// who the user is belongs here.
import calls
import server/backend { User }
import server/private_rows
import ./roles { Role }
import ./state { Report, State }

pub fn is_steward(user: User) -> Bool { user.role >= Role.steward.rank() }
pub fn is_admin(user: User) -> Bool { user.role >= Role.admin.rank() }

// A name beside a report says where someone walks and when, so that's kept off the open web.
pub fn name_of(db: State, user: User?, person_id: Str) -> Text? {
  claim if user is none { result is none }

  if user is none { return none }
  stored = try db.names.get(person_id)
  Text(try stored.read(private_rows.read_as(stored.owner)))
}

// A steward may have withdrawn it because of what it says, so it's then out of public view.
pub fn may_read(user: User?, report: Report) -> Bool {
  claim result
    == (report.withdrawn_by is none
      or (user is some(person) and is_author_or_steward(person, report)))

  report.withdrawn_by is none or may_withdraw(user, report)
}

pub fn may_withdraw(user: User?, report: Report) -> Bool {
  user is some(person) and (person.id == report.author_id or is_steward(person))
}

pub fn may_withdraw_all(user: User?) -> Bool { user is some(person) and is_steward(person) }

pub fn report_to_withdraw(db: State, user: User, id: Str) -> Report {
  report = db.report(id)
  if not may_withdraw(user, report) {
    fail calls.forbidden("Only its author or a steward can withdraw a report.")
  }

  report
}

// For claims. It's kept apart from `may_withdraw`, so that one slip can't change both.
pub spec fn is_author_or_steward(user: User, report: Report) -> Bool {
  user.id == report.author_id or user.role >= Role.steward.rank()
}
