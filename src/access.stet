// Who may see and do what. An export that's only for stewards takes `Staff`. Every other test of
// who the user is belongs here.
import server/backend { User }
import server/private_rows
import ./roles { Role }
import ./state { State }

pub fn is_steward(user: User) -> Bool { user.role >= Role.steward.rank() }
pub fn is_admin(user: User) -> Bool { user.role >= Role.admin.rank() }

// A name beside a report says where someone walks and when, so that's kept off the open web.
pub fn name_of(db: State, user: User?, person_id: Str) -> Text? {
  claim if user is none { result is none }

  if user is none { return none }
  stored = try db.names.get(person_id)
  Text(try stored.read(private_rows.read_as(stored.owner)))
}
