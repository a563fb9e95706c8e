// The kinds of trouble that hikers can report. Anyone may read them, and stewards keep the list.
import calls { Edit }
import fields
import unicode
import server/backend { Staff, Tx }
import ../share/trouble { Lifetime, Symbol }
import ./state { Kind, Name, State }

pub data KindDetails { name: Name, symbol: Symbol = :warning, lifetime: Lifetime = :days(7) }

pub data ListedKind { key id: Text, details: KindDetails, is_retired: Bool }

pub ListedKind is fields.Fields

fn KindDetails.new(kind: Kind) -> KindDetails {
  KindDetails { name: kind.name, symbol: kind.symbol, lifetime: kind.lifetime }
}

export query list(db: State) -> List<ListedKind> by anyone {
  db.kinds.all()
    .to_list()
    .map(((id, kind)) => ListedKind { id, details: KindDetails(kind), is_retired: kind.is_retired })
}

export mutation add(_: Staff, edit db: State, edit tx: Tx, details: KindDetails) -> Text {
  KindDetails { name, symbol, lifetime } = details
  id = tx.new_id()
  check_name_is_free(db, id, name)
  db.kinds.insert(id, Kind { name, symbol, lifetime })
  id
}

const usual_kinds: List<Kind> = [
  Kind { name: "Mud", symbol: :mud, lifetime: :days(4) },
  Kind { name: "Flooding", symbol: :water, lifetime: :days(3) },
  Kind { name: "Snow or ice", symbol: :snow, lifetime: :days(7) },
  Kind { name: "Overgrowth", symbol: :plants, lifetime: :days(45) },
  Kind { name: "Fallen tree", symbol: :tree, lifetime: :until_cleared },
  Kind { name: "Rockfall", symbol: :rocks, lifetime: :until_cleared },
  Kind { name: "Broken bridge", symbol: :works, lifetime: :until_cleared },
]

// Gives a new site a list to start from.
export mutation add_usual(_: Staff, edit db: State, edit tx: Tx) {
  if db.kinds.size() > 0 { fail calls.invalid("Someone has already started the list.") }
  for kind in usual_kinds { db.kinds.insert(tx.new_id(), kind) }
}

// Trouble that's already reported keeps the lifetime that it was given.
export mutation change(
  _: Staff,
  edit db: State,
  id: Text,
  edited: Edit<KindDetails>,
) -> KindDetails {
  saved = db.kind(id)
  details = edited.over(KindDetails(saved))
  KindDetails { name, symbol, lifetime } = details
  check_name_is_free(db, id, name)
  db.kinds.put(id, Kind { ..saved, name, symbol, lifetime })
  details
}

export mutation set_retired(_: Staff, edit db: State, id: Text, is_retired: Bool) {
  saved = db.kind(id)
  db.kinds.put(id, Kind { ..saved, is_retired })
}

fn check_name_is_free(db: State, id: Str, name: Str) {
  for row in db.kinds.all() {
    if row.key() != id and unicode.name_key(row.value().name) == unicode.name_key(name) {
      fail calls.invalid("There's already a kind of trouble with that name.", field: "name")
    }
  }
}
