// The kinds of trouble that hikers can report. Anyone may read them, and stewards keep the list.
import calls
import unicode
import server/backend { Staff, Tx }
import ../share/trouble { Lifetime, Symbol }
import ./state { Kind, Name, State }

pub data KindDetails { name: Name, symbol: Symbol = :warning, lifetime: Lifetime = :days(7) }

pub data ListedKind { key id: Text, details: KindDetails }

fn KindDetails.new(kind: Kind) -> KindDetails {
  KindDetails { name: kind.name, symbol: kind.symbol, lifetime: kind.lifetime }
}

export query list(db: State) -> List<ListedKind> by anyone {
  db.kinds.all().map(row => ListedKind { id: row.key(), details: KindDetails(row.value()) })
}

export mutation add(_: Staff, edit db: State, edit tx: Tx, details: KindDetails) -> Text {
  KindDetails { name, symbol, lifetime } = details
  id = tx.new_id()
  check_name_is_free(db, id, name)
  db.kinds.insert(id, Kind { name, symbol, lifetime })
  id
}

fn check_name_is_free(db: State, id: Str, name: Str) {
  for row in db.kinds.all() {
    if row.key() != id and unicode.name_key(row.value().name) == unicode.name_key(name) {
      fail calls.invalid("There's already a kind of trouble with that name.", field: "name")
    }
  }
}
