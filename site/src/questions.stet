// Which old trouble the report form asks about on a section.
import ../../share/trouble { Symbol }
import ../../src/evidence { Sighting }
import ../../src/histories { History }
import ../../src/kinds { ListedKind }
import ../../src/standings { Standing }
import ./answers { stood_during_walk }
import ./summary { of_kind }

pub data Question {
  key kind_id: Text,
  name: Text,
  symbol: Symbol,
  standing: Standing?,  // none if all of it has faded
  may_be_met: Bool,
}

// Returns the trouble that stood when the hiker walked, and has faded since.
pub fn faded_since_walk(history: History, walked_at: Moment?) -> List<Sighting> {
  claim every it: Sighting { result.has(it) == has_faded_since(history, walked_at, it) }

  if walked_at is none { return [] }
  history.faded.filter(sighting => stood_during_walk(sighting, walked_at))
}

// The kinds that stand come first.
pub fn to_ask(standing: [Standing], faded: [Sighting], all_kinds: [ListedKind]) -> List<Question> {
  claim every kind_id: Text {
    (any it in result { it.kind_id == kind_id })
      == (kind_stands(standing, kind_id) or kind_has_faded(faded, all_kinds, kind_id))
  }

  claim every it in result {
    if it.may_be_met and not kind_stands(standing, it.kind_id) {
      any kind in all_kinds { kind.id == it.kind_id and not kind.is_retired }
    }
  }

  only_faded = all_kinds.filter(kind => {
    faded.any(it => it.id.kind_id == kind.id) and standing.all(it => it.kind_id != kind.id)
  })

  standing.map(about_standing) + only_faded.map(about_faded)
}

fn about_standing(standing: Standing) -> Question {
  Standing { kind_id, name, symbol, .. } = standing
  Question { kind_id, name, symbol, standing, may_be_met: true }
}

fn about_faded(kind: ListedKind) -> Question {
  (name, symbol) = (kind.details.name, kind.details.symbol)
  Question { kind_id: kind.id, name, symbol, standing: none, may_be_met: not kind.is_retired }
}

// Returns the sightings that one kind's question shows, newest first.
pub fn shown(history: History, kind_id: Str, walked_at: Moment?) -> List<Sighting> {
  claim every it: Sighting {
    result.has(it)
      == (it.id.kind_id == kind_id
        and (history.standing.has(it) or has_faded_since(history, walked_at, it)))
  }

  var found = of_kind(history.standing + faded_since_walk(history, walked_at), kind_id)
  found.sort_with((one, other) => one.seen_at > other.seen_at)
  found
}

// ## What the claims mean

spec fn has_faded_since(history: History, walked_at: Moment?, it: Sighting) -> Bool {
  history.faded.has(it)
    and walked_at is some(at)
    and it.seen_at <= at
    and if it.fades_at is some(end) { at < end }
}

spec fn kind_stands(standing: [Standing], kind_id: Str) -> Bool {
  any it in standing { it.kind_id == kind_id }
}

spec fn kind_has_faded(faded: [Sighting], all_kinds: [ListedKind], kind_id: Str) -> Bool {
  (any it in faded { it.id.kind_id == kind_id }) and any kind in all_kinds { kind.id == kind_id }
}
