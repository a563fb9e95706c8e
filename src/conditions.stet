// The queries by which the page asks how the trails are, and what's proved of each reply. They're
// worked out in strips.stet, histories.stet and stamps.stet. No reply depends on who is asking, so
// the server works it out once for all the pages that are following it.
import server/backend { Now }
import ./evidence { Sighting, is_newest_first }
import ./histories { History, history, is_true_history }
import ./stamps { Stamp, TroubleToTickOff, stamp }
import ./state { State }
import ./strips { WalkInFull, WalkStatus, is_true_in_full, is_true_of_walk, walk_in_full }
import ./visits

export query all_walks(db: State, now: Now) -> List<WalkStatus> by anyone {
  claim if succeeds {
    every sent in result { is_true_of_walk(db, sent, now) }
  }

  claim if succeeds {
    every id: Text {
      if db.walks.row(id) is not none {
        any sent in result { sent.id == id }
      }
    }
  }

  db.walks.all().keys().map(id => walk_in_full(db, id, now).walk)
}

export query walk(db: State, now: Now, id: Text) -> WalkInFull by anyone {
  claim if succeeds { result.walk.id == id and is_true_in_full(db, result, now) }

  walk_in_full(db, id, now)
}

pub data WalkToReport { walk: WalkStatus, histories: Map<Text, History> }

export query to_report(db: State, now: Now, id: Text) -> WalkToReport {
  claim if succeeds {
    result.walk.id == id and is_true_of_walk(db, result.walk, now)
  }

  claim if succeeds {
    every section in result.walk.sections {
      result.histories.get(section.id) is some(sent) and is_true_history(db, section.id, sent, now)
    }
  }

  full = walk_in_full(db, id, now)
  histories = Map.of(full.walk.sections, section => {
    (section.id, history(db, section.id, full.sightings[section.id], now))
  })

  WalkToReport { walk: full.walk, histories }
}

// Returns the sightings that a row of the Trouble table stood for.
export query to_tick_off(
  db: State,
  now: Now,
  section_id: Text,
  kind_id: Text,
  shown: Stamp,
) -> TroubleToTickOff {
  claim if succeeds { stamp(result.sightings) == shown and result.asked_at == now }
  claim if succeeds { is_newest_first(result.sightings) }
  claim if succeeds {
    every it: Sighting {
      result.sightings.has(it)
        == (it.id.kind_id == kind_id
          and it.id.report_id <= shown.last_report_id
          and visits.stands(db, section_id, it, now))
    }
  }

  claim if succeeds {
    result.blocks == any it in result.sightings { visits.blocks(db, section_id, it.id, now) }
  }

  stamps.look_up(db, section_id, kind_id, shown, now)
}
