// How stewards close a section and lift a closure, and what a section's closures add up to.
import calls
import server/backend { Now, Staff, Tx }
import ./state { Closure, Reason, State }

// `starts_at` is none for one that starts now, and `ends_at` for one that lasts until it's lifted.
pub data NewClosure { reason: Reason, starts_at: Moment? = none, ends_at: Moment? = none }

export mutation close(
  _: Staff,
  edit db: State,
  edit tx: Tx,
  section_id: Text,
  closure: NewClosure,
) -> Text {
  claim succeeds
    == ((old db).sections.row(section_id) is not none and has_valid_times(closure, tx.now))
  claim if succeeds {
    db.closures.row(result) is some(saved) and is_saved_as_sent(section_id, closure, saved, tx.now)
  }

  claim if succeeds { db.closures.differs_only_at(old db.closures, result) }

  _ = db.section(section_id)
  starts_at = closure.starts_at else tx.now
  if starts_at < tx.now {
    fail calls.invalid("That time has passed. Leave this blank to start now.", field: "starts_at")
  }

  if closure.ends_at is some(end) and end <= starts_at {
    fail calls.invalid("A closure has to end after it starts.", field: "ends_at")
  }

  id = tx.new_id()
  db.closures.insert(id, Closure {
    section_id,
    reason: closure.reason,
    starts_at,
    ends_at: closure.ends_at,
  })

  id
}

// A closure is never edited, so its id is enough to say what the steward saw.
export mutation lift(_: Staff, edit db: State, edit tx: Tx, id: Text) {
  claim succeeds == ((old db).closures.row(id) is not none)
  claim if succeeds {
    db.closures.row(id) is some(saved) and not saved.outlasts(tx.now)
  }

  claim db.closures.differs_only_at(old db.closures, id)

  closure = db.closures.get(id) else fail calls.not_found("There's no such closure.")
  if closure.outlasts(tx.now) {
    db.closures.put(id, Closure { ..closure, lifted_at: tx.now })
  }
}

// A closure that's in force or to come.
pub data Notice {
  key id: Text,
  section_id: Text,
  reason: Text,
  starts_at: Moment,
  ends_at: Moment?,
  is_in_force: Bool,
}

// The one that starts first comes first.
export query of_walk(db: State, now: Now, walk_id: Text) -> List<Notice> by anyone {
  claim if succeeds {
    db.walks.row(walk_id) is some(walk) and every it: Notice {
      result.has(it) == (walk.section_ids.has(it.section_id) and is_true_notice(db, it, now))
    }
  }

  db.walk(walk_id).section_ids.flat_map(id => notices(db, id, now)).sorted_by(it => it.starts_at)
}

fn notices(db: State, section_id: Str, now: Moment) -> List<Notice> {
  claim every it: Notice {
    result.has(it) == (it.section_id == section_id and is_true_notice(db, it, now))
  }

  ids_on(db, section_id).filter_map(id => {
    closure = try db.closures.get(id)
    if not closure.outlasts(now) { return none }
    Closure { reason, starts_at, ends_at, .. } = closure
    some(Notice { id, section_id, reason, starts_at, ends_at, is_in_force: starts_at <= now })
  })
}

pub type Effect = never_closed | closed(since: Moment) | reopened(at: Moment)

pub fn effect(db: State, section_id: Str, now: Moment) -> Effect {
  claim (result is :closed(_)) == is_closed(db, section_id, now)
  claim match result {
    :closed(since) => is_latest_start(db, section_id, since, now)
    :reopened(at) => is_latest_end(db, section_id, at, now)
    :never_closed => every at: Moment { not one_ended_at(db, section_id, at, now) }
  }

  all = all_on(db, section_id)
  in_force = all.filter(it => it.starts_at <= now and it.outlasts(now))
  if in_force.map(it => it.starts_at).max() is some(since) { return :closed(since) }
  :reopened(all.filter_map(it => ending(it, now)).max() else return :never_closed)
}

// Returns none if it hasn't ended, or was lifted before it started.
fn ending(closure: Closure, now: Moment) -> Moment? {
  if closure.outlasts(now) { return none }
  at = try (closure.lifted_at else closure.ends_at)
  if at < closure.starts_at { none } else { at }
}

fn all_on(db: State, section_id: Str) -> List<Closure> {
  claim every it: Closure { result.has(it) == is_on(db, section_id, it) }

  ids_on(db, section_id).filter_map(id => db.closures.get(id))
}

fn ids_on(db: State, section_id: Str) -> List<Text> {
  claim every id: Text {
    result.has(id) == (db.closures.row(id) is some(it) and it.section_id == section_id)
  }

  db.closures.all_with_key(it => it.section, section_id).keys()
}

// ## What the claims mean
// These follow NOTES.md's words, and not the code above.

spec fn has_valid_times(sent: NewClosure, now: Moment) -> Bool {
  start = sent.starts_at else now
  now <= start and if sent.ends_at is some(end) { start < end }
}

spec fn is_saved_as_sent(section_id: Str, sent: NewClosure, saved: Closure, now: Moment) -> Bool {
  saved.section_id == section_id
    and saved.reason == sent.reason
    and saved.starts_at == (sent.starts_at else now)
    and saved.ends_at == sent.ends_at
    and saved.lifted_at is none
}

spec fn is_true_notice(db: State, sent: Notice, now: Moment) -> Bool {
  saved = db.closures.row(sent.id) else return false
  not is_over(saved, now)
    and sent.section_id == saved.section_id
    and sent.reason == saved.reason
    and sent.starts_at == saved.starts_at
    and sent.ends_at == saved.ends_at
    and sent.is_in_force == is_in_force(saved, now)
}

pub spec fn is_closed(db: State, section_id: Str, now: Moment) -> Bool {
  any it: Closure { is_on(db, section_id, it) and is_in_force(it, now) }
}

// This looks back, so it counts a closure that has been lifted since.
pub spec fn was_closed_at(db: State, section_id: Str, at: Moment) -> Bool {
  any it: Closure {
    is_on(db, section_id, it)
      and it.starts_at <= at
      and (if it.ends_at is some(end) { at < end })
      and if it.lifted_at is some(lifted) { at < lifted }
  }
}

pub spec fn is_latest_start(db: State, section_id: Str, since: Moment, now: Moment) -> Bool {
  (any it: Closure {
    is_on(db, section_id, it) and is_in_force(it, now) and it.starts_at == since
  })
    and every it: Closure {
      if is_on(db, section_id, it) and is_in_force(it, now) { it.starts_at <= since }
    }
}

pub spec fn is_latest_end(db: State, section_id: Str, at: Moment, now: Moment) -> Bool {
  one_ended_at(db, section_id, at, now) and none_ended_after(db, section_id, at, now)
}

pub spec fn none_ended_after(db: State, section_id: Str, at: Moment, now: Moment) -> Bool {
  every end: Moment {
    if one_ended_at(db, section_id, end, now) { end <= at }
  }
}

// One that was lifted before it started counts for nothing.
pub spec fn one_ended_at(db: State, section_id: Str, at: Moment, now: Moment) -> Bool {
  any it: Closure {
    is_on(db, section_id, it)
      and it.starts_at <= at
      and (it.lifted_at == at or (it.lifted_at is none and it.ends_at == at and at <= now))
  }
}

spec fn is_on(db: State, section_id: Str, closure: Closure) -> Bool {
  closure.section_id == section_id and any id: Text { db.closures.row(id) == closure }
}

spec fn is_in_force(closure: Closure, now: Moment) -> Bool {
  closure.starts_at <= now and not is_over(closure, now)
}

spec fn is_over(closure: Closure, now: Moment) -> Bool {
  closure.lifted_at is not none or (closure.ends_at is some(end) and end <= now)
}
