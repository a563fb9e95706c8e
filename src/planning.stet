// How stewards list the walks and their sections.
import calls { Edit, Seen }
import server/backend { Staff, Tx }
import ./state { Kilometers, Name, Note, Section, State, Walk }

pub data WalkDetails { name: Name, about: Note = "" }
pub data SectionDetails { name: Name, length: Kilometers }

// `other_walks` names the walks that have this section, apart from the one that's being edited.
pub data PlannedSection { key id: Text, details: SectionDetails, other_walks: List<Text> }

// `spare` has every section that the walk doesn't, any of which could be added to it.
pub data Plan { details: WalkDetails, sections: List<PlannedSection>, spare: List<PlannedSection> }

fn WalkDetails.new(walk: Walk) -> WalkDetails { WalkDetails { name: walk.name, about: walk.about } }

fn SectionDetails.new(section: Section) -> SectionDetails {
  SectionDetails { name: section.name, length: section.length }
}

export query plan(_: Staff, db: State, walk_id: Text) -> Plan {
  walk = db.walk(walk_id)
  spare_ids = db.sections.all().keys().filter(id => not walk.section_ids.has(id))
  Plan {
    details: WalkDetails(walk),
    sections: walk.section_ids.map(id => planned(db, walk_id, id)),
    spare: spare_ids.map(id => planned(db, walk_id, id)),
  }
}

fn planned(db: State, walk_id: Str, id: Str) -> PlannedSection {
  var other_walks = List<Text>()
  for row in db.walks.all() {
    walk = row.value()
    if row.key() != walk_id and walk.section_ids.has(id) { other_walks.push(walk.name) }
  }

  PlannedSection { id, details: SectionDetails(db.section(id)), other_walks }
}

// ## Walks

export mutation add_walk(_: Staff, edit db: State, edit tx: Tx, details: WalkDetails) -> Text {
  id = tx.new_id()
  db.walks.insert(id, Walk { name: details.name, about: details.about })
  id
}

export mutation change_walk(
  _: Staff,
  edit db: State,
  id: Text,
  edited: Edit<WalkDetails>,
) -> WalkDetails {
  walk = db.walk(id)
  details = edited.over(WalkDetails(walk))
  db.walks.put(id, Walk { ..walk, name: details.name, about: details.about })
  details
}

// Its sections stay, with their trouble, in case another walk takes them up.
export mutation remove_walk(_: Staff, edit db: State, id: Text, seen: Seen<Outline>) {
  walk = db.walks.get(id) else return
  seen.check_unchanged(Outline { name: walk.name, section_ids: walk.section_ids })
  db.walks.remove(id)
}

// What a steward has to have seen of a walk in order to remove it.
pub data Outline { name: Text, section_ids: List<Text> }

// ## Sections

export mutation add_section(
  _: Staff,
  edit db: State,
  edit tx: Tx,
  walk_id: Text,
  details: SectionDetails,
) -> Text {
  id = tx.new_id()
  db.sections.insert(id, Section { name: details.name, length: details.length })
  append_section(edit db, walk_id, id)
  id
}

export mutation reuse_section(_: Staff, edit db: State, walk_id: Text, section_id: Text) {
  append_section(edit db, walk_id, section_id)
}

fn append_section(edit db: State, walk_id: Str, id: Str) {
  var walk = db.walk(walk_id)
  section = db.section(id)
  if walk.section_ids.has(id) {
    fail calls.invalid("{section.name} is already part of this walk.")
  }

  walk.section_ids.push(id)
  db.walks.put(walk_id, walk)
}

export mutation change_section(
  _: Staff,
  edit db: State,
  id: Text,
  edited: Edit<SectionDetails>,
) -> SectionDetails {
  details = edited.over(SectionDetails(db.section(id)))
  db.sections.put(id, Section { name: details.name, length: details.length })
  details
}

// Puts a section just before another, or last if `before_id` is none.
export mutation move_section(_: Staff, edit db: State, walk_id: Text, id: Text, before_id: Text?) {
  var walk = db.walk(walk_id)
  _ = walk.section_ids.remove(position(walk, id))
  place = if before_id is some(next) { position(walk, next) } else { walk.section_ids.size }
  walk.section_ids.insert(place, id)
  db.walks.put(walk_id, walk)
}

fn position(walk: Walk, section_id: Str) -> Int {
  walk.section_ids.find(section_id)
    else fail calls.invalid("Someone has just changed this walk's sections. Try again.")
}

// The section itself stays, so putting it back brings its trouble back too.
export mutation drop_section(_: Staff, edit db: State, walk_id: Text, id: Text) {
  var walk = db.walk(walk_id)
  walk.section_ids.retain(other => other != id)
  db.walks.put(walk_id, walk)
}
