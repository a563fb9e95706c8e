// What the Trouble table lists. A spot is one kind of trouble that stands on one section.
import ../../src/standings { Standing }
import ../../src/strips { WalkStatus }
import ./summary

// `walks` names those that have the section. `walk_id` and `number` say where it is in the first.
pub data Spot {
  id: Text,
  trouble: Standing,
  section: Text,
  section_id: Text,
  walks: List<Text>,
  walk_id: Text,
  number: Int,
}

// Returns them by id. Trouble on a section that several walks share is listed once.
pub fn on_walks(walks: [WalkStatus]) -> Map<Text, Spot> {
  var found = Map<Text, Spot>()
  for walk in walks {
    for index, section in walk.sections {
      for trouble in summary.trouble(section) {
        id = "{section.id} {trouble.kind_id}"
        if edit found.get(id) is some(listed) {
          listed.walks.push(walk.name)
        } else {
          found[id] = Spot {
            id,
            trouble,
            section: section.name,
            section_id: section.id,
            walks: [walk.name],
            walk_id: walk.id,
            number: index + 1,
          }
        }
      }
    }
  }

  found
}
