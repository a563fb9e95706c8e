import server/scenarios { anonymous }
import ./account { joined }
import ./conditions
import ./main { play }
import ./reports { Met, Walked }
import ./scenery { Trail, lay_trail }
import ./state { Note }

with scenarios

fn longest_note() -> Note { Note.of("🌲".repeat(500)) else panic("that's the limit") }

fn all_trouble(trail: Trail, note: Note) -> List<Walked> {
  both = [trail.mud, trail.tree].map(kind_id => Met { kind_id, note })
  [trail.ford, trail.wood, trail.ridge].map(section_id => Walked { section_id, met: both })
}

test "one account can't bury the first screen in notes" {
  set_time_limit(120s)
  play(() => {
    (trail, ann) = (lay_trail(), joined("ann"))
    for _ in 0..150 {
      _ = ann.post_call(trail.report(all_trouble(trail, longest_note())))
    }

    expect anonymous().post_call(Server.conditions.all_walks()).body.size < 1_000_000
  })
}
