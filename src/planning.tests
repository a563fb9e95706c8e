import server/scenarios
import ./account { joined }
import ./main { play }
import ./scenery { Trail, lay_trail }

with scenarios

fn section_names(trail: Trail) -> List<Text> {
  trail.steward.send(Server.planning.plan(trail.walk)).sections.map(it => Text(it.details.name))
}

test "a section moves to just before another, or to the end" {
  play(() => {
    trail = lay_trail()
    trail.steward.send(Server.planning.move_section(trail.walk, trail.ford, trail.ridge))
    expect section_names(trail) == ["Wood", "Ford", "Ridge"]
    trail.steward.send(Server.planning.move_section(trail.walk, trail.wood, none))
    expect section_names(trail) == ["Ford", "Ridge", "Wood"]
  })
}

test "a move is refused, and loses nothing, if another steward has dropped either section" {
  play(() => {
    trail = lay_trail()
    trail.steward.send(Server.planning.drop_section(trail.walk, trail.wood))
    (moved, next) = each((trail.wood, trail.ford), (trail.ridge, trail.wood))
    expect trail.steward.send(Server.planning.move_section(trail.walk, moved, next)) fails e
      and e.message.contains("Someone has just changed")
    expect section_names(trail) == ["Ford", "Ridge"]
  })
}

test "walks can share a section, but no walk has it twice" {
  play(() => {
    trail = lay_trail()
    sharing = Server.planning.reuse_section(scenery.add_walk(trail.steward, "Spur"), trail.wood)
    trail.steward.send(sharing)
    expect trail.steward.send(sharing) fails e and e.message == "Wood is already part of this walk."
    sections = trail.steward.send(Server.planning.plan(trail.walk)).sections
    expect sections.map(it => it.other_walks.join(", ")) == ["", "Spur", ""]
  })
}

test "a walk isn't removed by a steward who hasn't seen its latest sections" {
  play(() => {
    trail = lay_trail()
    seen = Seen.of(Outline { name: "Loop", section_ids: [trail.ford] })
    expect trail.steward.send(Server.planning.remove_walk(trail.walk, seen)) fails e
      and e.code == "changed_elsewhere"
  })
}

test "a hiker can't change a walk or a section" {
  play(() => {
    (trail, ann) = (lay_trail(), joined("ann"))
    (walk, ford) = (WalkDetails { name: "Loop" }, SectionDetails { name: "Ford", length: 1.0 })
    outline = Outline { name: "Loop", section_ids: [trail.ford, trail.wood, trail.ridge] }
    replies = [
      ann.post_call(Server.planning.add_walk(walk)),
      ann.post_call(Server.planning.change_walk(trail.walk, Edit.of(walk, walk))),
      ann.post_call(Server.planning.remove_walk(trail.walk, Seen.of(outline))),
      ann.post_call(Server.planning.add_section(trail.walk, ford)),
      ann.post_call(Server.planning.reuse_section(trail.walk, trail.ford)),
      ann.post_call(Server.planning.change_section(trail.ford, Edit.of(ford, ford))),
      ann.post_call(Server.planning.move_section(trail.walk, trail.ford, none)),
      ann.post_call(Server.planning.drop_section(trail.walk, trail.ford)),
    ]
    expect replies.all(reply => reply.status() == 403)
  })
}
