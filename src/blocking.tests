// Trouble that a hiker couldn't get past.
import tasks
import server/scenarios
import ./account { joined }
import ./main { play }
import ./reports
import ./scenery { gone, got_past, lay_trail, stopped_by, strip }

with scenarios

test "a sighting blocks again only once every report that eased it is withdrawn" {
  play(() => {
    (trail, ann, bo) = (lay_trail(), joined("ann"), joined("bo"))
    tree = ann.send(trail.report([stopped_by(trail.ford, trail.tree)]))
    easings =
      List.filled_by(2, _ => bo.send(trail.report([got_past(trail.ford, trail.tree, [tree])])))
    for id in easings {
      expect strip(trail.walk)[0] == "Tree"
      bo.send(Server.reports.withdraw(id))
    }

    expect strip(trail.walk)[0] == "blocking Tree"
    _ = bo.send(trail.report([gone(trail.ford, trail.tree, tree)]))
    expect strip(trail.walk)[0] == "clear"
  })
}

test "a No that's saved at the same time as two Yeses still blocks" {
  play(() => {
    (trail, ann, bo, cy) = (lay_trail(), joined("ann"), joined("bo"), joined("cy"))
    first = ann.send(trail.report([stopped_by(trail.ford, trail.tree)]))
    easing = trail.report([got_past(trail.ford, trail.tree, [first])])
    ids = simulate(only: [], () => tasks.map_index(3, i => match i {
      0 => ann.send(trail.report([stopped_by(trail.ford, trail.tree)]))
      1 => bo.send(easing)
      else => cy.send(easing)
    }))

    expect strip(trail.walk)[0] == "blocking Tree"
    ann.send(Server.reports.withdraw(ids[0]))
    expect strip(trail.walk)[0] == "Tree"
  })
}
