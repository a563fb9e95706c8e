// Trouble that a hiker couldn't get past.
import tasks
import test_tabs { css, open_tab }
import server/scenarios
import ./account { joined }
import ./main { play }
import ./reports
import ./scenery { gone, got_past, lay_trail, met, stopped_by, strip }

with scenarios, test_tabs

test "a sighting blocks again only once every report that eased it is withdrawn" {
  play(() => {
    (trail, ann, bo) = (lay_trail(), joined("ann"), joined("bo"))
    tree = ann.send(trail.report([stopped_by(trail.ford, trail.tree)]))
    easings =
      List.filled_by(2, _ => bo.send(trail.report([got_past(trail.ford, trail.tree, [tree])])))
    for id in easings {
      expect strip(trail.walk)[0] == "Tree"
      bo.send(Server.reports.withdraw(id))
    }

    expect strip(trail.walk)[0] == "blocking Tree"
    _ = bo.send(trail.report([gone(trail.ford, trail.tree, tree)]))
    expect strip(trail.walk)[0] == "clear"
  })
}

test "a No that's saved at the same time as two Yeses still blocks" {
  play(() => {
    (trail, ann, bo, cy) = (lay_trail(), joined("ann"), joined("bo"), joined("cy"))
    first = ann.send(trail.report([stopped_by(trail.ford, trail.tree)]))
    easing = trail.report([got_past(trail.ford, trail.tree, [first])])
    ids = simulate(only: [], () => tasks.map_index(3, i => match i {
      0 => ann.send(trail.report([stopped_by(trail.ford, trail.tree)]))
      1 => bo.send(easing)
      else => cy.send(easing)
    }))

    expect strip(trail.walk)[0] == "blocking Tree"
    ann.send(Server.reports.withdraw(ids[0]))
    expect strip(trail.walk)[0] == "Tree"
  })
}

test "a walk is blocked at its first blocked section, which names just the trouble that blocks" {
  play(() => {
    (trail, ann) = (lay_trail(), joined("ann"))
    trail.add_spur()
    _ = ann.send(
      trail.report(
        [stopped_by(trail.ridge, trail.mud), stopped_by(trail.wood, trail.tree)],
        ago: 301m,
      )
    )
    _ = ann.send(trail.report([met(trail.ford, trail.mud), met(trail.wood, trail.mud)], ago: 61m))
    tab = open_tab("/")
    expect tab.texts(css(".badge")) == ["Blocked at Wood", "Trouble on 1 of 1 section"]
    expect tab.texts(css(".segmented button"))
      == ["All 2", "Clear 0", "Troubled 1", "Unknown 0", "No way through 1"]
    tab.click("No way through 1")
    tab.reload()
    expect tab.texts(css("h2")) == ["Loop"]

    tab.click("Loop")
    expect tab.texts(css(".finding")) == ["Mud", "Blocked by Tree", "Blocked by Mud"]
    expect tab.texts(css(".age")) == ["1 hour ago", "1 hour ago", "5 hours ago"]
    expect tab.count(css(".bar.blocked")) == 2
    expect tab.texts(css(".totals span"))
      == ["0.0 km clear", "1.0 km troubled", "0.0 km unknown", "6.7 km blocked"]
    expect tab.texts(css(".route .badge")) == ["Troubled", "Blocked", "Blocked"]
    expect tab.texts(css("#section-2 p")) == [
      "Mud seen 1 hour ago",
      "Fades in 2 days",
      "Tree seen 5 hours ago",
      "Tree blocks the way",
      "Stays until reported gone",
    ]
  })
}
