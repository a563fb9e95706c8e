// Trouble that a hiker couldn't get past.
import tasks
import test_tabs { BrowserTab, css, open_tab, wait }
import server/scenarios { TestClient, move_clock }
import ./account { joined }
import ./main { play }
import ./reports
import ./scenery { date_walk, gone, got_past, lay_trail, met, report_on, stopped_by, strip }

with scenarios, test_tabs

test "a sighting blocks again only once every report that eased it is withdrawn" {
  play(() => {
    (trail, ann, bo) = (lay_trail(), joined("ann"), joined("bo"))
    tree = trail.save([stopped_by(trail.ford, trail.tree)], by: ann)
    easings = List.filled_by(2, _ => trail.save([got_past(trail.ford, trail.tree, [tree])], by: bo))
    for id in easings {
      expect strip(trail.walk)[0] == "Tree"
      bo.send(Server.reports.withdraw(id))
    }

    expect strip(trail.walk)[0] == "blocking Tree"
    trail.save([gone(trail.ford, trail.tree, tree)], by: bo)
    expect strip(trail.walk)[0] == "clear"
  })
}

test "a No that's saved at the same time as two Yeses still blocks" {
  play(() => {
    (trail, ann, bo, cy) = (lay_trail(), joined("ann"), joined("bo"), joined("cy"))
    first = trail.save([stopped_by(trail.ford, trail.tree)], by: ann)
    easing = report_on(trail.walk, [got_past(trail.ford, trail.tree, [first])])
    ids = simulate(only: [], () => tasks.map_index(3, i => match i {
      0 => trail.save([stopped_by(trail.ford, trail.tree)], by: ann)
      1 => bo.send(easing)
      else => cy.send(easing)
    }))

    expect strip(trail.walk)[0] == "blocking Tree"
    ann.send(Server.reports.withdraw(ids[0]))
    expect strip(trail.walk)[0] == "Tree"
  })
}

test "a walk is blocked at its first blocked section, which names just the trouble that blocks" {
  play(() => {
    (trail, ann) = (lay_trail(), joined("ann"))
    trail.add_spur()
    trail.save(
      [stopped_by(trail.ridge, trail.mud), stopped_by(trail.wood, trail.tree)],
      ago: 301m,
      by: ann,
    )
    trail.save([met(trail.ford, trail.mud), met(trail.wood, trail.mud)], ago: 61m, by: ann)
    tab = open_tab("/")
    expect tab.texts(css(".badge")) == ["Blocked at Wood", "Trouble on 1 of 1 section"]
    expect tab.texts(css(".segmented button"))
      == ["All 2", "Clear 0", "Troubled 1", "Unknown 0", "No way through 1"]
    tab.click("No way through 1")
    tab.reload()
    expect tab.texts(css("h2")) == ["Loop"]

    tab.click("Loop")
    expect tab.texts(css(".finding")) == ["Mud", "Blocked by Tree", "Blocked by Mud"]
    expect tab.texts(css(".age")) == ["1 hour ago", "5 hours ago", "5 hours ago"]
    expect tab.count(css(".bar.blocked")) == 2
    expect tab.texts(css(".totals span"))
      == ["0.0 km clear", "1.0 km troubled", "0.0 km unknown", "6.7 km blocked", "0.0 km closed"]
    expect tab.texts(css(".route .badge")) == ["Troubled", "Blocked", "Blocked"]
    expect tab.texts(css("#section-2 p")) == [
      "Mud seen 1 hour ago",
      "Fades in 2 days",
      "Tree seen 5 hours ago",
      "Tree blocks the way",
      "Stays until reported gone",
    ]
  })
}

test "a blocked section has the age of its latest No, and the table that of the latest sighting" {
  play(() => {
    (trail, ann, bo, cy) = (lay_trail(), joined("ann"), joined("bo"), joined("cy"))
    trail.add_spur()
    bos = trail.save([stopped_by(trail.ford, trail.tree)], ago: 5h, by: bo)
    trail.save([stopped_by(trail.ford, trail.tree)], ago: 10h, by: ann)
    trail.save([met(trail.ford, trail.tree)], ago: 2h, by: cy)
    trail.save([met(trail.ford, trail.mud)], ago: 1h, by: cy)
    tab = open_tab("/walks/{trail.walk}")
    expect tab.texts(css(".finding"))[0] == "Blocked by Tree"
    expect tab.texts(css(".age"))[0] == "5 hours ago"
    tab.click("Trouble")
    expect tab.texts(css("td")).chunks(6).map(row => row.join(" | ")) == [
      "Mud | Ford | Loop, Spur | 1 hour ago | Fades in 2 days | Not known to block",
      "Tree | Ford | Loop, Spur | 2 hours ago | Stays until reported gone | Blocks the way",
    ]

    bo.send(Server.reports.withdraw(bos))
    tab.visit("/")
    wait(5s)
    expect tab.texts(css(".age")) == ["10 hours ago", "no reports", "no reports", "10 hours ago"]
  })
}

test "a blocked section's age comes from any kind, and not from a No that's eased or has faded" {
  play(() => {
    (trail, ann) = (lay_trail(), joined("ann"))
    trail.save([stopped_by(trail.ford, trail.tree)], ago: 100h, by: ann)
    trail.save([stopped_by(trail.ford, trail.mud)], ago: 70h, by: ann)
    eased = trail.save([stopped_by(trail.ford, trail.tree)], ago: 30h, by: ann)
    trail.save([got_past(trail.ford, trail.tree, [eased])], ago: 1h, by: ann)
    tab = open_tab("/")
    expect tab.texts(css(".age"))[0] == "2 days ago"
    move_clock(3h)
    wait(5s)
    expect tab.texts(css(".age"))[0] == "4 days ago"
  })
}

// ## The form

const yes_to_tree = "Yes: getting past Tree at Ford"

test "No blocks, Not sure changes nothing, and Yes eases until it's withdrawn" {
  play(() => {
    trail = lay_trail()
    trail.add_spur()
    anns = trail.open_form(joined("ann"), ["Ford", "Wood", "Tree met at Ford", "Mud met at Wood"])
    expect anns.texts(css(".getting-past p"))
      == ["Tree: Could you get past it?", "Mud: Could you get past it?"]
    date_walk(anns, 5h)
    for target in [
      "No: getting past Tree at Ford",
      "Yes: getting past Mud at Wood",
      "Send report",
      "Walks",
    ] {
      anns.click(target)
    }

    expect anns.texts(css(".badge")) == ["Blocked at Ford", "Blocked at Ford"]
    expect anns.is_visible("No way through 2") and anns.is_visible("Troubled 0")

    bos = trail.open_form(joined("bo"))
    expect bos.is_visible("Now: Blocked by Tree")
    for target in ["Ford", "Wood", "Still there: Tree at Ford"] { bos.click(target) }
    expect bos.texts(css(".blocks")) == ["Tree blocks the way"]
    expect bos.texts(css(`.getting-past [aria-pressed="true"]`)) == ["Not sure"]
    bos.click("Send report")
    expect bos.is_visible("7.7 km · Blocked at Ford")

    cys = trail.open_form(joined("cy"), [
      "Ford",
      "Still there: Tree at Ford",
      yes_to_tree,
      "Send report",
    ])
    expect cys.is_visible("7.7 km · Trouble on 2 of 3 sections")
    expect cys.texts(css("#section-1 p"))
      == ["Tree seen 3 times, last just now", "Stays until reported gone"]
    for target in ["Withdraw", "Withdraw it"] { cys.click(target) }
    expect cys.texts(css(".finding")) == ["Blocked by Tree", "Mud", "Unknown"]
  })
}

test "a No that reaches an open form still blocks, unless the hiker answers again" {
  play(() => {
    (trail, cy) = (lay_trail(), joined("cy"))
    trail.save([stopped_by(trail.ford, trail.tree)], ago: 5h)
    tab = trail.open_form(joined("bo"), ["Ford", "Still there: Tree at Ford", yes_to_tree])
    expect not tab.screen().contains("still blocks")
    cys = trail.save([stopped_by(trail.ford, trail.tree)], ago: 6h, by: cy)
    if each(false, true) { tab.reload() }
    wait(5s)
    pressed: Str? = each(none, some("Still there: Tree at Ford"), some(yes_to_tree))
    if pressed is some(target) { tab.click(target) }
    expect tab.screen().contains("press Yes again") == (pressed != yes_to_tree)
    tab.click("Send report")
    expect strip(trail.walk)[0] == if pressed == yes_to_tree { "Tree" } else { "blocking Tree" }

    cy.send(Server.reports.withdraw(cys))
    expect strip(trail.walk)[0] == "Tree"
  })
}

test "Yes doesn't ease trouble once the walk is moved to before it was seen" {
  play(() => {
    trail = lay_trail()
    trail.save([stopped_by(trail.ford, trail.tree)], ago: 5h)
    tab = trail.open_form(joined("bo"), ["Ford", "Still there: Tree at Ford", yes_to_tree])
    date_walk(tab, 8h)
    expect tab.is_visible("Someone couldn't get past this after your walk, so it still blocks.")
    tab.click("Send report")
    expect tab.texts(css(".finding"))[0] == "Blocked by Tree"
  })
}

test "a Yes that's taken back eases nothing" {
  play(() => {
    trail = lay_trail()
    trail.save([stopped_by(trail.ford, trail.tree)], ago: 5h)
    tab = trail.open_form(joined("bo"), ["Ford", "Still there: Tree at Ford", yes_to_tree])
    tab.click(
      each("Not sure: getting past Tree at Ford", "Not sure: Tree at Ford", "Gone: Tree at Ford")
    )
    for target in ["Still there: Tree at Ford", "Send report"] { tab.click(target) }
    expect tab.texts(css(".finding"))[0] == "Blocked by Tree"
  })
}

test "Yes also reaches a sighting that someone else has eased" {
  play(() => {
    (trail, ann) = (lay_trail(), joined("ann"))
    tree = trail.save([stopped_by(trail.ford, trail.tree)])
    anns = trail.save([got_past(trail.ford, trail.tree, [tree])], by: ann)
    _ = trail.open_form(joined("bo"), [
      "Ford",
      "Still there: Tree at Ford",
      yes_to_tree,
      "Send report",
    ])
    ann.send(Server.reports.withdraw(anns))
    expect strip(trail.walk)[0] == "Tree"
  })
}

test "mud blocks until its blocking sighting fades, whatever else is met or got past" {
  play(() => {
    (trail, bo_reports) = (lay_trail(), each(true, false))
    trail.save([stopped_by(trail.ford, trail.mud)], ago: 70h)
    if bo_reports {
      _ = trail.open_form(joined("bo"), [
        "Ford",
        "Still there: Mud at Ford",
        "Tree met at Ford",
        yes_to_tree,
        "Send report",
      ])
    }

    for (later, with_bos, without) in [
      (2h - 1m, "Tree and blocking Mud", "blocking Mud"),
      (2m, "Tree and Mud", "unknown"),
      (70h - 2m, "Tree and Mud", "unknown"),
      (2m, "Tree", "unknown"),
    ] {
      move_clock(later)
      expect strip(trail.walk)[0] == if bo_reports { with_bos } else { without }
    }
  })
}

test "answers that were kept before the question was asked count as Not sure" {
  play(() => {
    (trail, ann) = (lay_trail(), joined("ann"))
    id = trail.save([stopped_by(trail.ford, trail.tree), met(trail.wood, trail.tree)])
    seen_at = trail.saved_reports()[0].walked_at
    sighting =
      `{"id":{"report_id":"REPORT","kind_id":"TREE"},"seen_at":"SEEN","fades_at":null,"note":""}`
    kept = `{"walked":{"FORD":{"met":[{"kind_id":"TREE","note":""}],"gone":[]},"WOOD":{"met":[],"gone":[SIGHTING]}}}`
      .replace("SIGHTING", sighting)
      .replace("REPORT", id)
      .replace("SEEN", "{seen_at}")
      .replace("FORD", trail.ford)
      .replace("WOOD", trail.wood)
      .replace("TREE", trail.tree)
    ann.open_tab("/").store(:local, "report {trail.walk}", kept)
    tab = trail.open_form(ann)
    expect tab.texts(css(`.getting-past [aria-pressed="true"]`)) == ["Not sure"]
    expect tab.count(css(".alert.warning")) == 0
    tab.click("Send report")
    expect tab.texts(css(".finding")) == ["Blocked by Tree", "Clear", "Unknown"]
  })
}
