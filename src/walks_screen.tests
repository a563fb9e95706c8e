import test_tabs { css, open_tab, wait }
import server/scenarios { TestClient, anonymous }
import ./account { joined }
import ./conditions
import ./main { play }
import ./planning
import ./reports { Walked }
import ./scenery {
  Trail, add_walk, clean, closing, gone, lay_trail, longest_note, met, noted, stopped_by,
}
import ./state { Note }

with scenarios, test_tabs

test "a new site says that it has no walks" {
  play(() => {
    expect open_tab("/").is_visible("No walks have been listed yet.")
  })
}

test "a visitor sees each section's state and age, and watches mud fade to unknown" {
  play(() => {
    (trail, ann) = (lay_trail(), joined("ann"))
    trail.save([met(trail.ford, trail.mud)], ago: 72h - 1m, by: ann)
    trail.save([clean(trail.wood)], ago: 5h + 1m, by: ann)
    tab = open_tab("/")
    expect tab.texts(css(".place")) == ["1 Ford", "2 Wood", "3 Ridge"]
    expect tab.texts(css(".finding")) == ["Mud", "Clear", "Unknown"]
    expect tab.texts(css(".age")) == ["2 days ago", "5 hours ago", "no reports"]
    for index, state in ["troubled", "clear", "unknown"] {
      expect tab.count(css("li:nth-child({index + 1}) .bar.{state}")) == 1
    }

    expect tab.is_visible("7.7 km") and tab.is_visible("Trouble on 1 of 3 sections")

    wait(3m)
    expect tab.texts(css(".finding")) == ["Unknown", "Clear", "Unknown"]
    expect tab.texts(css(".age"))[0] == "Mud 3 days ago"
    expect tab.is_visible("2 of 3 sections unknown")
  })
}

test "a bar is as wide as its section is long, and as strong as its most lasting trouble" {
  play(() => {
    (trail, ann) = (lay_trail(), joined("ann"))
    trail.save([met(trail.ford, trail.mud), met(trail.wood, trail.mud)], ago: 53h, by: ann)
    trail.save([met(trail.wood, trail.tree)], ago: 100h, by: ann)
    tab = open_tab("/")
    expect tab.texts(css(".finding"))[1] == "Mud, Tree"
      and tab.texts(css(".age"))[1] == "2 days ago"
    for (selector, style) in [
      ("li:nth-child(1)", "flex-grow: 10"),
      ("li:nth-child(2)", "flex-grow: 25"),
      ("li:nth-child(1) .bar", "--strength: 26%"),
      ("li:nth-child(2) .bar", "--strength: 100%"),
    ] {
      expect tab.attribute(css(selector), "style")?.contains(style) == true
    }
  })
}

test "a phone lists the troubled, blocked and closed sections under a walk's strip" {
  set_time_limit(120s)
  play(() => {
    trail = lay_trail()
    trail.save([met(trail.ford, trail.mud), stopped_by(trail.wood, trail.tree)])
    _ = trail.steward.send(closing(trail.ridge))
    tab = open_tab("/")
    tab.resize(360, 740)
    expect tab.texts(css("article > p"))
      == ["1 Ford: Mud", "2 Wood: Blocked by Tree", "3 Ridge: Closed"]
  })
}

test "walks are in order of name, and can be searched and filtered by their worst section" {
  play(() => {
    trail = lay_trail()
    (spur, _) = (add_walk(trail.steward, "Spur"), add_walk(trail.steward, "Empty"))
    trail.steward.send(Server.planning.reuse_section(spur, trail.wood))
    trail.save([met(trail.ford, trail.mud), clean(trail.wood)], by: joined("ann"))
    tab = open_tab("/")
    expect tab.texts(css("h2")) == ["Empty", "Loop", "Spur"]
    expect tab.texts(css(".badge"))
      == ["No sections yet", "Trouble on 1 of 3 sections", "Clear all the way"]
    expect tab.texts(css(".badge.success")) == ["Clear all the way"]
    expect tab.texts(css(".badge.danger")) == ["Trouble on 1 of 3 sections"]
    tab.type("Search", "wood")
    expect tab.texts(css(".segmented button"))
      == ["All 2", "Clear 1", "Troubled 1", "Unknown 0", "No way through 0"]
    tab.click("Clear 1")
    expect tab.texts(css("h2")) == ["Spur"]
    tab.type("Search", "loop")
    expect tab.is_visible("No walk matches that.")
  })
}

test "90 more sightings with long notes add nothing to the first screen, and are on the walk's" {
  set_time_limit(120s)
  play(() => {
    (trail, ann) = (lay_trail(), joined("ann"))
    trail.save([met(trail.ford, trail.tree)], ago: 3h, by: ann)
    at_first = anonymous().post_call(Server.conditions.all_walks()).body.size
    for _ in 0..90 {
      trail.save([noted(trail.ford, trail.tree, longest_note())], ago: 121m, by: ann)
    }

    expect anonymous().post_call(Server.conditions.all_walks()).body.size <= at_first + 100
    tab = open_tab("/walks/{trail.walk}")
    expect tab.is_visible("seen 91 times, last 2 hours ago")
    tab.click("Earlier notes")
    expect tab.texts(css(".route q")) == List.filled(90, Text(longest_note()))
  })
}

// Leaves both kinds standing on Ford, faded mud on Wood, and a tree that has been cleared on Ridge.
fn report_every_sort(hiker: TestClient, trail: Trail, note: Note) {
  older: List<Walked> = [noted(trail.wood, trail.mud, note), noted(trail.ridge, trail.tree, note)]
  id = trail.save(older, ago: 100h, by: hiker)
  both = trail.mud_and_tree(trail.ford, note)
  trail.save([both, gone(trail.ridge, trail.tree, id)], ago: 1h, by: hiker)
}

test "all that the first screen or the Trouble table receives stays its size, as reports pile up" {
  set_time_limit(120s)
  play(() => {
    (trail, address) = (lay_trail(), each("/", "/trouble"))
    report_every_sort(trail.steward, trail, "")
    at_first = open_tab(address, browser: "early").received_text()
    expect at_first.contains("Ridge")

    note: Note = each("", longest_note())
    for hiker in ["ann", "bo", "cy"].map(name => joined(name)) {
      for _ in 0..3 { report_every_sort(hiker, trail, note) }
    }

    expect open_tab(address, browser: "late").received_text().size <= at_first.size + 100
  })
}
