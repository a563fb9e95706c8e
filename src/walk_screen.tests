import test_tabs { css, open_tab, wait }
import server/scenarios
import ./account { joined }
import ./main { play }
import ./scenery { add_section, add_walk, clean, lay_trail, met, noted }
import ./state { Note }

with scenarios, test_tabs

test "a walk's screen gives the evidence for each section, and adds up their lengths" {
  play(() => {
    (trail, ann) = (lay_trail(), joined("ann"))
    _ = add_section(trail.steward, trail.walk, "Lane", 0.6)
    deep = noted(trail.wood, trail.mud, "Knee deep")
    trail.save([met(trail.ford, trail.mud), met(trail.wood, trail.tree)], ago: 121h, by: ann)
    trail.save([deep], ago: 30h, by: ann)
    trail.save([met(trail.wood, trail.mud), clean(trail.ridge)], ago: 121m, by: ann)

    tab = open_tab("/")
    tab.click("Loop")
    expect tab.is_visible("8.3 km · Trouble on 1 of 4 sections")
    expect tab.texts(css(".totals span"))
      == ["4.2 km clear", "2.5 km troubled", "1.6 km unknown", "0.0 km blocked", "0.0 km closed"]
    expect tab.texts(css(".route .badge")) == ["Unknown", "Troubled", "Clear", "Unknown"]
    expect tab.texts(css(".route q")) == ["Knee deep"]
    expect tab.texts(css(".route p")) == [
      "Mud was seen 5 days ago. That report faded 2 days ago, and nobody has checked since.",
      "Mud seen 2 times, last 2 hours ago",
      "Fades in 2 days",
      "Tree seen 5 days ago",
      "Stays until reported gone",
      "A hiker found nothing wrong 2 hours ago.",
      "Nobody has reported on this section yet.",
    ]
  })
}

test "a walk that has no sections, or isn't listed, says so" {
  play(() => {
    tab = open_tab("/walks/{add_walk(lay_trail().steward, "Spur")}")
    expect tab.is_visible("A steward hasn't listed this walk's sections yet.")
    tab.visit("/walks/nowhere")
    expect tab.is_visible("That walk isn't listed any more.")
  })
}

test "every note can be read, newest first, and the gauge shows the time that's left" {
  play(() => {
    (trail, ann) = (lay_trail(), joined("ann"))
    notes: List<Note> = ["Damp", "Soft", "Sticky", "Knee deep"]
    for index, note in notes {
      trail.save([noted(trail.ford, trail.mud, note)], ago: 20h - 1h * index, by: ann)
    }

    trail.save([clean(trail.wood)], note: "Bluebells!", by: ann)
    tab = open_tab("/walks/{trail.walk}")
    tab.click("Earlier notes")
    expect tab.texts(css(".route q")) == ["Knee deep", "Sticky", "Soft", "Damp"]
    expect tab.texts(css(".entry q")) == ["Bluebells!", "Knee deep", "Sticky", "Soft", "Damp"]
    expect tab.attribute(css(".gauge span"), "style") == "width: 76%;"  // 55 of its 72 hours
  })
}

test "a sentence says just now for the first minute, and never a bare now" {
  play(() => {
    (trail, ann) = (lay_trail(), joined("ann"))
    trail.save([met(trail.wood, trail.tree)], ago: 121m, by: ann)
    tab = open_tab("/walks/{trail.walk}")
    wait(each(0s, 17s))  // So that the page's clock isn't in step with the reports.
    trail.save([met(trail.ridge, trail.mud)], ago: 72h, by: ann)
    trail.save([clean(trail.ford), met(trail.wood, trail.tree)], by: ann)
    wait(55s)
    expect tab.texts(css(".byline"))[0] == "A hiker walked Loop just now"
    expect tab.texts(css(".age"))[0] == "now"
    expect tab.texts(css(".route p")) == [
      "A hiker found nothing wrong just now.",
      "Tree seen 2 times, last just now",
      "Stays until reported gone",
      "Mud was seen 3 days ago. That report faded just now, and nobody has checked since.",
    ]

    for _ in 0..20 {
      wait(500ms)
      expect not tab.texts(css("p time")).has("now")
    }

    expect tab.texts(css(".byline"))[0] == "A hiker walked Loop 1 minute ago"
  })
}
