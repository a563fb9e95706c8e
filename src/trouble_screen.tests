import test_tabs { css, open_tab }
import server/scenarios
import ./account { joined }
import ./main { play }
import ./planning
import ./scenery { add_walk, got_past, lay_trail, met, stopped_by }

with scenarios, test_tabs

test "standing trouble is listed once, newest first, and faded trouble isn't" {
  play(() => {
    (trail, ann, tab) = (lay_trail(), joined("ann"), open_tab("/trouble"))
    expect tab.is_visible("No trouble is known of right now.")

    trail.steward.send(Server.planning.reuse_section(add_walk(trail.steward, "Spur"), trail.wood))
    _ = ann.send(trail.report([met(trail.ford, trail.mud), met(trail.wood, trail.tree)], ago: 100h))
    _ = ann.send(trail.report([met(trail.ridge, trail.mud)], ago: 30h))
    tab.reload()
    expect tab.texts(css("td")).chunks(6).map(row => row.join(" | ")) == [
      "Mud | Ridge | Loop | 1 day ago | Fades in 1 day | Not known to block",
      "Tree | Wood | Loop, Spur | 4 days ago | Stays until reported gone | Not known to block",
    ]
    tab.click("Wood")
    expect tab.address() == "/walks/{trail.walk}#section-2"
  })
}

test "the table can be filtered to the trouble that blocks" {
  play(() => {
    trail = lay_trail()
    trail.add_spur()
    _ = joined("ann").send(
      trail.report([stopped_by(trail.ford, trail.tree), got_past(trail.wood, trail.mud)], ago: 5h)
    )
    tab = open_tab("/trouble")
    expect tab.count(css("tbody tr")) == 2
    tab.click("Filter by Blocking")
    tab.click("Blocks the way")
    expect tab.texts(css("td")).join(" | ")
      == "Tree | Ford | Loop, Spur | 5 hours ago | Stays until reported gone | Blocks the way"
  })
}
