// One filling-in of the report form is at most one report, however often it's sent.
import test_tabs { BrowserTab, css, wait }
import server/scenarios { TestClient, move_clock }
import ./account { joined }
import ./logbook
import ./main { play }
import ./scenery { Trail, gone, lay_trail, strip }

with scenarios, test_tabs

const already_saved =
  "This report was already saved. Anything that you've changed since needs a new report."

fn open_form(hiker: TestClient, trail: Trail) -> BrowserTab {
  hiker.open_tab("/walks/{trail.walk}/report")
}

fn pick_tree(tab: BrowserTab) {
  for target in ["Ford", "Tree met at Ford"] { tab.click(target) }
}

// Newest first, with those that are withdrawn.
fn report_ids(trail: Trail) -> List<Text> {
  trail.steward.send(Server.logbook.everyones(none)).entries.map(entry => entry.id)
}

test "kept answers whose reply was lost don't bring back a tree that has been cleared since" {
  play(() => {
    (trail, ann, bo) = (lay_trail(), joined("ann"), joined("bo"))
    morning = open_form(ann, trail)
    pick_tree(morning)
    morning.set_network(:lost_reply(1))
    morning.click("Send report")
    morning.close()
    move_clock(3h)
    _ = bo.send(trail.report([gone(trail.ford, trail.tree, report_ids(trail)[0])]))
    move_clock(6h)

    evening = open_form(ann, trail)
    evening.click("Send report")
    is_told_at_once = evening.is_visible(already_saved)
    if evening.is_visible("Send report") { evening.click("Send report") }
    expect strip(trail.walk)[0] == "clear" and report_ids(trail).size == 2
    expect is_told_at_once and evening.texts(css(".age"))[0] == "6 hours ago"
    evening.click("Report your walk")
    expect not evening.is_checked("Ford")
  })
}
