// "It's gone", in the Trouble table. The other tick_off_*.tests share the steps that are here.
import test_tabs { BrowserTab, css, open_tab, wait }
import server/scenarios { move_clock }
import ./account { joined }
import ./closures
import ./main { play }
import ./scenery {
  Trail, clean, closing, last_note_field, lay_trail, met, report_on, rows, stopped_by, strip,
}

with scenarios, test_tabs

pub const fords_tree = "It's gone: Tree at Ford"
pub const confirm = "Yes, it's gone"
pub const thanks = "Thank you. Your report is saved."
pub const stays_listed = "Tree on Ford stays listed, since its reports changed in the meantime."

pub fn with_spur() -> Trail {
  trail = lay_trail()
  trail.add_spur()
  trail
}

pub fn tick_off(tab: BrowserTab, button: Str = fords_tree) {
  for target in [button, confirm] { tab.click(target) }
}

// The table hears of nobody else's changes for 10 seconds.
pub fn fall_behind(tab: BrowserTab, trail: Trail) {
  tab.set_network(:late_reply(10s), only: "/_calls/live")
  trail.add_spur()  // This ends the request that's already waiting for news.
  wait(2s)
}

test "ticking a tree off saves an ordinary report for the first walk, which can be withdrawn" {
  play(() => {
    trail = with_spur()
    trail.save(
      [stopped_by(trail.ford, trail.tree), met(trail.wood, trail.tree)],
      ago: 5h,
      by: joined("ann"),
    )
    tab = joined("bo").open_tab("/trouble")
    tab.click(fords_tree)
    expect tab.texts(css("dialog h2, dialog p")) == [
      "Tree gone from Ford?",
      "Tree seen 5 hours ago",
      "Tree blocks the way",
      "This saves a report in your name. It counts as a walk there when you pressed “It's gone”, with nothing new met.",
    ]
    tab.click(confirm)
    expect rows(tab) == ["Wood"] and tab.is_visible(thanks) and not tab.is_visible(confirm)
    expect not tab.is_visible(stays_listed)

    tab.click("Trail Trouble")
    expect tab.texts(css(".badge")) == ["Trouble on 1 of 3 sections", "Clear all the way"]
    expect tab.texts(css(".finding"))[0] == "Clear" and tab.texts(css(".age"))[0] == "now"
    tab.click("Logbook")
    expect tab.texts(css(".byline"))[0] == "bo walked Loop just now"
    expect tab.texts(css(".entry:first-child li")) == ["Tree gone from Ford"]

    for target in ["Withdraw", "Withdraw it", "Trouble"] { tab.click(target) }
    expect rows(tab).sorted() == ["Ford", "Wood"]
    tab.click("Trail Trouble")
    expect tab.texts(css(".badge")) == ["Blocked at Ford", "Blocked at Ford"]
  })
}

test "one report clears all of a row's sightings, and other trouble there fades to unknown" {
  play(() => {
    trail = with_spur()
    for age in [20h, 24h, 28h] { trail.save([met(trail.ford, trail.tree)], ago: age) }
    trail.save([met(trail.ford, trail.mud)], ago: 70h)
    tick_off(joined("bo").open_tab("/trouble"))
    expect trail.saved_reports(by: "bo").size == 1
      and strip(trail.walk) == ["Mud", "unknown", "unknown"]
    move_clock(3h)
    expect strip(trail.walk)[0] == "unknown"
  })
}

test "a visitor can't tick trouble off, and a hiker who cancels saves nothing" {
  play(() => {
    trail = with_spur()
    trail.save([met(trail.ford, trail.tree)], ago: 5h)
    visitors = open_tab("/trouble")
    expect rows(visitors) == ["Ford"] and visitors.count(css("td button")) == 0

    tab = joined("bo").open_tab("/trouble")
    expect tab.texts(css("td button")) == ["It's gone"]
    for target in [fords_tree, "Cancel"] { tab.click(target) }
    expect rows(tab) == ["Ford"]
      and trail.saved_reports(by: "bo").is_empty()
      and not tab.is_visible(confirm)
  })
}

test "a closed section stays closed once its tree is ticked off, and reopens as unknown" {
  play(() => {
    trail = with_spur()
    trail.save([met(trail.ford, trail.tree)], ago: 5h)
    closure = trail.steward.send(closing(trail.ford))
    tab = joined("bo").open_tab("/trouble")
    tick_off(tab)
    expect rows(tab).is_empty() and strip(trail.walk)[0] == "closed"

    move_clock(1h)
    trail.steward.send(Server.closures.lift(closure))
    tab.click("Trail Trouble")
    expect tab.texts(css(".finding"))[0] == "Unknown"
    expect tab.texts(css(".age"))[0] == "Reopened now"
  })
}

test "ticking off on a phone keeps the table's filter, and the walk's unsent answers" {
  set_time_limit(120s)
  play(() => {
    trail = with_spur()
    trail.save([
      stopped_by(trail.ford, trail.tree),
      met(trail.wood, trail.mud),
      stopped_by(trail.ridge, trail.tree),
    ])
    tab = trail.open_form(joined("bo"))
    tab.resize(360, 740)
    tab.click("Wood")
    tab.type(last_note_field, "Windy")
    for target in ["Trouble", "Filter by Blocking", "Blocks the way"] { tab.click(target) }
    tab.press("escape")
    tab.click(fords_tree)
    for part in ["main", "dialog"] { expect not tab.overflows_horizontally(css(part)) }
    tab.click(confirm)
    expect rows(tab) == ["Ridge"]

    for target in ["Ridge", "Report your walk"] { tab.click(target) }
    expect tab.is_checked("Wood") and tab.value(last_note_field) == "Windy"
    tab.click("Send report")
    expect trail.saved_reports(by: "bo").size == 2
  })
}

test "the search and the order last while one row after another is ticked off" {
  play(() => {
    trail = with_spur()
    trees = [trail.ford, trail.wood, trail.ridge].map(id => met(id, trail.tree))
    trail.save(trees)
    trail.save([met(trail.ridge, trail.mud)])
    tab = joined("bo").open_tab("/trouble")
    tab.type(css("input[type=search]"), "tree")
    wait(1s)
    for _ in 0..2 { tab.click(css("th button", text: "Section")) }
    tick_off(tab, "It's gone: Tree at Ridge")
    expect rows(tab) == ["Wood", "Ford"] and tab.value(css("input[type=search]")) == "tree"
    tick_off(tab)
    expect rows(tab) == ["Wood"] and strip(trail.walk) == ["clear", "Tree", "Mud"]
  })
}

test "ticking off keeps the table's second page until that's empty, and then goes to the first" {
  set_time_limit(120s)
  play(() => {
    trail = lay_trail()
    (coast, stages) = trail.add_coast_path(27)
    for index, id in stages {
      _ = trail.steward.send(report_on(coast, [met(id, trail.tree)], ago: 1h * (index + 1)))
    }

    first_page = List.filled_by(25, i => "Stage {i + 1}")
    tab = joined("bo").open_tab("/trouble")
    expect rows(tab) == first_page
    tab.click("Next page")
    expect rows(tab) == ["Stage 26", "Stage 27"]
    tick_off(tab, "It's gone: Tree at Stage 27")
    expect rows(tab) == ["Stage 26"]
    tick_off(tab, "It's gone: Tree at Stage 26")
    expect rows(tab) == first_page
  })
}

test "ticking off uses the day's allowance, and says so once that's used up" {
  set_time_limit(120s)
  play(() => {
    (trail, bo) = (with_spur(), joined("bo"))
    trail.save([met(trail.ford, trail.tree), met(trail.wood, trail.tree)])
    for _ in 0..99 { trail.save([clean(trail.ridge)], by: bo) }
    tab = bo.open_tab("/trouble")
    tick_off(tab, "It's gone: Tree at Wood")
    tick_off(tab)
    expect tab.is_visible(
      "You've reported as much as one account can in a day. Send this tomorrow."
    )
    tab.click("Cancel")
    expect rows(tab) == ["Ford"]
  })
}

test "the Guide tells of ticking off, and links to the Trouble table" {
  play(() => {
    tab = open_tab("/guide")
    expect tab.screen().contains("press “It's gone” on its row")
    tab.click("the Trouble table")
    expect tab.address() == "/trouble"
  })
}
