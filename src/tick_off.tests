// "It's gone", in the Trouble table.
import test_server
import test_tabs { BrowserTab, css, open_tab, wait }
import server/scenarios { TestClient, kill, move_clock, start }
import ./account { joined }
import ./closures
import ./conditions { History }
import ./kinds { KindDetails }
import ./logbook
import ./main { play }
import ./planning
import ./reports
import ./scenery {
  Trail, add_section, clean, closing, gone, got_past, last_note_field, lay_trail, met, noted,
  report_on, rows, stopped_by, strip,
}
import ./state { GotPast, Name, Note }

with scenarios, test_tabs

const fords_tree = "It's gone: Tree at Ford"
const confirm = "Yes, it's gone"
const thanks = "Thank you. Your report is saved."
const stays_listed = "Tree on Ford stays listed, since its reports changed in the meantime."

fn with_spur() -> Trail {
  trail = lay_trail()
  trail.add_spur()
  trail
}

fn tick_off(tab: BrowserTab, button: Str = fords_tree) {
  for target in [button, confirm] { tab.click(target) }
}

test "ticking a tree off saves an ordinary report for the first walk, which can be withdrawn" {
  play(() => {
    trail = with_spur()
    trail.save(
      [stopped_by(trail.ford, trail.tree), met(trail.wood, trail.tree)],
      ago: 5h,
      by: joined("ann"),
    )
    tab = joined("bo").open_tab("/trouble")
    tab.click(fords_tree)
    expect tab.texts(css("dialog h2, dialog p")) == [
      "Tree gone from Ford?",
      "Tree seen 5 hours ago",
      "Tree blocks the way",
      "This saves a report in your name. It counts as a walk there when you pressed “It's gone”, with nothing new met.",
    ]
    tab.click(confirm)
    expect rows(tab) == ["Wood"] and tab.is_visible(thanks) and not tab.is_visible(confirm)
    expect not tab.is_visible(stays_listed)

    tab.click("Trail Trouble")
    expect tab.texts(css(".badge")) == ["Trouble on 1 of 3 sections", "Clear all the way"]
    expect tab.texts(css(".finding"))[0] == "Clear" and tab.texts(css(".age"))[0] == "now"
    tab.click("Logbook")
    expect tab.texts(css(".byline"))[0] == "bo walked Loop just now"
    expect tab.texts(css(".entry:first-child li")) == ["Tree gone from Ford"]

    for target in ["Withdraw", "Withdraw it", "Trouble"] { tab.click(target) }
    expect rows(tab).sorted() == ["Ford", "Wood"]
    tab.click("Trail Trouble")
    expect tab.texts(css(".badge")) == ["Blocked at Ford", "Blocked at Ford"]
  })
}

test "one report clears all of a row's sightings, and other trouble there fades to unknown" {
  play(() => {
    trail = with_spur()
    for age in [20h, 24h, 28h] { trail.save([met(trail.ford, trail.tree)], ago: age) }
    trail.save([met(trail.ford, trail.mud)], ago: 70h)
    tick_off(joined("bo").open_tab("/trouble"))
    expect trail.saved_reports(by: "bo").size == 1
      and strip(trail.walk) == ["Mud", "unknown", "unknown"]
    move_clock(3h)
    expect strip(trail.walk)[0] == "unknown"
  })
}

test "a visitor gets no button, and canceling saves nothing" {
  play(() => {
    trail = with_spur()
    trail.save([met(trail.ford, trail.tree)], ago: 5h)
    visitors = open_tab("/trouble")
    expect rows(visitors) == ["Ford"] and visitors.count(css("td button")) == 0

    tab = joined("bo").open_tab("/trouble")
    expect tab.texts(css("td button")) == ["It's gone"]
    for target in [fords_tree, "Cancel"] { tab.click(target) }
    expect rows(tab) == ["Ford"]
      and trail.saved_reports(by: "bo").is_empty()
      and not tab.is_visible(confirm)
  })
}

test "a closed section stays closed once its tree is ticked off, and reopens as unknown" {
  play(() => {
    trail = with_spur()
    trail.save([met(trail.ford, trail.tree)], ago: 5h)
    closure = trail.steward.send(closing(trail.ford))
    tab = joined("bo").open_tab("/trouble")
    tick_off(tab)
    expect rows(tab).is_empty() and strip(trail.walk)[0] == "closed"

    move_clock(1h)
    trail.steward.send(Server.closures.lift(closure))
    tab.click("Trail Trouble")
    expect tab.texts(css(".finding"))[0] == "Unknown"
    expect tab.texts(css(".age"))[0] == "Reopened now"
  })
}

test "on a phone, the table stays filtered, and the walk's unsent answers are kept" {
  set_time_limit(120s)
  play(() => {
    trail = with_spur()
    trail.save([
      stopped_by(trail.ford, trail.tree),
      met(trail.wood, trail.mud),
      stopped_by(trail.ridge, trail.tree),
    ])
    tab = trail.open_form(joined("bo"))
    tab.resize(360, 740)
    tab.click("Wood")
    tab.type(last_note_field, "Windy")
    for target in ["Trouble", "Filter by Blocking", "Blocks the way"] { tab.click(target) }
    tab.press("escape")
    tab.click(fords_tree)
    for part in ["main", "dialog"] { expect not tab.overflows_horizontally(css(part)) }
    tab.click(confirm)
    expect rows(tab) == ["Ridge"]

    for target in ["Ridge", "Report your walk"] { tab.click(target) }
    expect tab.is_checked("Wood") and tab.value(last_note_field) == "Windy"
    tab.click("Send report")
    expect trail.saved_reports(by: "bo").size == 2
  })
}

test "the search and the order last while one row after another is ticked off" {
  play(() => {
    trail = with_spur()
    trees = [trail.ford, trail.wood, trail.ridge].map(id => met(id, trail.tree))
    trail.save(trees)
    trail.save([met(trail.ridge, trail.mud)])
    tab = joined("bo").open_tab("/trouble")
    tab.type(css("input[type=search]"), "tree")
    wait(1s)
    for _ in 0..2 { tab.click(css("th button", text: "Section")) }
    tick_off(tab, "It's gone: Tree at Ridge")
    expect rows(tab) == ["Wood", "Ford"] and tab.value(css("input[type=search]")) == "tree"
    tick_off(tab)
    expect rows(tab) == ["Wood"] and strip(trail.walk) == ["clear", "Tree", "Mud"]
  })
}

test "ticking off uses the day's allowance, and says so once that's used up" {
  set_time_limit(120s)
  play(() => {
    (trail, bo) = (with_spur(), joined("bo"))
    trail.save([met(trail.ford, trail.tree), met(trail.wood, trail.tree)])
    for _ in 0..99 { trail.save([clean(trail.ridge)], by: bo) }
    tab = bo.open_tab("/trouble")
    tick_off(tab, "It's gone: Tree at Wood")
    tick_off(tab)
    expect tab.is_visible(
      "You've reported as much as one account can in a day. Send this tomorrow."
    )
    tab.click("Cancel")
    expect rows(tab) == ["Ford"]
  })
}

test "the Guide tells of the button, and links to the table" {
  play(() => {
    tab = open_tab("/guide")
    expect tab.screen().contains("press “It's gone” on its row")
    tab.click("the Trouble table")
    expect tab.address() == "/trouble"
  })
}

// ## What the confirmation shows

const woods_tree = "It's gone: Tree at Wood"
const birch = "Small birch by the gate"
const oak = "Huge oak at the far end"

fn with_birch_and_oak(ann: TestClient) -> Trail {
  trail = lay_trail()
  trail.save([noted(trail.wood, trail.tree, birch)], ago: 9h, by: ann)
  trail.save([noted(trail.wood, trail.tree, oak, :no)], ago: 5h, by: joined("cy"))
  mistake = trail.save([noted(trail.wood, trail.tree, "Wrong path")], ago: 1h, by: ann)
  ann.send(Server.reports.withdraw(mistake))
  trail
}

// All that the confirmation says between its heading and its small print.
fn shown(tab: BrowserTab) -> List<Text> {
  lines = tab.texts(css("dialog p, dialog q"))
  lines[..lines.size - 1]
}

const birch_and_oak: List<Text> = [
  "Tree seen 2 times, last 5 hours ago",
  oak,
  birch,
  "Tree blocks the way",
  "Both sightings will be reported gone.",
]

test "on a phone, the confirmation tells of both trees, and canceling leaves them" {
  set_time_limit(120s)
  play(() => {
    trail = with_birch_and_oak(joined("ann"))
    tab = joined("bo").open_tab("/trouble")
    tab.resize(360, 740)
    tab.click(woods_tree)
    expect shown(tab) == birch_and_oak and not tab.overflows_horizontally(css("dialog"))
    tab.click("Cancel")
    expect strip(trail.walk)[1] == "blocking Tree"
  })
}

test "the longest names and notes fit a phone, and the confirmation opens at its heading" {
  set_time_limit(120s)
  play(() => {
    trail = lay_trail()
    name = Name.of("W".repeat(60)) else panic("that's the limit")
    section = add_section(trail.steward, trail.walk, name, 1.0)
    kind = trail.steward.send(Server.kinds.add(KindDetails {
      name,
      symbol: :tree,
      lifetime: :until_cleared,
    }))

    note = Note.of("W".repeat(500)) else panic("that's the limit")
    for _ in 0..5 { trail.save([noted(section, kind, note, :no)]) }

    tab = joined("bo").open_tab("/trouble")
    tab.resize(360, 740)
    tab.click(css("td button"))
    wait(1s)
    for part in ["dialog", "dialog .trouble"] { expect not tab.overflows_horizontally(css(part)) }
    (box, heading) = (tab.bounding_box(css("dialog")), tab.bounding_box(css("dialog h2")))
    expect 0.0 <= box.y <= heading.y and box.y + box.height <= 740.0
    for target in ["Earlier notes", confirm] { tab.click(target) }
    expect rows(tab).is_empty()
  })
}

test "an open confirmation neither shows nor clears a tree that's reported meanwhile" {
  play(() => {
    ann = joined("ann")
    trail = with_birch_and_oak(ann)
    tab = joined("bo").open_tab("/trouble")
    tab.click(woods_tree)
    trail.save([noted(trail.wood, trail.tree, "Ash by the stile")], by: ann)
    wait(5s)
    expect shown(tab) == birch_and_oak
    for target in [confirm, "Wood"] { tab.click(target) }
    expect strip(trail.walk)[1] == "Tree" and tab.texts(css(".route q")) == ["Ash by the stile"]
  })
}

test "nor does it show one that the table hadn't heard of, or say that the way is blocked" {
  play(() => {
    trail = lay_trail()
    trail.save([noted(trail.wood, trail.tree, birch)], ago: 9h)
    tab = joined("bo").open_tab("/trouble")
    fall_behind(tab, trail)
    trail.save([noted(trail.wood, trail.tree, oak, :no)], ago: 5h)
    tab.click(woods_tree)
    expect shown(tab) == ["Tree seen 9 hours ago", birch, "Not known to block"]
    wait(10s)
    tab.click(confirm)
    expect strip(trail.walk)[1] == "blocking Tree"
  })
}

type HoursAgo = Int where 2 <= it <= 23
type Fate = stands | eased | cleared | withdrawn

// One report on Ford. `is_late` says that it's only saved once the confirmation is open.
data Seen { is_tree: Bool, hours_ago: HoursAgo, got_past: GotPast, fate: Fate, is_late: Bool }

type FewSeen = List<Seen> where it.size <= 12

fn save_seen(trail: Trail, number: Int, seen: Seen) {
  kind = if seen.is_tree { trail.tree } else { trail.mud }
  note = Note.of("Note {number}") else panic("that's short")
  ago = 1h * seen.hours_ago
  id = trail.save([noted(trail.ford, kind, note, seen.got_past)], ago: ago)
  match seen.fate {
    :stands => {}
    :eased => trail.save([got_past(trail.ford, kind, [id])], ago: ago)
    :cleared => trail.save([gone(trail.ford, kind, id)])
    :withdrawn => trail.steward.send(Server.reports.withdraw(id))
  }
}

fn history_of_ford(trail: Trail) -> History {
  copy trail.steward.send(Server.conditions.to_report(trail.walk)).histories[trail.ford]
}

test "a confirmation shows just what it removes, whatever has been reported" (reported: FewSeen) {
  set_time_limit(120s)
  play(() => {
    trail = lay_trail()
    trail.save([met(trail.ford, trail.tree)], ago: 12h)
    for number, seen in reported {
      if not seen.is_late { save_seen(trail, number, seen) }
    }

    tab = joined("bo").open_tab("/trouble")
    tab.click(fords_tree)
    for number, seen in reported {
      if seen.is_late { save_seen(trail, number, seen) }
    }

    wait(5s)
    if tab.is_visible("Earlier notes") { tab.click("Earlier notes") }
    (said, before) = (shown(tab), history_of_ford(trail))
    tab.click(confirm)

    after = history_of_ford(trail)
    removed = before.standing.filter(it => not after.standing.has(it))
    last_seen = "{(Clock.now() - removed[0].seen_at) / 1h} hours ago"
    (how_often, all_go): (Text, List<Text>) = match removed.size {
      1 => ("seen", [])
      2 => ("seen 2 times, last", ["Both sightings will be reported gone."])
      else =>
        ("seen {removed.size} times, last", ["All {removed.size} sightings will be reported gone."])
    }

    var expected: List<Text> = ["Tree {how_often} {last_seen}"]
    expected.extend(removed.map(it => it.note).filter(note => not note.is_empty()))
    blocked = removed.any(it => before.blocking.has(it.id))
    expected.push(if blocked { "Tree blocks the way" } else { "Not known to block" })
    expect said == expected + all_go
  })
}

// ## What happens in the meantime

// The table hears of nobody else's changes for 10 seconds.
fn fall_behind(tab: BrowserTab, trail: Trail) {
  tab.set_network(:late_reply(10s), only: "/_calls/live")
  trail.add_spur()  // This ends the request that's already waiting for news.
  wait(2s)
}

type Arrival = unseen_by_the_table | during_the_press | while_asking | during_the_save

test "a tree that's reported in the meantime survives, and the hiker is told why its row stays" {
  play(() => {
    (trail, arrival) = (with_spur(), Arrival.all[each(0..Arrival.all.size)])
    trail.save([met(trail.ford, trail.tree)], ago: 5h)
    tab = joined("bo").open_tab("/trouble")
    if arrival is :unseen_by_the_table { fall_behind(tab, trail) }
    if arrival is :during_the_press { tab.set_network(:late_request(1s), only: "to_tick_off") }
    if arrival is not :unseen_by_the_table { tab.click(fords_tree) }
    if arrival is :during_the_save {
      tab.set_network(:late_request(1s))
      tab.click(confirm)
    }

    second = trail.save([met(trail.ford, trail.tree)], ago: each(1m, 9h))
    if arrival is :unseen_by_the_table {
      tab.click(fords_tree)
      expect tab.texts(css("td time")) == ["5 hours ago"]
    }

    wait(10s)
    if arrival is not :during_the_save { tab.click(confirm) }
    expect rows(tab) == ["Ford"] and tab.is_visible(stays_listed)
    trail.steward.send(Server.reports.withdraw(second))
    expect strip(trail.walk)[0] == "clear"
  })
}

test "an old sighting that comes back while the hiker is being asked survives" {
  play(() => {
    trail = with_spur()
    clearing =
      trail.save([gone(trail.ford, trail.tree, trail.save([met(trail.ford, trail.tree)], ago: 5h))])
    trail.save([met(trail.ford, trail.tree)], ago: 1h)
    tab = joined("bo").open_tab("/trouble")
    tab.click(fords_tree)
    trail.steward.send(Server.reports.withdraw(clearing))
    wait(5s)
    tab.click(confirm)
    expect tab.texts(css("td time")) == ["5 hours ago"] and tab.is_visible(stays_listed)
  })
}

test "a row whose trouble someone else has cleared is brought up to date, and nothing is asked" {
  play(() => {
    trail = with_spur()
    tree = trail.save([met(trail.ford, trail.tree)], ago: 5h)
    tab = joined("bo").open_tab("/trouble")
    fall_behind(tab, trail)
    trail.save([gone(trail.ford, trail.tree, tree)])
    wait(2s)
    tab.click(fords_tree)
    expect tab.screen().contains("The reports of that trouble have changed.")
    expect rows(tab).is_empty() and not tab.is_visible(confirm)
    wait(10s)
  })
}

test "two hikers who are asked at once each report the tree gone" {
  play(() => {
    (trail, ann, bo) = (with_spur(), joined("ann"), joined("bo"))
    trail.save([met(trail.ford, trail.tree)], ago: 5h)
    tabs = [ann.open_tab("/trouble"), bo.open_tab("/trouble")]
    for tab in tabs { tab.click(fords_tree) }
    pause = each(0s, 5s)
    for tab in tabs {
      tab.set_network(:late_request(1s))
      tab.click(confirm)
      wait(pause)
    }

    wait(5s)
    for tab in tabs { expect rows(tab).is_empty() and not tab.is_visible(confirm) }
    for hiker in [ann, bo] {
      expect strip(trail.walk)[0] == "clear"
      hiker.send(Server.reports.withdraw(hiker.send(Server.logbook.mine(none)).entries[0].id))
    }

    expect strip(trail.walk)[0] == "Tree"
  })
}

test "a slow answer for one row doesn't replace the question about another" {
  play(() => {
    trail = with_spur()
    trail.save([met(trail.ford, trail.tree), met(trail.wood, trail.tree)])
    tab = joined("bo").open_tab("/trouble")
    tab.set_network(:late_reply(1500ms), only: "to_tick_off")
    tab.click("It's gone: Tree at Wood")
    tab.click(fords_tree)
    wait(5s)
    tab.click(confirm)
    expect rows(tab) == ["Wood"]
  })
}

test "if the section leaves its walk meanwhile, the hiker is told, and can use the next walk" {
  play(() => {
    trail = with_spur()
    trail.save([met(trail.ford, trail.tree)], ago: 5h)
    tab = joined("bo").open_tab("/trouble")
    tab.click(fords_tree)
    trail.steward.send(Server.planning.drop_section(trail.walk, trail.ford))
    wait(5s)
    tab.click(confirm)
    expect tab.is_visible("Ford is no longer part of this walk.")
    for target in ["Cancel", fords_tree, confirm, "Logbook"] { tab.click(target) }
    expect tab.texts(css(".byline"))[0] == "bo walked Spur just now"
  })
}

// ## A bad connection

test "a confirmation that the page or the network repeats is one report" {
  play(() => {
    trail = with_spur()
    trail.save([met(trail.ford, trail.tree)], ago: 5h)
    tab = joined("bo").open_tab("/trouble")
    tab.set_network(each(:lost_reply(1), :lost_reply(3), :repeat(10s)))
    tick_off(tab)
    wait(1m)
    expect trail.saved_reports(by: "bo").size == 1
    expect rows(tab).is_empty() and not tab.is_visible(confirm)
  })
}

test "a confirmation whose replies are all lost is one report, however often it's pressed" {
  play(() => {
    trail = with_spur()
    trail.save([met(trail.ford, trail.tree)], ago: 5h)
    tab = joined("bo").open_tab("/trouble")
    tab.click(fords_tree)
    tab.set_network(:lost_reply(test_server.every_time))
    for _ in 0..3 {
      tab.click(confirm)
      wait(1m)
      expect tab.is_visible("This may or may not have been saved. Please check.")
    }

    // After a day, only the confirmation's own id tells the server that it has had this before.
    tab.set_network(:ok)
    if each(false, true) {
      move_clock(48h)
      wait(1m)
      tab.click(confirm)
      expect tab.screen().contains("Your earlier try may have been saved")
    }

    wait(1m)
    tab.click(confirm)
    expect trail.saved_reports(by: "bo").size == 1
    expect rows(tab).is_empty() and tab.is_visible(thanks) and not tab.is_visible(confirm)
  })
}

test "with no connection, the hiker is told at either press, and can try again" {
  play(() => {
    trail = with_spur()
    trail.save([met(trail.ford, trail.tree)], ago: 5h)
    tab = joined("bo").open_tab("/trouble")
    for target in [fords_tree, confirm] {
      tab.set_network(:offline)
      tab.click(target)
      wait(1m)
      expect tab.screen().contains("The server can't be reached.")
      tab.set_network(:ok)
      wait(1m)
      expect rows(tab) == ["Ford"] and trail.saved_reports(by: "bo").is_empty()
      tab.click(target)
    }

    expect rows(tab).is_empty() and trail.saved_reports(by: "bo").size == 1
  })
}

// ## A confirmation that comes late

// The phone is put away, and has caught up with the server when this returns.
fn come_back_after(tab: BrowserTab, time: Duration) {
  move_clock(time)
  tab.set_network(:ok)
  wait(1m)
}

// What a visitor reads under Ford's part of the strip.
fn ford_for_a_visitor() -> List<Text> {
  tab = open_tab("/")
  [tab.texts(css(".finding"))[0], tab.texts(css(".age"))[0]]
}

test "a confirmation that only gets through once the mud has faded leaves the section unknown" {
  play(() => {
    trail = lay_trail()
    trail.save([met(trail.ford, trail.tree)], ago: 5h)
    trail.save([stopped_by(trail.ford, trail.mud)], ago: 71h)
    tab = joined("bo").open_tab("/trouble")
    tab.click(fords_tree)
    tab.set_network(:offline)
    tab.click(confirm)
    wait(1m)
    expect tab.screen().contains("The server can't be reached.")
    come_back_after(tab, 2h)
    tab.click(confirm)
    expect rows(tab).is_empty() and strip(trail.walk)[0] == "unknown"
    tab.click("Logbook")
    expect tab.texts(css(".byline"))[0] == "bo walked Loop 2 hours ago"
    expect trail.saved_reports(by: "bo").size == 1
  })
}

test "so does one that's first sent 10 minutes after the press, when the mud had 5 left" {
  play(() => {
    trail = lay_trail()
    trail.save([met(trail.ford, trail.tree)], ago: 5h)
    trail.save([stopped_by(trail.ford, trail.mud)], ago: 72h - 5m)
    tab = joined("bo").open_tab("/trouble")
    tab.click(fords_tree)
    come_back_after(tab, 10m)
    tab.click(confirm)
    expect rows(tab).is_empty() and strip(trail.walk)[0] == "unknown"
  })
}

test "a section that a late confirmation makes clear has the age of the press" {
  play(() => {
    trail = lay_trail()
    trail.save([met(trail.ford, trail.tree)], ago: 5h)
    tab = joined("bo").open_tab("/trouble")
    tab.click(fords_tree)
    come_back_after(tab, 30h)
    tab.click(confirm)
    expect ford_for_a_visitor() == ["Clear", "1 day ago"]
  })
}

// The tabs' clock is that far ahead of the server's during these steps, apart from any `wait`.
fn with_device_clock(ahead: Duration, steps: fn()) {
  phone = scenarios.host("phone")
  phone.move_clock(ahead)
  phone.run_function(steps)
}

test "a device's wrong clock doesn't date the walk" {
  play(() => {
    (trail, bo) = (lay_trail(), joined("bo"))
    trail.save([met(trail.ford, trail.tree)], ago: 5h)
    (ahead, seems_seen) = each((-240h, "now"), (1h, "6 hours ago"))
    with_device_clock(ahead, () => {
      tab = bo.open_tab("/trouble")
      tab.click(fords_tree)
      expect tab.texts(css("td time")) == [seems_seen]
      tab.click(confirm)
    })

    expect ford_for_a_visitor() == ["Clear", "now"]
  })
}

test "a confirmation that's sent 15 days after the press is refused, and the row stays" {
  play(() => {
    trail = lay_trail()
    trail.save([met(trail.ford, trail.tree)], ago: 5h)
    tab = joined("bo").open_tab("/trouble")
    tab.click(fords_tree)
    come_back_after(tab, 24h * 15)
    tab.click(confirm)
    expect tab.is_visible("A walk has to be reported within 14 days.")
    tab.click("Cancel")
    expect rows(tab) == ["Ford"] and trail.saved_reports(by: "bo").is_empty()
  })
}

test "a press during a closure doesn't count as a walk after it, however late it's confirmed" {
  play(() => {
    trail = lay_trail()
    trail.save([met(trail.ford, trail.tree)], ago: 5h)
    closure = trail.steward.send(closing(trail.ford))
    tab = joined("bo").open_tab("/trouble")
    tab.click(fords_tree)
    come_back_after(tab, 1h)
    trail.steward.send(Server.closures.lift(closure))
    come_back_after(tab, 1h)
    tab.click(confirm)
    expect rows(tab).is_empty() and ford_for_a_visitor() == ["Unknown", "Reopened 1 hour ago"]
  })
}

type HoldUp = slow_press | put_away | no_signal | lost_requests | server_down
type RunsOut = mud | closure

fn tick_off_late(tab: BrowserTab, hold_up: HoldUp) {
  if hold_up is :slow_press {
    tab.set_network(:late_request(10s), only: "to_tick_off")
    tab.click(fords_tree)
  } else {
    with_device_clock(each(-240h, 1h), () => tab.click(fords_tree))
  }

  match hold_up {
    :slow_press => wait(10s)
    :put_away => move_clock(24h * 13)
    :no_signal => tab.set_network(:offline)
    :lost_requests => tab.set_network(:lost_request(test_server.every_time))
    :server_down => kill()
  }

  if hold_up is :no_signal | :lost_requests | :server_down {
    tab.click(confirm)
    wait(1m)
  }

  if hold_up is :server_down { start([]) }
  come_back_after(tab, 0s)
  tab.click(confirm)
}

// Confirming at once would leave Ford unknown here, since something runs out just after the press.
test "whatever holds it up, the walk is dated at the press, and so makes nothing clear" {
  set_time_limit(120s)
  play(() => {
    (trail, bo) = (lay_trail(), joined("bo"))
    (hold_up, runs_out) = (each(HoldUp.all), each(RunsOut.all))
    trail.save([met(trail.ford, trail.tree)], ago: 5h)
    _ = trail.steward.send(match runs_out {
      :mud => report_on(trail.walk, [met(trail.ford, trail.mud)], ago: 72h - 5s)
      :closure => closing(trail.ford, until: Clock.now() + 5s)
    })

    pressed_at = Clock.now()
    tick_off_late(bo.open_tab("/trouble"), hold_up)
    expect strip(trail.walk)[0] == if runs_out is :mud { "unknown" } else { "reopened" }
    [saved] = trail.saved_reports(by: "bo") else panic("it's one report")
    expect pressed_at - 1s <= saved.walked_at <= pressed_at + 1s
  })
}

test "a press that's still unanswered when the phone is put away has to be made again" {
  play(() => {
    trail = lay_trail()
    trail.save([met(trail.ford, trail.tree)], ago: 5h)
    tab = joined("bo").open_tab("/trouble")
    tab.set_network(:late_request(10s), only: "to_tick_off")
    tab.click(fords_tree)
    come_back_after(tab, 2h)
    expect tab.screen().contains("The server can't be reached.") and not tab.is_visible(confirm)
  })
}

test "trouble that was seen just before the press can be ticked off, though the answer is slow" {
  play(() => {
    (trail, bo) = (lay_trail(), joined("bo"))
    trail.save([met(trail.ford, trail.tree)])
    tab = bo.open_tab("/trouble")
    tab.set_network(:late_reply(1500ms), only: "to_tick_off")
    tab.click(fords_tree)
    wait(5s)
    tab.click(confirm)
    expect rows(tab).is_empty() and strip(trail.walk)[0] == "clear"
  })
}
