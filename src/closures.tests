import tasks
import test_tabs { css, open_tab, wait }
import time
import server/scenarios { anonymous, kill, move_clock, start }
import ./account { joined }
import ./main { play }
import ./people { invited }
import ./planning
import ./reports
import ./scenery { clean, closing, gone, lay_trail, met, stopped_by, strip }

with scenarios, test_tabs

// That hour of the day on which a scene starts, just after 09:00.
pub fn hour(number: Int) -> Moment {
  (time.parse("2027-03-01T00:00:00Z") else panic("that's a time")) + 1h * number
}

pub fn skip_to(at: Moment) { move_clock(at - Clock.now()) }

fn listed(walk_id: Str) -> List<Text> {
  anonymous().send(Server.closures.of_walk(walk_id)).map(notice => notice.id)
}

test "only a steward closes a section, on every walk that has it, and any steward lifts that" {
  play(() => {
    (trail, ann, (sam, _)) = (lay_trail(), joined("ann"), invited("sam", :steward))
    spur = trail.add_spur()
    later = trail.steward.send(closing(trail.ford, from: hour(12)))
    sooner = trail.steward.send(closing(trail.ridge))
    expect ann.send(Server.closures.lift(sooner)) fails e and e.kind is :forbidden
    expect ann.send(closing(trail.wood)) fails e and e.kind is :forbidden
    kill()
    start([])
    expect listed(trail.walk) == [sooner, later] and listed(spur) == [later]

    sam.send(Server.closures.lift(sooner))
    expect listed(trail.walk) == [later]
    expect sam.send(Server.closures.lift("nothing")) fails e and e.kind is :not_found
    expect sam.send(closing("nowhere")) fails e and e.kind is :not_found
  })
}

test "a closure can't start in the past, and has to end after it starts" {
  play(() => {
    trail = lay_trail()
    expect trail.steward.send(closing(trail.ford, from: hour(8))) fails e
      and e.message.starts_with("That time has passed.")
    for call in [
      closing(trail.ford, from: hour(12), until: hour(12)),
      closing(trail.ford, until: hour(9)),
    ] {
      expect trail.steward.send(call) fails e
        and e.message == "A closure has to end after it starts."
    }

    expect listed(trail.walk).is_empty()
  })
}

test "a reason has 1 to 200 characters" {
  play(() => {
    trail = lay_trail()
    body = trail.steward.new_call(closing(trail.ford)).body.utf8_lossy()
    statuses = ["", "  ", "x".repeat(201), "🌲".repeat(200)].map(reason => {
      trail.steward.post("/_calls/closures/close", body.replace("Felling", reason)).status()
    })

    expect statuses == [400, 400, 400, 200]
  })
}

// ## The strip

test "an open page follows two planned closures, and only a walk from their end makes it clear" {
  play(() => {
    trail = lay_trail()
    trail.save([clean(trail.ford)], at: hour(8))
    _ = trail.steward.send(closing(trail.ford, from: hour(12), until: hour(15)))
    _ = trail.steward.send(closing(trail.ford, from: hour(14), until: hour(18)))
    tab = open_tab(each("/", "/walks/{trail.walk}"))
    for (at, finding, age) in [
      (hour(12) - 2m, "Clear", "3 hours ago"),
      (hour(12), "Closed", "now"),
      (hour(14) + 30m, "Closed", "30 minutes ago"),
      (hour(16), "Closed", "2 hours ago"),
      (hour(18), "Unknown", "Reopened now"),
    ] {
      skip_to(at - 1m)
      wait(65s)
      expect tab.texts(css(".finding"))[0] == finding and tab.texts(css(".age"))[0] == age
    }

    trail.save([clean(trail.ford)], at: hour(18) - 1m)
    expect strip(trail.walk)[0] == "reopened"
    trail.save([clean(trail.ford)], at: hour(18))
    expect strip(trail.walk)[0] == "clear"
  })
}

test "closures that are lifted before they start count for nothing" {
  play(() => {
    trail = lay_trail()
    trail.save([clean(trail.ford)], at: hour(8))
    first = trail.steward.send(closing(trail.ford, from: hour(12), until: hour(15)))
    second = trail.steward.send(closing(trail.ford, from: hour(14), until: hour(18)))
    skip_to(hour(11))
    for id in [first, second] { trail.steward.send(Server.closures.lift(id)) }
    for number in 12..24 {
      skip_to(hour(number))
      expect strip(trail.walk)[0] == "clear"
    }
  })
}

test "lifting a closure that has ended changes nothing" {
  play(() => {
    (trail, was_lifted) = (lay_trail(), each(true, false))
    id = trail.steward.send(closing(trail.ford, until: if was_lifted { none } else { hour(12) }))
    skip_to(hour(12))
    if was_lifted { trail.steward.send(Server.closures.lift(id)) }
    skip_to(hour(15))
    trail.save([clean(trail.ford)], at: hour(13))
    trail.steward.send(Server.closures.lift(id))
    expect strip(trail.walk)[0] == "clear"
  })
}

test "a closure outranks a block, and a closed section's trouble is still shown and cleared" {
  play(() => {
    (trail, ann, is_cleared) = (lay_trail(), joined("ann"), each(false, true))
    trail.add_spur()
    trail.save([stopped_by(trail.ford, trail.tree)], by: ann)
    id = trail.steward.send(closing(trail.ridge))
    tree = trail.save([met(trail.ridge, trail.tree)], by: ann)
    tab = open_tab("/")
    expect tab.texts(css(".badge")) == ["Closed at Ridge", "Blocked at Ford"]
    expect tab.texts(css(".segmented button"))
      == ["All 2", "Clear 0", "Troubled 0", "Unknown 0", "No way through 2"]
    tab.click("Trouble")
    expect tab.texts(css("td a")) == ["Ridge", "Ford"]
    tab.visit("/walks/{trail.walk}")
    expect tab.texts(css(".finding")) == ["Blocked by Tree", "Unknown", "Closed"]
    expect tab.count(css("li:nth-child(3) .bar.closed")) == 1
    expect tab.texts(css("#section-3 .trouble strong")) == ["Tree"]
    expect tab.texts(css(".totals span"))
      == ["0.0 km clear", "0.0 km troubled", "2.5 km unknown", "1.0 km blocked", "4.2 km closed"]

    if is_cleared {
      trail.save([gone(trail.ridge, trail.tree, tree)], by: joined("bo"))
    }

    wait(1m)
    trail.steward.send(Server.closures.lift(id))
    wait(5s)
    expect tab.is_visible("7.7 km · Blocked at Ford")
    expect tab.texts(css(".finding"))[2] == if is_cleared { "Unknown" } else { "Tree" }
  })
}

test "a section reads Reopened unless its trouble has faded since" {
  play(() => {
    trail = lay_trail()
    trail.save([met(trail.ford, trail.mud)], at: hour(12) - 72h)
    (end, age, sentence) = each(
      (11, "Mud 3 days ago", "Mud was seen 3 days ago. That report faded 2 hours ago"),
      (12, "Reopened 2 hours ago", "Reopened 2 hours ago"),
      (13, "Reopened 1 hour ago", "Reopened 1 hour ago"),
    )

    _ = trail.steward.send(closing(trail.ford, until: hour(end)))
    skip_to(hour(14) + 1m)
    tab = open_tab("/walks/{trail.walk}")
    expect tab.texts(css(".age"))[0] == age
    expect tab.texts(css("#section-1 p")) == ["{sentence}, and nobody has checked since."]
  })
}

test "a section stays closed through reports and withdrawals, and a move out of every walk" {
  play(() => {
    trail = lay_trail()
    spur = trail.add_spur()
    _ = trail.steward.send(closing(trail.ford))
    id = trail.save([clean(trail.ford)])
    expect strip(spur) == ["closed"]
    trail.steward.send(Server.reports.withdraw_all(id))
    for walk_id in [trail.walk, spur] {
      trail.steward.send(Server.planning.drop_section(walk_id, trail.ford))
    }

    trail.steward.send(Server.planning.reuse_section(trail.walk, trail.ford))
    expect strip(trail.walk) == ["unknown", "unknown", "closed"]
  })
}

test "a closure that's made at the same time as another is lifted twice stays in force" {
  play(() => {
    (trail, (sam, _)) = (lay_trail(), invited("sam", :steward))
    first = trail.steward.send(closing(trail.ford))
    _ = simulate(only: [], () => tasks.map_index(3, i => match i {
      0 => trail.steward.send(Server.closures.lift(first))
      1 => sam.send(Server.closures.lift(first))
      else => _ = sam.send(closing(trail.ford))
    }))

    expect strip(trail.walk)[0] == "closed"
    expect listed(trail.walk) is [left] and left != first
  })
}
