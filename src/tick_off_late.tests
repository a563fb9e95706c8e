// A confirmation of "It's gone" that comes late is still dated at the press.
import test_server
import test_tabs { BrowserTab, css, open_tab, wait }
import server/scenarios { kill, move_clock, start }
import ./account { joined }
import ./closures
import ./main { play }
import ./scenery { closing, lay_trail, met, report_on, rows, stopped_by, strip }
import ./tick_off { confirm, fords_tree }

with scenarios, test_tabs

// The phone is put away, and has caught up with the server when this returns.
fn come_back_after(tab: BrowserTab, time: Duration) {
  move_clock(time)
  tab.set_network(:ok)
  wait(1m)
}

// What a visitor reads under Ford's part of the strip.
fn ford_for_a_visitor() -> List<Text> {
  tab = open_tab("/")
  [tab.texts(css(".finding"))[0], tab.texts(css(".age"))[0]]
}

test "a confirmation that only gets through once the mud has faded leaves the section unknown" {
  play(() => {
    trail = lay_trail()
    trail.save([met(trail.ford, trail.tree)], ago: 5h)
    trail.save([stopped_by(trail.ford, trail.mud)], ago: 71h)
    tab = joined("bo").open_tab("/trouble")
    tab.click(fords_tree)
    tab.set_network(:offline)
    tab.click(confirm)
    wait(1m)
    expect tab.screen().contains("The server can't be reached.")
    come_back_after(tab, 2h)
    tab.click(confirm)
    expect rows(tab).is_empty() and strip(trail.walk)[0] == "unknown"
    tab.click("Logbook")
    expect tab.texts(css(".byline"))[0] == "bo walked Loop 2 hours ago"
    expect trail.saved_reports(by: "bo").size == 1
  })
}

test "confirming 10 minutes after the press, when the mud had 5 left, leaves the section unknown" {
  play(() => {
    trail = lay_trail()
    trail.save([met(trail.ford, trail.tree)], ago: 5h)
    trail.save([stopped_by(trail.ford, trail.mud)], ago: 72h - 5m)
    tab = joined("bo").open_tab("/trouble")
    tab.click(fords_tree)
    come_back_after(tab, 10m)
    tab.click(confirm)
    expect rows(tab).is_empty() and strip(trail.walk)[0] == "unknown"
  })
}

test "a section that a late confirmation makes clear has the age of the press" {
  play(() => {
    trail = lay_trail()
    trail.save([met(trail.ford, trail.tree)], ago: 5h)
    tab = joined("bo").open_tab("/trouble")
    tab.click(fords_tree)
    come_back_after(tab, 30h)
    tab.click(confirm)
    expect ford_for_a_visitor() == ["Clear", "1 day ago"]
  })
}

test "a confirmation outlasts its own mud, and still makes the section clear as of the press" {
  play(() => {
    trail = lay_trail()
    trail.save([stopped_by(trail.ford, trail.mud)], ago: 71h)
    tab = joined("bo").open_tab("/trouble")
    tab.click("It's gone: Mud at Ford")
    come_back_after(tab, 5h)
    expect rows(tab).is_empty() and ford_for_a_visitor()[0] == "Unknown"
    expect tab.texts(css("dialog .blocks")) == ["Mud blocks the way"]
    tab.click(confirm)
    expect ford_for_a_visitor() == ["Clear", "5 hours ago"]
  })
}

// The tabs' clock is that far ahead of the server's during these steps, apart from any `wait`.
fn with_device_clock(ahead: Duration, steps: fn()) {
  phone = scenarios.host("phone")
  phone.move_clock(ahead)
  phone.run_function(steps)
}

test "a device's wrong clock doesn't date a confirmation's walk" {
  play(() => {
    (trail, bo) = (lay_trail(), joined("bo"))
    trail.save([met(trail.ford, trail.tree)], ago: 5h)
    (ahead, seems_seen) = each((-240h, "now"), (1h, "6 hours ago"))
    with_device_clock(ahead, () => {
      tab = bo.open_tab("/trouble")
      tab.click(fords_tree)
      expect tab.texts(css("td time")) == [seems_seen]
      tab.click(confirm)
    })

    expect ford_for_a_visitor() == ["Clear", "now"]
  })
}

test "a confirmation that's sent 15 days after the press is refused, and the row stays" {
  play(() => {
    trail = lay_trail()
    trail.save([met(trail.ford, trail.tree)], ago: 5h)
    tab = joined("bo").open_tab("/trouble")
    tab.click(fords_tree)
    come_back_after(tab, 24h * 15)
    tab.click(confirm)
    expect tab.is_visible("A walk has to be reported within 14 days.")
    tab.click("Cancel")
    expect rows(tab) == ["Ford"] and trail.saved_reports(by: "bo").is_empty()
  })
}

test "a press during a closure doesn't count as a walk after it, however late it's confirmed" {
  play(() => {
    trail = lay_trail()
    trail.save([met(trail.ford, trail.tree)], ago: 5h)
    closure = trail.steward.send(closing(trail.ford))
    tab = joined("bo").open_tab("/trouble")
    tab.click(fords_tree)
    come_back_after(tab, 1h)
    trail.steward.send(Server.closures.lift(closure))
    come_back_after(tab, 1h)
    tab.click(confirm)
    expect rows(tab).is_empty() and ford_for_a_visitor() == ["Unknown", "Reopened 1 hour ago"]
  })
}

type HoldUp = slow_press | put_away | no_signal | lost_requests | server_down
type RunsOut = mud | closure

fn tick_off_late(tab: BrowserTab, hold_up: HoldUp) {
  if hold_up is :slow_press {
    tab.set_network(:late_request(10s), only: "to_tick_off")
    tab.click(fords_tree)
  } else {
    with_device_clock(each(-240h, 1h), () => tab.click(fords_tree))
  }

  match hold_up {
    :slow_press => wait(10s)
    :put_away => move_clock(24h * 13)
    :no_signal => tab.set_network(:offline)
    :lost_requests => tab.set_network(:lost_request(test_server.every_time))
    :server_down => kill()
  }

  if hold_up is :no_signal | :lost_requests | :server_down {
    tab.click(confirm)
    wait(1m)
  }

  if hold_up is :server_down { start([]) }
  come_back_after(tab, 0s)
  tab.click(confirm)
}

// Confirming at once would leave Ford unknown here, since something runs out just after the press.
test "whatever holds up a confirmation, its walk is dated at the press and makes nothing clear" {
  set_time_limit(120s)
  play(() => {
    (trail, bo) = (lay_trail(), joined("bo"))
    (hold_up, runs_out) = (each(HoldUp.all), each(RunsOut.all))
    trail.save([met(trail.ford, trail.tree)], ago: 5h)
    _ = trail.steward.send(match runs_out {
      :mud => report_on(trail.walk, [met(trail.ford, trail.mud)], ago: 72h - 5s)
      :closure => closing(trail.ford, until: Clock.now() + 5s)
    })

    pressed_at = Clock.now()
    tick_off_late(bo.open_tab("/trouble"), hold_up)
    expect strip(trail.walk)[0] == if runs_out is :mud { "unknown" } else { "reopened" }
    [saved] = trail.saved_reports(by: "bo") else panic("it's one report")
    expect pressed_at - 1s <= saved.walked_at <= pressed_at + 1s
  })
}

test "a press that's still unanswered when the phone is put away has to be made again" {
  play(() => {
    trail = lay_trail()
    trail.save([met(trail.ford, trail.tree)], ago: 5h)
    tab = joined("bo").open_tab("/trouble")
    tab.set_network(:late_request(10s), only: "to_tick_off")
    tab.click(fords_tree)
    come_back_after(tab, 2h)
    expect tab.screen().contains("The server can't be reached.") and not tab.is_visible(confirm)
  })
}

test "trouble that was seen just before the press can be ticked off, though the answer is slow" {
  play(() => {
    (trail, bo) = (lay_trail(), joined("bo"))
    trail.save([met(trail.ford, trail.tree)])
    tab = bo.open_tab("/trouble")
    tab.set_network(:late_reply(1500ms), only: "to_tick_off")
    tab.click(fords_tree)
    wait(5s)
    tab.click(confirm)
    expect rows(tab).is_empty() and strip(trail.walk)[0] == "clear"
  })
}
