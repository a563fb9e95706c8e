import test_tabs { BrowserTab, css, open_tab, wait }
import server/scenarios
import ./account { joined }
import ./closures { hour, skip_to }
import ./main { play }
import ./people { invited }
import ./scenery { clean, closing, date_walk, lay_trail, met, strip }

with scenarios, test_tabs

fn close_ford(tab: BrowserTab, reason: Str, from: Str = "", until: Str = "") {
  tab.click("Close Ford")
  tab.type("Reason, which anyone can read", reason)
  tab.type("From (blank for now)", from)
  tab.type("Until (blank for no set end)", until)
  tab.click("Save closure")
}

test "a steward closes a section, and everyone reads why and when, but not who" {
  play(() => {
    (trail, (steward, steward_id)) = (lay_trail(), invited("samira", :steward))
    spur = trail.add_spur()
    close_ford(steward.open_tab("/walks/{trail.walk}"), "Bridge repairs")
    for tab in [open_tab("/", browser: "visitor"), joined("ann").open_tab("/")] {
      expect tab.texts(css(".badge")) == ["Closed at Ford", "Closed at Ford"]
      tab.visit("/walks/{spur}")
      expect tab.texts(css(".route p"))
        == ["Closed: Bridge repairs", "From Mar 1, 2027, 9:00 AM until it's lifted"]
      expect tab.count(css(".route button")) == 0
      expect not tab.received_text().contains("samira")
        and not tab.received_text().contains(steward_id)
    }
  })
}

test "planned closures are listed under their section, in order of their starts" {
  play(() => {
    trail = lay_trail()
    tab = trail.steward.open_tab("/walks/{trail.walk}")
    close_ford(tab, "Hauling", from: "2027-03-01T14:00", until: "9999-12-31T18:00")
    close_ford(tab, "Felling", from: "2027-03-01T12:00", until: "2027-03-01T15:00")
    expect tab.count(css(".closure")) == 2
      and tab.texts(css("#section-1 .closure p")) == [
        "Will be closed: Felling",
        "From Mar 1, 2027, 12:00 PM until Mar 1, 2027, 3:00 PM",
        "Will be closed: Hauling",
        "From Mar 1, 2027, 2:00 PM until Dec 31, 9999, 6:00 PM",
      ]
  })
}

test "the form says why a closure is refused" {
  play(() => {
    trail = lay_trail()
    tab = trail.steward.open_tab("/walks/{trail.walk}")
    (length, from, until, message) = each(
      (0, "", "", "Enter a reason of up to 200 characters."),
      (201, "", "", "Enter a reason of up to 200 characters."),
      (200, "2027-03-01T08:00", "", "That time has passed. Leave this blank to start now."),
      (200, "2027-03-01T12:00", "2027-03-01T12:00", "A closure has to end after it starts."),
    )

    close_ford(tab, "x".repeat(length), from: from, until: until)
    expect tab.texts(css(".field-error")) == [message] and strip(trail.walk)[0] == "unknown"
  })
}

test "a steward lifts just the closure that they saw" {
  play(() => {
    (trail, (sam, _)) = (lay_trail(), invited("sam", :steward))
    tab = trail.steward.open_tab("/walks/{trail.walk}")
    close_ford(tab, "Bridge repairs")
    tab.click("Lift: Bridge repairs at Ford")
    _ = sam.send(closing(trail.ford))
    wait(each(0s, 5s))
    tab.click("Lift it")
    wait(5s)
    expect strip(trail.walk)[0] == "closed" and tab.texts(css(".closure span")) == ["Felling"]

    for target in ["Lift: Felling at Ford", "Lift it"] { tab.click(target) }
    expect tab.texts(css("#section-1 p")) == ["Reopened just now, and nobody has checked since."]
  })
}

// ## The report form

test "a closed section is reported on and stays closed, and then needs a walk from after it reopened" {
  play(() => {
    trail = lay_trail()
    trail.save([clean(trail.ford)], at: hour(8))
    id = trail.steward.send(closing(trail.ford))
    skip_to(hour(10))
    tab = trail.open_form(joined("ann"))
    for target in ["Ford", "Mud met at Ford", "Mud met at Ford"] {
      tab.click(target)
      expect tab.texts(css(".badge")) == ["Closed"]
    }

    tab.click("Send report")
    expect tab.count(css(".entry")) == 2 and tab.texts(css(".finding"))[0] == "Closed"

    skip_to(hour(12))
    trail.steward.send(Server.closures.lift(id))
    skip_to(hour(14) + 1m)
    tab.reload()
    for (ago, badge, finding) in [
      (3h, "Needs a later walk", "Unknown"),
      (1h, "All clear", "Clear"),
    ] {
      expect tab.texts(css(".age"))[0] == "Reopened 2 hours ago"
      for target in ["Report your walk", "Ford"] { tab.click(target) }
      date_walk(tab, ago)
      expect tab.texts(css(".badge")) == [badge]
      tab.click("Send report")
      expect tab.texts(css(".finding"))[0] == finding
    }
  })
}

test "the badge foretells the strip, and says whether trouble or a closure leaves it unknown" {
  set_time_limit(120s)
  play(() => {
    // The walk is at 12:00. These are when the mud fades, the closure ends and another hiker
    // passes.
    (faded, reopened, passed, cause): (Int, Int, Int, Str?) = each(
      (13, 11, 8, some("its trouble")),
      (11, 13, 8, some("its closure")),
      (13, 14, 8, some("its trouble and its closure")),
      (13, 15, 14, some("its closure")),
      (15, 13, 14, some("its trouble")),
      (13, 14, 14, none),
      (12, 12, 8, none),
    )

    trail = lay_trail()
    trail.save([met(trail.ford, trail.mud)], at: hour(faded) - 72h)
    _ = trail.steward.send(closing(trail.ford, until: hour(reopened)))
    _ = trail.steward.send(closing(trail.ford, from: hour(20), until: hour(21)))
    skip_to(hour(16))
    trail.save([clean(trail.ford)], at: hour(passed))
    tab = trail.open_form(joined("ann"), ["Ford"])
    date_walk(tab, 4h)
    expect tab.texts(css(".alert")).first() == cause.map(
      it => "This section will show as unknown, because you walked it before {it} had ended."
    )
    expect tab.texts(css(".badge"))
      == [if cause is none { "All clear" } else { "Needs a later walk" }]
    tab.click("Send report")
    expect tab.texts(css(".finding"))[0] == if cause is none { "Clear" } else { "Unknown" }
  })
}

test "the Guide explains blocked and closed sections" {
  play(() => {
    tab = open_tab("/guide")
    expect tab.texts(css(".bar.blocked + h3, .bar.closed + h3")) == ["Blocked", "Closed"]
  })
}
