// What the report form asks about trouble that has faded since an earlier walk.
import test_tabs { BrowserTab, css, wait }
import server/scenarios { move_clock }
import ./account { joined }
import ./kinds
import ./main { play }
import ./reports { Met, Walked }
import ./scenery { clean, date_walk, gone, lay_trail, met, strip }

with scenarios, test_tabs

test "mud that has faded since the walk is asked about, with the same three answers" {
  play(() => {
    trail = lay_trail()
    trail.save([met(trail.ford, trail.mud)], ago: 80h)
    tab = trail.open_form(joined("ann"), ["Ford"])
    date_walk(tab, 18h)
    expect tab.texts(css(".trouble p")) == ["Mud seen 3 days ago", "It has faded since your walk"]
    expect tab.texts(css(`.trouble [aria-pressed="true"]`)) == ["Not sure"]
    expect tab.texts(css(".kinds button")) == ["Tree"]

    (answer, badge, finding, age) = each(
      ("Gone", "All clear", "Clear", "18 hours ago"),
      ("Not sure", "Needs a later walk", "Unknown", "Mud 3 days ago"),
      ("Still there", "Trouble met", "Mud", "18 hours ago"),
    )

    tab.click("{answer}: Mud at Ford")
    expect tab.texts(css(".badge")) == [badge]
    tab.click("Send report")
    expect tab.texts(css(".finding"))[0] == finding and tab.texts(css(".age"))[0] == age

    if answer != "Still there" { return }
    move_clock(54h - 2m)
    expect strip(trail.walk)[0] == "Mud"
    move_clock(3m)
    expect strip(trail.walk)[0] == "unknown"
  })
}

test "a walk from after the mud faded, or before it was seen, isn't asked about it" {
  play(() => {
    trail = lay_trail()
    trail.save([met(trail.ford, trail.mud)], ago: 80h)
    (ago, finding) = each((5h, "clear"), (90h, "unknown"))
    tab = trail.open_form(joined("ann"), ["Ford"])
    date_walk(tab, ago)
    expect tab.count(css(".trouble")) == 0
    tab.click("Send report")
    expect tab.count(css(".entry")) == 2 and strip(trail.walk)[0] == finding
  })
}

test "faded mud is asked about though someone has walked by since, but not once it's reported gone" {
  play(() => {
    (trail, was_gone) = (lay_trail(), each(false, true))
    mud = trail.save([met(trail.ford, trail.mud)], ago: 80h)
    found = if was_gone { gone(trail.ford, trail.mud, mud) } else { clean(trail.ford) }
    trail.save([found], ago: 2h)
    tab = trail.open_form(joined("ann"), ["Ford"])
    date_walk(tab, 18h)
    expect tab.is_visible("Gone: Mud at Ford") == not was_gone
  })
}

test "standing and faded mud are one question, and Gone leaves faded mud that's saved after it" {
  play(() => {
    trail = lay_trail()
    for ago in [80h, 50h] { trail.save([met(trail.ford, trail.mud)], ago: ago) }
    tab = trail.open_form(joined("ann"), ["Ford"])
    date_walk(tab, 18h)
    expect tab.texts(css(".trouble p")) == [
      "Mud seen 2 times, last 2 days ago",
      "Fades in 21 hours",
      "1 of these sightings has faded since your walk",
    ]
    tab.click("Gone: Mud at Ford")

    (is_overtaken, answers_again) = each((false, false), (true, false), (true, true))
    if is_overtaken { trail.save([met(trail.ford, trail.mud)], ago: 75h) }
    wait(5s)
    if answers_again { tab.click("Gone: Mud at Ford") }

    is_covered = is_overtaken == answers_again
    expect tab.screen().contains("press Gone again") == not is_covered
    expect tab.is_visible(if is_covered { "All clear" } else { "Needs a later walk" })
    tab.click("Send report")
    expect strip(trail.walk)[0] == if is_covered { "clear" } else { "unknown" }
    expect tab.texts(css(".age"))[0] == if is_covered { "18 hours ago" } else { "Mud 3 days ago" }
  })
}

test "each faded kind has its own question and notes, and Gone for one leaves the others" {
  play(() => {
    trail = lay_trail()
    ice = trail.steward.send(Server.kinds.add(kinds.KindDetails {
      name: "Ice",
      symbol: :snow,
      lifetime: :days(3),
    }))

    both: List<Met> = [
      Met { kind_id: trail.mud, note: "Deep" },
      Met { kind_id: ice, note: "Black" },
    ]
    trail.save([Walked { section_id: trail.ford, met: both }], ago: 80h)
    trail.save([met(trail.ford, trail.tree)], ago: 90h)
    tab = trail.open_form(joined("ann"), ["Ford"])
    date_walk(tab, 18h)
    expect tab.texts(css(".trouble strong, .trouble q")) == ["Tree", "Mud", "Deep", "Ice", "Black"]
    for target in ["Gone: Tree at Ford", "Gone: Mud at Ford"] { tab.click(target) }
    expect tab.texts(css(".badge")) == ["Needs a later walk"]
    tab.click("Send report")
    expect tab.texts(css(".age"))[0] == "Ice 3 days ago"
  })
}

test "Still there is only offered for a retired kind while some of it stands" {
  play(() => {
    (trail, stands) = (lay_trail(), each(false, true))
    trail.save([met(trail.ford, trail.mud)], ago: 80h)
    if stands { trail.save([met(trail.ford, trail.mud)], ago: 50h) }
    trail.steward.send(Server.kinds.set_retired(trail.mud, true))
    tab = trail.open_form(joined("ann"), ["Ford"])
    date_walk(tab, 18h)
    expect tab.is_visible("Still there: Mud at Ford") == stands
    for target in ["Not sure: Mud at Ford", "Gone: Mud at Ford", "Send report"] {
      tab.click(target)
    }

    expect strip(trail.walk)[0] == "clear"
  })
}

test "Gone isn't sent for faded mud once the walk is moved to a time that isn't asked about it" {
  play(() => {
    trail = lay_trail()
    trail.save([met(trail.ford, trail.mud)], ago: 80h)
    tab = trail.open_form(joined("ann"), ["Ford"])
    date_walk(tab, 18h)
    tab.click("Gone: Mud at Ford")
    if each(none, some(5h), some(90h)) is some(ago) {
      date_walk(tab, ago)
    } else {
      tab.click("Just now")
    }

    expect tab.count(css(".trouble")) == 0
    tab.click("Send report")
    expect tab.texts(css(".entry li")).sorted() == ["Mud on Ford", "No trouble met on Ford"]
  })
}

test "Gone that was pressed while the mud stood still counts when it's sent after it has faded" {
  play(() => {
    trail = lay_trail()
    trail.save([met(trail.ford, trail.mud)], ago: 70h)
    tab = trail.open_form(joined("ann"), ["Ford", "Gone: Mud at Ford"])
    move_clock(9h)
    tab.reload()
    tab.click("Send report")  // This offers the time of the tick.
    expect tab.texts(css(`.trouble [aria-pressed="true"]`)) == ["Gone"]
    tab.click("Send report")
    expect strip(trail.walk)[0] == "clear"
  })
}
