import test_tabs { BrowserTab, css, open_tab, wait }
import server/scenarios { move_clock }
import ./account { join_by_form, joined, sign_in_by_form }
import ./closures { hour }
import ./kinds
import ./main { play }
import ./reports { Walked }
import ./scenery {
  as_typed, clean, date_walk, gone, last_note_field, lay_trail, met, stopped_by, strip, time_field,
}
import ./planning

with scenarios, test_tabs

test "a visitor joins, and reports only the sections that they walked" {
  play(() => {
    tab = open_tab("/walks/{lay_trail().walk}")
    tab.click("Report your walk")
    join_by_form(tab, "ann")
    tab.click("Send report")
    expect tab.is_visible("Tick at least one section that you walked.")

    for target in [
      "Ford", "Wood", "Mud met at Wood", "Tree met at Wood", "Tree met at Wood", "Ridge", "Ridge",
    ] {
      tab.click(target)
    }

    tab.type("Note on Mud at Wood", "By the gate")
    expect tab.texts(css(".badge")) == ["All clear", "Trouble met"]
    tab.click("Send report")
    expect tab.texts(css(".finding")) == ["Clear", "Mud", "Unknown"]
    expect tab.texts(css(".route q")) == ["By the gate"]
  })
}

test "old trouble only goes if the hiker says that it's gone" {
  play(() => {
    trail = lay_trail()
    trail.save(
      [trail.ford, trail.wood, trail.ridge].map(id => met(id, trail.tree)),
      ago: 50h,
      by: joined("bo"),
    )
    tab = trail.open_form(joined("ann"), ["I walked them all"])
    for target in ["Gone: Tree at Ford", "Gone: Tree at Wood", "Still there: Tree at Wood"] {
      tab.click(target)
    }

    expect tab.texts(css(".badge")) == ["All clear", "Trouble met", "Earlier trouble stays"]
    expect tab.texts(css(`.trouble [aria-pressed="true"]`)) == ["Gone", "Still there", "Not sure"]
    tab.click("Send report")
    expect tab.texts(css(".finding")) == ["Clear", "Tree", "Tree"]
    expect tab.texts(css(".age")) == ["now", "now", "2 days ago"]
  })
}

test "Gone for two kinds clears all their sightings, and is one line in the logbook" {
  play(() => {
    trail = lay_trail()
    for kind in [trail.mud, trail.tree, trail.tree] { trail.save([met(trail.ford, kind)], ago: 5h) }
    tab = trail.open_form(joined("bo"), ["Ford", "Gone: Mud at Ford", "Gone: Tree at Ford"])
    tab.click("Send report")
    expect strip(trail.walk)[0] == "clear"
    tab.click("Logbook")
    expect tab.texts(css(".entry:first-child li")) == ["Mud and Tree gone from Ford"]
  })
}

test "trouble that reaches an open form survives, unless the hiker answers again" {
  play(() => {
    (trail, bo) = (lay_trail(), joined("bo"))
    trail.save([met(trail.ford, trail.tree)], by: bo)
    tab = trail.open_form(joined("ann"), ["Ford", "Gone: Tree at Ford"])
    trail.save([met(trail.ford, trail.tree)], by: bo)
    wait(5s)
    expect tab.has_text(css(".alert"), "Someone has reported this again")
    expect tab.is_visible("Earlier trouble stays")

    answers_again = each(false, true)
    if answers_again { tab.click("Gone: Tree at Ford") }
    tab.click("Send report")
    expect strip(trail.walk)[0] == if answers_again { "clear" } else { "Tree" }
  })
}

test "trouble that overtakes an all-clear on its way to the server survives" {
  play(() => {
    (trail, bo) = (lay_trail(), joined("bo"))
    trail.save([met(trail.ford, trail.mud)], by: bo)
    tab = trail.open_form(joined("ann"), ["Ford", "Gone: Mud at Ford"])
    tab.set_network(:late_request(3s))
    tab.click("Send report")
    trail.save([met(trail.ford, trail.tree)], by: bo)
    expect strip(trail.walk)[0] == "Tree and Mud"
    wait(10s)
    expect strip(trail.walk)[0] == "Tree"
  })
}

test "an earlier walk is dated, and leaves trouble that was seen after it" {
  play(() => {
    trail = lay_trail()
    trail.save([met(trail.ford, trail.tree)], by: joined("bo"))
    tab = trail.open_form(joined("ann"), [
      "Ford", "Wood", "Gone: Tree at Ford", "Earlier", "Send report",
    ])

    expect strip(trail.walk) == ["Tree", "unknown", "unknown"]  // It still needs a time.

    date_walk(tab, 73h)
    expect tab.is_visible("Someone saw this after your walk, so their report stays.")
    tab.click("Send report")
    expect tab.texts(css(".finding")) == ["Tree", "Clear", "Unknown"]
    expect tab.texts(css(".age"))[1] == "3 days ago"
  })
}

test "the form promises no all-clear for a walk that was made while faded mud still stood" {
  play(() => {
    (trail, bo) = (lay_trail(), joined("bo"))
    for age in [80h, 50h] { trail.save([met(trail.ford, trail.mud)], ago: age, by: bo) }

    tab = trail.open_form(joined("ann"), ["Ford", "Gone: Mud at Ford"])

    // The first mud faded 8 hours ago.
    (ago, badge, finding) = each((18h, "Needs a later walk", "Unknown"), (7h, "All clear", "Clear"))
    date_walk(tab, ago)
    expect tab.texts(css(".badge")) == [badge]
    expect tab.screen().contains("will show as unknown") == (finding == "Unknown")
    tab.click("Send report")
    expect tab.texts(css(".finding"))[0] == finding
  })
}

test "the badge is right for the earliest walk that can be reported, and Just now forgets its time" {
  play(() => {
    trail = lay_trail()
    trail.save([met(trail.ford, trail.mud)], ago: 335h, by: joined("bo"))
    move_clock(71h)  // The mud faded 13 days and 22 hours ago, which is an hour after this walk.
    tab = trail.open_form(joined("ann"), ["Ford"])
    date_walk(tab, 335h)
    expect tab.texts(css(".badge")) == ["Needs a later walk"]

    tab.click("Just now")
    expect tab.texts(css(".badge")) == ["All clear"]
    tab.click("Send report")
    expect tab.texts(css(".finding"))[0] == "Clear" and tab.texts(css(".age"))[0] == "now"
  })
}

type Since = nothing | clean_walk | all_clear | more_mud | faded_mud | withdrawal | fading

// The badge is proved in two halves, one on the server and one in the page. This joins them.
test "the badge agrees with the strip, whatever has happened since Gone was pressed" {
  set_time_limit(120s)
  play(() => {
    (trail, bo) = (lay_trail(), joined("bo"))
    faded = trail.save([met(trail.ford, trail.mud)], ago: 80h, by: bo)
    shown = trail.save([met(trail.ford, trail.mud)], ago: 72h - 2m, by: bo)
    tab = trail.open_form(joined("ann"), ["Ford", "Wood", "Gone: Mud at Ford"])

    // These are just now, before the first mud faded, and before the second was seen.
    if each(none, some(18h), some(76h)) is some(ago) {
      date_walk(tab, ago)
      if each(false, true) { tab.click("Gone: Mud at Ford") }  // The first mud is now shown too.
    }

    match Since.all[each(0..Since.all.size)] {
      :nothing => {}
      :clean_walk => trail.save([clean(trail.ford)], ago: 2h, by: bo)
      :all_clear => trail.save([gone(trail.ford, trail.mud, shown)], ago: 10h, by: bo)
      :more_mud => trail.save([met(trail.ford, trail.mud)], ago: 20h, by: bo)
      :faded_mud => trail.save([met(trail.ford, trail.mud)], ago: 78h, by: bo)
      :withdrawal => bo.send(Server.reports.withdraw(faded))
      :fading => wait(4m)
    }

    wait(5s)
    promised = tab.texts(css(".badge")).map(badge => finding_after(badge))
    tab.click("Send report")
    expect tab.texts(css(".finding"))[..2] == promised
  })
}

table finding_after(badge: Str) -> Text {
  "All clear"             => "Clear"
  "Earlier trouble stays" => "Mud"
  "Needs a later walk"    => "Unknown"
  else                    => panic("no trouble is met in that test")
}

test "a report is saved once, whatever the network does" {
  play(() => {
    tab = lay_trail().open_form(joined("ann"), ["Ford", "Tree met at Ford"])
    tab.set_network(each(:lost_request(1), :lost_reply(1), :repeat(5s)))
    tab.click("Send report")
    wait(45s)
    expect tab.texts(css(".trouble p"))[0] == "Tree seen just now"
  })
}

test "a retired kind isn't offered" {
  play(() => {
    trail = lay_trail()
    trail.steward.send(Server.kinds.set_retired(trail.mud, true))
    tab = trail.open_form(joined("ann"), ["Ford"])
    expect tab.texts(css(".kinds button")) == ["Tree"]
  })
}

test "finishing a note with Enter doesn't call the sections after it clear" {
  play(() => {
    trail = lay_trail()
    tab = trail.open_form(joined("ann"), ["I walked them all", "Mud met at Ford"])
    tab.type("Note on Mud at Ford", "By the gate")
    tab.press("enter")
    expect strip(trail.walk) == ["unknown", "unknown", "unknown"]
  })
}

test "Enter sends a report from the Send button, and from no field" {
  play(() => {
    trail = lay_trail()
    tab = trail.open_form(joined("ann"), ["I walked them all", "Mud met at Ford"])
    date_walk(tab, 1h)
    fields = [time_field, "Ford", "Note on Mud at Ford", "Wood", "Ridge"]
    expect tab.count(css("form input")) == fields.size  // A new field has to be listed too.
    for field in fields {
      tab.press_in(field, "enter")
      expect strip(trail.walk) == ["unknown", "unknown", "unknown"]
      tab.press_in(field, "shift+enter")
      expect strip(trail.walk) == ["unknown", "unknown", "unknown"]
    }

    tab.press_in("Send report", "enter")
    expect strip(trail.walk) == ["Mud", "clear", "clear"]
  })
}

// ## A report that's sent late

test "a walk that was made while mud stood doesn't clear it by being sent once it has faded" {
  play(() => {
    trail = lay_trail()
    trail.save([met(trail.ford, trail.mud)], ago: 70h, by: joined("bo"))
    tab = trail.open_form(joined("ann"), ["Ford"])
    tab.set_network(:offline)
    tab.click("Send report")
    wait(1m)
    put_away(tab, 3h)
    tab.set_network(:ok)
    send_as_offered(tab)
    expect strip(trail.walk)[0] == "unknown"
    expect tab.texts(css(".byline time")) == ["3 hours ago", "3 days ago"]
  })
}

test "Just now is saved as when the hiker began to answer, however late they send it" {
  set_time_limit(120s)
  play(() => {
    trail = lay_trail()
    tab = trail.open_form(joined("ann"))
    put_away(tab, 20m)  // They opened the form before they set out.
    began = Clock.now()
    tab.click(each("Ford", "I walked them all"))
    put_away(tab, each(14m, 16m, 1h))
    if each(false, true) {
      tab.reload()
      tab.click("Wood")
    }

    send_as_offered(tab)
    walked_at = trail.saved_reports()[0].walked_at
    expect began - 1m <= walked_at <= began + 15m
  })
}

test "the form asks about a stale Just now, and the hiker can stand by it" {
  play(() => {
    trail = lay_trail()
    (tab, began) = (trail.open_form(joined("ann"), ["Ford"]), Clock.now())
    put_away(tab, 20m)
    tab.click("Send report")
    expect tab.is_visible("You began this a while ago. Check when you walked, and send it again.")
    expect tab.value(time_field) == as_typed(began)
    expect strip(trail.walk)[0] == "unknown"

    for target in ["Just now", "Send report"] { tab.click(target) }
    expect tab.texts(css(".age"))[0] == "now"
  })
}

fn put_away(tab: BrowserTab, time: Duration) {
  tab.hide()
  move_clock(time)
  tab.show()
  wait(5s)
}

// If the form has a question first, this accepts the answer that it offers.
fn send_as_offered(tab: BrowserTab) {
  tab.click("Send report")
  wait(1s)
  if tab.is_visible("Send report") { tab.click("Send report") }
}

// ## A report that isn't sent yet

test "a hiker who looks at the logbook comes back to their answers" {
  play(() => {
    trail = lay_trail()
    tab = trail.open_form(joined("ann"), ["Ford", "Wood", "Tree met at Wood", "Logbook"])
    tab.back()
    expect tab.texts(css(".badge")) == ["All clear", "Trouble met"]
  })
}

type Interruption = reload | link_and_back | links | closed_tab

test "every kind of answer is saved after any interruption, and Gone still covers what it did" {
  set_time_limit(120s)
  play(() => {
    (trail, ann, bo) = (lay_trail(), joined("ann"), joined("bo"))
    trail.save([met(trail.ford, trail.tree), met(trail.wood, trail.tree)], ago: 9h, by: bo)
    var tab = trail.open_form(ann, [
      "Ford",
      "Wood",
      "Gone: Tree at Ford",
      "Still there: Tree at Wood",
      "Mud met at Wood",
    ])
    date_walk(tab, 2h)
    tab.type("Note on Mud at Wood", "Deep")
    tab.type(last_note_field, "Windy")
    match Interruption.all[each(0..Interruption.all.size)] {
      :reload => tab.reload()
      :link_and_back => {
        tab.click("Logbook")
        tab.back()
      }
      :links => {
        for target in ["Walks", "Loop", "Report your walk"] { tab.click(target) }
      }
      :closed_tab => {
        tab.close()
        tab = trail.open_form(ann)
      }
    }

    trail.save([met(trail.ford, trail.tree)], ago: 301m, by: bo)
    wait(5s)
    tab.click("Send report")
    expect tab.texts(css(".finding")) == ["Tree", "Mud, Tree", "Unknown"]
    expect tab.texts(css(".age")) == ["5 hours ago", "2 hours ago", "no reports"]
    expect tab.texts(css(".entry li"))[..3]
      == ["Tree gone from Ford", "Tree on Wood", "Mud on Wood Deep"]
    expect tab.texts(css(".entry q")) == ["Deep", "Windy"]
  })
}

// This is the text itself, so that renaming or regrouping a field in the code can't go unnoticed.
test "answers that an earlier release kept mean the same, and are kept in the same words" {
  play(() => {
    (trail, ann) = (lay_trail(), joined("ann"))
    trees: List<Walked> = [stopped_by(trail.ford, trail.tree), stopped_by(trail.wood, trail.tree)]
    id = trail.save(trees, at: hour(4))
    time = each(`"is_earlier":true,"walked_at":"AT"`, `"is_earlier":false,"just_now_since":"AT"`)
      .replace("AT", "{hour(7)}")
    sighting =
      `{"id":{"report_id":"REPORT","kind_id":"TREE"},"seen_at":"SEEN","note":"","is_blocking":true}`
    kept = `{"form_id":"first","walked":{"FORD":GONE,"WOOD":EASED},TIME,"note":"Windy"}`
      .replace("GONE", `{"met":[],"gone":[SIGHTING],"eased":[]}`)
      .replace("EASED", `{"met":[MET],"gone":[],"eased":[SIGHTING]}`)
      .replace("MET", `{"kind_id":"TREE","note":"Low","got_past":"yes"}`)
      .replace("SIGHTING", sighting)
      .replace("TIME", time)
      .replace("REPORT", id)
      .replace("SEEN", "{hour(4)}")
      .replace("FORD", trail.ford)
      .replace("WOOD", trail.wood)
      .replace("TREE", trail.tree)
    ann.open_tab("/").store(:local, "report {trail.walk}", kept)
    tab = trail.open_form(ann)
    expect tab.texts(css(".badge")) == ["All clear", "Trouble met"]
    expect tab.count(css(".alert.warning")) == 0
    tab.type(last_note_field, "Calm")
    expect tab.stored(:local, "report {trail.walk}") == kept.replace("Windy", "Calm")

    send_as_offered(tab)
    expect strip(trail.walk) == ["clear", "Tree", "unknown"]
    expect trail.saved_reports(by: "ann") is [saved] and saved.walked_at == hour(7)
  })
}

test "a note of 520 characters comes back whole, and is only sent once it's cut to 500" {
  set_time_limit(120s)
  play(() => {
    trail = lay_trail()
    tab = trail.open_form(joined("ann"))
    note = "Windy top.".repeat(52)
    tab.click("Ford")
    tab.type(last_note_field, note)
    tab.reload()
    expect tab.is_checked("Ford") and tab.value(last_note_field) == note
    tab.click("Logbook")
    tab.back()
    expect tab.is_checked("Ford") and tab.value(last_note_field) == note

    tab.click("Send report")
    expect tab.is_visible("Keep this to 500 characters.") and trail.saved_reports().is_empty()
    tab.type(last_note_field, note.first_bytes(500))
    tab.click("Send report")
    expect trail.saved_reports().size == 1 and tab.texts(css(".entry q")) == [note.first_bytes(500)]
  })
}

test "a note of any length, in any field, is kept whole, and is sent whole or not at all" {
  set_time_limit(120s)
  play(() => {
    trail = lay_trail()
    tab = trail.open_form(joined("ann"), ["Ford", "Mud met at Ford"])
    fields = ["Note on Mud at Ford", last_note_field]

    // A new field has to be listed too.
    expect tab.count(css("form textarea, form input:not([type=checkbox])")) == fields.size
    (field, length) = (fields[each(0..fields.size)], each(500, 501, 20_000))
    note = each("a", "🌲").repeat(length)
    tab.paste(field, note)
    tab.reload()
    expect tab.value(field) == note

    tab.click("Send report")
    if length <= 500 {
      expect tab.texts(css(".entry q")) == [note]
    } else {
      expect tab.texts(css(".field-error")) == ["Keep this to 500 characters."]
      expect tab.is_focused(field) and trail.saved_reports().is_empty()
      tab.reload()
      expect tab.value(field) == note
    }
  })
}

test "Send goes to each note that's too long, in the walk's order, and saves once they all fit" {
  set_time_limit(120s)
  play(() => {
    trail = lay_trail()
    tab = trail.open_form(joined("bo"), ["Wood", "Ford", "Tree met at Wood", "Mud met at Ford"])
    fields = ["Note on Mud at Ford", "Note on Tree at Wood", last_note_field]
    for field in fields { tab.paste(field, "a".repeat(501)) }
    for field in fields {
      tab.click("Send report")
      expect tab.texts(css(".field-error")) == ["Keep this to 500 characters."]
      expect fields.filter(it => tab.attribute(it, "aria-invalid") == "true") == [field]
      expect tab.is_focused(field) and trail.saved_reports().is_empty()
      tab.type(field, "Short")
    }

    tab.click("Send report")
    expect trail.saved_reports().size == 1
  })
}

test "the form says so if a section that's ticked is taken out of the walk" {
  play(() => {
    trail = lay_trail()
    tab = trail.open_form(joined("ann"), ["Ford", "Wood", "Tree met at Wood"])
    dropped = each(copy trail.wood, copy trail.ridge)
    trail.steward.send(Server.planning.drop_section(trail.walk, dropped))
    wait(5s)
    expect tab.screen().contains("so your report leaves it out") == (dropped == trail.wood)
  })
}

test "answers are kept for one walk, and only until they're sent or canceled" {
  play(() => {
    trail = lay_trail()
    spur = trail.add_spur()
    tab = trail.open_form(joined("ann"), ["Ford"])
    tab.visit("/walks/{spur}/report")
    expect not tab.is_checked("Ford")
    tab.visit("/walks/{trail.walk}/report")
    expect tab.is_checked("Ford") and tab.screen().contains("answers that you left here")

    tab.click(each("Send report", "Cancel"))
    tab.click("Report your walk")
    expect not tab.is_checked("Ford") and not tab.screen().contains("answers that you left here")
  })
}

test "signing out takes the unsent answers off the device" {
  play(() => {
    trail = lay_trail()
    tab = trail.open_form(joined("bo"), ["Ford"])
    tab.type(last_note_field, "Windy")
    for target in ["Your menu", "Sign out"] { tab.click(target) }
    tab.visit("/walks/{trail.walk}/report")
    sign_in_by_form(tab, "bo", "a-password")
    expect not tab.is_checked("Ford") and tab.value(last_note_field).is_empty()
  })
}
