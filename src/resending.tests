// One filling-in of the report form is at most one report, however often it's sent.
import test_server
import test_tabs { BrowserTab, css, wait }
import server/scenarios { TestClient, move_clock }
import ./account { joined }
import ./main { play }
import ./reports
import ./scenery { Trail, as_typed, gone, last_note_field, lay_trail, strip, time_field }

with scenarios, test_tabs

const already_saved =
  "This report was already saved. Anything that you've changed since needs a new report."

fn pick_tree(tab: BrowserTab) {
  for target in ["Ford", "Tree met at Ford"] { tab.click(target) }
}

test "kept answers whose reply was lost don't bring back a tree that has been cleared since" {
  play(() => {
    (trail, ann, bo) = (lay_trail(), joined("ann"), joined("bo"))
    morning = trail.open_form(ann)
    pick_tree(morning)
    morning.set_network(:lost_reply(1))
    morning.click("Send report")
    morning.close()
    move_clock(3h)
    trail.save([gone(trail.ford, trail.tree, trail.saved_reports()[0].id)], by: bo)
    move_clock(6h)

    evening = trail.open_form(ann)
    evening.click("Send report")
    is_told_at_once = evening.is_visible(already_saved)
    if evening.is_visible("Send report") { evening.click("Send report") }
    expect strip(trail.walk)[0] == "clear" and trail.saved_reports().size == 2
    expect is_told_at_once and evening.texts(css(".age"))[0] == "6 hours ago"
    evening.click("Report your walk")
    expect not evening.is_checked("Ford")
  })
}

type Leftover = same_tab | reload | closed_tab | second_tab
type Meanwhile = nothing | more_trouble | other_section | withdrawal | two_days

// Saves a tree on Ford, and returns a tab that still has those answers.
fn saved_but_kept(hiker: TestClient, trail: Trail, leftover: Leftover) -> BrowserTab {
  first = trail.open_form(hiker)
  pick_tree(first)
  if leftover is :second_tab {
    second = trail.open_form(hiker)
    first.click("Send report")
    first.close()
    return second
  }

  first.set_network(:lost_reply(test_server.every_time))
  first.click("Send report")
  wait(1m)
  first.set_network(:ok)
  if leftover is :reload { first.reload() }
  if leftover is not :closed_tab { return first }
  first.close()
  trail.open_form(hiker)
}

test "saved answers save nothing more, wherever they were left and whatever has happened since" {
  set_time_limit(120s)
  play(() => {
    (trail, ann) = (lay_trail(), joined("ann"))
    tab = saved_but_kept(ann, trail, Leftover.all[each(0..Leftover.all.size)])
    [saved] = trail.saved_reports() else panic("the first sending is saved once")
    match Meanwhile.all[each(0..Meanwhile.all.size)] {
      :nothing => {}
      :more_trouble => for target in ["Wood", "Mud met at Wood"] { tab.click(target) }
      :other_section => for target in ["Ford", "Ridge"] { tab.click(target) }
      :withdrawal => ann.send(Server.reports.withdraw(saved.id))
      :two_days => {
        tab.hide()
        move_clock(48h)
        tab.show()
      }
    }

    before = strip(trail.walk)
    tab.click("Send report")
    expect trail.saved_reports().map(it => it.id) == [saved.id] and strip(trail.walk) == before
    expect tab.is_visible(already_saved)

    // The next form is blank, and is a new report even if it says the same.
    tab.click("Report your walk")
    expect tab.count(css(".badge")) == 0
    tree = if before[0] == "Tree" { "Still there: Tree at Ford" } else { "Tree met at Ford" }
    for target in ["Ford", tree, "Send report"] { tab.click(target) }
    expect trail.saved_reports().size == 2 and strip(trail.walk) == ["Tree", "unknown", "unknown"]
  })
}

test "kept answers that never arrived are saved once, with the time of the walk" {
  play(() => {
    (trail, ann) = (lay_trail(), joined("ann"))
    (morning, began) = (trail.open_form(ann), Clock.now())
    pick_tree(morning)
    morning.set_network(:lost_request(1))
    morning.click("Send report")
    morning.close()
    move_clock(9h)

    evening = trail.open_form(ann)
    evening.click("Send report")
    expect evening.value(time_field) == as_typed(began)
    evening.click("Send report")
    expect evening.is_visible("Thank you. Your report is saved.")
    expect trail.saved_reports(by: "ann") is [entry] and began - 1m <= entry.walked_at <= began + 1m
  })
}

test "two forms that were opened blank are two reports, though they say the same" {
  play(() => {
    (trail, ann) = (lay_trail(), joined("ann"))
    tabs = [trail.open_form(ann), trail.open_form(ann)]
    for tab in tabs { pick_tree(tab) }
    for tab in tabs { tab.click("Send report") }
    expect trail.saved_reports().size == 2
  })
}

test "a form that only had a note when a second tab opened it is still one report" {
  play(() => {
    (trail, ann) = (lay_trail(), joined("ann"))
    first = trail.open_form(ann)
    first.type(last_note_field, "Windy")
    for tab in [first, trail.open_form(ann)] {
      pick_tree(tab)
      tab.click("Send report")
    }

    expect trail.saved_reports().size == 1
  })
}

test "sending saved answers from an old tab leaves those of a newer form" {
  play(() => {
    (trail, ann) = (lay_trail(), joined("ann"))
    older = saved_but_kept(ann, trail, :second_tab)
    newer = trail.open_form(ann)
    newer.click("Ridge")
    older.click("Send report")
    newer.reload()
    expect newer.is_checked("Ridge")
  })
}

test "answers that were kept before forms had ids come back, and are saved once" {
  play(() => {
    (trail, ann) = (lay_trail(), joined("ann"))
    kept = `{"walked":{"FORD":{"met":[],"gone":[]}},"note":"Windy"}`.replace("FORD", trail.ford)
    ann.open_tab("/").store(:local, "report {trail.walk}", kept)
    for tab in [trail.open_form(ann), trail.open_form(ann)] { tab.click("Send report") }
    expect trail.saved_reports().size == 1 and strip(trail.walk)[0] == "clear"
  })
}
