import calls { Seen }
import test_tabs { css, open_tab, wait }
import server/scenarios { TestClient, anonymous, checkpoint }
import ./account { joined, mailed_code, signed_in }
import ./main { play }
import ./planning { Outline }
import ./scenery { add_walk, clean, gone, got_past, lay_trail, met, report_on, stopped_by, strip }
import ./reports
import ./people
import ./reset

with scenarios, test_tabs

test "the logbook says what each report found, and hides its author from visitors" {
  play(() => {
    (trail, ann, bo) = (lay_trail(), joined("annika"), joined("bo"))
    bos = trail.save([met(trail.wood, trail.tree)], ago: 49h, by: bo)
    trail.save([clean(trail.ford), gone(trail.wood, trail.tree, bos), clean(trail.ridge)], by: ann)
    tab = bo.open_tab("/logbook")
    expect tab.texts(css(".byline")) == ["annika walked Loop just now", "bo walked Loop 2 days ago"]
    expect tab.texts(css(".entry li"))
      == ["Tree gone from Wood", "No trouble met on Ford and Ridge", "Tree on Wood"]
    tab.click("Your reports")
    expect tab.texts(css(".entry li")) == ["Tree on Wood"]

    visitor = open_tab(each("/logbook", "/walks/{trail.walk}"), browser: "visitor")
    expect visitor.texts(css(".byline"))
      == ["A hiker walked Loop just now", "A hiker walked Loop 2 days ago"]
    expect not visitor.received_text().contains("annika")
  })
}

test "the logbook gives each Yes or No" {
  play(() => {
    trail = lay_trail()
    trail.save(
      [
        stopped_by(trail.ford, trail.tree),
        got_past(trail.wood, trail.mud),
        met(trail.ridge, trail.mud),
      ],
      by: joined("ann"),
    )
    expect open_tab("/logbook").texts(css(".entry li"))
      == ["Tree on Ford (couldn't get past)", "Mud on Wood (could get past)", "Mud on Ridge"]
  })
}

test "a walk shows the six latest walks over its sections, wherever they were reported" {
  play(() => {
    (trail, ann) = (lay_trail(), joined("ann"))
    spur = add_walk(trail.steward, "Spur")
    for id in [trail.ford, trail.wood] {
      trail.steward.send(Server.planning.reuse_section(spur, id))
    }

    for hours in [5, 2, 9, 7, 3, 8, 10] {
      trail.save([clean(trail.ford), clean(trail.wood)], ago: 61m * hours, by: ann)
    }

    trail.save([met(trail.wood, trail.mud)], ago: 61m * 4, by: ann)
    trail.save([clean(trail.ridge)], by: ann)
    expect ann.open_tab("/walks/{spur}").texts(css(".byline time"))
      == [2, 3, 4, 5, 7, 8].map(hours => "{hours} hours ago")
  })
}

test "the second page starts where the first one ends" {
  play(() => {
    (trail, ann) = (lay_trail(), joined("ann"))
    for hours in 1..=22 { trail.save([clean(trail.ford)], ago: 61m * hours, by: ann) }

    tab = ann.open_tab(each("/logbook", "/logbook/mine"))
    expect tab.count(css(".entry")) == 20
    tab.click("Older reports")
    expect tab.texts(css("time")) == ["2 hours ago", "1 hour ago"]
  })
}

test "a report outlives its walk, which takes no more" {
  play(() => {
    (trail, ann) = (lay_trail(), joined("ann"))
    trail.save([clean(trail.ford)], by: ann)
    outline = Outline { name: "Loop", section_ids: [trail.ford, trail.wood, trail.ridge] }
    trail.steward.send(Server.planning.remove_walk(trail.walk, Seen.of(outline)))
    expect ann.send(report_on(trail.walk, [clean(trail.ford)])) fails e
      and e.message == "That walk isn't listed any more."
    expect ann.open_tab("/logbook").texts(css(".byline")) == ["ann walked a former route just now"]
  })
}

// ## Withdrawing

test "a hiker withdraws a mistaken report, and the strip goes back to how it was" {
  play(() => {
    (trail, ann, bo) = (lay_trail(), joined("ann"), joined("bo"))
    bos = trail.save([clean(trail.ford), met(trail.wood, trail.tree)], by: bo)
    trail.save(
      [met(trail.ford, trail.mud), gone(trail.wood, trail.tree, bos), clean(trail.ridge)],
      by: ann,
    )
    tab = ann.open_tab("/walks/{trail.walk}")
    expect tab.texts(css(".finding")) == ["Mud", "Clear", "Clear"]
    tab.click("Withdraw")  // This would fail if she were offered it for Bo's report too.
    tab.click("Withdraw it")
    expect tab.texts(css(".finding")) == ["Clear", "Tree", "Unknown"]
    tab.visit("/logbook/mine")
    expect tab.is_visible("Withdrawn by its author")
    expect ann.send(Server.reports.withdraw(bos)) fails e and e.kind is :forbidden
  })
}

test "a tree that two hikers saw gone only comes back if both reports are withdrawn" {
  play(() => {
    (trail, ann, bo) = (lay_trail(), joined("ann"), joined("bo"))
    first = trail.save([met(trail.ford, trail.tree)], by: ann)
    all_clear = report_on(trail.walk, [gone(trail.ford, trail.tree, first)])
    (anns, bos) = (ann.send(all_clear), bo.send(all_clear))
    ann.send(Server.reports.withdraw(anns))
    expect strip(trail.walk)[0] == "clear"
    bo.send(Server.reports.withdraw(bos))
    expect strip(trail.walk)[0] == "Tree"
  })
}

test "only its author and stewards can read a report that a steward has withdrawn" {
  play(() => {
    (trail, ann) = (lay_trail(), joined("ann"))
    withdrawing = Server.reports.withdraw(trail.save([clean(trail.ford)], by: ann))
    trail.steward.send(withdrawing)
    ann.send(withdrawing)
    for reader in [ann, copy trail.steward] {
      expect reader.open_tab("/logbook").is_visible("Withdrawn by a steward")
    }

    for outsider in [joined("bo"), anonymous()] {
      expect outsider.send(Server.logbook.everyones(none)).entries.is_empty()
      expect outsider.send(Server.logbook.of_walk(trail.walk)).is_empty()
    }
  })
}

// ## Withdrawing all of an account's reports

// `number` counts from 1, at the top of the list.
fn withdraw_all_on_entry(number: Int) -> Text {
  css(".entry:nth-child({number}) button", text: "Withdraw all by this author")
}

fn another_bo(steward: TestClient) -> TestClient {
  since = checkpoint()
  steward.send(Server.people.invite("bo", "cy@example.com", :hiker))
  anonymous().send(Server.reset.set_password(mailed_code("cy", since), "a-password"))
  signed_in("cy")
}

test "a steward withdraws all of one account's reports from any of them, and not a namesake's" {
  play(() => {
    (trail, ann, bo) = (lay_trail(), joined("ann"), joined("bo"))
    anns = trail.save([met(trail.ford, trail.tree)], by: ann)
    trail.save([gone(trail.ford, trail.tree, anns)], by: bo)
    trail.save([met(trail.wood, trail.tree)], by: bo)
    third = trail.save([met(trail.ridge, trail.mud)], by: bo)
    bo.send(Server.reports.withdraw(third))
    namesake = another_bo(trail.steward)
    trail.save([clean(trail.ridge)], by: namesake)
    expect namesake.send(Server.reports.withdraw_all(third)) fails e and e.kind is :forbidden
    expect not namesake.open_tab("/logbook").screen().contains("Withdraw all")

    tab = trail.steward.open_tab("/logbook")
    tab.click(withdraw_all_on_entry(each(2, 3, 4)))
    expect tab.is_visible("Withdraw 2 reports by bo?")
    tab.click("Withdraw them all")
    expect strip(trail.walk) == ["Tree", "unknown", "clear"]
    expect tab.texts(css(".entry .badge"))
      == ["Withdrawn by its author", "Withdrawn by a steward", "Withdrawn by a steward"]

    tab.click(withdraw_all_on_entry(2))
    expect tab.is_visible("bo has no reports left to withdraw.")
  })
}

test "reports that are saved while the confirmation is open go too, unless it's canceled" {
  play(() => {
    (trail, bo) = (lay_trail(), joined("bo"))
    trail.save([met(trail.ford, trail.tree)], by: bo)
    tab = trail.steward.open_tab(each("/logbook", "/walks/{trail.walk}"))
    tab.click("Withdraw all by this author")
    expect tab.is_visible("Withdraw 1 report by bo?")

    // These push the report whose button was pressed off the screen.
    for _ in 0..20 { trail.save([met(trail.wood, trail.mud)], by: bo) }
    wait(5s)
    expect tab.is_visible("Withdraw 21 reports by bo?")
    (answer, left) = each(("Withdraw them all", "unknown unknown"), ("Cancel", "Tree Mud"))
    tab.click(answer)
    expect strip(trail.walk)[..2].join(" ") == left
  })
}
