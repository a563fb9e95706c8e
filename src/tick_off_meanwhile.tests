// What other people do while a hiker is ticking trouble off.
import test_tabs { css, wait }
import server/scenarios
import ./account { joined }
import ./logbook
import ./main { play }
import ./planning
import ./reports
import ./scenery { gone, met, rows, strip }
import ./tick_off { confirm, fall_behind, fords_tree, stays_listed, with_spur }

with scenarios, test_tabs

type Arrival = unseen_by_the_table | during_the_press | while_asking | during_the_save

test "a tree that's reported in the meantime survives, and the hiker is told why its row stays" {
  play(() => {
    (trail, arrival) = (with_spur(), Arrival.all[each(0..Arrival.all.size)])
    trail.save([met(trail.ford, trail.tree)], ago: 5h)
    tab = joined("bo").open_tab("/trouble")
    if arrival is :unseen_by_the_table { fall_behind(tab, trail) }
    if arrival is :during_the_press { tab.set_network(:late_request(1s), only: "to_tick_off") }
    if arrival is not :unseen_by_the_table { tab.click(fords_tree) }
    if arrival is :during_the_save {
      tab.set_network(:late_request(1s))
      tab.click(confirm)
    }

    second = trail.save([met(trail.ford, trail.tree)], ago: each(1m, 9h))
    if arrival is :unseen_by_the_table {
      tab.click(fords_tree)
      expect tab.texts(css("td time")) == ["5 hours ago"]
    }

    wait(10s)
    if arrival is not :during_the_save { tab.click(confirm) }
    expect rows(tab) == ["Ford"] and tab.is_visible(stays_listed)
    trail.steward.send(Server.reports.withdraw(second))
    expect strip(trail.walk)[0] == "clear"
  })
}

test "an old sighting that comes back while the hiker is being asked survives" {
  play(() => {
    trail = with_spur()
    clearing =
      trail.save([gone(trail.ford, trail.tree, trail.save([met(trail.ford, trail.tree)], ago: 5h))])
    trail.save([met(trail.ford, trail.tree)], ago: 1h)
    tab = joined("bo").open_tab("/trouble")
    tab.click(fords_tree)
    trail.steward.send(Server.reports.withdraw(clearing))
    wait(5s)
    tab.click(confirm)
    expect tab.texts(css("td time")) == ["5 hours ago"] and tab.is_visible(stays_listed)
  })
}

test "a row whose trouble someone else has cleared is brought up to date, and nothing is asked" {
  play(() => {
    trail = with_spur()
    tree = trail.save([met(trail.ford, trail.tree)], ago: 5h)
    tab = joined("bo").open_tab("/trouble")
    fall_behind(tab, trail)
    trail.save([gone(trail.ford, trail.tree, tree)])
    wait(2s)
    tab.click(fords_tree)
    expect tab.screen().contains("The reports of that trouble have changed.")
    expect rows(tab).is_empty() and not tab.is_visible(confirm)
    wait(10s)
  })
}

test "two hikers who are asked at once each report the tree gone" {
  play(() => {
    (trail, ann, bo) = (with_spur(), joined("ann"), joined("bo"))
    trail.save([met(trail.ford, trail.tree)], ago: 5h)
    tabs = [ann.open_tab("/trouble"), bo.open_tab("/trouble")]
    for tab in tabs { tab.click(fords_tree) }
    pause = each(0s, 5s)
    for tab in tabs {
      tab.set_network(:late_request(1s))
      tab.click(confirm)
      wait(pause)
    }

    wait(5s)
    for tab in tabs { expect rows(tab).is_empty() and not tab.is_visible(confirm) }
    for hiker in [ann, bo] {
      expect strip(trail.walk)[0] == "clear"
      hiker.send(Server.reports.withdraw(hiker.send(Server.logbook.mine(none)).entries[0].id))
    }

    expect strip(trail.walk)[0] == "Tree"
  })
}

test "a slow answer for one row doesn't replace the question about another" {
  play(() => {
    trail = with_spur()
    trail.save([met(trail.ford, trail.tree), met(trail.wood, trail.tree)])
    tab = joined("bo").open_tab("/trouble")
    tab.set_network(:late_reply(1500ms), only: "to_tick_off")
    tab.click("It's gone: Tree at Wood")
    tab.click(fords_tree)
    wait(5s)
    tab.click(confirm)
    expect rows(tab) == ["Wood"]
  })
}

test "a confirmation is refused once its section leaves the walk, and the next walk can be used" {
  play(() => {
    trail = with_spur()
    trail.save([met(trail.ford, trail.tree)], ago: 5h)
    tab = joined("bo").open_tab("/trouble")
    tab.click(fords_tree)
    trail.steward.send(Server.planning.drop_section(trail.walk, trail.ford))
    wait(5s)
    tab.click(confirm)
    expect tab.is_visible("Ford is no longer part of this walk.")
    for target in ["Cancel", fords_tree, confirm, "Logbook"] { tab.click(target) }
    expect tab.texts(css(".byline"))[0] == "bo walked Spur just now"
  })
}
