// Ticking trouble off over a bad connection.
import test_server
import test_tabs { wait }
import server/scenarios { move_clock }
import ./account { joined }
import ./main { play }
import ./scenery { met, rows }
import ./tick_off { confirm, fords_tree, thanks, tick_off, with_spur }

with scenarios, test_tabs

test "a confirmation that the page or the network repeats is one report" {
  play(() => {
    trail = with_spur()
    trail.save([met(trail.ford, trail.tree)], ago: 5h)
    tab = joined("bo").open_tab("/trouble")
    tab.set_network(each(:lost_reply(1), :lost_reply(3), :repeat(10s)))
    tick_off(tab)
    wait(1m)
    expect trail.saved_reports(by: "bo").size == 1
    expect rows(tab).is_empty() and not tab.is_visible(confirm)
  })
}

test "a confirmation whose replies are all lost is one report, however often it's pressed" {
  play(() => {
    trail = with_spur()
    trail.save([met(trail.ford, trail.tree)], ago: 5h)
    tab = joined("bo").open_tab("/trouble")
    tab.click(fords_tree)
    tab.set_network(:lost_reply(test_server.every_time))
    for _ in 0..3 {
      tab.click(confirm)
      wait(1m)
      expect tab.is_visible("This may or may not have been saved. Please check.")
    }

    // After a day, only the confirmation's own id tells the server that it has had this before.
    tab.set_network(:ok)
    if each(false, true) {
      move_clock(48h)
      wait(1m)
      tab.click(confirm)
      expect tab.screen().contains("Your earlier try may have been saved")
    }

    wait(1m)
    tab.click(confirm)
    expect trail.saved_reports(by: "bo").size == 1
    expect rows(tab).is_empty() and tab.is_visible(thanks) and not tab.is_visible(confirm)
  })
}

test "ticking off with no connection says so at either press, and can be tried again" {
  play(() => {
    trail = with_spur()
    trail.save([met(trail.ford, trail.tree)], ago: 5h)
    tab = joined("bo").open_tab("/trouble")
    for target in [fords_tree, confirm] {
      tab.set_network(:offline)
      tab.click(target)
      wait(1m)
      expect tab.screen().contains("The server can't be reached.")
      tab.set_network(:ok)
      wait(1m)
      expect rows(tab) == ["Ford"] and trail.saved_reports(by: "bo").is_empty()
      tab.click(target)
    }

    expect rows(tab).is_empty() and trail.saved_reports(by: "bo").size == 1
  })
}
