import test_tabs { css, open_tab }
import server/scenarios { anonymous, wait }
import ./account { joined, signed_in }
import ./main { play }

with scenarios

const mud = KindDetails { name: "Mud", symbol: :mud, lifetime: :days(3) }

test "a steward adds, edits and retires a kind, and a visitor reads the list" with test_tabs {
  play(() => {
    (tab, visitor) = (signed_in("admin").open_tab("/guide"), open_tab("/guide", browser: "visitor"))
    tab.click("Add a kind")
    tab.type("Name", "Mud")
    tab.type("Days", "0")
    tab.click("Save")
    expect tab.is_visible("Enter a number of days from 1 to 365.")
    tab.type("Days", "3")
    tab.click("Save")
    wait(2s)
    expect visitor.texts(css("td")) == ["Mud", "Fades after 3 days"]
    expect not visitor.is_visible("Add a kind")

    tab.click("Edit Mud")
    tab.type("Name", "Bog")
    tab.click("It stays until someone reports it gone")
    tab.click("Save")
    tab.click("Retire Bog")
    wait(2s)
    expect visitor.texts(css("td")) == ["Bog Retired", "Stays until reported gone"]
    tab.click("Restore Bog")
    expect not tab.is_visible("Retired")
  })
}

test "the usual kinds are only added to an empty list" with test_tabs {
  play(() => {
    steward = signed_in("admin")
    steward.open_tab("/guide").click("Start with the usual kinds")
    expect steward.send(Server.kinds.add_usual()) fails e
      and e.message == "Someone has already started the list."
    expect steward.send(Server.kinds.list()).size == 7
  })
}

test "two kinds can't share a name, however it's typed" {
  play(() => {
    steward = signed_in("admin")
    _ = steward.send(Server.kinds.add(mud))
    expect steward.send(Server.kinds.add(KindDetails { name: " MUD" })) fails e
      and e.message == "There's already a kind of trouble with that name."
  })
}

test "only a steward changes the kinds" {
  play(() => {
    (ann, id) = (joined("ann"), signed_in("admin").send(Server.kinds.add(mud)))
    expect ann.send(Server.kinds.add(mud)) fails e and e.kind is :forbidden
    expect ann.send(Server.kinds.add_usual()) fails e and e.kind is :forbidden
    expect ann.send(Server.kinds.change(id, Edit.of(mud, mud))) fails e and e.kind is :forbidden
    expect ann.send(Server.kinds.set_retired(id, true)) fails e and e.kind is :forbidden
    expect anonymous().send(Server.kinds.add(mud)) fails e and e.kind is :signed_out
  })
}
