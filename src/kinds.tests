import test_tabs { css }
import server/scenarios { anonymous }
import ./account { joined, signed_in }
import ./main { play }

with scenarios

const mud = KindDetails { name: "Mud", symbol: :mud, lifetime: :days(3) }

test "everyone sees the kinds that a steward has added" with test_tabs {
  play(() => {
    _ = signed_in("admin").send(Server.kinds.add(mud))
    expect joined("ann").open_tab("/").texts(css("li")) == ["Mud: Fades after 3 days"]
  })
}

test "two kinds can't share a name, however it's typed" {
  play(() => {
    steward = signed_in("admin")
    _ = steward.send(Server.kinds.add(mud))
    expect steward.send(Server.kinds.add(KindDetails { name: " MUD" })) fails e
      and e.message == "There's already a kind of trouble with that name."
  })
}

test "only a steward changes the kinds" {
  play(() => {
    expect joined("ann").send(Server.kinds.add(mud)) fails e and e.kind is :forbidden
    expect anonymous().send(Server.kinds.add(mud)) fails e and e.kind is :signed_out
  })
}
