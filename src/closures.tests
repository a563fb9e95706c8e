import time
import server/scenarios { anonymous, kill, move_clock, start }
import ./account { joined }
import ./main { play }
import ./people { invited }
import ./scenery { closing, lay_trail }

with scenarios

// That hour of the day on which a scene starts, just after 09:00.
pub fn hour(number: Int) -> Moment {
  (time.parse("2027-03-01T00:00:00Z") else panic("that's a time")) + 1h * number
}

pub fn skip_to(at: Moment) { move_clock(at - Clock.now()) }

fn listed(walk_id: Str) -> List<Text> {
  anonymous().send(Server.closures.of_walk(walk_id)).map(notice => notice.id)
}

test "only a steward closes a section, on every walk that has it, and any steward lifts that" {
  play(() => {
    (trail, ann, (sam, _)) = (lay_trail(), joined("ann"), invited("sam", :steward))
    spur = trail.add_spur()
    later = trail.steward.send(closing(trail.ford, from: hour(12)))
    sooner = trail.steward.send(closing(trail.ridge))
    expect ann.send(Server.closures.lift(sooner)) fails e and e.kind is :forbidden
    expect ann.send(closing(trail.wood)) fails e and e.kind is :forbidden
    kill()
    start([])
    expect listed(trail.walk) == [sooner, later] and listed(spur) == [later]

    sam.send(Server.closures.lift(sooner))
    expect listed(trail.walk) == [later]
    expect sam.send(Server.closures.lift("nothing")) fails e and e.kind is :not_found
    expect sam.send(closing("nowhere")) fails e and e.kind is :not_found
  })
}

test "a closure can't start in the past, and has to end after it starts" {
  play(() => {
    trail = lay_trail()
    expect trail.steward.send(closing(trail.ford, from: hour(8))) fails e
      and e.message.starts_with("That time has passed.")
    for call in [
      closing(trail.ford, from: hour(12), until: hour(12)),
      closing(trail.ford, until: hour(9)),
    ] {
      expect trail.steward.send(call) fails e
        and e.message == "A closure has to end after it starts."
    }

    expect listed(trail.walk).is_empty()
  })
}

test "a reason has 1 to 200 characters" {
  play(() => {
    trail = lay_trail()
    body = trail.steward.new_call(closing(trail.ford)).body.utf8_lossy()
    statuses = ["", "  ", "x".repeat(201), "🌲".repeat(200)].map(reason => {
      trail.steward.post("/_calls/closures/close", body.replace("Felling", reason)).status()
    })

    expect statuses == [400, 400, 400, 200]
  })
}
