// The spec's rules, on the real server.
import calls { Edit, ExportCall }
import tasks
import server/scenarios { anonymous, kill, move_clock, start }
import ./account { joined }
import ./kinds { KindDetails }
import ./main { play }
import ./scenery {
  Trail, add_walk, clean, gone, lay_trail, met, report_on, strip, ticking_off, trouble_on,
}
import ./planning
import ./reports

with scenarios

fn sightings_at_ford(trail: Trail) -> List<Sighting> {
  copy anonymous().send(Server.conditions.walk(trail.walk)).sightings[trail.ford]
}

test "mud fades to unknown, a tree stays, and only a later walk makes a section clear" {
  play(() => {
    (trail, ann) = (lay_trail(), joined("ann"))
    trail.save([clean(trail.ford), clean(trail.wood)], by: ann)
    expect strip(trail.walk) == ["clear", "clear", "unknown"]
    trail.save([met(trail.ford, trail.mud), met(trail.wood, trail.tree)], by: ann)
    move_clock(72h - 1m)
    trail.save([clean(trail.ford)], by: ann)
    expect strip(trail.walk) == ["Mud", "Tree", "unknown"]
    move_clock(2m)
    expect strip(trail.walk) == ["unknown", "Tree", "unknown"]
    trail.save([clean(trail.ford), clean(trail.wood)], by: ann)
    expect strip(trail.walk) == ["clear", "Tree", "unknown"]
  })
}

test "evidence dates from the walk, and not from when it was saved" {
  play(() => {
    (trail, ann) = (lay_trail(), joined("ann"))
    trail.save([clean(trail.wood), clean(trail.ridge)], ago: 1h, by: ann)
    trail.save(
      [met(trail.ford, trail.mud), met(trail.wood, trail.mud), met(trail.ridge, trail.tree)],
      ago: 80h,
      by: ann,
    )
    trail.save([clean(trail.ford), clean(trail.wood)], ago: 10h, by: ann)
    expect strip(trail.walk) == ["unknown", "clear", "Tree"]
  })
}

test "a report that's saved at the same time as two all-clears survives them" {
  play(() => {
    (trail, ann, bo, cy) = (lay_trail(), joined("ann"), joined("bo"), joined("cy"))
    first = trail.save([met(trail.ford, trail.tree)], by: ann)
    all_clear = report_on(trail.walk, [gone(trail.ford, trail.tree, first)])
    ids = simulate(only: [], () => tasks.map_index(3, i => match i {
      0 => trail.save([met(trail.ford, trail.tree)], by: ann)
      1 => bo.send(all_clear)
      else => cy.send(all_clear)
    }))

    expect sightings_at_ford(trail).map(it => it.id.report_id) == [ids[0]]
  })
}

test "meeting mud again starts its lifetime afresh" {
  play(() => {
    (trail, ann) = (lay_trail(), joined("ann"))
    for age in [17h, 70h] { trail.save([met(trail.ford, trail.mud)], ago: age, by: ann) }

    [mud] = trouble_on(trail.walk, trail.ford) else panic("there's one kind")
    expect sightings_at_ford(trail).size == 2 and (Clock.now() - mud.seen_at) / 1h == 17
    expect mud.fading?.percent_left == 76  // 55 of its 72 hours
  })
}

test "a new lifetime neither ends a reported tree nor revives faded mud" {
  play(() => {
    (trail, ann) = (lay_trail(), joined("ann"))
    trail.save([met(trail.ford, trail.mud), met(trail.wood, trail.tree)], ago: 120h, by: ann)
    for kind in ann.send(Server.kinds.list()) {
      changed = KindDetails {
        ..kind.details,
        lifetime: if kind.id == trail.mud { :until_cleared } else { :days(1) },
      }

      _ = trail.steward.send(Server.kinds.change(kind.id, Edit.of(kind.details, changed)))
    }

    trail.save([met(trail.ridge, trail.mud)], ago: 120h, by: ann)
    expect strip(trail.walk) == ["unknown", "Tree", "Mud"]

    // The first tree still lasts, though the second sighting will fade.
    trail.save([met(trail.wood, trail.tree)], by: ann)
    wood = copy ann.send(Server.conditions.walk(trail.walk)).walk.sections[1]
    expect wood.status is :troubled([trees]) and trees.fading is none
  })
}

test "a retired kind stays on the strip, and is only reported where it stands" {
  play(() => {
    (trail, ann) = (lay_trail(), joined("ann"))
    trail.save([met(trail.ford, trail.mud), met(trail.wood, trail.tree)], by: ann)
    trail.steward.send(Server.kinds.set_retired(trail.tree, true))
    expect strip(trail.walk) == ["Mud", "Tree", "unknown"]
    trail.save([met(trail.wood, trail.tree)], by: ann)
    expect ann.send(report_on(trail.walk, [met(trail.ford, trail.tree)])) fails e
      and e.message == "The stewards no longer take reports of Tree."
  })
}

test "a section takes its trouble to every walk that it's in" {
  play(() => {
    trail = lay_trail()
    trail.save([met(trail.wood, trail.tree)], by: joined("ann"))
    trail.steward.send(Server.planning.drop_section(trail.walk, trail.wood))
    spur = add_walk(trail.steward, "Spur")
    trail.steward.send(Server.planning.reuse_section(spur, trail.wood))
    expect strip(spur) == ["Tree"]
  })
}

test "the form is sent what has faded in 14 days, unless it was withdrawn or reported gone" {
  play(() => {
    (trail, ann) = (lay_trail(), joined("ann"))
    [_too_old, oldest, withdrawn, cleared, latest, standing] = [335h, 333h, 100h, 90h, 80h, 0h].map(
      age => {
        kind = if age == 0h { trail.tree } else { trail.mud }
        trail.save([met(trail.ford, kind)], ago: age, by: ann)
      }
    ) else panic("there are six")
    ann.send(Server.reports.withdraw(withdrawn))
    trail.save([gone(trail.ford, trail.mud, cleared)], ago: 30h, by: ann)
    move_clock(74h)

    sent = copy ann.send(Server.conditions.to_report(trail.walk)).histories[trail.ford]
    expect sent.faded.map(it => it.id.report_id) == [latest, oldest]
    expect sent.standing.map(it => it.id.report_id) == [standing]
  })
}

test "only someone who has signed in is sent the form's data" {
  play(() => {
    asking = Server.conditions.to_report(lay_trail().walk)
    expect joined("ann").send(asking) succeeds
    expect anonymous().send(asking) fails e and e.kind is :signed_out
  })
}

test "a row stands for its own sightings, and for none that's saved later, however it's dated" {
  play(() => {
    (trail, ann) = (lay_trail(), joined("ann"))
    trail.save([met(trail.ford, trail.mud), met(trail.wood, trail.tree)], by: ann)
    trees =
      [9h, 5h, 1h, 5h].map(age => trail.save([met(trail.ford, trail.tree)], ago: age, by: ann))
    trail.save([gone(trail.ford, trail.tree, trees[0])], by: ann)
    asking = ticking_off(trail.walk, trail.ford, trail.tree)
    trail.save([met(trail.ford, trail.tree)], by: ann)
    trail.save([met(trail.ford, trail.tree)], ago: 20h, by: ann)

    expect ann.send(asking).sightings.map(it => it.id.report_id).sorted() == trees[1..]
    expect anonymous().send(asking) fails e and e.kind is :signed_out
  })
}

test "a row is refused once an older sighting has come back or gone, or both" {
  play(() => {
    (trail, ann) = (lay_trail(), joined("ann"))
    trees = List.filled_by(3, _ => trail.save([met(trail.ford, trail.tree)], by: ann))
    clearing = trail.save([gone(trail.ford, trail.tree, trees[0])], by: ann)
    asking = ticking_off(trail.walk, trail.ford, trail.tree)
    (comes_back, goes) = each((true, false), (false, true), (true, true))
    if comes_back { ann.send(Server.reports.withdraw(clearing)) }
    if goes { ann.send(Server.reports.withdraw(trees[1])) }

    expect ann.send(asking) fails e and e.message.ends_with("Have another look at the table.")
    expect ann.send(ticking_off(trail.walk, trail.ford, trail.tree)).sightings
        .any(it => it.id.report_id == trees[0])
      == comes_back
  })
}

test "a report is saved once and kept, even if the server crashes or its disk fails" {
  set_time_limit(120s)
  play(() => {
    trail = lay_trail()
    same_call = joined("ann").with_header("idempotency-key", "first-report")
    reporting = report_on(trail.walk, [met(trail.ford, trail.tree)])
    _ = simulate(() => same_call.post_call(reporting))
    _ = same_call.send(reporting)
    kill()
    start([])
    expect sightings_at_ford(trail).size == 1
  })
}
