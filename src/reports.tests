import calls { ExportCall }
import tasks
import server/scenarios { TestClient, anonymous, kill, move_clock, start }
import ./account { joined, signed_in }
import ./main { play }
import ./scenery {
  add_section, clean, gone, got_past, lay_trail, longest_note, met, report_on, stopped_by, strip,
}
import ./state { Kind }
import ./people { invited }
import ./planning
import ./logbook

with scenarios

fn refusal(hiker: TestClient, call: ExportCall<Text>) -> Text {
  _ = hiker.send(call) catch error { return error.message }
  "accepted"
}

test "a report takes an account, and at least one section" {
  play(() => {
    trail = lay_trail()
    expect anonymous().send(report_on(trail.walk, [clean(trail.ford)])) fails e
      and e.kind is :signed_out
    expect refusal(joined("ann"), report_on(trail.walk, []))
      == "Tick at least one section that you walked."
  })
}

test "a walk is in the past, and no more than 14 days ago" {
  play(() => {
    (trail, ann) = (lay_trail(), joined("ann"))
    sections: List<Walked> = [clean(trail.ford)]
    expect refusal(ann, report_on(trail.walk, sections, ago: -1m))
      .starts_with("That time hasn't come yet.")
    expect refusal(ann, report_on(trail.walk, sections, ago: 336h - 1m)) == "accepted"
    expect refusal(ann, report_on(trail.walk, sections, ago: 336h + 1m))
      == "A walk has to be reported within 14 days."
  })
}

test "a report can't repeat itself, or name what isn't on the lists" {
  play(() => {
    (trail, ann) = (lay_trail(), joined("ann"))
    expect refusal(ann, report_on(trail.walk, [clean(trail.ford), met(trail.ford, trail.mud)]))
      == "That report has a section twice."
    twice = Walked { section_id: trail.ford, met: List.filled(2, Met { kind_id: trail.mud }) }
    expect refusal(ann, report_on(trail.walk, [twice])) == "That report has the same trouble twice."
    expect refusal(ann, report_on(trail.walk, [met(trail.ford, "dragons")]))
      == "There's no such kind of trouble."

    trail.steward.send(Server.planning.drop_section(trail.walk, trail.wood))
    expect refusal(ann, report_on(trail.walk, [clean(trail.wood)]))
      == "Wood is no longer part of this walk."
  })
}

test "nobody clears trouble on another section, or trouble that was seen after their walk" {
  play(() => {
    (trail, ann, bo) = (lay_trail(), joined("ann"), joined("bo"))
    anns = trail.save([met(trail.wood, trail.tree), clean(trail.ford)], ago: 2h, by: ann)
    expect refusal(bo, report_on(trail.walk, [gone(trail.ford, trail.tree, anns)]))
      == "That trouble wasn't reported on Ford."
    expect refusal(bo, report_on(trail.walk, [gone(trail.wood, trail.tree, anns)], ago: 3h))
      == "Tree was seen on Wood after your walk, so you can't report it gone."
    expect refusal(bo, report_on(trail.walk, [gone(trail.wood, trail.tree, anns)], ago: 1h))
      == "accepted"
  })
}

test "nobody eases trouble on another section, from after their walk, or without a Yes for its kind" {
  play(() => {
    (trail, ann, bo) = (lay_trail(), joined("ann"), joined("bo"))
    anns = trail.save([stopped_by(trail.wood, trail.tree)], ago: 2h, by: ann)
    easing = got_past(trail.wood, trail.tree, [anns])
    expect refusal(bo, report_on(trail.walk, [got_past(trail.ford, trail.tree, [anns])]))
      == "That trouble wasn't reported on Ford."
    expect refusal(bo, report_on(trail.walk, [easing], ago: 3h))
      == "Tree was seen on Wood after your walk, so you can't report it passable."
    expect refusal(bo, report_on(trail.walk, [got_past(trail.wood, trail.tree, [anns, anns])]))
      == "That report has the same trouble twice."
    for other in [
      clean(trail.wood),
      met(trail.wood, trail.tree),
      stopped_by(trail.wood, trail.tree),
      got_past(trail.wood, trail.mud),
    ] {
      expect refusal(bo, report_on(trail.walk, [Walked { ..other, eased: easing.eased }]))
        == "That report eases trouble without saying that you got past it."
    }

    expect refusal(bo, report_on(trail.walk, [easing], ago: 1h)) == "accepted"
    ann.send(Server.reports.withdraw(anns))
    expect refusal(bo, report_on(trail.walk, [easing], ago: 3h)) == "accepted"
  })
}

test "an all-clear is accepted if its trouble has just been withdrawn, and doesn't repeat it" {
  play(() => {
    (trail, ann, bo) = (lay_trail(), joined("ann"), joined("bo"))
    anns = trail.save([met(trail.ford, trail.tree)], by: ann)
    ann.send(Server.reports.withdraw(anns))
    trail.save([gone(trail.ford, each(copy trail.tree, "dragons"), anns)], by: bo)
    expect strip(trail.walk)[0] == "clear"
    expect bo.send(Server.logbook.everyones(none)).entries[0].lines[0].gone.is_empty()
  })
}

test "two withdrawals and an all-clear of one report all succeed, in any order" {
  play(() => {
    (trail, ann, bo) = (lay_trail(), joined("ann"), joined("bo"))
    anns = trail.save([met(trail.ford, trail.tree), met(trail.wood, trail.tree)], by: ann)
    _ = simulate(only: [], () => tasks.map_index(3, i => match i {
      0 => ann.send(Server.reports.withdraw(anns))
      1 => trail.steward.send(Server.reports.withdraw(anns))
      else => _ = trail.save([gone(trail.ford, trail.tree, anns)], by: bo)
    }))

    expect strip(trail.walk) == ["clear", "unknown", "unknown"]
  })
}

test "a form that arrives three times at once is saved once, and is still known after a restart" {
  play(() => {
    (trail, ann) = (lay_trail(), joined("ann"))
    form = report_on(trail.walk, [met(trail.ford, trail.tree)], ago: 335h)
    statuses = simulate(only: [], () => tasks.map_index(3, _ => ann.post_call(form).status()))
    expect statuses.sorted() == [200, 400, 400]

    kill()
    start([])
    move_clock(2h)  // It's now too late for that walk, but that's not what she needs to hear.
    expect refusal(ann, form).starts_with("This report was already saved.")
  })
}

test "nobody's form is refused because someone else has used its id" {
  play(() => {
    trail = lay_trail()
    report = NewReport {
      form_id: "same",
      walk_id: trail.walk,
      walked_at: none,
      sections: [clean(trail.ford)],
    }

    for hiker in [joined("ann"), joined("bo")] {
      expect hiker.send(Server.reports.check_unsaved("same")) succeeds
      expect hiker.send(Server.reports.submit(report)) succeeds
      expect hiker.send(Server.reports.check_unsaved("same")) fails e and e.code == already_saved
    }
  })
}

// ## Withdrawing all of an account's reports

test "no hiker withdraws all of an account's reports, even their own" {
  play(() => {
    (trail, ann) = (lay_trail(), joined("ann"))
    id = trail.save([met(trail.ford, trail.tree)], by: ann)
    for hiker in [ann, joined("bo")] {
      expect hiker.send(Server.reports.author_of(id)) fails e and e.kind is :forbidden
      expect hiker.send(Server.reports.withdraw_all(id)) fails e and e.kind is :forbidden
    }

    expect strip(trail.walk)[0] == "Tree"
  })
}

test "a disabled account's reports stay in force until a steward withdraws them" {
  play(() => {
    (trail, (ann, ann_id), (sam, _)) = (lay_trail(), invited("ann"), invited("sam", :steward))
    ids = List.filled_by(100, _ => trail.save([met(trail.ford, trail.tree)], by: ann))
    sam.send(Server.people.set_disabled(ann_id, true))
    expect strip(trail.walk)[0] == "Tree"
    expect sam.send(Server.reports.author_of(ids[50])) == Author { name: "ann", in_force: 100 }

    sam.send(Server.reports.withdraw_all(ids[50]))
    expect strip(trail.walk)[0] == "unknown"
    expect sam.send(Server.reports.author_of(ids[50])).in_force == 0
  })
}

test "two stewards withdraw all of an account's reports while another hiker reports" {
  play(() => {
    (trail, ann, bo, (sam, _)) =
      (lay_trail(), joined("ann"), joined("bo"), invited("sam", :steward))
    ids = [trail.ford, trail.wood].map(place => trail.save([met(place, trail.tree)], by: ann))
    _ = simulate(only: [], () => tasks.map_index(3, i => match i {
      0 => sam.send(Server.reports.withdraw_all(ids[0]))
      1 => trail.steward.send(Server.reports.withdraw_all(ids[1]))
      else => _ = trail.save([met(trail.wood, trail.mud)], by: bo)
    }))

    expect strip(trail.walk) == ["unknown", "Mud", "unknown"]
  })
}

test "ten weeks of the longest reports, which hold over 64 MiB, are withdrawn in one step" {
  set_time_limit(5m)
  play(() => {
    (trail, _) = (lay_trail(), joined("ann"))
    sections = List.filled_by(240, _ => {
      trail.mud_and_tree(add_section(trail.steward, trail.walk, "Stretch", 1.0), longest_note())
    })

    ids = List.filled_by(70, _ => {
      move_clock(24h)
      trail.save(sections, by: signed_in("ann"))
    })

    steward = signed_in("admin")
    steward.send(Server.reports.withdraw_all(ids[0]))
    expect steward.send(Server.reports.author_of(ids[0])).in_force == 0
  })
}

// ## What one account can cost

test "repeating a retired kind doesn't hold up everyone's saves" {
  var db = State {}
  now = Moment.epoch()
  db.kinds.insert("tree", Kind {
    name: "Tree",
    symbol: :tree,
    lifetime: :until_cleared,
    is_retired: true,
  })

  tree = Trouble { kind_id: "tree", note: "", fades_at: none }
  findings: List<Finding> = [Finding { section_id: "ford", met: [tree], gone: [] }]
  for number in 0..400 {
    db.reports.insert("{number}", Report {
      author_id: "ann",
      walk_id: "loop",
      walked_at: now,
      findings,
      note: "",
    })
  }

  repeats = Walked { section_id: "ford", met: List.filled(40_000, Met { kind_id: "tree" }) }
  limits = tasks.Limits { cpu: :total(1s) }
  expect tasks.isolated(limits: limits, () => check_kinds(db, repeats, now)) succeeds
}
