import tasks
import server/scenarios { anonymous, kill, move_clock, start }
import ../share/reporting { already_saved }
import ./account { joined }
import ./conditions
import ./evidence { SightingId }
import ./main { play }
import ./reports { Walked }
import ./scenery {
  Trail, add_section, clean, got_past, lay_trail, longest_note, met, report_on, stopped_by,
}
import ./state { Finding, Note, Trouble }

with scenarios

fn all_trouble(trail: Trail, note: Note) -> List<Walked> {
  [trail.ford, trail.wood, trail.ridge].map(section_id => trail.mud_and_tree(section_id, note))
}

test "one account can't bury the first screen or a walk's page in notes" {
  set_time_limit(120s)
  play(() => {
    (trail, ann) = (lay_trail(), joined("ann"))
    for _ in 0..150 {
      _ = ann.post_call(report_on(trail.walk, all_trouble(trail, longest_note())))
    }

    expect anonymous().post_call(Server.conditions.all_walks()).body.size < 1_000_000
    expect anonymous().post_call(Server.conditions.walk(trail.walk)).body.size < 1_000_000
  })
}

type Filling = nothing | trouble | trouble_notes | gone | eased | withdrawals

test "whatever fills them, an account's reports stop at 100 or about a megabyte in a day" {
  set_time_limit(120s)
  play(() => {
    (trail, ann, bo) = (lay_trail(), joined("ann"), joined("bo"))
    filling = Filling.all[each(0..Filling.all.size)]
    sections: List<Walked> = match filling {
      :nothing | :withdrawals => [clean(trail.ford)]
      :trouble => all_trouble(trail, "")
      :trouble_notes => all_trouble(trail, longest_note())
      :gone => {
        trees = List.filled_by(100, _ => trail.save([met(trail.ford, trail.tree)]))
        gone = trees.map(report_id => SightingId { report_id, kind_id: trail.tree })
        [Walked { section_id: trail.ford, gone }]
      }
      :eased => {
        blocked = stopped_by(trail.ford, trail.tree)
        trees = List.filled_by(100, _ => trail.save([blocked]))
        [got_past(trail.ford, trail.tree, trees)]
      }
    }

    var accepted = 0
    for _ in 0..101 {
      id = trail.save(sections, note: longest_note(), by: ann) catch _ { break }
      accepted += 1
      if filling is :withdrawals { ann.send(Server.reports.withdraw(id)) }
    }

    reporting = report_on(trail.walk, sections, note: longest_note())
    expect 0 < accepted <= 100
    expect accepted * ann.new_call(reporting).body.size <= 1_000_000
    expect bo.send(reporting) succeeds
  })
}

test "only one of three gets the last place, and the day runs from the saving, through a restart" {
  set_time_limit(120s)
  play(() => {
    (trail, ann) = (lay_trail(), joined("ann"))
    forms = List.filled_by(103, _ => report_on(trail.walk, [clean(trail.ford)], ago: 100h))
    for form in forms[..99] { _ = ann.send(form) }
    expect ann.send(forms[0]) fails e and e.code == already_saved  // This takes no place.
    statuses = tasks.map_index(3, i => ann.post_call(forms[99 + i]).status())
    expect statuses.sorted() == [200, 400, 400]
    expect ann.send(forms[0]) fails e and e.code == already_saved

    kill()
    start([])
    move_clock(24h - 1m)
    expect ann.send(forms[102]) fails e and e.message.ends_with("Send this tomorrow.")
    move_clock(2m)
    expect ann.send(forms[102]) succeeds
  })
}

test "a steward can report 30 long walks after a storm, with two notes on every section" {
  set_time_limit(120s)
  play(() => {
    trail = lay_trail()
    note = Note.of("A big beech is down. ".repeat(5)) else panic("that's short")
    sections = List.filled_by(12, _ => {
      trail.mud_and_tree(add_section(trail.steward, trail.walk, "Stretch", 1.0), note)
    })

    for _ in 0..30 {
      expect trail.steward.send(report_on(trail.walk, sections)) succeeds
    }
  })
}

test "a report's length counts each of its lines and notes" {
  finding = Finding {
    section_id: "ford",
    met: [Trouble { kind_id: "mud", note: "Deep", fades_at: none }],
    gone: [SightingId { report_id: "1", kind_id: "tree" }],
  }

  report = Report {
    author_id: "ann",
    walk_id: "loop",
    walked_at: Moment.epoch(),
    findings: [finding],
    note: "Windy",
  }

  expect length(report) == 159
}
