// What the confirmation of "It's gone" shows.
import test_tabs { BrowserTab, css, wait }
import server/scenarios { TestClient }
import ./account { joined }
import ./conditions
import ./histories { History }
import ./kinds { KindDetails }
import ./main { play }
import ./reports
import ./scenery { Trail, add_section, gone, got_past, lay_trail, met, noted, rows, strip }
import ./state { GotPast, Name, Note }
import ./tick_off { confirm, fall_behind, fords_tree }

with scenarios, test_tabs

const woods_tree = "It's gone: Tree at Wood"
const birch = "Small birch by the gate"
const oak = "Huge oak at the far end"

fn with_birch_and_oak(ann: TestClient) -> Trail {
  trail = lay_trail()
  trail.save([noted(trail.wood, trail.tree, birch)], ago: 9h, by: ann)
  trail.save([noted(trail.wood, trail.tree, oak, :no)], ago: 5h, by: joined("cy"))
  mistake = trail.save([noted(trail.wood, trail.tree, "Wrong path")], ago: 1h, by: ann)
  ann.send(Server.reports.withdraw(mistake))
  trail
}

// All that the confirmation says between its heading and its small print.
fn shown(tab: BrowserTab) -> List<Text> {
  lines = tab.texts(css("dialog p, dialog q"))
  lines[..lines.size - 1]
}

const birch_and_oak: List<Text> = [
  "Tree seen 2 times, last 5 hours ago",
  oak,
  birch,
  "Tree blocks the way",
  "Both sightings will be reported gone.",
]

test "on a phone, the confirmation tells of both trees, and canceling leaves them" {
  set_time_limit(120s)
  play(() => {
    trail = with_birch_and_oak(joined("ann"))
    tab = joined("bo").open_tab("/trouble")
    tab.resize(360, 740)
    tab.click(woods_tree)
    expect shown(tab) == birch_and_oak and not tab.overflows_horizontally(css("dialog"))
    tab.click("Cancel")
    expect strip(trail.walk)[1] == "blocking Tree"
  })
}

test "the longest names and notes fit a phone, and the confirmation opens at its heading" {
  set_time_limit(120s)
  play(() => {
    trail = lay_trail()
    name = Name.of("W".repeat(60)) else panic("that's the limit")
    section = add_section(trail.steward, trail.walk, name, 1.0)
    kind = trail.steward.send(Server.kinds.add(KindDetails {
      name,
      symbol: :tree,
      lifetime: :until_cleared,
    }))

    note = Note.of("W".repeat(500)) else panic("that's the limit")
    for _ in 0..5 { trail.save([noted(section, kind, note, :no)]) }

    tab = joined("bo").open_tab("/trouble")
    tab.resize(360, 740)
    tab.click(css("td button"))
    wait(1s)
    for part in ["dialog", "dialog .trouble"] { expect not tab.overflows_horizontally(css(part)) }
    (box, heading) = (tab.bounding_box(css("dialog")), tab.bounding_box(css("dialog h2")))
    expect 0.0 <= box.y <= heading.y and box.y + box.height <= 740.0
    for target in ["Earlier notes", confirm] { tab.click(target) }
    expect rows(tab).is_empty()
  })
}

test "an open confirmation neither shows nor clears a tree that's reported meanwhile" {
  play(() => {
    ann = joined("ann")
    trail = with_birch_and_oak(ann)
    tab = joined("bo").open_tab("/trouble")
    tab.click(woods_tree)
    trail.save([noted(trail.wood, trail.tree, "Ash by the stile")], by: ann)
    wait(5s)
    expect shown(tab) == birch_and_oak
    for target in [confirm, "Wood"] { tab.click(target) }
    expect strip(trail.walk)[1] == "Tree" and tab.texts(css(".route q")) == ["Ash by the stile"]
  })
}

test "a confirmation doesn't show a tree that the table hadn't heard of, or say that it blocks" {
  play(() => {
    trail = lay_trail()
    trail.save([noted(trail.wood, trail.tree, birch)], ago: 9h)
    tab = joined("bo").open_tab("/trouble")
    fall_behind(tab, trail)
    trail.save([noted(trail.wood, trail.tree, oak, :no)], ago: 5h)
    tab.click(woods_tree)
    expect shown(tab) == ["Tree seen 9 hours ago", birch, "Not known to block"]
    wait(10s)
    tab.click(confirm)
    expect strip(trail.walk)[1] == "blocking Tree"
  })
}

type HoursAgo = Int where 2 <= it <= 23
type Fate = stands | eased | cleared | withdrawn

// One report on Ford. `is_late` says that it's only saved once the confirmation is open.
data Seen { is_tree: Bool, hours_ago: HoursAgo, got_past: GotPast, fate: Fate, is_late: Bool }

type FewSeen = List<Seen> where it.size <= 12

fn save_seen(trail: Trail, number: Int, seen: Seen) {
  kind = if seen.is_tree { trail.tree } else { trail.mud }
  note = Note.of("Note {number}") else panic("that's short")
  ago = 1h * seen.hours_ago
  id = trail.save([noted(trail.ford, kind, note, seen.got_past)], ago: ago)
  match seen.fate {
    :stands => {}
    :eased => trail.save([got_past(trail.ford, kind, [id])], ago: ago)
    :cleared => trail.save([gone(trail.ford, kind, id)])
    :withdrawn => trail.steward.send(Server.reports.withdraw(id))
  }
}

fn history_of_ford(trail: Trail) -> History {
  copy trail.steward.send(Server.conditions.to_report(trail.walk)).histories[trail.ford]
}

test "a confirmation shows just what it removes, whatever has been reported" (reported: FewSeen) {
  set_time_limit(120s)
  play(() => {
    trail = lay_trail()
    trail.save([met(trail.ford, trail.tree)], ago: 12h)
    for number, seen in reported {
      if not seen.is_late { save_seen(trail, number, seen) }
    }

    tab = joined("bo").open_tab("/trouble")
    tab.click(fords_tree)
    for number, seen in reported {
      if seen.is_late { save_seen(trail, number, seen) }
    }

    wait(5s)
    if tab.is_visible("Earlier notes") { tab.click("Earlier notes") }
    (said, before) = (shown(tab), history_of_ford(trail))
    tab.click(confirm)

    after = history_of_ford(trail)
    removed = before.standing.filter(it => not after.standing.has(it))
    last_seen = "{(Clock.now() - removed[0].seen_at) / 1h} hours ago"
    (how_often, all_go): (Text, List<Text>) = match removed.size {
      1 => ("seen", [])
      2 => ("seen 2 times, last", ["Both sightings will be reported gone."])
      else =>
        ("seen {removed.size} times, last", ["All {removed.size} sightings will be reported gone."])
    }

    var expected: List<Text> = ["Tree {how_often} {last_seen}"]
    expected.extend(removed.map(it => it.note).filter(note => not note.is_empty()))
    blocked = removed.any(it => before.blocking.has(it.id))
    expected.push(if blocked { "Tree blocks the way" } else { "Not known to block" })
    expect said == expected + all_go
  })
}
