import test_tabs { BrowserTab, css, open_tab, wait }
import time
import server/scenarios
import ./account { joined }
import ./kinds { KindDetails }
import ./main { play }
import ./planning
import ./scenery {
  add_section, add_walk, got_past, lay_trail, met, noted, report_on, rows, stopped_by,
}
import ./state { GotPast }

with scenarios, test_tabs

test "standing trouble is listed once, newest first, and faded trouble isn't" {
  play(() => {
    (trail, ann, tab) = (lay_trail(), joined("ann"), open_tab("/trouble"))
    expect tab.is_visible("No trouble is known of right now.")

    trail.steward.send(Server.planning.reuse_section(add_walk(trail.steward, "Spur"), trail.wood))
    trail.save([met(trail.ford, trail.mud), met(trail.wood, trail.tree)], ago: 100h, by: ann)
    trail.save([met(trail.ridge, trail.mud)], ago: 30h, by: ann)
    tab.reload()
    expect tab.texts(css("td")).chunks(6).map(row => row.join(" | ")) == [
      "Mud | Ridge | Loop | 1 day ago | Fades in 1 day | Not known to block",
      "Tree | Wood | Loop, Spur | 4 days ago | Stays until reported gone | Not known to block",
    ]
    tab.click("Wood")
    expect tab.address() == "/walks/{trail.walk}#section-2"
  })
}

test "the table can be filtered to the trouble that blocks" {
  play(() => {
    trail = lay_trail()
    trail.add_spur()
    trail.save(
      [stopped_by(trail.ford, trail.tree), got_past(trail.wood, trail.mud)],
      ago: 5h,
      by: joined("ann"),
    )
    tab = open_tab("/trouble")
    expect tab.count(css("tbody tr")) == 2
    tab.click("Filter by Blocking")
    tab.click("Blocks the way")
    expect tab.texts(css("td")).join(" | ")
      == "Tree | Ford | Loop, Spur | 5 hours ago | Stays until reported gone | Blocks the way"
  })
}

test "the Trouble filter counts each kind, and narrows with the Blocking filter until Reset" {
  play(() => {
    trail = lay_trail()
    trail.save([met(trail.ford, trail.tree)], ago: 5h)
    trail.save([stopped_by(trail.wood, trail.tree)], ago: 9h)
    trail.save([stopped_by(trail.ridge, trail.mud)], ago: 30h)
    tab = open_tab("/trouble")
    tab.click("Filter by Trouble")
    expect tab.texts(css("label:has(input[type=checkbox])")) == ["Mud 1", "Tree 2"]
    tab.click(css("label", showing: "Tree"))
    tab.press("escape")
    expect rows(tab) == ["Ford", "Wood"]

    for target in ["Filter by Blocking", css("label", showing: "Blocks the way")] {
      tab.click(target)
    }

    tab.press("escape")
    expect rows(tab) == ["Wood"]
    tab.click("Reset")
    expect rows(tab) == ["Ford", "Wood", "Ridge"]
  })
}

// ## Searching

const search_box = "input[type=search]"

fn search(tab: BrowserTab, typed: Str) -> List<Text> {
  tab.type(css(search_box), typed)
  wait(1s)
  rows(tab).sorted()
}

test "the search finds a stage by its name, and not by a time or a lifetime" {
  set_time_limit(120s)
  play(() => {
    trail = lay_trail()
    (coast, ids) = trail.add_coast_path(8)
    stages = List.filled_by(8, i => "Stage {i + 1}")
    trees = ids.map(id => met(id, trail.tree))
    _ = trail.steward.send(report_on(coast, trees, ago: 3h))
    trail.save([met(trail.ford, trail.mud)], ago: 30h)
    tab = open_tab("/trouble")
    for typed in ["Stage 7", "7 STAGE"] { expect search(tab, typed) == ["Stage 7"] }
    expect search(tab, "Stage 3") == ["Stage 3"]
    expect search(tab, "coast tree") == stages and search(tab, "mud loop") == ["Ford"]
    for typed in ["itself", "hours", "2027"] { expect search(tab, typed).is_empty() }

    says = "Search trouble, section or walk"
    expect tab.name_of(css(search_box)) == says
    expect tab.attribute(css(search_box), "placeholder") == says
  })
}

// Any other text that's searched has some character that one of these rows' names doesn't.
test "a row is listed just when each typed word is part of one of its names" {
  set_time_limit(120s)
  play(() => {
    trail = lay_trail()
    trail.add_spur()
    trail.save([
      stopped_by(trail.ford, trail.mud),
      met(trail.ridge, trail.tree),
      met(trail.wood, trail.mud),
    ])
    names: List<(Text, List<Text>)> = [
      ("Ford", ["mud", "ford", "loop", "spur"]),
      ("Ridge", ["tree", "ridge", "loop"]),
      ("Wood", ["mud", "wood", "loop"]),
    ]

    tab = open_tab("/trouble")
    var searches = List.filled_by(94, i => "{Char(u8(i + 33))}")  // from ! to ~
    for word in tab.texts(css("td")).join(" ").words() { searches.push(word) }
    for one in names[0].1 {
      for other in ["ford", "spur", "ridge"] {
        searches.extend(["{one}{other}", " {one.upper_ascii()}  {other[1..]} "])
      }
    }

    for typed in Set.of(searches) {
      words = typed.lower_ascii().words().map(word => Text(word))
      wanted = names.filter(row => words.all(word => row.1.any(name => name.contains(word))))
      expect (typed, search(tab, typed)) == (typed, wanted.map(row => row.0))
    }
  })
}

test "both searches ignore accents, and the table's finds a walk whose column is hidden" {
  play(() => {
    trail = lay_trail()
    trail.add_spur()
    steps = add_section(trail.steward, trail.walk, "Café Steps", 0.2)
    trail.save([met(trail.ford, trail.tree), met(steps, trail.mud)])
    tab = open_tab("/trouble")
    expect search(tab, "cafe") == ["Café Steps"]
    for target in ["Columns", css("label", text: "Walks")] { tab.click(target) }
    tab.press("escape")
    expect not tab.texts(css("th")).has("Walks") and search(tab, "spur") == ["Ford"]

    tab.visit("/")
    tab.type("Search", "cafe")
    expect tab.texts(css("h2")) == ["Loop"]
  })
}

test "Reset clears the search and the filters, and goes back to the search box" {
  play(() => {
    trail = lay_trail()
    trail.save([met(trail.ford, trail.mud), met(trail.wood, trail.tree)])
    tab = open_tab("/trouble")
    expect not tab.is_visible("Reset") and search(tab, "ford") == ["Ford"]
    for target in ["Filter by Lifetime", "Stays until reported gone"] { tab.click(target) }
    tab.press("escape")
    expect rows(tab).is_empty() and tab.is_visible("Try other words, or fewer filters.")
    tab.click("Reset")
    expect rows(tab) == ["Ford", "Wood"] and not tab.is_visible("Reset")
    expect tab.is_focused(css(search_box)) and tab.value(css(search_box)).is_empty()
  })
}

// ## Sorting

fn press_heading(tab: BrowserTab, heading: Str) { tab.click(css("th button", text: heading)) }

// The trouble and the section in each row.
fn troubles(tab: BrowserTab) -> List<Text> {
  tab.texts(css("td:nth-child(-n+2)")).chunks(2).map(cells => cells.join(" on "))
}

test "Lifetime sorts by what fades soonest, then in reverse, and its filter keeps the order" {
  play(() => {
    trail = lay_trail()
    for (section, age) in [(copy trail.ford, 2h), (copy trail.wood, 60h), (copy trail.ridge, 30h)] {
      trail.save([met(section, trail.mud)], ago: age)
    }

    trail.save([met(trail.ford, trail.tree)], ago: 40h)
    muds: List<Text> = ["Mud on Wood", "Mud on Ridge", "Mud on Ford"]
    tab = open_tab("/trouble")
    press_heading(tab, "Lifetime")
    expect troubles(tab) == muds + ["Tree on Ford"]
    press_heading(tab, "Lifetime")
    expect troubles(tab) == (muds + ["Tree on Ford"]).reversed()

    tab.click("Filter by Lifetime")
    expect tab.texts(css("label:has(input[type=checkbox])"))
      == ["Fades by itself 3", "Stays until reported gone 1"]
    tab.click("Fades by itself")
    tab.press("escape")
    expect troubles(tab) == muds.reversed()
  })
}

test "Lifetime is offered once among the columns, and once among a phone's orders" {
  set_time_limit(120s)
  play(() => {
    trail = lay_trail()
    for (section, age) in [(copy trail.ford, 2h), (copy trail.wood, 60h)] {
      trail.save([met(section, trail.mud)], ago: age)
    }

    tab = open_tab("/trouble")
    tab.click("Columns")
    expect tab.texts(css("label:has(input[type=checkbox])"))
      == ["Section", "Walks", "Last seen", "Lifetime", "Blocking"]
    tab.click(css("label", text: "Lifetime"))
    expect tab.texts(css("th")) == ["Trouble", "Section", "Walks", "Last seen", "Blocking"]
    tab.click(css("label", text: "Lifetime"))
    tab.press("escape")

    tab.resize(360, 740)
    expect tab.count(css("option", showing: "Lifetime")) == 2  // one for each direction
    tab.type("Sort by", "Lifetime, ascending")
    expect rows(tab) == ["Wood", "Ford"]
  })
}

type HoursAgo = Int where 1 <= it <= 71
type Nuisance = mud | snow | tree
type Place = ford | wood | ridge

data Seen { kind: Nuisance, place: Place, hours_ago: HoursAgo, got_past: GotPast }

type FewSeen = List<Seen> where it.size <= 9

// What each of a column's cells shows. A time comes before words, since those may mean "never".
fn shown_in(tab: BrowserTab, column: Int) -> List<(Bool, Int, Text)> {
  texts = tab.texts(css("td:nth-child({column + 1})"))
  has_times = tab.count(css("td:nth-child({column + 1}) time")) > 0
  List.filled_by(texts.size, row => {
    cell = "tbody tr:nth-child({row + 1}) td:nth-child({column + 1})"
    if not has_times or tab.count(css("{cell} time")) == 0 { return (true, 0, copy texts[row]) }
    at = time.parse(tab.attribute(css("{cell} time"), "datetime") else "") else panic("it has one")
    (false, at.ms(), "")
  })
}

test "every heading sorts its column by what the cells show, both ways" (reported: FewSeen) {
  set_time_limit(120s)
  play(() => {
    trail = lay_trail()
    trail.add_spur()
    snow = trail.steward.send(Server.kinds.add(KindDetails {
      name: "Snow",
      symbol: :snow,
      lifetime: :days(365),
    }))

    trail.save([met(trail.wood, trail.tree), met(trail.ford, snow)])
    for seen in reported {
      section = [trail.ford, trail.wood, trail.ridge][Int(seen.place)]
      kind = [trail.mud, snow, trail.tree][Int(seen.kind)]
      found = noted(section, kind, "", seen.got_past)
      trail.save([found], ago: 1h * seen.hours_ago)
    }

    tab = open_tab("/trouble")
    for column, heading in tab.texts(css("th")) {
      for direction in ["ascending", "descending"] {
        press_heading(tab, heading)
        expect tab.attribute(css("th", text: heading), "aria-sort") == direction
        cells = shown_in(tab, column)
        expect (if direction == "ascending" { cells } else { cells.reversed() }) == cells.sorted()
      }
    }
  })
}
