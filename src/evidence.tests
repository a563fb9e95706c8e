import ./state { GotPast }

fn day(number: Int) -> Moment { Moment.epoch() + 24h * number }

fn sighting(kind_id: Str, seen: Int, lifetime: Int?) -> Sighting {
  Sighting {
    id: SightingId { report_id: "report of day {seen}", kind_id },
    seen_at: day(seen),
    fades_at: lifetime.map(days => day(seen + days)),
    note: "",
  }
}

fn mud(seen: Int) -> Sighting { sighting("mud", seen, 3) }
fn tree(seen: Int) -> Sighting { sighting("tree", seen, none) }

fn meeting(met: Sighting) -> Visit { Visit { walked_at: met.seen_at, met: [met], gone: [] } }

fn clean_walk(walked: Int, gone: List<Sighting> = []) -> Visit {
  Visit { walked_at: day(walked), met: [], gone: gone.map(it => it.id) }
}

test "a section that nobody has walked is unknown" {
  expect condition([], day(1)) == :unknown(none)
}

test "a clear section has the age of its latest walk, whichever was saved last" {
  expect condition([clean_walk(2), clean_walk(5), clean_walk(3)], day(900)) == :clear(day(5))
}

test "mud stands until the last instant of its lifetime, and leaves the section unknown" {
  visits = [clean_walk(0), meeting(mud(1))]
  expect condition(visits, day(4) - 1us) == :troubled([mud(1)], [])
  expect condition(visits, each(day(4), day(9_000))) == :unknown(mud(1))
}

test "only a walk that's made once the mud has faded turns its section clear" {
  expect condition([meeting(mud(1)), clean_walk(3)], day(9)) == :unknown(mud(1))
  expect condition([meeting(mud(1)), clean_walk(4)], day(9)) == :clear(day(4))
}

test "a fallen tree stays, however many people walk by, until one reports it gone" {
  expect condition([meeting(tree(1)), clean_walk(50)], day(9_000)) == :troubled([tree(1)], [])
  expect condition([meeting(tree(1)), clean_walk(2, [tree(1)])], day(2)) == :clear(day(2))
}

test "an all-clear leaves a sighting of the same kind that it doesn't name" {
  visits = [meeting(mud(1)), meeting(mud(2)), clean_walk(2, [mud(1)])]
  expect condition(visits, day(3)) == :troubled([mud(2)], [])
  expect condition(visits, day(5)) == :unknown(mud(2))
}

test "an unknown section names the trouble that faded last, and not one that was cleared" {
  snow = sighting("snow", 0, 7)
  visits = [meeting(snow), meeting(mud(1)), meeting(tree(2)), clean_walk(3, [tree(2)])]
  expect condition(visits, day(8)) == :unknown(snow)
}

test "a walk from before a tree fell doesn't count once the tree has gone" {
  found_mud_instead = Visit { walked_at: day(3), met: [mud(3)], gone: [tree(2).id] }
  expect condition([clean_walk(1), meeting(tree(2)), found_mud_instead], day(7)) == :unknown(mud(3))
}

type DayOnTheTrail =
  | nobody_walks
  | meets_mud(GotPast)
  | meets_tree(GotPast)
  | walks_by
  | gives_all_clear

// The model is a signboard at the section's start, which is brought up to date each day. A
// notice is written in red if there's no way past, until someone gets past that kind.
test "a condition agrees with a signboard, in whichever order the reports arrive" (
  days: List<DayOnTheTrail>,
) {
  var visits = List<Visit>(), on_board = List<Sighting>(), clear_since: Moment? = none
  var in_red = List<SightingId>()
  for today, event in days {
    on_board.retain(it => it.fades_at != day(today))
    match event {
      :nobody_walks => {}
      :meets_mud(got_past) | :meets_tree(got_past) => {
        seen = if event is :meets_mud(_) { mud(today) } else { tree(today) }
        met = Sighting { ..seen, was_impassable: got_past is :no }
        eased = in_red.filter(id => got_past is :yes and id.kind_id == met.id.kind_id)
        visits.push(Visit { ..meeting(met), eased })
        in_red.retain(id => not eased.has(id))
        if got_past is :no { in_red.push(met.id) }
        on_board.push(met)
        clear_since = none
      }
      :walks_by => {
        visits.push(clean_walk(today))
        if on_board.is_empty() { clear_since = day(today) }
      }
      :gives_all_clear => {
        visits.push(clean_walk(today, on_board))
        on_board.clear()
        clear_since = day(today)
      }
    }

    visits.reverse()
    match condition(visits, day(today)) {
      :troubled(standing, blocking) => {
        expect standing.sorted_by(it => it.seen_at) == on_board
        expect Set.of(blocking) == Set.of(on_board.map(it => it.id).filter(id => in_red.has(id)))
      }
      :clear(at) => expect on_board.is_empty() and clear_since == at
      :unknown(_) => expect on_board.is_empty() and clear_since is none
    }
  }
}
