import calls { ExportCall }
import server/access_test { Customer }
import server/scenarios { anonymous }
import server/two_worlds
import ./account { joined, signed_in }
import ./main { play }
import ./people { invited }
import ./reports
import ./scenery { add_section, add_walk, clean, gone, lay_trail, met, report_on, ticking_off }
import ./kinds { KindDetails }
import ./logbook
import ./planning
import ./state { Name }

// This fails if a user can see or change what's another's, or use what's only for staff. It finds
// each export by itself. What the app is meant to share is listed here.
test "each route keeps users apart" with scenarios {
  set_time_limit(5m)
  access_test.run(play, set_up_users, [
    :shared("/_calls/account/join"),
    :shared("/_calls/reset/*"),
    :shared("/_calls/closures/of_walk"),
    :shared("/_calls/conditions/*"),
    :shared("/_calls/kinds/list"),
    :shared("/_calls/logbook/everyones"),
    :shared("/_calls/logbook/of_walk"),
    :shared("/_calls/reports/submit"),
    :shared_reply("/_calls/reports/check_unsaved"),  // Its reply is empty. See reports.tests.
  ])
}

// The test above lets a `:shared` route send anything. This one plays a scene twice, changing only
// a secret, and fails if any route then sends an outsider something different.
test "only stewards can tell what a hiker's email address is" with scenarios {
  set_time_limit(5m)
  two_worlds.run(play, worlds => {
    (admin, (bo, _)) = (signed_in("admin"), invited("bo"))
    _ = worlds.secretly_either(
      owner: admin,
      outsiders: [bo, anonymous()],
      () => admin.post_call(Server.people.invite("Ann", "ann@example.com", :hiker)),
      () => admin.post_call(Server.people.invite("Ann", "amy@example.com", :hiker)),
    )

    // two_worlds can't make up these calls by itself.
    for outsider in [bo, anonymous()] { _ = outsider.post_call(Server.kinds.add_usual()) }
    trail = lay_trail()
    trail.save([met(trail.wood, trail.tree)], by: admin)
    _ = bo.send(ticking_off(trail.walk, trail.wood, trail.tree))
  })
}

test "a visitor can't tell who wrote a report" with scenarios {
  set_time_limit(5m)
  two_worlds.run(play, worlds => {
    (trail, ann, (bo, _)) = (lay_trail(), joined("ann"), invited("bo"))
    reporting = report_on(trail.walk, [met(trail.ford, trail.tree)])
    _ = worlds.secretly_either(
      owner: trail.steward,
      outsiders: [anonymous()],
      () => ann.post_call(reporting),
      () => bo.post_call(reporting),
    )
  })
}

test "only its author and stewards can tell what a withdrawn report said" with scenarios {
  set_time_limit(5m)
  two_worlds.run(play, worlds => {
    (trail, ann, (bo, _)) = (lay_trail(), joined("ann"), invited("bo"))
    bos = trail.save([met(trail.wood, trail.tree)], ago: 9h, by: bo)
    one = report_on(
      trail.walk,
      [met(trail.ford, trail.tree), gone(trail.wood, trail.tree, bos), clean(trail.ridge)],
      ago: 1h,
      note: "The farmer is rude.",
    )
    other = report_on(
      trail.walk,
      [met(trail.ford, trail.tree), met(trail.wood, trail.mud)],
      ago: 5h,
      note: "The warden is lazy.",
    )

    _ = worlds.secretly_either(
      owner: ann,
      outsiders: [bo, anonymous()],
      () => trail.steward.post_call(Server.reports.withdraw(ann.send(one))),
      () => ann.post_call(Server.reports.withdraw(ann.send(other))),
    )

    // Bo has the report's id. He guesses at its trouble and its time by reporting things gone.
    id = ann.send(Server.logbook.mine(none)).entries[0].id
    for section_id in [trail.ford, trail.wood] {
      for kind_id in [trail.mud, trail.tree] {
        _ = bo.post_call(report_on(trail.walk, [gone(section_id, kind_id, id)], ago: 3h))
      }
    }

    // "It's gone" is sent notes, and one of the withdrawn reports had cleared this tree.
    _ = bo.send(ticking_off(trail.walk, trail.wood, trail.tree))

    // A retired kind is only refused where it doesn't stand, which could tell him too.
    trail.steward.send(Server.kinds.set_retired(trail.mud, true))
    _ = bo.post_call(report_on(trail.walk, [met(trail.wood, trail.mud)]))
  })
}

// List what a lower role may use after `except`, so that a route that's added later is refused too.
const only_for_admins = """
  /_calls/people/* except /_calls/people/list /_calls/people/invite /_calls/people/withdraw
  /_calls/people/set_disabled
  """

// This is called for each of two users, on one server. If the test can't make an export work, it
// prints a line to add here, and a release waits for that.
fn set_up_users(name: Str) -> Customer {
  (user, signed_out, admin) = (joined(name), joined("old-{name}"), signed_in("admin"))
  expect signed_out.post("/_calls/sign_out", "").status() == 204
  ((clerk, _), (leaver, leaver_id)) =
    (invited("clerk-{name}", :steward), invited("left-{name}", :steward))
  walk_id = add_walk(admin, "Loop")
  (ford, wood) =
    (add_section(admin, walk_id, "Ford", 1.0), add_section(admin, walk_id, "Wood", 1.0))
  admin.send(Server.planning.move_section(walk_id, wood, ford))
  _ = user.send(report_on(walk_id, [clean(ford)], note: name))

  kind_id = admin.send(Server.kinds.add(KindDetails {
    name: Name.of("Tree {walk_id}") else panic("an id is short"),
    symbol: :tree,
    lifetime: :until_cleared,
  }))

  _ = admin.send(report_on(walk_id, [met(wood, kind_id)]))
  _ = user.send(ticking_off(walk_id, wood, kind_id))

  Customer {
    people: [user],
    staff: [copy admin, copy clerk],  // They may see every user's data.
    staff_only: [
      "/_calls/people/*",
      "/_calls/planning/*",
      "/_calls/reports/author_of /_calls/reports/withdraw_all",
      "/_calls/kinds/* except /_calls/kinds/list",
      "/_calls/closures/* except /_calls/closures/of_walk",
    ],
    refused: [
      (signed_out, "/_calls/account/profile /_calls/conditions/to_report"),
      (signed_out, "/_calls/conditions/to_tick_off"),
      (clerk, only_for_admins),
    ],
    leavers: [(leaver, admin.new_call(Server.people.set_disabled(leaver_id, true)))],
  }
}
