// A well-walked valley, for scenes and screenshots that need realistic data.
import test_tabs { css }
import server/scenarios { TestClient }
import ./account { joined, signed_in }
import ./kinds
import ./main { play }
import ./planning { WalkDetails }
import ./reports { NewReport, Walked }
import ./scenery { add_section, add_walk, clean, closing, gone, met, new_form, noted, stopped_by }
import ./state { Note }

// Returns the id of its longest walk. Ines and Tom are its hikers.
pub fn busy_valley() -> Text {
  (steward, ines, tom) = (signed_in("admin"), joined("Ines"), joined("Tom"))
  steward.send(Server.kinds.add_usual())
  [mud, flood, ice, _, tree, ..] =
    steward.send(Server.kinds.list()).map(it => it.id) else panic("there are seven")

  about: Note = "A full day on the tops, up through the alders and down past the old slate quarry."
  ridge =
    steward.send(Server.planning.add_walk(WalkDetails { name: "Raven Ridge Horseshoe", about }))
  lane = add_section(steward, ridge, "Mill Lane", 1.2)
  wood = add_section(steward, ridge, "Alder Wood", 2.6)
  moss = add_section(steward, ridge, "Black Moss", 1.8)
  tops = add_section(steward, ridge, "Raven Ridge", 3.9)
  quarry = add_section(steward, ridge, "Quarry Steps and the Old Incline", 0.9)
  river = add_section(steward, ridge, "River Path", 2.4)
  falls = add_walk(steward, "Heron Falls")
  steward.send(Server.planning.reuse_section(falls, river))
  stones = add_section(steward, falls, "Stepping Stones", 0.4)
  gorge =
    add_section(steward, falls, "The Gorge, from Heron Bridge to the top of the Devil's Steps", 1.7)
  tarn = add_walk(steward, "Lily Tarn Stroll")
  steward.send(Server.planning.reuse_section(tarn, lane))
  shore = add_section(steward, tarn, "Tarn Shore", 1.9)

  first =
    report(tom, ridge, 230h, [met(tops, ice), met(quarry, tree)], "Glad of the spikes up top.")
  report(ines, falls, 130h, [clean(river), noted(stones, flood, "Stones under a foot of water.")])
  report(tom, ridge, 60h, [
    noted(wood, tree, "Big beech just past the gate. You can duck under it."),
    met(moss, mud),
  ])
  report(ines, tarn, 27h, [clean(lane), clean(shore)], "Fine with a pushchair.")
  report(ines, ridge, 3h, [clean(lane), noted(wood, mud, "Ankle deep by the stile."), clean(river)])
  report(tom, ridge, 1h, [gone(quarry, tree, first)], "Sawn up and stacked.")
  report(tom, ridge, 8h, [stopped_by(wood, tree)])
  _ = steward.send(closing(gorge))
  _ = steward.send(closing(moss, from: Clock.now() + 24h, until: Clock.now() + 72h))
  ridge
}

fn report(
  hiker: TestClient,
  walk_id: Str,
  ago: Duration,
  sections: List<Walked>,
  note: Note = "",
) -> ignorable Text {
  hiker.send(Server.reports.submit(NewReport {
    form_id: new_form(),
    walk_id,
    walked_at: Clock.now() - ago,
    sections,
    note,
  }))
}

test "no screen is wider than a phone" with scenarios, test_tabs {
  set_time_limit(120s)
  play(() => {
    walk = busy_valley()
    tab = signed_in("admin").open_tab("/")
    tab.resize(360, 740)
    addresses: List<Text> = [
      "/",
      "/trouble",
      "/logbook",
      "/guide",
      "/people",
      "/walks/{walk}",
      "/walks/{walk}/edit",
      "/walks/{walk}/report",
    ]
    for address in addresses {
      tab.visit(address)
      expect not tab.overflows_horizontally(css("main"))
    }

    for target in ["I walked them all", "Still there: Fallen tree at Alder Wood"] {
      tab.click(target)
    }

    expect not tab.overflows_horizontally(css("main"))
  })
}
