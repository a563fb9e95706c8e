// A well-walked valley, for scenes and screenshots that need realistic data.
import test_tabs { css }
import server/scenarios { TestClient }
import ./account { joined, signed_in }
import ./kinds
import ./main { play }
import ./planning { WalkDetails }
import ./reports { Walked }
import ./scenery { add_section, add_walk, clean, closing, gone, met, noted, report_on, stopped_by }
import ./state { Note }

// Returns the id of its longest walk. Ines and Tom are its hikers.
pub fn busy_valley() -> Text {
  (steward, ines, tom) = (signed_in("admin"), joined("Ines"), joined("Tom"))
  steward.send(Server.kinds.add_usual())
  [mud, flood, ice, _, tree, ..] =
    steward.send(Server.kinds.list()).map(it => it.id) else panic("there are seven")

  about: Note = "A full day on the tops, up through the alders and down past the old slate quarry."
  ridge =
    steward.send(Server.planning.add_walk(WalkDetails { name: "Raven Ridge Horseshoe", about }))
  lane = add_section(steward, ridge, "Mill Lane", 1.2)
  wood = add_section(steward, ridge, "Alder Wood", 2.6)
  moss = add_section(steward, ridge, "Black Moss", 1.8)
  tops = add_section(steward, ridge, "Raven Ridge", 3.9)
  quarry = add_section(steward, ridge, "Quarry Steps and the Old Incline", 0.9)
  river = add_section(steward, ridge, "River Path", 2.4)
  falls = add_walk(steward, "Heron Falls")
  steward.send(Server.planning.reuse_section(falls, river))
  stones = add_section(steward, falls, "Stepping Stones", 0.4)
  gorge =
    add_section(steward, falls, "The Gorge, from Heron Bridge to the top of the Devil's Steps", 1.7)
  tarn = add_walk(steward, "Lily Tarn Stroll")
  steward.send(Server.planning.reuse_section(tarn, lane))
  shore = add_section(steward, tarn, "Tarn Shore", 1.9)

  wintry: List<Walked> = [met(tops, ice), met(quarry, tree)]
  first = tom.send(report_on(ridge, wintry, ago: 230h, note: "Glad of the spikes up top."))
  flooded = noted(stones, flood, "Stones under a foot of water.")
  _ = ines.send(report_on(falls, [clean(river), flooded], ago: 130h))
  beech = noted(wood, tree, "Big beech just past the gate. You can duck under it.")
  _ = tom.send(report_on(ridge, [beech, met(moss, mud)], ago: 60h))
  stroll: List<Walked> = [clean(lane), clean(shore)]
  _ = ines.send(report_on(tarn, stroll, ago: 27h, note: "Fine with a pushchair."))
  muddy = noted(wood, mud, "Ankle deep by the stile.")
  _ = ines.send(report_on(ridge, [clean(lane), muddy, clean(river)], ago: 3h))
  _ = tom.send(report_on(ridge, [gone(quarry, tree, first)], ago: 1h, note: "Sawn up and stacked."))
  _ = tom.send(report_on(ridge, [stopped_by(wood, tree)], ago: 8h))
  _ = steward.send(closing(gorge))
  _ = steward.send(closing(moss, from: Clock.now() + 24h, until: Clock.now() + 72h))
  ridge
}

test "no screen is wider than a phone" with scenarios, test_tabs {
  set_time_limit(120s)
  play(() => {
    walk = busy_valley()
    tab = signed_in("admin").open_tab("/")
    tab.resize(360, 740)
    addresses: List<Text> = [
      "/",
      "/trouble",
      "/logbook",
      "/guide",
      "/people",
      "/walks/{walk}",
      "/walks/{walk}/edit",
      "/walks/{walk}/report",
    ]
    for address in addresses {
      tab.visit(address)
      expect not tab.overflows_horizontally(css("main"))
    }

    for target in ["I walked them all", "Still there: Fallen tree at Alder Wood"] {
      tab.click(target)
    }

    expect not tab.overflows_horizontally(css("main"))
  })
}
