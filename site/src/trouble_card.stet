// One kind of trouble on one section: when it was seen, how long it has left, and what people said.
import icons { Icon }
import widgets/relative_time { RelativeTime }
import ../../share/trouble { Symbol }
import ../../src/evidence { Sighting }
import ../../src/standings { Fading, Standing }
import ./ago { Ago }
import ./summary
import ./symbols { SymbolIcon }

// `sightings` has at least one, and the newest comes first.
pub view TroubleCard(name: Str, symbol: Symbol, sightings: [Sighting], children: view()) {
  <div class="trouble">
    <SymbolIcon symbol={symbol}/>
    <div class="stack">
      <p>
        <strong>"{name} "</strong>
        <span class="muted">
          if sightings.size == 1 { "seen " } else { "seen {sightings.size} times, last " }
          <Ago at={sightings[0].seen_at}/>
        </span>
      </p>
      <Notes sightings={sightings}/>
      children()
    </div>
  </div>
}

view Notes(sightings: [Sighting]) {
  live notes = sightings.map(sighting => sighting.note).filter(note => not note.is_blank())
  live in_view = min(3, @notes.size)

  for i, note in @notes[..@in_view] key i { <q>{note}</q> }
  if @notes.size > @in_view {
    <details>
      <summary>"Earlier notes"</summary>
      for i, note in @notes[@in_view..] key i { <q>{note}</q> }
    </details>
  }
}

pub view Outlook(standing: Standing) {
  if summary.blocks(standing) { <BlocksTheWay name={standing.name}/> }
  <TimeLeft fading={standing.fading}/>
}

pub view BlocksTheWay(name: Str) {
  <p class="with-icon danger blocks"><Icon name={icons.octagon_x}/>"{name} blocks the way"</p>
}

view TimeLeft(fading: Fading?) {
  <p class="muted">
    if fading is some(end) {
      <span class="with-icon">
        <span class="gauge"><span style.width="{end.percent_left}%"></span></span>
        <span>"Fades " <RelativeTime at={end.at}/></span>
      </span>
    } else {
      "Stays until reported gone"
    }
  </p>
}
