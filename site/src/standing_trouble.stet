// One kind of trouble on one section: when it was seen, how long it has left, and what people said.
import widgets/relative_time { RelativeTime }
import ../../src/conditions { Fading, Standing }
import ../../src/evidence { Sighting }
import ./symbols { SymbolIcon }

pub view StandingTrouble(standing: Standing, sightings: [Sighting], children: view()) {
  <div class="trouble">
    <SymbolIcon symbol={standing.symbol}/>
    <div class="stack">
      <p>
        <strong>"{standing.name} "</strong>
        <span class="muted">
          if sightings.size == 1 { "seen " } else { "seen {sightings.size} times, last " }
          <RelativeTime at={standing.seen_at} is_past={true}/>
        </span>
      </p>
      <Notes sightings={sightings}/>
      <p class="muted"><TimeLeft fading={standing.fading}/></p>
      children()
    </div>
  </div>
}

view Notes(sightings: [Sighting]) {
  live notes = sightings.map(sighting => sighting.note).filter(note => not note.is_blank())
  live in_view = min(3, @notes.size)

  for i, note in @notes[..@in_view] key i { <q>{note}</q> }
  if @notes.size > @in_view {
    <details>
      <summary>"Earlier notes"</summary>
      for i, note in @notes[@in_view..] key i { <q>{note}</q> }
    </details>
  }
}

view TimeLeft(fading: Fading?) {
  if fading is some(end) {
    <span class="with-icon">
      <span class="gauge"><span style.width="{end.percent_left}%"></span></span>
      <span>"Fades " <RelativeTime at={end.at}/></span>
    </span>
  } else {
    "Stays until reported gone"
  }
}
