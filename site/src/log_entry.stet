// One report, as the logbook and a walk's screen show it.
import icons { Icon }
import locale
import widgets/relative_time { RelativeTime }
import ../../src/logbook { Entry, Line }
import ./symbols { SymbolIcon }

pub view LogEntry(entry: Entry) {
  live quiet = entry.lines.filter(line => line.met.is_empty() and line.gone.is_empty())

  <article class="card stack entry">
    <p class="byline">
      <strong>{entry.author else "A hiker"}</strong>
      " walked "
      if entry.walk_name is some(name) {
        <a href="/walks/{entry.walk_id}">{name}</a>
      } else {
        "a former route"
      }
      " "
      <RelativeTime at={entry.walked_at} is_past={true} class="muted"/>
    </p>
    <ul>
      for line in entry.lines { <Events line={line}/> }
      if not @quiet.is_empty() {
        <li class="muted">
          <Icon name={icons.footprints}/>
          <span>"No trouble met on {locale.list(@quiet.map(line => line.section))}"</span>
        </li>
      }
    </ul>
    if not entry.note.is_blank() { <q>{entry.note}</q> }
  </article>
}

view Events(line: Line) {
  for trouble in line.met {
    <li class="met">
      <SymbolIcon symbol={trouble.symbol}/>
      <span>
        <strong>{trouble.name}</strong>
        " on {line.section} "
        if not trouble.note.is_blank() { <q class="muted">{trouble.note}</q> }
      </span>
    </li>
  }
  if not line.gone.is_empty() {
    <li class="gone">
      <Icon name={icons.check}/>
      <span><strong>"{locale.list(line.gone)} gone"</strong> " from {line.section}"</span>
    </li>
  }
}
