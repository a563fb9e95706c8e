// All the trouble that stands, in one table. Filtered to what won't fade, it's a work party's list.
import fields
import extra/data_table { DataTable }
import widgets/relative_time { RelativeTime }
import ../../share/trouble { Symbol }
import ../../src/conditions { WalkStatus }
import ./layout { Layout }
import ./summary
import ./symbols { SymbolIcon }

// `walk_id` and `number` say where the section is in the first walk that has it.
data Spot {
  id: Text,
  kind: Text,
  symbol: Symbol,
  section: Text,
  walks: Text,
  walk_id: Text,
  number: Int,
  seen_at: Moment,
  fades_at: Moment?,
  lifetime: Text,
  blocking: Text,
}

Spot is fields.Fields

view TroubleScreen() at "/trouble" in Layout {
  live walks = await Server.conditions.all_walks()
  live columns = [
    data_table.column("kind", "Trouble", filter: true),
    data_table.column("section", "Section", cell_class: "wrap"),
    data_table.column("walks", "Walks", cell_class: "wrap"),
    data_table.column("seen_at", "Last seen"),
    data_table.column("lifetime", "Lifetime", filter: true),
    data_table.column("blocking", "Blocking", filter: true),
  ]
  live table = data_table.table(spots(@walks), spot => spot.id, @columns, default_sort: "-seen_at")

  <title>"Trouble"</title>
  <header>
    <hgroup>
      <h1>"Trouble on the trails"</h1>
      <p>
        "Everything that stands right now. What doesn't fade is waiting for someone to deal with it."
      </p>
    </hgroup>
  </header>
  <DataTable table={@table} label="Standing trouble" empty="No trouble is known of right now.">
    view cell(spot, field) {
      match field {
        "kind" => <span class="with-icon"><SymbolIcon symbol={spot.symbol}/>{spot.kind}</span>
        "section" => <a href="/walks/{spot.walk_id}#section-{spot.number}">{spot.section}</a>
        "seen_at" => <RelativeTime at={spot.seen_at} is_past={true}/>
        "lifetime" if spot.fades_at is some(at) => <span>"Fades " <RelativeTime at={at}/></span>
        else => "{@table.cell_text(spot, field)}"
      }
    }
  </DataTable>
}

// Trouble on a section that several walks share is listed once.
fn spots(walks: [WalkStatus]) -> List<Spot> {
  var found = Map<Text, Spot>()
  for walk in walks {
    for index, section in walk.sections {
      for standing in summary.trouble(section) {
        id = "{section.id} {standing.kind_id}"
        if edit found.get(id) is some(listed) {
          listed.walks += ", {walk.name}"
        } else {
          found[id] = Spot(id, walk, index, standing)
        }
      }
    }
  }

  found.values()
}

fn Spot.new(id: Str, walk: WalkStatus, index: Int, standing: conditions.Standing) -> Spot {
  Spot {
    id,
    kind: standing.name,
    symbol: standing.symbol,
    section: walk.sections[index].name,
    walks: walk.name,
    walk_id: walk.id,
    number: index + 1,
    seen_at: standing.seen_at,
    fades_at: standing.fading?.at,
    lifetime: if standing.fading is none { "Stays until reported gone" } else { "Fades by itself" },
    blocking: if summary.blocks(standing) { "Blocks the way" } else { "Not known to block" },
  }
}
