// All the trouble that stands, in one table. Filtered to what won't fade, it's a work party's list.
import fields
import page
import extra/data_table
import widgets/relative_time { RelativeTime }
import widgets/toasts
import ../../share/trouble { Symbol }
import ../../src/account
import ../../src/conditions { Stamp, TroubleToTickOff, WalkStatus }
import ../../src/state { FormId }
import ./layout { Layout }
import ./summary
import ./symbols { SymbolIcon }
import ./tick_off { Confirmation, TickOffDialog }

// `walk_id` and `number` say where the section is in the first walk that has it. `names` is all
// that the search reads: the trouble's, the section's and each walk's, with only spaces between
// them.
data Spot {
  id: Text,
  names: Text,
  kind: Text,
  kind_id: Text,
  symbol: Symbol,
  section: Text,
  section_id: Text,
  walks: Text,
  walk_id: Text,
  number: Int,
  seen_at: Moment,
  fades_at: Moment?,
  lasts_until: Moment,  // to sort by, since a blank `fades_at` would come last both ways
  lifetime: Text,
  blocking: Text,
  stamp: Stamp,
}

Spot is fields.Fields

const end_of_time = Moment.epoch() + 24h * 365 * 8_000

view TroubleScreen() at "/trouble" in Layout {
  live viewer = await Server.account.viewer()
  live walks = await Server.conditions.all_walks()
  live columns = all_columns(@viewer is not none)
  live choices = data_table.column_choices()
  live table = data_table.table(
    spots(@walks),
    spot => spot.id,
    @columns + [lifetime_filter()],
    default_sort: "-seen_at",
    choices: @choices,
  )

  // The Columns button lists this one's, so that it doesn't offer the filter as a second Lifetime.
  live chooser = data_table.table(List<Spot>(), spot => spot.id, @columns, choices: @choices)
  var asked: Confirmation? = none

  fn ask(spot: Spot) {
    began = Clock.now()  // The monotonic clock stops while a phone is asleep.
    found = await Server.conditions.to_tick_off(
      spot.section_id, spot.kind_id, spot.stamp,
    ) catch error {
      Server.refresh()
      fail error
    }

    pressed_at = tick_off.time_of_press(found.asked_at, Clock.now() - began, spot.seen_at)

    // A slow answer for another row mustn't replace the question that the hiker is reading.
    if @asked is none { @asked = spot.confirmation(page.uuid(), pressed_at, found) }
  }

  fn thank(saved: Confirmation) {
    @asked = none
    toasts.show("Thank you. Your report is saved.", kind: :success)
    if spots(@walks).any(it => it.section_id == saved.section_id and it.kind_id == saved.kind_id) {
      why =
        "{saved.kind} on {saved.section} stays listed, since its reports changed in the meantime."
      toasts.show(why, kind: :warning, duration: 20s)
    }
  }

  fn reset() {
    @table.show(@table.shown_query.unfiltered())
    Window.focus("table-search-{@table.id}")
  }

  <title>"Trouble"</title>
  <header>
    <hgroup>
      <h1>"Trouble on the trails"</h1>
      <p>
        "Everything that stands right now. What doesn't fade is waiting for someone to deal with it."
      </p>
    </hgroup>
  </header>
  <div class="table-layout">
    // This is laid out like data_table's Toolbar, whose search box can't be given a label.
    <div class="table-toolbar">
      <data_table.Search table={@table} label="Search trouble, section or walk"/>
      for field in ["kind", "lifetime", "blocking"] {
        <data_table.Filter table={@table} field={field}/>
      }
      if @table.shown_query.is_filtered() {
        <button class="table-quiet-button" on.click={reset()}>"Reset"</button>
      }
      <div class="table-toolbar-end"><data_table.ColumnChooser table={@chooser}/></div>
    </div>
    <data_table.Table
      table={@table}
      label="Standing trouble"
      empty="No trouble is known of right now."
    >
      view cell(spot, field) {
        match field {
          "kind" => <span class="with-icon"><SymbolIcon symbol={spot.symbol}/>{spot.kind}</span>
          "section" => <a href="/walks/{spot.walk_id}#section-{spot.number}">{spot.section}</a>
          "seen_at" => <RelativeTime at={spot.seen_at} is_past={true}/>
          "lasts_until" if spot.fades_at is some(at) => <span>
            "Fades " <RelativeTime at={at}/>
          </span>
          "lasts_until" => "{spot.lifetime}"
          "actions" => <button
            class="small tick-off"
            aria-label="It's gone: {spot.kind} at {spot.section}"
            on.click={await ask(spot)}
          >
            "It's gone"
          </button>
          else => "{@table.cell_text(spot, field)}"
        }
      }
    </data_table.Table>
    <data_table.Footer table={@table}/>
  </div>

  // This isn't in its row, which may go while it's open.
  if @asked is some(asked) {
    <TickOffDialog asked={asked} on.saved={thank(asked)} on.close={@asked = none}/>
  }
}

fn all_columns(is_signed_in: Bool) -> List<data_table.Column> {
  var shown: List<data_table.Column> = [
    data_table.column("kind", "Trouble", filter: true, also_shows: ["names"]),
    data_table.column("section", "Section", cell_class: "wrap", searchable: false),
    data_table.column("walks", "Walks", cell_class: "wrap", searchable: false),
    data_table.column("seen_at", "Last seen", searchable: false),
    data_table.column("lasts_until", "Lifetime", searchable: false),
    data_table.column("blocking", "Blocking", filter: true, searchable: false),
  ]
  if is_signed_in {
    shown.push(data_table.actions_column("Tick off", width: 110))
  }

  shown
}

// A column is sorted and filtered by the same field, so Lifetime's filter has a hidden one of its
// own.
fn lifetime_filter() -> data_table.Column {
  data_table.column(
    "lifetime",
    "Lifetime",
    sortable: false,
    filter: true,
    hidden: true,
    searchable: false,
  )
}

// Trouble on a section that several walks share is listed once.
fn spots(walks: [WalkStatus]) -> List<Spot> {
  var found = Map<Text, Spot>()
  for walk in walks {
    for index, section in walk.sections {
      for standing in summary.trouble(section) {
        id = "{section.id} {standing.kind_id}"
        if edit found.get(id) is some(listed) {
          listed.walks += ", {walk.name}"
          listed.names += " {walk.name}"
        } else {
          found[id] = Spot(id, walk, index, standing)
        }
      }
    }
  }

  found.values()
}

fn Spot.new(id: Str, walk: WalkStatus, index: Int, standing: conditions.Standing) -> Spot {
  Spot {
    id,
    names: "{standing.name} {walk.sections[index].name} {walk.name}",
    kind: standing.name,
    kind_id: standing.kind_id,
    symbol: standing.symbol,
    section: walk.sections[index].name,
    section_id: walk.sections[index].id,
    walks: walk.name,
    walk_id: walk.id,
    number: index + 1,
    seen_at: standing.seen_at,
    fades_at: standing.fading?.at,
    lasts_until: standing.fading?.at else end_of_time,
    lifetime: if standing.fading is none { "Stays until reported gone" } else { "Fades by itself" },
    blocking: if summary.blocks(standing) { "Blocks the way" } else { "Not known to block" },
    stamp: standing.stamp,
  }
}

fn Spot.confirmation(
  self,
  uuid: Text,
  pressed_at: Moment,
  found: TroubleToTickOff,
) -> Confirmation {
  Spot { walk_id, section_id, section, kind_id, kind, symbol, .. } = self
  form_id = FormId.of(uuid) else panic("a UUID fits")
  Confirmation {
    form_id,
    pressed_at,
    walk_id,
    section_id,
    section,
    kind_id,
    kind,
    symbol,
    sightings: found.sightings,
    blocks: found.blocks,
  }
}
