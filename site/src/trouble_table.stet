// The Trouble table, with its search, filters and orders.
import fields
import extra/data_table
import widgets/relative_time { RelativeTime }
import ./spots { Spot }
import ./summary
import ./symbols { SymbolIcon }
import ./tick_off { TickOffButton, ticking_off }

// `listed` is by id.
pub view TroubleTable(listed: Map<Text, Spot>, is_signed_in: Bool, ticking: ticking_off) {
  live columns = all_columns(is_signed_in)
  live choices = data_table.column_choices()
  live table = data_table.table(
    listed.map((_, spot) => Row(spot)),
    row => row.id,
    @columns + [lifetime_filter()],
    default_sort: "-seen_at",
    choices: @choices,
  )

  <div class="table-layout">
    <Toolbar table={@table} columns={@columns} choices={@choices}/>
    <data_table.Table
      table={@table}
      label="Standing trouble"
      empty="No trouble is known of right now."
    >
      view cell(row, field) {
        spot = listed.get(row.id) else return
        match field {
          "kind" => <span class="with-icon">
            <SymbolIcon symbol={spot.trouble.symbol}/>{row.kind}
          </span>
          "section" => <a href="/walks/{spot.walk_id}#section-{spot.number}">{row.section}</a>
          "seen_at" => <RelativeTime at={row.seen_at} is_past={true}/>
          "lifetime_order" if spot.trouble.fading is some(fading) => <span>
            "Fades " <RelativeTime at={fading.at}/>
          </span>
          "lifetime_order" => "{row.lifetime_choice}"
          "actions" => <TickOffButton ticking={ticking} spot={spot}/>
          else => "{@table.cell_text(row, field)}"
        }
      }
    </data_table.Table>
    <data_table.Footer table={@table}/>
  </div>
}

fn all_columns(is_signed_in: Bool) -> List<data_table.Column> {
  var shown: List<data_table.Column> = [
    searched_column("kind", "Trouble"),
    data_table.column("section", "Section", cell_class: "wrap", searchable: false),
    data_table.column("walks", "Walks", cell_class: "wrap", searchable: false),
    data_table.column("seen_at", "Last seen", searchable: false),
    data_table.column("lifetime_order", "Lifetime", searchable: false),
    data_table.column("blocking", "Blocking", filter: true, searchable: false),
  ]
  if is_signed_in {
    shown.push(data_table.actions_column("Tick off", width: 110))
  }

  shown
}

// ## Working around data_table

// data_table only searches, sorts and filters by a record's fields, so this has one for each job.
// It doesn't hold its Spot, since data_table would go through all of that for every row.
data Row {
  id: Text,
  kind: Text,
  section: Text,
  walks: Text,
  names: Text,  // all that the search reads, with only spaces between them
  seen_at: Moment,
  lifetime_order: Moment,
  lifetime_choice: Text,
  blocking: Text,
}

Row is fields.Fields

// A blank sorts last both ways, so trouble that never fades is given this time instead.
const end_of_time = Moment.epoch() + 24h * 365 * 8_000

fn Row.new(spot: Spot) -> Row {
  trouble = spot.trouble
  fades_at = trouble.fading?.at
  Row {
    id: spot.id,
    kind: trouble.name,
    section: spot.section,
    walks: spot.walks.join(", "),
    names: "{trouble.name} {spot.section} {spot.walks.join(" ")}",
    seen_at: trouble.seen_at,
    lifetime_order: fades_at else end_of_time,
    lifetime_choice: if fades_at is none { "Stays until reported gone" } else { "Fades by itself" },
    blocking: if summary.blocks(trouble) { "Blocks the way" } else { "Not known to block" },
  }
}

// The search skips a column that's hidden, and would match the commas in Walks. So the first
// column, which can't be hidden, is the only one that's searched, and `also_shows` adds the names.
fn searched_column(field: Str, label: Str) -> data_table.Column {
  data_table.column(field, label, filter: true, also_shows: ["names"])
}

// A column is sorted and filtered by the same field, so Lifetime's filter has a hidden one.
fn lifetime_filter() -> data_table.Column {
  data_table.column(
    "lifetime_choice",
    "Lifetime",
    sortable: false,
    filter: true,
    hidden: true,
    searchable: false,
  )
}

// data_table's Toolbar can't label its search box. This copies it, so it relies on that package's
// class names and on its search box's id.
view Toolbar(
  table: data_table.table<Row>,
  columns: [data_table.Column],
  choices: data_table.column_choices,
) {
  // The Columns button would offer `lifetime_filter` as a second Lifetime. So it's given an empty
  // table that lacks that column, and shares its `choices` with the real one.
  live chooser = data_table.table(List<Row>(), row => row.id, columns, choices: choices)

  fn reset() {
    table.show(table.shown_query.unfiltered())
    Window.focus("table-search-{table.id}")
  }

  <div class="table-toolbar">
    <data_table.Search table={table} label="Search trouble, section or walk"/>
    for field in ["kind", "lifetime_choice", "blocking"] {
      <data_table.Filter table={table} field={field}/>
    }
    if table.shown_query.is_filtered() {
      <button class="table-quiet-button" on.click={reset()}>"Reset"</button>
    }
    <div class="table-toolbar-end"><data_table.ColumnChooser table={@chooser}/></div>
  </div>
}
