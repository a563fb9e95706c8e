// The kinds of trouble, and how long each lasts. Stewards keep the list here too.
import icons { Icon }
import extra/data_table
import ../../src/account
import ../../src/kinds { ListedKind }
import ./kind_dialog { EditKindDialog, NewKindDialog }
import ./layout { Layout }
import ./symbols { SymbolIcon }

view GuideScreen() at "/guide" in Layout {
  live viewer = await Server.account.viewer()
  live listed = await Server.kinds.list()
  live is_steward = @viewer?.is_steward else false
  var is_adding = false

  <title>"Guide"</title>
  <h1>"Guide"</h1>
  <section>
    <header>
      <h2>"Kinds of trouble"</h2>
      if @is_steward {
        if @listed.is_empty() {
          <button on.click={await Server.kinds.add_usual()}>"Start with the usual kinds"</button>
        }
        <button class="primary" on.click={@is_adding = true}>
          <Icon name={icons.plus}/>"Add a kind"
        </button>
      }
    </header>
    <KindsTable listed={@listed} is_steward={@is_steward}/>
  </section>
  if @is_adding { <NewKindDialog on.close={@is_adding = false}/> }
}

view KindsTable(listed: List<ListedKind>, is_steward: Bool) {
  live table = data_table.table(listed, kind => kind.id, columns(is_steward), is_paged: false)
  var edited_id: Text? = none

  <data_table.Table
    table={@table}
    label="Kinds of trouble"
    empty="No kinds have been listed yet."
    style.max-height="80vh"
  >
    view cell(kind, field) {
      match field {
        "details.name" => <span class="with-icon">
          <SymbolIcon symbol={kind.details.symbol}/>
          "{kind.details.name} "
          if kind.is_retired { <span class="badge">"Retired"</span> }
        </span>
        "lifetime" => "{kind.details.lifetime.in_words()}"
        else => <KindButtons kind={kind} on.open={@edited_id = kind.id}/>
      }
    }
  </data_table.Table>
  if listed.first_where(kind => kind.id == @edited_id) is some(kind) {
    <EditKindDialog kind={kind} on.close={@edited_id = none}/>
  }
}

fn columns(is_steward: Bool) -> List<data_table.Column> {
  var shown: List<data_table.Column> = [
    data_table.column("details.name", "Kind"),
    data_table.column("lifetime", "Lifetime", has_data: false),
  ]
  if is_steward { shown.push(data_table.actions_column("Changes", width: 170)) }
  shown
}

view KindButtons(kind: ListedKind, on.open) {
  live verb = if kind.is_retired { "Restore" } else { "Retire" }

  <button class="ghost small" aria-label="Edit {kind.details.name}" on.click={on.open()}>
    "Edit"
  </button>
  <button
    class="ghost small"
    aria-label="{@verb} {kind.details.name}"
    on.click={await Server.kinds.set_retired(kind.id, not kind.is_retired)}
  >
    {@verb}
  </button>
}
