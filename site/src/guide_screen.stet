// How to read a strip, and how long each kind of trouble lasts. Stewards keep that list here too.
import icons { Icon }
import extra/data_table
import ../../src/account
import ../../src/kinds { ListedKind }
import ./kind_dialog { EditKindDialog, NewKindDialog }
import ./layout { Layout }
import ./strip { Bar }
import ./symbols { SymbolIcon }

view GuideScreen() at "/guide" in Layout {
  live viewer = await Server.account.viewer()
  live listed = await Server.kinds.list()
  live is_steward = @viewer?.is_steward else false
  var is_adding = false

  <title>"Guide"</title>
  <header><h1>"How to read a strip"</h1></header>
  <Legend/>
  <section>
    <h2>"Ticking trouble off"</h2>
    <p class="muted">
      "Dealt with something? Once you've signed in, press “It's gone” on its row in "
      <a href="/trouble">"the Trouble table"</a>
      ". That counts as having walked the section at that moment and met nothing new, however late you confirm it, and leaves any other trouble there as it is. You can withdraw it in the logbook, like any other report."
    </p>
  </section>
  <section>
    <header>
      <h2>"Kinds of trouble"</h2>
      if @is_steward {
        if @listed.is_empty() {
          <button on.click={await Server.kinds.add_usual()}>"Start with the usual kinds"</button>
        }
        <button class="primary" on.click={@is_adding = true}>
          <Icon name={icons.plus}/>"Add a kind"
        </button>
      }
    </header>
    <KindsTable listed={@listed} is_steward={@is_steward}/>
  </section>
  if @is_adding { <NewKindDialog on.close={@is_adding = false}/> }
}

view Legend() {
  <div class="columns" style.--column-width="18rem">
    <div class="stack" style.--gap="0.35rem">
      <Bar verdict={:clear}/>
      <h3>"Clear"</h3>
      <p class="muted">
        "Someone walked it and found nothing wrong, after all its trouble and closures had ended. Look at the age underneath to see how long ago that was."
      </p>
    </div>
    <div class="stack" style.--gap="0.35rem">
      <Bar verdict={:troubled}><SymbolIcon symbol={:tree}/></Bar>
      <h3>"Troubled"</h3>
      <p class="muted">
        "Someone met trouble, and nobody has reported it gone. An all-clear only removes the trouble that its author was shown."
      </p>
    </div>
    <div class="stack" style.--gap="0.35rem">
      <Bar verdict={:troubled} strength={30}><SymbolIcon symbol={:mud}/></Bar>
      <h3>"Troubled, and fading"</h3>
      <p class="muted">
        "Trouble with a lifetime gets paler as that runs out. Its time starts afresh whenever someone finds it still there."
      </p>
    </div>
    <div class="stack" style.--gap="0.35rem">
      <Bar verdict={:unknown}/>
      <h3>"Unknown"</h3>
      <p class="muted">
        "Nobody has walked it, or nobody has checked since its trouble faded or it reopened. This is where your report helps most."
      </p>
    </div>
    <div class="stack" style.--gap="0.35rem">
      <Bar verdict={:blocked}><SymbolIcon symbol={:tree}/></Bar>
      <h3>"Blocked"</h3>
      <p class="muted">
        "Someone couldn't get past its trouble. There's no way through until that fades or is reported gone, or a later hiker says that they got past it."
      </p>
    </div>
    <div class="stack" style.--gap="0.35rem">
      <Bar verdict={:closed}/>
      <h3>"Closed"</h3>
      <p class="muted">
        "A steward has shut it, and the walk's page says why and until when. Once it reopens, it shows any trouble that stands, and is otherwise unknown until someone walks it."
      </p>
    </div>
  </div>
}

view KindsTable(listed: List<ListedKind>, is_steward: Bool) {
  live table = data_table.table(listed, kind => kind.id, columns(is_steward), is_paged: false)
  var edited_id: Text? = none

  <data_table.Table
    table={@table}
    label="Kinds of trouble"
    empty="No kinds have been listed yet."
    style.max-height="80vh"
  >
    view cell(kind, field) {
      match field {
        "details.name" => <span class="with-icon">
          <SymbolIcon symbol={kind.details.symbol}/>
          "{kind.details.name} "
          if kind.is_retired { <span class="badge">"Retired"</span> }
        </span>
        "lifetime" => "{kind.details.lifetime.in_words()}"
        else => <KindButtons kind={kind} on.open={@edited_id = kind.id}/>
      }
    }
  </data_table.Table>
  if listed.first_where(kind => kind.id == @edited_id) is some(kind) {
    <EditKindDialog kind={kind} on.close={@edited_id = none}/>
  }
}

fn columns(is_steward: Bool) -> List<data_table.Column> {
  var shown: List<data_table.Column> = [
    data_table.column("details.name", "Kind"),
    data_table.column("lifetime", "Lifetime", has_data: false),
  ]
  if is_steward { shown.push(data_table.actions_column("Changes", width: 170)) }
  shown
}

view KindButtons(kind: ListedKind, on.open) {
  live verb = if kind.is_retired { "Restore" } else { "Retire" }

  <button class="ghost small" aria-label="Edit {kind.details.name}" on.click={on.open()}>
    "Edit"
  </button>
  <button
    class="ghost small"
    aria-label="{@verb} {kind.details.name}"
    on.click={await Server.kinds.set_retired(kind.id, not kind.is_retired)}
  >
    {@verb}
  </button>
}
