// The form in which a steward adds a kind of trouble, or edits one.
import editing { Draft }
import widgets/dialog
import ../../share/trouble { Symbol }
import ../../src/kinds { KindDetails, ListedKind }
import ./layout { Field }
import ./symbols { SymbolIcon }

pub view NewKindDialog(on.close) {
  var draft = Draft<KindDetails>.blank()

  <dialog.Dialog aria-label="Add a kind of trouble" on.close={on.close()}>
    <form
      edits={edit @draft}
      key={1}
      on.submit={
        _ = await Server.kinds.add(form)
        on.close()
      }
    >
      <h2>"Add a kind of trouble"</h2>
      <KindFields kind={edit @draft}/>
      <Buttons on.cancel={on.close()}/>
    </form>
  </dialog.Dialog>
}

pub view EditKindDialog(kind: ListedKind, on.close) {
  var draft = Draft.of(kind.details)

  <dialog.Dialog aria-label="Edit a kind of trouble" on.close={on.close()}>
    <form
      edits={edit @draft}
      key={kind.id}
      on.submit={
        await Server.kinds.change(kind.id, form)
        on.close()
      }
    >
      <h2>"Edit a kind of trouble"</h2>
      <KindFields kind={edit @draft}/>
      <p class="muted">"Trouble that's already reported keeps the lifetime that it had."</p>
      <Buttons on.cancel={on.close()}/>
    </form>
  </dialog.Dialog>
}

view KindFields(edit kind: Draft<KindDetails>) {
  <Field label="Name" value={edit @kind.name} required autofocus/>
  <fieldset>
    <legend>"Picture"</legend>
    <div class="symbols">
      for symbol in Symbol.all {
        <label>
          <input
            type="radio"
            aria-label="Picture: {symbol.name}"
            value={symbol.name}
            checked={edit @kind.symbol}
          />
          <SymbolIcon symbol={symbol}/>
        </label>
      }
    </div>
  </fieldset>
  <fieldset>
    <legend>"How long it lasts"</legend>
    <label>
      <input type="radio" value="days" checked={edit @kind.lifetime}/>"It fades by itself"
    </label>
    <label>
      <input type="radio" value="until_cleared" checked={edit @kind.lifetime}/>
      "It stays until someone reports it gone"
    </label>
  </fieldset>
  if @kind.lifetime.days.is_on() {
    <Field label="Days" inputmode="numeric" value={edit @kind.lifetime.days} required/>
  }
}

view Buttons(on.cancel) {
  <footer>
    <button type="button" on.click={on.cancel()}>"Cancel"</button>
    <button class="primary">"Save"</button>
  </footer>
}
