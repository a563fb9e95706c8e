// One report, as the logbook and a walk's screen show it.
import icons { Icon }
import locale
import widgets/dialog
import ../../src/logbook { Entry, Line }
import ../../src/reports
import ./ago { Ago }
import ./symbols { SymbolIcon }

pub view LogEntry(entry: Entry, on.withdraw_all) {
  live quiet = entry.lines.filter(line => line.met.is_empty() and line.gone.is_empty())

  <article class="card stack entry" class.withdrawn={entry.withdrawal is not none}>
    <p class="byline">
      <strong>{entry.author else "A hiker"}</strong>
      " walked "
      if entry.walk_name is some(name) {
        <a href="/walks/{entry.walk_id}">{name}</a>
      } else {
        "a former route"
      }
      " "
      <span class="muted"><Ago at={entry.walked_at}/></span>
    </p>
    <ul>
      for line in entry.lines { <Events line={line}/> }
      if not @quiet.is_empty() {
        <li class="muted">
          <Icon name={icons.footprints}/>
          <span>"No trouble met on {locale.list(@quiet.map(line => line.section))}"</span>
        </li>
      }
    </ul>
    if not entry.note.is_blank() { <q>{entry.note}</q> }
    if entry.withdrawal is not none or entry.may_withdraw {
      <Withdrawal entry={entry} on.withdraw_all={on.withdraw_all()}/>
    }
  </article>
}

view Withdrawal(entry: Entry, on.withdraw_all) {
  <div class="row">
    match entry.withdrawal {
      some(:by_author) => <span class="badge">"Withdrawn by its author"</span>
      some(:by_steward) => <span class="badge">"Withdrawn by a steward"</span>
      none => <WithdrawButton id={entry.id}/>
    }
    if entry.may_withdraw_all {
      <button class="link muted end" on.click={on.withdraw_all()}>
        "Withdraw all by this author"
      </button>
    }
  </div>
}

view WithdrawButton(id: Text) {
  <button
    class="link muted"
    on.click={
      detail = "The strips will be drawn as if it had never been made, so any trouble that only it cleared comes back, and any that only it eased blocks again. This can't be undone."
      if await dialog.confirm(
        "Withdraw this report?",
        detail: detail,
        accept: "Withdraw it",
        is_destructive: true,
      ) {
        await Server.reports.withdraw(id)
      }
    }
  >
    "Withdraw"
  </button>
}

view Events(line: Line) {
  for trouble in line.met {
    <li class="met">
      <SymbolIcon symbol={trouble.symbol}/>
      <span>
        <strong>{trouble.name}</strong>
        " on {line.section} "
        match trouble.got_past {
          :yes => "(could get past) "
          :no => "(couldn't get past) "
          :not_sure => {}
        }
        if not trouble.note.is_blank() { <q class="muted">{trouble.note}</q> }
      </span>
    </li>
  }
  if not line.gone.is_empty() {
    <li class="gone">
      <Icon name={icons.check}/>
      <span><strong>"{locale.list(line.gone)} gone"</strong> " from {line.section}"</span>
    </li>
  }
}
