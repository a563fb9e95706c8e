// Everyone's reports, and a hiker's own.
import ../../src/account
import ../../src/logbook { Entry }
import ./layout { FormLayout }
import ./log_entry { LogEntry }
import ./withdraw_all_dialog { WithdrawAllDialog }

view LogbookScreen(before: Text? = none) at "/logbook" in FormLayout {
  live viewer = await Server.account.viewer()
  live page = await Server.logbook.everyones(before)

  <title>"Logbook"</title>
  <div class="row">
    <hgroup><h1>"Logbook"</h1><p>"Every report, starting with the last to come in."</p></hgroup>
    if @viewer is not none {
      <a class="button end" href="/logbook/mine">"Your reports"</a>
    }
  </div>
  <Entries entries={@page.entries}/>
  <nav class="row">
    if before is not none { <a href="/logbook">"Newest reports"</a> }
    if @page.next is some(next) {
      <a class="end" href="/logbook?before={next}">"Older reports"</a>
    }
  </nav>
}

view OwnReportsScreen(before: Text? = none) at "/logbook/mine" in FormLayout {
  live page = await Server.logbook.mine(before)

  <title>"Your reports"</title>
  <div class="row">
    <h1>"Your reports"</h1>
    <a class="button end" href="/logbook">"Everyone's reports"</a>
  </div>
  <Entries entries={@page.entries}/>
  <nav class="row">
    if before is not none { <a href="/logbook/mine">"Newest reports"</a> }
    if @page.next is some(next) {
      <a class="end" href="/logbook/mine?before={next}">"Older reports"</a>
    }
  </nav>
}

pub view Entries(entries: [Entry]) {
  // No entry holds the dialog, since new reports may push that entry off the list while it's open.
  var picked_id: Text? = none

  <div class="stack" style.--gap="0.75rem">
    if entries.is_empty() { <p class="empty">"There are no reports yet."</p> }
    for entry in entries {
      <LogEntry entry={entry} on.withdraw_all={@picked_id = entry.id}/>
    }
  </div>
  if @picked_id is some(id) {
    <WithdrawAllDialog report_id={id} on.close={@picked_id = none}/>
  }
}
