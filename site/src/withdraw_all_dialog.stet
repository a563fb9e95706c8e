// Where a steward confirms that all of one account's reports are to be withdrawn.
import widgets/dialog
import ../../src/reports

pub view WithdrawAllDialog(report_id: Text, on.close) {
  live author = Server.reports.author_of(report_id)

  <dialog.AlertDialog aria-label="Withdraw all of an author's reports" on.close={on.close()}>
    <form
      on.submit={
        await Server.reports.withdraw_all(report_id)
        on.close()
      }
    >
      match @author {
        none => <h2>"Counting their reports…"</h2>
        some(found) if found.in_force == 0 => <h2>
          "{found.name} has no reports left to withdraw."
        </h2>
        some(found) => {
          <h2>"Withdraw {found.in_force.with_noun("report", "reports")} by {found.name}?"</h2>
          <p class="muted">
            "That's all of theirs that are in force, and any more that they save before you confirm will go too. Trouble that only they cleared comes back, and any that only they eased blocks again. This can't be undone."
          </p>
        }
      }
      <footer>
        <button type="button" on.click={on.close()}>"Cancel"</button>
        <button class="danger" disabled={(@author?.in_force else 0) == 0}>
          "Withdraw them all"
        </button>
      </footer>
    </form>
  </dialog.AlertDialog>
}
