// The form in which a hiker reports a walk.
import router
import storage
import widgets/toasts
import ../../share/reporting { already_saved }
import ../../src/account
import ../../src/conditions
import ../../src/histories { History }
import ../../src/kinds { ListedKind }
import ../../src/strips { WalkStatus }
import ./answers { Answers }
import ./layout { FormLayout }
import ./notes
import ./section_questions { SectionQuestions }
import ./unsent { Unsent, sender }
import ./walk_time { WalkTime, When }

view ReportScreen(id: Text) at "/walks/{id}/report" in FormLayout {
  live profile = await Server.account.profile()
  live latest = await Server.conditions.to_report(id)
  live all_kinds = await Server.kinds.list()
  live walk = @latest.walk

  <title>"Report on {@walk.name}"</title>
  <hgroup>
    <h1>"How was {@walk.name}?"</h1>
    <p>
      "Anyone can read your report. Only people who sign in see that it's from {@profile.name}."
    </p>
  </hgroup>
  <ReportForm key={id} walk={@walk} histories={@latest.histories} all_kinds={@all_kinds}/>
}

view ReportForm(walk: WalkStatus, histories: Map<Text, History>, all_kinds: [ListedKind]) {
  live kept = storage.slot("report {walk.id}", Unsent {})
  var unsent = @kept.value.opened()
  var is_resumed = not @kept.value.is_blank()
  live sending = sender(on.stale: @unsent.time.value = WalkTime.earlier(value))

  task keep {
    restart on @unsent

    @kept.set(@unsent)
  }

  fn tick_all() {
    for section in walk.sections { _ = @unsent.walked.get_or_insert(section.id, Answers()) }
  }

  // A walk that has just ended isn't asked about trouble that has faded.
  fn unmark_faded() {
    for section_id, history in histories {
      if edit @unsent.walked.get(section_id) is some(given) { given.unmark(history.faded) }
    }
  }

  fn send() {
    await @sending.send(@unsent, walk) catch error {
      if error.code != already_saved { fail error }
      toasts.show(error.message, kind: :warning, duration: 20s)
      return leave()
    }

    toasts.show("Thank you. Your report is saved.", kind: :success)
    leave()
  }

  fn leave() {
    // Another tab may have begun a new form since.
    if @kept.value.form_id == @unsent.form_id { @kept.set(Unsent {}) }
    router.push("/walks/{walk.id}")
  }

  if @is_resumed {
    <p class="alert" role="status">
      "These are the answers that you left here. If you've sent them before, they won't be saved twice. Cancel discards them."
    </p>
  }

  // allow(unchecked-edit): this only adds a report, and no field starts from a saved value.
  <form key={walk.id} data-never-store="" on.submit={await send()}>
    <When
      time={edit @unsent.time.value}
      has_ticks={not @unsent.walked.is_empty()}
      on.just_now={unmark_faded()}
    />
    <div class="row">
      <h2>"Which sections did you walk?"</h2>
      <button type="button" class="end" on.click={tick_all()}>"I walked them all"</button>
    </div>
    <ol class="stack sections">
      for section in walk.sections {
        <SectionQuestions
          section={section}
          history={histories[section.id]}
          all_kinds={all_kinds}
          walked_at={@unsent.time.value.walked_at}
          walked={edit @unsent.walked}
        />
      }
    </ol>
    if @unsent.walked.any((id, _) => walk.sections.all(section => section.id != id)) {
      <p class="alert warning" role="status">
        "A section that you ticked is no longer part of this walk, so your report leaves it out."
      </p>
    }
    <div>
      <label>
        "Anything else worth knowing?"
        <textarea name={notes.last_note_field} value={edit @unsent.note}></textarea>
      </label>
    </div>
    <footer>
      <button type="button" on.click={leave()}>"Cancel"</button>
      <button class="primary">"Send report"</button>
    </footer>
  </form>
}
