// The form in which a hiker reports a walk.
import calls
import json { Json }
import page
import router
import storage
import widgets/toasts
import ../../share/reporting { already_saved, days_to_report }
import ../../src/account
import ../../src/conditions
import ../../src/histories { History }
import ../../src/kinds { ListedKind }
import ../../src/reports
import ../../src/state { FormId }
import ../../src/strips { WalkStatus }
import ./answers { Answers }
import ./form_report
import ./layout { FormLayout }
import ./notes
import ./section_questions { SectionQuestions, ignore_enter }

// The server dates "Just now" by the report's arrival, so that answer only holds for this long.
const just_now_lasts = 15m

view ReportScreen(id: Text) at "/walks/{id}/report" in FormLayout {
  live profile = await Server.account.profile()
  live latest = await Server.conditions.to_report(id)
  live all_kinds = await Server.kinds.list()
  live walk = @latest.walk

  <title>"Report on {@walk.name}"</title>
  <hgroup>
    <h1>"How was {@walk.name}?"</h1>
    <p>
      "Anyone can read your report. Only people who sign in see that it's from {@profile.name}."
    </p>
  </hgroup>
  <ReportForm key={id} walk={@walk} histories={@latest.histories} all_kinds={@all_kinds}/>
}

// All that the hiker has entered. It's kept on their device until they send it or cancel.
// `form_id` goes wherever the answers do, so that the server can tell if it has had them before.
data Unsent {
  form_id: FormId? = none,
  walked: Map<Text, Answers> = Map(),  // by section
  is_earlier: Bool = false,
  walked_at: Moment? = none,
  just_now_since: Moment? = none,
  note: Text = "",  // It's kept at any length, like the note in an `answers.Meeting`.
}

Unsent is Json

fn Unsent.is_blank(self) -> Bool { @walked.is_empty() and not @is_earlier and @note.is_empty() }

// A form that opens with answers carries on their filling-in, and a blank one begins another.
fn opened(kept: Unsent) -> Unsent {
  if kept.form_id is not none and not kept.is_blank() { return kept }
  Unsent { ..kept, form_id: FormId.of(page.uuid()) }
}

view ReportForm(walk: WalkStatus, histories: Map<Text, History>, all_kinds: [ListedKind]) {
  live kept = storage.slot("report {walk.id}", Unsent {})
  var unsent = opened(@kept.value)
  var is_resumed = not @kept.value.is_blank()
  var was_sent = false
  live says_just_now = not @unsent.is_earlier and not @unsent.walked.is_empty()

  task keep {
    restart on @unsent

    @kept.set(@unsent)
  }

  task note_the_time {
    restart on @says_just_now

    since = @unsent.just_now_since else Clock.now()
    @unsent.just_now_since = if @says_just_now { since } else { none }
  }

  fn tick_all() {
    for section in walk.sections { _ = @unsent.walked.get_or_insert(section.id, Answers()) }
  }

  fn say_just_now() {
    (@unsent.is_earlier, @unsent.walked_at) = (false, none)
    for section_id, history in histories {
      if edit @unsent.walked.get(section_id) is some(given) { given.unmark(history.faded) }
    }
  }

  fn send() {
    await save() catch error {
      if error.code != already_saved { fail error }
      toasts.show(error.message, kind: :warning, duration: 20s)
      return leave()
    }

    toasts.show("Thank you. Your report is saved.", kind: :success)
    leave()
  }

  fn save() {
    form_id = @unsent.form_id else panic("a form gets its id as it opens")
    report = form_report.to_report(form_id, walk, @unsent.walked, @unsent.walked_at, @unsent.note)
    began = @unsent.just_now_since
    is_stale = began is some(at) and Clock.now() - at > just_now_lasts

    // Otherwise a saved report could be asked for its time, or be thanked for as if it were new.
    if is_stale or @was_sent { await Server.reports.check_unsaved(form_id) }
    if is_stale {
      (@unsent.is_earlier, @unsent.walked_at) = (true, began)
      fail calls.invalid("You began this a while ago. Check when you walked, and send it again.")
    }

    @was_sent = true
    _ = await Server.reports.submit(report)
  }

  fn leave() {
    // Another tab may have begun a new form since.
    if @kept.value.form_id == @unsent.form_id { @kept.set(Unsent {}) }
    router.push("/walks/{walk.id}")
  }

  if @is_resumed {
    <p class="alert" role="status">
      "These are the answers that you left here. If you've sent them before, they won't be saved twice. Cancel discards them."
    </p>
  }

  // allow(unchecked-edit): this only adds a report, and no field starts from a saved value.
  <form key={walk.id} data-never-store="" on.submit={await send()}>
    <When
      is_earlier={edit @unsent.is_earlier}
      walked_at={edit @unsent.walked_at}
      on.just_now={say_just_now()}
    />
    <div class="row">
      <h2>"Which sections did you walk?"</h2>
      <button type="button" class="end" on.click={tick_all()}>"I walked them all"</button>
    </div>
    <ol class="stack sections">
      for section in walk.sections {
        <SectionQuestions
          section={section}
          history={histories[section.id]}
          all_kinds={all_kinds}
          walked_at={@unsent.walked_at}
          walked={edit @unsent.walked}
        />
      }
    </ol>
    if @unsent.walked.any((id, _) => walk.sections.all(section => section.id != id)) {
      <p class="alert warning" role="status">
        "A section that you ticked is no longer part of this walk, so your report leaves it out."
      </p>
    }
    <div>
      <label>
        "Anything else worth knowing?"
        <textarea name={notes.last_note_field} value={edit @unsent.note}></textarea>
      </label>
    </div>
    <footer>
      <button type="button" on.click={leave()}>"Cancel"</button>
      <button class="primary">"Send report"</button>
    </footer>
  </form>
}

view When(edit is_earlier: Bool, edit walked_at: Moment?, on.just_now) {
  <div class="row">
    <h2>"When did you walk it?"</h2>
    <div class="segmented end" role="group" aria-label="When">
      <button type="button" aria-pressed={not @is_earlier} on.click={on.just_now()}>
        "Just now"
      </button>
      <button type="button" aria-pressed={@is_earlier} on.click={@is_earlier = true}>
        "Earlier"
      </button>
    </div>
  </div>
  if @is_earlier {
    <label>
      "Day and time, within the last {days_to_report} days"
      <input
        type="datetime-local"
        value={edit @walked_at}
        required
        on.keydown={ignore_enter(event)}
      />
    </label>
  }
}
