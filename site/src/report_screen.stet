// The form in which a hiker reports a walk.
import calls
import router
import widgets/toasts
import ../../share/reporting { days_to_report }
import ../../src/account
import ../../src/conditions { WalkStatus }
import ../../src/evidence { Ending }
import ../../src/kinds { ListedKind }
import ../../src/reports
import ./answers { Answers }
import ./layout { FormLayout }
import ./section_questions { SectionQuestions, ignore_enter }

// The server dates "Just now" by the report's arrival, so that answer only holds for this long.
const just_now_lasts = 15m

view ReportScreen(id: Text) at "/walks/{id}/report" in FormLayout {
  live profile = await Server.account.profile()
  live latest = await Server.conditions.to_report(id)
  live all_kinds = await Server.kinds.list()
  live walk = @latest.walk

  <title>"Report on {@walk.name}"</title>
  <hgroup>
    <h1>"How was {@walk.name}?"</h1>
    <p>
      "Anyone can read your report. Only people who sign in see that it's from {@profile.name}."
    </p>
  </hgroup>
  <ReportForm walk={@walk} endings={@latest.endings} all_kinds={@all_kinds}/>
}

view ReportForm(walk: WalkStatus, endings: Map<Text, List<Ending>>, all_kinds: [ListedKind]) {
  var walked = Map<Text, Answers>()  // by section
  var is_earlier = false
  var walked_at: Moment? = none
  var began_at: Moment? = none
  live says_just_now = not @is_earlier and not @walked.is_empty()

  task note_the_time {
    restart on @says_just_now

    @began_at = if @says_just_now { Clock.now() } else { none }
  }

  fn tick_all() {
    for section in walk.sections { _ = @walked.get_or_insert(section.id, Answers()) }
  }

  fn send(note: reports.ReportNote) {
    if @began_at is some(at) and Clock.now() - at > just_now_lasts {
      (@is_earlier, @walked_at) = (true, at)
      fail calls.invalid("You began this a while ago. Check when you walked, and send it again.")
    }

    _ = await Server.reports.submit(answers.to_report(walk, @walked, @walked_at, note))
    toasts.show("Thank you. Your report is saved.", kind: :success)
    router.push("/walks/{walk.id}")
  }

  // allow(unchecked-edit): this only adds a report, and no field starts from a saved value.
  <form key={walk.id} on.submit={await send(form)}>
    <When is_earlier={edit @is_earlier} walked_at={edit @walked_at}/>
    <div class="row">
      <h2>"Which sections did you walk?"</h2>
      <button type="button" class="end" on.click={tick_all()}>"I walked them all"</button>
    </div>
    <ol class="stack sections">
      for section in walk.sections {
        <SectionQuestions
          section={section}
          endings={endings[section.id]}
          all_kinds={all_kinds}
          walked_at={@walked_at}
          walked={edit @walked}
        />
      }
    </ol>
    <label>"Anything else worth knowing?" <textarea name="note"></textarea></label>
    <footer>
      <button type="button" on.click={router.push("/walks/{walk.id}")}>"Cancel"</button>
      <button class="primary">"Send report"</button>
    </footer>
  </form>
}

view When(edit is_earlier: Bool, edit walked_at: Moment?) {
  <div class="row">
    <h2>"When did you walk it?"</h2>
    <div class="segmented end" role="group" aria-label="When">
      <button
        type="button"
        aria-pressed={not @is_earlier}
        on.click={(@is_earlier, @walked_at) = (false, none)}
      >
        "Just now"
      </button>
      <button type="button" aria-pressed={@is_earlier} on.click={@is_earlier = true}>
        "Earlier"
      </button>
    </div>
  </div>
  if @is_earlier {
    <label>
      "Day and time, within the last {days_to_report} days"
      <input type="datetime-local" value={edit @walked_at} required on.keydown={ignore_enter(event)}/>
    </label>
  }
}
