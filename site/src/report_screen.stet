// The form in which a hiker reports a walk.
import calls
import json { Json }
import router
import storage
import widgets/toasts
import ../../share/reporting { days_to_report }
import ../../src/account
import ../../src/conditions { WalkStatus }
import ../../src/evidence { Ending }
import ../../src/kinds { ListedKind }
import ../../src/reports { ReportNote }
import ./answers { Answers }
import ./layout { FormLayout }
import ./section_questions { SectionQuestions, ignore_enter }

// The server dates "Just now" by the report's arrival, so that answer only holds for this long.
const just_now_lasts = 15m

view ReportScreen(id: Text) at "/walks/{id}/report" in FormLayout {
  live profile = await Server.account.profile()
  live latest = await Server.conditions.to_report(id)
  live all_kinds = await Server.kinds.list()
  live walk = @latest.walk

  <title>"Report on {@walk.name}"</title>
  <hgroup>
    <h1>"How was {@walk.name}?"</h1>
    <p>
      "Anyone can read your report. Only people who sign in see that it's from {@profile.name}."
    </p>
  </hgroup>
  <ReportForm key={id} walk={@walk} endings={@latest.endings} all_kinds={@all_kinds}/>
}

// All that the hiker has entered. It's kept on their device until they send it or cancel.
data Unsent {
  walked: Map<Text, Answers> = Map(),  // by section
  is_earlier: Bool = false,
  walked_at: Moment? = none,
  just_now_since: Moment? = none,
  note: ReportNote = "",
}

Unsent is Json

view ReportForm(walk: WalkStatus, endings: Map<Text, List<Ending>>, all_kinds: [ListedKind]) {
  live kept = storage.slot("report {walk.id}", Unsent {})
  var unsent = @kept.value
  var is_resumed = not @kept.value.walked.is_empty()
  live says_just_now = not @unsent.is_earlier and not @unsent.walked.is_empty()

  task keep {
    restart on @unsent

    @kept.set(@unsent)
  }

  task note_the_time {
    restart on @says_just_now

    since = @unsent.just_now_since else Clock.now()
    @unsent.just_now_since = if @says_just_now { since } else { none }
  }

  fn tick_all() {
    for section in walk.sections { _ = @unsent.walked.get_or_insert(section.id, Answers()) }
  }

  fn send() {
    if @unsent.just_now_since is some(at) and Clock.now() - at > just_now_lasts {
      (@unsent.is_earlier, @unsent.walked_at) = (true, at)
      fail calls.invalid("You began this a while ago. Check when you walked, and send it again.")
    }

    report = answers.to_report(walk, @unsent.walked, @unsent.walked_at, @unsent.note)
    _ = await Server.reports.submit(report)
    toasts.show("Thank you. Your report is saved.", kind: :success)
    leave()
  }

  fn leave() {
    @kept.set(Unsent {})
    router.push("/walks/{walk.id}")
  }

  if @is_resumed {
    <p class="alert" role="status">
      <span>
        "These are the answers that you left here. If you've tried to send them, see whether they're in "
        <a href="/logbook/mine">"your reports"</a>
        " already. Cancel discards them."
      </span>
    </p>
  }

  // allow(unchecked-edit): this only adds a report, and no field starts from a saved value.
  <form key={walk.id} data-never-store="" on.submit={await send()}>
    <When is_earlier={edit @unsent.is_earlier} walked_at={edit @unsent.walked_at}/>
    <div class="row">
      <h2>"Which sections did you walk?"</h2>
      <button type="button" class="end" on.click={tick_all()}>"I walked them all"</button>
    </div>
    <ol class="stack sections">
      for section in walk.sections {
        <SectionQuestions
          section={section}
          endings={endings[section.id]}
          all_kinds={all_kinds}
          walked_at={@unsent.walked_at}
          walked={edit @unsent.walked}
        />
      }
    </ol>
    if @unsent.walked.any((id, _) => walk.sections.all(section => section.id != id)) {
      <p class="alert warning" role="status">
        "A section that you ticked is no longer part of this walk, so your report leaves it out."
      </p>
    }
    <label>"Anything else worth knowing?" <textarea value={edit @unsent.note}></textarea></label>
    <footer>
      <button type="button" on.click={leave()}>"Cancel"</button>
      <button class="primary">"Send report"</button>
    </footer>
  </form>
}

view When(edit is_earlier: Bool, edit walked_at: Moment?) {
  <div class="row">
    <h2>"When did you walk it?"</h2>
    <div class="segmented end" role="group" aria-label="When">
      <button
        type="button"
        aria-pressed={not @is_earlier}
        on.click={(@is_earlier, @walked_at) = (false, none)}
      >
        "Just now"
      </button>
      <button type="button" aria-pressed={@is_earlier} on.click={@is_earlier = true}>
        "Earlier"
      </button>
    </div>
  </div>
  if @is_earlier {
    <label>
      "Day and time, within the last {days_to_report} days"
      <input
        type="datetime-local"
        value={edit @walked_at}
        required
        on.keydown={ignore_enter(event)}
      />
    </label>
  }
}
