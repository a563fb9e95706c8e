// All that a hiker has entered on the report form, and how it's sent.
import calls
import format { Flat }
import json { Json }
import page
import ../../src/reports
import ../../src/state { FormId }
import ../../src/strips { WalkStatus }
import ./answers { Answers }
import ./form_report
import ./walk_time { WalkTime }

// This is kept on their device until they send it or cancel.
// `form_id` goes wherever the answers do, so that the server can tell if it has had them before.
// `time` is Flat because answers that are already on devices have its fields at the top level.
pub data Unsent {
  form_id: FormId? = none,
  walked: Map<Text, Answers> = Map(),  // by section
  time: Flat<WalkTime> = Flat(WalkTime.just_now()),
  note: Text = "",  // It's kept at any length, like the note in an `answers.Meeting`.
}

pub Unsent is Json

pub fn Unsent.is_blank(self) -> Bool {
  @walked.is_empty() and not @time.value.is_earlier and @note.is_empty()
}

// A form that opens with answers carries on their filling-in, and a blank one begins another.
pub fn Unsent.opened(self) -> Unsent {
  if @form_id is not none and not @is_blank() { return self }
  Unsent { ..self, form_id: FormId.of(page.uuid()) }
}

// Sends one form's answers. If their "Just now" is stale, it passes `on.stale` the time to offer
// instead, and fails. Answers that were saved before fail with `already_saved`, stale or not.
pub helper sender(on.stale: Moment) {
  // Whether this form has been sent since it opened, which may have saved it and lost the reply.
  var may_be_saved = false

  pub fn send(unsent: Unsent, walk: WalkStatus) {
    form_id = unsent.form_id else panic("a form gets its id as it opens")
    time = unsent.time.value
    report = form_report.to_report(form_id, walk, unsent.walked, time.walked_at, unsent.note)
    if time.stale_since(Clock.now()) is some(began) {
      return await ask_for_the_time(form_id, began)
    }

    // The page would repeat the same call, and take the first one's success for a new report's.
    if @may_be_saved { await Server.reports.check_unsaved(form_id) }
    @may_be_saved = true
    _ = await Server.reports.submit(report)
  }

  fn ask_for_the_time(form_id: FormId, began: Moment) {
    await Server.reports.check_unsaved(form_id)  // Nobody is asked about a report that's saved.
    await on.stale(began)
    fail calls.invalid("You began this a while ago. Check when you walked, and send it again.")
  }
}
