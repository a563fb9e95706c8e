// A closure as a walk's screen shows it, and the form in which a steward makes one.
import icons { Icon }
import locale
import widgets/dialog
import ../../src/closures { Notice }
import ./layout { Field }

pub view ClosureCard(place: Str, notice: Notice, may_lift: Bool) {
  <div class="closure" class.in-force={notice.is_in_force}>
    <Icon name={if notice.is_in_force { icons.lock } else { icons.calendar_clock }}/>
    <div class="stack">
      <p>
        <strong>
          if notice.is_in_force { "Closed: " } else { "Will be closed: " }
        </strong>
        <span>{notice.reason}</span>
      </p>
      <p class="muted">{times(notice)}</p>
    </div>
    if may_lift { <LiftButton place={place} notice={notice}/> }
  </div>
}

fn times(notice: Notice) -> Text {
  end = notice.ends_at.map(at => locale.date_time(at)) else "it's lifted"
  "From {locale.date_time(notice.starts_at)} until {end}"
}

view LiftButton(place: Str, notice: Notice) {
  <button
    class="small"
    aria-label="Lift: {notice.reason} at {place}"
    on.click={
      if await dialog.confirm(
        "Lift this closure of {place}?",
        detail: "“{notice.reason}” · {times(notice)}",
        accept: "Lift it",
      ) {
        await Server.closures.lift(notice.id)
      }
    }
  >
    "Lift"
  </button>
}

pub view CloseButton(section_id: Text, place: Str) {
  var is_asking = false

  <button class="link muted close" on.click={@is_asking = true}>"Close {place}"</button>
  if @is_asking {
    <NewClosureDialog section_id={section_id} place={place} on.close={@is_asking = false}/>
  }
}

view NewClosureDialog(section_id: Text, place: Str, on.close) {
  <dialog.Dialog aria-label="A new closure" on.close={on.close()}>
    <form
      on.submit={
        _ = await Server.closures.close(section_id, form)
        on.close()
      }
    >
      <hgroup>
        <h2>"Close {place}"</h2>
        <p>"This closes it on every walk that has it. A closure can be lifted, but not edited."</p>
      </hgroup>
      <Field label="Reason, which anyone can read" name="reason" autofocus/>
      <Field label="From (blank for now)" name="starts_at" type="datetime-local"/>
      <Field label="Until (blank for no set end)" name="ends_at" type="datetime-local"/>
      <footer>
        <button type="button" on.click={on.close()}>"Cancel"</button>
        <button class="primary">"Save closure"</button>
      </footer>
    </form>
  </dialog.Dialog>
}
