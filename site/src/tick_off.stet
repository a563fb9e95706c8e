// "It's gone", from the press on a row of the Trouble table to the report that it saves.
import page
import widgets/dialog
import widgets/toasts
import ../../share/reporting { already_saved }
import ../../src/conditions
import ../../src/evidence { Sighting, SightingId }
import ../../src/reports { NewReport, Walked }
import ../../src/state { FormId }
import ./spots { Spot }
import ./trouble_card { BlocksTheWay, TroubleCard }

// This is fixed when "It's gone" is pressed. So a sighting that's saved while it's open isn't in
// `sightings`, and it has the same `form_id` and `pressed_at` however often or late it's sent.
// `sightings` is both what's shown and what's reported gone.
pub data Confirmation {
  form_id: FormId,
  pressed_at: Moment,
  spot: Spot,
  sightings: List<Sighting>,
  blocks: Bool,
}

// The steps of one press. `is_listed` says whether the table has that row now. It's a function,
// since a value that was passed here wouldn't yet have caught up with the save.
pub helper ticking_off(is_listed: fn(Spot) -> Bool) {
  pub var asked: Confirmation? = none

  pub fn ask(spot: Spot) {
    began = Clock.now()  // The monotonic clock stops while a phone is asleep.
    found = await Server.conditions.to_tick_off(
      spot.section_id, spot.trouble.kind_id, spot.trouble.stamp,
    ) catch error {
      Server.refresh()
      fail error
    }

    // A slow answer for another row mustn't replace the question that the hiker is reading.
    if @asked is not none { return }
    @asked = Confirmation {
      form_id: FormId.of(page.uuid()) else panic("a UUID fits"),
      pressed_at: time_of_press(found.asked_at, Clock.now() - began, spot.trouble.seen_at),
      spot,
      sightings: found.sightings,
      blocks: found.blocks,
    }
  }

  pub fn cancel() { @asked = none }

  pub fn send(confirmed: Confirmation) {
    _ = await Server.reports.submit(to_report(confirmed)) catch error {
      if error.code != already_saved { fail error }
    }

    @asked = none
    thank(confirmed.spot)
  }

  fn thank(spot: Spot) {
    toasts.show("Thank you. Your report is saved.", kind: :success)
    if is_listed(spot) {
      what = "{spot.trouble.name} on {spot.section}"
      why = "{what} stays listed, since its reports changed in the meantime."
      toasts.show(why, kind: :warning, duration: 20s)
    }
  }
}

// An answer that comes within this long is taken to be from the moment of the press.
const quick_answer = 1s

// Returns when "It's gone" was pressed, by the server's clock. A poor signal can hold up the press
// itself, so the time that the device `waited` for its answer is taken off. Some of that was the
// answer's way back, but the press can't have come before the trouble was `seen_at`.
fn time_of_press(asked_at: Moment, waited: Duration, seen_at: Moment) -> Moment {
  max(if waited < quick_answer { asked_at } else { asked_at - waited }, seen_at)
}

pub fn to_report(asked: Confirmation) -> NewReport {
  claim result.form_id == asked.form_id and result.walk_id == asked.spot.walk_id
  claim result.note.is_empty()

  // A report with no time of its own would be dated by its arrival, however late that was.
  claim result.walked_at == asked.pressed_at

  claim result.sections is [sent]
    and sent.section_id == asked.spot.section_id
    and sent.met.is_empty()
    and sent.eased.is_empty()
    and every id: SightingId {
      sent.gone.has(id) == any it in asked.sightings { it.id == id }
    }

  gone = asked.sightings.map(it => it.id)
  NewReport {
    form_id: asked.form_id,
    walk_id: asked.spot.walk_id,
    walked_at: asked.pressed_at,
    sections: [Walked { section_id: asked.spot.section_id, gone }],
  }
}

// ## What's drawn

pub view TickOffButton(ticking: ticking_off, spot: Spot) {
  <button
    class="small tick-off"
    aria-label="It's gone: {spot.trouble.name} at {spot.section}"
    on.click={await ticking.ask(spot)}
  >
    "It's gone"
  </button>
}

pub view TickOffDialog(ticking: ticking_off) {
  asked = ticking.asked else return
  trouble = asked.spot.trouble

  <dialog.AlertDialog aria-label="Report trouble gone" on.close={ticking.cancel()}>
    <form on.submit={await ticking.send(asked)}>
      // With the focus on a button, a phone would open it scrolled past any long notes.
      <h2 tabindex="-1" autofocus>"{trouble.name} gone from {asked.spot.section}?"</h2>
      <TroubleCard name={trouble.name} symbol={trouble.symbol} sightings={asked.sightings}>
        if asked.blocks {
          <BlocksTheWay name={trouble.name}/>
        } else {
          <p class="muted">"Not known to block"</p>
        }
      </TroubleCard>
      if asked.sightings.size > 1 {
        all = if asked.sightings.size == 2 { "Both" } else { "All {asked.sightings.size}" }
        <p class="alert warning">"{all} sightings will be reported gone."</p>
      }
      <p class="muted">
        "This saves a report in your name. It counts as a walk there when you pressed “It's gone”, with nothing new met."
      </p>
      <footer>
        <button type="button" on.click={ticking.cancel()}>"Cancel"</button>
        <button class="primary">"Yes, it's gone"</button>
      </footer>
    </form>
  </dialog.AlertDialog>
}
