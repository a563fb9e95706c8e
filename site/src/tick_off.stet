// Where a hiker confirms that the trouble in a row of the Trouble table is gone.
import widgets/dialog
import ../../share/reporting { already_saved }
import ../../share/trouble { Symbol }
import ../../src/evidence { Sighting, SightingId }
import ../../src/reports { NewReport, Walked }
import ../../src/state { FormId }
import ./trouble_card { BlocksTheWay, TroubleCard }

// This is fixed when "It's gone" is pressed. So a sighting that's saved while it's open isn't in
// `sightings`, and it has the same `form_id` and `pressed_at` however often or late it's sent.
// `sightings` is both what's shown and what's reported gone.
pub data Confirmation {
  form_id: FormId,
  pressed_at: Moment,
  walk_id: Text,
  section_id: Text,
  section: Text,
  kind_id: Text,
  kind: Text,
  symbol: Symbol,
  sightings: List<Sighting>,
  blocks: Bool,
}

// An answer that comes within this long is taken to be from the moment of the press.
const quick_answer = 1s

// Returns when "It's gone" was pressed, by the server's clock. A poor signal can hold up the press
// itself, so the time that the device `waited` for its answer is taken off. Some of that was the
// answer's way back, but the press can't have come before the trouble was `seen_at`.
pub fn time_of_press(asked_at: Moment, waited: Duration, seen_at: Moment) -> Moment {
  max(if waited < quick_answer { asked_at } else { asked_at - waited }, seen_at)
}

pub view TickOffDialog(asked: Confirmation, on.saved, on.close) {
  fn send() {
    _ = await Server.reports.submit(to_report(asked)) catch error {
      if error.code != already_saved { fail error }
    }

    await on.saved()
  }

  <dialog.AlertDialog aria-label="Report trouble gone" on.close={on.close()}>
    <form on.submit={await send()}>
      // With the focus on a button, a phone would open it scrolled past any long notes.
      <h2 tabindex="-1" autofocus>"{asked.kind} gone from {asked.section}?"</h2>
      <TroubleCard name={asked.kind} symbol={asked.symbol} sightings={asked.sightings}>
        if asked.blocks {
          <BlocksTheWay name={asked.kind}/>
        } else {
          <p class="muted">"Not known to block"</p>
        }
      </TroubleCard>
      if asked.sightings.size > 1 {
        all = if asked.sightings.size == 2 { "Both" } else { "All {asked.sightings.size}" }
        <p class="alert warning">"{all} sightings will be reported gone."</p>
      }
      <p class="muted">
        "This saves a report in your name. It counts as a walk there when you pressed “It's gone”, with nothing new met."
      </p>
      <footer>
        <button type="button" on.click={on.close()}>"Cancel"</button>
        <button class="primary">"Yes, it's gone"</button>
      </footer>
    </form>
  </dialog.AlertDialog>
}

pub fn to_report(asked: Confirmation) -> NewReport {
  claim result.form_id == asked.form_id and result.walk_id == asked.walk_id
  claim result.note.is_empty()

  // A report with no time of its own would be dated by its arrival, however late that was.
  claim result.walked_at == asked.pressed_at

  claim result.sections is [sent]
    and sent.section_id == asked.section_id
    and sent.met.is_empty()
    and sent.eased.is_empty()
    and every id: SightingId {
      sent.gone.has(id) == any it in asked.sightings { it.id == id }
    }

  gone = asked.sightings.map(it => it.id)
  NewReport {
    form_id: asked.form_id,
    walk_id: asked.walk_id,
    walked_at: asked.pressed_at,
    sections: [Walked { section_id: asked.section_id, gone }],
  }
}
