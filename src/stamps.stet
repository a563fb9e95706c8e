// The Trouble table is sent no sightings, so each of its rows has a stamp in their place. Pressing
// "It's gone" trades that for the sightings that the row stood for.
import calls
import codec
import sha256
import ./evidence { Sighting, newest_first }
import ./state { State }
import ./visits

// Tells which sightings a Standing stood for, and is the same size however many there were.
// Reports' ids sort in the order of their saving, so none of them is from after `last_report_id`.
pub data Stamp { last_report_id: Text, digest: Text }

pub fn stamp(sightings: [Sighting]) -> Stamp {
  report_ids = sightings.map(it => it.id.report_id)
  digest = sha256.sha256(report_ids.join(" "))
  Stamp { last_report_id: report_ids.max() else "", digest: codec.hex(digest[..8]) }
}

// `sightings` is newest first, and `blocks` says whether any of those still blocks the way.
// `asked_at` is by the server's clock, since a device's may be wrong.
pub data TroubleToTickOff { sightings: List<Sighting>, blocks: Bool, asked_at: Moment }

// The row may be out of date, and "It's gone" mustn't reach a sighting that has been saved or come
// back since. `conditions.to_tick_off` has the claims about this.
pub fn look_up(
  db: State,
  section_id: Str,
  kind_id: Str,
  shown: Stamp,
  now: Moment,
) -> TroubleToTickOff {
  changed = "The reports of that trouble have changed. Have another look at the table."
  :troubled(all, blocking) = visits.condition(db, section_id, now) else fail calls.invalid(changed)
  sightings = newest_first(
    all.filter(it => it.id.kind_id == kind_id and it.id.report_id <= shown.last_report_id)
  )

  if stamp(sightings) != shown { fail calls.invalid(changed) }

  blocking_ids = Set.of(blocking)
  TroubleToTickOff {
    sightings,
    blocks: sightings.any(it => blocking_ids.has(it.id)),
    asked_at: now,
  }
}
