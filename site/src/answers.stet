// What a hiker has said so far about a section that they walked.
import ../../src/conditions { SectionStatus, Standing }
import ../../src/evidence { Sighting }
import ../../src/reports { Met, Walked }
import ./summary

pub type Answer = still_there | gone | not_sure

// The form follows other people's reports while it's open. So `gone` has the very sightings that
// were on the screen when Gone was pressed, and one that arrives later isn't among them.
pub data Answers { met: List<Met> = [], gone: List<Sighting> = [] }

pub fn Answers.about(self, kind_id: Str) -> Answer {
  if @has_met(kind_id) { return :still_there }
  if @gone.any(sighting => sighting.id.kind_id == kind_id) { :gone } else { :not_sure }
}

pub fn Answers.has_met(self, kind_id: Str) -> Bool { @met.any(met => met.kind_id == kind_id) }

pub fn Answers.set_met(edit self, kind_id: Str, is_met: Bool) {
  @gone.retain(sighting => sighting.id.kind_id != kind_id)
  if not is_met {
    @met.retain(met => met.kind_id != kind_id)
  } else if not @has_met(kind_id) {
    @met.push(Met { kind_id })
  }
}

pub fn Answers.give(edit self, shown: Standing, answer: Answer) {
  @set_met(shown.kind_id, answer is :still_there)
  if answer is :gone { @gone.extend(shown.sightings) }
}

// `walked_at` is none for a walk that has just ended.
pub fn is_after_walk(sighting: Sighting, walked_at: Moment?) -> Bool {
  walked_at is some(at) and sighting.seen_at > at
}

pub fn Answers.clears(self, sighting: Sighting, walked_at: Moment?) -> Bool {
  @gone.has(sighting) and not is_after_walk(sighting, walked_at)
}

pub fn Answers.to_send(self, section_id: Str, walked_at: Moment?) -> Walked {
  cleared = @gone.filter(sighting => @clears(sighting, walked_at))
  Walked { section_id, met: @met, gone: cleared.map(sighting => sighting.id) }
}

pub table Outcome | label: Str              | tone: Literal {
  all_clear       | "All clear"             | "success"
  trouble_met     | "Trouble met"           | "danger"
  trouble_stays   | "Earlier trouble stays" | "warning"
}

pub fn Answers.outcome(self, section: SectionStatus, walked_at: Moment?) -> Outcome {
  if not @met.is_empty() { return :trouble_met }
  standing = summary.trouble(section).flat_map(it => it.sightings)
  if standing.all(sighting => @clears(sighting, walked_at)) { :all_clear } else { :trouble_stays }
}
