// What a hiker has said so far about a section that they walked.
import calls
import json { Json }
import ../../src/evidence { Sighting, SightingId }
import ../../src/histories { History }
import ../../src/reports { Met, NewReport, ReportNote, Walked }
import ../../src/state { FormId, GotPast }
import ../../src/strips { Status, WalkStatus }

pub type Answer = still_there | gone | not_sure

// Trouble that the hiker met. An unsent note is plain Text, since a field that's tied to a
// ReportNote holds back whatever is too long, and the device would never get to keep that.
pub data Meeting { key kind_id: Text, note: Text = "", got_past: GotPast = :not_sure }

// The form follows other people's reports while it's open. So `gone` has the very sightings that
// were on the screen when Gone was pressed, and one that arrives later isn't among them. It's
// private, so it only has what `give` added, here or before the answers were kept on the device.
// `eased` is the same for Yes, and has only blocking sightings.
pub type Answers {
  pub met: List<Meeting> = [],
  gone: List<Sighting> = [],
  eased: List<Sighting> = [],
}

pub Answers is Json

pub fn Answers.new() -> Answers {
  claim result.met.is_empty() and result.gone.is_empty() and result.eased.is_empty()

  Answers {}
}

pub fn Answers.about(self, kind_id: Str) -> Answer {
  if @has_met(kind_id) { return :still_there }
  if @gone.any(sighting => sighting.id.kind_id == kind_id) { :gone } else { :not_sure }
}

pub fn Answers.has_met(self, kind_id: Str) -> Bool { @met.any(met => met.kind_id == kind_id) }

pub fn Answers.set_met(edit self, kind_id: Str, is_met: Bool) {
  claim every it: Sighting {
    @gone.has(it) == ((old @gone).has(it) and it.id.kind_id != kind_id)
  }

  claim sets_just(old @met, @met, kind_id, is_met)
  claim stays_eased_while_met(old @eased, @eased, kind_id, is_met)

  @gone.retain(sighting => sighting.id.kind_id != kind_id)
  if not is_met {
    @met.retain(met => met.kind_id != kind_id)
    @eased.retain(sighting => sighting.id.kind_id != kind_id)
  } else if not @has_met(kind_id) {
    @met.push(Meeting { kind_id })
  }
}

pub fn Answers.give(edit self, kind_id: Str, shown: [Sighting], answer: Answer) {
  // Gone covers just the sightings that are shown, and any answer replaces the last for that kind.
  claim every it: Sighting {
    @gone.has(it)
      == ((answer is :gone and shown.has(it)) or ((old @gone).has(it) and it.id.kind_id != kind_id))
  }

  claim sets_just(old @met, @met, kind_id, answer is :still_there)
  claim stays_eased_while_met(old @eased, @eased, kind_id, answer is :still_there)

  @set_met(kind_id, answer is :still_there)
  if answer is :gone { @gone.extend(shown) }
}

pub fn Answers.set_got_past(edit self, kind_id: Str, shown: [Sighting], got_past: GotPast) {
  // Yes reaches what Gone would, and any answer replaces the last for that kind.
  claim if (old self).has_met(kind_id) {
    every it: Sighting {
      @eased.has(it)
        == ((got_past is :yes and shown.has(it) and it.is_blocking)
          or ((old @eased).has(it) and it.id.kind_id != kind_id))
    }
  } else {
    @eased == old @eased
  }

  claim @gone == old @gone
  claim @met.size == (old @met).size and every i, it in old @met {
    @met[i] == if it.kind_id == kind_id { Meeting { ..it, got_past } } else { it }
  }

  if not @has_met(kind_id) { return }
  @met = @met.map(met => if met.kind_id == kind_id { Meeting { ..met, got_past } } else { met })
  @eased.retain(sighting => sighting.id.kind_id != kind_id)
  if got_past is :yes {
    @eased.extend(shown.filter(sighting => sighting.is_blocking))
  }
}

// Takes back Gone and Yes for sightings that the form no longer asks about.
pub fn Answers.unmark(edit self, sightings: [Sighting]) {
  claim every it: Sighting {
    @gone.has(it) == ((old @gone).has(it) and not sightings.has(it))
  }

  claim every it: Sighting {
    @eased.has(it) == ((old @eased).has(it) and not sightings.has(it))
  }

  claim @met == old @met

  @gone.retain(sighting => not sightings.has(sighting))
  @eased.retain(sighting => not sightings.has(sighting))
}

// `walked_at` is none for a walk that has just ended.
pub fn is_after_walk(sighting: Sighting, walked_at: Moment?) -> Bool {
  walked_at is some(at) and sighting.seen_at > at
}

pub fn stood_during_walk(sighting: Sighting, walked_at: Moment?) -> Bool {
  had_faded = walked_at is some(at) and sighting.fades_at is some(end) and end <= at
  not had_faded and not is_after_walk(sighting, walked_at)
}

pub fn Answers.clears(self, sighting: Sighting, walked_at: Moment?) -> Bool {
  @gone.has(sighting) and stood_during_walk(sighting, walked_at)
}

pub fn Answers.eases(self, sighting: Sighting, walked_at: Moment?) -> Bool {
  @eased.has(sighting) and stood_during_walk(sighting, walked_at)
}

// `given` has the answers for each section that's ticked.
pub fn to_report(
  form_id: FormId,
  walk: WalkStatus,
  given: Map<Text, Answers>,
  walked_at: Moment?,
  note: Text,
) -> NewReport {
  claim succeeds
    == (fits(note) and every section in walk.sections {
      if given.get(section.id) is some(answers) { notes_fit(answers) }
    })

  claim if succeeds { result.form_id == form_id and result.walk_id == walk.id }
  claim if succeeds { result.walked_at == walked_at and result.note == note }
  claim if succeeds {
    every sent in result.sections {
      given.get(sent.section_id) is some(answers) and says_just(answers, walked_at, sent)
    }
  }

  claim if succeeds {
    every section in walk.sections {
      if given.has(section.id) {
        any sent in result.sections { sent.section_id == section.id }
      }
    }
  }

  sections =
    walk.sections.filter_map(section => given.get(section.id)?.to_send(section.id, walked_at))
  NewReport {
    form_id,
    walk_id: walk.id,
    walked_at,
    sections,
    note: note_to_send(note, last_note_field),
  }
}

fn Answers.to_send(self, section_id: Str, walked_at: Moment?) -> Walked {
  claim succeeds == notes_fit(self)
  claim if succeeds {
    result.section_id == section_id and says_just(self, walked_at, result)
  }

  Walked {
    section_id,
    met: @met.map(it => Met {
      kind_id: it.kind_id,
      note: note_to_send(it.note, note_field(section_id, it.kind_id)),
      got_past: it.got_past,
    }),
    gone: reached(@gone, walked_at),
    eased: reached(@eased, walked_at),
  }
}

// The names of the notes' fields, by which a refusal is shown at the one that's too long.
pub const last_note_field: HtmlName = "note"

pub fn note_field(section_id: Str, kind_id: Str) -> HtmlName { "note-{section_id}-{kind_id}" }

fn note_to_send(typed: Text, field: Str) -> ReportNote {
  claim succeeds == fits(typed)
  claim if succeeds { result == typed }

  ReportNote.of(typed) else fail calls.invalid("Keep this to 500 characters.", field: field)
}

fn reached(marked: [Sighting], walked_at: Moment?) -> List<SightingId> {
  claim every id: SightingId { result.has(id) == reaches(marked, walked_at, id) }

  marked.filter(sighting => stood_during_walk(sighting, walked_at)).map(sighting => sighting.id)
}

pub table Outcome | label: Str              | tone: Literal {
  all_clear       | "All clear"             | "success"
  trouble_met     | "Trouble met"           | "danger"
  trouble_stays   | "Earlier trouble stays" | "warning"
  too_early       | "Needs a later walk"    | "muted"
  closed          | "Closed"                | "warning"
}

pub fn Answers.outcome(self, status: Status, history: History, walked_at: Moment?) -> Outcome {
  spec leaves_trouble = any it in history.standing { not reaches(@gone, walked_at, it.id) }
  spec outlasts_trouble = every it in history.endings {
    reaches(@gone, walked_at, it.id) or it.at <= (walked_at else it.at)
  }

  spec is_late_enough = outlasts_trouble
    and if history.reopening is some(at) { at <= (walked_at else at) }
  claim (result is :closed) == (status is :closed(_, _))
  claim if result is not :closed { (result is :trouble_met) == (@met.size > 0) }
  claim if result is not :closed {
    (result is :trouble_stays) == (@met.is_empty() and leaves_trouble)
  }

  claim if result is not :closed {
    (result is :all_clear) == (@met.is_empty() and not leaves_trouble and is_late_enough)
  }

  if status is :closed(_, _) { return :closed }
  if not @met.is_empty() { return :trouble_met }
  gone = reached(@gone, walked_at)
  if history.standing.any(sighting => not gone.has(sighting.id)) { return :trouble_stays }

  is_too_early =
    @is_before_trouble_ended(history, walked_at) or is_before_reopening(history, walked_at)
  if is_too_early { :too_early } else { :all_clear }
}

pub fn Answers.is_before_trouble_ended(self, history: History, walked_at: Moment?) -> Bool {
  at = walked_at else return false
  gone = reached(@gone, walked_at)
  history.endings.any(ending => at < ending.at and not gone.has(ending.id))
}

pub fn is_before_reopening(history: History, walked_at: Moment?) -> Bool {
  walked_at is some(at) and history.reopening is some(reopened_at) and at < reopened_at
}

// ## What the claims mean

spec fn fits(note: Str) -> Bool { note.char_count() <= 500 }

spec fn notes_fit(answers: Answers) -> Bool {
  every it in answers.met { fits(it.note) }
}

spec fn sets_just(before: [Meeting], after: [Meeting], kind_id: Str, is_met: Bool) -> Bool {
  (any it in after { it.kind_id == kind_id }) == is_met
    and every it: Meeting { it.kind_id == kind_id or after.has(it) == before.has(it) }
}

spec fn stays_eased_while_met(
  before: [Sighting],
  after: [Sighting],
  kind_id: Str,
  is_met: Bool,
) -> Bool {
  every it: Sighting {
    after.has(it) == (before.has(it) and (is_met or it.id.kind_id != kind_id))
  }
}

spec fn says_just(answers: Answers, walked_at: Moment?, sent: Walked) -> Bool {
  sent.met.map(it => (it.kind_id, Text(it.note), it.got_past))
      == answers.met.map(it => (it.kind_id, it.note, it.got_past))
    and every id: SightingId { sent.gone.has(id) == reaches(answers.gone, walked_at, id) }
    and every id: SightingId { sent.eased.has(id) == reaches(answers.eased, walked_at, id) }
}

spec fn reaches(marked: [Sighting], walked_at: Moment?, id: SightingId) -> Bool {
  any it in marked {
    it.id == id
      and if walked_at is some(at) {
        it.seen_at <= at and if it.fades_at is some(end) { at < end }
      }
  }
}
