// What a hiker has said so far about a section that they walked.
import json { Json }
import ../../src/evidence { Sighting, SightingId }
import ../../src/state { GotPast }

pub type Answer = still_there | gone | not_sure

// Trouble that the hiker met. An unsent note is plain Text, since a field that's tied to a
// Note holds back whatever is too long, and the device would never get to keep that.
pub data Meeting { key kind_id: Text, note: Text = "", got_past: GotPast = :not_sure }

// The form follows other people's reports while it's open. So `gone` has the very sightings that
// were on the screen when Gone was pressed, and one that arrives later isn't among them. It's
// read-only, so it only has what `give` added, here or before the answers were kept on the device.
// `eased` is the same for Yes, and has only impassable sightings.
pub type Answers {
  pub met: List<Meeting> = [],
  pub readonly gone: List<Sighting> = [],
  pub readonly eased: List<Sighting> = [],
}

pub Answers is Json

pub fn Answers.new() -> Answers {
  claim result.met.is_empty() and result.gone.is_empty() and result.eased.is_empty()

  Answers {}
}

pub fn Answers.about(self, kind_id: Str) -> Answer {
  if @has_met(kind_id) { return :still_there }
  if @gone.any(sighting => sighting.id.kind_id == kind_id) { :gone } else { :not_sure }
}

pub fn Answers.has_met(self, kind_id: Str) -> Bool { @met.any(met => met.kind_id == kind_id) }

pub fn Answers.set_met(edit self, kind_id: Str, is_met: Bool) {
  claim every it: Sighting {
    @gone.has(it) == ((old @gone).has(it) and it.id.kind_id != kind_id)
  }

  claim sets_just(old @met, @met, kind_id, is_met)
  claim stays_eased_while_met(old @eased, @eased, kind_id, is_met)

  @gone.retain(sighting => sighting.id.kind_id != kind_id)
  if not is_met {
    @met.retain(met => met.kind_id != kind_id)
    @eased.retain(sighting => sighting.id.kind_id != kind_id)
  } else if not @has_met(kind_id) {
    @met.push(Meeting { kind_id })
  }
}

pub fn Answers.give(edit self, kind_id: Str, shown: [Sighting], answer: Answer) {
  // Gone covers just the sightings that are shown, and any answer replaces the last for that kind.
  claim every it: Sighting {
    @gone.has(it)
      == ((answer is :gone and shown.has(it)) or ((old @gone).has(it) and it.id.kind_id != kind_id))
  }

  claim sets_just(old @met, @met, kind_id, answer is :still_there)
  claim stays_eased_while_met(old @eased, @eased, kind_id, answer is :still_there)

  @set_met(kind_id, answer is :still_there)
  if answer is :gone { @gone.extend(shown) }
}

pub fn Answers.set_got_past(edit self, kind_id: Str, shown: [Sighting], got_past: GotPast) {
  // Yes reaches what Gone would, and any answer replaces the last for that kind.
  claim if (old self).has_met(kind_id) {
    every it: Sighting {
      @eased.has(it)
        == ((got_past is :yes and shown.has(it) and it.was_impassable)
          or ((old @eased).has(it) and it.id.kind_id != kind_id))
    }
  } else {
    @eased == old @eased
  }

  claim @gone == old @gone
  claim @met.size == (old @met).size and every i, it in old @met {
    @met[i] == if it.kind_id == kind_id { Meeting { ..it, got_past } } else { it }
  }

  if not @has_met(kind_id) { return }
  @met = @met.map(met => if met.kind_id == kind_id { Meeting { ..met, got_past } } else { met })
  @eased.retain(sighting => sighting.id.kind_id != kind_id)
  if got_past is :yes {
    @eased.extend(shown.filter(sighting => sighting.was_impassable))
  }
}

// Takes back Gone and Yes for sightings that the form no longer asks about.
pub fn Answers.unmark(edit self, sightings: [Sighting]) {
  claim every it: Sighting {
    @gone.has(it) == ((old @gone).has(it) and not sightings.has(it))
  }

  claim every it: Sighting {
    @eased.has(it) == ((old @eased).has(it) and not sightings.has(it))
  }

  claim @met == old @met

  @gone.retain(sighting => not sightings.has(sighting))
  @eased.retain(sighting => not sightings.has(sighting))
}

// `walked_at` is none for a walk that has just ended.
pub fn is_after_walk(sighting: Sighting, walked_at: Moment?) -> Bool {
  walked_at is some(at) and sighting.seen_at > at
}

pub fn stood_during_walk(sighting: Sighting, walked_at: Moment?) -> Bool {
  had_faded = walked_at is some(at) and sighting.fades_at is some(end) and end <= at
  not had_faded and not is_after_walk(sighting, walked_at)
}

pub fn Answers.clears(self, sighting: Sighting, walked_at: Moment?) -> Bool {
  @gone.has(sighting) and stood_during_walk(sighting, walked_at)
}

pub fn Answers.eases(self, sighting: Sighting, walked_at: Moment?) -> Bool {
  @eased.has(sighting) and stood_during_walk(sighting, walked_at)
}

// Returns those of the marked sightings that a report of that walk can clear or ease.
pub fn reached(marked: [Sighting], walked_at: Moment?) -> List<SightingId> {
  claim every id: SightingId { result.has(id) == reaches(marked, walked_at, id) }

  marked.filter(sighting => stood_during_walk(sighting, walked_at)).map(sighting => sighting.id)
}

// ## What the claims mean

spec fn sets_just(before: [Meeting], after: [Meeting], kind_id: Str, is_met: Bool) -> Bool {
  (any it in after { it.kind_id == kind_id }) == is_met
    and every it: Meeting { it.kind_id == kind_id or after.has(it) == before.has(it) }
}

spec fn stays_eased_while_met(
  before: [Sighting],
  after: [Sighting],
  kind_id: Str,
  is_met: Bool,
) -> Bool {
  every it: Sighting {
    after.has(it) == (before.has(it) and (is_met or it.id.kind_id != kind_id))
  }
}

pub spec fn reaches(marked: [Sighting], walked_at: Moment?, id: SightingId) -> Bool {
  any it in marked {
    it.id == id
      and if walked_at is some(at) {
        it.seen_at <= at and if it.fades_at is some(end) { at < end }
      }
  }
}
