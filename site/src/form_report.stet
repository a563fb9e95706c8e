// Puts the form's answers together as the report that's sent.
import ../../src/evidence { SightingId }
import ../../src/reports { Met, NewReport, Walked }
import ../../src/state { FormId }
import ../../src/strips { WalkStatus }
import ./answers { Answers, reached, reaches }
import ./notes { fits, last_note_field, note_field, note_to_send }

// `given` has the answers for each section that's ticked.
pub fn to_report(
  form_id: FormId,
  walk: WalkStatus,
  given: Map<Text, Answers>,
  walked_at: Moment?,
  note: Text,
) -> NewReport {
  claim succeeds
    == (fits(note) and every section in walk.sections {
      if given.get(section.id) is some(answers) { notes_fit(answers) }
    })

  claim if succeeds { result.form_id == form_id and result.walk_id == walk.id }
  claim if succeeds { result.walked_at == walked_at and result.note == note }
  claim if succeeds {
    every sent in result.sections {
      given.get(sent.section_id) is some(answers) and says_just(answers, walked_at, sent)
    }
  }

  claim if succeeds {
    every section in walk.sections {
      if given.has(section.id) {
        any sent in result.sections { sent.section_id == section.id }
      }
    }
  }

  sections = walk.sections.filter_map(
    section => some(to_send(try given.get(section.id), section.id, walked_at))
  )
  NewReport {
    form_id,
    walk_id: walk.id,
    walked_at,
    sections,
    note: note_to_send(note, last_note_field),
  }
}

fn to_send(answers: Answers, section_id: Str, walked_at: Moment?) -> Walked {
  claim succeeds == notes_fit(answers)
  claim if succeeds {
    result.section_id == section_id and says_just(answers, walked_at, result)
  }

  Walked {
    section_id,
    met: answers.met.map(it => Met {
      kind_id: it.kind_id,
      note: note_to_send(it.note, note_field(section_id, it.kind_id)),
      got_past: it.got_past,
    }),
    gone: reached(answers.gone, walked_at),
    eased: reached(answers.eased, walked_at),
  }
}

// ## What the claims mean

spec fn notes_fit(answers: Answers) -> Bool {
  every it in answers.met { fits(it.note) }
}

spec fn says_just(answers: Answers, walked_at: Moment?, sent: Walked) -> Bool {
  sent.met.map(it => (it.kind_id, Text(it.note), it.got_past))
      == answers.met.map(it => (it.kind_id, it.note, it.got_past))
    and every id: SightingId { sent.gone.has(id) == reaches(answers.gone, walked_at, id) }
    and every id: SightingId { sent.eased.has(id) == reaches(answers.eased, walked_at, id) }
}
