// The form's notes are kept at any length, and only checked as they're sent.
import calls
import ../../src/reports { ReportNote }

// The names of the notes' fields, by which a refusal is shown at the one that's too long.
pub const last_note_field: HtmlName = "note"

pub fn note_field(section_id: Str, kind_id: Str) -> HtmlName { "note-{section_id}-{kind_id}" }

pub fn note_to_send(typed: Text, field: Str) -> ReportNote {
  claim succeeds == fits(typed)
  claim if succeeds { result == typed }

  ReportNote.of(typed) else fail calls.invalid("Keep this to 500 characters.", field: field)
}

// ## What the claims mean

pub spec fn fits(note: Str) -> Bool { note.char_count() <= 500 }
