// The form's notes are kept at any length, and only checked as they're sent.
import calls
import json
import ../../src/state { Note }

// The names of the notes' fields, by which a refusal is shown at the one that's too long.
pub const last_note_field: HtmlName = "note"

pub fn note_field(section_id: Str, kind_id: Str) -> HtmlName { "note-{section_id}-{kind_id}" }

pub fn note_to_send(typed: Text, field: Str) -> Note {
  claim succeeds == fits(typed)
  claim if succeeds { result == typed }

  Note.of(typed) else fail calls.invalid(too_long, field: field)
}

// The message in Note's `where`, which only a reader gives out. As a constant it's found during the
// build, so the page doesn't download that reader.
const too_long = refusal("a".repeat(10_000))

fn refusal(typed: Str) -> Text {
  _ = json.decode<Note>(json.quote(typed)) catch error { return "{error.reason}" }
  panic("that's far too long for a Note")
}

// ## What the claims mean

pub spec fn fits(note: Str) -> Bool { note.char_count() <= 500 }
