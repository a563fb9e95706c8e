// The trail on which most of the scenes take place, and the steps that they share.
import calls { ExportCall }
import test_tabs { BrowserTab, css }
import uuid
import server/scenarios { TestClient, anonymous }
import ./account { signed_in }
import ./closures { NewClosure }
import ./conditions
import ./evidence { SightingId }
import ./kinds { KindDetails }
import ./logbook { Entry }
import ./planning { SectionDetails, WalkDetails }
import ./reports { Met, NewReport, Walked }
import ./stamps { TroubleToTickOff }
import ./standings { Standing }
import ./state { FormId, GotPast, Kilometers, Name, Note }

// One walk, the Loop, runs through Ford, Wood and Ridge. Mud fades after 3 days, and a tree stays.
// All but the steward are ids.
pub data Trail {
  steward: TestClient,
  walk: Text,
  ford: Text,
  wood: Text,
  ridge: Text,
  mud: Text,
  tree: Text,
}

pub fn lay_trail() -> Trail {
  steward = signed_in("admin")
  walk = add_walk(steward, "Loop")
  Trail {
    steward,
    walk,
    ford: add_section(steward, walk, "Ford", 1.0),
    wood: add_section(steward, walk, "Wood", 2.5),
    ridge: add_section(steward, walk, "Ridge", 4.2),
    mud: steward.send(Server.kinds.add(KindDetails {
      name: "Mud",
      symbol: :mud,
      lifetime: :days(3),
    })),
    tree: steward.send(Server.kinds.add(KindDetails {
      name: "Tree",
      symbol: :tree,
      lifetime: :until_cleared,
    })),
  }
}

// Adds a second walk, which has only Ford.
pub fn Trail.add_spur(self) -> ignorable Text {
  spur = add_walk(@steward, "Spur")
  @steward.send(Server.planning.reuse_section(spur, @ford))
  spur
}

// Adds Coast Path, whose sections are "Stage 1" and so on. Returns its id, and then theirs.
pub fn Trail.add_coast_path(self, stages: Size) -> (Text, List<Text>) {
  coast = add_walk(@steward, "Coast Path")
  names = List.filled_by(stages, i => Name.of("Stage {i + 1}") else panic("that's short"))
  (coast, names.map(name => add_section(@steward, coast, name, 1.0)))
}

pub fn add_walk(steward: TestClient, name: Name) -> Text {
  steward.send(Server.planning.add_walk(WalkDetails { name }))
}

pub fn add_section(steward: TestClient, walk_id: Str, name: Name, length: Kilometers) -> Text {
  steward.send(Server.planning.add_section(walk_id, SectionDetails { name, length }))
}

// The call that closes a section, from now and until it's lifted unless those times are given.
pub fn closing(section_id: Str, from: Moment? = none, until: Moment? = none) -> ExportCall<Text> {
  Server.closures.close(section_id, NewClosure {
    reason: "Felling",
    starts_at: from,
    ends_at: until,
  })
}

// ## Reports

pub fn new_form() -> FormId {
  FormId.of("{uuid.v4(Random.bytes(16))}") else panic("a UUID fits")
}

// The call that sends a new form. Its walk ended just now, unless `ago` or `at` says when.
pub fn report_on(
  walk_id: Str,
  sections: List<Walked>,
  ago: Duration? = none,
  at: Moment? = none,
  note: Note = "",
) -> ExportCall<Text> {
  walked_at = if ago is some(age) { some(Clock.now() - age) } else { at }
  Server.reports.submit(NewReport { form_id: new_form(), walk_id, walked_at, sections, note })
}

// Saves a report on the Loop, and returns its id. It's the steward's, unless `by` says whose.
pub fn Trail.save(
  self,
  sections: List<Walked>,
  ago: Duration? = none,
  at: Moment? = none,
  note: Note = "",
  by: TestClient? = none,
) -> ignorable Text {
  (by else @steward).send(report_on(@walk, sections, ago: ago, at: at, note: note))
}

pub fn longest_note() -> Note { Note.of("🌲".repeat(500)) else panic("that's the limit") }

pub fn clean(section_id: Str) -> Walked { Walked { section_id } }

pub fn met(section_id: Str, kind_id: Str) -> Walked {
  Walked { section_id, met: [Met { kind_id }] }
}

pub fn noted(section_id: Str, kind_id: Str, note: Note, got_past: GotPast = :not_sure) -> Walked {
  Walked { section_id, met: [Met { kind_id, note, got_past }] }
}

pub fn Trail.mud_and_tree(self, section_id: Str, note: Note) -> Walked {
  Walked { section_id, met: [Met { kind_id: @mud, note }, Met { kind_id: @tree, note }] }
}

pub fn gone(section_id: Str, kind_id: Str, report_id: Str) -> Walked {
  Walked { section_id, gone: [SightingId { report_id, kind_id }] }
}

pub fn stopped_by(section_id: Str, kind_id: Str) -> Walked {
  Walked { section_id, met: [Met { kind_id, got_past: :no }] }
}

pub fn got_past(section_id: Str, kind_id: Str, report_ids: List<Text> = []) -> Walked {
  eased = report_ids.map(report_id => SightingId { report_id, kind_id })
  Walked { section_id, met: [Met { kind_id, got_past: :yes }], eased }
}

// ## The form

// Opens the Loop's report form in a new tab, and presses each of these in it.
pub fn Trail.open_form(self, hiker: TestClient, presses: [Str] = []) -> BrowserTab {
  tab = hiker.open_tab("/walks/{@walk}/report")
  for target in presses { tab.click(target) }
  tab
}

pub const time_field = "Day and time, within the last 14 days"
pub const last_note_field = "Anything else worth knowing?"

// That time as the form's field has it, which is to the minute.
pub fn as_typed(at: Moment) -> Text { "{at}".first_bytes(16) }

pub fn date_walk(tab: BrowserTab, ago: Duration) {
  tab.click("Earlier")
  tab.type(time_field, as_typed(Clock.now() - ago))
}

// ## The Trouble table

// The section in each row.
pub fn rows(tab: BrowserTab) -> List<Text> { tab.texts(css("td a")) }

// The call that "It's gone" would make for this trouble, in a table that's drawn now.
pub fn ticking_off(walk_id: Str, section_id: Str, kind_id: Str) -> ExportCall<TroubleToTickOff> {
  row = trouble_on(walk_id, section_id).first_where(it => it.kind_id == kind_id)
    else panic("that trouble doesn't stand")
  Server.conditions.to_tick_off(section_id, kind_id, row.stamp)
}

// ## What the server says

// The logbook's first page, as a steward reads it: newest first, with those that are withdrawn.
pub fn Trail.saved_reports(self, by: Str? = none) -> List<Entry> {
  @steward.send(Server.logbook.everyones(none)).entries.filter(it => by is none or it.author == by)
}

pub fn trouble_on(walk_id: Str, section_id: Str) -> List<Standing> {
  sent = anonymous().send(Server.conditions.walk(walk_id))
  status = sent.walk.sections.first_where(it => it.id == section_id)?.status
  if status is some(:troubled(standing)) { standing } else { [] }
}

// What a visitor is told of each section: its kinds of trouble, or else its status in a word.
pub fn strip(walk_id: Str) -> List<Text> {
  sent = anonymous().send(Server.conditions.walk(walk_id))
  sent.walk.sections.map(section => match section.status {
    :troubled(standing) => in_words(standing)
    :clear(_) => "clear"
    :unknown(_) => "unknown"
    :closed(_, _) => "closed"
    :reopened(_) => "reopened"
  })
}

fn in_words(standing: [Standing]) -> Text {
  standing
    .map(it => if it.blocked_at is none { it.name } else { "blocking {it.name}" })
    .join(" and ")
}
