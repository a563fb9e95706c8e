// Writing reports, and withdrawing them.
import calls
import server/backend { Staff, Tx, User }
import ../share/reporting { already_saved, days_to_report }
import ../share/trouble { Lifetime }
import ./access
import ./allowance
import ./evidence { Sighting, SightingId }
import ./state { Finding, FormId, GotPast, Note, Report, State, Trouble, Walk }
import ./visits

pub data Met { key kind_id: Text, note: Note = "", got_past: GotPast = :not_sure }

// There's no way to say "clear everything". `gone` has to name each sighting, by an id that can't
// be guessed, so nobody can clear trouble from a report that hasn't reached them. So does `eased`.
pub data Walked {
  section_id: Text,
  met: List<Met> = [],
  gone: List<SightingId> = [],
  eased: List<SightingId> = [],
}

// `walked_at` is none for a walk that has just ended, so that a device's wrong clock doesn't
// matter.
pub data NewReport {
  form_id: FormId,
  walk_id: Text,
  walked_at: Moment?,
  sections: List<Walked>,
  note: Note = "",
}

export mutation submit(edit db: State, edit tx: Tx, report: NewReport) -> Text {
  claim succeeds
    == (is_valid(old db, report, tx.now)
      and not was_saved(old db, tx.user_id, report.form_id)
      and not allowance.is_used_up(old db, tx.user_id, tx.now))
  claim if succeeds {
    db.reports.row(result) is some(saved) and is_saved_as_sent(old db, report, saved, tx.now)
  }

  claim if succeeds { db.reports.differs_only_at(old db.reports, result) }
  claim if succeeds { (old db).reports.row(result) is none }

  // Every other save waits for this one, so it mustn't read a section's history over and over.
  claim visits.to_section.calls.size <= report.sections.size

  // This comes first, since any other refusal would have the hiker mend the form and try again.
  check_is_new(db, tx.user_id, report.form_id)
  if allowance.is_used_up(db, tx.user_id, tx.now) {
    fail calls.invalid("You've reported as much as one account can in a day. Send this tomorrow.")
  }

  walked_at = report.walked_at else tx.now
  check_time(walked_at, tx.now)
  check_sections(db, db.walk(report.walk_id), report.sections)
  for walked in report.sections { check_kinds(db, walked, tx.now) }

  findings = report.sections.map(walked => to_finding(db, walked, walked_at))
  id = tx.new_id()
  db.reports.insert(id, Report {
    author_id: tx.user_id,
    walk_id: report.walk_id,
    walked_at,
    findings,
    note: report.note,
    saved_at: tx.now,
    form_id: report.form_id,
  })

  id
}

// Refuses a form that has been saved, just as `submit` would.
export query check_unsaved(user: User, db: State, form_id: FormId) {
  claim fails == was_saved(db, user.id, form_id)

  check_is_new(db, user.id, form_id)
}

// A report never changes, so its id is enough to say what the person saw.
export mutation withdraw(user: User, edit db: State, id: Text) {
  claim succeeds
    == ((old db).reports.row(id) is some(saved) and access.is_author_or_steward(user, saved))
  claim if succeeds { db.reports.row(id)?.withdrawn_by is not none }
  claim db.reports.differs_only_at(old db.reports, id)

  report = access.report_to_withdraw(db, user, id)
  if report.withdrawn_by is none {
    db.reports.put(id, Report { ..report, withdrawn_by: user.id })
  }
}

// `in_force` counts their reports that haven't been withdrawn.
pub data Author { name: Text, in_force: Int }

// For a steward to confirm `withdraw_all`.
export query author_of(staff: Staff, db: State, id: Text) -> Author {
  author_id = db.report(id).author_id
  name = access.name_of(db, User.of_staff(staff), author_id)
    else panic("every account is saved with a name")
  Author { name, in_force: in_force_by(db, author_id).size }
}

// Withdraws every report by this one's author. It doesn't take the count that the steward saw,
// since an account that kept on reporting could then never be dealt with.
export mutation withdraw_all(_: Staff, edit db: State, edit tx: Tx, id: Text) {
  claim succeeds == ((old db).reports.row(id) is not none)
  claim if (old db).reports.row(id) is some(picked) {
    every other: Text {
      is_kept_or_withdrawn(
        (old db).reports.row(other),
        db.reports.row(other),
        picked.author_id,
        tx.user_id,
      )
    }
  }

  for each_id in in_force_by(db, db.report(id).author_id) {
    _ = db.reports.update(each_id, report => { report.withdrawn_by = tx.user_id })
  }
}

fn in_force_by(db: State, author_id: Str) -> List<Text> {
  claim every id: Text {
    result.has(id)
      == (db.reports.row(id) is some(it) and it.author_id == author_id and it.withdrawn_by is none)
  }

  db.reports.all_with_key(it => it.author, author_id).keys().filter(id => not is_withdrawn(db, id))
}

fn check_is_new(db: State, author_id: Str, form_id: Str) {
  claim fails == was_saved(db, author_id, form_id)

  if db.times_saved(author_id, form_id) > 0 {
    fail calls.invalid(
      "This report was already saved. Anything that you've changed since needs a new report."
    ).with_code(already_saved)
  }
}

fn check_time(walked_at: Moment, now: Moment) {
  if walked_at > now {
    fail calls.invalid("That time hasn't come yet. Say when you really walked.")
  }

  if now - walked_at > 24h * days_to_report {
    fail calls.invalid("A walk has to be reported within {days_to_report} days.")
  }
}

fn check_sections(db: State, walk: Walk, sections: [Walked]) {
  claim succeeds == are_on_the_walk(walk, sections)

  ids = sections.map(walked => walked.section_id)
  if ids.is_empty() {
    fail calls.invalid("Tick at least one section that you walked.")
  }

  if has_repeats(ids) { fail calls.invalid("That report has a section twice.") }
  for id in ids {
    if not walk.section_ids.has(id) {
      fail calls.invalid("{db.section(id).name} is no longer part of this walk.")
    }
  }
}

// Where a retired kind still stands, a hiker has to be able to say that it's still there.
fn check_kinds(db: State, walked: Walked, now: Moment) {
  claim succeeds == can_be_met(db, walked, now)
  claim visits.to_section.calls.size <= 1

  if walked.met.all(trouble => not db.kind(trouble.kind_id).is_retired) { return }

  standing = standing_kinds(db, walked.section_id, now)
  for trouble in walked.met {
    kind = db.kind(trouble.kind_id)
    if kind.is_retired and not standing.has(trouble.kind_id) {
      fail calls.invalid("The stewards no longer take reports of {kind.name}.")
    }
  }
}

fn standing_kinds(db: State, section_id: Str, now: Moment) -> Set<Text> {
  claim every kind_id: Text {
    result.has(kind_id) == kind_stands(db, section_id, kind_id, now)
  }

  :troubled(standing, _) = visits.condition(db, section_id, now) else return Set<Text>()
  Set.of(standing.map(sighting => sighting.id.kind_id))
}

fn to_finding(db: State, walked: Walked, walked_at: Moment) -> Finding {
  claim succeeds == can_be_saved(db, walked, walked_at)
  claim if succeeds { is_found_as_sent(db, walked, result, walked_at) }

  claim if succeeds {
    every id in result.gone {
      db.seen_at(result.section_id, id) is some(at) and at <= walked_at
    }
  }

  claim if succeeds {
    every id in result.eased {
      (any it in result.met { it.kind_id == id.kind_id and it.got_past is :yes })
        and db.seen_at(result.section_id, id) is some(at)
        and at <= walked_at
    }
  }

  Walked { section_id, met, gone, eased } = walked
  if has_repeats(met.map(it => it.kind_id)) or has_repeats(gone) or has_repeats(eased) {
    fail calls.invalid("That report has the same trouble twice.")
  }

  if not eased.all(id => met.any(it => it.kind_id == id.kind_id and it.got_past is :yes)) {
    fail calls.invalid("That report eases trouble without saying that you got past it.")
  }

  now_gone = within_reach(db, section_id, gone, walked_at, "gone")
  now_eased = within_reach(db, section_id, eased, walked_at, "passable")

  var troubles = List<Trouble>()
  for trouble in met {
    fades_at = fading_time(db.kind(trouble.kind_id).lifetime, walked_at)
    troubles.push(Trouble {
      kind_id: trouble.kind_id,
      note: trouble.note,
      fades_at,
      got_past: trouble.got_past,
    })
  }

  Finding { section_id, met: troubles, gone: now_gone, eased: now_eased }
}

// Returns the sightings that a walk clears or eases, out of those that it names. A report may be
// withdrawn while a form shows its trouble. That's left out, since checking such a sighting would
// tell anyone what the report said.
fn within_reach(
  db: State,
  section_id: Str,
  named: [SightingId],
  walked_at: Moment,
  reported_as: Str,
) -> List<SightingId> {
  claim succeeds == every id in named {
    was_taken_back(db, id) or can_be_reached(db, section_id, id, walked_at)
  }

  claim if succeeds { are_as_named(db, named, result) }

  in_force = named.filter(id => not is_withdrawn(db, id.report_id))
  for id in in_force { check_can_reach(db, section_id, id, walked_at, reported_as) }
  in_force
}

fn is_withdrawn(db: State, report_id: Str) -> Bool {
  db.reports.read(report_id, report => report.withdrawn_by is not none) == true
}

// It's fine if the trouble has faded since, or if someone else has cleared or eased it too.
fn check_can_reach(
  db: State,
  section_id: Str,
  id: SightingId,
  walked_at: Moment,
  reported_as: Str,
) {
  claim succeeds == can_be_reached(db, section_id, id, walked_at)

  place = db.section(section_id).name
  seen_at =
    db.seen_at(section_id, id) else fail calls.invalid("That trouble wasn't reported on {place}.")
  if seen_at > walked_at {
    fail calls.invalid(
      "{db.kind(id.kind_id).name} was seen on {place} after your walk, so you can't report it {reported_as}."
    )
  }
}

fn fading_time(lifetime: Lifetime, seen_at: Moment) -> Moment? {
  match lifetime {
    :days(count) => seen_at + 24h * count
    :until_cleared => none
  }
}

fn has_repeats<T: Key + Copy + Owned>(items: [T]) -> Bool {
  claim result == any j in 0..items.size {
    any i in 0..j { items[i] == items[j] }
  }

  Set.of(items).size < items.size
}

// ## What must never happen to a hiker

// Sawing up a tree never wipes out a warning of something else, or of a tree somewhere else. This
// requires what `submit` claims, and what `conditions.to_tick_off` and the page's
// `tick_off.to_report` claim of what's gone.
pub proof fn ticking_off_leaves_other_trouble(
  before: State,
  after: State,
  sent: NewReport,
  id: Text,
  kind_id: Text,
  now: Moment,
) {
  require before.reports.row(id) is none and after.reports.differs_only_at(before.reports, id)
  require after.reports.row(id) is some(saved) and is_saved_as_sent(before, sent, saved, now)
  require sent.sections is [only] and every it in only.gone { it.kind_id == kind_id }
  claim every section_id: Text {
    every it: Sighting {
      if visits.stands(before, section_id, it, now)
          and (section_id != sent.sections[0].section_id or it.id.kind_id != kind_id) {
        visits.stands(after, section_id, it, now)
      }
    }
  }
}

// ## What the claims mean
// These follow NOTES.md's words, and not the code above.

spec fn is_valid(db: State, sent: NewReport, now: Moment) -> Bool {
  walk = db.walks.row(sent.walk_id) else return false
  walked_at = sent.walked_at else now
  walked_at <= now
    and now - walked_at <= 24h * 14
    and are_on_the_walk(walk, sent.sections)
    and every walked in sent.sections {
      can_be_saved(db, walked, walked_at) and can_be_met(db, walked, now)
    }
}

spec fn was_saved(db: State, author_id: Str, form_id: Str) -> Bool {
  any id: Text {
    db.reports.row(id) is some(saved) and state.is_from_form(saved, author_id, form_id)
  }
}

spec fn are_on_the_walk(walk: Walk, sections: [Walked]) -> Bool {
  sections.size > 0 and every j, walked in sections {
    walk.section_ids.has(walked.section_id)
      and every i in 0..j { sections[i].section_id != walked.section_id }
  }
}

spec fn can_be_saved(db: State, sent: Walked, walked_at: Moment) -> Bool {
  kinds_are_listed_once = every j, met in sent.met {
    db.kinds.row(met.kind_id) is not none and every i in 0..j { sent.met[i].kind_id != met.kind_id }
  }

  eases_only_by_yes = every id in sent.eased {
    any met in sent.met { met.kind_id == id.kind_id and met.got_past is :yes }
  }

  kinds_are_listed_once
    and eases_only_by_yes
    and can_be_named(db, sent.section_id, sent.gone, walked_at)
    and can_be_named(db, sent.section_id, sent.eased, walked_at)
}

spec fn can_be_named(db: State, section_id: Str, ids: [SightingId], walked_at: Moment) -> Bool {
  every j, id in ids {
    (was_taken_back(db, id) or can_be_reached(db, section_id, id, walked_at))
      and every i in 0..j { ids[i] != id }
  }
}

spec fn can_be_reached(db: State, section_id: Str, id: SightingId, walked_at: Moment) -> Bool {
  db.sections.row(section_id) is not none
    and db.seen_at(section_id, id) is some(at)
    and at <= walked_at
}

spec fn can_be_met(db: State, sent: Walked, now: Moment) -> Bool {
  every met in sent.met {
    db.kinds.row(met.kind_id) is some(kind)
      and (not kind.is_retired or kind_stands(db, sent.section_id, met.kind_id, now))
  }
}

spec fn kind_stands(db: State, section_id: Str, kind_id: Str, now: Moment) -> Bool {
  any it: Sighting {
    it.id.kind_id == kind_id and visits.stands(db, section_id, it, now)
  }
}

spec fn is_saved_as_sent(db: State, sent: NewReport, saved: Report, now: Moment) -> Bool {
  saved.walk_id == sent.walk_id
    and saved.form_id == sent.form_id
    and saved.walked_at == (sent.walked_at else now)
    and saved.saved_at == now
    and saved.note == sent.note
    and saved.findings.size == sent.sections.size
    and every i, walked in sent.sections {
      is_found_as_sent(db, walked, saved.findings[i], saved.walked_at)
    }
}

spec fn is_found_as_sent(db: State, sent: Walked, saved: Finding, walked_at: Moment) -> Bool {
  saved.section_id == sent.section_id
    and are_as_named(db, sent.gone, saved.gone)
    and are_as_named(db, sent.eased, saved.eased)
    and saved.met.size == sent.met.size
    and every i, met in sent.met { is_met_as_sent(db, met, saved.met[i], walked_at) }
}

// A fallen tree gets no time to fade, and mud's is counted from the walk.
spec fn is_met_as_sent(db: State, sent: Met, saved: Trouble, walked_at: Moment) -> Bool {
  kind = db.kinds.row(sent.kind_id) else return false
  saved.kind_id == sent.kind_id
    and saved.note == sent.note
    and saved.got_past == sent.got_past
    and match kind.lifetime {
      :until_cleared => saved.fades_at is none
      :days(count) => saved.fades_at == walked_at + 24h * count
    }
}

// What's saved as gone or eased is what the hiker named, and not whatever stands when the report
// arrives.
spec fn are_as_named(db: State, sent: [SightingId], saved: [SightingId]) -> Bool {
  every id: SightingId {
    saved.has(id) == (sent.has(id) and not was_taken_back(db, id))
  }
}

spec fn was_taken_back(db: State, id: SightingId) -> Bool {
  db.reports.row(id.report_id) is some(report) and report.withdrawn_by is not none
}

// That author's reports that were in force are withdrawn in the steward's name, and no others
// change.
spec fn is_kept_or_withdrawn(
  before: Report?,
  after: Report?,
  author_id: Str,
  steward_id: Text,
) -> Bool {
  if before is some(report) and report.author_id == author_id and report.withdrawn_by is none {
    after == Report { ..report, withdrawn_by: steward_id }
  } else {
    after == before
  }
}
