// These tests break each rule in `State.rules` on purpose. The mutations never do, so nothing else
// would notice if a rule were weakened or removed.

const mud = Kind { name: "Mud", symbol: :mud, lifetime: :days(3) }
const ford = Section { name: "Ford", length: 1.0 }

const noon = Moment.epoch() + 12h

fn report(author_id: Str, walked_at: Moment, findings: List<Finding> = []) -> Report {
  Report { author_id, walk_id: "loop", walked_at, findings, note: "", form_id: "first" }
}

fn closure(starts_at: Moment, ends_at: Moment? = none, lifted_at: Moment? = none) -> Closure {
  Closure { section_id: "ford", reason: "Felling", starts_at, ends_at, lifted_at }
}

// Ann met mud at the ford an hour ago. Sam has withdrawn an earlier report of hers.
fn sample_state() -> State {
  var sample = State {}
  sample.kinds.insert("mud", mud)
  sample.sections.insert("ford", ford)
  sample.walks.insert("loop", Walk { name: "Loop", about: "", section_ids: ["ford"] })
  muddy = Finding {
    section_id: "ford",
    met: [Trouble { kind_id: "mud", note: "", fades_at: none }],
    gone: [],
  }

  sample.reports.insert("ann's", report("ann", noon - 1h, [muddy]))
  sample.reports.insert("withdrawn", Report {
    ..report("ann", noon - 2h, [muddy]),
    withdrawn_by: "sam",
    form_id: "second",
  })

  sample.closures.insert("in force", closure(noon - 2h))
  sample.closures.insert("ended", closure(noon - 2h, ends_at: noon))
  sample.closures.insert("lifted", closure(noon - 2h, lifted_at: noon - 1h))
  sample
}

// Returns whether the rules let this person make this edit. Sam is the only steward.
fn is_allowed(user_id: Str, make_edit: fn(edit State)) -> Bool {
  role = if user_id == "sam" { Role.steward } else { Role.hiker }
  before = sample_state()
  var after = copy before, tx = saved_state.fake_tx(user_id, noon, role.rank())
  make_edit(edit after)
  saved_state.run_rules(before, after, edit tx)
  tx.broken_rule is none
}

test "only a steward can set someone else's name" {
  expect is_allowed(each("ann", "sam"), db => db.names.put("ann", Private("ann", "Ann")))
  expect not is_allowed("bo", db => db.names.put("ann", Private("ann", "Ann")))
}

test "only a steward changes the lists" {
  user_id = each("ann", "sam")
  expect is_allowed(user_id, db => db.kinds.put("bog", mud)) == (user_id == "sam")
  expect is_allowed(user_id, db => db.sections.put("ridge", ford)) == (user_id == "sam")
  expect is_allowed(user_id, db => db.walks.remove("loop")) == (user_id == "sam")
}

test "what a report can name is never erased" {
  expect not is_allowed("sam", db => db.kinds.remove("mud"))
  expect not is_allowed("sam", db => db.sections.remove("ford"))
}

test "nobody reports in someone else's name" {
  expect is_allowed("bo", db => db.reports.put("new", report("bo", noon)))
  expect not is_allowed(each("ann", "sam"), db => db.reports.put("new", report("bo", noon)))
}

test "one filling-in of the form is at most one report" {
  form_id: FormId? = each(some("first"), some("second"), some("third"), none)
  another = Report { ..report("ann", noon), form_id }
  expect is_allowed("ann", db => db.reports.put("new", another)) == (form_id == "third")
  expect not is_allowed("ann", db => {
    for id in ["new", "newer"] { db.reports.put(id, another) }
  })
}

test "no walk is dated in the future" {
  expect not is_allowed("bo", db => db.reports.put("new", report("bo", noon + 1us)))
}

test "a report is never rewritten or erased" {
  user_id = each("ann", "sam")
  expect not is_allowed(user_id, db => db.reports.remove("ann's"))
  expect not is_allowed(user_id, db => db.reports.put("ann's", report("ann", noon - 1h)))
}

fn may_clear(section_id: Str, report_id: Str, kind_id: Str, walked_at: Moment) -> Bool {
  finding = Finding { section_id, met: [], gone: [SightingId { report_id, kind_id }] }
  is_allowed("bo", db => db.reports.put("new", report("bo", walked_at, [finding])))
}

test "a walk only clears trouble that was on its sections before it" {
  expect may_clear("ford", "ann's", "mud", noon - 1h)
  expect not may_clear("ford", "ann's", "mud", noon - 61m)
  expect not may_clear("ridge", "ann's", "mud", noon)
  expect not may_clear("ford", "a later one", "mud", noon)
  expect not may_clear("ford", "ann's", "tree", noon)
}

fn may_ease(section_id: Str, kind_id: Str, got_past: GotPast, walked_at: Moment) -> Bool {
  finding = Finding {
    section_id,
    met: [Trouble { kind_id, note: "", fades_at: none, got_past }],
    gone: [],
    eased: [SightingId { report_id: "ann's", kind_id: "mud" }],
  }

  is_allowed("bo", db => db.reports.put("new", report("bo", walked_at, [finding])))
}

test "a walk only eases earlier trouble on its sections that it got past" {
  expect may_ease("ford", "mud", :yes, noon - 1h)
  expect not may_ease("ford", "mud", :yes, noon - 61m)
  expect not may_ease("ridge", "mud", :yes, noon)
  expect not may_ease("ford", "tree", :yes, noon)
  expect not may_ease("ford", "mud", each(:no, :not_sure), noon)
}

fn may_withdraw(user_id: Str, in_name_of: Str) -> Bool {
  is_allowed(user_id, db => {
    _ = db.reports.update("ann's", it => { it.withdrawn_by = in_name_of })
  })
}

test "only its author or a steward withdraws a report, and in their own name" {
  expect may_withdraw("ann", "ann") and may_withdraw("sam", "sam")
  expect not may_withdraw("bo", "bo") and not may_withdraw("sam", "ann")
}

test "a withdrawal is never undone, or put in another name" {
  user_id = each("ann", "sam")
  new_name: Text? = each(some("ann"), none)
  expect not is_allowed(user_id, db => {
    _ = db.reports.update("withdrawn", it => { it.withdrawn_by = new_name })
  })
}

test "a new report isn't already withdrawn" {
  withdrawn = Report { ..report("bo", noon), withdrawn_by: each("bo", "sam") }
  expect not is_allowed("bo", db => db.reports.put("new", withdrawn))
}

fn lift(edit db: State, id: Str, at: Moment?) {
  _ = db.closures.update(id, it => { it.lifted_at = at })
}

test "only a steward closes a section or lifts a closure" {
  user_id = each("ann", "sam")
  expect is_allowed(user_id, db => db.closures.put("new", closure(noon))) == (user_id == "sam")
  expect is_allowed(user_id, db => lift(edit db, "in force", noon)) == (user_id == "sam")
}

test "no report or withdrawal changes a closure" {
  expect not is_allowed("sam", db => {
    db.reports.put("new", report("sam", noon))
    lift(edit db, "in force", noon)
  })
}

test "a new closure starts now or later, and ends after that" {
  added = each(closure(noon - 1us), closure(noon, ends_at: noon), closure(noon, lifted_at: noon))
  expect not is_allowed("sam", db => db.closures.put("new", added))
}

test "a closure only changes by being lifted before it has ended" {
  expect not is_allowed("sam", db => db.closures.remove("in force"))
  expect not is_allowed("sam", db => db.closures.put("in force", closure(noon, lifted_at: noon)))
  expect not is_allowed("sam", db => lift(edit db, "in force", noon - 3h))
  expect not is_allowed("sam", db => lift(edit db, "ended", noon))
  expect not is_allowed("sam", db => lift(edit db, "lifted", noon))
  expect not is_allowed("sam", db => lift(edit db, "lifted", none))
}
