// What the server saves, and the rules that it follows. Rows are held in memory, and each change is
// synced to a log on disk before the reply is sent.
import calls
import system
import server/members
import server/private_rows { Private }
import server/saved_state
import server/store
import ../share/trouble { Lifetime, Symbol }
import ./evidence { SightingId }
import ./roles { Role }

// A form shows the message that follows each `where`.
pub type UserName = Text
  where not it.is_blank() and it.char_count() <= 100, "Enter a name of up to 100 characters."

pub type Name = Text
  where not it.is_blank() and it.char_count() <= 60, "Enter a name of up to 60 characters."

pub type Note = Text where it.char_count() <= 500, "Keep this to 500 characters."

pub type Reason = Text
  where not it.is_blank() and it.char_count() <= 200, "Enter a reason of up to 200 characters."

pub type Tenths = Decimal(1)
pub type Kilometers = Tenths where 0.1 <= it <= 999, "Enter a length from 0.1 to 999 km."

// A stretch of trail. Several walks can share one, and then they share its reports too.
pub data Section { name: Name, length: Kilometers }

// Its sections are in the order in which they're walked.
pub data Walk { name: Name, about: Note, section_ids: List<Text> = [] }

// A kind of trouble, such as mud or a fallen tree. One that's retired isn't offered any more.
pub data Kind { name: Name, symbol: Symbol, lifetime: Lifetime, is_retired: Bool = false }

// A hiker's answer to "Could you get past it?".
pub type GotPast = yes | no | not_sure

// `fades_at` is fixed when the report is saved, so editing a kind can't end or revive old trouble.
pub data Trouble { kind_id: Text, note: Note, fades_at: Moment?, got_past: GotPast = :not_sure }

// What a hiker found on one section that they walked. `eased` has the sightings that they got past.
pub data Finding {
  section_id: Text,
  met: List<Trouble>,
  gone: List<SightingId>,
  eased: List<SightingId> = [],
}

// Tells one filling-in of the report form from its author's others. The page picks a random UUID.
pub type FormId = Text where 1 <= it.size <= 36

// A report that has been withdrawn counts for nothing, as if it had never been made.
pub data Report {
  author_id: Text,
  walk_id: Text,
  walked_at: Moment,
  findings: List<Finding>,
  note: Note,
  withdrawn_by: Text? = none,
  saved_at: Moment = Moment.epoch(),  // The default is for reports from before this was kept.
  form_id: FormId? = none,            // So is this one.
}

// A report is `eventful` for a section if it met, cleared or eased trouble there, and is otherwise
// `quiet`.
pub data ReportIndexes {
  author: store.Index<Text>,
  form: store.Index<(Text, Text)>,      // by author, and then by form
  walked: store.Index<(Text, Moment)>,  // by section, and then by the time of the walk
  quiet: store.Index<(Text, Moment)>,   // the same
  eventful: store.Index<Text>,          // by section
}

pub ReportIndexes is store.Indexes<Text, Report> {
  fn add_keys(edit self, _id: Text, report: Report) {
    claim every section_id: Text {
      @eventful.has(section_id)
        == ((old @eventful).has(section_id) or is_eventful(report, section_id))
    }

    claim every key: (Text, Moment) {
      @quiet.has(key)
        == ((old @quiet).has(key) or (is_quiet(report, key.0) and report.walked_at == key.1))
    }

    claim every id: Text {
      @author.has(id) == ((old @author).has(id) or id == report.author_id)
    }

    claim every key: (Text, Text) {
      @form.has(key) == ((old @form).has(key) or is_from_form(report, key.0, key.1))
    }

    @author.add(report.author_id)
    if report.form_id is some(form_id) { @form.add((report.author_id, form_id)) }
    if report.withdrawn_by is not none { return }
    for finding in report.findings {
      @walked.add((finding.section_id, report.walked_at))
      if finding.met.is_empty() and finding.gone.is_empty() and finding.eased.is_empty() {
        @quiet.add((finding.section_id, report.walked_at))
      } else {
        @eventful.add(finding.section_id)
      }
    }
  }
}

pub spec fn is_from_form(report: Report, author_id: Str, form_id: Str) -> Bool {
  report.author_id == author_id and report.form_id is some(id) and id == form_id
}

pub spec fn is_eventful(report: Report, section_id: Str) -> Bool {
  report.withdrawn_by is none and any finding in report.findings {
    finding.section_id == section_id
      and finding.met.size + finding.gone.size + finding.eased.size > 0
  }
}

pub spec fn is_quiet(report: Report, section_id: Str) -> Bool {
  report.withdrawn_by is none and any finding in report.findings {
    finding.section_id == section_id
      and finding.met.size + finding.gone.size + finding.eased.size == 0
  }
}

// A steward's shutting of a section. `ends_at` is none if it lasts until it's lifted.
pub data Closure {
  section_id: Text,
  reason: Reason,
  starts_at: Moment,
  ends_at: Moment?,
  lifted_at: Moment? = none,
}

// Whether it hasn't been lifted, and doesn't end by then.
pub fn Closure.outlasts(self, at: Moment) -> Bool {
  // Lifting and the rules that judge it both call this.
  claim result == (@lifted_at is none and if @ends_at is some(end) { at < end })

  @lifted_at is none and not (@ends_at is some(end) and end <= at)
}

pub data ClosureIndexes { section: store.Index<Text> }

pub ClosureIndexes is store.Indexes<Text, Closure> {
  fn add_keys(edit self, _id: Text, closure: Closure) { @section.add(closure.section_id) }
}

pub type State {
  // By user id. Only `access.name_of` can read one.
  pub names: store.Table<Text, Private<UserName>> = store.Table(),
  pub walks: store.Table<Text, Walk> = store.Table(),
  pub sections: store.Table<Text, Section> = store.Table(),
  pub kinds: store.Table<Text, Kind> = store.Table(),
  pub reports: store.Table<Text, Report, store.InMemory, ReportIndexes> = store.Table(),
  pub closures: store.Table<Text, Closure, store.InMemory, ClosureIndexes> = store.Table(),
}

pub State is store.Tables

// Anyone may read a walk, a section or a kind, so these don't ask who the user is.
pub fn State.walk(self, id: Str) -> Walk {
  @walks.get(id) else fail calls.not_found("That walk isn't listed any more.")
}

pub fn State.section(self, id: Str) -> Section {
  @sections.get(id) else fail calls.not_found("There's no such section.")
}

pub fn State.kind(self, id: Str) -> Kind {
  @kinds.get(id) else fail calls.not_found("There's no such kind of trouble.")
}

// This may be withdrawn, so ask `access.may_read` before showing it.
pub fn State.report(self, id: Str) -> Report {
  @reports.get(id) else fail calls.not_found("There's no such report.")
}

// Counts the reports that came from this filling-in of the form, even if they've been withdrawn.
pub fn State.times_saved(self, author_id: Str, form_id: Str) -> Int {
  @reports.count_by(it => it.form, (author_id, form_id))
}

// Returns when this trouble was seen, or none if it was never reported on this section.
pub fn State.seen_at(self, section_id: Str, id: SightingId) -> Moment? {
  // The check on a new report and the rule that judges it both call this.
  claim if result is some(at) {
    @reports.row(id.report_id) is some(saved)
      and saved.walked_at == at
      and any it in saved.findings {
        it.section_id == section_id and any met in it.met { met.kind_id == id.kind_id }
      }
  }

  // `submit` refuses a report that has a section twice, so only the first is looked at.
  claim if result is none and @reports.row(id.report_id) is some(saved) {
    every j, it in saved.findings {
      if it.section_id == section_id
          and (every i in 0..j { saved.findings[i].section_id != section_id }) {
        every met in it.met { met.kind_id != id.kind_id }
      }
    }
  }

  try @reports.read(id.report_id, report => report.seen_at(section_id, id.kind_id))
}

fn Report.seen_at(self, section_id: Str, kind_id: Str) -> Moment? {
  finding = try @findings.first_where(it => it.section_id == section_id)
  if finding.met.any(it => it.kind_id == kind_id) { @walked_at } else { none }
}

pub const database = saved_state.Database<State>.new()

// Users sign in with an email address that they've shown is theirs. Their session is in a cookie.
pub const store_options: saved_state.Options = saved_state.Options {
  members: members.Options {
    token_transport: :cookie,
    names: :confirmed_emails,
    // Any admin can demote or disable the rest, so that one who leaves can be removed.
    top_role: Role.admin.rank(),
  },
  // Withdrawing all of an account's reports is one change, however much they hold. Any other is
  // bounded by the size of its request.
  max_change_bytes: system.no_limit,
}

pub State is saved_state.Stored {
  keeps_members = true
  keeps_jobs = true
  staff_role = Role.steward.rank()  // The lowest rank for an export that takes `Staff`.

  // This runs after every change, whichever mutation, job or sign-up made it. If a rule is broken,
  // nothing is saved. Each `proved require` has the prover show that no change can break its rule.
  // That only works in this function itself, so the groups below can't be functions of their own.
  fn rules(before: State, after: State, edit tx: saved_state.Tx) {
    State { names, walks, sections, kinds, reports, closures } = after
    is_steward = tx.role >= Role.steward.rank()

    // ## Names

    only_own_name = names.all_changes(before.names, (member_id, _, _) => member_id == tx.user_id)
    tx.guard_rule("only a steward can set someone else's name", only_own_name or is_steward)

    // ## The lists of walks, sections and kinds

    lists_are_untouched = kinds.all_changes(before.kinds, (_, _, _) => false)
      and walks.all_changes(before.walks, (_, _, _) => false)
      and sections.all_changes(before.sections, (_, _, _) => false)
    kept_who_may_list =
      tx.keeps_rule("only a steward changes the lists", is_steward or lists_are_untouched)
    proved require kept_who_may_list

    nothing_is_erased = kinds.all_changes(before.kinds, (_, _, kind) => kind is not none)
      and sections.all_changes(before.sections, (_, _, section) => section is not none)
    kept_nothing_erased = tx.keeps_rule("what a report can name is never erased", nothing_is_erased)
    proved require kept_nothing_erased

    // ## Reports

    is_author = reports.all_new_values(before.reports, it => it.author_id, id => id == tx.user_id)
    kept_true_author = tx.keeps_rule("nobody reports in someone else's name", is_author)
    proved require kept_true_author

    is_saved_once = reports.all_changes(before.reports, (_, old_report, new_report) => {
      report = new_report else return true
      old_report is not none
        or (report.form_id is some(id) and after.times_saved(report.author_id, id) == 1)
    })

    kept_one_per_form =
      tx.keeps_rule("one filling-in of the form is at most one report", is_saved_once)
    proved require kept_one_per_form

    is_past = reports.all_new_values(before.reports, it => it.walked_at, at => at <= tx.now)
    kept_walk_in_past = tx.keeps_rule("no walk is dated in the future", is_past)
    proved require kept_walk_in_past

    stays_as_written = reports.all_changes(before.reports, (_, old_report, new_report) => {
      written = old_report else return true
      new_report == Report { ..written, withdrawn_by: tx.user_id }
    })

    kept_as_written = tx.keeps_rule("a report is never rewritten or erased", stays_as_written)
    proved require kept_as_written

    // ## What a report clears or eases

    clears_fairly = reports.all_changes(before.reports, (_, old_report, new_report) => {
      report = new_report else return true
      old_report is not none or before.had_all_that_is_cleared_by(report)
    })

    kept_fair_clearing =
      tx.keeps_rule("a walk only clears trouble that was on its sections before it", clears_fairly)
    proved require kept_fair_clearing

    eases_fairly = reports.all_changes(before.reports, (_, old_report, new_report) => {
      report = new_report else return true
      old_report is not none or before.had_all_that_is_eased_by(report)
    })

    kept_fair_easing = tx.keeps_rule(
      "a walk only eases earlier trouble on its sections that it got past",
      eases_fairly,
    )
    proved require kept_fair_easing

    // ## Withdrawals

    only_own_reports = reports.all_old_rows(before.reports, it => it.author_id == tx.user_id)
    kept_who_may_withdraw = tx.keeps_rule(
      "only its author or a steward withdraws a report",
      only_own_reports or is_steward,
    )
    proved require kept_who_may_withdraw

    starts_in_force = reports.all_changes(before.reports, (_, old_report, new_report) => {
      old_report is not none or new_report?.withdrawn_by is none
    })

    kept_starting_in_force = tx.keeps_rule("a new report isn't already withdrawn", starts_in_force)
    proved require kept_starting_in_force

    is_withdrawn_once = reports.all_old_rows(before.reports, it => it.withdrawn_by is none)
    kept_withdrawal_final =
      tx.keeps_rule("a withdrawal is never undone, or put in another name", is_withdrawn_once)
    proved require kept_withdrawal_final

    // ## Closures

    closures_are_untouched = closures.all_changes(before.closures, (_, _, _) => false)
    kept_who_may_close = tx.keeps_rule(
      "only a steward closes a section or lifts a closure",
      is_steward or closures_are_untouched,
    )
    proved require kept_who_may_close

    reports_are_untouched = reports.all_changes(before.reports, (_, _, _) => false)
    kept_apart_from_reports = tx.keeps_rule(
      "no report or withdrawal changes a closure",
      reports_are_untouched or closures_are_untouched,
    )
    proved require kept_apart_from_reports

    lies_ahead = closures.all_changes(before.closures, (_, old_closure, new_closure) => {
      closure = new_closure else return true
      old_closure is not none
        or (tx.now <= closure.starts_at and closure.outlasts(closure.starts_at))
    })

    kept_closure_ahead =
      tx.keeps_rule("a new closure starts now or later, and ends after that", lies_ahead)
    proved require kept_closure_ahead

    is_only_lifted = closures.all_changes(before.closures, (_, old_closure, new_closure) => {
      planned = old_closure else return true
      planned.outlasts(tx.now) and new_closure == Closure { ..planned, lifted_at: tx.now }
    })

    kept_only_lifted =
      tx.keeps_rule("a closure only changes by being lifted before it has ended", is_only_lifted)
    proved require kept_only_lifted
  }
}

fn State.had_all_that_is_cleared_by(self, report: Report) -> Bool {
  report.findings.all(finding => {
    finding.gone.all(id => @seen_at(finding.section_id, id) is some(at) and at <= report.walked_at)
  })
}

fn State.had_all_that_is_eased_by(self, report: Report) -> Bool {
  report.findings.all(finding => finding.eased.all(id => {
    finding.met.any(it => it.kind_id == id.kind_id and it.got_past is :yes)
      and @seen_at(finding.section_id, id) is some(at)
      and at <= report.walked_at
  }))
}
