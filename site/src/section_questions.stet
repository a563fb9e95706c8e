// What the report form asks about one section.
import ../../src/evidence { Sighting }
import ../../src/histories { History }
import ../../src/kinds { ListedKind }
import ../../src/state { GotPast }
import ../../src/strips { SectionStatus }
import ./answers { Answer, Answers, Meeting, is_after_walk }
import ./badge
import ./notes
import ./questions { Question }
import ./summary
import ./symbols { SymbolIcon }
import ./trouble_card { Outlook, TroubleCard }

// `walked` has the answers for each section that's ticked.
pub view SectionQuestions(
  section: SectionStatus,
  history: History,
  all_kinds: [ListedKind],
  walked_at: Moment?,
  edit walked: Map<Text, Answers>,
) {
  live is_walked = @walked.has(section.id)
  live outcome =
    @walked.get(section.id).map(given => badge.outcome(given, section.status, history, walked_at))
  live faded = questions.faded_since_walk(history, walked_at)
  live asked = questions.to_ask(summary.trouble(section), @faded, all_kinds)

  fn tick(is_ticked: Bool) {
    if is_ticked { @walked[section.id] = Answers() } else { _ = @walked.swap_remove(section.id) }
  }

  <li class="card stack" class.walked={@is_walked}>
    <div class="row">
      <label>
        <input
          type="checkbox"
          checked={@is_walked}
          on.change={tick(checked)}
          on.keydown={ignore_enter(event)}
        />
        {section.name}
      </label>
      if @outcome is some(outcome) {
        <span class="badge {outcome.tone}">{outcome.label}</span>
      } else {
        <span class="muted">"Now: {summary.finding(section)}"</span>
      }
    </div>
    if @outcome is some(:too_early) {
      cause = in_words(
        badge.is_before_trouble_ended(@walked[section.id], history, walked_at),
        badge.is_before_reopening(history, walked_at),
      )
      <p class="alert warning" role="status">
        "This section will show as unknown, because you walked it before {cause} had ended."
      </p>
    }
    if @is_walked {
      for question in @asked {
        <OldTrouble
          place={section.name}
          question={question}
          sightings={questions.shown(history, question.kind_id, walked_at)}
          faded={summary.of_kind(@faded, question.kind_id)}
          walked_at={walked_at}
          given={edit @walked[section.id]}
        />
      }
      <NewTrouble
        place={section.name}
        asked={@asked}
        all_kinds={all_kinds}
        given={edit @walked[section.id]}
      />
      <MetTrouble
        section_id={section.id}
        place={section.name}
        history={history}
        all_kinds={all_kinds}
        walked_at={walked_at}
        given={edit @walked[section.id]}
      />
    }
  </li>
}

table in_words(is_trouble: Bool, is_closure: Bool) -> Str {
  true  | true  => "its trouble and its closure"
  true  | false => "its trouble"
  false | _     => "its closure"
}

table label(answer: Answer) -> Str {
  :still_there => "Still there"
  :gone        => "Gone"
  :not_sure    => "Not sure"
}

// `faded` has those of the sightings that have faded since the walk.
view OldTrouble(
  place: Str,
  question: Question,
  sightings: [Sighting],
  faded: [Sighting],
  walked_at: Moment?,
  edit given: Answers,
) {
  live chosen = @given.about(question.kind_id)
  live staying = sightings.filter(sighting => not @given.clears(sighting, walked_at))
  live unanswered = @staying.filter(sighting => not is_after_walk(sighting, walked_at))

  // An answer that was given while it was on offer stays in view until it's changed.
  live offered =
    Answer.all.filter(it => it is not :still_there or question.may_be_met or it == @chosen)

  <TroubleCard name={question.name} symbol={question.symbol} sightings={sightings}>
    if question.standing is some(standing) {
      <Outlook standing={standing}/>
      if not faded.is_empty() {
        verb = if faded.size == 1 { "has" } else { "have" }
        <p class="muted">"{faded.size} of these sightings {verb} faded since your walk"</p>
      }
    } else {
      <p class="muted">"It has faded since your walk"</p>
    }
    <div class="segmented" role="group" aria-label="{question.name} at {place}">
      for answer in @offered {
        <button
          type="button"
          aria-label="{label(answer)}: {question.name} at {place}"
          aria-pressed={@chosen == answer}
          on.click={@given.give(question.kind_id, sightings, answer)}
        >
          {label(answer)}
        </button>
      }
    </div>
    if @chosen is :gone and not @staying.is_empty() {
      <p class="alert warning" role="status">
        if @unanswered.is_empty() {
          "Someone saw this after your walk, so their report stays."
        } else if @unanswered.all(sighting => faded.has(sighting)) {
          "A faded sighting has been added here since you answered. If that was gone too, press Gone again."
        } else {
          "Someone has reported this again since you answered, so their report stays. If that's gone too, press Gone again."
        }
      </p>
    }
  </TroubleCard>
}

view NewTrouble(place: Str, asked: [Question], all_kinds: [ListedKind], edit given: Answers) {
  // A kind that's retired after it was picked stays on offer, so that it can be unpicked.
  live offered = all_kinds.filter(
    kind => asked.all(it => it.kind_id != kind.id)
      and (not kind.is_retired or @given.has_met(kind.id))
  )

  if not @offered.is_empty() {
    <p class="muted">
      if asked.is_empty() { "Did you meet any trouble?" } else { "Anything else?" }
    </p>
    <div class="row kinds">
      for kind in @offered {
        <button
          type="button"
          aria-label="{kind.details.name} met at {place}"
          aria-pressed={@given.has_met(kind.id)}
          on.click={@given.set_met(kind.id, not @given.has_met(kind.id))}
        >
          <SymbolIcon symbol={kind.details.symbol}/>
          {kind.details.name}
        </button>
      }
    </div>
  }
}

view MetTrouble(
  section_id: Str,
  place: Str,
  history: History,
  all_kinds: [ListedKind],
  walked_at: Moment?,
  edit given: Answers,
) {
  for i, met in @given.met {
    name = all_kinds.first_where(kind => kind.id == met.kind_id)?.details.name else continue
    <GettingPast
      place={place}
      name={name}
      met={met}
      history={history}
      walked_at={walked_at}
      given={edit @given}
    />
    <input
      name={notes.note_field(section_id, met.kind_id)}
      aria-label="Note on {name} at {place}"
      placeholder="{name}: where, and how bad?"
      value={edit @given.met[i].note}
      on.keydown={ignore_enter(event)}
    />
  }
}

table got_past_label(answer: GotPast) -> Str {
  :yes      => "Yes"
  :no       => "No"
  :not_sure => "Not sure"
}

view GettingPast(
  place: Str,
  name: Str,
  met: Meeting,
  history: History,
  walked_at: Moment?,
  edit given: Answers,
) {
  live sightings = questions.shown(history, met.kind_id, walked_at)
  live uneased =
    @sightings.filter(it => history.blocking.has(it.id) and not @given.eases(it, walked_at))

  <div class="row getting-past">
    <p><strong>"{name}: "</strong><span>"Could you get past it?"</span></p>
    <div class="segmented" role="group" aria-label="Could you get past {name} at {place}?">
      for answer in GotPast.all {
        <button
          type="button"
          aria-label="{got_past_label(answer)}: getting past {name} at {place}"
          aria-pressed={met.got_past == answer}
          on.click={@given.set_got_past(met.kind_id, @sightings, answer)}
        >
          {got_past_label(answer)}
        </button>
      }
    </div>
  </div>
  if met.got_past is :yes and not @uneased.is_empty() {
    <p class="alert warning" role="status">
      if @uneased.all(sighting => is_after_walk(sighting, walked_at)) {
        "Someone couldn't get past this after your walk, so it still blocks."
      } else {
        "Since you answered, someone has reported no way past this, so it still blocks. If you got past that too, press Yes again."
      }
    </p>
  }
}

// Enter in a field would send the report, and call clear each ticked section that has no answer
// yet.
pub fn ignore_enter(pressed: KeyEvent) {
  if pressed.key == "Enter" { pressed.prevent_default() }
}
