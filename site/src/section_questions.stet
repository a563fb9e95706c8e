// What the report form asks about one section.
import ../../src/conditions { History, SectionStatus, Standing }
import ../../src/evidence { Sighting }
import ../../src/kinds { ListedKind }
import ./answers { Answer, Answers, is_after_walk }
import ./standing_trouble { StandingTrouble }
import ./summary
import ./symbols { SymbolIcon }

// `walked` has the answers for each section that's ticked.
pub view SectionQuestions(
  section: SectionStatus,
  history: History,
  all_kinds: [ListedKind],
  walked_at: Moment?,
  edit walked: Map<Text, Answers>,
) {
  live is_walked = @walked.has(section.id)
  live outcome = @walked.get(section.id)?.outcome(history, walked_at)

  fn tick(is_ticked: Bool) {
    if is_ticked { @walked[section.id] = Answers() } else { _ = @walked.swap_remove(section.id) }
  }

  <li class="card stack" class.walked={@is_walked}>
    <div class="row">
      <label>
        <input
          type="checkbox"
          checked={@is_walked}
          on.change={tick(checked)}
          on.keydown={ignore_enter(event)}
        />
        {section.name}
      </label>
      if @outcome is some(outcome) {
        <span class="badge {outcome.tone}">{outcome.label}</span>
      } else {
        <span class="muted">"Now: {summary.finding(section)}"</span>
      }
    </div>
    if @outcome is some(:too_early) {
      <p class="alert warning" role="status">
        "Trouble that has since ended was still reported here when you walked, so this section will show as unknown."
      </p>
    }
    if @is_walked {
      for standing in summary.trouble(section) {
        <OldTrouble
          place={section.name}
          standing={standing}
          sightings={summary.of_kind(history.standing, standing.kind_id)}
          walked_at={walked_at}
          given={edit @walked[section.id]}
        />
      }
      <NewTrouble section={section} all_kinds={all_kinds} given={edit @walked[section.id]}/>
      <NoteFields place={section.name} all_kinds={all_kinds} given={edit @walked[section.id]}/>
    }
  </li>
}

table label(answer: Answer) -> Str {
  :still_there => "Still there"
  :gone        => "Gone"
  :not_sure    => "Not sure"
}

view OldTrouble(
  place: Str,
  standing: Standing,
  sightings: [Sighting],
  walked_at: Moment?,
  edit given: Answers,
) {
  live chosen = @given.about(standing.kind_id)
  live staying = sightings.filter(sighting => not @given.clears(sighting, walked_at))

  <StandingTrouble standing={standing} sightings={sightings}>
    <div class="segmented" role="group" aria-label="{standing.name} at {place}">
      for answer in Answer.all {
        <button
          type="button"
          aria-label="{label(answer)}: {standing.name} at {place}"
          aria-pressed={@chosen == answer}
          on.click={@given.give(standing.kind_id, sightings, answer)}
        >
          {label(answer)}
        </button>
      }
    </div>
    if @chosen is :gone and not @staying.is_empty() {
      <p class="alert warning" role="status">
        if @staying.all(sighting => is_after_walk(sighting, walked_at)) {
          "Someone saw this after your walk, so their report stays."
        } else {
          "Someone has reported this again since you answered, so their report stays. If that's gone too, press Gone again."
        }
      </p>
    }
  </StandingTrouble>
}

view NewTrouble(section: SectionStatus, all_kinds: [ListedKind], edit given: Answers) {
  live asked = summary.trouble(section).map(standing => standing.kind_id)

  // A kind that's retired after it was picked stays on offer, so that it can be unpicked.
  live offered = all_kinds.filter(
    kind => not @asked.has(kind.id) and (not kind.is_retired or @given.has_met(kind.id))
  )

  if not @offered.is_empty() {
    <p class="muted">
      if @asked.is_empty() { "Did you meet any trouble?" } else { "Anything else?" }
    </p>
    <div class="row kinds">
      for kind in @offered {
        <button
          type="button"
          aria-label="{kind.details.name} met at {section.name}"
          aria-pressed={@given.has_met(kind.id)}
          on.click={@given.set_met(kind.id, not @given.has_met(kind.id))}
        >
          <SymbolIcon symbol={kind.details.symbol}/>
          {kind.details.name}
        </button>
      }
    </div>
  }
}

view NoteFields(place: Str, all_kinds: [ListedKind], edit given: Answers) {
  for i, met in @given.met {
    name = all_kinds.first_where(kind => kind.id == met.kind_id)?.details.name else continue
    <input
      aria-label="Note on {name} at {place}"
      placeholder="{name}: where, and how bad?"
      maxlength="500"
      value={edit @given.met[i].note}
      on.keydown={ignore_enter(event)}
    />
  }
}

// Enter in a field would send the report, and call clear each ticked section that has no answer
// yet.
pub fn ignore_enter(pressed: KeyEvent) {
  if pressed.key == "Enter" { pressed.prevent_default() }
}
