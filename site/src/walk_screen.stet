// One walk in full: its strip, and the evidence for each section.
import icons { Icon }
import ../../src/account
import ../../src/closures { Notice }
import ../../src/conditions
import ../../src/evidence { Sighting }
import ../../src/logbook
import ../../src/strips { SectionStatus }
import ./ago { Ago }
import ./closure_views { CloseButton, ClosureCard }
import ./layout { Layout }
import ./logbook_screens { Entries }
import ./strip { Strip }
import ./summary { Verdict }
import ./trouble_card { Outlook, TroubleCard }

view WalkScreen(id: Text) at "/walks/{id}" in Layout {
  live viewer = await Server.account.viewer()
  live latest = await Server.conditions.walk(id)
  live entries = await Server.logbook.of_walk(id)
  live notices = await Server.closures.of_walk(id)
  live walk = @latest.walk

  <title>{@walk.name}</title>
  <header>
    <hgroup>
      <h1>{@walk.name}</h1>
      <p>"{summary.length(@walk.sections)} · {summary.headline(@walk)}"</p>
    </hgroup>
    if @viewer?.is_steward == true {
      <a class="button" href="/walks/{id}/edit"><Icon name={icons.pencil}/>"Edit walk"</a>
    }
    if not @walk.sections.is_empty() {
      <a class="button primary" href="/walks/{id}/report">
        <Icon name={icons.footprints}/>"Report your walk"
      </a>
    }
  </header>
  if not @walk.about.is_blank() { <p class="about">{@walk.about}</p> }
  if @walk.sections.is_empty() {
    <p class="empty">"A steward hasn't listed this walk's sections yet."</p>
  } else {
    <div class="card stack">
      <Strip walk={@walk}/>
      <p class="row totals">
        for verdict in Verdict.all {
          <span class="status {verdict.tone}">
            "{summary.length(summary.sections_with(@walk, verdict))} {verdict.name}"
          </span>
        }
      </p>
    </div>
    <div class="columns">
      <section>
        <h2>"Section by section"</h2>
        <ol class="route">
          for index, section in @walk.sections {
            // allow(old-index): the number is only drawn, and the row's buttons go by ids.
            <SectionRow
              number={index + 1}
              section={section}
              sightings={@latest.sightings[section.id]}
              notices={@notices.filter(it => it.section_id == section.id)}
              is_steward={@viewer?.is_steward == true}
            />
          }
        </ol>
      </section>
      <section><h2>"Latest reports"</h2><Entries entries={@entries}/></section>
    </div>
  }
}

view SectionRow(
  number: Int,
  section: SectionStatus,
  sightings: [Sighting],
  notices: [Notice],
  is_steward: Bool,
) {
  live verdict = summary.verdict(section)

  <li id="section-{number}" class="{@verdict.name}">
    <span class="marker">"{number}"</span>
    <div class="row">
      <h3>{section.name}</h3>
      <span class="muted">"{section.length} km"</span>
      <span class="badge end {@verdict.tone}">{@verdict.label}</span>
    </div>
    for notice in notices {
      <ClosureCard place={section.name} notice={notice} may_lift={is_steward}/>
    }
    match section.status {
      :troubled(all) | :closed(_, all) => {
        for standing in all {
          <TroubleCard
            name={standing.name}
            symbol={standing.symbol}
            sightings={summary.of_kind(sightings, standing.kind_id)}
          >
            <Outlook standing={standing}/>
          </TroubleCard>
        }
      }
      :clear(at) => <p>"A hiker found nothing wrong " <Ago at={at}/> "."</p>
      :reopened(at) => <p>"Reopened " <Ago at={at}/> ", and nobody has checked since."</p>
      :unknown(none) => <p>"Nobody has reported on this section yet."</p>
      :unknown(some(faded)) => <p>
        "{faded.name} was seen " <Ago at={faded.seen_at}/>
        ". That report faded " <Ago at={faded.faded_at}/>
        ", and nobody has checked since."
      </p>
    }
    if is_steward {
      <CloseButton section_id={section.id} place={section.name}/>
    }
  </li>
}
