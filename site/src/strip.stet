// The diagram: a walk as a strip of its sections, with the age of the evidence under each.
import icons { Icon }
import widgets/relative_time { RelativeTime }
import ../../src/strips { SectionStatus, Status, WalkStatus }
import ./summary
import ./symbols { SymbolIcon }

pub view Strip(walk: WalkStatus) {
  <ol class="strip" style.--count="{walk.sections.size}" aria-label="The sections of {walk.name}">
    for index, section in walk.sections {
      <li style.flex-grow="{section.length.units}" class.reopened={section.status is :reopened(_)}>
        <a href="/walks/{walk.id}#section-{index + 1}">
          <span class="place"><b>"{index + 1} "</b><span>{section.name}</span></span>
          <Bar verdict={summary.verdict(section)} strength={strength(section)}>
            for standing in summary.worst_trouble(section) {
              <SymbolIcon symbol={standing.symbol}/>
            }
          </Bar>
          <span class="finding">{summary.finding(section)}</span>
          <span class="age"><Age status={section.status}/></span>
        </a>
      </li>
    }
  </ol>
}

// `strength` is a percentage. Trouble is drawn paler as its lifetime runs out.
pub view Bar(verdict: summary.Verdict, strength: Int = 100, children: view()) {
  <span class="bar {verdict.name}" style.--strength="{strength}%">
    match verdict {
      :clear => <Icon name={icons.check}/>
      :unknown => <Icon name={icons.circle_question_mark}/>
      :closed => <Icon name={icons.lock}/>
      :troubled => children()
      :blocked => {
        <Icon name={icons.octagon_x}/>
        children()
      }
    }
  </span>
}

view Age(status: Status) {
  match status {
    :troubled(standing) => <RelativeTime at={summary.worst_seen_at(standing)} is_past={true}/>
    :clear(walked_at) => <RelativeTime at={walked_at} is_past={true}/>
    :unknown(some(faded)) => {
      "{faded.name} "
      <RelativeTime at={faded.seen_at} is_past={true}/>
    }
    :unknown(none) => "no reports"
    :closed(since, _) => <RelativeTime at={since} is_past={true}/>
    :reopened(at) => {
      "Reopened "
      <RelativeTime at={at} is_past={true}/>
    }
  }
}

fn strength(section: SectionStatus) -> Int {
  summary.trouble(section).map(standing => standing.fading?.percent_left else 100).max() else 100
}
