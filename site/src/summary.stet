// Sums up a section's or a walk's status, in words and figures.
import ../../src/conditions { SectionStatus, Standing, WalkStatus }
import ../../src/evidence { Sighting }

pub table Verdict | label: Str | tone: Literal {
  clear           | "Clear"    | "success"
  troubled        | "Troubled" | "danger"
  unknown         | "Unknown"  | "muted"
}

pub fn verdict(section: SectionStatus) -> Verdict {
  claim (result is :clear) == (section.status is :clear(_))
  claim (result is :troubled) == (section.status is :troubled(_))

  match section.status {
    :clear(_) => :clear
    :troubled(_) => :troubled
    :unknown(_) => :unknown
  }
}

pub fn trouble(section: SectionStatus) -> List<Standing> {
  if section.status is :troubled(standing) { standing } else { [] }
}

pub fn of_kind(sightings: [Sighting], kind_id: Str) -> List<Sighting> {
  sightings.filter(sighting => sighting.id.kind_id == kind_id)
}

pub fn finding(section: SectionStatus) -> Text {
  names = trouble(section).map(standing => standing.name)
  if names.is_empty() { verdict(section).label } else { names.join(", ") }
}

pub fn sections_with(walk: WalkStatus, wanted: Verdict) -> List<SectionStatus> {
  walk.sections.filter(section => verdict(section) == wanted)
}

// A walk is only as good as its worst section.
pub fn walk_verdict(walk: WalkStatus) -> Verdict {
  claim (result is :troubled) == any section in walk.sections { section.status is :troubled(_) }
  claim (result is :clear) == is_clear_throughout(walk)

  verdicts = walk.sections.map(verdict)
  if verdicts.has(:troubled) { return :troubled }
  if verdicts.has(:unknown) or verdicts.is_empty() { :unknown } else { :clear }
}

pub fn headline(walk: WalkStatus) -> Text {
  claim (result == "Clear all the way") == is_clear_throughout(walk)

  if walk.sections.is_empty() { return "No sections yet" }
  worst = walk_verdict(walk)
  share =
    "{sections_with(walk, worst).size} of {walk.sections.size.with_noun("section", "sections")}"
  match worst {
    :troubled => "Trouble on {share}"
    :unknown => "{share} unknown"
    :clear => "Clear all the way"
  }
}

pub fn length(sections: [SectionStatus]) -> Text { "{sections.sum(section => section.length)} km" }

spec fn is_clear_throughout(walk: WalkStatus) -> Bool {
  walk.sections.size > 0 and every section in walk.sections { section.status is :clear(_) }
}
