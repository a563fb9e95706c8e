// Sums up a section's or a walk's status, in words and figures.
import ../../src/evidence { Sighting }
import ../../src/standings { Standing }
import ../../src/strips { SectionStatus, WalkStatus }

pub table Verdict | label: Str | tone: Literal {
  clear           | "Clear"    | "success"
  troubled        | "Troubled" | "danger"
  unknown         | "Unknown"  | "muted"
  blocked         | "Blocked"  | "danger"
  closed          | "Closed"   | "warning"
}

pub fn verdict(section: SectionStatus) -> Verdict {
  claim (result is :clear) == (section.status is :clear(_))
  claim (result is :troubled | :blocked) == (section.status is :troubled(_))
  claim (result is :blocked) == is_blocked(section)
  claim (result is :closed) == (section.status is :closed(_, _))

  match section.status {
    :clear(_) => :clear
    :troubled(standing) => if standing.any(blocks) { :blocked } else { :troubled }
    :unknown(_) | :reopened(_) => :unknown
    :closed(_, _) => :closed
  }
}

pub fn blocks(standing: Standing) -> Bool { standing.blocked_at is not none }

// Returns the time of the latest sighting that still blocks, or of the latest of all if none does.
pub fn worst_seen_at(standing: [Standing]) -> Moment {
  claim every it in standing {
    if it.blocked_at is some(at) { at <= result }
  }

  claim if any it in standing { it.blocked_at is not none } {
    any it in standing { it.blocked_at == result }
  } else {
    result == standing[0].seen_at
  }

  standing.filter_map(it => it.blocked_at).max() else standing[0].seen_at
}

pub fn trouble(section: SectionStatus) -> List<Standing> {
  if section.status is :troubled(standing) | :closed(_, standing) { standing } else { [] }
}

// Returns the trouble that blocks, or all of it if none does.
pub fn worst_trouble(section: SectionStatus) -> List<Standing> {
  blocking = trouble(section).filter(blocks)
  if blocking.is_empty() { trouble(section) } else { blocking }
}

pub fn of_kind(sightings: [Sighting], kind_id: Str) -> List<Sighting> {
  sightings.filter(sighting => sighting.id.kind_id == kind_id)
}

pub fn finding(section: SectionStatus) -> Text {
  names = worst_trouble(section).map(standing => standing.name).join(", ")
  match verdict(section) {
    :troubled => names
    :blocked => "Blocked by {names}"
    else => verdict(section).label
  }
}

pub fn sections_with(walk: WalkStatus, wanted: Verdict) -> List<SectionStatus> {
  walk.sections.filter(section => verdict(section) == wanted)
}

// A walk is only as good as its worst section.
pub fn walk_verdict(walk: WalkStatus) -> Verdict {
  spec has_closure = any section in walk.sections { section.status is :closed(_, _) }
  spec has_block = any section in walk.sections { is_blocked(section) }
  spec has_trouble = any section in walk.sections { section.status is :troubled(_) }
  claim (result is :closed) == has_closure
  claim (result is :blocked) == (has_block and not has_closure)
  claim (result is :troubled) == (has_trouble and not has_block and not has_closure)
  claim (result is :clear) == is_clear_throughout(walk)

  verdicts = walk.sections.map(verdict)
  if verdicts.has(:closed) { return :closed }
  if verdicts.has(:blocked) { return :blocked }
  if verdicts.has(:troubled) { return :troubled }
  if verdicts.has(:unknown) or verdicts.is_empty() { :unknown } else { :clear }
}

pub fn headline(walk: WalkStatus) -> Text {
  claim (result == "Clear all the way") == is_clear_throughout(walk)

  if walk.sections.is_empty() { return "No sections yet" }
  worst = walk_verdict(walk)
  found = sections_with(walk, worst)
  share = "{found.size} of {walk.sections.size.with_noun("section", "sections")}"
  match worst {
    :closed | :blocked => "{worst.label} at {found[0].name}"
    :troubled => "Trouble on {share}"
    :unknown => "{share} unknown"
    :clear => "Clear all the way"
  }
}

pub fn length(sections: [SectionStatus]) -> Text { "{sections.sum(section => section.length)} km" }

spec fn is_clear_throughout(walk: WalkStatus) -> Bool {
  walk.sections.size > 0 and every section in walk.sections { section.status is :clear(_) }
}

spec fn is_blocked(section: SectionStatus) -> Bool {
  section.status is :troubled(standing) and any it in standing { it.blocked_at is not none }
}
