// The first screen, which has a strip for every walk.
import icons { Icon }
import locale
import text_search
import ../../src/account
import ../../src/conditions
import ../../src/kinds
import ../../src/strips { WalkStatus }
import ./layout { Layout }
import ./plan_screens { NewWalkDialog }
import ./strip { Strip }
import ./summary { Verdict }

table Filter     | label: Str {
  clear          | "Clear"
  troubled       | "Troubled"
  unknown        | "Unknown"
  no_way_through | "No way through"
}

table counts_under(verdict: Verdict) -> Filter {
  :clear              => :clear
  :troubled           => :troubled
  :unknown            => :unknown
  :blocked or :closed => :no_way_through
}

view WalksScreen(edit search: Text = "", edit only: Filter? = none) at "/" in Layout {
  live viewer = await Server.account.viewer()
  live walks = await Server.conditions.all_walks()
  live all_kinds = await Server.kinds.list()
  live found = by_name(@walks.filter(walk => matches(walk, @search)))
  live shown = under(@found, @only)
  var is_adding = false

  <title>"Trail Trouble"</title>
  <header class="hero">
    <hgroup>
      <h1>"How's the trail today?"</h1>
      <p>"Mud fades with time. A fallen tree stays until someone reports it gone."</p>
    </hgroup>
    if @viewer?.is_steward == true {
      <button class="primary" on.click={@is_adding = true}>
        <Icon name={icons.plus}/>"Add a walk"
      </button>
    }
  </header>
  if @is_adding { <NewWalkDialog on.close={@is_adding = false}/> }
  if @viewer?.is_steward == true and @all_kinds.is_empty() {
    <p class="alert warning">
      <span>
        "Hikers can't report any trouble until you " <a href="/guide">"list its kinds"</a> "."
      </span>
    </p>
  }
  if @walks.is_empty() {
    <p class="empty">"No walks have been listed yet."</p>
  } else {
    <div class="row">
      <div class="segmented" role="group" aria-label="Show">
        <button aria-pressed={@only is none} on.click={@only = none}>"All {@found.size}"</button>
        for filter in Filter.all {
          <button aria-pressed={@only == filter} on.click={@only = filter}>
            "{filter.label} {under(@found, filter).size}"
          </button>
        }
      </div>
      <input
        type="search"
        class="end"
        aria-label="Search"
        placeholder="Find a walk or a section"
        value={edit @search}
      />
    </div>
    if @shown.is_empty() { <p class="empty">"No walk matches that."</p> }
    <div class="stack">
      for walk in @shown { <WalkCard walk={walk}/> }
    </div>
  }
}

view WalkCard(walk: WalkStatus) {
  <article class="card stack">
    <div class="row">
      <hgroup>
        <h2><a href="/walks/{walk.id}">{walk.name}</a></h2>
        <p>{summary.length(walk.sections)}</p>
      </hgroup>
      <span class="badge end {summary.walk_verdict(walk).tone}">{summary.headline(walk)}</span>
    </div>
    <Strip walk={walk}/>

    // A phone's strip has no room for names.
    for index, section in walk.sections if section.status is :troubled(_) | :closed(_, _) {
      <p class="narrow-only">
        <strong>"{index + 1} {section.name}: "</strong>{summary.finding(section)}
      </p>
    }
  </article>
}

fn matches(walk: WalkStatus, search: Str) -> Bool {
  text_search.contains(walk.name, search.trim())
    or walk.sections.any(section => text_search.contains(section.name, search.trim()))
}

fn under(walks: [WalkStatus], wanted: Filter?) -> List<WalkStatus> {
  walks.filter(walk => wanted is none or counts_under(summary.walk_verdict(walk)) == wanted)
}

fn by_name(take walks: List<WalkStatus>) -> List<WalkStatus> {
  locale.sort_by(edit walks, walk => walk.name)
  walks
}
