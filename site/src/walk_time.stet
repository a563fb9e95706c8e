// When the hiker walked: the form's question, and the rules for its answer.
import json { Json }
import ../../share/reporting { days_to_report }
import ./section_questions { ignore_enter }

// The server dates "Just now" by the report's arrival, so that answer only holds for this long.
const just_now_lasts = 15m

// `walked_at` is none for "Just now", and for "Earlier" until a time is typed. `just_now_since` is
// when "Just now" became the answer for a ticked section, and is none while it isn't.
pub type WalkTime {
  pub readonly is_earlier: Bool = false,
  pub readonly walked_at: Moment? = none,
  just_now_since: Moment? = none,
}

pub WalkTime is Json

pub fn WalkTime.just_now() -> WalkTime { WalkTime {} }
pub fn WalkTime.earlier(at: Moment) -> WalkTime { WalkTime { is_earlier: true, walked_at: at } }

// Returns when the hiker said "Just now", if that's too long ago for it still to be true.
pub fn WalkTime.stale_since(self, now: Moment) -> Moment? {
  since = try @just_now_since
  if now - since > just_now_lasts { since } else { none }
}

// A form may be opened before the walk, so "Just now" only starts to age once it `has_ticks`.
pub view When(edit time: WalkTime, has_ticks: Bool, on.just_now) {
  live says_just_now = has_ticks and not @time.is_earlier

  task note_the_time {
    restart on @says_just_now

    since = @time.just_now_since else Clock.now()
    @time.just_now_since = if @says_just_now { since } else { none }
  }

  fn say_just_now() {
    (@time.is_earlier, @time.walked_at) = (false, none)
    on.just_now()
  }

  <div class="row">
    <h2>"When did you walk it?"</h2>
    <div class="segmented end" role="group" aria-label="When">
      <button type="button" aria-pressed={not @time.is_earlier} on.click={say_just_now()}>
        "Just now"
      </button>
      <button type="button" aria-pressed={@time.is_earlier} on.click={@time.is_earlier = true}>
        "Earlier"
      </button>
    </div>
  </div>
  if @time.is_earlier {
    <label>
      "Day and time, within the last {days_to_report} days"
      <input
        type="datetime-local"
        value={edit @time.walked_at}
        required
        on.keydown={ignore_enter(event)}
      />
    </label>
  }
}
