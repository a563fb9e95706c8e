// How long ago something happened, for use in a sentence.
import locale
import tab
import widgets/relative_time { RelativeTime }

// RelativeTime says "now" for this long, which reads badly after a verb.
const first_minute = 1m

pub view Ago(at: Moment) {
  var now = Clock.now()

  task see_out_the_minute {
    restart on at, tab.visible  // A phone that's asleep runs no timers.

    @now = Clock.now()
    while @now - at < first_minute {
      await sleep(at + first_minute - @now)
      @now = Clock.now()
    }
  }

  if @now - at < first_minute {
    <time datetime="{at}" title={locale.date_time(at)}>"just now"</time>
  } else {
    <RelativeTime at={at} is_past={true}/>
  }
}
