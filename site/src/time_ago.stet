// When something happened, in words that can follow a verb.
import locale
import widgets/relative_time { RelativeTime }

// For the first minute RelativeTime says "now", which can't follow "was merged".
pub view TimeAgo(at: Moment) {
  var checked_at = Clock.now()

  task follow_first_minute {
    restart on at

    loop {
      @checked_at = Clock.now()
      if @checked_at >= at + 1m { break }
      await sleep(at + 1m - @checked_at)
    }
  }

  if @checked_at < at + 1m {
    <time datetime="{at}" title={locale.date_time(at)}>"just now"</time>
  } else {
    <RelativeTime at={at} is_past={true}/>
  }
}
