// How much a customer may post. The counts come from saved rows, so a restart frees no places, and
// a refusal takes none.
part of state

const max_recent_ideas = 20
const max_recent_comments = 100

// A post is recent for 24 hours. One that's dated later than now, as after the clock has been set
// back, counts too.
fn recent_since(now: Moment) -> Moment { now - 24h }

fn State.recent_ideas(self, author_id: Str, now: Moment) -> Int {
  @ideas.all_by(it => it.posted).under(author_id).after((author_id, recent_since(now))).count()
}

fn State.recent_comments(self, author_id: Str, now: Moment) -> Int {
  since = (author_id, recent_since(now))
  @comments.all_by(it => it.posted).under(author_id).after(since).count()
    + @removed_comments.all().under(author_id).after(since).count()
}

fn check_has_room(recent: Int, limit: Int, things: Str) {
  if recent >= limit {
    fail calls.invalid("You can post up to {limit} {things} in any 24 hours. Try again later.")
  }
}
