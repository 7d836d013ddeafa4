import tasks
import test_tabs
import server/backend { fake_user }
import server/scenarios { kill, move_clock, start }
import ./board
import ./comments
import ./ideas
import ./main { play }
import ./scenes { card_of, invited, joined, post, signed_in, spare, vote }

const too_many_ideas = "You can post up to 20 ideas in any 24 hours. Try again later."
const too_many_comments = "You can post up to 100 comments in any 24 hours. Try again later."

test "a customer can post 20 ideas in any 24 hours" with scenarios, test_tabs {
  play(() => {
    ann = joined("ann")
    first = post(ann, "At nine")
    move_clock(6h)
    for _ in 0..19 { _ = post(ann, "At three") }
    move_clock(5m)

    tab = ann.open_tab("/new")
    tab.type("Title", "One more")
    tab.type("Details", "Please.")
    expect tab.is_checked("Put one of my votes on it")
    tab.click("Post idea")
    expect tab.is_visible(too_many_ideas)
    expect (tab.value("Title"), tab.value("Details")) == ("One more", "Please.")
    expect ann.send(Server.board.list()).total == 20 and spare(ann) == 10

    ann.send(Server.comments.add(first, "I can still comment."))
    vote(ann, first)
    expect post(joined("bo"), "Bo's") == 21

    move_clock(17h + 56m)
    expect post(ann, "The next day") == 22
    expect post(ann, "And another") fails e and e.message == too_many_ideas
  })
}

test "neither a removal nor a restart makes room for a 101st comment" with scenarios, test_tabs {
  play(() => {
    bo = joined("bo")
    ids = [post(bo, "Dark"), post(bo, "Night")]
    for number in 0..100 { bo.send(Server.comments.add(ids[number % 2], "Me too")) }
    first = copy bo.send(Server.comments.of_idea(ids[0])).comments[0]
    signed_in(each("bo", "admin")).send(Server.comments.remove(first.id))
    kill()
    start([])

    tab = bo.open_tab("/ideas/{ids[0]}")
    tab.type("Your comment", "One more")
    tab.click("Comment")
    expect tab.is_visible(too_many_comments) and tab.value("Your comment") == "One more"
    expect card_of(bo, ids[0]).comment_count == 49
    expect post(bo, "Export") == 3
  })
}

test "staff have no limit" with scenarios {
  play(() => {
    sam = invited("sam", each(:staff, :admin))
    for number in 1..=21 { expect post(sam, "An idea") == number }
    for _ in 0..101 { sam.send(Server.comments.add(1, "Noted.")) }
    expect card_of(sam, 1).comment_count == 101
  })
}

test "of the ideas that race for a customer's last place, one gets it" with scenarios {
  play(() => {
    ann = joined("ann")
    for _ in 0..19 { _ = post(ann, "An idea") }
    statuses = simulate(only: [], () => tasks.map_index(3, _ => {
      ann.post_call(Server.ideas.post(Wording { title: "The last" }, true)).status()
    }))

    expect statuses.sorted() == [200, 400, 400] and spare(ann) == 9
  })
}

// ## Against a plain list of posts

type Author = ann | anna  // One id begins with the other.

// Posts come in bursts, so that a short history reaches the limits.
table Kind | limit: Int | burst: Int {
  idea     | 20         | 9
  comment  | 100        | 45
}

// These can add up to exactly a day, or to just either side of one. None is zero, since two fake
// changes at one moment would make the same ids.
table Pause   | length: Duration {
  instant     | 1ms
  nearly_half | 12h - 1ms
  half_a_day  | 12h
}

data Burst { pause: Pause, author: Author, kind: Kind, removes_comments: Bool }

fn try_to_post(edit db: State, edit tx: Tx, kind: Kind) -> Bool {
  user = fake_user(tx.user_id)
  {
    match kind {
      :idea => {
        _ = ideas.post(user, edit db, edit tx, Wording { title: "An idea" })
      }
      :comment => comments.add(user, edit db, edit tx, 1, "Me too")
    }
  } catch _ {
    return false
  }

  true
}

test "a post is accepted exactly when its author has room for it" (bursts: [Burst; 24]) {
  var db = State {}, now = Moment.epoch(), accepted = List<(Author, Kind, Moment)>()
  _ = db.post(saved_state.fake_tx("sam", now), Wording { title: "To comment on" })
  for Burst { pause, author, kind, removes_comments } in bursts {
    now += pause.length
    var tx = saved_state.fake_tx(author.name, now)
    for _ in 0..kind.burst {
      recent =
        accepted.count(((who, what, at)) => who == author and what == kind and now - at < 24h)
      expect try_to_post(edit db, edit tx, kind) == (recent < kind.limit)
      if recent < kind.limit { accepted.push((author, kind, now)) }
    }

    for (id, comment) in db.comments.all().to_list() {
      if removes_comments and comment.author_id == author.name {
        comments.remove(fake_user(author.name), edit db, id)
      }
    }
  }
}
