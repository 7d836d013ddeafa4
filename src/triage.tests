import calls { Edit }
import tasks
import test_tabs { css }
import server/scenarios { becomes_true, kill, start, wait }
import ../share/wording { Wording }
import ./comments
import ./follows
import ./ideas
import ./ideas
import ./main { play }
import ./scenes { card_of, joined, mark, post, retitle, seen, signed_in, spare, vote }
import ./votes

with scenarios

test "a planned idea keeps its votes, and a finished one gives them back" with test_tabs {
  play(() => {
    (ann, bo) = (joined("ann"), joined("bo"))
    (dark, csv) = (post(ann, "Dark mode"), post(ann, "CSV export"))
    vote(ann, dark, 3)
    vote(ann, csv, 1)
    office = signed_in("admin").open_tab("/ideas/{dark}")
    office.click("Planned")
    office.click("Mark as planned")
    vote(bo, dark, 2)
    expect (spare(ann), spare(bo)) == (6, 8)

    office.click("Finished")
    expect becomes_true(
      15s,
      () => office.has_text(css("dialog"), "Its 5 votes will be given back."),
    )
    office.click("Mark as finished")
    expect (spare(ann), spare(bo)) == (9, 10)

    tab = ann.open_tab("/ideas/{dark}")
    expect tab.is_visible("This idea was finished, and its 5 votes went back to be spent again.")
    expect not tab.is_visible("Vote for Dark mode") and not tab.is_visible("Declined")
  })
}

test "a closed idea takes no votes, and starts from none if it's reopened" {
  play(() => {
    (ann, admin) = (joined("ann"), signed_in("admin"))
    dark = post(ann, "Dark mode")
    vote(ann, dark, 3)
    closed = each(Status.finished, Status.declined)
    mark(admin, dark, closed)
    expect vote(ann, dark) fails e and e.message.contains("“Dark mode” has been {closed.name}")
    mark(admin, dark, :open)
    vote(ann, dark)
    expect card_of(ann, dark).votes == 1 and spare(ann) == 9
  })
}

test "a customer can't set a status, or reword an idea that staff have planned" {
  play(() => {
    ann = joined("ann")
    dark = post(ann, "Dark mode")
    expect mark(ann, dark, :planned) fails e and e.kind is :forbidden
    mark(signed_in("admin"), dark, :planned)
    expect retitle(ann, dark, "Free lunch") fails e and e.kind is :forbidden
  })
}

test "a late Finish is refused, even if the status has been changed and changed back" {
  play(() => {
    admin = signed_in("admin")
    dark = post(admin, "Dark mode")
    late = Server.triage.set_status(seen(admin, dark), :finished)
    mark(admin, dark, :finished)
    mark(admin, dark, :open)
    expect admin.send(late) fails e and e.message.starts_with("“Dark mode” has changed since")
  })
}

test "saving the same words doesn't hold up a decision, whoever does it" with test_tabs {
  play(() => {
    (bo, admin) = (joined("bo"), signed_in("admin"))
    spam = post(bo, "Spam")
    office = admin.open_tab("/ideas/{spam}")
    office.click("Declined")
    saver = each(copy bo, copy admin)
    for _ in 0..20 { retitle(saver, spam, "Spam") }
    wait(5s)
    office.click("Mark as declined")
    expect card_of(bo, spam).status is :declined
  })
}

test "an author changes an idea's words five times, and then can't hold up a decision"
    with test_tabs {
  play(() => {
    (bo, admin) = (joined("bo"), signed_in("admin"))
    (junk, other) = (post(bo, "Junk"), post(bo, "Other"))
    retitle(bo, junk, "Junk")
    expect retitle(bo, junk, "???") fails e and e.message.contains("letter or digit")
    for title in ["Junk 1", "Junk 2", "Junk 3"] { retitle(bo, junk, title) }
    kill()
    start([])

    (office, tab) = (admin.open_tab("/ideas/{junk}"), bo.open_tab("/ideas/{junk}"))
    office.click("Declined")
    for details in ["Four", "Five"] {
      tab.click("Edit")
      tab.type("Details", details)
      tab.click("Save")
      wait(5s)
    }

    expect retitle(bo, junk, "Junk 6") fails e
      and e.message == "You've changed this idea 5 times, so only the staff can edit it now."
    expect tab.is_visible("Five") and not tab.is_visible("Edit")

    office.click("Mark as declined")
    expect office.has_text(css("body"), "has changed since")
    expect card_of(bo, junk).status is :open
    office.click("Mark as declined")
    expect card_of(bo, junk).status is :declined

    for number in 1..=7 { retitle(admin, junk, "Removed {number}") }
    retitle(bo, other, "Another")
    expect [junk, other].map(id => card_of(bo, id).title) == ["Removed 7", "Another"]
  })
}

test "votes that race with Finish are each refused or given back" {
  play(() => {
    (ann, admin) = (joined("ann"), signed_in("admin"))
    dark = post(ann, "Dark mode")
    finish = Server.triage.set_status(seen(admin, dark), :finished)
    turn = each(0..5)
    replies = simulate(only: [], () => tasks.map_index(5, i => {
      if i == turn { admin.post_call(finish) } else { ann.post_call(Server.votes.place(dark)) }
    }))

    expect card_of(ann, dark).status is :finished and spare(ann) == 10
    refused = replies.count(reply => reply.contains("so you keep your vote"))
    expect replies.count(reply => reply.status() == 200) == 5 - refused
    expect card_of(ann, dark).votes == 4 - refused
  })
}

// All that an author can do to their own idea.
type Move =
  | save(Words, from: Words?)  // `from` is what their screen showed, if that may be old.
  | save_unreadable
  | vote
  | take_back
  | comment
  | follow
  | unfollow

type Words = first | new_title | new_details

table Words.wording(self) -> Wording {
  :first       => Wording { title: "Spam" }
  :new_title   => Wording { title: "Junk" }
  :new_details => Wording { title: "Spam", details: "More" }
}

test "only an author's first five changes of words put a decision out of date" (moves: [Move; 60]) {
  set_time_limit(2m)
  play(() => {
    (bo, admin) = (joined("bo"), signed_in("admin"))
    id = post(bo, "Spam")
    var words = Words.first, changes = 0
    for move in moves {
      (shown, words_shown) = (card_of(admin, id).version, words)
      match move {
        :save(typed, from) => {
          change = Edit.of((from else words).wording(), typed.wording())
          is_saved = bo.post_call(Server.ideas.reword(id, change)).status() == 200
          expect is_saved == ((from else words) == words and changes < 5)
          if is_saved and typed != words { (words, changes) = (typed, changes + 1) }
        }
        :save_unreadable => expect retitle(bo, id, "???") fails _
        :vote => _ = bo.post_call(Server.votes.place(id))
        :take_back => _ = bo.post_call(Server.votes.take_back(id))
        :comment => bo.send(Server.comments.add(id, "Please"))
        :follow => bo.send(Server.follows.follow(id))
        :unfollow => bo.send(Server.follows.unfollow(id))
      }

      page = bo.send(Server.ideas.one(id))
      expect page.wording == words.wording() and page.may_reword == (changes < 5)
      expect (card_of(admin, id).version == shown) == (words == words_shown)
    }
  })
}
