// Who may change an idea's words, and what a change does to the staff's decisions.
import calls { Edit }
import test_tabs { css }
import server/scenarios { kill, start, wait }
import ../share/wording { Wording }
import ./comments
import ./follows
import ./ideas
import ./main { play }
import ./scenes {
  board_of, card_of, joined, mark, merge_into, post, retitle, signed_in, undo_merge, vote,
}
import ./votes

with scenarios

// ## Who may reword

test "an author can reword their idea until someone else backs it" with test_tabs {
  play(() => {
    (ann, bo) = (joined("ann"), joined("bo"))
    id = post(ann, "Drak mode")
    vote(ann, id)
    tab = ann.open_tab("/ideas/{id}")
    tab.click("Edit")
    tab.type("Title", "Dark mode")
    tab.click("Save")
    expect tab.texts(css("h1")) == ["Dark mode"]
    expect retitle(bo, id, "Mine") fails e and e.kind is :forbidden

    vote(bo, id)
    expect retitle(ann, id, "Free lunch") fails e and e.message.contains("Others have backed")
    retitle(signed_in("admin"), id, "Dark theme")
    tab.reload()
    expect tab.texts(css("h1")) == ["Dark theme"] and not tab.is_visible("Edit")
  })
}

test "once staff have changed an idea's words, only they can reword it" with test_tabs {
  play(() => {
    (ann, admin) = (joined("ann"), signed_in("admin"))
    id = post(ann, "Buy cheap watches")
    retitle(admin, id, "Buy cheap watches")
    retitle(ann, id, "Buy cheap clocks")
    tab = ann.open_tab("/ideas/{id}")
    expect tab.is_visible("Edit")

    advert = Wording { title: "Buy cheap clocks" }
    cleaned = each(Wording { title: "Removed advert" }, Wording { ..advert, details: "Don't." })
    _ = admin.send(Server.ideas.reword(id, Edit.of(advert, cleaned)))
    _ = admin.send(Server.ideas.reword(id, Edit.of(cleaned, cleaned)))  // This unlocks nothing.
    wait(5s)
    expect not tab.is_visible("Edit")
    expect ann.send(Server.ideas.reword(id, Edit.of(cleaned, advert))) fails e
      and e.message == "The staff have reworded this idea, so only they can edit it now."
    expect ann.send(Server.ideas.one(id)).wording == cleaned

    retitle(admin, id, "Removed")
    expect board_of(ann) == ["Removed: 0"]
  })
}

test "an author can't reword an idea that staff have planned" {
  play(() => {
    ann = joined("ann")
    dark = post(ann, "Dark mode")
    mark(signed_in("admin"), dark, :planned)
    expect retitle(ann, dark, "Free lunch") fails e and e.kind is :forbidden
  })
}

test "an author can't reword either side of a merge" {
  play(() => {
    (ann, bo) = (joined("ann"), joined("bo"))
    (dark, black) = (post(ann, "Dark"), post(bo, "Black"))
    vote(ann, dark, 4)
    vote(bo, black)
    merge_into(signed_in("admin"), black, dark)
    expect retitle(ann, dark, "Free lunch") fails e and e.kind is :forbidden
    expect retitle(bo, black, "Free lunch") fails e and e.kind is :forbidden
  })
}

test "an undo lets an author reword again, but a vote that's taken back doesn't" {
  play(() => {
    (ann, bo, admin) = (joined("ann"), joined("bo"), signed_in("admin"))
    (dark, night) = (post(ann, "Dark mode"), post(ann, "Night theme"))
    vote(bo, dark)
    bo.send(Server.votes.take_back(dark))
    merge_into(admin, night, dark)
    expect retitle(ann, night, "Night mode") fails e
      and e.message
        == "The staff have acted on this idea as it stands, so only they can edit it now."

    undo_merge(admin, night)
    retitle(ann, night, "Night mode")
    expect retitle(ann, dark, "Dark theme") fails e
      and e.message
        == "Others have backed this idea as it stands, so only the staff can edit it now."
    expect board_of(ann) == ["Dark mode: 0", "Night mode: 0"]
  })
}

// ## Old screens, and decisions that are held up

test "a rewording doesn't overwrite one that the person hasn't seen" {
  play(() => {
    ann = joined("ann")
    id = post(ann, "Dark mode")
    retitle(ann, id, "Dark theme")
    late = Edit.of(Wording { title: "Dark mode" }, Wording { title: "Night mode" })
    editor = signed_in(each("ann", "admin"))
    expect editor.send(Server.ideas.reword(id, late)) fails e and e.code == "changed_elsewhere"
  })
}

test "saving the same words doesn't hold up a decision, whoever does it" with test_tabs {
  play(() => {
    (bo, admin) = (joined("bo"), signed_in("admin"))
    spam = post(bo, "Spam")
    office = admin.open_tab("/ideas/{spam}")
    office.click("Declined")
    saver = each(copy bo, copy admin)
    for _ in 0..20 { retitle(saver, spam, "Spam") }
    wait(5s)
    office.click("Mark as declined")
    expect card_of(bo, spam).status is :declined
  })
}

test "an author changes an idea's words five times, and then can't hold up a decision"
    with test_tabs {
  play(() => {
    (bo, admin) = (joined("bo"), signed_in("admin"))
    (junk, other) = (post(bo, "Junk"), post(bo, "Other"))
    retitle(bo, junk, "Junk")
    expect retitle(bo, junk, "???") fails e and e.message.contains("letter or digit")
    for title in ["Junk 1", "Junk 2", "Junk 3"] { retitle(bo, junk, title) }
    kill()
    start([])

    (office, tab) = (admin.open_tab("/ideas/{junk}"), bo.open_tab("/ideas/{junk}"))
    office.click("Declined")
    for details in ["Four", "Five"] {
      tab.click("Edit")
      tab.type("Details", details)
      tab.click("Save")
      wait(5s)
    }

    expect retitle(bo, junk, "Junk 6") fails e
      and e.message == "You've changed this idea 5 times, so only the staff can edit it now."
    expect tab.is_visible("Five") and not tab.is_visible("Edit")

    office.click("Mark as declined")
    expect office.has_text(css("body"), "has changed since")
    expect card_of(bo, junk).status is :open
    office.click("Mark as declined")
    expect card_of(bo, junk).status is :declined

    for number in 1..=7 { retitle(admin, junk, "Removed {number}") }
    retitle(bo, other, "Another")
    expect [junk, other].map(id => card_of(bo, id).title) == ["Removed 7", "Another"]
  })
}

// All that an author can do to their own idea.
type Move =
  | save(Words, from: Words?)  // `from` is what their screen showed, if that may be old.
  | save_unreadable
  | vote
  | take_back
  | comment
  | follow
  | unfollow

type Words = first | new_title | new_details

table Words.wording(self) -> Wording {
  :first       => Wording { title: "Spam" }
  :new_title   => Wording { title: "Junk" }
  :new_details => Wording { title: "Spam", details: "More" }
}

test "only an author's first five changes of words put a decision out of date" (moves: [Move; 60]) {
  set_time_limit(2m)
  play(() => {
    (bo, admin) = (joined("bo"), signed_in("admin"))
    id = post(bo, "Spam")
    var words = Words.first, changes = 0
    for move in moves {
      (shown, words_shown) = (card_of(admin, id).version, words)
      match move {
        :save(typed, from) => {
          change = Edit.of((from else words).wording(), typed.wording())
          is_saved = bo.post_call(Server.ideas.reword(id, change)).status() == 200
          expect is_saved == ((from else words) == words and changes < 5)
          if is_saved and typed != words { (words, changes) = (typed, changes + 1) }
        }
        :save_unreadable => expect retitle(bo, id, "???") fails _
        :vote => _ = bo.post_call(Server.votes.place(id))
        :take_back => _ = bo.post_call(Server.votes.take_back(id))
        :comment => bo.send(Server.comments.add(id, "Please"))
        :follow => bo.send(Server.follows.follow(id))
        :unfollow => bo.send(Server.follows.unfollow(id))
      }

      page = bo.send(Server.ideas.one(id))
      expect page.wording == words.wording() and page.may_reword == (changes < 5)
      expect (card_of(admin, id).version == shown) == (words == words_shown)
    }
  })
}
