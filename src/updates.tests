import test_tabs { css }
import server/scenarios { becomes_true, wait }
import ./comments
import ./follows
import ./main { play }
import ./scenes {
  count_and_backers, disable, give_role, joined, mark, merge_into, post, retitle, seen, signed_in,
  spare, told, undo_merge, unread, vote,
}
import ./triage
import ./updates
import ./votes

with scenarios

test "a merge or an undo tells the side that moves, and nothing changes what was said" {
  play(() => {
    (ann, bo, cy, admin) = (joined("ann"), joined("bo"), joined("cy"), signed_in("admin"))
    (dark, night) = (post(admin, "Dark mode"), post(admin, "Night mode"))
    vote(ann, dark, 2)
    vote(ann, night, 3)
    vote(bo, night, 1)
    vote(cy, dark, 4)
    merge_into(admin, night, dark)
    mark(admin, dark, :finished)
    retitle(admin, dark, "Dark theme")
    undo_merge(admin, night)

    (merged, separate) = ("Night mode into Dark mode, open", "Night mode separate, open")
    expect told(ann) == [merged, "Dark mode finished, 5 back", separate]
    expect told(bo) == [merged, "Dark mode finished, 1 back", separate]
    expect told(cy) == ["Dark mode finished, 4 back"]
    expect told(admin).is_empty()
  })
}

test "a follow stays with the idea that was pressed" {
  play(() => {
    (bo, cy, admin) = (joined("bo"), joined("cy"), signed_in("admin"))
    (dark, night) = (post(admin, "Dark mode"), post(admin, "Night mode"))
    black = post(admin, "Black theme")
    merge_into(admin, black, night)
    merge_into(admin, night, dark)
    vote(bo, black)
    cy.send(Server.follows.follow(dark))
    undo_merge(admin, night)
    mark(admin, dark, :planned)
    mark(admin, night, :planned)
    expect told(bo) == ["Night mode separate, open", "Night mode planned"]
    expect told(cy) == ["Dark mode planned"]
  })
}

test "someone who has unfollowed is only told when votes come back, until they vote again" {
  play(() => {
    (ann, admin) = (joined("ann"), signed_in("admin"))
    (dark, night) = (post(admin, "Dark mode"), post(admin, "Night mode"))
    merge_into(admin, night, dark)
    vote(ann, dark, 2)
    vote(ann, night, 1)
    ann.send(Server.follows.unfollow(dark))
    expect spare(ann) == 7
    mark(admin, dark, :planned)
    undo_merge(admin, night)
    mark(admin, night, :declined)
    mark(admin, night, :open)
    vote(ann, night)
    mark(admin, night, :planned)
    expect told(ann) == ["Night mode declined, 1 back", "Night mode planned"]
  })
}

test "votes that an earlier closing gave back aren't told of again" {
  play(() => {
    (ann, admin) = (joined("ann"), signed_in("admin"))
    dark = post(admin, "Dark")
    vote(ann, dark, 2)
    for status in [Status.finished, :declined, :open, :finished] { mark(admin, dark, status) }
    expect told(ann) == ["Dark finished, 2 back", "Dark declined", "Dark open", "Dark finished"]
  })
}

test "whoever decides isn't told, even of their own votes, but the other staff are" {
  play(() => {
    (ann, admin) = (joined("ann"), signed_in("admin"))
    dark = post(admin, "Dark mode")
    vote(ann, dark, 2)
    give_role(admin, "ann", :staff)
    mark(signed_in("ann"), dark, :finished)
    expect told(signed_in("ann")).is_empty() and told(admin) == ["Dark mode finished"]
  })
}

// ## The staff's dialogs

test "posting, voting and Follow each get an update, and the dialog counts them" with test_tabs {
  play(() => {
    (ann, bo, cy, di, ed) = (joined("ann"), joined("bo"), joined("cy"), joined("di"), joined("ed"))
    admin = signed_in("admin")
    dark = post(ann, "Dark mode")
    vote(bo, dark, 3)
    vote(cy, dark)
    cy.send(Server.votes.take_back(dark))
    ed.send(Server.comments.add(dark, "Nice"))
    office = admin.open_tab("/ideas/{dark}")
    office.click("Follow")
    office.click("Planned")
    expect office.is_visible("3 people will be told.")
    di.send(Server.follows.follow(dark))
    expect becomes_true(5s, () => office.is_visible("4 people will be told."))
    office.type("Message to customers (optional)", "Coming in March")
    office.click("Mark as planned")

    for person in [ann, bo, cy, di] {
      expect person.send(Server.updates.list()).updates.map(update => update.news)
        == [News.marked(:planned, "Coming in March", 0)]
      expect unread(person) == 1
    }

    expect told(ed).is_empty() and told(admin).is_empty()
    expect spare(di) == 10 and count_and_backers(admin, dark) == "3: bo 3"
  })
}

test "a dialog counts those who would get votes back, and no disabled account" with test_tabs {
  play(() => {
    (ann, bo, admin) = (joined("ann"), joined("bo"), signed_in("admin"))
    dark = post(bo, "Dark mode")
    vote(ann, dark, 2)
    ann.send(Server.follows.unfollow(dark))
    disable(admin, "bo")
    office = admin.open_tab("/ideas/{dark}")
    (button, said) = each(("Planned", "Nobody"), ("Declined", "1 person"))
    office.click(button)
    expect office.is_visible("{said} will be told.")
  })
}

test "the merge dialog counts the followers of whichever idea would move" with test_tabs {
  play(() => {
    (ann, bo, admin) = (joined("ann"), joined("bo"), signed_in("admin"))
    (dark, _) = (post(ann, "Dark mode"), post(ann, "Dark mode please"))
    vote(bo, dark)
    office = admin.open_tab("/merges")
    office.click("Merge Dark mode please")
    expect office.is_visible("1 person will be told.")
    office.click("Swap")
    expect office.is_visible("2 people will be told.")
    office.click("Merge ideas")
    expect (unread(ann), unread(bo)) == (1, 1)
  })
}

test "there's no count for an idea that doesn't exist, whether it's for a status or a merge" {
  play(() => {
    counting = Server.triage.audience_size(1, each(some(Status.finished), none))
    expect signed_in("admin").send(counting) fails e and e.kind is :not_found
  })
}

// ## The Updates screen

test "the screen says what happened, newest first, and the link counts what's unread"
    with test_tabs {
  play(() => {
    (ann, admin) = (joined("ann"), signed_in("admin"))
    (dark, night) = (post(admin, "Dark mode"), post(admin, "Night mode"))
    vote(ann, night, 3)
    tab = ann.open_tab("/")
    tab.click("Updates")
    expect tab.has_text(css("main"), "Nothing yet.") and not tab.is_visible("Mark all as read")

    mark(admin, dark, :planned)
    merge_into(admin, night, dark)
    wait(5m)
    admin.send(Server.triage.set_status(seen(admin, dark), :finished, "It's in <b>2.0</b>"))
    undo_merge(admin, night)
    expect becomes_true(2s, () => tab.texts(css("nav .unread-count")) == ["3"])
    expect tab.texts(css(".update .sentence")) == [
      "Night mode is a separate idea again, and is open.",
      "Dark mode was marked as finished. You got 3 votes back.",
      "Night mode now belongs to Dark mode, which is planned.",
    ]

    expect tab.texts(css(".update .message")) == ["It's in <b>2.0</b>"]
    expect tab.texts(css(".update small"))
      == ["just now Unread", "just now Unread", "5 minutes ago Unread"]

    wait(1s)
    tab.click(css(".update:nth-child(2) a"))
    expect tab.address() == "/ideas/{dark}"
    tab.click("Updates, 2 unread")
    expect tab.texts(css(".update small"))
      == ["just now Unread", "just now", "5 minutes ago Unread"]
  })
}

test "there are 50 to a page, and Mark all as read covers every page" with test_tabs {
  play(() => {
    (ann, admin) = (joined("ann"), signed_in("admin"))
    for number in 1..=51 {
      id = post(admin, "Idea {number}")
      ann.send(Server.follows.follow(id))
      mark(admin, id, :planned)
    }

    tab = ann.open_tab("/updates")
    expect tab.texts(css(".update a")) == List.filled_by(50, i => "Idea {51 - i}")
    expect ann.send(Server.updates.list(each(Int.min_value(), 0))).page == 1
    tab.visit("/updates?page={each(2, Int.max_value())}")
    expect tab.texts(css(".update a")) == ["Idea 1"] and tab.is_visible("Updates, 51 unread")
    tab.click("Mark all as read")
    expect unread(ann) == 0 and tab.count(css(".unread, .unread-count")) == 0
  })
}

test "Mark all as read leaves one that came too late, and nobody marks another's" with test_tabs {
  play(() => {
    (ann, bo, admin) = (joined("ann"), joined("bo"), signed_in("admin"))
    dark = post(ann, "Dark mode")
    mark(admin, dark, :planned)
    mark(admin, dark, :open)
    tab = ann.open_tab("/updates")
    tab.set_network(:late_request(5s))
    tab.click("Mark all as read")
    mark(admin, dark, :finished)
    expect unread(ann) == 3
    wait(20s)
    expect tab.texts(css(".unread .sentence")) == ["Dark mode was marked as finished."]

    third = ann.send(Server.updates.list()).updates[0].id
    for other in [bo, admin] {
      expect other.send(Server.updates.mark_read(third)) fails e and e.kind is :not_found
      other.send(Server.updates.mark_all_read(third))
      expect told(other).is_empty()
    }

    expect unread(ann) == 1
  })
}
