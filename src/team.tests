import test_tabs { css }
import server/scenarios
import ../share/status { Status }
import ./backed
import ./main { play }
import ./scenes { count_and_backers, joined, mark, merge_into, post, signed_in, undo_merge, vote }
import ./votes

with scenarios

test "staff see each backer of a combined idea once, even after it's finished" with test_tabs {
  play(() => {
    (ann, bo, cy, admin) = (joined("ann"), joined("bo"), joined("cy"), signed_in("admin"))
    (dark, night) = (post(ann, "Dark"), post(ann, "Night"))
    vote(ann, dark, 3)
    for id in [dark, night] { vote(bo, id, 2) }
    vote(cy, dark)
    cy.send(Server.votes.take_back(dark))
    merge_into(admin, night, dark)
    mark(admin, dark, each(:planned, :finished))
    expect admin.open_tab("/ideas/{dark}").texts(css(".backers li > *")) == ["bo", "4", "ann", "3"]
    expect ann.send(Server.team.backers(dark)) fails e and e.kind is :forbidden
  })
}

test "an idea that's closed a second time counts and lists only what it gave back that time" {
  play(() => {
    (ann, bo, admin) = (joined("ann"), joined("bo"), signed_in("admin"))
    dark = post(ann, "Dark")
    vote(ann, dark, 3)
    for status in [Status.declined, :finished] {
      mark(admin, dark, status)
      expect count_and_backers(admin, dark) == "3: ann 3"
    }

    mark(admin, dark, :open)
    vote(bo, dark)
    mark(admin, dark, :finished)
    expect count_and_backers(admin, dark) == "1: bo 1"
    expect ann.send(Server.backed.outcomes())[0].trails[0].fate is :given_back(3, :declined, _)
  })
}

test "a part that leaves a finished idea takes its backers, and their share of the count" {
  play(() => {
    (ann, bo, admin) = (joined("ann"), joined("bo"), signed_in("admin"))
    (dark, night) = (post(ann, "Dark"), post(bo, "Night"))
    vote(ann, dark, 2)
    vote(bo, night, 5)
    merge_into(admin, night, dark)
    mark(admin, dark, :finished)
    expect count_and_backers(admin, dark) == "7: bo 5, ann 2"
    expect count_and_backers(admin, night) == "5: bo 5"

    undo_merge(admin, night)
    expect count_and_backers(admin, dark) == "2: ann 2"
    expect count_and_backers(admin, night) == "0: "
  })
}

test "staff keep notes on an idea, which even its author can't read" with test_tabs {
  play(() => {
    (ann, admin) = (joined("ann"), signed_in("admin"))
    (dark, night) = (post(ann, "Dark"), post(ann, "Night"))
    expect admin.send(Server.team.add_note(99, "Lost")) fails e and e.kind is :not_found
    admin.send(Server.team.add_note(night, "Acme may leave."))
    merge_into(admin, night, dark)
    office = admin.open_tab("/ideas/{dark}")
    office.type("Your note", "Two weeks of work.")
    office.click("Add note")
    expect office.texts(css(".note p")) == ["Acme may leave.", "Two weeks of work."]
    expect ann.send(Server.team.notes(dark)) fails e and e.kind is :forbidden
    expect not ann.open_tab("/ideas/{dark}").is_visible("Team notes")

    office.click(css(".note:has(+ .note) button"))
    office.click("Remove")
    expect office.texts(css(".note p")) == ["Two weeks of work."]
  })
}
