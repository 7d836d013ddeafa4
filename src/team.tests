import test_tabs { css }
import server/scenarios
import ./account { joined, signed_in }
import ./main { play }
import ./scenes { mark, merge_into, post, vote }
import ./votes

with scenarios

test "staff see each backer of a combined idea once, even after it's finished" with test_tabs {
  play(() => {
    (ann, bo, cy, admin) = (joined("ann"), joined("bo"), joined("cy"), signed_in("admin"))
    (dark, night) = (post(ann, "Dark"), post(ann, "Night"))
    vote(ann, dark, 3)
    for id in [dark, night] { vote(bo, id, 2) }
    vote(cy, dark)
    cy.send(Server.votes.take_back(dark))
    merge_into(admin, night, dark)
    mark(admin, dark, each(:planned, :finished))
    expect admin.open_tab("/ideas/{dark}").texts(css(".backers li > *")) == ["bo", "4", "ann", "3"]
    expect ann.send(Server.team.backers(dark)) fails e and e.kind is :forbidden
  })
}

test "staff keep notes on an idea, which even its author can't read" with test_tabs {
  play(() => {
    (ann, admin) = (joined("ann"), signed_in("admin"))
    (dark, night) = (post(ann, "Dark"), post(ann, "Night"))
    admin.send(Server.team.add_note(night, "Acme may leave."))
    merge_into(admin, night, dark)
    office = admin.open_tab("/ideas/{dark}")
    office.type("Your note", "Two weeks of work.")
    office.click("Add note")
    expect office.texts(css(".note p")) == ["Acme may leave.", "Two weeks of work."]
    expect ann.send(Server.team.notes(dark)) fails e and e.kind is :forbidden
    expect not ann.open_tab("/ideas/{dark}").is_visible("Team notes")

    office.click(css(".note:has(+ .note) button"))
    office.click("Remove")
    expect office.texts(css(".note p")) == ["Two weeks of work."]
  })
}
