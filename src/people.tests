import tasks
import test_tabs { css }
import server/scenarios { anonymous, checkpoint, wait }
import ./main { play }
import ./people
import ./reset
import ./scenes {
  board_of, count_and_backers, disable, enable, give_role, id_of, invited, joined, listed,
  mailed_code, mark, merge_into, post, signed_in, spare, undo_merge, vote,
}
import ./votes

test "an admin invites someone as staff, demotes them, and disables them"
    with scenarios, test_tabs {
  play(() => {
    (office, since) = (signed_in("admin").open_tab("/account"), checkpoint())
    office.click("People")
    office.click("Invite someone")
    office.type("Their name", "ann")
    office.type("Their email", "ann@example.com")
    office.type("Their role", "staff")
    office.click("Invite")
    anonymous().send(Server.reset.set_password(mailed_code("ann", since), "a-password"))

    ann = signed_in("ann")
    expect ann.send(Server.people.list()).size == 2
    office.click("Change ann@example.com")
    office.click("Make customer")
    expect ann.send(Server.people.list()) fails e and e.kind is :forbidden
    office.click("Change ann@example.com")
    office.click("Disable")
    expect ann.send(Server.people.list()) fails e and e.kind is :signed_out
  })
}

test "staff can't give a role, or change their equals or an admin" with scenarios {
  play(() => {
    (ann, _) = (invited("ann", :staff), invited("bo", :staff))
    inviting = Server.people.invite("cy", "cy@example.com", :staff)
    expect ann.send(inviting) fails e and e.kind is :forbidden
    for person in ann.send(Server.people.list()) {
      expect ann.send(Server.people.set_disabled(person.id, true)) fails e and e.kind is :forbidden
    }
  })
}

test "People only offers a menu on the rows that its reader may change" with scenarios, test_tabs {
  play(() => {
    sam = invited("sam", :staff)
    _ = (invited("tom", :staff), invited("eve", :admin), joined("ann"))
    everyone = ["admin", "ann", "eve", "sam", "tom"]
    (sams, admins) = (sam.open_tab("/people"), signed_in("admin").open_tab("/people"))
    expect everyone.filter(name => sams.is_visible("Change {name}@example.com")) == ["ann"]
    expect everyone.filter(name => admins.is_visible("Change {name}@example.com")) == everyone[1..]

    sams.click("Change ann@example.com")
    expect sams.texts(test_tabs.role(:menuitem)) == ["Set allowance", "Disable"]
  })
}

test "an admin can disable another, even the first, but not themselves" with scenarios {
  play(() => {
    (ann, first) = (invited("ann", :admin), signed_in("admin"))
    disable(ann, "admin")
    expect first.send(Server.people.list()) fails e and e.kind is :signed_out
    expect disable(ann, "ann") fails e and e.kind is :forbidden
  })
}

test "someone who joins the staff keeps their votes, until they're disabled" with scenarios {
  play(() => {
    (admin, ann, bo) = (signed_in("admin"), invited("ann"), invited("bo"))
    dark = post(ann, "Dark mode")
    vote(ann, dark, 1)
    vote(bo, dark, 2)
    give_role(admin, "bo", each(:staff, :admin))
    expect board_of(admin) == ["Dark mode: 3"]
    disable(admin, "bo")
    expect board_of(admin) == ["Dark mode: 1"]
  })
}

test "a disabled account's votes come off merged ideas too, and nothing puts them back"
    with scenarios, test_tabs {
  play(() => {
    (admin, ann, bo, cy) = (signed_in("admin"), invited("ann"), joined("bo"), joined("cy"))
    (dark, night, csv) = (post(bo, "Dark mode"), post(bo, "Night mode"), post(cy, "CSV export"))
    vote(ann, dark, 3)
    vote(ann, night, 2)
    vote(bo, night)
    vote(cy, csv, 4)
    merge_into(admin, night, dark)
    expect board_of(cy) == ["Dark mode: 6", "CSV export: 4"]

    disable(admin, "ann")
    expect board_of(cy) == ["CSV export: 4", "Dark mode: 1"]
    expect count_and_backers(admin, dark) == "1: bo 1"

    wait(125s)
    undo_merge(admin, night)
    enable(admin, "ann")
    expect board_of(cy) == ["CSV export: 4", "Night mode: 1", "Dark mode: 0"]
    tab = signed_in("ann").open_tab("/my-votes")
    expect tab.texts(css("dd")) == ["10", "0", "10"]
    expect listed(tab) == ["Night mode: 1", "Dark mode: 0"]
    expect tab.texts(css(".trail")) == [
      "You backed this idea. You got 2 votes back because your account was disabled 2 minutes ago.",
      "You backed this idea. You got 3 votes back because your account was disabled 2 minutes ago.",
    ]

    tab.click("Vote for Dark mode")
    expect listed(tab) == ["Night mode: 1", "Dark mode: 1"]
    expect tab.texts(css(".trail"))[1] == "You backed this idea. It holds 1 of your votes."
    expect tab.texts(css("dd")) == ["9", "1", "10"]
  })
}

test "only an idea that was closed first counts a disabled account's votes as returned"
    with scenarios {
  play(() => {
    (admin, ann, bo) = (signed_in("admin"), invited("ann"), joined("bo"))
    (offline, dark) = (post(bo, "Offline mode"), post(bo, "Dark mode"))
    vote(ann, offline, 2)
    mark(admin, offline, :finished)
    vote(ann, dark, 3)
    vote(bo, dark)
    disable(admin, "ann")
    mark(admin, dark, :finished)
    expect count_and_backers(admin, dark) == "1: bo 1"
    expect count_and_backers(admin, offline) == "2: ann 2"
  })
}

test "no vote that's sent as its account is being disabled stays placed" with scenarios {
  play(() => {
    (admin, ann) = (signed_in("admin"), invited("ann"))
    fax = post(ann, "Fax support")
    disabling = Server.people.set_disabled(id_of(admin, "ann"), true)
    _ = simulate(only: [], () => tasks.map_index(4, i => {
      if i == 1 { admin.post_call(disabling) } else { ann.post_call(Server.votes.place(fax)) }
    }))

    expect board_of(admin) == ["Fax support: 0"]
  })
}

test "staff are told how many votes will come off, and can cancel" with scenarios, test_tabs {
  play(() => {
    (admin, ann, bo) = (signed_in("admin"), invited("ann"), joined("bo"))
    (dark, night) = (post(bo, "Dark mode"), post(bo, "Night mode"))
    vote(ann, dark, 3)
    vote(ann, night, 2)
    vote(bo, night)
    merge_into(admin, night, dark)
    give_role(admin, "ann", each(:customer, :staff))

    office = admin.open_tab("/people")
    for (answer, votes_left) in [("Cancel", 6), ("Disable account", 1)] {
      expect spare(ann) == 5
      office.click("Change ann@example.com")
      office.click("Disable")
      expect office.has_text(css("dialog"), "Their 5 votes will come off the board.")
      office.click(answer)
      expect board_of(bo) == ["Dark mode: {votes_left}"]
    }

    office.click("Change ann@example.com")
    office.click("Enable")
    tab = signed_in("ann").open_tab("/")
    tab.click("My votes")
    expect tab.has_text(css("main"), "You got 3 votes back because your account was disabled")
  })
}

test "voting while staff are being asked doesn't stop them from disabling the account"
    with scenarios, test_tabs {
  play(() => {
    (admin, ann) = (signed_in("admin"), joined("ann"))
    fax = post(ann, "Fax support")
    vote(ann, fax)
    office = admin.open_tab("/people")
    office.click("Change ann@example.com")
    office.click("Disable")
    vote(ann, fax)
    wait(5s)
    office.click("Disable account")
    expect office.is_visible("Disabled") and board_of(admin) == ["Fax support: 0"]
  })
}
