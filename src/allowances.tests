// Setting one customer's allowance, and everyone's at once.
import calls { Edit }
import json
import tasks
import test_tabs { BrowserTab, css }
import server/scenarios { TestClient, anonymous, becomes_true, checkpoint, kill, start, wait }
import ../share/allowance { Allowance }
import ./main { play }
import ./people
import ./scenes {
  board_of, disable, give_role, id_of, invite, invited, joined, mark, post, signed_in, spare, told,
  vote,
}
import ./votes

with scenarios

// ## One customer's

test "staff change an allowance, but not to less than is placed" with test_tabs {
  play(() => {
    (admin, ann) = (signed_in("admin"), invited("ann"))
    vote(ann, post(ann, "Dark mode"), 4)
    office = admin.open_tab("/people")
    office.click("Change ann@example.com")
    office.click("Set allowance")
    office.type("Votes in all", "3")
    office.click("Save")
    expect office.is_visible("They've already placed 4, so their allowance can't be 3.")
    office.type("Votes in all", "25")
    office.click("Save")
    expect office.texts(css("tbody tr:last-child > *"))[..5]
      == ["ann", "ann@example.com", "Customer", "4", "25"]
    expect spare(ann) == 21

    raising = Server.people.set_allowance(id_of(admin, "ann"), Edit.of(25, 100))
    expect ann.send(raising) fails e and e.kind is :forbidden
  })
}

test "an allowance is from 0 to 100, and only for a customer" {
  play(() => {
    (admin, ann) = (signed_in("admin"), invited("ann"))
    ann_id = id_of(admin, "ann")
    (allowance, is_allowed) = each((-1, false), (0, true), (100, true), (101, false))
    change = json.fill(`{"id": ?, "change": {"was": 10, "now": ?}}`, ann_id, allowance)
    reply = admin.post("/_calls/people/set_allowance", change)
    expect (reply.status(), spare(ann)) == if is_allowed { (200, allowance) } else { (400, 10) }

    _ = invited("sam", :staff)
    for_staff = Server.people.set_allowance(id_of(admin, "sam"), Edit.of(10, 20))
    expect admin.send(for_staff) fails e and e.message == "Only customers have an allowance."
  })
}

// ## Everyone's

fn allow_everyone(staff: TestClient, allowance: Allowance) {
  change = Edit.of(staff.send(Server.people.starting_allowance()), allowance)
  _ = staff.send(Server.people.set_everyones_allowance(change))
}

test "only staff can set everyone's allowance, and only from 0 to 100" {
  play(() => {
    (ann, sam) = (joined("ann"), invited("sam", :staff))
    for (number, status) in [("10", 200), ("null", 400), ("-1", 400), ("2.5", 400), ("101", 400)] {
      change = `{"change": {"was": 10, "now": ` + number + "}}"
      expect sam.post("/_calls/people/set_everyones_allowance", change).status() == status
    }

    raising = Server.people.set_everyones_allowance(Edit.of(10, 15))
    expect ann.send(raising) fails e and e.kind is :forbidden
    expect anonymous().send(raising) fails e and e.kind is :signed_out
    expect spare(ann) == 10

    allow_everyone(sam, 0)
    dark = post(ann, "Dark mode")
    expect ann.send(Server.votes.place(dark)) fails e and e.message.contains("allowance is 0")
    allow_everyone(sam, 100)
    expect spare(ann) == 100
  })
}

test "votes come back to the new allowance, which staff who become customers have too" {
  play(() => {
    (admin, ann, sam) = (signed_in("admin"), joined("ann"), invited("sam", :staff))
    dark = post(ann, "Dark mode")
    vote(ann, dark, 4)
    allow_everyone(sam, 15)
    mark(sam, dark, :finished)
    expect told(ann) == ["Dark mode finished, 4 back"] and spare(ann) == 15
    give_role(admin, "sam", :customer)
    expect spare(sam) == 15
  })
}

test "someone who joined the staff with votes placed comes back to the new allowance" {
  play(() => {
    (admin, ann) = (signed_in("admin"), invited("ann"))
    vote(ann, post(ann, "Dark mode"), 4)
    give_role(admin, "ann", :staff)
    (allowance, left) = each((15, 11), (3, 0))
    allow_everyone(admin, allowance)
    give_role(admin, "ann", :customer)
    expect spare(ann) == left and board_of(ann) == ["Dark mode: 4"]
  })
}

test "a save from a screen that's behind doesn't undo another's" {
  play(() => {
    (admin, ann) = (signed_in("admin"), joined("ann"))
    allow_everyone(admin, 20)
    late = Server.people.set_everyones_allowance(Edit.of(10, each(10, 15)))
    expect admin.post_call(late).contains("changed_elsewhere") and spare(ann) == 20
  })
}

test "someone who joins or is invited during a save has the new allowance" {
  play(() => {
    admin = signed_in("admin")
    _ = simulate(only: [], () => tasks.map_index(3, i => match i {
      0 => { _ = joined("ann") }
      1 => admin.send(Server.people.invite("bo", "bo@example.com", :customer))
      else => allow_everyone(admin, 20)
    }))

    expect admin.send(Server.people.list()).filter_map(person => person.allowance) == [20, 20]
  })
}

// ## Everyone's, on the People screen

const votes_each = "Votes each, from 0 to 100"

fn save_for_everyone(office: BrowserTab, typed: Str) {
  office.click("Set everyone's allowance")
  office.type(votes_each, typed)
  office.click("Save")
}

// Each customer's row, as "NAME: PLACED of ALLOWANCE".
fn customers_on(office: BrowserTab) -> List<Text> {
  rows = office.texts(css("tbody tr > *")).chunks(6).map(row => row.list())
  rows.filter(row => row[2] == "Customer").map(row => "{row[0]}: {row[3]} of {row[4]}")
}

test "open screens show the new allowance, and nobody gets an update or a mail" with test_tabs {
  play(() => {
    (admin, ann, bo, sam) =
      (signed_in("admin"), joined("ann"), joined("bo"), invited("sam", :staff))
    vote(ann, post(ann, "Dark mode"), 3)
    (tab, other_office, since) = (ann.open_tab("/"), admin.open_tab("/people"), checkpoint())
    expect tab.is_visible("7 spare")
    expect other_office.is_visible("New customers start with 10 votes.")

    save_for_everyone(sam.open_tab("/people"), "15")
    expect becomes_true(5s, () => tab.is_visible("12 spare")) and spare(bo) == 15
    expect becomes_true(5s, () => other_office.is_visible("New customers start with 15 votes."))
    expect customers_on(other_office) == ["ann: 3 of 15", "bo: 0 of 15"]

    wait(15m)  // A mail about an update would go after ten minutes.
    expect told(ann).is_empty() and told(bo).is_empty() and since.outgoing_calls("MAIL").is_empty()
  })
}

test "an open screen shows the new allowance even if nobody has ever voted" with test_tabs {
  play(() => {
    tab = joined("ann").open_tab("/")
    allow_everyone(signed_in("admin"), 15)
    expect becomes_true(5s, () => tab.is_visible("15 spare"))
  })
}

test "a save covers invited and disabled customers, and allowances set by hand" with test_tabs {
  play(() => {
    (admin, ann, _, _) = (signed_in("admin"), joined("ann"), invited("bo"), invited("di"))
    vote(ann, post(ann, "Dark mode"), 2)
    _ = admin.send(Server.people.set_allowance(id_of(admin, "bo"), Edit.of(10, 25)))
    _ = invite(admin, "cy")
    disable(admin, "di")

    office = admin.open_tab("/people")
    office.click("Set everyone's allowance")
    expect office.has_text(css("dialog"), "The board has 4 customers,")
    office.type(votes_each, "6")
    office.click("Save")
    expect customers_on(office)
      == ["ann: 2 of 6", "bo: 0 of 6", "cy Invited: 0 of 6", "di Disabled: 0 of 6"]
    expect spare(ann) == 4 and office.count(css("dialog")) == 0
  })
}

test "new customers start with the saved number, even after a restart" with test_tabs {
  play(() => {
    office = signed_in("admin").open_tab("/people")
    office.click("Set everyone's allowance")
    expect office.has_text(css("dialog"), "The board has 0 customers,")
    office.type(votes_each, "20")
    office.click("Save")
    kill()
    start([])
    expect spare(joined("ed")) == 20 and spare(invited("flo")) == 20
    office.reload()
    expect office.is_visible("New customers start with 20 votes.")
  })
}

test "one allowance can then be set alone, until the same number is saved again" with test_tabs {
  play(() => {
    (admin, ann, bo) = (signed_in("admin"), joined("ann"), joined("bo"))
    office = admin.open_tab("/people")
    save_for_everyone(office, "20")
    office.click("Change ann@example.com")
    office.click("Set allowance")
    office.type("Votes in all", "5")
    office.click("Save")
    expect (spare(ann), spare(bo), spare(joined("cy"))) == (5, 20, 20)

    office.click("Set everyone's allowance")
    expect office.value(votes_each) == "20"
    office.click("Save")
    expect spare(ann) == 20
  })
}

test "the dialog refuses anything but a whole number from 0 to 100" with test_tabs {
  play(() => {
    (office, ann) = (signed_in("admin").open_tab("/people"), joined("ann"))
    save_for_everyone(office, each("", "-1", "2.5", "101"))
    expect office.attribute(votes_each, "aria-invalid") == "true" and spare(ann) == 10
    office.type(votes_each, "100")
    office.click("Save")
    expect spare(ann) == 100
  })
}

test "whoever has placed more than the number keeps their votes, and staff are warned"
    with test_tabs {
  play(() => {
    (admin, ann, bo, cy) = (signed_in("admin"), joined("ann"), joined("bo"), joined("cy"))
    dark = post(ann, "Dark mode")
    vote(ann, dark, 8)
    vote(bo, dark, 5)
    vote(cy, dark, 1)
    office = admin.open_tab("/people")
    office.click("Set everyone's allowance")
    office.type(votes_each, "8")
    expect office.count(css("dialog .warning")) == 0
    office.type(votes_each, "4")
    expect office.has_text(css("dialog"), "2 customers have placed more than 4.")
    office.type(votes_each, "5")
    expect office.has_text(css("dialog"), "1 customer has placed more than 5.")
    office.click("Save")
    expect customers_on(office) == ["ann: 8 of 8", "bo: 5 of 5", "cy: 1 of 5"]
    expect board_of(cy) == ["Dark mode: 14"] and spare(joined("di")) == 5

    mark(admin, dark, :finished)
    expect told(ann) == ["Dark mode finished, 8 back"] and spare(ann) == 8
    save_for_everyone(office, "5")
    expect spare(ann) == 5
  })
}
