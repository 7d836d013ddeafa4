// Setting everyone's allowance at once.
import calls { Edit }
import tasks
import server/scenarios { TestClient, anonymous }
import ../share/allowance { Allowance }
import ./account { joined, signed_in }
import ./main { play }
import ./people { id_of, invited }
import ./scenes { board_of, mark, post, spare, vote }
import ./updates { told }
import ./votes

with scenarios

fn allow_everyone(staff: TestClient, allowance: Allowance) {
  change = Edit.of(staff.send(Server.people.starting_allowance()), allowance)
  _ = staff.send(Server.people.set_everyones_allowance(change))
}

test "only staff can set everyone's allowance, and only from 0 to 100" {
  play(() => {
    (ann, (sam, _)) = (joined("ann"), invited("sam", :staff))
    for (number, status) in [("10", 200), ("null", 400), ("-1", 400), ("2.5", 400), ("101", 400)] {
      change = `{"change": {"was": 10, "now": ` + number + "}}"
      expect sam.post("/_calls/people/set_everyones_allowance", change).status() == status
    }

    raising = Server.people.set_everyones_allowance(Edit.of(10, 15))
    expect ann.send(raising) fails e and e.kind is :forbidden
    expect anonymous().send(raising) fails e and e.kind is :signed_out
    expect spare(ann) == 10

    allow_everyone(sam, 0)
    dark = post(ann, "Dark mode")
    expect ann.send(Server.votes.place(dark)) fails e and e.message.contains("no spare votes")
    allow_everyone(sam, 100)
    expect spare(ann) == 100
  })
}

test "votes come back to the new allowance, which staff who become customers have too" {
  play(() => {
    (admin, ann, (sam, sam_id)) = (signed_in("admin"), joined("ann"), invited("sam", :staff))
    dark = post(ann, "Dark mode")
    vote(ann, dark, 4)
    allow_everyone(sam, 15)
    mark(sam, dark, :finished)
    expect told(ann) == ["Dark mode finished, 4 back"] and spare(ann) == 15
    admin.send(Server.people.set_role(sam_id, :customer))
    expect spare(sam) == 15
  })
}

test "someone who joined the staff with votes placed comes back to the new allowance" {
  play(() => {
    (admin, (ann, ann_id)) = (signed_in("admin"), invited("ann"))
    vote(ann, post(ann, "Dark mode"), 4)
    admin.send(Server.people.set_role(ann_id, :staff))
    (allowance, left) = each((15, 11), (3, 0))
    allow_everyone(admin, allowance)
    admin.send(Server.people.set_role(ann_id, :customer))
    expect spare(ann) == left and board_of(ann) == ["Dark mode: 4"]
  })
}

test "a save from a screen that's behind doesn't undo another's" {
  play(() => {
    (admin, ann) = (signed_in("admin"), joined("ann"))
    allow_everyone(admin, 20)
    late = Server.people.set_everyones_allowance(Edit.of(10, each(10, 15)))
    expect admin.post_call(late).contains("changed_elsewhere") and spare(ann) == 20
  })
}

test "someone who joins or is invited during a save has the new allowance" {
  play(() => {
    admin = signed_in("admin")
    _ = simulate(only: [], () => tasks.map_index(3, i => match i {
      0 => { _ = joined("ann") }
      1 => admin.send(Server.people.invite("bo", "bo@example.com", :customer))
      else => allow_everyone(admin, 20)
    }))

    expect admin.send(Server.people.list()).filter_map(person => person.allowance) == [20, 20]
  })
}
