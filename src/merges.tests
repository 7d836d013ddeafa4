import tasks
import server/scenarios { TestClient, kill, start }
import ./account { joined, signed_in }
import ./ideas { retitle }
import ./main { play }
import ./scenes { board_of, mark, merge_into, post, seen, spare, undo_merge, vote }
import ./votes

with scenarios

const dark = 1
const night = 2
const black = 3

// Returns Ann, Bo and the admin. Each idea's votes are a power of two, so a total shows which ideas
// are in it.
fn set_up() -> (TestClient, TestClient, TestClient) {
  (ann, bo) = (joined("ann"), joined("bo"))
  vote(ann, post(ann, "Dark"), 4)
  vote(bo, post(bo, "Night"), 1)
  vote(ann, night, 1)
  vote(bo, post(bo, "Black"), 1)
  (ann, bo, signed_in("admin"))
}

test "votes follow a chain of merges, and go home whichever is undone first" {
  play(() => {
    (ann, bo, admin) = set_up()
    merge_into(admin, black, night)
    merge_into(admin, night, dark)
    kill()
    start([])
    expect board_of(ann) == ["Dark: 7"] and (spare(ann), spare(bo)) == (5, 8)

    if each(true, false) {
      undo_merge(admin, night)
      expect board_of(ann) == ["Dark: 4", "Night: 3"]
      undo_merge(admin, black)
    } else {
      undo_merge(admin, black)
      expect board_of(ann) == ["Dark: 6", "Black: 1"]
      undo_merge(admin, night)
    }

    expect board_of(ann) == ["Dark: 4", "Night: 2", "Black: 1"]
    expect (spare(ann), spare(bo)) == (5, 8)
  })
}

test "a vote placed during a merge counts toward the whole, and then stays where it was aimed" {
  play(() => {
    (ann, bo, admin) = set_up()
    merge_into(admin, night, dark)
    vote(bo, night, 1)
    vote(bo, dark, 2)
    expect board_of(ann) == ["Dark: 9", "Black: 1"]
    undo_merge(admin, night)
    expect board_of(ann) == ["Dark: 6", "Night: 3", "Black: 1"]
  })
}

test "a vote is taken back from the idea that's named, or else the part backed most recently" {
  play(() => {
    (ann, bo, admin) = set_up()
    for id in [night, black] { merge_into(admin, id, dark) }
    ann.send(Server.votes.take_back(dark))
    bo.send(Server.votes.take_back(dark))
    for id in [night, black] { undo_merge(admin, id) }
    expect board_of(ann) == ["Dark: 3", "Night: 2", "Black: 0"]
  })
}

test "finishing a combined idea gives back every part's votes, and an undo doesn't retake them" {
  play(() => {
    (ann, bo, admin) = set_up()
    merge_into(admin, night, dark)
    late_undo = Server.merges.undo(seen(admin, night))
    mark(admin, dark, :finished)
    expect (spare(ann), spare(bo)) == (10, 9)
    expect vote(bo, night) fails e
      and e.message == "“Dark” has been finished, so you keep your vote."
    expect admin.send(late_undo) fails e and e.code == "changed_elsewhere"

    vote(ann, black, 10)
    undo_merge(admin, night)
    expect board_of(ann) == ["Black: 11", "Night: 0"] and spare(ann) == 0
  })
}

test "a merge that makes no sense is refused, with the reason" {
  play(() => {
    (_, _, admin) = set_up()
    merge_into(admin, night, dark)
    mark(admin, black, :finished)
    expect merge_into(admin, dark, dark) fails e and e.message.contains("into itself")
    expect merge_into(admin, dark, night) fails e and e.message.contains("already merged")
    expect merge_into(admin, dark, black) fails e and e.message.contains("“Black” is finished")
    expect merge_into(admin, black, dark) fails e and e.message.contains("“Black” is finished")
    expect undo_merge(admin, dark) fails e and e.message.contains("isn't merged")
    expect mark(admin, night, :finished) fails e and e.message.contains("combined idea")
  })
}

test "a customer can't merge, undo a merge, or reword either side of one" {
  play(() => {
    (ann, bo, admin) = set_up()
    expect merge_into(ann, black, dark) fails e and e.kind is :forbidden
    merge_into(admin, black, dark)
    expect undo_merge(bo, black) fails e and e.kind is :forbidden
    expect retitle(ann, dark, "Free lunch") fails e and e.kind is :forbidden
    expect retitle(bo, black, "Free lunch") fails e and e.kind is :forbidden
  })
}

test "when two opposite merges race with a vote, one merge wins and the vote counts" {
  play(() => {
    (ann, bo, admin) = set_up()
    (first, second) = (seen(admin, dark), seen(admin, night))
    replies = simulate(only: [], () => tasks.map_index(3, i => match i {
      0 => admin.post_call(Server.merges.merge(first, second))
      1 => admin.post_call(Server.merges.merge(second, first))
      else => bo.post_call(Server.votes.place(night))
    }))

    expect replies[..2].count(reply => reply.status() == 200) == 1
    winner = if replies[0].status() == 200 { "Night" } else { "Dark" }
    expect board_of(ann) == ["{winner}: 7", "Black: 1"]
  })
}
