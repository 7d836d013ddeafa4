import server/scenarios { TestClient }
import ./account { joined, signed_in }
import ./follows
import ./ideas { retitle }
import ./main { play }
import ./people { id_of }
import ./scenes { mark, merge_into, post, spare, undo_merge, vote }
import ./updates

with scenarios

// Someone's updates in a few words each, oldest first.
pub fn told(person: TestClient) -> List<Text> {
  person.send(Server.updates.list()).updates.reversed().map(update => {
    title = update.idea.title
    match update.news {
      :marked(status, _, 0) => "{title} {status.name}"
      :marked(status, _, votes) => "{title} {status.name}, {votes} back"
      :merged(into, status) => "{title} into {into.title}, {status.name}"
      :separated(status) => "{title} separate, {status.name}"
    }
  })
}

test "a merge or an undo tells the side that moves, and nothing changes what was said" {
  play(() => {
    (ann, bo, cy, admin) = (joined("ann"), joined("bo"), joined("cy"), signed_in("admin"))
    (dark, night) = (post(admin, "Dark mode"), post(admin, "Night mode"))
    vote(ann, dark, 2)
    vote(ann, night, 3)
    vote(bo, night, 1)
    vote(cy, dark, 4)
    merge_into(admin, night, dark)
    mark(admin, dark, :finished)
    retitle(admin, dark, "Dark theme")
    undo_merge(admin, night)

    (merged, separate) = ("Night mode into Dark mode, open", "Night mode separate, open")
    expect told(ann) == [merged, "Dark mode finished, 5 back", separate]
    expect told(bo) == [merged, "Dark mode finished, 1 back", separate]
    expect told(cy) == ["Dark mode finished, 4 back"]
    expect told(admin).is_empty()
  })
}

test "a follow stays with the idea that was pressed" {
  play(() => {
    (bo, cy, admin) = (joined("bo"), joined("cy"), signed_in("admin"))
    (dark, night) = (post(admin, "Dark mode"), post(admin, "Night mode"))
    black = post(admin, "Black theme")
    merge_into(admin, black, night)
    merge_into(admin, night, dark)
    vote(bo, black)
    cy.send(Server.follows.follow(dark))
    undo_merge(admin, night)
    mark(admin, dark, :planned)
    mark(admin, night, :planned)
    expect told(bo) == ["Night mode separate, open", "Night mode planned"]
    expect told(cy) == ["Dark mode planned"]
  })
}

test "someone who has unfollowed is only told when votes come back, until they vote again" {
  play(() => {
    (ann, admin) = (joined("ann"), signed_in("admin"))
    (dark, night) = (post(admin, "Dark mode"), post(admin, "Night mode"))
    merge_into(admin, night, dark)
    vote(ann, dark, 2)
    vote(ann, night, 1)
    ann.send(Server.follows.unfollow(dark))
    expect spare(ann) == 7
    mark(admin, dark, :planned)
    undo_merge(admin, night)
    mark(admin, night, :declined)
    mark(admin, night, :open)
    vote(ann, night)
    mark(admin, night, :planned)
    expect told(ann) == ["Night mode declined, 1 back", "Night mode planned"]
  })
}

test "votes that an earlier closing gave back aren't told of again" {
  play(() => {
    (ann, admin) = (joined("ann"), signed_in("admin"))
    dark = post(admin, "Dark")
    vote(ann, dark, 2)
    for status in [Status.finished, :declined, :open, :finished] { mark(admin, dark, status) }
    expect told(ann) == ["Dark finished, 2 back", "Dark declined", "Dark open", "Dark finished"]
  })
}

test "whoever decides isn't told, even of their own votes, but the other staff are" {
  play(() => {
    (ann, admin) = (joined("ann"), signed_in("admin"))
    dark = post(admin, "Dark mode")
    vote(ann, dark, 2)
    admin.send(Server.people.set_role(id_of(admin, "ann"), :staff))
    mark(signed_in("ann"), dark, :finished)
    expect told(signed_in("ann")).is_empty() and told(admin) == ["Dark mode finished"]
  })
}
