import calls { Edit, Seen }
import server/access_test { Customer }
import server/scenarios { TestClient, anonymous }
import server/two_worlds
import ./account
import ./cards { Version }
import ./follows
import ./main { play }
import ./merges
import ./people
import ./scenes { id_of, invited, joined, mark, merge_into, post, seen, signed_in, vote }
import ./team
import ./triage
import ./updates
import ./votes

// This fails if a user can see or change what's another's, or use what's only for staff. It finds
// each export by itself, and the list has those that are meant to share something.
test "each route keeps users apart" with scenarios {
  set_time_limit(5m)
  access_test.run(play, set_up_users, [
    :shared("/_calls/account/join"),
    :shared("/_calls/reset/*"),
    :shared("/_calls/board/*"),
    :shared("/_calls/comments/of_idea"),
    :shared_input("/_calls/comments/add", "id"),
    :shared("/_calls/duplicates/similar"),
    :shared_input("/_calls/follows/*", "id"),  // Anyone's idea can be followed.
    :shared("/_calls/history/of_idea"),
    :shared("/_calls/ideas/one"),
    :shared_reply("/_calls/ideas/post"),         // Ideas are numbered in one sequence.
    :shared_input("/_calls/votes/place", "id"),  // Anyone's idea can be backed.
  ])
}

// The test above lets a `:shared` route send anything. This one plays a scene twice, changing only
// a secret, and fails if any route then sends an outsider something different.
test "only staff can tell what a member's email address is" with scenarios {
  set_time_limit(5m)
  two_worlds.run(play, worlds => {
    (admin, bo) = (signed_in("admin"), invited("bo"))
    _ = worlds.secretly_either(
      owner: admin,
      outsiders: [bo, anonymous()],
      () => admin.post_call(Server.people.invite("Ann", "ann@example.com", :customer)),
      () => admin.post_call(Server.people.invite("Ann", "amy@example.com", :customer)),
    )

    dark = post(bo, "Dark mode")
    vote(bo, dark, 5)  // so that he has votes to try taking back
    try_deciding([bo, anonymous()], seen(bo, dark))
  })
}

// Ann and Cy back one idea each. The two worlds swap who backs which, so the totals are the same.
test "a customer can't tell who backed an idea, or what the team has noted" with scenarios {
  set_time_limit(5m)
  two_worlds.run(play, worlds => {
    (ann, bo, cy) = (joined("ann"), invited("bo"), joined("cy"))
    admin = signed_in("admin")
    (dark, csv) = (post(bo, "Dark mode"), post(bo, "CSV export"))
    _ = worlds.secretly_either(
      owner: ann,
      outsiders: [bo, anonymous()],
      () => {
        admin.send(Server.team.add_note(dark, "Worth doing"))
        cy.send(Server.votes.place(csv))
        ann.post_call(Server.votes.place(dark))
      },
      () => {
        admin.send(Server.team.add_note(dark, "Never"))
        cy.send(Server.votes.place(dark))
        ann.post_call(Server.votes.place(csv))
      },
    )
  })
}

test "a customer can't tell that there's a team note, or what another's allowance is"
    with scenarios {
  set_time_limit(5m)
  two_worlds.run(play, worlds => {
    (admin, _, bo) = (signed_in("admin"), invited("ann"), invited("bo"))
    ann_id = id_of(admin, "ann")
    dark = post(bo, "Dark mode")
    vote(bo, dark, 5)  // so that he has votes to try taking back
    _ = worlds.secretly(owner: admin, outsiders: [bo, anonymous()], () => {
      _ = admin.send(Server.people.set_allowance(ann_id, Edit.of(10, 3)))
      admin.post_call(Server.team.add_note(dark, "Never"))
    })

    try_deciding([bo, anonymous()], seen(bo, dark))
  })
}

// two_worlds can't make up these calls by itself.
fn try_deciding(outsiders: [TestClient], shown: Seen<Version>) {
  for outsider in outsiders {
    _ = outsider.post_call(Server.triage.set_status(shown, :finished))
    _ = outsider.post_call(Server.merges.merge(shown, shown))
    _ = outsider.post_call(Server.merges.undo(shown))
  }
}

test "a customer can't tell who got votes back from a combined idea" with scenarios {
  set_time_limit(5m)
  two_worlds.run(play, worlds => {
    (ann, bo, cy) = (joined("ann"), invited("bo"), joined("cy"))
    admin = signed_in("admin")
    (dark, night) = (post(bo, "Dark"), post(bo, "Night"))
    _ = worlds.secretly_either(
      owner: ann,
      outsiders: [bo, anonymous()],
      () => ann.post_call(Server.votes.place(night)),
      () => cy.post_call(Server.votes.place(night)),
    )

    merge_into(admin, night, dark)
    mark(admin, dark, :finished)
    vote(bo, post(bo, "Export"), 5)  // so that he has votes to try taking back
    for outsider in [bo, anonymous()] { _ = outsider.post_call(Server.votes.take_back(night)) }
  })
}

test "a customer can't tell what another follows" with scenarios {
  set_time_limit(5m)
  two_worlds.run(play, worlds => {
    (ann, bo) = (joined("ann"), invited("bo"))
    dark = post(bo, "Dark mode")
    _ = worlds.secretly(owner: ann, outsiders: [bo, anonymous()], () => {
      ann.post_call(Server.follows.follow(dark))
    })
  })
}

test "a customer can't tell what another has read, or whether they get mail" with scenarios {
  set_time_limit(5m)
  two_worlds.run(play, worlds => {
    (ann, bo, admin) = (joined("ann"), invited("bo"), signed_in("admin"))
    dark = post(ann, "Dark mode")
    vote(bo, dark, 5)
    mark(admin, dark, :planned)
    id = ann.send(Server.updates.list()).updates[0].id
    _ = worlds.secretly(owner: ann, outsiders: [bo, anonymous()], () => {
      ann.send(Server.updates.set_mail(false))
      ann.post_call(Server.updates.mark_read(id))
    })
  })
}

// List what a lower role may use after `except`, so that a route that's added later is refused too.
const only_for_admins = """
  /_calls/people/* except /_calls/people/list /_calls/people/invite /_calls/people/withdraw
  /_calls/people/set_disabled /_calls/people/set_allowance /_calls/people/placed_by
  /_calls/people/starting_allowance /_calls/people/set_everyones_allowance
  """

// This is called for each of two users, on one server. If the test can't make an export work, it
// prints a line to add here, and a release waits for that.
fn set_up_users(name: Str) -> Customer {
  joined(name).send(Server.account.change_password("a-password", "a-password"))
  (user, signed_out, admin) = (signed_in(name), joined("old-{name}"), signed_in("admin"))
  expect signed_out.post("/_calls/sign_out", "").status() == 204
  (clerk, leaver) = (invited("clerk-{name}", :staff), invited("left-{name}", :staff))
  leaver_id = id_of(admin, "left-{name}")
  idea = post(user, "An idea")
  vote(user, idea, 5)
  user.send(Server.votes.take_back(idea))
  admin.send(Server.team.add_note(idea, "A note"))
  mark(admin, post(user, "A wish of {name}"), :planned)  // so that they have an update
  _ = admin.send(Server.people.set_allowance(id_of(admin, name), Edit.of(10, 10)))
  Customer {
    people: [user],
    staff: [copy admin, copy clerk],  // They may see every user's data.
    staff_only: [
      "/_calls/duplicates/candidates", "/_calls/duplicates/keep_apart", "/_calls/duplicates/pairs",
      "/_calls/merges/*", "/_calls/people/*", "/_calls/team/*", "/_calls/triage/*",
    ],
    refused: [(signed_out, "/_calls/account/me"), (clerk, only_for_admins)],
    leavers: [(leaver, admin.new_call(Server.people.set_disabled(leaver_id, true)))],
  }
}
