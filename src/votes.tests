import calls { Edit }
import tasks
import test_tabs
import server/scenarios { anonymous, kill, start }
import ./main { play }
import ./people
import ./people
import ./scenes { card_of, give_role, invited, joined, merge_into, post, signed_in, spare, vote }

with scenarios

test "a customer spreads their allowance, and has to take a vote back to place another" {
  play(() => {
    ann = joined("ann")
    (dark, csv) = (post(ann, "Dark mode"), post(ann, "CSV export"))
    vote(ann, dark, 7)
    vote(ann, csv, 3)
    expect vote(ann, csv) fails e and e.message.starts_with("You have no spare votes.")
    ann.send(Server.votes.take_back(dark))
    expect ann.send(Server.votes.balance())
      == Balance { allowance: 10, placed: 9, spare: 1, may_vote: true, has_backed: true }
    vote(ann, csv)
  })
}

test "with no votes spare, Vote only gives advice that can be followed" with test_tabs {
  play(() => {
    (ann, bo, admin) = (joined("ann"), joined("bo"), signed_in("admin"))
    (dark, night, offline) =
      (post(bo, "Dark mode"), post(bo, "Night theme"), post(bo, "Offline mode"))
    merge_into(admin, night, dark)
    vote(ann, dark, 6)
    vote(ann, night, 4)
    vote(bo, dark, 9)
    vote(bo, offline, 1)
    _ = admin.send(Server.people.set_everyones_allowance(Edit.of(10, 0)))
    for (customer, refusal) in [
      (ann, "All your votes are already on this idea."),
      (bo, "You have no spare votes. Take one back from another idea first."),
      (joined("cy"), "Your allowance is 0, so you have no votes to place."),
    ] {
      tab = customer.open_tab("/")
      tab.click("Vote for Dark mode")
      expect tab.is_visible(refusal)
    }

    expect card_of(admin, dark).votes == 19
  })
}

test "nobody votes as a visitor, as staff or for a missing idea, or takes back another's vote" {
  play(() => {
    (ann, bo) = (joined("ann"), joined("bo"))
    dark = post(ann, "Dark mode")
    vote(ann, dark)
    expect vote(anonymous(), dark) fails e and e.kind is :signed_out
    expect vote(signed_in("admin"), dark) fails e and e.message == "Only customers can vote."
    expect vote(bo, 99) fails e and e.kind is :not_found
    expect bo.send(Server.votes.take_back(dark)) fails e and e.message.contains("no votes on this")
    expect (spare(ann), spare(bo)) == (9, 10)
  })
}

test "someone who joins the staff can take their votes back, but can't place more" {
  play(() => {
    ann = invited("ann")
    dark = post(ann, "Dark mode")
    vote(ann, dark, 2)
    give_role(signed_in("admin"), "ann", :staff)
    expect vote(ann, dark) fails e and e.kind is :forbidden
    ann.send(Server.votes.take_back(dark))
    expect spare(ann) == 9
  })
}

test "of five votes that race for the last few, exactly that many are placed" {
  play(() => {
    ann = joined("ann")
    dark = post(ann, "Dark mode")
    left = each(1..=4)
    vote(ann, dark, 10 - left)
    replies =
      simulate(only: [], () => tasks.map_index(5, _ => ann.post_call(Server.votes.place(dark))))
    expect replies.count(reply => reply.status() == 200) == left and spare(ann) == 0
    expect replies.count(reply => reply.contains("All your votes are already")) == 5 - left
    expect card_of(ann, dark).votes == 10
  })
}

test "a vote is placed once, even if the server crashes or its disk fails" {
  play(() => {
    ann = joined("ann")
    dark = post(ann, "Dark mode")
    same_call = ann.with_header("idempotency-key", "first-vote")
    _ = simulate(() => same_call.post_call(Server.votes.place(dark)))
    vote(same_call, dark)
    kill()
    start([])
    vote(same_call, dark)
    expect spare(ann) == 9
  })
}
