import calls
import tasks
import test_tabs { css }
import server/scenarios { becomes_true }
import ./main { play }
import ./scenes { card_of, joined, mark, post, seen, signed_in, spare, vote }
import ./votes

with scenarios

test "a planned idea keeps its votes, and a finished one gives them back" with test_tabs {
  play(() => {
    (ann, bo) = (joined("ann"), joined("bo"))
    (dark, csv) = (post(ann, "Dark mode"), post(ann, "CSV export"))
    vote(ann, dark, 3)
    vote(ann, csv, 1)
    office = signed_in("admin").open_tab("/ideas/{dark}")
    office.click("Planned")
    office.click("Mark as planned")
    vote(bo, dark, 2)
    expect (spare(ann), spare(bo)) == (6, 8)

    office.click("Finished")
    expect becomes_true(
      15s,
      () => office.has_text(css("dialog"), "Its 5 votes will be given back."),
    )
    office.click("Mark as finished")
    expect (spare(ann), spare(bo)) == (9, 10)

    tab = ann.open_tab("/ideas/{dark}")
    expect tab.is_visible("This idea was finished, and its 5 votes went back to be spent again.")
    expect not tab.is_visible("Vote for Dark mode") and not tab.is_visible("Declined")
  })
}

test "each status's dialog says what will become of the votes" with test_tabs {
  play(() => {
    ann = joined("ann")
    dark = post(ann, "Dark mode")
    vote(ann, dark, 3)
    office = signed_in("admin").open_tab("/ideas/{dark}")
    for (status, consequence) in [
      (Status.planned, "It keeps its 3 votes, and can get more."),
      (:finished, "Its 3 votes will be given back. Reopening it later won't restore them."),
      (:declined, "Its votes have already been given back."),
      (:open, "It will return to the board with no votes, since those were given back."),
      (:finished, "It will stop taking votes."),
    ] {
      office.click(status.label)
      expect office.is_visible(consequence)
      office.click("Mark as {status.name}")
    }

    expect card_of(ann, dark).status is :finished and spare(ann) == 10
  })
}

test "a closed idea takes no votes, and starts from none if it's reopened" {
  play(() => {
    (ann, admin) = (joined("ann"), signed_in("admin"))
    dark = post(ann, "Dark mode")
    vote(ann, dark, 3)
    closed = each(Status.finished, Status.declined)
    mark(admin, dark, closed)
    expect vote(ann, dark) fails e and e.message.contains("“Dark mode” has been {closed.name}")
    mark(admin, dark, :open)
    vote(ann, dark)
    expect card_of(ann, dark).votes == 1 and spare(ann) == 9
  })
}

test "a customer can't set a status" {
  play(() => {
    ann = joined("ann")
    dark = post(ann, "Dark mode")
    expect mark(ann, dark, :planned) fails e and e.kind is :forbidden
  })
}

test "a late Finish is refused, even if the status has been changed and changed back" {
  play(() => {
    admin = signed_in("admin")
    dark = post(admin, "Dark mode")
    late = Server.triage.set_status(seen(admin, dark), :finished)
    mark(admin, dark, :finished)
    mark(admin, dark, :open)
    expect admin.send(late) fails e and e.message.starts_with("“Dark mode” has changed since")
  })
}

test "votes that race with Finish are each refused or given back" {
  play(() => {
    (ann, admin) = (joined("ann"), signed_in("admin"))
    dark = post(ann, "Dark mode")
    finish = Server.triage.set_status(seen(admin, dark), :finished)
    turn = each(0..5)
    replies = simulate(only: [], () => tasks.map_index(5, i => {
      if i == turn { admin.post_call(finish) } else { ann.post_call(Server.votes.place(dark)) }
    }))

    expect card_of(ann, dark).status is :finished and spare(ann) == 10
    refused = replies.count(reply => reply.contains("so you keep your vote"))
    expect replies.count(reply => reply.status() == 200) == 5 - refused
    expect card_of(ann, dark).votes == 4 - refused
  })
}
