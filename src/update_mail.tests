import test_tabs
import server/scenarios {
  Checkpoint, TestClient, anonymous, checkpoint, kill, move_clock, set_peer, start, wait,
}
import ./main { play }
import ./reset
import ./scenes {
  card_of, disable, enable, joined, mailed_code, mark, merge_into, post, seen, signed_in, spare,
  told, undo_merge, unread, vote,
}
import ./team
import ./triage
import ./updates

with scenarios

// The titles in each mail that someone has been sent, as in "One, Two".
fn mailed(since: Checkpoint, name: Str) -> List<Text> {
  since.outgoing_calls("MAIL {name}@example.com").map(sent => {
    sent.body.lines().filter_map(line => (try line.strip_prefix("“")).cut_text("”").0).join(", ")
  })
}

fn read_all(person: TestClient) {
  newest = person.send(Server.updates.list()).newest_unread else panic("nothing is unread")
  person.send(Server.updates.mark_all_read(newest))
}

// Each of these people follows the ideas One, Two and Three, whose ids are 1 to 3.
fn follow_three(admin: TestClient, people: [TestClient]) {
  for title in ["One", "Two", "Three"] {
    id = post(admin, title)
    for person in people { vote(person, id) }
  }
}

test "a mail has the reader's own updates in full, and nothing of anyone else's" {
  play(() => {
    (ann, bo, admin) = (joined("ann"), joined("bo"), signed_in("admin"))
    (dark, night) = (post(admin, "Dark mode"), post(admin, "Night mode"))
    vote(ann, night, 3)
    vote(bo, dark, 7)
    admin.send(Server.team.add_note(dark, "Hard"))
    since = checkpoint()
    merge_into(admin, night, dark)
    wait(3m)
    admin.send(Server.triage.set_status(seen(admin, dark), :finished, "It's out.\nEnjoy!"))
    undo_merge(admin, night)
    wait(1h)

    expect since.outgoing_calls("MAIL").size == 2
    [sent] = since.outgoing_calls("MAIL ann@example.com") else panic("she should have one mail")
    expect not sent.contains("bo@") and unread(ann) == 3
    expect sent.body.lines() == [
      "2027-03-01 09:00 UTC",
      "“Night mode” now belongs to “Dark mode”, which is open.",
      "https://app.example/ideas/2",
      "https://app.example/ideas/1",
      "",
      "2027-03-01 09:03 UTC",
      "“Dark mode” was marked as finished. You got 3 votes back.",
      "> It's out.",
      "> Enjoy!",
      "https://app.example/ideas/1",
      "",
      "2027-03-01 09:03 UTC",
      "“Night mode” is a separate idea again, and is open.",
      "https://app.example/ideas/2",
      "",
      "You can turn these mails off under Your account:",
      "https://app.example/account",
    ]
  })
}

test "a mail comes ten minutes after the update that began the wait, with what's unread" {
  play(() => {
    (ann, bo, cy, admin) = (joined("ann"), joined("bo"), joined("cy"), signed_in("admin"))
    follow_three(admin, [ann, bo, cy])
    since = checkpoint()
    mark(admin, 1, :planned)
    wait(4m)
    mark(admin, 2, :planned)
    wait(1m)
    read_all(bo)
    cy.send(Server.updates.set_mail(false))
    wait(4m + 55s)
    expect since.outgoing_calls("MAIL").is_empty()
    wait(10s)
    expect mailed(since, "ann") == ["One, Two"]

    wait(1m + 55s)
    mark(admin, 3, :planned)
    wait(9m + 55s)
    expect since.outgoing_calls("MAIL").size == 1
    wait(10s)
    expect mailed(since, "ann") == ["One, Two", "Three"] and mailed(since, "bo") == ["Three"]
    wait(8m)
    cy.send(Server.updates.set_mail(true))
    wait(24h)
    expect since.outgoing_calls("MAIL").size == 3 and unread(cy) == 3
  })
}

test "a wait outlasts a restart, and reading doesn't end it" {
  play(() => {
    (ann, admin) = (joined("ann"), signed_in("admin"))
    follow_three(admin, [ann])
    since = checkpoint()
    mark(admin, 1, :planned)
    read_all(ann)
    wait(8m)
    mark(admin, 2, :planned)
    kill()
    start([])
    wait(2m + 10s)
    expect mailed(since, "ann") == ["Two"]
  })
}

test "a mail that's held up loses what's read, and gains what has waited its ten minutes" {
  play(() => {
    (ann, admin) = (joined("ann"), signed_in("admin"))
    follow_three(admin, [ann])
    set_peer("smtp", each(:down, :stall))
    mark(admin, 1, :planned)
    mark(admin, 2, :planned)
    wait(1h)
    mark(admin, 3, :planned)
    ann.send(Server.updates.mark_read(ann.send(Server.updates.list()).updates[2].id))
    wait(1h)
    since = checkpoint()
    set_peer("smtp", :ok)
    wait(1h)
    expect mailed(since, "ann") == ["Two, Three"]
  })
}

test "a mail is tried for three days, and then its updates wait for the next" {
  play(() => {
    (ann, admin) = (joined("ann"), signed_in("admin"))
    follow_three(admin, [ann])
    since = checkpoint()
    set_peer("smtp", :down)
    mark(admin, 1, :planned)
    outage = each(71h, 73h)
    wait(outage)
    set_peer("smtp", :ok)
    wait(1h)
    mark(admin, 2, :planned)
    wait(11m)
    expect mailed(since, "ann").join(" | ") == if outage < 72h { "One | Two" } else { "One, Two" }
  })
}

test "a refused mail is tried again, unless the relay's code says that it never could go" {
  play(() => {
    (ann, admin) = (joined("ann"), signed_in("admin"))
    follow_three(admin, [ann])
    since = checkpoint()
    (code, mails) = each((554, "One | Two"), (550, "One, Two"), (552, "One, Two"))
    set_peer("smtp", :status(code))
    mark(admin, 1, :planned)
    wait(30m)
    set_peer("smtp", :ok)
    wait(6m)
    mark(admin, 2, :planned)
    wait(11m)
    expect mailed(since, "ann").join(" | ") == mails
  })
}

test "no message can stop a mail" {
  play(() => {
    (ann, admin) = (joined("ann"), signed_in("admin"))
    follow_three(admin, [ann])
    since = checkpoint()
    message = each("a\u{0}b\rc\r\n.\r\nBcc: bo@example.com", "夜".repeat(2_000))
    admin.send(Server.triage.set_status(seen(admin, 1), :planned, message))
    wait(11m)
    expect mailed(since, "ann") == ["One"] and since.outgoing_calls("MAIL").size == 1
  })
}

// ## Turning mail off, and disabled accounts

test "the switch starts on, and is only for updates" with test_tabs {
  play(() => {
    (ann, admin) = (joined("ann"), signed_in("admin"))
    follow_three(admin, [ann])
    (tab, since) = (ann.open_tab("/account"), checkpoint())
    expect tab.is_checked("Email me my updates")
    mark(admin, 1, :planned)
    tab.click("Email me my updates")
    tab.reload()
    expect not tab.is_checked("Email me my updates")
    mark(admin, 2, :planned)
    wait(5m)

    // The first wait went with its mail, so this update starts one of its own.
    tab.click("Email me my updates")
    mark(admin, 3, :planned)
    wait(9m)
    expect mailed(since, "ann").is_empty()
    wait(2m)
    expect mailed(since, "ann") == ["Three"]

    tab.click("Email me my updates")
    asked = checkpoint()
    anonymous().send(Server.reset.send_link("ann@example.com"))
    expect not mailed_code("ann", asked).is_empty()
  })
}

test "the switch or a disabling drops a mail for good, whether it's waiting or held up" {
  play(() => {
    (ann, admin) = (joined("ann"), signed_in("admin"))
    follow_three(admin, [ann])
    since = checkpoint()
    delay = each(1m, 30m)
    if delay > 10m { set_peer("smtp", :down) }
    mark(admin, 1, :planned)
    wait(delay)
    is_by_switch = each(true, false)
    if is_by_switch {
      for is_on in [false, true] { ann.send(Server.updates.set_mail(is_on)) }
    } else {
      disable(admin, "ann")
      enable(admin, "ann")
    }

    set_peer("smtp", :ok)
    wait(1h)
    mark(admin, 2, :planned)
    wait(11m)
    expect mailed(since, "ann") == ["Two"]
  })
}

test "a lost reply, an old screen, an outage and a restart each leave one update" with test_tabs {
  play(() => {
    (ann, bo, admin) = (joined("ann"), joined("bo"), signed_in("admin"))
    offline = post(admin, "Offline mode")
    vote(ann, offline, 2)
    vote(bo, offline, 1)
    since = checkpoint()
    set_peer("smtp", :down)
    late = Server.triage.set_status(seen(admin, offline), :declined)
    office = admin.open_tab("/ideas/{offline}")
    office.click("Finished")
    office.set_network(:lost_reply(1))
    office.click("Mark as finished")
    wait(1m)
    expect not office.is_visible("Mark as finished") and (spare(ann), spare(bo)) == (10, 10)
    office.close()
    expect admin.send(late) fails e and e.message.contains("has changed since")
    expect told(ann) == ["Offline mode finished, 2 back"]

    disable(admin, "bo")
    kill()
    start([])
    wait(1h)
    set_peer("smtp", :ok)
    wait(15m)
    expect mailed(since, "ann") == ["Offline mode"]

    mark(admin, offline, :open)
    enable(admin, "bo")
    wait(1h)
    expect told(signed_in("bo")) == ["Offline mode finished, 1 back"]
    expect mailed(since, "bo").is_empty()
  })
}

// ## When things go wrong

test "with no mail set up, a decision is saved and its mail waits for the settings" {
  play(() => {
    (ann, admin) = (joined("ann"), signed_in("admin"))
    follow_three(admin, [ann])
    since = checkpoint()
    start(["MAIL_FROM="])
    mark(admin, 1, :finished)
    wait(100h)
    expect told(ann) == ["One finished, 1 back"] and since.outgoing_calls("MAIL").is_empty()
    start(["MAIL_FROM=app@example.com"])
    wait(1m)
    expect mailed(since, "ann") == ["One"]
  })
}

test "a wait that ends while a slow mail is going out gets a mail of its own" {
  play(() => {
    (ann, admin) = (joined("ann"), signed_in("admin"))
    follow_three(admin, [ann])
    since = checkpoint()
    set_peer("smtp", :slow(30s))
    mark(admin, 1, :planned)
    wait(10m + 1s)
    mark(admin, 2, :planned)
    move_clock(10m)
    wait(5m)
    expect mailed(since, "ann") == ["One", "Two"]
  })
}

test "after any crash, a decision has all its updates and mails, or none" {
  set_time_limit(2m)
  play(() => {
    (ann, bo, admin) = (joined("ann"), joined("bo"), signed_in("admin"))
    follow_three(admin, [ann, bo])
    since = checkpoint()
    finishing = Server.triage.set_status(seen(admin, 1), :finished)
    reply = simulate(() => {
      answer = admin.post_call(finishing)
      move_clock(10m)  // Waiting would spend most of the faults on an idle server.
      wait(5s)
      answer
    })

    wait(1h)
    is_saved = card_of(admin, 1).status is :finished
    expect is_saved or reply.end != :status(200)
    for (name, person) in [("ann", ann), ("bo", bo)] {
      expect told(person).join("") == if is_saved { "One finished, 1 back" } else { "" }

      // A mail that's sent again has the same id, by which a mailbox can hide it.
      ids = Set.of(
        since.outgoing_calls("MAIL {name}@example.com").map(it => it.header("message-id"))
      )
      expect not ids.has("") and ids.size == if is_saved { 1 } else { 0 }
    }
  })
}
