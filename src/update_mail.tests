import server/scenarios { Checkpoint, TestClient, checkpoint, kill, set_peer, start, wait }
import ./account { joined, signed_in }
import ./main { play }
import ./scenes { mark, merge_into, post, seen, undo_merge, vote }
import ./team
import ./triage
import ./updates { unread }

with scenarios

// The titles in each mail that someone has been sent, as in "One, Two".
fn mailed(since: Checkpoint, name: Str) -> List<Text> {
  since.outgoing_calls("MAIL {name}@example.com").map(sent => {
    sent.body.lines().filter_map(line => (try line.strip_prefix("“")).cut_text("”").0).join(", ")
  })
}

fn read_all(person: TestClient) {
  newest = person.send(Server.updates.list()).newest_unread else panic("nothing is unread")
  person.send(Server.updates.mark_all_read(newest))
}

// Each of these people follows the ideas One, Two and Three, whose ids are 1 to 3.
fn follow_three(admin: TestClient, people: [TestClient]) {
  for title in ["One", "Two", "Three"] {
    id = post(admin, title)
    for person in people { vote(person, id) }
  }
}

test "a mail has the reader's own updates in full, and nothing of anyone else's" {
  play(() => {
    (ann, bo, admin) = (joined("ann"), joined("bo"), signed_in("admin"))
    (dark, night) = (post(admin, "Dark mode"), post(admin, "Night mode"))
    vote(ann, night, 3)
    vote(bo, dark, 7)
    admin.send(Server.team.add_note(dark, "Hard"))
    since = checkpoint()
    merge_into(admin, night, dark)
    wait(3m)
    admin.send(Server.triage.set_status(seen(admin, dark), :finished, "It's out.\nEnjoy!"))
    undo_merge(admin, night)
    wait(1h)

    expect since.outgoing_calls("MAIL").size == 2
    [sent] = since.outgoing_calls("MAIL ann@example.com") else panic("she should have one mail")
    expect not sent.contains("bo@") and unread(ann) == 3
    expect sent.body.lines() == [
      "2027-03-01 09:00 UTC",
      "“Night mode” now belongs to “Dark mode”, which is open.",
      "https://app.example/ideas/2",
      "https://app.example/ideas/1",
      "",
      "2027-03-01 09:03 UTC",
      "“Dark mode” was marked as finished. You got 3 votes back.",
      "> It's out.",
      "> Enjoy!",
      "https://app.example/ideas/1",
      "",
      "2027-03-01 09:03 UTC",
      "“Night mode” is a separate idea again, and is open.",
      "https://app.example/ideas/2",
      "",
      "You can turn these mails off under Your account:",
      "https://app.example/account",
    ]
  })
}

test "a mail comes ten minutes after the update that began the wait, with what's unread" {
  play(() => {
    (ann, bo, admin) = (joined("ann"), joined("bo"), signed_in("admin"))
    follow_three(admin, [ann, bo])
    since = checkpoint()
    mark(admin, 1, :planned)
    wait(4m)
    mark(admin, 2, :planned)
    wait(1m)
    read_all(bo)
    wait(4m + 55s)
    expect since.outgoing_calls("MAIL").is_empty()
    wait(10s)
    expect mailed(since, "ann") == ["One, Two"]

    wait(1m + 55s)
    mark(admin, 3, :planned)
    wait(9m + 55s)
    expect since.outgoing_calls("MAIL").size == 1
    wait(10s)
    expect mailed(since, "ann") == ["One, Two", "Three"] and mailed(since, "bo") == ["Three"]
    wait(24h)
    expect since.outgoing_calls("MAIL").size == 3
  })
}

test "a wait outlasts a restart, and reading doesn't end it" {
  play(() => {
    (ann, admin) = (joined("ann"), signed_in("admin"))
    follow_three(admin, [ann])
    since = checkpoint()
    mark(admin, 1, :planned)
    read_all(ann)
    wait(8m)
    mark(admin, 2, :planned)
    kill()
    start([])
    wait(2m + 10s)
    expect mailed(since, "ann") == ["Two"]
  })
}

test "a mail that's held up loses what's read, and gains what has waited its ten minutes" {
  play(() => {
    (ann, admin) = (joined("ann"), signed_in("admin"))
    follow_three(admin, [ann])
    set_peer("smtp", each(:down, :stall))
    mark(admin, 1, :planned)
    mark(admin, 2, :planned)
    wait(1h)
    mark(admin, 3, :planned)
    ann.send(Server.updates.mark_read(ann.send(Server.updates.list()).updates[2].id))
    wait(1h)
    since = checkpoint()
    set_peer("smtp", :ok)
    wait(1h)
    expect mailed(since, "ann") == ["Two, Three"]
  })
}

test "a mail is tried for three days, and then its updates wait for the next" {
  play(() => {
    (ann, admin) = (joined("ann"), signed_in("admin"))
    follow_three(admin, [ann])
    since = checkpoint()
    set_peer("smtp", :down)
    mark(admin, 1, :planned)
    outage = each(71h, 73h)
    wait(outage)
    set_peer("smtp", :ok)
    wait(1h)
    mark(admin, 2, :planned)
    wait(11m)
    expect mailed(since, "ann").join(" | ") == if outage < 72h { "One | Two" } else { "One, Two" }
  })
}

test "no message can stop a mail" {
  play(() => {
    (ann, admin) = (joined("ann"), signed_in("admin"))
    follow_three(admin, [ann])
    since = checkpoint()
    message = each("a\u{0}b\rc\r\n.\r\nBcc: bo@example.com", "夜".repeat(2_000))
    admin.send(Server.triage.set_status(seen(admin, 1), :planned, message))
    wait(11m)
    expect mailed(since, "ann") == ["One"] and since.outgoing_calls("MAIL").size == 1
  })
}
