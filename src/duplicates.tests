import test_tabs { css }
import server/scenarios { becomes_true, wait }
import ./main { play }
import ./scenes { board_of, joined, listed, mark, merge_into, post, signed_in, undo_merge, vote }

with scenarios

test "someone who is posting sees similar ideas, and can back one instead" with test_tabs {
  play(() => {
    (ann, admin) = (joined("ann"), signed_in("admin"))
    for title in ["Shift planner with a calendar", "Dark mode", "Night shifts", "Webhooks"] {
      _ = post(admin, title)
    }

    merge_into(admin, 3, 2)
    tab = ann.open_tab("/new")
    tab.type("Title", "A theme for the night shift")
    expect becomes_true(
      5s,
      () => listed(tab) == ["Dark mode: 0", "Shift planner with a calendar: 0"],
    )
    tab.click("Vote for Dark mode")
    expect board_of(ann) == ["Dark mode: 1", "Shift planner with a calendar: 0", "Webhooks: 0"]
  })
}

test "the four likeliest are shown, even one that's finished and takes no votes" with test_tabs {
  play(() => {
    admin = signed_in("admin")
    for format in ["CSV", "PDF", "XML", "JSON", "Excel"] { _ = post(admin, "Export to {format}") }
    mark(admin, 1, :finished)
    tab = joined("ann").open_tab("/new")
    tab.type("Title", "Export")
    wait(2s)
    expect tab.texts(css(".idea .title"))
      == ["Export to CSV", "Export to PDF", "Export to XML", "Export to JSON"]
    expect tab.texts(css(".idea:first-child .badge")) == ["Finished"]
    expect not tab.is_visible("Vote for Export to CSV") and tab.count(css(".idea button")) == 3
  })
}

test "staff merge one suggested pair and dismiss another, and an undone one isn't suggested again"
    with test_tabs {
  play(() => {
    (ann, admin) = (joined("ann"), signed_in("admin"))
    for title in ["Dark mode", "CSV export", "Offline mode", "Export to CSV", "Webhooks"] {
      vote(ann, post(ann, title))
    }

    mark(admin, post(ann, "A webhook"), :declined)
    tab = admin.open_tab("/merges")
    expect tab.texts(css(".pair a")) == ["CSV export", "Export to CSV", "Dark mode", "Offline mode"]
    tab.click("Keep Offline mode apart")
    tab.click("Merge Export to CSV")
    tab.click("Merge ideas")
    expect board_of(ann)[0] == "CSV export: 2"

    tab.click("Undo merge of Export to CSV")
    tab.click("Separate it")
    expect board_of(ann).size == 5 and tab.count(css(".pair, .event button")) == 0

    merge_into(admin, 4, 5)
    expect becomes_true(5s, () => tab.count(css(".event")) == 3)
    expect tab.count(css(".event button")) == 1 and tab.count(css(".event:first-child button")) == 1
    expect ann.send(Server.duplicates.pairs()) fails e and e.kind is :forbidden
  })
}

test "an idea that doesn't exist can't be kept apart" {
  play(() => {
    admin = signed_in("admin")
    dark = post(admin, "Dark mode")
    (id, other_id) = each((dark, 99), (99, dark))
    expect admin.send(Server.duplicates.keep_apart(id, other_id)) fails e and e.kind is :not_found
  })
}

test "staff are shown at most ten pairs, and only for the 100 newest ideas" {
  play(() => {
    admin = signed_in("admin")
    for _ in 1..=12 { _ = post(admin, "Dark mode") }
    expect admin.send(Server.duplicates.pairs()).size == 10
    for id in 13..=111 { _ = post(admin, "Number{id}") }
    expect admin.send(Server.duplicates.pairs()).map(pair => pair.newer.id) == [12]
  })
}

test "an idea that's taken out of a combined one isn't suggested for it again" {
  play(() => {
    admin = signed_in("admin")
    for title in ["Dark mode", "Night mode", "Offline mode"] { _ = post(admin, title) }
    merge_into(admin, 3, 2)
    merge_into(admin, 2, 1)
    undo_merge(admin, 3)
    expect admin.send(Server.duplicates.pairs()).is_empty()
  })
}
