import test_tabs { css }
import server/scenarios { becomes_true, wait }
import ./main { play }
import ./scenes { joined, listed, mark, merge_into, post, signed_in, spare, vote }

with scenarios

test "the board ranks ideas by everyone's votes, and shows each person their own" with test_tabs {
  play(() => {
    (ann, bo) = (joined("ann"), joined("bo"))
    tab = ann.open_tab("/")
    expect tab.is_visible("There's nothing to vote on yet. Post the first idea!")

    ids = ["Emoji", "Dark mode", "CSV export", "Webhooks"].map(title => post(bo, title))
    vote(bo, ids[1], 2)
    vote(bo, ids[2], 4)
    vote(ann, ids[2], 1)
    vote(ann, ids[3], 2)
    ranked: List<Text> = ["CSV export: 5", "Dark mode: 2", "Webhooks: 2", "Emoji: 0"]
    expect becomes_true(15s, () => listed(tab) == ranked)
    expect tab.texts(css(".rank")) == ["1", "2", "2", "4"]
    expect tab.texts(css(".mine")) == ["1 yours", "2 yours"]
    expect tab.is_visible("7 of 10 votes spare")
    expect (tab.count(css(".token")), tab.count(css(".token.spare"))) == (10, 7)
  })
}

test "a customer who runs out of votes is told so, and moves one" with test_tabs {
  play(() => {
    ann = joined("ann")
    vote(ann, post(ann, "Dark mode"), 10)
    _ = post(ann, "CSV export")
    tab = ann.open_tab("/")
    tab.click("Vote for CSV export")
    expect tab.has_text(css("body"), "You have no spare votes. Take one back from another idea")
    tab.click("Take a vote back from Dark mode")
    tab.click("Vote for CSV export")
    expect listed(tab) == ["Dark mode: 9", "CSV export: 1"]
  })
}

test "each press places one vote, whatever the network does" with test_tabs {
  play(() => {
    ann = joined("ann")
    _ = post(ann, "Dark mode")
    tab = ann.open_tab("/")
    tab.set_network(each(:lost_request(1), :lost_reply(1), :repeat(5s), :late_request(2s)))
    for _ in 0..3 { tab.click("Vote for Dark mode") }
    wait(45s)
    expect listed(tab) == ["Dark mode: 3"] and spare(ann) == 7
  })
}

test "staff see the totals, but have no votes to place" with test_tabs {
  play(() => {
    ann = joined("ann")
    vote(ann, post(ann, "Dark mode"))
    tab = signed_in("admin").open_tab("/")
    expect listed(tab) == ["Dark mode: 1"]
    expect not tab.is_visible("Vote for Dark mode") and tab.count(css(".token")) == 0
  })
}

test "each tab lists its own ideas, in its own order" with test_tabs {
  play(() => {
    (ann, admin) = (joined("ann"), signed_in("admin"))
    ids = ["Emoji", "Dark", "Night", "Export", "Search", "Fax", "Tags"].map(
      title => post(ann, title)
    )
    for i in 1..=4 { vote(ann, ids[i], i) }
    merge_into(admin, ids[2], ids[1])
    mark(admin, ids[1], :planned)
    mark(admin, ids[4], :finished)
    mark(admin, ids[3], :finished)
    mark(admin, ids[5], :declined)

    tab = ann.open_tab("/")
    expect listed(tab) == ["Dark: 3", "Emoji: 0", "Tags: 0"]
    tab.click("Newest")
    expect listed(tab) == ["Tags: 0", "Dark: 3", "Emoji: 0"]
    expect tab.texts(css(".rank")) == ["2", "1", "2"]
    tab.click("Planned")
    expect listed(tab) == ["Dark: 3"] and tab.texts(css(".idea .badge")) == ["Planned"]
    tab.click("Finished")
    expect listed(tab) == ["Export: 3", "Search: 4"] and tab.count(css(".rank, .idea button")) == 0
    tab.click("Declined")
    tab.reload()
    expect listed(tab) == ["Fax: 0"]
  })
}

test "a long board has pages, and a search finds a combined idea by any part's words"
    with test_tabs {
  play(() => {
    admin = signed_in("admin")
    for number in 1..=21 { _ = post(admin, "Idea {number}") }
    merge_into(admin, post(admin, "Night theme", "For the Café."), 3)
    tab = admin.open_tab("/?page=9")
    expect listed(tab) == ["Idea 21: 0"] and tab.is_visible("21 ideas")
    tab.click(css("nav button", text: "1"))
    expect listed(tab).size == 20 and listed(tab)[19] == "Idea 20: 0"

    tab.type("Search ideas", "cafe  NIGHT")
    expect becomes_true(5s, () => listed(tab) == ["Idea 3: 0"])
    tab.type("Search ideas", "cafe day")
    expect becomes_true(5s, () => tab.has_text(css("main"), "No ideas in this list match that."))
  })
}

test "a page that's out of range shows the nearest one" with test_tabs {
  play(() => {
    admin = signed_in("admin")
    for number in 1..=40 { _ = post(admin, "Idea {number}") }
    for (page, first) in [(-1, 1), (0, 1), (3, 21)] {
      expect listed(admin.open_tab("/?page={page}"))
        == List.filled_by(20, i => "Idea {first + i}: 0")
    }

    expect admin.open_tab("/?show=planned&page=3").is_visible("Nothing is planned right now.")
  })
}

test "a row stays under the pointer while it's being voted for, and then moves up" with test_tabs {
  play(() => {
    ann = joined("ann")
    for title in ["Emoji", "Dark"] { _ = post(ann, title) }
    tab = ann.open_tab("/")
    tab.click("Vote for Dark")
    expect listed(tab) == ["Emoji: 0", "Dark: 1"]
    wait(4s)
    expect listed(tab) == ["Dark: 1", "Emoji: 0"]
  })
}

test "a row stays under the pointer even if its vote lifts it to an earlier page" with test_tabs {
  play(() => {
    (ann, admin) = (joined("ann"), signed_in("admin"))
    for number in 1..=22 { _ = post(admin, "Idea {number}") }
    tab = ann.open_tab("/?page=2")
    tab.click("Vote for Idea 21")
    expect listed(tab) == ["Idea 21: 1", "Idea 22: 0"]
    wait(4s)
    expect listed(tab) == ["Idea 20: 0", "Idea 22: 0"]
  })
}

type Upset = outvoted | merged | finished | joined_by_another

test "after a press the same rows stay whatever happens, and then the board catches up"
    with test_tabs {
  play(() => {
    (ann, bo, admin) = (joined("ann"), joined("bo"), signed_in("admin"))
    for number in 1..=23 { _ = post(admin, "Idea {number}") }
    (shelf, pressed, other) = each((Shelf.top, 22, 21), (Shelf.newest, 2, 3))
    tab = ann.open_tab("/?show={shelf.name}&page=2")
    (titles, button) = (tab.texts(css(".idea .title")), "Vote for Idea {pressed}")
    if each(true, false) { tab.click(button) } else { tab.press_in(button, "enter") }
    match each(Upset.all) {
      :outvoted => vote(bo, other, 2)
      :merged => merge_into(admin, other, 10)
      :finished => mark(admin, other, :finished)
      :joined_by_another => vote(bo, post(bo, "Another"))
    }

    wait(2s)
    expect tab.texts(css(".idea .title")) == titles and tab.texts(css(".mine")) == ["1 yours"]
    expect tab.is_focused(button)
    wait(5s)
    rows = ann.send(Server.board.list(shelf, "", 2)).rows
    expect listed(tab) == rows.map(row => "{row.card.title}: {row.card.votes}")
  })
}

test "a search straight after a press shows its own rows" with test_tabs {
  play(() => {
    ann = joined("ann")
    for title in ["Emoji", "Dark"] { _ = post(ann, title) }
    tab = ann.open_tab("/")
    tab.click("Vote for Dark")
    tab.type("Search ideas", "emoji")
    expect becomes_true(1s, () => listed(tab) == ["Emoji: 0"])
  })
}
