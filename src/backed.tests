import test_tabs { css }
import server/scenarios { wait }
import ./main { play }
import ./scenes {
  disable, enable, joined, listed, mark, merge_into, post, signed_in, undo_merge, vote,
}
import ./votes

with scenarios

test "a customer's page says what became of each thing that they backed" with test_tabs {
  play(() => {
    (ann, bo, admin) = (joined("ann"), joined("bo"), signed_in("admin"))
    tab = ann.open_tab("/my-votes")
    expect tab.texts(css("dd")) == ["10", "0", "10"]
    expect tab.is_visible("You haven't backed anything yet.")

    titles = ["Dark", "Night", "Black", "Export", "Emoji", "Tags"]
    [dark, night, black, csv, emoji, tags] = titles.map(title => post(bo, title)) else never
    for id in [dark, tags] { vote(bo, id, 4) }
    for (id, count) in [(emoji, 1), (night, 1), (black, 2), (csv, 5)] { vote(ann, id, count) }
    ann.send(Server.votes.take_back(emoji))
    merge_into(admin, black, night)
    merge_into(admin, night, dark)
    mark(admin, csv, :finished)
    wait(125s)

    expect tab.texts(css("dd")) == ["7", "3", "10"] and tab.is_visible("7 spare")
    expect listed(tab) == ["Dark: 7", "Emoji: 0", "Export: 5"]
    expect tab.texts(css(".trail")) == [
      "You backed Black, which was merged 2 minutes ago and belongs to this idea. It holds 2 of your votes.",
      "You backed Night, which was merged 2 minutes ago and belongs to this idea. It holds 1 of your votes.",
      "You backed this idea. You took your votes back.",
      "You backed this idea. You got 5 votes back when it was finished 2 minutes ago.",
    ]

    undo_merge(admin, black)
    wait(5s)
    tab.click("Take a vote back from Dark")
    expect listed(tab) == ["Black: 2", "Dark: 4", "Emoji: 0", "Export: 5"]
    expect tab.texts(css("dd")) == ["8", "2", "10"]
  })
}

test "a backer is invited to vote again if their idea leaves a finished one" with test_tabs {
  play(() => {
    (ann, admin) = (joined("ann"), signed_in("admin"))
    (dark, night) = (post(ann, "Dark"), post(ann, "Night"))
    vote(ann, night, 2)
    merge_into(admin, night, dark)
    mark(admin, dark, :finished)
    undo_merge(admin, night)

    tab = ann.open_tab("/my-votes")
    expect listed(tab) == ["Night: 0"]
    expect tab.has_text(css(".trail"), "It's on the board again, so vote if you still want it.")
    tab.click("Vote for Night")
    expect tab.texts(css(".trail")) == ["You backed this idea. It holds 1 of your votes."]
    tab.click("Take a vote back from Night")
    expect tab.texts(css(".trail")) == ["You backed this idea. You took your votes back."]
  })
}

test "a combined idea keeps its place on the page when it's given another vote" with test_tabs {
  play(() => {
    ann = joined("ann")
    (dark, night, csv) = (post(ann, "Dark"), post(ann, "Night"), post(ann, "Export"))
    for id in [night, csv] { vote(ann, id) }
    merge_into(signed_in("admin"), night, dark)

    tab = ann.open_tab("/my-votes")
    expect listed(tab) == ["Export: 1", "Dark: 1"]
    tab.click("Vote for Dark")
    expect listed(tab) == ["Export: 1", "Dark: 2"]
  })
}

test "a merge that has just happened reads well" with test_tabs {
  play(() => {
    ann = joined("ann")
    (dark, night) = (post(ann, "Dark"), post(ann, "Night"))
    vote(ann, night)
    merge_into(signed_in("admin"), night, dark)
    expect ann.open_tab("/my-votes").texts(css(".trail")) == [
      "You backed Night, which was merged just now and belongs to this idea. It holds 1 of your votes.",
    ]
  })
}

test "every sentence says when in words that fit it, for as long as its page stays open"
    with test_tabs {
  play(() => {
    (ann, admin) = (joined("ann"), signed_in("admin"))
    (dark, night, csv) = (post(ann, "Dark"), post(ann, "Night"), post(ann, "Export"))
    for id in [night, csv] { vote(ann, id) }
    merge_into(admin, night, dark)
    mark(admin, dark, :finished)
    disable(admin, "ann")
    enable(admin, "ann")

    wait(each(0s, 23s))
    (mine, history) = (signed_in("ann").open_tab("/my-votes"), admin.open_tab("/ideas/{dark}"))
    var said = Set<Text>()
    for _ in 0..70 {
      times = mine.texts(css(".trail time")) + history.texts(css(".sentence time"))
      expect times.size == 5
      for time in times { said.add(time) }
      wait(2s)
    }

    expect said == Set<Text>.of(["just now", "1 minute ago", "2 minutes ago"])
  })
}
