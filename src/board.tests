import test_tabs { BrowserTab, css }
import server/scenarios { becomes_true, wait }
import ./account { joined, signed_in }
import ./main { play }
import ./scenes { post, spare, vote }

with scenarios

// Each idea on the screen, as "TITLE: VOTES".
pub fn listed(tab: BrowserTab) -> List<Text> {
  (titles, totals) = (tab.texts(css(".idea .title")), tab.texts(css(".idea .vote-total b")))
  List.filled_by(titles.size, i => "{titles[i]}: {totals[i]}")
}

test "the board ranks ideas by everyone's votes, and shows each person their own" with test_tabs {
  play(() => {
    (ann, bo) = (joined("ann"), joined("bo"))
    tab = ann.open_tab("/")
    expect tab.is_visible("There's nothing to vote on yet. Post the first idea!")

    ids = ["Emoji", "Dark mode", "CSV export", "Webhooks"].map(title => post(bo, title))
    vote(bo, ids[1], 2)
    vote(bo, ids[2], 4)
    vote(ann, ids[2], 1)
    vote(ann, ids[3], 2)
    ranked: List<Text> = ["CSV export: 5", "Dark mode: 2", "Webhooks: 2", "Emoji: 0"]
    expect becomes_true(15s, () => listed(tab) == ranked)
    expect tab.texts(css(".rank")) == ["1", "2", "2", "4"]
    expect tab.texts(css(".mine")) == ["1 yours", "2 yours"]
    expect tab.is_visible("7 of 10 votes spare")
    expect (tab.count(css(".token")), tab.count(css(".token.spare"))) == (10, 7)
  })
}

test "a customer who runs out of votes is told so, and moves one" with test_tabs {
  play(() => {
    ann = joined("ann")
    vote(ann, post(ann, "Dark mode"), 10)
    _ = post(ann, "CSV export")
    tab = ann.open_tab("/")
    tab.click("Vote for CSV export")
    expect tab.has_text(css("body"), "You have no spare votes. Take one back from another idea")
    tab.click("Take a vote back from Dark mode")
    tab.click("Vote for CSV export")
    expect listed(tab) == ["Dark mode: 9", "CSV export: 1"]
  })
}

test "each press places one vote, whatever the network does" with test_tabs {
  play(() => {
    ann = joined("ann")
    _ = post(ann, "Dark mode")
    tab = ann.open_tab("/")
    tab.set_network(each(:lost_request(1), :lost_reply(1), :repeat(5s), :late_request(2s)))
    for _ in 0..3 { tab.click("Vote for Dark mode") }
    wait(45s)
    expect listed(tab) == ["Dark mode: 3"] and spare(ann) == 7
  })
}

test "staff see the totals, but have no votes to place" with test_tabs {
  play(() => {
    ann = joined("ann")
    vote(ann, post(ann, "Dark mode"))
    tab = signed_in("admin").open_tab("/")
    expect listed(tab) == ["Dark mode: 1"]
    expect not tab.is_visible("Vote for Dark mode") and tab.count(css(".token")) == 0
  })
}
