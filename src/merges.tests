import tasks
import test_tabs { css, role }
import server/scenarios { TestClient, becomes_true, kill, start, wait }
import ./main { play }
import ./scenes {
  board_of, joined, listed, mark, merge_into, post, seen, signed_in, spare, undo_merge, vote,
}
import ./votes

with scenarios

const dark = 1
const night = 2
const black = 3

// Returns Ann, Bo and the admin. Each idea's votes are a power of two, so a total shows which ideas
// are in it.
fn set_up() -> (TestClient, TestClient, TestClient) {
  (ann, bo) = (joined("ann"), joined("bo"))
  vote(ann, post(ann, "Dark"), 4)
  vote(bo, post(bo, "Night"), 1)
  vote(ann, night, 1)
  vote(bo, post(bo, "Black"), 1)
  (ann, bo, signed_in("admin"))
}

test "votes follow a chain of merges, and go home whichever is undone first" {
  play(() => {
    (ann, bo, admin) = set_up()
    merge_into(admin, black, night)
    merge_into(admin, night, dark)
    kill()
    start([])
    expect board_of(ann) == ["Dark: 7"] and (spare(ann), spare(bo)) == (5, 8)

    if each(true, false) {
      undo_merge(admin, night)
      expect board_of(ann) == ["Dark: 4", "Night: 3"]
      undo_merge(admin, black)
    } else {
      undo_merge(admin, black)
      expect board_of(ann) == ["Dark: 6", "Black: 1"]
      undo_merge(admin, night)
    }

    expect board_of(ann) == ["Dark: 4", "Night: 2", "Black: 1"]
    expect (spare(ann), spare(bo)) == (5, 8)
  })
}

test "a vote placed during a merge counts toward the whole, and then stays where it was aimed" {
  play(() => {
    (ann, bo, admin) = set_up()
    merge_into(admin, night, dark)
    vote(bo, night, 1)
    vote(bo, dark, 2)
    expect board_of(ann) == ["Dark: 9", "Black: 1"]
    undo_merge(admin, night)
    expect board_of(ann) == ["Dark: 6", "Night: 3", "Black: 1"]
  })
}

test "a vote is taken back from the idea that's named, or else the part backed most recently" {
  play(() => {
    (ann, bo, admin) = set_up()
    for id in [night, black] { merge_into(admin, id, dark) }
    ann.send(Server.votes.take_back(dark))
    bo.send(Server.votes.take_back(dark))
    for id in [night, black] { undo_merge(admin, id) }
    expect board_of(ann) == ["Dark: 3", "Night: 2", "Black: 0"]
  })
}

test "finishing a combined idea gives back every part's votes, and an undo doesn't retake them" {
  play(() => {
    (ann, bo, admin) = set_up()
    merge_into(admin, night, dark)
    late_undo = Server.merges.undo(seen(admin, night))
    mark(admin, dark, :finished)
    expect (spare(ann), spare(bo)) == (10, 9)
    expect vote(bo, night) fails e
      and e.message == "“Dark” has been finished, so you keep your vote."
    expect admin.send(late_undo) fails e and e.code == "changed_elsewhere"

    vote(ann, black, 10)
    undo_merge(admin, night)
    expect board_of(ann) == ["Black: 11", "Night: 0"] and spare(ann) == 0
  })
}

test "a merge that makes no sense is refused, with the reason" {
  play(() => {
    (_, _, admin) = set_up()
    merge_into(admin, night, dark)
    mark(admin, black, :finished)
    expect merge_into(admin, dark, dark) fails e and e.message.contains("into itself")
    expect merge_into(admin, dark, night) fails e and e.message.contains("already merged")
    expect merge_into(admin, dark, black) fails e and e.message.contains("“Black” is finished")
    expect merge_into(admin, black, dark) fails e and e.message.contains("“Black” is finished")
    expect undo_merge(admin, dark) fails e and e.message.contains("isn't merged")
    expect mark(admin, night, :finished) fails e and e.message.contains("combined idea")
  })
}

test "a customer can't merge, or undo a merge" {
  play(() => {
    (ann, bo, admin) = set_up()
    expect merge_into(ann, black, dark) fails e and e.kind is :forbidden
    merge_into(admin, black, dark)
    expect undo_merge(bo, black) fails e and e.kind is :forbidden
  })
}

test "when two opposite merges race with a vote, one merge wins and the vote counts" {
  play(() => {
    (ann, bo, admin) = set_up()
    (first, second) = (seen(admin, dark), seen(admin, night))
    (into_night, into_dark, voting) =
      each((0, 1, 2), (0, 2, 1), (1, 0, 2), (1, 2, 0), (2, 0, 1), (2, 1, 0))
    replies = simulate(only: [], () => tasks.map_index(3, turn => {
      if turn == into_night { return admin.post_call(Server.merges.merge(first, second)) }
      if turn == into_dark { return admin.post_call(Server.merges.merge(second, first)) }
      bo.post_call(Server.votes.place(night))
    }))

    statuses = replies.map(reply => reply.status())
    expect statuses.sorted() == [200, 200, 400] and statuses[voting] == 200
    expect replies.any(reply => reply.contains("changed_elsewhere"))
    winner = if statuses[into_night] == 200 { "Night" } else { "Dark" }
    expect board_of(ann) == ["{winner}: 7", "Black: 1"]
  })
}

// ## Through the page

test "staff find a duplicate, choose which idea to keep, and merge them" with test_tabs {
  play(() => {
    (ann, _, admin) = set_up()
    mark(admin, post(admin, "Nightly backups"), :finished)
    tab = admin.open_tab("/ideas/{dark}")
    tab.click("Merge with a duplicate")
    expect tab.texts(role(:option)) == ["Night · 2 votes", "Black · 1 vote"]
    tab.type("Find the other idea", "zzz")
    expect becomes_true(5s, () => tab.is_visible("No matches"))
    tab.type("Find the other idea", "nig")
    expect becomes_true(5s, () => tab.texts(role(:option)) == ["Night · 2 votes"])
    tab.click(role(:option))
    expect tab.texts(css("dialog b")) == ["Night", "Dark"]
    expect tab.has_text(css("dialog"), "The combined idea will have 6 votes, and will be open.")

    swaps = each(false, true)
    if swaps { tab.click("Swap") }
    tab.click("Merge ideas")
    kept = if swaps { "Night" } else { "Dark" }
    expect tab.texts(css("h1")) == [kept] and tab.count(css("dialog")) == 0
    expect board_of(ann) == ["{kept}: 6", "Black: 1"]
  })
}

test "the arrow keys and Enter pick a duplicate" with test_tabs {
  play(() => {
    tab = set_up().2.open_tab("/ideas/{dark}")
    tab.click("Merge with a duplicate")
    for key in ["down", "enter"] { tab.press(key) }
    expect tab.texts(css("dialog b")) == ["Black", "Dark"]
  })
}

test "a planned idea that's merged into an open one is planned again after the undo"
    with test_tabs {
  play(() => {
    (ann, admin) = (joined("ann"), signed_in("admin"))
    for title in ["Dark mode", "Night theme"] { vote(ann, post(admin, title), 2) }
    mark(admin, dark, :planned)
    office = admin.open_tab("/ideas/{dark}")
    office.click("Merge with a duplicate")
    office.click(role(:option))
    expect office.texts(css("dialog small")) == ["The duplicate", "Becomes part of"]
    expect office.texts(css("dialog b")) == ["Dark mode", "Night theme"]
    expect office.has_text(css("dialog"), "The combined idea will have 4 votes, and will be open.")
    office.click("Merge ideas")
    expect ann.open_tab("/?show=planned").is_visible("Nothing is planned right now.")

    office.click("Undo merge of Dark mode")
    expect office.is_visible("It will leave with 2 votes.")
    office.click("Separate it")
    expect listed(ann.open_tab("/?show=planned")) == ["Dark mode: 2"]
  })
}

test "Recent merges has the latest 30, and an older one is undone from its own page"
    with test_tabs {
  play(() => {
    admin = signed_in("admin")
    for number in 1..=32 { _ = post(admin, "Idea {number}") }
    for id in 2..=32 { merge_into(admin, id, 1) }
    mark(admin, 1, :planned)
    office = admin.open_tab("/merges")
    expect office.texts(css(".event .sentence"))
      == List.filled_by(30, i => "Admin merged Idea {32 - i} into Idea 1 just now")

    office.visit("/ideas/2")
    office.click("Undo merge of Idea 2")
    office.click("Separate it")
    expect board_of(admin) == ["Idea 1: 0", "Idea 2: 0"]
  })
}

test "a combined idea shows where its votes came from, and staff can undo a part" with test_tabs {
  play(() => {
    (ann, _, admin) = set_up()
    merge_into(admin, black, night)
    merge_into(admin, night, dark)
    tab = ann.open_tab("/ideas/{dark}")
    expect tab.texts(css(".part .title")) == ["Dark", "Night", "Black"]
    expect tab.texts(css(".share")) == ["4 votes", "2 votes", "1 vote"]
    bar = css(".part:nth-child(2) progress")
    expect tab.attribute(bar, "value") == "2" and tab.attribute(bar, "max") == "7"
    expect tab.is_visible("Posted by bo, and merged by way of “Night”")
    expect tab.is_visible("2 merged") and tab.is_visible("5 yours")
    expect not tab.is_visible("Undo merge of Night")

    office = admin.open_tab("/ideas/{dark}")
    office.click("Undo merge of Night")
    expect office.is_visible("It will leave with 3 votes, and the 1 idea merged into it.")
    office.click("Separate it")
    expect board_of(ann) == ["Dark: 4", "Night: 3"]
  })
}

test "a vote from an old screen, or by an old link, goes to the combined idea" with test_tabs {
  play(() => {
    (ann, _, admin) = set_up()
    tab = ann.open_tab("/")
    tab.set_network(:late_request(5s))
    tab.click("Vote for Black")
    merge_into(admin, black, dark)
    expect board_of(ann) == ["Dark: 5", "Night: 2"]
    tab.set_network(:ok)
    wait(30s)
    expect listed(tab) == ["Dark: 6", "Night: 2"]

    tab.visit("/ideas/{black}")
    expect tab.is_visible("This idea has been merged. Its votes count toward:")
    expect listed(tab) == ["Dark: 6"]
  })
}

test "Finish is stopped once if a colleague has just merged something in" with test_tabs {
  play(() => {
    (ann, _, admin) = set_up()
    tab = admin.open_tab("/ideas/{dark}")
    tab.click("Finished")
    merge_into(admin, night, dark)
    wait(5s)
    tab.click("Mark as finished")
    expect tab.has_text(css("body"), "has changed since") and spare(ann) == 5
    tab.click("Mark as finished")
    expect spare(ann) == 10
  })
}
