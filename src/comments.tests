import test_tabs { css }
import server/scenarios { wait }
import ./main { play }
import ./scenes { card_of, joined, merge_into, post, signed_in, undo_merge }

with scenarios

test "comments join the combined idea's discussion, and leave with their own idea" with test_tabs {
  play(() => {
    (ann, admin) = (joined("ann"), signed_in("admin"))
    (dark, night) = (post(ann, "Dark"), post(ann, "Night"))
    admin.send(Server.comments.add(night, "Which screens?"))
    merge_into(admin, night, dark)

    tab = ann.open_tab("/ideas/{dark}")
    tab.type("Your comment", "All of them.")
    tab.click("Comment")
    wait(125s)
    expect tab.texts(css(".comment .written, .event p"))
      == ["Which screens?", "Admin merged Night into this idea 2 minutes ago", "All of them."]
    expect tab.texts(css(".author > *"))
      == ["Admin", "Staff", "2 minutes ago, on “Night”", "ann", "2 minutes ago"]
    expect tab.is_visible("2 comments") and tab.value("Your comment") == ""
    expect not tab.is_visible("Remove Admin's comment")

    tab.click("Remove ann's comment")
    tab.click("Remove")
    undo_merge(admin, night)
    expect (card_of(ann, dark).comment_count, card_of(ann, night).comment_count) == (0, 1)
  })
}

test "staff can remove anyone's comment, and another customer can't" {
  play(() => {
    (ann, bo) = (joined("ann"), joined("bo"))
    dark = post(ann, "Dark")
    expect ann.send(Server.comments.add(99, "Hello?")) fails e and e.kind is :not_found
    ann.send(Server.comments.add(dark, "Buy my stuff"))
    removal = Server.comments.remove(bo.send(Server.comments.of_idea(dark)).comments[0].id)
    expect bo.send(removal) fails e and e.kind is :forbidden
    signed_in("admin").send(removal)
    expect card_of(ann, dark).comment_count == 0
  })
}

test "a long discussion has pages, opens at the last, and goes back there for a new comment"
    with test_tabs {
  play(() => {
    (ann, admin) = (joined("ann"), signed_in("admin"))
    ids = [post(ann, "Dark"), post(ann, "Night")]
    authors = [copy ann, joined("bo")]
    for number in 1..=102 {
      authors[number % 2].send(Server.comments.add(ids[number % 2], "{number}"))
    }

    merge_into(admin, ids[1], ids[0])

    (tab, written) = (admin.open_tab("/ideas/{ids[0]}"), css(".comment .written"))
    expect tab.texts(written) == ["101", "102"]
    tab.type("Your comment", "Noted.")
    tab.click(css("nav button", text: "1"))
    expect tab.texts(written) == List.filled_by(100, i => "{i + 1}")
    expect tab.count(css(".event")) == 1
    tab.click("Comment")
    expect tab.texts(written) == ["101", "102", "Noted."]

    for (asked, nearest) in [(Int.min_value(), 1), (Int.max_value(), 2)] {
      expect ann.send(Server.comments.of_idea(ids[0], asked)).page == nearest
    }
  })
}
