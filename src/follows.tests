import test_tabs { css }
import server/scenarios
import ./comments
import ./follows
import ./ideas
import ./main { play }
import ./scenes { count_and_backers, joined, merge_into, post, signed_in, spare, undo_merge, vote }
import ./votes

with scenarios

test "anyone can follow an idea from its page, which is free and isn't backing" with test_tabs {
  play(() => {
    (ann, di, admin) = (joined("ann"), joined("di"), signed_in("admin"))
    dark = post(ann, "Dark mode")
    expect ann.open_tab("/ideas/{dark}").is_visible("Unfollow")
    for person in [di, admin] {
      tab = person.open_tab("/ideas/{dark}")
      tab.click("Follow")
      expect tab.is_visible("Unfollow") and not tab.is_visible("Follow")
    }

    expect spare(di) == 10 and count_and_backers(admin, dark) == "0: "
    expect not di.send(Server.votes.balance()).has_backed
  })
}

test "Unfollow on one part ends the follow on all, until the next vote" with test_tabs {
  play(() => {
    (ann, admin) = (joined("ann"), signed_in("admin"))
    (dark, night) = (post(ann, "Dark mode"), post(admin, "Night mode"))
    vote(ann, night)
    merge_into(admin, night, dark)
    tab = ann.open_tab("/ideas/{each(dark, night)}")
    tab.click("Unfollow")
    expect tab.is_visible("Follow") and spare(ann) == 9

    undo_merge(admin, night)
    expect [dark, night].all(id => not ann.send(Server.ideas.one(id)).is_followed)
    vote(ann, night)
    expect [dark, night].filter(id => ann.send(Server.ideas.one(id)).is_followed) == [night]
  })
}

test "without room for the sidebar, Follow and Unfollow come before the discussion" with test_tabs {
  play(() => {
    (ann, admin) = (joined("ann"), signed_in("admin"))
    dark = post(admin, "Dark mode")
    for number in 1..=100 { admin.send(Server.comments.add(dark, "Comment {number}")) }
    tab = ann.open_tab("/ideas/{dark}")
    buttons_and_comments = css(".with-sidebar .card > button, .comment .written")
    comments = List.filled_by(100, i => "Comment {i + 1}")

    tab.resize(each(360, 927), 800)
    expect tab.texts(buttons_and_comments) == ["Follow"] + comments
    tab.click("Follow")
    expect tab.texts(buttons_and_comments) == ["Unfollow"] + comments

    tab.resize(928, 800)
    expect tab.texts(buttons_and_comments) == comments + ["Unfollow"]
    expect tab.has_text(css("aside"), "Unfollow")
  })
}

test "nobody can follow an idea that doesn't exist yet" {
  play(() => {
    ann = joined("ann")
    expect ann.send(Server.follows.follow(1)) fails e and e.kind is :not_found
    expect ann.send(Server.follows.unfollow(1)) fails e and e.kind is :not_found
  })
}
