// The example in README.md, step by step, with each figure that it gives.
import test_tabs { css, open_tab, role }
import server/scenarios { wait }
import ./main { play }
import ./scenes { join_by_form, listed, sign_in_by_form }

test "the example in README.md runs as shown" with scenarios, test_tabs {
  play(() => {
    ann = open_tab("/")
    join_by_form(ann, "ann")
    expect ann.is_visible("10 spare")

    for (title, more_votes) in [("Dark mode", 2), ("Night theme", 1)] {
      ann.click("Post an idea")
      ann.type("Title", title)
      ann.click("Post idea")
      for _ in 0..more_votes { ann.click("Vote for {title}") }
      ann.click("Board")
    }

    expect listed(ann) == ["Dark mode: 3", "Night theme: 2"] and ann.is_visible("5 spare")

    admin = open_tab("/", browser: "private window")
    sign_in_by_form(admin, "admin", "a-password")
    admin.click("Dark mode")
    admin.click("Merge with a duplicate")
    admin.click(role(:option))
    expect admin.has_text(css("dialog"), "The combined idea will have 5 votes, and will be open.")
    admin.click("Merge ideas")
    wait(5s)
    expect listed(ann) == ["Dark mode: 5"] and ann.is_visible("5 spare")

    admin.click("Merges")
    admin.click("Undo merge of Night theme")
    expect admin.is_visible("It will leave with 2 votes.")
    admin.click("Separate it")
    wait(5s)
    expect listed(ann) == ["Dark mode: 3", "Night theme: 2"]

    admin.click("Board")
    admin.click("Dark mode")
    admin.click("Finished")
    expect admin.has_text(css("dialog"), "Its 3 votes will be given back.")
    admin.click("Mark as finished")
    wait(5s)
    ann.click("My votes")
    expect ann.texts(css("dd")) == ["8", "2", "10"]
    ann.click("Updates, 3 unread")
    expect ann.texts(css(".sentence"))[0]
      == "Dark mode was marked as finished. You got 3 votes back."
  })
}
