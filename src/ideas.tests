import test_tabs { open_tab }
import server/scenarios { wait }
import ./main { play }
import ./scenes {
  board_of, join_by_form, joined, listed, readable_samples, retitle, signed_in, spare,
  unreadable_samples, vote,
}

with scenarios

test "a newcomer joins and posts an idea with a vote, but not a blank one" with test_tabs {
  play(() => {
    tab = open_tab("/")
    join_by_form(tab, "ann")
    tab.click("Post an idea")
    tab.type("Title", "\u{a0} ")
    tab.type("Details", "For night shifts.")
    tab.click("Post idea")
    expect tab.is_visible("Give the idea a title of up to 100 characters.")

    tab.type("Title", "Dark mode")
    tab.set_network(:lost_reply(1))
    tab.click("Post idea")
    wait(45s)
    expect tab.address() == "/ideas/1" and tab.is_visible("For night shifts.")
    tab.click("All ideas")
    expect listed(tab) == ["Dark mode: 1"]
  })
}

test "posting takes no vote from someone who declines, or has none to give" with test_tabs {
  play(() => {
    (ann, bo) = (joined("ann"), joined("bo"))
    vote(bo, scenes.post(bo, "Dark mode"), 10)
    for i, author in [copy ann, bo, signed_in("admin")] {
      tab = author.open_tab("/new")
      if i == 0 { tab.click("Put one of my votes on it") }
      tab.type("Title", "Idea {i}")
      tab.click("Post idea")
    }

    expect listed(ann.open_tab("/")) == ["Dark mode: 10", "Idea 0: 0", "Idea 1: 0", "Idea 2: 0"]
    expect spare(ann) == 10
    expect signed_in("admin").send(Server.ideas.post(Wording { title: "Ours" }, true)) fails e
      and e.kind is :forbidden
  })
}

test "a new or changed title has to be readable" {
  play(() => {
    ann = joined("ann")
    id = scenes.post(ann, "Dark mode")
    for person in [copy ann, signed_in("admin")] {
      for (title, reason) in unreadable_samples {
        expect scenes.post(person, title) fails e and e.message.contains(reason)
        expect retitle(person, id, title) fails e and e.message.contains(reason)
      }
    }

    expect board_of(ann) == ["Dark mode: 0"]
    for title in readable_samples {
      retitle(ann, id, title)
      _ = scenes.post(ann, title)
      expect board_of(ann).count(row => row == "{title}: 0") == 2
    }
  })
}

test "both forms say what's wrong with a title, and keep it" with test_tabs {
  play(() => {
    ann = joined("ann")
    (address, button) = each(("/new", "Post idea"), ("/ideas/1", "Save"))
    _ = scenes.post(ann, "Dark mode")
    tab = ann.open_tab(address)
    if button == "Save" { tab.click("Edit") }
    tab.type("Title", "???")
    tab.click(button)
    expect tab.is_visible("A title needs at least one visible letter or digit.")
    expect tab.value("Title") == "???" and tab.attribute("Title", "aria-invalid") == "true"
  })
}

test "a link to an idea that doesn't exist says so" with test_tabs {
  play(() => {
    expect joined("ann").open_tab("/ideas/7").is_visible("There's no such idea.")
  })
}
