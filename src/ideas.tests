import test_tabs { css, open_tab }
import server/scenarios
import ./account { join_by_form }
import ./main { play }

test "a newcomer joins and posts an idea, but not a blank one" with scenarios, test_tabs {
  play(() => {
    tab = open_tab("/")
    join_by_form(tab, "ann")
    tab.click("Post an idea")
    tab.type("Title", "\u{a0} ")
    tab.click("Post idea")
    expect tab.is_visible("Give the idea a title of up to 100 characters.")
    tab.type("Title", "Dark mode")
    tab.click("Post idea")
    expect tab.texts(css(".idea .title")) == ["Dark mode"]
  })
}
