// That no search warns of unsaved text, whether it's on the board, on People or for a duplicate.
// What a search finds is in board.tests and merges.tests.
import test_tabs { BrowserTab, css, role }
import server/scenarios { wait }
import ./main { play }
import ./scenes { give_role, invited, post, signed_in }

with scenarios

fn warns_of_typing(tab: BrowserTab) -> Bool { tab.screen().contains("may not have been saved") }

test "picking a duplicate from a search gives no warning of unsaved text" with test_tabs {
  play(() => {
    admin = signed_in("admin")
    (dark, _) = (post(admin, "Dark mode"), post(admin, "Night theme"))
    tab = admin.open_tab("/ideas/{dark}")
    tab.click("Merge with a duplicate")
    tab.type("Find the other idea", "night")
    wait(2s)
    if each(true, false) { tab.click(role(:option)) } else { tab.press("enter") }
    expect tab.has_text(css("dialog"), "The combined idea will have") and not warns_of_typing(tab)
    tab.click("Merge ideas")
    expect tab.is_visible("Merged. Their votes now count together.") and not warns_of_typing(tab)
    wait(30s)
    expect not warns_of_typing(tab)
  })
}

type Exit = click | tap | enter | escape | click_outside | reload | link_and_back | back | lose_role

test "no search warns of unsaved text, however it's left" with test_tabs {
  set_time_limit(2m)
  play(() => {
    (admin, sam) = (signed_in("admin"), invited("sam", :staff))
    (dark, _) = (post(admin, "Dark mode"), post(admin, "Night theme"))
    (address, field, typed, result) = each(
      ("/ideas/{dark}", "Find the other idea", "night", role(:option)),
      ("/", "Search ideas", "night", css("a.title")),
      ("/people", "Search", "sam", css("tbody b")),
    )

    tab = sam.open_tab("/updates")
    tab.visit(address)
    has_dialog = field == "Find the other idea"
    if has_dialog { tab.click("Merge with a duplicate") }
    tab.type(field, typed)
    wait(2s)
    match each(Exit.all) {
      :click => tab.click(result)
      :tap => tab.tap(result)
      :enter => tab.press("enter")
      :escape => {
        tab.press("escape")
        expect tab.count(css("dialog")) == 0
      }
      :click_outside => {
        if has_dialog { tab.point_at(css("dialog"), -5.0, -5.0) } else { tab.hover(css("h1")) }
        tab.pointer_down()
        tab.pointer_up()
        expect tab.count(css("dialog")) == 0
      }
      :reload => tab.reload()
      :link_and_back => {
        tab.visit("/updates")
        tab.back()
      }
      :back => {
        tab.back()
        tab.forward()
      }
      :lose_role => give_role(admin, "sam", :customer)
    }

    wait(5s)
    expect not warns_of_typing(tab)
  })
}

test "text that a merge leaves unsent is still quoted, without the search" with test_tabs {
  play(() => {
    admin = signed_in("admin")
    (dark, _) = (post(admin, "Dark mode"), post(admin, "Night theme"))
    tab = admin.open_tab("/ideas/{dark}")
    tab.type(each("Your comment", "Your note"), "Same as the other")
    tab.click("Merge with a duplicate")
    tab.type("Find the other idea", "night")
    wait(2s)
    tab.click(role(:option))
    tab.click("Merge ideas")
    expect warns_of_typing(tab) and tab.screen().contains("You had typed: “Same as the other”")
    expect not tab.screen().contains("“night”")
  })
}
