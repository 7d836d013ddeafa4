import test_tabs
import server/scenarios { becomes_true }
import ./account { joined, signed_in }
import ./board { listed }
import ./main { play }
import ./scenes { board_of, merge_into, post }

with scenarios

test "someone who is posting sees similar ideas, and can back one instead" with test_tabs {
  play(() => {
    (ann, admin) = (joined("ann"), signed_in("admin"))
    for title in ["Shift planner with a calendar", "Dark mode", "Night shifts", "Webhooks"] {
      _ = post(admin, title)
    }

    merge_into(admin, 3, 2)
    tab = ann.open_tab("/new")
    tab.type("Title", "A theme for the night shift")
    expect becomes_true(
      5s,
      () => listed(tab) == ["Dark mode: 0", "Shift planner with a calendar: 0"],
    )
    tab.click("Vote for Dark mode")
    expect board_of(ann) == ["Dark mode: 1", "Shift planner with a calendar: 0", "Webhooks: 0"]
  })
}
