import test_tabs { css }
import server/scenarios { wait }
import ./main { play }
import ./scenes { joined, merge_into, post, signed_in, undo_merge }

test "an idea's page tells what staff did to it, in order and with their reasons"
    with scenarios, test_tabs {
  play(() => {
    (ann, admin) = (joined("ann"), signed_in("admin"))
    (dark, night, csv) = (post(ann, "Dark"), post(ann, "Night"), post(ann, "Export"))
    for id in [csv, night] { merge_into(admin, id, dark) }
    undo_merge(admin, csv)
    office = admin.open_tab("/ideas/{dark}")
    office.click("Planned")
    office.type("Message to customers (optional)", "Coming in May.")
    office.click("Mark as planned")
    wait(125s)

    tab = ann.open_tab("/ideas/{dark}")
    expect tab.texts(css(".event p")) == [
      "Admin merged Export into this idea 2 minutes ago",
      "Admin merged Night into this idea 2 minutes ago",
      "Admin separated Export from this idea 2 minutes ago",
      "Admin marked this idea as planned 2 minutes ago",
      "Coming in May.",
    ]

    tab.visit("/ideas/{csv}")
    expect tab.texts(css(".event p")) == [
      "Admin merged this idea into Dark 2 minutes ago",
      "Admin separated this idea from Dark 2 minutes ago",
    ]
  })
}
