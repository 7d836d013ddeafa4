// That nobody's text changes how the words around it read.
import test_tabs { css }
import server/scenarios { TestClient, anonymous, checkpoint, wait }
import ./account { joined, mailed_code, signed_in }
import ./main { play }
import ./people
import ./reset
import ./roles { Role }
import ./scenes { mark, post, vote }

with scenarios, test_tabs

// Signs in `{address}@example.com`, who has been invited under this name.
fn named(name: Str, address: Str, role: Role = :customer) -> TestClient {
  since = checkpoint()
  signed_in("admin").send(Server.people.invite(name, "{address}@example.com", role))
  anonymous().send(Server.reset.set_password(mailed_code(address, since), "a-password"))
  signed_in(address)
}

test "a hidden character at the end of a title doesn't reverse its update, or the mail" {
  play(() => {
    (ann, bo) = (joined("ann"), joined("bo"))
    csv = post(bo, each("Export to CSV\u{202e}", "Export to CSV\u{2069}\u{202e}"))
    vote(ann, csv, 10)
    since = checkpoint()
    mark(signed_in("admin"), csv, :finished)
    wait(11m)
    news = "was marked as finished. You got 10 votes back."
    expect ann.open_tab("/updates").texts(css(".sentence")) == ["Export to CSV {news}"]
    expect since.outgoing_calls("MAIL ann@example.com")[0].body.lines()[1]
      == "“Export to CSV” {news}"
  })
}

test "figures stay in one piece, to the right of a Hebrew title or name" {
  play(() => {
    dani = named("דני כהן", "dani")
    vote(dani, post(dani, "מצב כהה"), 3)
    vote(dani, post(dani, "מצב כהה בלילה"), 2)
    tab = signed_in("admin").open_tab("/merges")
    expect tab.texts(css(".pair small")) == ["· 3 votes", "· 2 votes"]
    counts = tab.bounding_boxes(css(".pair small"))
    for i, title in tab.bounding_boxes(css(".pair .title")) {
      expect counts[i].x >= title.x + title.width - 1.0
    }

    wait(65s)
    tab.click("Board")
    expect tab.texts(css(".byline")) == ["דני כהן · 1 minute ago", "דני כהן · 1 minute ago"]
    lines = tab.bounding_boxes(css(".byline > span"))
    for i, time in tab.bounding_boxes(css(".byline time")) { expect time.x > lines[i].x + 20.0 }
  })
}
