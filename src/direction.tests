// That nobody's text changes how the words around it read.
import calls { CallError, Edit }
import test_tabs { BrowserTab, css, role }
import server/scenarios { checkpoint, wait }
import ../share/direction { isolated }
import ../share/wording { Wording }
import ./comments
import ./ideas
import ./main { play }
import ./scenes {
  invite, invited, joined, mark, merge_into, post, seen, signed_in, undo_merge, vote,
}
import ./team
import ./triage

with scenarios, test_tabs

test "a hidden character at the end of a title doesn't reverse its update, or the mail" {
  play(() => {
    (ann, bo) = (joined("ann"), joined("bo"))
    csv = post(bo, each("Export to CSV\u{202e}", "Export to CSV\u{2069}\u{202e}"))
    vote(ann, csv, 10)
    since = checkpoint()
    mark(signed_in("admin"), csv, :finished)
    wait(11m)
    news = "was marked as finished. You got 10 votes back."
    expect ann.open_tab("/updates").texts(css(".sentence")) == ["Export to CSV {news}"]
    expect since.outgoing_calls("MAIL ann@example.com")[0].body.lines()[1]
      == "“Export to CSV” {news}"
  })
}

test "figures stay in one piece, to the right of a Hebrew title or name" {
  play(() => {
    dani = invited("dani", shown_as: "דני כהן")
    vote(dani, post(dani, "מצב כהה"), 3)
    vote(dani, post(dani, "מצב כהה בלילה"), 2)
    tab = signed_in("admin").open_tab("/merges")
    expect tab.texts(css(".pair small")) == ["· 3 votes", "· 2 votes"]
    counts = tab.bounding_boxes(css(".pair small"))
    for i, title in tab.bounding_boxes(css(".pair .title")) {
      expect counts[i].x >= title.x + title.width - 1.0
    }

    wait(65s)
    tab.click("Board")
    expect tab.texts(css(".byline")) == ["דני כהן · 1 minute ago", "דני כהן · 1 minute ago"]
    lines = tab.bounding_boxes(css(".byline > span"))
    for i, time in tab.bounding_boxes(css(".byline time")) { expect time.x > lines[i].x + 20.0 }
  })
}

// ## Any text, wherever it's shown

// One character of each kind that Unicode's bidirectional algorithm (UAX #9) treats differently.
// None is a small Latin letter, so those are all the board's own.
table Piece            | char: Char {
  latin                | 'X'
  digit                | '7'
  space                | ' '
  hebrew               | '\u{5d0}'
  arabic               | '\u{628}'
  arabic_digit         | '\u{663}'
  adlam                | '\u{1e900}'
  right_mark           | '\u{200f}'
  left_embedding       | '\u{202a}'
  right_embedding      | '\u{202b}'
  end_embedding        | '\u{202c}'
  left_override        | '\u{202d}'
  right_override       | '\u{202e}'
  end_isolate          | '\u{2069}'
  left_isolate         | '\u{2066}'
  right_isolate        | '\u{2067}'
  first_strong_isolate | '\u{2068}'
  new_line             | '\n'
  next_line            | '\u{85}'
  new_paragraph        | '\u{2029}'
}

fn Piece.ends_paragraph(self) -> Bool { self is :new_line | :next_line | :new_paragraph }

fn spelled(pieces: [Piece]) -> Text { pieces.map(piece => "{piece.char}").join("") }

// No new title or name may have a line break.
fn as_title(pieces: [Piece]) -> Text { "X{spelled(pieces.filter(it => not it.ends_paragraph()))}" }

// The characters that are laid out with the board's words. An isolate hides what's in it, so it has
// to end before the next of those, and before its paragraph does.
fn outside_isolates(text: Str) -> List<Char> {
  var outside = List<Char>(), depth = 0
  for c in "{text}\n".chars {
    piece = Piece.all.first_where(it => it.char == c)
    if piece is some(:left_isolate | :right_isolate | :first_strong_isolate) {
      depth += 1
    } else if depth == 0 {
      outside.push(c)
    } else if piece == :end_isolate {
      depth -= 1
    } else {
      expect c is not 'a'..='z' and piece?.ends_paragraph() != true
    }
  }

  outside
}

// Those of them that could put the board's words out of order.
fn strays(text: Str) -> List<Char> {
  risky = Piece.all.filter(it => it is not :latin | :digit | :space and not it.ends_paragraph())
  outside_isolates(text).filter(c => risky.any(it => it.char == c))
}

test "isolating any text keeps its letters, even if it's old and has line breaks" (
  pieces: List<Piece>,
) {
  shown = isolated(spelled(pieces))
  expect strays("“{shown}” was merged") == []
  for letter in [Piece.latin, :hebrew, :arabic, :arabic_digit, :adlam, :right_mark] {
    expect shown.chars.list().count(c => c == letter.char) == pieces.count(it => it == letter)
  }
}

fn refusal(attempt: fn() fails CallError) -> Text {
  attempt() catch e { return e.message }
  panic("it wasn't refused")
}

test "no text can reorder a refusal or a mail" (pieces: [Piece; 6]) {
  set_time_limit(2m)
  play(() => {
    (ann, admin, title) = (joined("ann"), signed_in("admin"), as_title(pieces))
    (whole, piece, other) = (post(ann, title), post(ann, title), post(ann, title))
    (since, late) = (checkpoint(), Server.triage.set_status(seen(admin, whole), :planned))
    vote(ann, whole)
    merge_into(admin, piece, whole)
    admin.send(Server.triage.set_status(seen(admin, whole), :finished, spelled(pieces)))
    refusals = [
      refusal(() => vote(ann, whole)),
      refusal(() => admin.send(late)),
      refusal(() => merge_into(admin, piece, other)),
      refusal(() => merge_into(admin, whole, other)),
      refusal(() => undo_merge(admin, other)),
    ]

    undo_merge(admin, piece)
    wait(11m)
    [sent] = since.outgoing_calls("MAIL ann@example.com") else panic("she should have one mail")
    for text in refusals[..] + [sent.body] { expect text.contains("X") and strays(text) == [] }
  })
}

// A <bdi> is an isolate too, and a longer text is a paragraph of its own.
fn expect_in_order(tab: BrowserTab) {
  var text = tab.texts(css("body")).join("").replace("@example.com", "")
  for paragraph in tab.texts(css("p.written, p.summary")) { text = text.replace(paragraph, "") }
  var unexplained = strays(text)
  for inside in tab.texts(css("bdi")) {
    expect strays("\u{2068}{inside.upper_ascii()}\u{2069}") == []  // It may be "Admin".
    for c in strays(inside) { _ = unexplained.remove(unexplained.find(c) else continue) }
  }

  expect (tab.address(), unexplained) == (tab.address(), [])
  expect strays(tab.title()) == []  // A browser puts words of its own after this.
}

test "no text can reorder any screen or dialog" {
  set_time_limit(2m)
  play(() => {
    words = "{as_title(each([Piece.hebrew], [:end_isolate, :right_override], Piece.all))} X"
    longer = "Longer {words}"
    (ann, sam) = (invited("א", shown_as: words), invited("sam", :staff, shown_as: words))
    for _ in 1..=5 { vote(ann, post(ann, words, longer)) }
    ann.send(Server.comments.add(1, longer))
    sam.send(Server.team.add_note(3, longer))
    for (id, into) in [(1, 2), (2, 3), (4, 3)] { merge_into(sam, id, into) }
    undo_merge(sam, 4)
    sam.send(Server.triage.set_status(seen(sam, 5), :planned, longer))
    _ = invite(sam, "cy", shown_as: words)

    tab = ann.open_tab("/new")
    tab.type("Title", words)
    wait(2s)
    expect tab.count(css(".idea")) > 0
    expect_in_order(tab)
    for address in ["/", "/ideas/1", "/ideas/3", "/ideas/5", "/my-votes", "/updates", "/account"] {
      tab.visit(address)
      expect_in_order(tab)
    }

    for (address, presses) in staffs_ways {
      office = sam.open_tab(address)
      expect_in_order(office)
      for target in presses {
        office.click(target)
        wait(1s)
        expect_in_order(office)
      }

      office.close()
    }
  })
}

const staffs_ways: List<(Text, List<Text>)> = [
  ("/ideas/3", ["Finished"]),
  ("/ideas/3", ["Merge with a duplicate", css("[role=option]:first-of-type")]),
  ("/ideas/3", [css(".part:last-child button")]),
  ("/merges", [css(".pair:first-child button:last-child")]),
  ("/people", ["Change א@example.com", "Set allowance"]),
  ("/people", ["Change א@example.com", "Disable"]),
]

test "no text can reorder the question about someone else's rewording" {
  play(() => {
    words = "{as_title(each([Piece.hebrew], Piece.all))}” X"
    (bo, admin) = (joined("bo"), signed_in("admin"))
    spam = post(bo, "Spam")
    tab = admin.open_tab("/ideas/{spam}")
    tab.click("Edit")
    for field in ["Title", "Details"] { tab.type(field, "Mine") }
    theirs = Wording { title: words, details: words.repeat(50) }  // The question cuts these short.
    _ = bo.send(Server.ideas.reword(spam, Edit.of(Wording { title: "Spam" }, theirs)))
    wait(5s)
    tab.click("Save")
    expect tab.count(css(".field-error", showing: "” while you were editing.")) == 2
    expect_in_order(tab)
    for _ in 0..2 {
      tab.click(css("form > :nth-child(1 of :has(.field-error)) button", text: "Keep mine"))
    }

    tab.click("Save")
    expect bo.send(Server.ideas.one(spam)).wording == Wording { title: "Mine", details: "Mine" }
  })
}

test "a warning of unsent text has no words after the text" {
  play(() => {
    admin = signed_in("admin")
    (spam, _) = (post(admin, "Spam"), post(admin, "Junk"))
    tab = admin.open_tab("/ideas/{spam}")
    tab.type("Your comment", as_title(Piece.all))
    tab.click("Merge with a duplicate")
    tab.click(role(:option))
    tab.click("Merge ideas")
    expect tab.texts(css("#notices span"))[0].ends_with("You had typed: “{as_title(Piece.all)}”")
  })
}
