// Every step that more than one file of scenes takes. Each sends the calls that the page would.
//
// `Server.FILE.NAME(…)` makes such a call. A client's `send` sends it and returns the result, or
// fails as it would on the page, and `post_call` returns the whole reply.
import calls { Edit, Seen }
import test_tabs { BrowserTab, css }
import server/scenarios {
  Checkpoint, Reply, TestClient, anonymous, as_user, becomes_true, checkpoint, last_as_reply,
}
import ../share/joining { anyone_may_join }
import ../share/status { Status }
import ../share/wording { Wording }
import ./account
import ./board
import ./cards { Card, Version }
import ./ideas
import ./merges
import ./people
import ./reset
import ./roles { Role }
import ./team
import ./triage
import ./updates
import ./votes

// ## Joining and signing in

// These steps know people by a short name, so "ann" is whoever has ann@example.com.
pub fn joined(name: Str) -> TestClient {
  if not anyone_may_join { return invited(name) }
  since = checkpoint()
  _ = post_join(name, none)
  as_user(name).with_login(post_join(name, mailed_code(name, since)))
}

pub fn post_join(name: Str, code: Text?) -> Reply {
  anonymous().post_call(Server.account.join(name, "{name}@example.com", "a-password", code))
}

// Returns the code in the newest mail to them, which starts with that or with a link that ends in
// it.
pub fn mailed_code(name: Str, since: Checkpoint) -> Text {
  to_them: Text = "MAIL {name.lower_ascii()}@example.com"
  expect becomes_true(20s, () => not since.outgoing_calls(to_them).is_empty())
  line = copy last_as_reply(since.outgoing_calls(to_them)).body.lines()[0]
  Text(line.cut('#').1 else line)
}

// The settings in `play` add an admin, who is `signed_in("admin")`.
pub fn signed_in(name: Str) -> TestClient {
  signing_in = Server.account.sign_in("{name}@example.com", "a-password")
  as_user(name).with_login(anonymous().post_call(signing_in))
}

pub fn join_by_form(tab: BrowserTab, name: Str) {
  if not anyone_may_join {
    _ = invited(name)
    return sign_in_by_form(tab, name, "a-password")
  }

  tab.click("Create an account")
  tab.type("Email", "{name}@example.com")
  tab.type("Name", name)
  tab.type("Password", "a-password")
  since = checkpoint()
  tab.click("Join")
  tab.type("Code", mailed_code(name, since))
  tab.click("Join")
}

pub fn sign_in_by_form(tab: BrowserTab, name: Str, password: Str) {
  tab.type("Email", "{name}@example.com")
  tab.type("Password", password)
  tab.click("Sign in")
}

// ## Changing accounts

// Returns the code in the link that they're mailed. The board shows their short name, unless
// `shown_as` gives another.
pub fn invite(
  sender: TestClient,
  name: Str,
  role: Role = :customer,
  shown_as: Str? = none,
) -> Text {
  since = checkpoint()
  sender.send(Server.people.invite(shown_as else name, "{name}@example.com", role))
  mailed_code(name, since)
}

pub fn accepts(code: Str) -> Bool {
  anonymous().post_call(Server.reset.set_password(code, "a-password")).status() == 200
}

// Someone whom the admin has invited, and who has accepted and signed in.
pub fn invited(name: Str, role: Role = :customer, shown_as: Str? = none) -> TestClient {
  expect accepts(invite(signed_in("admin"), name, role, shown_as))
  signed_in(name)
}

pub fn id_of(staff: TestClient, name: Str) -> Text {
  everyone = staff.send(Server.people.list())
  copy (everyone.first_where(it => it.email == "{name}@example.com") else panic("not listed")).id
}

// Returns how many of their invitations were withdrawn, as the next two do.
pub fn give_role(admin: TestClient, name: Str, role: Role) -> ignorable Int {
  admin.send(Server.people.set_role(id_of(admin, name), role))
}

pub fn disable(staff: TestClient, name: Str) -> ignorable Int {
  staff.send(Server.people.set_disabled(id_of(staff, name), true))
}

pub fn enable(staff: TestClient, name: Str) -> ignorable Int {
  staff.send(Server.people.set_disabled(id_of(staff, name), false))
}

// ## Ideas, votes and decisions

pub fn post(author: TestClient, title: Str, details: Str = "") -> Int {
  author.send(Server.ideas.post(Wording { title, details }))
}

pub fn retitle(person: TestClient, id: Int, title: Str) {
  shown = person.send(Server.ideas.one(id)).wording
  _ = person.send(Server.ideas.reword(id, Edit.of(shown, Wording { title })))
}

pub fn vote(customer: TestClient, id: Int, count: Int = 1) {
  for _ in 0..count { customer.send(Server.votes.place(id)) }
}

pub fn seen(staff: TestClient, id: Int) -> Seen<Version> { Seen.of(card_of(staff, id).version) }

pub fn mark(staff: TestClient, id: Int, status: Status) {
  staff.send(Server.triage.set_status(seen(staff, id), status))
}

pub fn merge_into(staff: TestClient, id: Int, into: Int) {
  staff.send(Server.merges.merge(seen(staff, id), seen(staff, into)))
}

pub fn undo_merge(staff: TestClient, id: Int) { staff.send(Server.merges.undo(seen(staff, id))) }

// ## Reading back

pub fn spare(customer: TestClient) -> Int { customer.send(Server.votes.balance()).spare }

pub fn card_of(person: TestClient, id: Int) -> Card { person.send(Server.ideas.one(id)).card }

// Each idea on the board, as "TITLE: VOTES".
pub fn board_of(person: TestClient) -> List<Text> {
  person.send(Server.board.list()).rows.map(row => "{row.card.title}: {row.card.votes}")
}

// Each idea on the screen, as "TITLE: VOTES".
pub fn listed(tab: BrowserTab) -> List<Text> {
  (titles, totals) = (tab.texts(css(".idea .title")), tab.texts(css(".idea .vote-total b")))
  List.filled_by(titles.size, i => "{titles[i]}: {totals[i]}")
}

// The votes that an idea says it has or returned, and then whose the staff are told they are.
pub fn count_and_backers(admin: TestClient, id: Int) -> Text {
  backers = admin.send(Server.team.backers(id)).map(backer => "{backer.name} {backer.votes}")
  "{card_of(admin, id).votes}: {backers.join(", ")}"
}

// Someone's updates in a few words each, oldest first.
pub fn told(person: TestClient) -> List<Text> {
  person.send(Server.updates.list()).updates.reversed().map(update => {
    title = update.idea.title
    match update.news {
      :marked(status, _, 0) => "{title} {status.name}"
      :marked(status, _, votes) => "{title} {status.name}, {votes} back"
      :merged(into, status) => "{title} into {into.title}, {status.name}"
      :separated(status) => "{title} separate, {status.name}"
    }
  })
}

pub fn unread(person: TestClient) -> Int { person.send(Server.updates.unread_count()) }

// ## Samples

// Titles and names that can't be read, each with a part of what its refusal says.
pub const unreadable_samples: List<(Text, Text)> = [
  ("\u{200b}", "letter or digit"),
  ("\u{3164}", "letter or digit"),
  ("???", "letter or digit"),
  ("a\u{0}b", "control character"),
  ("a\nb", "control character"),
  ("a\u{2028}b", "control character"),
]

pub const readable_samples: List<Text> = ["2FA", "夜间模式", "Dark mode \u{1f469}\u{200d}\u{1f4bb}"]
