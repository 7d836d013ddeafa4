// Steps that many scenes take. Each sends the calls that the page would.
import calls { Seen }
import server/scenarios { TestClient }
import ../share/status { Status }
import ../share/wording { Wording }
import ./board
import ./cards { Card, Version }
import ./ideas
import ./merges
import ./team
import ./triage
import ./votes

pub fn post(author: TestClient, title: Str, details: Str = "") -> Int {
  author.send(Server.ideas.post(Wording { title, details }))
}

pub fn vote(customer: TestClient, id: Int, count: Int = 1) {
  for _ in 0..count { customer.send(Server.votes.place(id)) }
}

pub fn spare(customer: TestClient) -> Int { customer.send(Server.votes.balance()).spare }

pub fn card_of(person: TestClient, id: Int) -> Card { person.send(Server.ideas.one(id)).card }

pub fn seen(staff: TestClient, id: Int) -> Seen<Version> { Seen.of(card_of(staff, id).version) }

pub fn mark(staff: TestClient, id: Int, status: Status) {
  staff.send(Server.triage.set_status(seen(staff, id), status))
}

pub fn merge_into(staff: TestClient, id: Int, into: Int) {
  staff.send(Server.merges.merge(seen(staff, id), seen(staff, into)))
}

pub fn undo_merge(staff: TestClient, id: Int) { staff.send(Server.merges.undo(seen(staff, id))) }

// Each idea on the board, as "TITLE: VOTES".
pub fn board_of(person: TestClient) -> List<Text> {
  person.send(Server.board.list()).rows.map(row => "{row.card.title}: {row.card.votes}")
}

// The votes that an idea says it has or returned, and then whose the staff are told they are.
pub fn count_and_backers(admin: TestClient, id: Int) -> Text {
  listed = admin.send(Server.team.backers(id)).map(backer => "{backer.name} {backer.votes}")
  "{card_of(admin, id).votes}: {listed.join(", ")}"
}

// Titles and names that can't be read, each with a part of what its refusal says.
pub const unreadable_samples: List<(Text, Text)> = [
  ("\u{200b}", "letter or digit"),
  ("\u{3164}", "letter or digit"),
  ("???", "letter or digit"),
  ("a\u{0}b", "control character"),
  ("a\nb", "control character"),
  ("a\u{2028}b", "control character"),
]

pub const readable_samples: List<Text> = ["2FA", "夜间模式", "Dark mode \u{1f469}\u{200d}\u{1f4bb}"]
