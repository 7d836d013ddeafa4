// Steps that many scenes take. Each sends the calls that the page would.
import calls { Seen }
import server/scenarios { TestClient }
import ../share/status { Status }
import ../share/wording { Wording }
import ./cards { Card, Version }
import ./ideas
import ./triage
import ./votes

pub fn post(author: TestClient, title: Str, details: Str = "") -> Int {
  author.send(Server.ideas.post(Wording { title, details }))
}

pub fn vote(customer: TestClient, id: Int, count: Int = 1) {
  for _ in 0..count { customer.send(Server.votes.place(id)) }
}

pub fn spare(customer: TestClient) -> Int { customer.send(Server.votes.balance()).spare }

pub fn card_of(person: TestClient, id: Int) -> Card { person.send(Server.ideas.one(id)).card }

pub fn seen(staff: TestClient, id: Int) -> Seen<Version> { Seen.of(card_of(staff, id).version) }

pub fn mark(staff: TestClient, id: Int, status: Status) {
  staff.send(Server.triage.set_status(seen(staff, id), status))
}
