// Steps that many scenes take. Each sends the calls that the page would.
import server/scenarios { TestClient }
import ../share/wording { Wording }
import ./ideas
import ./votes

pub fn post(author: TestClient, title: Str, details: Str = "") -> Int {
  author.send(Server.ideas.post(Wording { title, details }))
}

pub fn vote(customer: TestClient, id: Int, count: Int = 1) {
  for _ in 0..count { customer.send(Server.votes.place(id)) }
}

pub fn spare(customer: TestClient) -> Int { customer.send(Server.votes.balance()).spare }
