// What staff have done to ideas, as the page tells it.
import server/backend { User }
import ../share/status { Status }
import ./rows { Decision }
import ./state { State }

pub data Link { id: Int, title: Text }

pub type Happening =
  | marked(status: Status, reason: Text)
  | merged(into: Link)
  | separated(from: Link)

pub data Event { key id: Text, actor: Text, at: Moment, idea: Link, happening: Happening }

// Everything that has happened to an idea and its parts, oldest first.
export query of_idea(_: User, db: State, id: Int) -> List<Event> {
  var decisions = Map<Text, Decision>()  // A merge is found from both of its sides.
  for member in db.family_of(id) {
    for row in db.decisions.all_with_key(it => it.idea, member) {
      decisions[row.key()] = row.value()
    }
  }

  decisions.map((key, decision) => event(db, key, decision)).sorted_by(it => it.id[..])
}

pub fn event(db: State, id: Str, decision: Decision) -> Event {
  Event {
    id,
    actor: db.name_of(decision.staff_id),
    at: decision.at,
    idea: link(db, decision.idea_id),
    happening: match decision.ruling {
      :marked(status, reason) => :marked(status, reason)
      :merged(into) => :merged(link(db, into))
      :separated(from) => :separated(link(db, from))
    },
  }
}

pub fn link(db: State, id: Int) -> Link { Link { id, title: db.idea(id).wording.title } }
