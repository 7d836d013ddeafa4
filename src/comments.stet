// The discussion under an idea. Like a vote, a comment stays with the idea that it was written on,
// and shows on the combined idea for as long as a merge lasts.
import calls
import server/backend { Tx, User }
import ../share/wording { Message }
import ./history { Link }
import ./paging { Page, nearest_page }
import ./rows { Comment }
import ./state { State }

pub data ShownComment {
  key id: Text,
  idea: Link,
  author: Text,
  is_from_staff: Bool,
  at: Moment,
  text: Text,
  may_remove: Bool,
}

pub data Thread { comments: List<ShownComment>, page: Size, page_count: Size }

const page_size = 100

// The pages go from oldest to newest. Without a number, this gives the last.
export query of_idea(user: User, db: State, id: Int, page: Int? = none) -> Thread {
  // Nobody can write so much that the idea's page won't open.
  claim if succeeds { result.comments.size <= 100 }

  ids = db.family_of(id)
    .flat_map(member => db.comments.all_with_key(it => it.idea, member).keys())
    .sorted()
  asked = page else Int.max_value()
  Page { number, page_count, start, end } = nearest_page(asked, ids.size, page_size)
  comments = ids[start..end].map(it => shown(db, user, it))
  Thread { comments, page: number, page_count }
}

fn shown(db: State, user: User, id: Str) -> ShownComment {
  comment = db.comments.get(id) else panic("the index has just listed it")
  ShownComment {
    id,
    idea: history.link(db, comment.idea_id),
    author: db.name_of(comment.author_id),
    is_from_staff: comment.is_from_staff,
    at: comment.at,
    text: comment.text,
    may_remove: state.may_remove(user, comment),
  }
}

export mutation add(user: User, edit db: State, edit tx: Tx, id: Int, text: Message) {
  db.check_idea_exists(id)
  db.check_may_comment(user, tx.now)
  is_from_staff = state.is_staff(user)
  comment = Comment { idea_id: id, author_id: tx.user_id, is_from_staff, at: tx.now, text }
  db.comments.insert(tx.new_id(), comment)
}

// A comment can't be edited, so its id is enough to say what the person saw.
export mutation remove(user: User, edit db: State, id: Text) {
  comment = db.comments.get(id) else return
  if not state.may_remove(user, comment) {
    fail calls.forbidden("Only its author or the staff can remove a comment.")
  }

  db.comments.remove(id)
  db.removed_comments.insert((comment.author_id, comment.at, id), comment.idea_id)
}
