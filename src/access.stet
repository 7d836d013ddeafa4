// Who may see and do what. Queries and mutations ask these functions, or take `Staff`, and don't
// test the user themselves.
part of state

pub fn is_staff(user: User) -> Bool { user.role >= Role.staff.rank() }

pub fn is_admin(user: User) -> Bool { user.role >= Role.admin.rank() }

pub fn State.name_of(self, user_id: Str) -> Text { @names.get(user_id) else "" }

// Everyone who is signed in may read every idea.
pub fn State.idea(self, id: Int) -> Idea {
  @ideas.get(id) else fail calls.not_found("There's no such idea.")
}

// Refuses a call that names an idea that isn't there.
pub fn State.check_idea_exists(self, id: Int) { _ = @idea(id) }

pub fn State.check_may_post(self, user: User, now: Moment) {
  if is_staff(user) { return }
  check_has_room(@recent_ideas(user.id, now), max_recent_ideas, "ideas")
}

pub fn State.check_may_comment(self, user: User, now: Moment) {
  if is_staff(user) { return }
  check_has_room(@recent_comments(user.id, now), max_recent_comments, "comments")
}

// Each one puts the staff's decisions out of date, so with no limit an author could hold those up.
const max_customer_rewordings = 5

// Returns why the user may not reword this idea, or none if they may. Its author has to stop once
// others rely on it, or their votes could end up on something that they never asked for.
pub fn State.reword_refusal(self, user: User, id: Int) -> Text? {
  // No customer can change the words that someone else has backed.
  claim if succeeds and result is none and user.role < Role.staff.rank() {
    every key: Text {
      if @backings.row(key) is some(backing) and is_part_of(@ideas, backing.idea_id, id) {
        backing.customer_id == user.id
      }
    }
  }

  idea = @idea(id)
  if is_staff(user) { return none }
  if idea.author_id != user.id { return "Only its author or the staff can edit an idea." }
  if idea.is_reworded_by_staff {
    return "The staff have reworded this idea, so only they can edit it now."
  }

  if @backings_of_idea(id).any(backing => backing.customer_id != user.id) {
    return "Others have backed this idea as it stands, so only the staff can edit it now."
  }

  if idea.decided_at is not none or idea.merge is not none or @family_of(id).size > 1 {
    return "The staff have acted on this idea as it stands, so only they can edit it now."
  }

  if idea.customer_rewordings >= max_customer_rewordings {
    return "You've changed this idea {max_customer_rewordings} times, so only the staff can edit it now."
  }

  none
}

pub fn may_remove(user: User, comment: Comment) -> Bool {
  comment.author_id == user.id or is_staff(user)
}

// ## Accounts

// Whether People offers a menu for this account. Staff can change those of a lower rank, and admins
// can also change each other. The calls themselves are held to that by `members.as_staff`.
pub fn may_change(staff: Staff, member: members.Member) -> Bool {
  is_peer = member.role == staff.role and member.id != staff.id
  member.role < staff.role or (is_peer and is_admin(User.of_staff(staff)))
}

pub fn check_may_give_roles(staff: Staff) {
  if not is_admin(User.of_staff(staff)) { fail calls.forbidden("You aren't allowed to do that.") }
}

// ## Votes

pub fn may_vote(user: User) -> Bool { not is_staff(user) }

pub fn check_may_vote(user: User) {
  if not may_vote(user) { fail calls.forbidden("Only customers can vote.") }
}

pub fn State.own_wallet(self, user: User) -> Wallet { @wallet_of(user.id) }

pub fn State.wallet_for_staff(self, _staff: Staff, customer_id: Str) -> Wallet {
  @wallet_of(customer_id)
}

pub fn State.has_backed(self, user: User) -> Bool {
  @backings.count_by(it => it.customer, user.id) > 0
}

// Everything that the user has ever backed, oldest first.
pub fn State.own_backings(self, user: User) -> List<Backing> {
  claim every backing in result { backing.customer_id == user.id }

  @backings.all_with_key(it => it.customer, user.id).values()
}

pub fn State.own_votes_on(self, user: User, idea_id: Int) -> Int { @votes_by(user.id, idea_id) }

// Everyone's backings of this idea, and of everything that's merged into it.
pub fn State.backings_for_staff(self, _staff: Staff, idea_id: Int) -> List<Backing> {
  @family_of(idea_id).flat_map(id => @backings_of_idea(id))
}

// ## Following and updates

// Whether the user follows any part of the combined idea that this one belongs to.
pub fn State.is_following(self, user: User, idea_id: Int) -> Bool {
  @family_of(@home_of(idea_id)).any(member => @follows(user.id, member))
}

// Staff learn how many would be told of a change of status or a merge, but not who.
pub fn State.status_audience_size(
  self,
  staff: Staff,
  id: Int,
  status: Status,
  accounts: members.Members,
) -> Int {
  @audience(id, is_closing(@idea(id).status, status), staff.id, accounts).size
}

pub fn State.merge_audience_size(self, staff: Staff, id: Int, accounts: members.Members) -> Int {
  @check_idea_exists(id)
  @audience(id, false, staff.id, accounts).size
}

pub fn State.own_update_count(self, user: User) -> Int { @updates.count_under(user.id) }

pub fn State.own_unread_count(self, user: User) -> Int {
  @updates.count_by(it => it.unread, user.id)
}

pub fn State.own_newest_unread(self, user: User) -> Text? {
  @updates.all_with_key(it => it.unread, user.id).reversed().limit(1).keys().first()?.1
}

// That many of the user's updates, newest first, each with its decision's id.
pub fn State.own_latest_updates(self, user: User, count: Int) -> List<(Text, Update)> {
  @updates.all().under(user.id).reversed().limit(count).to_list().map(((key, row)) => (key.1, row))
}

pub fn State.wants_mail(self, user: User) -> Bool { not @mail_off.has(user.id) }

// ## The team's notes

// This owns every note, since all the staff share them.
pub const the_team = "the team"

pub fn read_note(_staff: Staff, stored: Private<Note>) -> read Note? {
  from stored

  stored.read(private_rows.read_as(the_team))
}
