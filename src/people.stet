// What staff and admins do to other people's accounts. Each can change those of a lower rank, and
// admins can also demote or disable each other. Nobody can change their own, so an admin is always
// left.
//
// Nothing here sets a password or an address, since whoever can do that can sign in as anyone, and
// read what's private to them. People choose their own passwords, by a link that's mailed to them.
import calls { Edit }
import fields
import server/backend { After, Staff, Tx }
import server/members
import server/password_reset
import ../share/allowance { Allowance }
import ./account { UserName }
import ./account_mail
import ./legibility { check_readable }
import ./roles
import ./roles { Role }
import ./state { database, State }

// If the role went to whoever joined first, a stranger could take over a new server. If no admin
// can sign in, a new ADMIN_EMAIL adds another, who can then disable the old ones.
pub fn add_first_admin() {
  members.add_admin_from_env_with(
    "ADMIN_EMAIL",
    "ADMIN_PASSWORD",
    database,
    Role.admin.rank(),
    (draft, admin) => { draft.state.names.insert(admin.id, "Admin") },
  )
}

pub data Person {
  key id: Text,
  name: Text,
  email: Text,
  role: Role,
  is_invited: Bool,
  is_disabled: Bool,
  may_change: Bool,
  allowance: Allowance?,  // Only customers have this and `placed`.
  placed: Int?,
}

pub Person is fields.Fields

export query list(staff: Staff) -> List<Person> {
  db = database.state()
  database.members().list().items.map(member => {
    (role, wallet) = (roles.with_rank(member.role), db.wallet_for_staff(staff, member.id))
    Person {
      id: member.id,
      name: db.name_of(member.id),
      email: member.name,
      role,
      is_invited: member.invited,
      is_disabled: member.disabled,
      may_change: member.role < staff.role
        or (member.role == staff.role
          and staff.role >= Role.admin.rank()
          and member.id != staff.id),
      allowance: if role is :customer { wallet.allowance } else { none },
      placed: if role is :customer { wallet.placed() } else { none },
    }
  })
}

export mutation set_allowance(
  staff: Staff,
  edit db: State,
  edit tx: Tx,
  id: Text,
  change: Edit<Allowance>,
) -> Allowance {
  member = tx.members.get(id) else fail calls.not_found("That account no longer exists.")
  if member.role >= Role.staff.rank() { fail calls.invalid("Only customers have an allowance.") }
  allowance = change.over(db.wallet_for_staff(staff, id).allowance)
  db.set_allowance(id, allowance)
  allowance
}

export query starting_allowance(_: Staff, db: State) -> Allowance { db.starting_allowance }

// Saving the same number again still counts, since it replaces any that were set by hand.
export mutation set_everyones_allowance(
  _: Staff,
  edit db: State,
  change: Edit<Allowance>,
) -> Allowance {
  allowance = change.over(db.starting_allowance)
  db.set_everyones_allowance(allowance)
  allowance
}

// Adds a member, and mails them a link. Until they've used it, inviting them again sends a new one.
// Checking the mail settings needs a port, which a transaction can't use. So this returns `After`,
// and Invitation's `save` is the transaction.
export mutation invite(_: Staff, name: UserName, email: Text, role: Role) -> After<Invitation, ()> {
  account_mail.check_can_send()
  After(Invitation { name, email, role })
}

data Invitation { name: UserName, email: Text, role: Role }

Invitation is backend.Change {
  fn save(self, staff: Staff, edit db: State, edit tx: Tx) {
    if @role is not :customer { roles.check_at_least(staff.role, :admin) }
    member = password_reset.invite(edit tx, @email, members.as_staff(staff), database)
    members.set_role(edit tx, member.id, @role.rank(), members.as_staff(staff), database)
    if db.name_of(member.id) != @name { check_readable(@name, "name") }
    db.names.put(member.id, @name)
    db.inviters.put(member.id, tx.user_id)
  }
}

// Removes someone who hasn't accepted, which ends their link and frees their address.
export mutation withdraw(staff: Staff, edit db: State, edit tx: Tx, id: Text) {
  remove_invitee(staff, edit db, edit tx, id)
}

fn remove_invitee(staff: Staff, edit db: State, edit tx: Tx, id: Str) {
  members.withdraw_invitation(edit tx, id, members.as_staff(staff), database)
  db.names.remove(id)
  db.inviters.remove(id)
}

// Whoever is demoted or disabled could otherwise come back by an invitation to another address of
// theirs. Returns how many were withdrawn.
fn withdraw_sent_by(staff: Staff, edit db: State, edit tx: Tx, sender_id: Str) -> Size {
  // Each of theirs that's unaccepted goes, and no other.
  claim if succeeds {
    every id: Text {
      if (old db).inviters.row(id) == sender_id and (old tx).members.get(id)?.invited == true {
        db.inviters.row(id) is none
      } else {
        db.inviters.row(id) == (old db).inviters.row(id)
      }
    }
  }

  claim before remove_invitee(_, _, _, invitee) { (old db).inviters.row(invitee) == sender_id }

  invitees = db.inviters.all_with_key(it => it.inviter, sender_id).keys()
  unaccepted = invitees.filter(id => tx.members.get(id)?.invited == true)
  for done, invitee in unaccepted {
    invariant every id: Text {
      db.inviters.row(id)
        == if unaccepted[..done].has(id) { none } else { (old db).inviters.row(id) }
    }

    remove_invitee(staff, edit db, edit tx, invitee)
  }

  unaccepted.size
}

// Returns how many of their invitations were withdrawn.
export mutation set_role(staff: Staff, edit db: State, edit tx: Tx, id: Text, role: Role) -> Size {
  spec demotes = (old tx).members.get(id) is some(member) and role.rank() < member.role
  claim if succeeds and demotes { withdraw_sent_by(sender_id: id) returned _ }
  claim before withdraw_sent_by(_, _, _, sender) { demotes and sender == id }

  roles.check_at_least(staff.role, :admin)
  is_demotion = tx.members.get(id) is some(earlier) and role.rank() < earlier.role
  members.set_role(edit tx, id, role.rank(), members.as_staff(staff), database)
  if is_demotion { withdraw_sent_by(staff, edit db, edit tx, id) } else { 0 }
}

// How many votes would come off the board if this account were disabled, whatever its role.
export query placed_by(staff: Staff, db: State, id: Text) -> Int {
  db.wallet_for_staff(staff, id).placed()
}

// Someone who is disabled is signed out, and can't sign in. Their placed votes become spare, any
// mail about their updates is dropped, and their other rows stay. Returns how many of their
// invitations were withdrawn.
export mutation set_disabled(
  staff: Staff,
  edit db: State,
  edit tx: Tx,
  id: Text,
  is_disabled: Bool,
) -> Size {
  claim if succeeds and is_disabled { State.release_votes(owner_id: id) called }
  claim if succeeds and is_disabled { State.drop_mail(reader_id: id) called }
  claim if succeeds and is_disabled { withdraw_sent_by(sender_id: id) returned _ }
  claim before withdraw_sent_by(_, _, _, sender) { is_disabled and sender == id }
  claim before State.release_votes(_, _, owner) {
    owner == id and members.disable(id: id) returned _
  }

  if is_disabled {
    members.disable(edit tx, id, members.as_staff(staff), database)
    withdrawn = withdraw_sent_by(staff, edit db, edit tx, id)
    db.release_votes(tx, id)
    db.drop_mail(id)
    withdrawn
  } else {
    members.enable(edit tx, id, members.as_staff(staff), database)
    0
  }
}
