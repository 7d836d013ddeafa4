// What staff and admins do to other people's accounts. Each can change those of a lower rank, and
// admins can also demote or disable each other. Nobody can change their own, so an admin is always
// left.
//
// Nothing here sets a password or an address, since whoever can do that can sign in as anyone, and
// read what's private to them. People choose their own passwords, by a link that's mailed to them.
//
// Allowances and invitations are parts of this module, and not modules of their own, since a call's
// address has its module's name in it, as in /_calls/people/invite.
part allowances
part invitations

import calls { Edit }
import fields
import server/backend { After, Staff, Tx }
import server/members
import server/password_reset
import ../share/allowance { Allowance }
import ./account { UserName }
import ./account_mail
import ./legibility { check_readable }
import ./roles
import ./roles { Role }
import ./state { database, State }

// If the role went to whoever joined first, a stranger could take over a new server. If no admin
// can sign in, a new ADMIN_EMAIL adds another, who can then disable the old ones.
pub fn add_first_admin() {
  members.add_admin_from_env_with(
    "ADMIN_EMAIL",
    "ADMIN_PASSWORD",
    database,
    Role.admin.rank(),
    (draft, admin) => { draft.state.names.insert(admin.id, "Admin") },
  )
}

pub data Person {
  key id: Text,
  name: Text,
  email: Text,
  role: Role,
  is_invited: Bool,
  is_disabled: Bool,
  may_change: Bool,
  allowance: Allowance?,  // Only customers have this and `placed`.
  placed: Int?,
}

pub Person is fields.Fields

export query list(staff: Staff) -> List<Person> {
  db = database.state()
  database.members().list().items.map(member => {
    (role, wallet) = (roles.with_rank(member.role), db.wallet_for_staff(staff, member.id))
    Person {
      id: member.id,
      name: db.name_of(member.id),
      email: member.name,
      role,
      is_invited: member.invited,
      is_disabled: member.disabled,
      may_change: state.may_change(staff, member),
      allowance: if role is :customer { wallet.allowance } else { none },
      placed: if role is :customer { wallet.placed() } else { none },
    }
  })
}

// Returns how many of their invitations were withdrawn.
export mutation set_role(staff: Staff, edit db: State, edit tx: Tx, id: Text, role: Role) -> Size {
  spec demotes = (old tx).members.get(id) is some(member) and role.rank() < member.role
  claim if succeeds and demotes { withdraw_sent_by(sender_id: id) returned _ }
  claim before withdraw_sent_by(_, _, _, sender) { demotes and sender == id }

  state.check_may_give_roles(staff)
  is_demotion = tx.members.get(id) is some(earlier) and role.rank() < earlier.role
  members.set_role(edit tx, id, role.rank(), members.as_staff(staff), database)
  if is_demotion { withdraw_sent_by(staff, edit db, edit tx, id) } else { 0 }
}

// How many votes would come off the board if this account were disabled, whatever its role.
export query placed_by(staff: Staff, db: State, id: Text) -> Int {
  db.wallet_for_staff(staff, id).placed()
}

// Someone who is disabled is signed out, and can't sign in. Their placed votes become spare, any
// mail about their updates is dropped, and their other rows stay. Returns how many of their
// invitations were withdrawn.
export mutation set_disabled(
  staff: Staff,
  edit db: State,
  edit tx: Tx,
  id: Text,
  is_disabled: Bool,
) -> Size {
  claim if succeeds and is_disabled { State.release_votes(owner_id: id) called }
  claim if succeeds and is_disabled { State.drop_mail(reader_id: id) called }
  claim if succeeds and is_disabled { withdraw_sent_by(sender_id: id) returned _ }
  claim before withdraw_sent_by(_, _, _, sender) { is_disabled and sender == id }
  claim before State.release_votes(_, _, owner) {
    owner == id and members.disable(id: id) returned _
  }

  if is_disabled {
    members.disable(edit tx, id, members.as_staff(staff), database)
    withdrawn = withdraw_sent_by(staff, edit db, edit tx, id)
    db.release_votes(tx, id)
    db.drop_mail(id)
    withdrawn
  } else {
    members.enable(edit tx, id, members.as_staff(staff), database)
    0
  }
}
