// Inviting people, and withdrawing the invitations that they haven't accepted.
part of people

// Adds a member, and mails them a link. Until they've used it, inviting them again sends a new one.
// Checking the mail settings needs a port, which a transaction can't use. So this returns `After`,
// and Invitation's `save` is the transaction.
export mutation invite(_: Staff, name: UserName, email: Text, role: Role) -> After<Invitation, ()> {
  account_mail.check_can_send()
  After(Invitation { name, email, role })
}

data Invitation { name: UserName, email: Text, role: Role }

Invitation is backend.Change {
  fn save(self, staff: Staff, edit db: State, edit tx: Tx) {
    if @role is not :customer { state.check_may_give_roles(staff) }
    member = password_reset.invite(edit tx, @email, members.as_staff(staff), database)
    members.set_role(edit tx, member.id, @role.rank(), members.as_staff(staff), database)
    if db.name_of(member.id) != @name { check_readable(@name, "name") }
    db.names.put(member.id, @name)
    db.inviters.put(member.id, tx.user_id)
  }
}

// Removes someone who hasn't accepted, which ends their link and frees their address.
export mutation withdraw(staff: Staff, edit db: State, edit tx: Tx, id: Text) {
  remove_invitee(staff, edit db, edit tx, id)
}

fn remove_invitee(staff: Staff, edit db: State, edit tx: Tx, id: Str) {
  members.withdraw_invitation(edit tx, id, members.as_staff(staff), database)
  db.names.remove(id)
  db.inviters.remove(id)
}

// Whoever is demoted or disabled could otherwise come back by an invitation to another address of
// theirs. Returns how many were withdrawn.
fn withdraw_sent_by(staff: Staff, edit db: State, edit tx: Tx, sender_id: Str) -> Size {
  // Each of theirs that's unaccepted goes, and no other.
  claim if succeeds {
    every id: Text {
      if (old db).inviters.row(id) == sender_id and (old tx).members.get(id)?.invited == true {
        db.inviters.row(id) is none
      } else {
        db.inviters.row(id) == (old db).inviters.row(id)
      }
    }
  }

  claim before remove_invitee(_, _, _, invitee) { (old db).inviters.row(invitee) == sender_id }

  invitees = db.inviters.all_with_key(it => it.inviter, sender_id).keys()
  unaccepted = invitees.filter(id => tx.members.get(id)?.invited == true)
  for done, invitee in unaccepted {
    invariant every id: Text {
      db.inviters.row(id)
        == if unaccepted[..done].has(id) { none } else { (old db).inviters.row(id) }
    }

    remove_invitee(staff, edit db, edit tx, invitee)
  }

  unaccepted.size
}
