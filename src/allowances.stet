// How many votes staff allow one customer, or everyone.
part of people

export mutation set_allowance(
  staff: Staff,
  edit db: State,
  edit tx: Tx,
  id: Text,
  change: Edit<Allowance>,
) -> Allowance {
  member = tx.members.get(id) else fail calls.not_found("That account no longer exists.")
  if member.role >= Role.staff.rank() { fail calls.invalid("Only customers have an allowance.") }
  allowance = change.over(db.wallet_for_staff(staff, id).allowance)
  db.set_allowance(id, allowance)
  allowance
}

export query starting_allowance(_: Staff, db: State) -> Allowance { db.starting_allowance }

// Saving the same number again still counts, since it replaces any that were set by hand.
export mutation set_everyones_allowance(
  _: Staff,
  edit db: State,
  change: Edit<Allowance>,
) -> Allowance {
  allowance = change.over(db.starting_allowance)
  db.set_everyones_allowance(allowance)
  allowance
}
