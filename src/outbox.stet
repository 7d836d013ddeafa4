// Which updates are still to be mailed. Each waits here from its decision until it's mailed, read
// or dropped, and never comes back. update_mail.stet does the sending.
part of state

const mail_wait = 10m

fn State.hold_for_mail(edit self, reader_id: Str, id: Str, now: Moment) {
  if @mail_off.has(reader_id) { return }
  @outbox.put((reader_id, id), :waiting)
  if not @mail_waits.has(reader_id) { @mail_waits.put(reader_id, now + mail_wait) }
}

pub fn State.mail_wait_ends(self) -> store.Times<Text> { @mail_waits.times(it => it.ends) }

pub fn State.end_mail_wait(edit self, reader_id: Str) {
  @mail_waits.remove(reader_id)
  for (key, stage) in @outbox.all().under(reader_id).to_list() {
    if stage is :waiting { @outbox.put(key, :due) }
  }
}

// The updates that this person's next mail should have, oldest first.
pub fn State.due_for_mail(self, reader_id: Str) -> List<(Text, Update)> {
  due = @outbox.all().under(reader_id).to_list().filter(((_, stage)) => stage is :due)
  due.map(((key, _)) => (key.1, @updates.get(key) else panic("an update is never removed")))
}

pub fn State.mark_mailed(edit self, reader_id: Str, ids: [Text]) {
  for id in ids { @outbox.remove((reader_id, id)) }
}

pub fn State.drop_mail(edit self, reader_id: Str) {
  claim every key: (Text, Text) {
    @outbox.row(key) == if key.0 == reader_id { none } else { (old @outbox).row(key) }
  }

  _ = @outbox.remove_range(:under(reader_id))
  @mail_waits.remove(reader_id)
}

pub fn State.set_mail(edit self, tx: Tx, is_on: Bool) {
  claim (@mail_off.row(tx.user_id) is none) == is_on
  claim if not is_on {
    every id: Text { @outbox.row((tx.user_id, id)) is none }
  }

  if is_on { return @mail_off.remove(tx.user_id) }
  @mail_off.put(tx.user_id, tx.now)
  @drop_mail(tx.user_id)
}
