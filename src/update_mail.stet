// Mails people their updates. A decision only saves rows, so it never waits for any of this.
import error
import smtp
import time
import server/jobs
import server/mail
import server/saved_state { Tx }
import ../share/direction { isolated }
import ./mail_settings { Mailer }
import ./state { database, State }
import ./updates { ShownUpdate }

// A job holds a reader's id, and mails whatever is due to them when it's tried. Each reader has at
// most one, or two might mail the same update.
data UpdateMails {}
UpdateMails is jobs.Queue { name = "update_mails" }

// Ends each wait on time, until the server stops.
pub fn end_waits() { jobs.when_due(database, db => db.mail_wait_ends(), end_wait) }

fn end_wait(edit db: State, edit tx: Tx, reader_id: Str) {
  db.end_mail_wait(reader_id)
  if UpdateMails {}.count_for(tx, reader_id) == 0 { queue_if_due(db, edit tx, reader_id) }
}

fn queue_if_due(db: State, edit tx: Tx, reader_id: Str) {
  if not db.due_for_mail(reader_id).is_empty() { UpdateMails {}.add(edit tx, reader_id, reader_id) }
}

// Sends the mails until the server stops. If the settings are wrong, which account_mail logs, the
// mails wait for a start that has the right ones.
pub fn send_mails() {
  (mailer, site_url) = (mail_settings.mailer(), mail_settings.site_url()) catch _ { return }
  UpdateMails {}.run(database, :one_peer, job => send(mailer, site_url, job.value), save_sent)
}

// Returns the ids of the updates that were mailed. If this fails, it's called again later.
fn send(mailer: Mailer, site_url: Href, reader_id: Str) -> List<Text> {
  db = database.state()
  due = db.due_for_mail(reader_id).map(((id, update)) => updates.shown(db, id, update))
  ids = due.map(update => update.id)
  last_id = ids.last() else return []
  address = smtp.Address.parse_international(database.members().get(reader_id)?.name else "")
    else fail jobs.give_up(error.other("the account has no address that can be mailed"))
  message = smtp.Mail {
    sender: smtp.Mailbox { name: "", address: mailer.sender },
    to: [smtp.Mailbox { name: "", address }],
    subject: "{due.size.with_noun("update", "updates")} from Feature Requests",
    text: mail_text(site_url, due),
  }

  // Mailboxes hide a second mail with the same key. A later try can only lose updates or gain newer
  // ones, so it has this key just if it has these updates.
  key = "{reader_id}-{last_id}-{ids.size}"
  jobs.require_sent(
    mail.try_send_smtp_if(mailer.relay, key, message, confirm: () => are_still_due(reader_id, ids))
  )

  ids
}

// A relay can be slow, so this is asked again just before it's given the end of the mail.
fn are_still_due(reader_id: Str, ids: [Text]) -> Bool {
  due = Set.of(database.state().due_for_mail(reader_id).map(((id, _)) => id))
  ids.all(id => due.has(id))
}

// Another wait may have ended while the mail was being sent.
fn save_sent(edit db: State, edit tx: Tx, reader_id: Text, ids: List<Text>) {
  db.mark_mailed(reader_id, ids)
  queue_if_due(db, edit tx, reader_id)
}

fn mail_text(site_url: Href, due: [ShownUpdate]) -> Text {
  account: Href = "{site_url}/account"
  entries = due.map(update => entry(site_url, update)).join("\n\n")
  "{entries}\n\nYou can turn these mails off under Your account:\n{account}\n"
}

fn entry(site_url: Href, update: ShownUpdate) -> Text {
  clock = time.time_of_day(update.at)
  var lines: List<Text> = [
    "{time.date(update.at)} {clock.hour.zero_pad(2)}:{clock.minute.zero_pad(2)} UTC",
    "“{isolated(update.idea.title)}” {predicate(update.news)}",
  ]

  if update.news is :marked(_, message, _) and not message.is_blank() {
    lines += message.lines().map(line => "> {isolated(line)}")
  }

  lines.push(link(site_url, update.idea.id))
  if update.news is :merged(into, _) { lines.push(link(site_url, into.id)) }
  lines.join("\n")
}

fn predicate(news: updates.News) -> Text {
  match news {
    :marked(status, _, 0) => "was marked as {status.name}."
    :marked(status, _, votes) =>
      "was marked as {status.name}. You got {votes.with_noun("vote", "votes")} back."
    :merged(into, status) => "now belongs to “{isolated(into.title)}”, which is {status.name}."
    :separated(status) => "is a separate idea again, and is {status.name}."
  }
}

fn link(site_url: Href, idea_id: Int) -> Text {
  address: Href = "{site_url}/ideas/{idea_id}"
  "{address}"
}
