// An email on the first of each month, for those who ask for it. A reading on that day completes
// the month before.
import error
import smtp
import time
import server/backend { Tx, User }
import server/jobs
import server/mail
import ./access
import ./mail_settings
import ./state { database, Reminder, State }

export query is_on(user: User, db: State) -> Bool { db.reminders.has(user.id) }

export mutation switch(user: User, edit db: State, edit tx: Tx, is_wanted: Bool) {
  _ = access.own_home(db, user)
  if is_wanted {
    db.reminders.put(user.id, Reminder { due: next_time(tx.now) })
  } else {
    db.reminders.remove(user.id)
  }
}

// At this time of day in UTC, the first of the month has begun in every time zone.
const time_of_day = 15h

fn next_time(now: Moment) -> Moment {
  month = time.date(now - time_of_day).year_month().plus_months(1) else panic("it's the year 9999")
  month.first_day().start_of_day() + time_of_day
}

// Each job holds a user's id.
data Mails {}

Mails is jobs.Queue { name = "reminders" }

pub fn add_jobs(edit router: backend.Router) {
  router.background(() => jobs.when_due(database, db => db.reminders.times(it => it.due), remind))
  router.background(() => Mails {}.run_calls(database, :one_peer, send))
}

// The next time is counted from now, so a server that was down for months sends only one.
fn remind(edit db: State, edit tx: Tx, user_id: Str) {
  db.reminders.put(user_id, Reminder { due: next_time(tx.now) })
  Mails {}.add(edit tx, "club", user_id)
}

fn send(job: jobs.Job<Text>) {
  member = database.members().get(job.value) else return
  if member.disabled or not database.state().reminders.has(member.id) { return }

  address =
    smtp.Address.parse_international(member.name) else fail jobs.give_up(error.other("bad address"))
  mailer = mail_settings.mailer()
  message = smtp.Mail {
    sender: smtp.Mailbox { name: "Meters Down the Block", address: mailer.sender },
    to: [smtp.Mailbox { name: "", address }],
    subject: "It's a good day to read your meter",
    text: """
      A new month has begun. Add a reading to see how the last one went:
      {mail_settings.site_url()}

      You can turn off these reminders under "Your home".
      """,
  }

  with mail.Transport = mailer.relay {
    jobs.require_sent(mail.try_send(job.idempotency_key, message))
  }
}
