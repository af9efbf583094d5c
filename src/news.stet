// Mails a resident when the utility changes the answer to "when?".
import error
import json { Json }
import smtp
import server/jobs
import server/mail
import server/saved_state { Tx }
import ../share/days { Day }
import ../share/progress { Summary }
import ../share/wording
import ./access
import ./mail_settings { Mailer }
import ./state { database, State }

data News { request_id: Int, user_id: Text }

News is Json { is_saved = true }

data Outbox {}

Outbox is jobs.Queue {
  name = "news"
  Value = News
}

// This is part of every change, since a booking, a dig or a setting can each move a date.
pub fn add_to_outbox(before: State, after: State, edit tx: Tx) {
  if not access.works_here(tx.role) { return }
  today = after.policy.today(tx.now)
  for id in Set.of(open_ids(before) + open_ids(after)) {
    if headline(before, id, today) == headline(after, id, today) { continue }
    for (_, user_id) in after.reports.all().under(id).keys() {
      Outbox {}.add(edit tx, user_id, News { request_id: id, user_id })
    }
  }
}

fn open_ids(db: State) -> List<Int> { db.requests.all_by(it => it.open_spot).keys() }

fn headline(db: State, id: Int, today: Day) -> Text? {
  wording.headline(db.summary(id, try db.requests.get(id), today))
}

// Runs until the server stops. `account_mail.send_links` logs what's wrong with the settings.
pub fn send_all() {
  (mailer, site_url) = (mail_settings.mailer(), mail_settings.site_url()) catch _ { return }
  Outbox {}.run_calls(database, :one_peer, job => send(mailer, site_url, job.value))
}

// This tells how things stand now, so a mail that's delayed doesn't bring an old date. Someone who
// phoned has no account, and someone who has withdrawn has no report.
fn send(mailer: Mailer, site_url: Href, news: News) {
  member = database.members().get(news.user_id) else return
  db = database.state()
  if member.disabled or not db.reports.has((news.request_id, news.user_id)) { return }
  saved = db.requests.get(news.request_id) else return
  request = db.summary(news.request_id, saved, db.policy.today(Clock.now()))
  address =
    smtp.Address.parse_international(member.name) else fail jobs.give_up(error.other("bad address"))
  message = smtp.Mail {
    sender: smtp.Mailbox { name: "", address: mailer.sender },
    to: [smtp.Mailbox { name: "", address }],
    subject: "News of your {request.spot.surface.name} (request {request.id})",
    text: letter(request, site_url),
  }

  with mail.Transport = mailer.relay { jobs.require_sent(mail.try_send("", message)) }
}

fn letter(request: Summary, site_url: Href) -> Text {
  link: Href = "{site_url}/requests/{request.id}"
  paragraphs: List<Text> = [
    "{request.spot.title()}: {wording.headline(request)}.",
    wording.reason(request),
    request.note(),
    "{link}\n",
  ]
  paragraphs.filter(it => not it.is_blank()).join("\n\n")
}
