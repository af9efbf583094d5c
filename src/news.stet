// Mails a resident when someone else changes the answer to "when?", or pauses their booked day.
import error
import json { Json }
import smtp
import server/jobs
import server/mail
import server/saved_state { Tx }
import ../share/days { Day }
import ../share/progress { Summary }
import ../share/wording
import ./access
import ./mail_settings { Mailer }
import ./merges
import ./state { database, State }

data News { request_id: Int, user_id: Text }

News is Json { is_saved = true }

data Outbox {}

Outbox is jobs.Queue {
  name = "news"
  Value = News
}

// This is part of every change, since a booking, a dig, a pause or a setting can each move a date.
pub fn add_to_outbox(before: State, after: State, edit tx: Tx) {
  all_news = if access.works_here(tx.role) {
    news_between(before, after, after.policy.today(tx.now)).into_list()
  } else {
    news_from_resident(before, after, tx.user_id, tx.now)
  }

  for news in all_news { Outbox {}.add(edit tx, news.user_id, news) }
}

// A resident can't change a dig or the waits, so only the requests that they edit need comparing.
fn news_from_resident(before: State, after: State, user_id: Str, now: Moment) -> List<News> {
  var news = List<News>()
  _ = after.requests.all_changes(before.requests, (id, _, _) => {
    today = after.policy.today(now)
    if has_news(before, after, id, today) {
      news += news_for_reporters(before, after, id).filter(it => it.user_id != user_id)
    }

    true
  })

  news
}

// Says who has to be told of a change, and of which request.
fn news_between(before: State, after: State, today: Day) -> Set<News> {
  claim every id: Int, user_id: Text {
    if before.reports.has((id, user_id))
        and (is_open(before, id) or is_open(after, id))
        and has_news(before, after, id, today) {
      result.has(News { request_id: merges.current_id(after, id), user_id })
    }
  }

  ids = Set.of(open_ids(before) + open_ids(after)).into_list()
  var news = Set<News>()
  for done, id in ids {
    invariant every earlier in ids[..done] {
      every user_id: Text {
        if before.reports.has((earlier, user_id)) and has_news(before, after, earlier, today) {
          news.has(News { request_id: merges.current_id(after, earlier), user_id })
        }
      }
    }

    if not has_news(before, after, id, today) { continue }
    news.extend(news_for_reporters(before, after, id))
  }

  news
}

// A merge moves the reports, so the reporters are those from before the change.
fn news_for_reporters(before: State, after: State, id: Int) -> List<News> {
  claim every user_id: Text {
    if before.reports.has((id, user_id)) {
      result.has(News { request_id: merges.current_id(after, id), user_id })
    }
  }

  request_id = merges.current_id(after, id)
  before.reports.all().under(id).keys().map(key => News { request_id, user_id: key.1 })
}

spec fn is_open(db: State, id: Int) -> Bool {
  db.requests.row(id) is some(request) and request.closing is none
}

fn open_ids(db: State) -> List<Int> {
  claim every id: Int { result.has(id) == is_open(db, id) }

  db.requests.all_by(it => it.open_spot).keys()
}

// A pause is news even for a booking that was in doubt already, since it comes with a reason.
fn has_news(before: State, after: State, id: Int, today: Day) -> Bool {
  claim if headline(before, id, today) != headline(after, id, today) { result }
  claim if summary(after, id, today) is some(shown) and shown.stage() is :to_confirm {
    every pause in shown.pauses {
      result or summary(before, id, today)?.pauses.has(pause) == true
    }
  }

  (some(was), some(now)) = (summary(before, id, today), summary(after, id, today))
    else return before.requests.has(id) or after.requests.has(id)
  wording.headline(was) != wording.headline(now)
    or (now.stage() is :to_confirm and now.pauses.any(pause => not was.pauses.has(pause)))
}

spec fn headline(db: State, id: Int, today: Day) -> Text? {
  wording.headline(try summary(db, id, today))
}

fn summary(db: State, id: Int, today: Day) -> Summary? {
  db.summary(id, try db.requests.get(id), today)
}

// Runs until the server stops. `account_mail.send_links` logs what's wrong with the settings.
pub fn send_all() {
  (mailer, site_url) = (mail_settings.mailer(), mail_settings.site_url()) catch _ { return }
  Outbox {}.run_calls(database, :one_peer, job => send(mailer, site_url, job.value))
}

// This tells how things stand now, so a mail that's delayed doesn't bring an old date. Someone who
// phoned has no account, and someone who has withdrawn has no report.
fn send(mailer: Mailer, site_url: Href, news: News) {
  member = database.members().get(news.user_id) else return
  db = database.state()
  if member.disabled or not db.reports.has((news.request_id, news.user_id)) { return }
  saved = db.requests.get(news.request_id) else return
  request = db.summary(news.request_id, saved, db.policy.today(Clock.now()))
  address =
    smtp.Address.parse_international(member.name) else fail jobs.give_up(error.other("bad address"))
  message = smtp.Mail {
    sender: smtp.Mailbox { name: "", address: mailer.sender },
    to: [smtp.Mailbox { name: "", address }],
    subject: "News of your {request.spot.surface.name} (request {request.id})",
    text: letter(request, site_url),
  }

  with mail.Transport = mailer.relay { jobs.require_sent(mail.try_send("", message)) }
}

fn letter(request: Summary, site_url: Href) -> Text {
  claim result.starts_with(
    "{request.spot.title()}: {wording.headline(request)}.\n\n{wording.reason(request)}"
  )

  link: Href = "{site_url}/requests/{request.id}"
  answer = "{request.spot.title()}: {wording.headline(request)}.\n\n{wording.reason(request)}"
  note = if request.note().is_blank() { "" } else { "{request.note()}\n\n" }
  "{answer}\n\n{note}{link}\n"
}
