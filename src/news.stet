// Tells a resident what others have done that affects them, on their first screen and by mail.
import error
import json { Json }
import smtp
import tasks
import server/backend { Tx, User }
import server/jobs
import server/mail
import ./access
import ./account
import ./mail_settings { Mailer }
import ./roles { Role }
import ./state { Notice, State, Unmailed, database, disabled_notice }

const notices_kept = 8

pub data Headline { key text: Text, at: Moment }

// The newest comes first.
export query mine(user: User, db: State) -> List<Headline> {
  access.own_news(db, user).map(notice => Headline { text: notice.text, at: notice.at })
}

// How a notice is mailed if the resident has already had one with the same text.
// - `held_back`: it replaces any such mail that's still waiting, and waits for up to an hour if the
//   earlier notice came within one. So a neighbor who keeps inviting someone can't fill their
//   inbox.
// - `mailed_at_once`: it's mailed as if it were new.
pub type Repeats = held_back | mailed_at_once

pub fn tell(
  edit db: State,
  edit tx: Tx,
  resident_id: Str,
  text: Str,
  repeats: Repeats = :held_back,
) {
  var due = tx.now
  if repeats is :held_back {
    notices = db.news.get(resident_id) else []
    if notices.any(notice => notice.text == text and tx.now - notice.at < 1h) { due = tx.now + 1h }
    _ = db.outbox.update(resident_id, unmailed => { unmailed.texts.retain(other => other != text) })
  }

  add_to_outbox(edit db, resident_id, text, due)
  add_to_screen(edit db, resident_id, text, tx.now)
}

// A repeat takes the earlier notice's place, so that it can't fill the screen.
fn add_to_screen(edit db: State, resident_id: Str, text: Str, at: Moment) {
  var notices = db.news.get(resident_id) else []
  notices.retain(notice => notice.text != text)
  notices.insert(0, Notice { text, at })
  notices.truncate(notices_kept)
  db.news.put(resident_id, notices)
}

// Tells a resident what the caller did. `deed` follows the caller's name, as in "has invited you".
pub fn report(edit db: State, edit tx: Tx, resident_id: Str, deed: Str) {
  text = "{account.name_of(db, tx.user_id)} {deed}."
  tell(edit db, edit tx, resident_id, text)
}

pub fn tell_the_office(edit db: State, edit tx: Tx, text: Str) {
  everyone = tx.members.list().items
  for member in everyone.filter(member => member.role >= Role.secretary.rank()) {
    tell(edit db, edit tx, member.id, text)
  }
}

// ## Mail

// `texts` are its notices, oldest first.
data Letter { resident_id: Text, texts: List<Text> }

Letter is Json {
  is_saved = true
  version = 2

  fn upgrade(take old: LetterV1) -> Letter {
    Letter {
      resident_id: old.resident_id,
      texts: old.text.split('\n').list().map(line => Text(line)),
    }
  }
}

// An earlier release may have left one of these waiting. It has a line for each notice.
data LetterV1 { resident_id: Text, text: Text }
LetterV1 is Json

data Letters {}

Letters is jobs.Queue {
  name = "news"
  Value = Letter
}

// Whatever is already waiting goes in the same letter, so that nothing overtakes it.
fn add_to_outbox(edit db: State, resident_id: Str, text: Str, due: Moment) {
  var unmailed = db.outbox.get(resident_id) else Unmailed { due }
  unmailed.texts.push(text)
  unmailed.due = min(unmailed.due, due)
  db.outbox.put(resident_id, unmailed)
}

// Jobs run in any order, so a resident's letter waits until their last one has gone.
fn queue_letter(edit db: State, edit tx: Tx, resident_id: Str) {
  unmailed = db.outbox.get(resident_id) else panic("a row that's due is there")
  if Letters {}.count_for(tx, resident_id) > 0 {
    db.outbox.put(resident_id, Unmailed { ..unmailed, due: tx.now + 1m })
  } else {
    Letters {}.add(edit tx, resident_id, Letter { resident_id, texts: unmailed.texts })
    db.outbox.remove(resident_id)
  }
}

// Runs until the server stops. `account_mail.send_links` logs what's wrong with the settings.
pub fn send_letters() {
  (mailer, site_url) = (mail_settings.mailer(), mail_settings.site_url()) catch _ { return }
  _ = tasks.all(
    () => jobs.when_due(database, db => db.outbox.times(it => it.due), queue_letter),
    () => Letters {}.run_calls(database, :one_peer, job => send_letter(mailer, site_url, job)),
  )
}

fn send_letter(mailer: Mailer, site_url: Href, job: jobs.Job<Letter>) {
  member = database.members().get(job.value.resident_id) else return
  if member.invited { return }

  texts = texts_to_mail(job.value, is_disabled: member.disabled)
  if texts.is_empty() { return }

  address = smtp.Address.parse_international(member.name)
    else fail jobs.give_up(error.other("the address isn't valid"))
  message = smtp.Mail {
    sender: smtp.Mailbox { name: "Nose to Tail Parking", address: mailer.sender },
    to: [smtp.Mailbox { name: "", address }],
    subject: "News about your parking",
    text: "{texts.join("\n")}\n\n{site_url}\n",
  }

  jobs.require_sent(mail.try_send_smtp(mailer.relay, job.idempotency_key, message))
}

// A disabled account is only mailed that it's disabled, though the letter may have other notices.
fn texts_to_mail(letter: Letter, is_disabled: Bool) -> List<Text> {
  letter.texts.filter(text => not is_disabled or text == disabled_notice)
}
